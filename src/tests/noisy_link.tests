// A link that loses, slows and reorders the worker's messages, as an Interference tells it to.
import random
import tasks
import /src/controls { Command, Controls, InfeedCommand }

pub type Fate = prompt | slow | lost_request | lost_reply | held_back
pub type Message = to_machine(Size, Command) | to_infeed(InfeedCommand)

pub port Interference {
  // A read has no command.
  next_fate(command: Message?) -> Fate

  // Gives up any one of the commands that were held back.
  release() -> Message?
}

// Mishandles a share of all the messages, at random.
pub shared type Noise { rng: random.Rng, percent: Int, held: List<Message> = [] }

pub fn Noise.new(seed: u32, percent: Int) -> Noise { Noise { rng: random.new(seed), percent } }

pub Noise is Interference {
  fn next_fate(edit self, command: Message?) -> Fate {
    if @rng.below(100) >= @percent { return :prompt }
    fate = Fate.all[1 + @rng.below(Fate.all.size - 1)]
    if fate is :held_back and command is some(message) { @held.push(message) }
    fate
  }

  fn release(edit self) -> Message? {
    if @held.is_empty() { none } else { @held.remove(@rng.below(@held.size)) }
  }
}

// One command meets the fate `losses` times in a row, though the line can still be read.
pub shared data LostCommand { commands_before: Int, losses: Int, fate: Fate, lost: Message? = none }

pub LostCommand is Interference {
  fn next_fate(edit self, command: Message?) -> Fate {
    if command is none { return :prompt }
    if @commands_before == 0 { @lost = command }
    @commands_before -= 1
    if @lost != command or @losses == 0 { return :prompt }
    @losses -= 1
    @fate
  }

  fn release(self) -> Message? { none }
}

pub fn deliver_held() {
  while Interference.release() is some(message) { deliver(message) }
}

fn deliver(message: Message) {
  match message {
    :to_machine(machine, command) =>
      _ = tasks.limit_waits(1ms, () => Controls.send(machine, command))
    :to_infeed(command) => _ = Controls.send_to_infeed(command)
  }
}

// Returns none if the caller gets no answer. A command that's held back arrives behind a later
// message that's slow.
fn carry<T: Owned>(command: Message?, call: fn() -> T) -> T? {
  match Interference.next_fate(command) {
    :prompt => return call()
    :slow => {
      _ = tasks.sleep(100ms)
      answer = call()
      if Interference.release() is some(message) { deliver(message) }
      _ = tasks.sleep(100ms)
      return answer
    }
    :lost_request | :held_back => {}
    :lost_reply => _ = call()
  }

  _ = tasks.sleep(forever)  // The caller's time limit ends this.
  none
}

pub data NoisyLink {}

pub NoisyLink is Controls {
  fn send(self, machine: Size, command: Command) -> Controls.send {
    carry(:to_machine(machine, command), () => Controls.send(machine, command)) else :timed_out
  }

  fn send_to_infeed(self, command: InfeedCommand) -> Controls.send_to_infeed {
    carry(:to_infeed(command), () => Controls.send_to_infeed(command)) else :timed_out
  }

  fn read(self, machine: Size, known: Size) -> Controls.read {
    carry(none, () => Controls.read(machine, known)) else :timed_out
  }

  fn read_infeed(self) -> Controls.read_infeed {
    carry(none, () => Controls.read_infeed()) else :timed_out
  }
}
