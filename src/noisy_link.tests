// A link that loses, slows and reorders a share of the worker's messages.
import random
import tasks
import ./controls { Command, Controls, InfeedCommand }

type Fate = prompt | slow | lost_request | lost_reply | held_back
pub type Message = to_machine(Size, Command) | to_infeed(InfeedCommand)

pub shared type Noise { rng: random.Rng, percent: Int, held: List<Message> = [] }

pub fn Noise.new(seed: u32, percent: Int) -> Noise { Noise { rng: random.new(seed), percent } }

pub fn Noise.next_fate(edit self) -> Fate {
  if @rng.below(100) >= @percent { return :prompt }
  Fate.all[1 + @rng.below(Fate.all.size - 1)]
}

pub fn Noise.hold(edit self, take message: Message) { @held.push(message) }

// Gives up any one of the messages that were held back.
pub fn Noise.release(edit self) -> Message? {
  if @held.is_empty() { none } else { @held.remove(@rng.below(@held.size)) }
}

pub shared port Interference = Noise { next_fate, hold, release }

pub fn deliver_held() {
  while Interference.release() is some(message) { deliver(message) }
}

fn deliver(message: Message) {
  match message {
    :to_machine(machine, command) =>
      _ = tasks.limit_waits(1ms, () => Controls.send(machine, command))
    :to_infeed(command) => _ = Controls.send_to_infeed(command)
  }
}

// Returns none if the caller gets no answer. A command that's held back arrives behind a later
// message that's slow.
fn carry<T: Owned>(command: Message?, call: fn() -> T) -> T? {
  match Interference.next_fate() {
    :prompt => return call()
    :slow => {
      _ = tasks.sleep(100ms)
      answer = call()
      if Interference.release() is some(message) { deliver(message) }
      _ = tasks.sleep(100ms)
      return answer
    }
    :lost_request => {}
    :lost_reply => _ = call()
    :held_back => if command is some(message) { Interference.hold(message) }
  }

  _ = tasks.sleep(forever)  // The caller's time limit ends this.
  none
}

pub data NoisyLink {}

pub NoisyLink is Controls {
  fn send(self, machine: Size, command: Command) -> Controls.send {
    carry(:to_machine(machine, command), () => Controls.send(machine, command)) else :timed_out
  }

  fn send_to_infeed(self, command: InfeedCommand) -> Controls.send_to_infeed {
    carry(:to_infeed(command), () => Controls.send_to_infeed(command)) else :timed_out
  }

  fn read(self, machine: Size, known: Size) -> Controls.read {
    carry(none, () => Controls.read(machine, known)) else :timed_out
  }

  fn read_infeed(self) -> Controls.read_infeed {
    carry(none, () => Controls.read_infeed()) else :timed_out
  }
}
