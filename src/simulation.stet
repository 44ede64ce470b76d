// Runs the simulated line in real time, and connects the worker's controls to it.
import clock { Clock }
import tasks { Notify }
import ./controls { Command, Controls, InfeedCommand }
import ./layout { Layout }
import ./plant { Plant }

pub shared port Floor = Plant { feed, cycle, obey, obey_at_infeed, read, read_infeed, is_silent }

// Runs the infeed and each machine at its own pace, until it's canceled.
pub fn run(layout: Layout) {
  _ = tasks.all(
    () => {
      while tasks.sleep(layout.infeed_ms) is :woke { Floor.feed() }
    },
    () => tasks.each_index(layout.machines.size, machine => {
      run_machine(machine, layout.machines[machine].cycle_ms)
    }),
  )
}

// Runs the line until `work` ends. A cancel only reaches `work`, since a real line goes on until
// it's told to stop.
pub fn run_during<R: Owned>(layout: Layout, work: fn() -> R) -> R {
  // `tasks.all` starts the line first, so it can't miss the wake.
  ended = Notify.new()
  (result, _) = tasks.all(
    () => {
      result = work()
      ended.wake_all()
      result
    },
    () => tasks.uncanceled(forever, () => tasks.cancel_on_wake(ended, () => run(layout))),
  )

  result
}

fn run_machine(machine: Size, cycle: Duration) {
  var started = Clock.monotonic()
  while tasks.sleep(cycle) is :woke {
    now = Clock.monotonic()
    Floor.cycle(machine, elapsed: now - started)
    started = now
  }
}

pub data Wiring {}

pub Wiring is Controls {
  fn send(self, machine: Size, command: Command) -> Controls.send {
    if Floor.is_silent(machine) {
      _ = tasks.sleep(forever)  // The caller's time limit ends this.
      return :timed_out
    }

    if Floor.obey(machine, command) { :done } else { :refused }
  }

  fn send_to_infeed(self, command: InfeedCommand) -> Controls.send_to_infeed {
    if Floor.obey_at_infeed(command) { :done } else { :refused }
  }

  fn read(self, machine: Size, known: Size) -> Controls.read {
    if Floor.is_silent(machine) {
      _ = tasks.sleep(forever)  // The caller's time limit ends this.
      return :timed_out
    }

    :ok(Floor.read(machine, known))
  }

  fn read_infeed(self) -> Controls.read_infeed { :ok(Floor.read_infeed()) }
}
