// Notices a stall, which raises no alarm. It times the infeed and each machine for as long as that
// has an item to move and is free to move it, so one that's only held up is never blamed.
import ./controls { Reading }
import ./faults { Source }
import ./layout { Layout }
import ./ledger { Ledger }

// The counter has stood still for this long, though nothing was in the way.
data Wait { counter: Size, length: Duration = 0ms }

pub type Watchdog { waits: Map<Source, Wait> = Map() }

pub fn Watchdog.new() -> Watchdog { Watchdog {} }

// Takes in the state of the line, at least `interval` after the last time.
pub fn Watchdog.observe(
  edit self,
  line: Layout,
  ledger: Ledger,
  readings: [Reading],
  interval: Duration,
) {
  var waits = Map<Source, Wait>()
  if should_admit(line, ledger, readings) {
    waits[:infeed] = @next_wait(:infeed, ledger.places.size, interval)
  }

  for machine, station in ledger.stations {
    if should_move(line, ledger, readings, machine) {
      waits[:machine(machine)] = @next_wait(:machine(machine), station.handled, interval)
    }
  }

  @waits = waits
}

fn Watchdog.next_wait(self, source: Source, counter: Size, interval: Duration) -> Wait {
  if @waits.get(source) is some(wait) and wait.counter == counter {
    Wait { counter, length: wait.length + interval }
  } else {
    Wait { counter }
  }
}

// The infeed pauses after the last old item, until the first machine has switched.
fn should_admit(line: Layout, ledger: Ledger, readings: [Reading]) -> Bool {
  (ledger.places.size < line.old_items or readings[0].is_switched) and has_room(line, ledger, 0)
}

// A machine pauses when it switches, until the next one has switched too.
fn should_move(line: Layout, ledger: Ledger, readings: [Reading], machine: Size) -> Bool {
  if ledger.waiting_at(machine) == 0 { return false }
  next = readings.get(machine + 1) else return true
  (next.is_switched or not readings[machine].is_switched) and has_room(line, ledger, machine + 1)
}

fn has_room(line: Layout, ledger: Ledger, machine: Size) -> Bool {
  ledger.waiting_at(machine) < line.machines[machine].conveyor
}

// Returns whatever has taken more than `patience` longer than its rated cycle.
pub fn Watchdog.stalled(self, line: Layout, patience: Duration) -> List<Source> {
  @waits.filter_map((source, wait) => {
    if wait.length > cycle_of(line, source) + patience { source } else { none }
  })
}

fn cycle_of(line: Layout, source: Source) -> Duration {
  match source {
    :infeed => line.infeed_ms
    :machine(machine) => line.machines[machine].cycle_ms
  }
}

// Says whether anything has been due to move an item for this long, and hasn't.
pub fn Watchdog.has_waited(self, length: Duration) -> Bool {
  @waits.any((_, wait) => wait.length >= length)
}
