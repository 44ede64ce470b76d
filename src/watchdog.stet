// Notices a stall, which raises no alarm. It times the infeed and each machine for as long as that
// has an item to move and is free to move it, so one that's only held up is never blamed.
import ./controls { Reading }
import ./faults { Source }
import ./layout { Layout }
import ./ledger { Ledger }

// The counter has stood still for this long, though nothing was in the way.
data Wait { counter: Size, length: Duration = 0ms }

pub type Watchdog {
  old_items: Size,
  waits: Map<Source, Wait> = Map(),
  are_new_items_held: Bool = true,
}

pub fn Watchdog.new(old_items: Size) -> Watchdog { Watchdog { old_items } }

// Until this is called, the new items on a resumed line are waiting for the confirmations.
pub fn Watchdog.expect_new_items(edit self) { @are_new_items_held = false }

// Takes in the state of the line, at least `interval` after the last time.
pub fn Watchdog.observe(
  edit self,
  line: Layout,
  ledger: Ledger,
  readings: [Reading],
  interval: Duration,
) {
  var waits = Map<Source, Wait>()
  admitted = ledger.places.size
  if @next_wait(:infeed, admitted, interval, @should_admit(line, ledger, readings)) is some(wait) {
    waits[:infeed] = wait
  }

  for machine, station in ledger.stations {
    is_due = @should_move(line, ledger, readings, machine)
    if @next_wait(:machine(machine), station.handled, interval, is_due) is some(wait) {
      waits[:machine(machine)] = wait
    }
  }

  @waits = waits
}

// Whatever was due to move an item stays so until it has moved it, however the line looks. A
// machine looks paused, for one, when the next has restarted and lost its switch.
fn Watchdog.next_wait(
  self,
  source: Source,
  counter: Size,
  interval: Duration,
  is_due: Bool,
) -> Wait? {
  if @waits.get(source) is some(wait) and wait.counter == counter {
    return Wait { counter, length: wait.length + interval }
  }

  if is_due { Wait { counter } } else { none }
}

// The infeed pauses after the last old item, until the first machine has switched.
fn Watchdog.should_admit(self, line: Layout, ledger: Ledger, readings: [Reading]) -> Bool {
  admits_new_items = readings[0].is_switched and not @are_new_items_held
  (ledger.places.size < @old_items or admits_new_items) and has_room(line, ledger, 0)
}

// A machine pauses when it switches, until the next one has switched too.
fn Watchdog.should_move(
  self,
  line: Layout,
  ledger: Ledger,
  readings: [Reading],
  machine: Size,
) -> Bool {
  if ledger.waiting_at(machine) == 0 { return false }
  if readings[machine].is_switched and @are_new_items_held { return false }
  next = readings.get(machine + 1) else return true
  (next.is_switched or not readings[machine].is_switched) and has_room(line, ledger, machine + 1)
}

fn has_room(line: Layout, ledger: Ledger, machine: Size) -> Bool {
  ledger.waiting_at(machine) < line.machines[machine].conveyor
}

// Returns whatever has taken more than `patience` longer than its rated cycle.
pub fn Watchdog.stalled(self, line: Layout, patience: Duration) -> List<Source> {
  @waits.filter_map((source, wait) => {
    if wait.length > cycle_of(line, source) + patience { source } else { none }
  })
}

// Says whether the machine would have stalled with no patience at all, and still hasn't moved that
// item by a later reading.
pub fn Watchdog.is_overdue(self, line: Layout, machine: Size, later: Reading) -> Bool {
  @waits.get(:machine(machine)) is some(wait)
    and wait.length > line.machines[machine].cycle_ms
    and later.counters.handled == wait.counter
}

fn cycle_of(line: Layout, source: Source) -> Duration {
  match source {
    :infeed => line.infeed_ms
    :machine(machine) => line.machines[machine].cycle_ms
  }
}

// Says whether anything has been due to move an item for this long, and hasn't.
pub fn Watchdog.has_waited(self, length: Duration) -> Bool {
  @waits.any((_, wait) => wait.length >= length)
}
