// Notices a stall, which raises no alarm. It times the infeed and each machine for as long as the
// counters show that it has an item to move and is free to move it, so one that may only be empty
// or held up is never blamed. It doesn't go by the ledger, which can't follow an item past a
// machine that has stopped reporting.
//
// Whoever reads the line tells it of two things as they happen: each pause, and the counts that are
// read after it. They're separate because the lookout may take over between the two.
import ./faults { Source }
import ./layout { Layout }
import ./ledger { Counters }
import ./start { Start }

// Time limits count these pauses and not the clock, so that a slow link or a busy computer isn't
// blamed on a machine.
pub const poll_interval = 10ms

// What's known of the infeed or of a machine.
data Gauge {
  source: Source,
  cycle: Duration,
  room: Size? = none,      // the size of the conveyor ahead, unless it's the last machine
  is_paused: Bool,         // it has yet to be told to go on with new items
  reported: Size,          // its counter, by its latest reading
  handled: Size,           // its counter is at least this, by that reading or by those downstream
  dropped: Size = 0,       // how many of those items were rejected, or taken off the conveyor ahead
  wait: Duration? = none,  // its counter has stood still for this long, with nothing in the way
}

// What a source's counters said, in a reading that can be trusted.
pub data Count { source: Source, counters: Counters }

pub type Watchdog {
  old_items: Size,
  gauges: List<Gauge>,  // the infeed's, and then each machine's
}

fn position(source: Source) -> Size {
  match source {
    :infeed => 0
    :machine(machine) => machine + 1
  }
}

pub fn Watchdog.new(line: Layout, start: Start) -> Watchdog {
  claim result.machines() == start.ledger.stations.size

  admitted = start.ledger.places.size
  var gauges: List<Gauge> = [
    Gauge {
      source: :infeed,
      cycle: line.infeed_ms,
      is_paused: true,
      reported: admitted,
      handled: admitted,
    },
  ]

  for machine, station in start.ledger.stations {
    edit upstream = gauges[machine]
    upstream.room = line.machines[machine].conveyor
    upstream.dropped = upstream.handled - station.handled - start.ledger.waiting_at(machine)

    gauges.push(Gauge {
      source: :machine(machine),
      cycle: line.machines[machine].cycle_ms,
      is_paused: start.switched[machine],
      reported: station.handled,
      handled: station.handled,
    })
  }

  Watchdog { old_items: start.old_items, gauges }
}

// This is the only way to get a watchdog back from a port that shares it.
pub fn Watchdog.snapshot(self) -> Watchdog { self }

pub fn Watchdog.machines(self) -> Size { @gauges.size - 1 }

pub fn Watchdog.sources(self) -> List<Source> { @gauges.map(gauge => gauge.source) }

// It has the reject reports for this many of the machine's items.
pub fn Watchdog.known(self, machine: Size) -> Size { @gauges[position(:machine(machine))].reported }

// A machine pauses when it switches, and the infeed after the last old item.
pub fn Watchdog.set_paused(edit self, source: Source, is_paused: Bool) {
  @gauges[position(source)].is_paused = is_paused
}

// Adds one pause to the wait of each source that's being timed.
pub fn Watchdog.add_pause(edit self, sources: [Source]) {
  for source in sources {
    edit gauge = @gauges[position(source)]
    gauge.wait = gauge.wait.map(wait => wait + poll_interval)
  }
}

// Ends the wait of each source that has moved an item, and starts one for each that's now due to.
// The counts may be older than some that it already has.
pub fn Watchdog.hear(edit self, counts: [Count]) {
  for count in counts { @advance(count.source, count.counters) }

  // Whether a source is due depends on its neighbors' counts too.
  for count in counts { @start_wait(position(count.source)) }
}

fn Watchdog.advance(edit self, source: Source, counters: Counters) {
  var at = position(source)
  edit gauge = @gauges[at]
  if counters.handled <= gauge.reported { return }
  gauge.dropped += counters.rejects.count(turn => turn > gauge.reported)
  gauge.reported = counters.handled

  // Whatever it has handled has passed through those upstream, whether or not they've said so.
  var handled = counters.handled
  while handled > @gauges[at].handled {
    @gauges[at].handled = handled
    @gauges[at].wait = none
    if at == 0 { return }
    at -= 1
    handled += @gauges[at].dropped
  }
}

fn Watchdog.start_wait(edit self, at: Size) {
  if @gauges[at].wait is none and @may_move_item(at) and @has_room(at) { @gauges[at].wait = 0ms }
}

fn Watchdog.may_move_item(self, at: Size) -> Bool {
  gauge = @gauges[at]
  if at == 0 { return gauge.handled < @old_items or not gauge.is_paused }
  not gauge.is_paused and @gauges[at - 1].passed_on() > gauge.handled
}

fn Watchdog.has_room(self, at: Size) -> Bool {
  room = @gauges[at].room else return true
  @gauges[at].passed_on() - @gauges[at + 1].handled < room
}

fn Gauge.passed_on(self) -> Int { @handled - @dropped }

fn Gauge.is_late(self, patience: Duration) -> Bool {
  @wait is some(wait) and wait > @cycle + patience
}

// Returns whatever has taken more than `patience` longer than its rated cycle.
pub fn Watchdog.stalled(self, patience: Duration) -> List<Source> {
  @gauges.filter_map(gauge => if gauge.is_late(patience) { gauge.source } else { none })
}

// Says whether the machine would have stalled with no patience at all, and still hasn't moved that
// item by its latest count.
pub fn Watchdog.is_overdue(self, machine: Size) -> Bool {
  @gauges[position(:machine(machine))].is_late(0ms)
}

// Says whether anything has been due to move an item for this long, and hasn't.
pub fn Watchdog.has_waited(self, length: Duration) -> Bool {
  @gauges.any(gauge => gauge.wait is some(wait) and wait >= length)
}
