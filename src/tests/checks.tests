// Compares a run's outcome with what the audit saw.
import /src/defects { Defect }
import /src/faults { Fault }
import /src/ledger { Place, items_at, tally_of }
import /src/outcome { Outcome }
import /src/recipe { Plan }
import /src/report
import /src/watchdog { poll_interval }
import ./audit { Audit }
import ./runs { usual_patience }

// An item may have moved on since the last reading, but the ledger is never ahead of it.
pub fn expect_truthful(believed: [Place], real: [Place]) {
  expect believed.size <= real.size
  for at, place in believed {
    match (place, real[at]) {
      (:on_line(seen), :on_line(now) | :rejected(now)) => expect seen <= now
      (:set_aside(seen), :on_line(now) | :rejected(now)) => expect seen <= now
      (:on_line(_) | :set_aside(_), :finished) => {}
      else => expect place == real[at]
    }
  }
}

// Compares the outcome and its report with what really became of the line and its items.
pub fn expect_accounted_for(plan: Plan, outcome: Outcome, audit: Audit) {
  places = outcome.places
  expect_truthful(places, audit.places)
  if outcome.ending.is_stop {
    expect_stopped(outcome, audit)
  } else {
    expect_left_running(plan, outcome, audit)
  }

  // The report names just the items that the ledger has set aside.
  var set_aside = List<Int>(), removed = List<Int>()
  for at, place in places {
    if place is :set_aside(_) { set_aside.push(at + 1) }
    if audit.places[at] is :removed(_) { removed.push(at + 1) }
  }

  text = report.of_outcome(plan, outcome)
  expect reported_items(text, "Set aside item", ".").sorted() == set_aside
  expect reported_items(text, "Item", " set aside earlier.") == removed

  // It says where the old batch ends, if that has grown.
  batch_end: List<Int> = if audit.start.old_items > plan.layout.old_items {
    [audit.start.old_items]
  } else {
    []
  }

  expect reported_items(text.replace(".", ""), "The cola batch now ends at item", "") == batch_end

  // After a stop, it says which items are left at each machine.
  for at, machine in plan.layout.machines {
    left = reported_items(text, "Leave item", " going into {machine.name}.")
    expect left == if outcome.ending.is_stop { items_at(outcome.places, :on_line(at)) } else { [] }
  }

  // Its totals count the ledger's items by their places.
  finished = places.count(place => place is :finished)
  rejected = places.count(place => place is :rejected(_))
  on_line = places.size - finished - rejected - set_aside.size - removed.size
  expect text.ends_with(
    "\n{places.size} admitted = {finished} finished + {rejected} rejected"
      + " + {set_aside.size + removed.size} set aside + {on_line} on the line\n"
  )
}

fn expect_left_running(plan: Plan, outcome: Outcome, audit: Audit) {
  expect tally_of(outcome.places).set_aside == audit.places.count(place => place is :removed(_))
  expect not audit.is_infeed_stopped and audit.plant.units.all(unit => unit.motion is :running)

  // Each machine is set as the ending says, unless it has restarted since.
  for machine, unit in audit.plant.units {
    if unit.alarm is some(:restarted) {
      expect unit.stage is :unstaged
    } else if outcome.ending is :called_off {
      expect unit.stage is :discarded
    } else {
      expect unit.stage == :switched(plan.settings[machine])
    }
  }

  // An item can only have been spoiled after the worker's work was done, and then the ledger
  // doesn't show it as having passed that machine.
  expect audit.was_faulty_at_close == false
  for spoilage in audit.spoiled {
    if outcome.places.get(spoilage.item - 1) is some(place) {
      expect place is :on_line(at) and at <= spoilage.machine
    }
  }
}

fn expect_stopped(outcome: Outcome, audit: Audit) {
  places = outcome.places

  // The report has its own line for what a silent infeed may have admitted.
  if not outcome.faults.has(Fault { source: :infeed, trouble: :silent }) {
    expect audit.is_infeed_stopped and places.size == audit.places.size
  }

  for machine, unit in audit.plant.units {
    is_silent = outcome.faults.has(Fault { source: :machine(machine), trouble: :silent })
    expect unit.motion is :stopped or is_silent
  }

  for spoilage in audit.spoiled {
    if places.get(spoilage.item - 1) is some(place) { expect place is :set_aside(_) }
  }

  // Items are only set aside at a faulty machine, and every other is just where the ledger says.
  for at, place in places {
    if place is :set_aside(machine) {
      expect outcome.faults.any(fault => fault.source == :machine(machine))
    } else {
      expect place == audit.places[at]
    }
  }
}

pub fn expect_no_sound_machine_blamed(outcome: Outcome, injected: [Defect]) {
  for fault in outcome.faults {
    expect injected.any(defect => fault.source == :machine(defect.machine))
  }
}

// Reads the numbers back from lines such as "Set aside items 3, 5-8, last seen going into m1."
pub fn reported_items(text: Str, prefix: Str, suffix: Str) -> List<Int> {
  var items = List<Int>()
  for line in text.lines() {
    if not line.starts_with(prefix) or not line.ends_with(suffix) { continue }
    for word in line.replace(",", "").words() {
      (low, high) = word.cut('-')
      if low.to_int() is some(first) and (high else low).to_int() is some(last) {
        for item in first..=last { items.push(item) }
      }
    }
  }

  items
}

// Times each stall by how often the whole line has been read since. It has to be reported if it has
// outlasted its machine's cycle, plus the patience if the line was left running.
pub fn expect_stalls_by_readings(
  plan: Plan,
  outcome: Outcome,
  audit: Audit,
  reads_per_poll: Int = 1,
) {
  patience = if outcome.ending.is_stop { 0ms } else { usual_patience }
  for machine, readings in audit.seized_readings {
    // Four readings don't count: one that may be ahead of the reading upstream, the one that starts
    // the timing, one that a cancel may have brought forward, and the one after the stop.
    seen_for = poll_interval * (readings / reads_per_poll - 4)
    if seen_for > plan.layout.machines[machine].cycle_ms + patience {
      expect_stall_reported(machine, outcome, audit)
    }
  }
}

// The same, but timed by the machine's own cycles, so it counts any time in which the worker could
// have read the counters and didn't. That needs a link that loses no reading.
pub fn expect_stalls_by_cycles(plan: Plan, outcome: Outcome, audit: Audit) {
  if not outcome.ending.is_stop { return }
  for machine, missed in audit.missed_cycles {
    // The timing starts and ends with a reading, and a watch begins a pause late.
    cycle = plan.layout.machines[machine].cycle_ms
    if cycle * (missed - 1) > cycle + poll_interval * 4 {
      expect_stall_reported(machine, outcome, audit)
    }
  }
}

// The machine is named, and every counted item that's really at it is set aside.
fn expect_stall_reported(machine: Size, outcome: Outcome, audit: Audit) {
  expect outcome.faults.any(fault => fault.source == :machine(machine))
  for at, place in outcome.places {
    if audit.places[at] == :on_line(machine) { expect place is :set_aside(_) }
  }
}
