// Compares a ledger with where the items really are, for claims alone. In each function, `real` has
// the true place of every item that's been admitted.
part proofs/reality

import ./controls { Reading, has_counted, was_reported }
import ./faults { Fault, is_faulty }
import ./ledger {
  Ledger, Place, Verdict, has_same_removals, is_bound_for, is_past, is_within, turn_of, verdict_on,
  was_handled_by,
}

// Whichever item had that turn at the machine has really been handled there, as the verdict says.
pub spec fn is_true(verdict: Verdict, real: [Place]) -> Bool {
  every at, place in real {
    if is_bound_for(place, verdict.machine) and turn_of(real, at, verdict.machine) == verdict.turn {
      was_handled_by(place, verdict.machine) and verdict == verdict_on(real, at, verdict.machine)
    }
  }
}

// What's assumed of the line: the infeed hasn't counted an item that it didn't admit, and counters
// and reject reports have been right, except in a reading that reported a restart.
pub spec fn is_reported_truly(real: [Place]) -> Bool {
  (every admitted: Size {
    if has_counted(admitted) { admitted <= real.size }
  })
    and every verdict: Verdict {
      if was_reported(verdict) { is_true(verdict, real) }
    }
}

// The ledger's items have really been admitted, those that it shows as removed are the ones that
// were, and the verdicts that it rests on are true.
pub spec fn is_well_founded(ledger: Ledger, real: [Place]) -> Bool {
  opaque
  ledger.places.size <= real.size
    and has_same_removals(ledger.places, real)
    and every verdict: Verdict {
      if ledger.rests_on(verdict) { is_true(verdict, real) }
    }
}

// What the ledger says that a machine did with an item, it really did.
pub spec fn is_never_ahead(ledger: Ledger, real: [Place]) -> Bool {
  ledger.places.size <= real.size
    and every machine in 0..ledger.stations.size { agrees_at(ledger, real, machine) }
}

spec fn agrees_at(ledger: Ledger, real: [Place], machine: Int) -> Bool {
  every at, place in ledger.places {
    if was_handled_by(place, machine) {
      at < real.size
        and was_handled_by(real[at], machine)
        and verdict_on(real, at, machine) == verdict_on(ledger.places, at, machine)
    }
  }
}

// The first `items` items have all been admitted, and have passed through the machine or been
// rejected or removed.
pub spec fn are_past(places: [Place], items: Size, machine: Int) -> Bool {
  items <= places.size and every at in 0..items { is_past(places[at], machine) }
}

// An item that came after the earlier ones has left the last machine without being rejected.
pub spec fn has_finished_new_item(places: [Place], earlier_items: Size) -> Bool {
  any at in earlier_items..places.size { places[at] is :finished }
}

// No item is left on the line at a faulty machine. Nor has one moved on from a sound machine, by
// that machine's reading.
pub spec fn is_sorted_out(ledger: Ledger, faults: [Fault], readings: [Reading]) -> Bool {
  every machine, reading in readings {
    if is_faulty(faults, :machine(machine)) {
      not ledger.places.has(:on_line(machine))
    } else {
      ledger.has_caught_up(machine, reading.counters.handled)
    }
  }
}

// What's assumed after a stop: the items are on this line or have left it, nobody has set any aside
// for this stop yet, and no sound machine has handled an item since its reading.
pub spec fn has_stayed_put(faults: [Fault], readings: [Reading], real: [Place]) -> Bool {
  (every place in real {
    is_within(place, readings.size) and place is not :set_aside(_)
  })
    and every machine, reading in readings {
      is_faulty(faults, :machine(machine))
        or has_gone_no_further(machine, reading.counters.handled, real)
    }
}

spec fn has_gone_no_further(machine: Size, counter: Size, real: [Place]) -> Bool {
  every at, place in real {
    if was_handled_by(place, machine) { turn_of(real, at, machine) <= counter }
  }
}

// The item has reached the machine, which hasn't reported it as done in a trusted reading, in this
// run or before its start. If that machine is faulty, the item may have been spoiled.
pub spec fn is_unaccounted_for(start: Ledger, real: [Place], at: Int, machine: Size) -> Bool {
  verdict = verdict_on(real, at, machine)
  real.get(at) is some(place)
    and (place == :on_line(machine)
      or (was_handled_by(place, machine)
        and not was_reported(verdict)
        and not start.rests_on(verdict)))
}

// Each item is set aside, or is really where the ledger says.
pub spec fn is_exact(ledger: Ledger, real: [Place]) -> Bool {
  every at, place in ledger.places { place is :set_aside(_) or real.get(at) == place }
}

// A ledger stays well founded if all that it takes in is true.
pub proof fn stays_well_founded(earlier: Ledger, later: Ledger, real: [Place]) {
  about is_well_founded(earlier, real), is_well_founded(later, real)

  require is_well_founded(earlier, real), has_same_removals(earlier.places, later.places)
  require later.places.size == earlier.places.size or later.places.size <= real.size
  require every verdict: Verdict {
    if later.rests_on(verdict) { earlier.rests_on(verdict) or is_true(verdict, real) }
  }

  claim is_well_founded(later, real)
}

pub proof fn true_verdicts_give_true_places(ledger: Ledger, real: [Place]) {
  about is_well_founded(ledger, real)

  require is_well_founded(ledger, real)

  claim is_never_ahead(ledger, real)

  agrees_before(ledger, real, ledger.stations.size)
}

pub proof fn items_are_really_past(ledger: Ledger, real: [Place], items: Size, machine: Size) {
  about is_well_founded(ledger, real), are_past(real, items, machine)

  require is_well_founded(ledger, real),
    machine < ledger.stations.size,
    are_past(ledger.places, items, machine)

  claim are_past(real, items, machine)

  // The ledger is never ahead, so what it shows as past really is.
  true_verdicts_give_true_places(ledger, real)
  prove every at in 0..items { is_past(real[at], machine) } by {
    if ledger.places[at] is :rejected(by) { prove agrees_at(ledger, real, by) }
  }
}

pub proof fn new_item_is_really_finished(ledger: Ledger, real: [Place], earlier_items: Size) {
  about is_well_founded(ledger, real), has_finished_new_item(real, earlier_items)

  require is_well_founded(ledger, real), has_finished_new_item(ledger.places, earlier_items)
  require every place in real { is_within(place, ledger.stations.size) }

  claim has_finished_new_item(real, earlier_items)

  // The last machine really passed on what the ledger says that it did.
  prove agrees_at(ledger, real, ledger.stations.size - 1)
}

pub proof fn stopped_line_is_exact(
  ledger: Ledger,
  faults: [Fault],
  readings: [Reading],
  real: [Place],
) {
  about is_well_founded(ledger, real), has_stayed_put(faults, readings, real)

  require is_well_founded(ledger, real), has_stayed_put(faults, readings, real)
  require readings.size == ledger.stations.size, is_sorted_out(ledger, faults, readings)

  claim is_exact(ledger, real)
  claim every at, place in ledger.places {
    every machine in 0..readings.size {
      if place is not :set_aside(_) and was_handled_by(real[at], machine) {
        ledger.rests_on(verdict_on(real, at, machine))
      }
    }
  }

  prove every at, place in ledger.places { place is :set_aside(_) or real[at] == place } by {
    if place is :on_line(machine) {
      waiting_item_is_there(ledger, real, at, machine, readings[machine].counters.handled)
    } else if place is :rejected(machine) {
      prove agrees_at(ledger, real, machine)
    }
  }
}
