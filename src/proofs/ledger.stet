part of ledger

proof fn none_is_left_behind(ledger: Ledger, machine: Size, counter: Size) {
  require machine < ledger.stations.size
  require ledger.stations[machine].handled >= counter
    or match ledger.places.get(ledger.stations[machine].cleared) {
      some(:on_line(at)) => at < machine
      some(:set_aside(at)) => at <= machine
      some(_) => false
      none => true
    }

  claim if not ledger.places.has(:set_aside(machine)) { ledger.has_caught_up(machine, counter) }

  cleared = ledger.stations[machine].cleared
  prove every at, place in ledger.places {
    if place == :on_line(machine) {
      at >= cleared and (machine == 0 or at < ledger.stations[machine - 1].cleared)
    }
  }
}

// An item's turn depends only on which items up to it were rejected upstream.
proof fn same_turn(a: [Place], b: [Place], at: Int, machine: Int) {
  require -1 <= at < a.size, at < b.size
  require every i in 0..=at { is_bound_for(a[i], machine) == is_bound_for(b[i], machine) }
  claim turn_of(a, at, machine) == turn_of(b, at, machine)
  decreases at + 1

  if at >= 0 { same_turn(a, b, at - 1, machine) }
}

proof fn upstream_is_kept(earlier: Ledger, later: Ledger, machines: Size) {
  require earlier.places.size == later.places.size
  require every machine in 0..machines {
    every at, place in later.places {
      is_bound_for(place, machine) == is_bound_for(earlier.places[at], machine)
        and (place != :on_line(machine) or place == earlier.places[at])
    }
  }

  claim earlier.stays_caught_up(later, machines)
}

proof fn only_shown_verdicts_are_added(
  earlier: Ledger,
  later: Ledger,
  machine: Size,
  counters: Counters,
) {
  require machine < earlier.stations.size
  require earlier.stations.size == later.stations.size, earlier.places.size == later.places.size
  require every at, place in later.places {
    place == earlier.places[at] or earlier.is_counted(at, machine, counters, place)
  }

  claim every verdict: Verdict {
    if later.rests_on(verdict) and not earlier.rests_on(verdict) {
      verdict.machine == machine and counters.shows(earlier.stations[machine].handled, verdict)
    }
  }

  prove every verdict: Verdict {
    if later.rests_on(verdict) and not earlier.rests_on(verdict) {
      verdict.machine == machine and counters.shows(earlier.stations[machine].handled, verdict)
    }
  } by {
    other = verdict.machine
    prove every at in 0..later.places.size {
      if was_handled_by(later.places[at], other) {
        turn_of(later.places, at, other) == turn_of(earlier.places, at, other)
      }
    } by {
      same_turn(later.places, earlier.places, at, other)
    }
  }
}
