part of reality

// If the machines upstream are rightly credited, an item that has left them has the right turn.
proof fn turns_agree(ledger: Ledger, real: [Place], at: Int, machine: Size) {
  require 0 <= at < ledger.places.size <= real.size, machine <= ledger.stations.size
  require has_same_removals(ledger.places, real)
  require every upstream in 0..machine { agrees_at(ledger, real, upstream) }
  require machine == 0 or was_handled_by(ledger.places[at], machine - 1)
  claim turn_of(real, at, machine) == turn_of(ledger.places, at, machine)
  claim is_bound_for(real[at], machine) == is_bound_for(ledger.places[at], machine)

  prove every i in 0..=at {
    is_bound_for(real[i], machine) == is_bound_for(ledger.places[i], machine)
  } by {
    if machine > 0 {
      if ledger.places[i] is :rejected(by) and by < machine { prove agrees_at(ledger, real, by) }
    }
  }
}

proof fn agrees_before(ledger: Ledger, real: [Place], machines: Size) {
  require is_well_founded(ledger, real), machines <= ledger.stations.size
  claim every machine in 0..machines { agrees_at(ledger, real, machine) }
  decreases machines

  if machines > 0 {
    last = machines - 1
    agrees_before(ledger, real, last)
    prove every at, place in ledger.places {
      if was_handled_by(place, last) {
        was_handled_by(real[at], last)
          and verdict_on(real, at, last) == verdict_on(ledger.places, at, last)
      }
    } by {
      turns_agree(ledger, real, at, last)
      prove ledger.rests_on(verdict_on(ledger.places, at, last))
    }
  }
}

proof fn waiting_item_is_there(
  ledger: Ledger,
  real: [Place],
  at: Int,
  machine: Size,
  counter: Size,
) {
  require is_never_ahead(ledger, real), ledger.places.get(at) == :on_line(machine)
  require has_same_removals(ledger.places, real)
  require ledger.has_caught_up(machine, counter), has_gone_no_further(machine, counter, real)
  claim real.get(at) == :on_line(machine) or real.get(at) == :set_aside(machine)

  turns_agree(ledger, real, at, machine)
}
