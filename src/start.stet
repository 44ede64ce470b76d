// How the line stands when a run begins: empty, or as an earlier run's stop left it.
import ./ledger { Ledger, Place, Verdict, is_left_by }
import ./reality { are_past }
import ./recipe { Plan }

// The line as the report of a stop describes it.
pub data Stop {
  places: List<Place>,   // for each item that's been admitted, in order
  switched: List<Bool>,  // for each machine, whether it's known to be set for the new product
}

pub type Start {
  pub readonly ledger: Ledger,
  pub readonly switched: List<Bool>,
  pub readonly is_resumed: Bool,
  pub readonly old_items: Size,  // the old batch ends at this item
}
  claim @switched.size == @ledger.stations.size
  claim every place in @ledger.places { place is not :set_aside(_) }

pub fn Start.fresh(plan: Plan) -> Start {
  claim result.ledger.places.is_empty() and not result.switched.has(true) and not result.is_resumed
  claim every verdict: Verdict { not result.ledger.rests_on(verdict) }
  claim result.old_items == plan.layout.old_items

  machines = plan.settings.size
  Start {
    ledger: Ledger.new(machines),
    switched: List.filled(machines, false),
    is_resumed: false,
    old_items: plan.layout.old_items,
  }
}

// Returns none if no run of this plan could have stopped like that.
pub fn Start.after(stop: Stop, plan: Plan) -> Start? {
  claim if result is some(start) {
    start.is_resumed
      and start.switched == stop.switched
      and start.switched.size == plan.settings.size
      and is_left_by(start.ledger.places, stop.places)
      and start.old_items == plan.layout.old_items
  }

  // Each item on the line is at a machine that's set for its own product, and no old item has yet
  // to reach one that's set for the new product.
  claim if result is some(start) {
    (every at, place in start.ledger.places {
      if place is :on_line(machine) { start.switched[machine] == (at >= start.old_items) }
    })
      and every machine, is_switched in start.switched {
        if is_switched { are_past(start.ledger.places, start.old_items, machine) }
      }
  }

  if stop.switched.size != plan.settings.size { return none }
  ledger = try Ledger.resume(plan.settings.size, stop.places)

  old_items = plan.layout.old_items
  for machine, is_switched in stop.switched {
    if is_switched and not ledger.has_cleared(machine, old_items) { return none }
  }

  for at, place in ledger.places {
    is_new = at >= old_items
    if is_new and place is :on_line(machine) and not stop.switched[machine] { return none }
  }

  Start { ledger, switched: stop.switched, is_resumed: true, old_items }
}
