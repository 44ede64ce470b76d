// How the line stands when a run begins: empty, or as an earlier run's stop left it.
import ./ledger { Ledger, Place, Verdict, is_left_by }
import ./outcome { Stop }
import ./reality { are_past }
import ./recipe { Plan }

pub type Start {
  pub readonly ledger: Ledger,
  pub readonly switched: List<Bool>,
  pub readonly is_resumed: Bool,
  pub readonly old_items: Size,    // the old batch ends at this item
  pub readonly made_up: Size = 0,  // how many items have been added to that batch
}
  claim @switched.size == @ledger.stations.size
  claim every place in @ledger.places { place is not :set_aside(_) }

  // No item is made up twice.
  claim @made_up <= lost_among(@ledger.places, @old_items)

// How many of the first `items` items were set aside at earlier stops.
spec fn lost_among(places: [Place], items: Size) -> Int {
  places[..min(items, places.size)].count(place => place is :removed(_))
}

pub fn Start.fresh(plan: Plan) -> Start {
  claim result.ledger.places.is_empty() and not result.switched.has(true) and not result.is_resumed
  claim every verdict: Verdict { not result.ledger.rests_on(verdict) }
  claim result.old_items == plan.layout.old_items and result.made_up == 0

  machines = plan.settings.size
  Start {
    ledger: Ledger.new(machines),
    switched: List.filled(machines, false),
    is_resumed: false,
    old_items: plan.layout.old_items,
  }
}

// Returns none if no run of this plan could have stopped like that.
pub fn Start.after(stop: Stop, plan: Plan) -> Start? {
  claim if result is some(start) {
    start.is_resumed
      and start.switched == stop.switched
      and start.switched.size == plan.settings.size
      and is_left_by(start.ledger.places, stop.places)
      and start.made_up == stop.made_up
      and start.old_items == plan.layout.old_items + stop.made_up
  }

  // Each item on the line is at a machine that's set for its own product, and no old item has yet
  // to reach one that's set for the new product.
  claim if result is some(start) {
    (every at, place in start.ledger.places {
      if place is :on_line(machine) { start.switched[machine] == (at >= start.old_items) }
    })
      and every machine, is_switched in start.switched {
        if is_switched { are_past(start.ledger.places, start.old_items, machine) }
      }
  }

  if stop.switched.size != plan.settings.size { return none }
  if stop.faults.any(fault => fault.source is :machine(at) and at >= plan.settings.size) {
    return none
  }

  ledger = try Ledger.resume(plan.settings.size, stop.places)

  old_items = try Size.of(plan.layout.old_items + stop.made_up)
  if stop.made_up > count_lost(ledger, old_items) { return none }

  for machine, is_switched in stop.switched {
    if is_switched and not ledger.has_cleared(machine, old_items) { return none }
  }

  for at, place in ledger.places {
    is_new = at >= old_items
    if is_new and place is :on_line(machine) and not stop.switched[machine] { return none }
  }

  Start { ledger, switched: stop.switched, is_resumed: true, old_items, made_up: stop.made_up }
}

// Why the old batch can't grow.
pub type CantMakeUp = new_item_admitted | machine_switched | too_many

pub CantMakeUp is Shown {
  fn text(self) -> LogLine {
    match self {
      :new_item_admitted => "it's too late for --make-up, since a new item has been admitted"
      :machine_switched => "it's too late for --make-up, since a machine is set for the new product"
      :too_many => "--make-up would make the old batch too long to number"
    }
  }
}

// Adds an item to the old batch for each old one that was set aside and hasn't been made up yet.
pub fn Start.make_up(edit self) {
  spec owed = lost_among((old @ledger).places, old @old_items) - old @made_up
  spec is_too_late = (old @ledger).places.size > old @old_items or (old @switched).has(true)

  claim fails == (owed > 0 and (is_too_late or old @old_items + owed > 1 << 56))
  claim if succeeds {
    @old_items == old @old_items + owed and @made_up == old @made_up + owed
  }

  claim if fails or owed == 0 { identical(self, old self) }
  claim identical(self, Start { ..old self, old_items: @old_items, made_up: @made_up })

  // Apart from its set-aside items, the batch is then just as long as was first ordered.
  claim if succeeds {
    @old_items - lost_among(@ledger.places, @old_items) == old @old_items - old @made_up
  }

  // No admitted item changes its product, and no added one has a switched machine in its way.
  claim every at in 0..@ledger.places.size { (at < @old_items) == (at < old @old_items) }
  claim @old_items == old @old_items or every is_switched in @switched { not is_switched }

  lost = count_lost(@ledger, @old_items)
  if lost == @made_up { return }

  // The added items need the numbers after the batch, and the old settings on every machine.
  if @ledger.places.size > @old_items { fail CantMakeUp.new_item_admitted }
  if @switched.has(true) { fail CantMakeUp.machine_switched }

  @old_items = Size.of(@old_items + lost - @made_up) else fail CantMakeUp.too_many
  @made_up = lost
}

// Counts the old items that earlier stops set aside.
fn count_lost(ledger: Ledger, old_items: Size) -> Size {
  ledger.places.first_items(old_items).count(place => place is :removed(_))
}
