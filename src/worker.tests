import ./audit { Audit }
import ./controls { Controls }
import ./defects { Defect, Kind }
import ./layout { Item, Layout, Limit, Machine }
import ./ledger { Place }
import ./recipe { Recipe }
import ./simulation { Floor, Wiring }

// A small line. Its numbers are few, so that rejects often fall at the boundary.
data Sketch { old_items: Few, infeed: Speed, first: Part, others: Parts }
data Part { speed: Speed, prepare: Speed, extra_room: Few, rejects: List<Few> }
type Parts = List<Part> where it.size <= 3
type Few = Int where 0 <= it <= 6

table Speed | ms: Int {
  fast      | 3
  medium    | 10
  slow      | 45
}

fn plan_of(sketch: Sketch) -> Plan {
  var machines = List<Machine>(), settings = Map<layout.Name, recipe.Settings>()
  for at, part in [sketch.first] + sketch.others {
    machines.push(Machine {
      name: "m{at}",
      cycle_ms: 1ms * part.speed.ms,
      prepare_ms: 4ms * part.prepare.ms,
      conveyor: 1 + part.extra_room,
      limits: Map.of_pairs([("dial", Limit { min: 0, max: 9 })]),
      rejects: Set.of(part.rejects.map(few => Item(few + 1))),
    })

    settings["m{at}"] = Map.of_pairs([("dial", layout.Value.units(at))])
  }

  line = Layout {
    product: "cola",
    old_items: sketch.old_items,
    infeed_ms: 1ms * sketch.infeed.ms,
    machines,
  }

  recipe.check(line, Recipe { product: "tea", settings })
}

fn run_with_line(plan: Plan) -> Outcome {
  tasks.cancel_when(() => run(plan, 100ms), () => simulation.run(plan.layout))
}

// An item may have moved on since the last reading, but the ledger is never ahead of it.
fn expect_truthful(believed: [Place], real: [Place]) {
  expect believed.size <= real.size
  for at, place in believed {
    match (place, real[at]) {
      (:on_line(seen), :on_line(now) | :rejected(now)) => expect seen <= now
      (:set_aside(seen), :on_line(now) | :rejected(now)) => expect seen <= now
      (:on_line(_) | :set_aside(_), :finished) => {}
      else => expect place == real[at]
    }
  }
}

test "any sound line changes over" (sketch: Sketch) {
  plan = plan_of(sketch)
  with Floor = Audit.new(plan), Controls = Wiring {} {
    outcome = run_with_line(plan)
    expect outcome.ending is :changed_over and outcome.faults.is_empty()
    expect_truthful(outcome.ledger.places, Floor.places)
    expect outcome.ledger.places[..sketch.old_items].all(place => place is :finished | :rejected(_))

    // The line goes on to make the new product.
    tasks.limit_waits(1s, () => simulation.run(plan.layout))
    expect Floor.places[sketch.old_items..].has(:finished)
  }
}

test "a machine that doesn't confirm its settings calls the changeover off" (
  sketch: Sketch,
  pick: Few,
) {
  (kind, trouble) = each(
    (Kind.refuse, Trouble.refused_settings),
    (Kind.hang, Trouble.unprepared),
    (Kind.garble, Trouble.wrong_settings),
  )
  plan = plan_of(sketch)
  machine = pick % plan.settings.size
  with Floor = Audit.new(plan, [Defect { machine, kind }]), Controls = Wiring {} {
    outcome = run_with_line(plan)
    expect outcome.ending is :called_off
      and outcome.faults == [Fault { source: :machine(machine), trouble }]
    expect_truthful(outcome.ledger.places, Floor.places)
    expect Floor.plant.units.all(unit => unit.stage is :unstaged)

    // The old items run out, and no new ones follow.
    tasks.limit_waits(1s, () => simulation.run(plan.layout))
    expect Floor.places.size == sketch.old_items
    expect Floor.places.all(place => place is :finished | :rejected(_))
  }
}

data Mishap { pick: Few, kind: Kind, item: Few }

fn defects_of(mishaps: [Mishap], plan: Plan) -> List<Defect> {
  mishaps.map(mishap => Defect {
    machine: mishap.pick % plan.settings.size,
    kind: mishap.kind,
    item: if mishap.kind.strikes_at_item { Item(mishap.item + 1) } else { none },
  })
}

// Compares the outcome with the items' real places, and with those that were really spoiled.
fn expect_accounted_for(outcome: Outcome, real: [Place], spoiled: [Item]) {
  places = outcome.ledger.places
  expect_truthful(places, real)
  if outcome.ending is :changed_over | :called_off {
    expect outcome.ledger.tally().set_aside == 0
    return
  }

  // The report has its own line for what a silent infeed may have admitted.
  if not outcome.faults.has(Fault { source: :infeed, trouble: :silent }) {
    expect places.size == real.size
  }

  for item in spoiled {
    if places.get(item - 1) is some(place) { expect place is :set_aside(_) }
  }

  // Every other item is just where the ledger says.
  for at, place in places {
    if place is not :set_aside(_) { expect place == real[at] }
  }
}

test "whatever goes wrong with the machines, each item is accounted for" (
  sketch: Sketch,
  first: Mishap,
  second: Mishap?,
) {
  plan = plan_of(sketch)
  injected = defects_of(if second is some(other) { [first, other] } else { [first] }, plan)
  with Floor = Audit.new(plan, injected), Controls = Wiring {} {
    outcome = run_with_line(plan)
    tasks.limit_waits(1s, () => simulation.run(plan.layout))  // A silent machine works on.
    expect_accounted_for(outcome, Floor.places, Floor.spoiled)
  }
}

test "a stall is blamed on its own machine, and not on those that it holds up" (
  sketch: Sketch,
  pick: Few,
) {
  plan = plan_of(Sketch { ..sketch, old_items: 6 })
  machine = pick % plan.settings.size
  with Floor = Audit.new(plan, [Defect { machine, kind: :stall, item: 1 }]), Controls = Wiring {} {
    outcome = run_with_line(plan)

    // If every old item is rejected upstream, none reaches the machine.
    if Floor.places.first_items(6).has(:on_line(machine)) {
      expect outcome.faults == [Fault { source: :machine(machine), trouble: :stalled }]
      expect outcome.ledger.places.first_items(6).has(:set_aside(machine))
    } else {
      expect outcome.ending is :changed_over
    }
  }
}

test "a cancel at any time stops the line, with nothing to set aside" (sketch: Sketch, when: u8) {
  plan = plan_of(sketch)
  with Floor = Audit.new(plan), Controls = Wiring {} {
    outcome = tasks.cancel_when(
      () => tasks.limit_waits(2ms * Int(when), () => run(plan, 100ms)),
      () => simulation.run(plan.layout),
    )
    expect outcome.ending is :interrupted | :changed_over and outcome.faults.is_empty()

    tasks.limit_waits(1s, () => simulation.run(plan.layout))
    expect_accounted_for(outcome, Floor.places, Floor.spoiled)
    expect outcome.ledger.tally().set_aside == 0
  }
}
