import ./audit { Audit }
import ./controls { Controls }
import ./defects { Defect, Kind }
import ./layout { Layout, Limit, Machine }
import ./ledger { Place }
import ./recipe { Recipe }
import ./simulation { Floor, Wiring }

// A small line. Its numbers are few, so that rejects often fall at the boundary.
data Sketch { old_items: Few, infeed: Speed, first: Part, others: Parts }
data Part { speed: Speed, prepare: Speed, extra_room: Few, rejects: List<Few> }
type Parts = List<Part> where it.size <= 3
type Few = Int where 0 <= it <= 6

table Speed | ms: Int {
  fast      | 3
  medium    | 10
  slow      | 45
}

fn plan_of(sketch: Sketch) -> Plan {
  var machines = List<Machine>(), settings = Map<layout.Name, recipe.Settings>()
  for at, part in [sketch.first] + sketch.others {
    machines.push(Machine {
      name: "m{at}",
      cycle_ms: 1ms * part.speed.ms,
      prepare_ms: 4ms * part.prepare.ms,
      conveyor: 1 + part.extra_room,
      limits: Map.of_pairs([("dial", Limit { min: 0, max: 9 })]),
      rejects: Set.of(part.rejects.map(few => layout.Item(few + 1))),
    })

    settings["m{at}"] = Map.of_pairs([("dial", layout.Value.units(at))])
  }

  line = Layout {
    product: "cola",
    old_items: sketch.old_items,
    infeed_ms: 1ms * sketch.infeed.ms,
    machines,
  }

  recipe.check(line, Recipe { product: "tea", settings })
}

fn run_with_line(plan: Plan) -> Outcome {
  tasks.cancel_when(() => run(plan, 100ms), () => simulation.run(plan.layout))
}

// An item may have moved on since the last reading, but the ledger is never ahead of it.
fn expect_truthful(believed: [Place], real: [Place]) {
  expect believed.size <= real.size
  for at, place in believed {
    match (place, real[at]) {
      (:on_line(seen), :on_line(now) | :rejected(now)) => expect seen <= now
      (:on_line(_), :finished) => {}
      else => expect place == real[at]
    }
  }
}

test "any sound line changes over" (sketch: Sketch) {
  plan = plan_of(sketch)
  with Floor = Audit.new(plan), Controls = Wiring {} {
    outcome = run_with_line(plan)
    expect outcome.ending is :changed_over and outcome.faults.is_empty()
    expect_truthful(outcome.ledger.places, Floor.places)
    expect outcome.ledger.places[..sketch.old_items].all(place => place is :finished | :rejected(_))

    // The line goes on to make the new product.
    tasks.limit_waits(1s, () => simulation.run(plan.layout))
    expect Floor.places[sketch.old_items..].has(:finished)
  }
}

test "a machine that doesn't confirm its settings calls the changeover off" (
  sketch: Sketch,
  pick: Few,
) {
  (kind, trouble) = each(
    (Kind.refuse, Trouble.refused_settings),
    (Kind.hang, Trouble.unprepared),
    (Kind.garble, Trouble.wrong_settings),
  )
  plan = plan_of(sketch)
  machine = pick % plan.settings.size
  with Floor = Audit.new(plan, [Defect { machine, kind }]), Controls = Wiring {} {
    outcome = run_with_line(plan)
    expect outcome.ending is :called_off and outcome.faults == [Fault { machine, trouble }]
    expect_truthful(outcome.ledger.places, Floor.places)
    expect Floor.plant.units.all(unit => unit.stage is :unstaged)

    // The old items run out, and no new ones follow.
    tasks.limit_waits(1s, () => simulation.run(plan.layout))
    expect Floor.places.size == sketch.old_items
    expect Floor.places.all(place => place is :finished | :rejected(_))
  }
}
