import ./audit { Audit }
import ./controls { Controls }
import ./layout { Layout, Limit, Machine }
import ./ledger { Place }
import ./recipe { Recipe }
import ./simulation { Floor, Wiring }

// A small line. Its numbers are few, so that rejects often fall at the boundary.
data Sketch { old_items: Few, infeed: Speed, first: Part, others: Parts }
data Part { speed: Speed, prepare: Speed, extra_room: Few, rejects: List<Few> }
type Parts = List<Part> where it.size <= 3
type Few = Int where 0 <= it <= 6

table Speed | ms: Int {
  fast      | 3
  medium    | 10
  slow      | 45
}

fn plan_of(sketch: Sketch) -> Plan {
  var machines = List<Machine>(), settings = Map<layout.Name, recipe.Settings>()
  for at, part in [sketch.first] + sketch.others {
    machines.push(Machine {
      name: "m{at}",
      cycle_ms: 1ms * part.speed.ms,
      prepare_ms: 4ms * part.prepare.ms,
      conveyor: 1 + part.extra_room,
      limits: Map.of_pairs([("dial", Limit { min: 0, max: 9 })]),
      rejects: Set.of(part.rejects.map(few => layout.Item(few + 1))),
    })

    settings["m{at}"] = Map.of_pairs([("dial", layout.Value.units(at))])
  }

  line = Layout {
    product: "cola",
    old_items: sketch.old_items,
    infeed_ms: 1ms * sketch.infeed.ms,
    machines,
  }

  recipe.check(line, Recipe { product: "tea", settings })
}

fn run_with_line(plan: Plan) -> Outcome {
  tasks.cancel_when(() => run(plan), () => simulation.run(plan.layout))
}

// An item may have moved on since the last reading, but the ledger is never ahead of it.
fn expect_truthful(believed: [Place], real: [Place]) {
  expect believed.size <= real.size
  for at, place in believed {
    match (place, real[at]) {
      (:on_line(seen), :on_line(now) | :rejected(now)) => expect seen <= now
      (:on_line(_), :finished) => {}
      else => expect place == real[at]
    }
  }
}

test "any sound line changes over" (sketch: Sketch) {
  plan = plan_of(sketch)
  with Floor = Audit.new(plan), Controls = Wiring {} {
    outcome = run_with_line(plan)
    expect_truthful(outcome.ledger.places, Floor.places)
    expect outcome.ledger.places[..sketch.old_items].all(place => place is :finished | :rejected(_))

    // The line goes on to make the new product.
    tasks.limit_waits(1s, () => simulation.run(plan.layout))
    expect Floor.places[sketch.old_items..].has(:finished)
  }
}
