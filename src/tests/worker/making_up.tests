// Resumed runs that make up the old items that were set aside.
import /src/controls { Controls }
import /src/defects { Defect, Kind }
import /src/faults { Fault }
import /src/layout { Item }
import /src/outcome { Outcome }
import /src/recipe { Plan }
import /src/simulation { Floor, Wiring }
import /src/start { CantMakeUp, Start }
import /src/tests/audit { Audit }
import /src/tests/runs { run_with_line }
import /src/tests/sketches { Few, Mishap, Sketch, busy_line, long_line, plan_of }
import ./resuming { Setback, expect_changes_over, run_to_stop }

// A slow model of the old batch, which remembers each item that has been made up.
data Batch { last_item: Size, replaced: Set<Item> = Set() }

// Expects the start to do the same as the model, unless the new product has begun.
fn Batch.make_up(edit self, edit start: Start) {
  var owed = List<Item>(), has_new_item = false
  for at, place in start.ledger.places {
    item = at + 1
    if item > @last_item {
      has_new_item = true
    } else if place is :removed(_) and not @replaced.has(item) {
      owed.push(item)
    }
  }

  if not owed.is_empty() and (has_new_item or start.switched.has(true)) {
    expect start.make_up() fails CantMakeUp(_)
    return
  }

  start.make_up()
  @replaced.extend(owed)
  @last_item += owed.size
}

// Each setback stops a run, and its Bool says whether the next run is to make up what was lost.
fn expect_made_up_once(plan: Plan, stops: [(Setback, Bool)]) {
  var start = Start.fresh(plan), batch = Batch { last_item: plan.layout.old_items }
  for (setback, is_asked) in stops {
    start = run_to_stop(start, plan, setback) else return
    if is_asked { batch.make_up(edit start) }
    expect start.old_items == batch.last_item
  }

  expect_changes_over(start, plan)
}

test "across any stops, each lost item is made up once, and by an old item like any other" (
  sketch: Sketch,
  early_item: Few,
  later: List<(Setback, Bool)>,
) {
  set_time_limit(120s)

  // The first stop is early, as a later one is mostly too late to be made up.
  jam = Setback.fault(Mishap { pick: 0, kind: :jam, spot: :from_start(1 + early_item) })
  expect_made_up_once(plan_of(each(sketch, long_line)), [(jam, true)] + later.first_items(4))
}

test "a longer batch can be resumed after a fault at any machine and any item near its end" {
  set_time_limit(120s)
  jam = Mishap { pick: 1, kind: :jam, spot: :from_start(3) }
  kind = each(Kind.jam, :stall, :silence, :restart)
  second = Mishap { pick: each(0..4), kind, spot: :from_start(each(18..33)) }
  expect_made_up_once(plan_of(long_line), [
    (:fault(jam), true),
    (:fault(second), each(false, true)),
  ])
}

// The infeed has admitted the line file's old items, and has one more to make up.
fn one_to_make_up(plan: Plan) -> Start {
  stop = Outcome {
    ending: :stopped,
    places: [:finished, :finished, :finished, :set_aside(0)],
    switched: [false],
  }

  var start = Start.after(stop, plan) else panic("a line can stop like that")
  start.make_up()
  start
}

test "an infeed that stalls on an added item stops the line" {
  plan = plan_of(Sketch { ..busy_line, others: [] })
  start = one_to_make_up(plan)
  with Floor = Audit.at(start, plan), Controls = Wiring {} {
    expect Floor.obey_at_infeed(:stop)
    expect run_with_line(plan, start).faults == [Fault { source: :infeed, trouble: :stalled }]
  }
}

test "a finished item that was added doesn't count as the first new one" {
  plan = plan_of(Sketch { ..busy_line, infeed: :slow, others: [] })
  start = one_to_make_up(plan)
  jam = Defect { machine: 0, kind: :jam, item: 6 }
  with Floor = Audit.at(start, plan, [jam]), Controls = Wiring {} {
    outcome = run_with_line(plan, start)
    expect outcome.ending is :stopped and outcome.places[4..6] == [:finished, :set_aside(0)]
  }
}
