// A sound line changes over, and trouble with staging calls the changeover off.
import sim
import /src/controls { Controls }
import /src/defects { Defect }
import /src/faults { Fault }
import /src/layout { Layout, Machine }
import /src/outcome { Outcome }
import /src/recipe { Plan, Recipe }
import /src/simulation { Floor, Wiring }
import /src/start { Start }
import /src/tests/audit { Audit }
import /src/tests/checks { expect_accounted_for, expect_truthful }
import /src/tests/runs { let_line_run, run_with_line }
import /src/tests/sketches { Few, Sketch, Speed, busy_line, long_line, plan_of, staging_troubles }

test "any sound line changes over" (sketch: Sketch) {
  plan = plan_of(sketch)
  with Floor = Audit.new(plan), Controls = Wiring {} {
    outcome = run_with_line(plan)
    expect outcome.ending is :changed_over and outcome.faults.is_empty()
    expect_truthful(outcome.places, Floor.places)
    expect outcome.places[..plan.layout.old_items].all(place => place is :finished | :rejected(_))

    // The line goes on to make the new product.
    let_line_run(plan)
    expect Floor.places[plan.layout.old_items..].has(:finished)
  }
}

test "a changeover waits for a finished new item, however many are rejected first" (
  sketch: Sketch,
  rejecters: List<Few>,
) {
  var parts = [sketch.first] + sketch.others
  for at, pick in each(rejecters.first_items(20), List.filled(20, Few(parts.size - 1))) {
    parts[pick % parts.size].rejects.push(:after_boundary(at + 1))
  }

  plan = plan_of(Sketch { ..sketch, first: parts[0], others: parts[1..] })
  with Floor = Audit.new(plan), Controls = Wiring {} {
    outcome = run_with_line(plan)
    expect outcome.ending is :changed_over
    expect Floor.places[plan.layout.old_items..].has(:finished)
    expect_accounted_for(plan, outcome, Floor.snapshot())
  }
}

test "a sound line needs no patience, however its machines hold each other up" (sketch: Sketch) {
  plan = plan_of(each(sketch, long_line))
  with Floor = Audit.new(plan), Controls = Wiring {} {
    outcome = run_with_line(plan, patience: 0ms)
    expect outcome.ending is :changed_over and outcome.faults.is_empty()
  }
}

test "a sound line needs no patience, however busy the computer is" (sketch: Sketch, burst: Speed) {
  plan = plan_of(sketch)
  with Floor = Audit.new(plan), Controls = Wiring {} {
    outcome = run_with_line(plan, patience: 0ms, burst: 1ms * burst.ms)
    expect outcome.faults == [] and outcome.ending is :changed_over
  }
}

test "a busy computer doesn't make a fast machine late with its settings" {
  machines: List<Machine> = [Machine { name: "filler", cycle_ms: 1ms, prepare_ms: 5s }]
  line = Layout { product: "cola", old_items: 3, infeed_ms: 1ms, machines }
  plan = recipe.check(line, Recipe { product: "tea", settings: Map() })
  with Floor = Audit.new(plan), Controls = Wiring {} {
    expect run_with_line(plan, patience: 3s, burst: 10ms).faults == []
  }
}

fn plain_plan(machines: List<Machine>, infeed: Duration) -> Plan {
  line = Layout { product: "cola", old_items: 1, infeed_ms: infeed, machines }
  recipe.check(line, Recipe { product: "tea", settings: Map() })
}

test "a fast machine that's set going late isn't blamed for its settings" {
  plan = plain_plan([Machine { name: "filler", cycle_ms: 9ms }], infeed: 9ms)
  with Floor = Audit.new(plan), Controls = Wiring {} {
    outcome = run_with_line(plan, patience: 0ms, lag: 2ms)
    expect outcome.faults == [] and outcome.ending is :changed_over
  }
}

// Other work takes the computer for a while, just as one cycle ends.
type Hiccup { cycles_before: Int, length: Duration }

fn Hiccup.next_length(edit self) -> Duration {
  @cycles_before -= 1
  if @cycles_before == -1 { @length } else { 0ms }
}

shared port Hiccups = Hiccup { next_length }

type HiccupingFloor {}

HiccupingFloor is Floor {
  fn cycle(self, machine: Size, elapsed: Duration) {
    Floor.cycle(machine, elapsed)
    sim.block_core(Hiccups.next_length())
  }

  forward feed, obey, obey_at_infeed, read, read_infeed, is_silent
}

type Tenths = Int where 10 <= it <= 250  // of a millisecond

test "a sound line changes over at any pace and patience, fresh or resumed, however it's delayed" (
  cycle: Tenths,
  prepare: Tenths,
  cycles_before: Few,
) {
  set_time_limit(120s)
  cycle_ms = each(100us * cycle, 4ms, 9ms)
  prepare_ms = each(100us * prepare, 0ms, 5ms)
  plan = plain_plan([Machine { name: "filler", cycle_ms, prepare_ms }], infeed: cycle_ms)
  resumed = Start.after(
    Outcome { ending: :stopped, places: [:on_line(0)], switched: [false] },
    plan,
  ) else panic("a line can stop like that")
  start = each(Start.fresh(plan), resumed)
  hiccup = Hiccup { cycles_before: each(cycles_before, 0), length: each(0ms, 30ms) }
  with Floor = Audit.at(start, plan),
      Hiccups = hiccup,
      Floor = HiccupingFloor {},
      Controls = Wiring {} {
    outcome = run_with_line(plan, start, patience: each(0ms, 1ms, 11ms), lag: each(0ms, 2ms, 30ms))
    expect outcome.faults == [] and outcome.ending is :changed_over
  }
}

test "a machine that doesn't confirm its settings calls the changeover off" (
  sketch: Sketch,
  pick: Few,
) {
  (kind, trouble) = each(staging_troubles)
  plan = plan_of(sketch)
  machine = pick % plan.settings.size
  with Floor = Audit.new(plan, [Defect { machine, kind }]), Controls = Wiring {} {
    outcome = run_with_line(plan)
    expect outcome.ending is :called_off
      and outcome.faults == [Fault { source: :machine(machine), trouble }]
    expect_truthful(outcome.places, Floor.places)
    expect Floor.plant.units.all(unit => unit.stage is :discarded)

    // The old items run out, and no new ones follow.
    let_line_run(plan)
    expect Floor.places.size == plan.layout.old_items
    expect Floor.places.all(place => place is :finished | :rejected(_))
  }
}

test "settings that arrive after the changeover was called off aren't staged" {
  plan = plan_of(busy_line)
  with Floor = Audit.new(plan, [Defect { machine: 0, kind: :refuse }]), Controls = Wiring {} {
    expect run_with_line(plan).ending is :called_off

    // The link held up an earlier attempt.
    _ = Controls.send(1, :stage(plan.settings[1]))
    let_line_run(plan)
    expect Floor.read(1, 0).prepared is none
  }
}
