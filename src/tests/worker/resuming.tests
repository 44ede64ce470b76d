// Runs that go on from a stop.
import /src/controls { Controls }
import /src/defects { Defect, Kind }
import /src/faults { Fault }
import /src/outcome { Outcome }
import /src/recipe { Plan }
import /src/report
import /src/simulation { Floor, Wiring }
import /src/start { Start }
import /src/tests/audit { Audit }
import /src/tests/checks { expect_accounted_for, reported_items }
import /src/tests/noisy_link { Interference, Noise, NoisyLink }
import /src/tests/runs { let_line_run, run_with_line }
import /src/tests/sketches {
  Mishap, Part, Sketch, defects_of, long_line, plan_of, staging_troubles,
}

// Resumes the line where it really is, once the items that the report names have been taken away.
fn start_after(plan: Plan, outcome: Outcome, audit: Audit) -> Start? {
  start = Start.after(try outcome.stop(), plan) else panic("every stop can be resumed")
  text = report.of_outcome(plan, outcome)
  taken_away = reported_items(text, "Set aside item", ".")
  expect start.ledger.places.size == outcome.places.size
  for at, place in start.ledger.places {
    expect if taken_away.has(at + 1) { place is :removed(_) } else { place == audit.places[at] }
  }

  for at, machine in plan.layout.machines {
    row = text.lines().last_where(line => line.starts_with("{machine.name} ")) else panic("no row")
    expect start.switched[at] == row.contains(" tea ")
  }

  start
}

// What brings one of a changeover's runs to a stop, unless it ends first.
pub type Setback = fault(Mishap) | faults(Mishap, Mishap) | cancel(u8) | noise(seed: u32)

// Returns none if the line was left running.
pub fn run_to_stop(start: Start, plan: Plan, setback: Setback) -> Start? {
  injected = match setback {
    :fault(only) => defects_of([only], plan)
    :faults(first, second) => defects_of([first, second], plan)
    :cancel(_) | :noise(_) => []
  }

  with Floor = Audit.at(start, plan, injected), Controls = Wiring {} {
    outcome = match setback {
      :fault(_) | :faults(_, _) => run_with_line(plan, start)
      :cancel(when) => run_with_line(plan, start, cancel_after: 3ms * Int(when))
      :noise(seed) => with Interference = Noise.new(seed, percent: 20) {
        heard = with Controls = NoisyLink {} { run_with_line(plan, start) }
        noisy_link.deliver_held()
        heard
      }
    }

    let_line_run(plan)
    expect_accounted_for(plan, outcome, Floor.snapshot())
    expect not (start.is_resumed and outcome.ending is :called_off)
    for fault in outcome.faults {
      expect injected.any(defect => fault.source == :machine(defect.machine))
        or (setback is :noise(_) and fault.trouble is :silent)
    }

    start_after(plan, outcome, Floor.snapshot())
  }
}

// With no patience, any machine that was blamed for waiting would stop the line.
pub fn expect_changes_over(start: Start, plan: Plan) {
  with Floor = Audit.at(start, plan), Controls = Wiring {} {
    outcome = run_with_line(plan, start, patience: 0ms)
    expect outcome.ending is :changed_over and outcome.faults == []
    expect Floor.places[max(start.old_items, start.ledger.places.size)..].has(:finished)
    expect_accounted_for(plan, outcome, Floor.snapshot())
  }
}

test "across any stops, each item is accounted for and only meets its own settings" (
  sketch: Sketch,
  first: Setback,
  later: List<Setback>,
) {
  set_time_limit(120s)
  plan = plan_of(each(sketch, long_line))
  var start = Start.fresh(plan)
  for setback in [first] + later.first_items(4) {
    start = run_to_stop(start, plan, setback) else return
  }

  expect_changes_over(start, plan)
}

test "a long run can be resumed after a fault at any machine and any item" {
  set_time_limit(120s)
  plan = plan_of(long_line)
  kind = each(Kind.jam, :stall, :silence, :restart)
  mishap = Mishap { pick: each(0..4), kind, spot: :from_start(each(1..37)) }
  start = run_to_stop(Start.fresh(plan), plan, :fault(mishap)) else return
  expect_changes_over(start, plan)
}

const roomy_part = Part { speed: :medium, prepare: :slow, extra_room: 4, rejects: [] }

const roomy_line = Sketch {
  ..long_line,
  others: [roomy_part, roomy_part, Part { ..roomy_part, speed: :slow }],
}

// The second machine has restarted, so there are new items on both sides of it, and then old ones.
fn half_switched(plan: Plan) -> Start {
  restart = Mishap { pick: 1, kind: :restart, spot: :after_boundary(2) }
  start = run_to_stop(Start.fresh(plan), plan, :fault(restart)) else panic("a restart stops it")
  expect start.switched == [true, false, true, false]
  expect [0, 2, 3].all(machine => start.ledger.waiting_at(machine) > 0)
  start
}

test "in a resumed run, trouble with staging stops the line and sets nothing aside" {
  (kind, trouble) = each(staging_troubles)
  plan = plan_of(roomy_line)
  start = half_switched(plan)
  machine = each(1, 3)
  with Floor = Audit.at(start, plan, [Defect { machine, kind }]), Controls = Wiring {} {
    outcome = run_with_line(plan, start)
    expect outcome.ending is :stopped
      and outcome.faults == [Fault { source: :machine(machine), trouble }]
    expect not outcome.places.any(place => place is :set_aside(_))
    expect outcome.places[24..] == start.ledger.places[24..]
    expect_accounted_for(plan, outcome, Floor.snapshot())
  }
}

test "a stall in a resumed run is noticed, also at a machine that had already switched" {
  plan = plan_of(roomy_line)
  start = half_switched(plan)
  stall = Defect { machine: each(0..4), kind: :stall, item: 1 }
  with Floor = Audit.at(start, plan, [stall]), Controls = Wiring {} {
    outcome = run_with_line(plan, start)
    expect outcome.faults == [Fault { source: :machine(stall.machine), trouble: :stalled }]
    expect_accounted_for(plan, outcome, Floor.snapshot())
  }
}
