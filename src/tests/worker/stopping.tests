// After a fault or a cancel, each item is accounted for.
import /src/controls { Controls }
import /src/defects { Defect, Kind }
import /src/layout { Item }
import /src/ledger { tally_of }
import /src/simulation { Floor, Wiring }
import /src/tests/audit { Audit }
import /src/tests/checks { expect_accounted_for, expect_no_sound_machine_blamed }
import /src/tests/runs { let_line_run, run_with_line }
import /src/tests/sketches { Mishap, Sketch, defects_of, long_line, plan_of }

test "whatever goes wrong with the machines, each item is accounted for" (
  sketch: Sketch,
  first: Mishap,
  second: Mishap?,
) {
  plan = plan_of(sketch)
  injected = defects_of(if second is some(other) { [first, other] } else { [first] }, plan)
  with Floor = Audit.new(plan, injected), Controls = Wiring {} {
    outcome = run_with_line(plan)
    let_line_run(plan)  // A silent machine works on.
    expect_accounted_for(plan, outcome, Floor.snapshot())
    expect_no_sound_machine_blamed(outcome, injected)
  }
}

test "each item is accounted for after a fault at any machine and any item of a long run" {
  plan = plan_of(long_line)
  kind = each(Kind.jam, :stall, :silence, :restart)
  defect = Defect { machine: each(0..4), kind, item: Item(each(1..37)) }
  with Floor = Audit.new(plan, [defect]), Controls = Wiring {} {
    outcome = run_with_line(plan)
    let_line_run(plan)
    expect_accounted_for(plan, outcome, Floor.snapshot())
    expect outcome.faults.all(fault => fault.source == :machine(defect.machine))

    // Item 25 is the first new one, and reaches every machine.
    if defect.item is some(item) and item <= 25 { expect outcome.ending is :stopped }
  }
}

test "a cancel at any time stops the line, with nothing to set aside" (sketch: Sketch, when: u8) {
  plan = plan_of(sketch)
  tick = each(2ms, 15ms)  // The longer one reaches the end of a long run.
  with Floor = Audit.new(plan), Controls = Wiring {} {
    outcome = run_with_line(plan, cancel_after: tick * Int(when))
    expect outcome.ending is :interrupted | :changed_over and outcome.faults.is_empty()

    let_line_run(plan)
    expect_accounted_for(plan, outcome, Floor.snapshot())
    expect tally_of(outcome.places).set_aside == 0
  }
}
