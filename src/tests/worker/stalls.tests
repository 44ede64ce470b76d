// A stall is noticed and blamed on its own machine, whatever else goes wrong.
import /src/controls { Controls }
import /src/defects { Defect }
import /src/faults { Fault }
import /src/layout { Item }
import /src/recipe { Plan }
import /src/simulation { Floor, Wiring }
import /src/tests/audit { Audit }
import /src/tests/checks {
  expect_accounted_for, expect_no_sound_machine_blamed, expect_stalls_by_cycles,
  expect_stalls_by_readings,
}
import /src/tests/noisy_link { Interference, LostCommand, NoisyLink }
import /src/tests/runs { let_line_run, run_with_line }
import /src/tests/sketches { Early, Few, Mishap, Sketch, Spot, defects_of, long_line, plan_of }

test "a stall is blamed on its own machine, and not on those that it holds up" (
  sketch: Sketch,
  pick: Few,
  spot: Spot,
) {
  old_items = max(sketch.old_items.count(), 6)
  plan = plan_of(if old_items == 6 { Sketch { ..sketch, old_items: :few(6) } } else { sketch })
  machine = pick % plan.settings.size
  item = each(Item(1), min(spot.item(old_items), old_items))
  with Floor = Audit.new(plan, [Defect { machine, kind: :stall, item }]), Controls = Wiring {} {
    outcome = run_with_line(plan)
    expect_accounted_for(plan, outcome, Floor.snapshot())

    // If the old items from that one on are all rejected upstream, it strikes at a new item. That
    // may be after another was finished, which is the only way for the audit to allow a changeover.
    has_old_item = Floor.places.first_items(old_items).has(:on_line(machine))
    if has_old_item or outcome.ending is not :changed_over {
      expect outcome.faults == [Fault { source: :machine(machine), trouble: :stalled }]
      stuck = Floor.places.find(:on_line(machine)) else panic("a stalled machine holds an item")
      expect outcome.places[stuck] == :set_aside(machine)
    }
  }
}

// No stall is hidden, and no sound machine is blamed for one.
fn expect_stalls_noticed(plan: Plan, injected: [Defect]) {
  with Floor = Audit.new(plan, injected), Controls = Wiring {} {
    outcome = run_with_line(plan)
    let_line_run(plan)
    audit = Floor.snapshot()
    expect_accounted_for(plan, outcome, audit)
    expect_no_sound_machine_blamed(outcome, injected)
    expect_stalls_by_readings(plan, outcome, audit)
    expect_stalls_by_cycles(plan, outcome, audit)
  }
}

test "a stall on any line is noticed, whatever else goes wrong" (
  sketch: Sketch,
  pick: Few,
  spot: Spot,
  other: Mishap?,
) {
  plan = plan_of(sketch)
  stall = Mishap { pick, kind: :stall, spot: each(spot, :after_boundary(1)) }
  mishaps: List<Mishap> = if other is some(second) { [stall, second] } else { [stall] }
  expect_stalls_noticed(plan, defects_of(mishaps, plan))
}

test "a stall anywhere in a long run is noticed before a later fault stops the line" {
  stall = Defect { machine: each(0..3), kind: :stall, item: Item(each(1..37)) }
  later = each(Defect { machine: 3, kind: :stick }, Defect { machine: 3, kind: :stall, item: 22 })
  expect_stalls_noticed(plan_of(long_line), [stall, later])
}

test "on any line, silent machines hide no stall that the others' counters show" (
  sketch: Sketch,
  pick: Few,
  item: Early,
  head_start: Few,
  another: (Few, Spot)?,
) {
  // The stall has to come within the silence, so both are near the same item.
  plan = plan_of(each(sketch, long_line))
  first = 1 + item % (plan.layout.old_items + 1)
  var mishaps: List<Mishap> = [
    Mishap { pick, kind: :silence, spot: :from_start(first) },
    Mishap { pick: each(0..4), kind: :stall, spot: :from_start(first + head_start) },
  ]
  if another is some((other, spot)) { mishaps.push(Mishap { pick: other, kind: :silence, spot }) }

  expect_stalls_noticed(plan, defects_of(mishaps, plan))
}

test "no stall in a long run is hidden by a silence before it or after it" {
  stall = Defect { machine: each(0..4), kind: :stall, item: each(Item(4), 14, 22) }
  silence = Defect { machine: each(0..4), kind: :silence, item: each(Item(2), 8, 16) }
  expect_stalls_noticed(plan_of(long_line), [stall, silence])
}

test "a command that isn't answered hides no stall, and gets no paused machine blamed" {
  plan = plan_of(long_line)
  stall = Defect { machine: each(0..4), kind: :stall, item: each(Item(22), 25, 99) }
  injected: List<Defect> = [stall] + each<List<Defect>>([], [Defect { machine: 0, kind: :refuse }])
  fate = each(noisy_link.Fate.lost_request, :lost_reply)
  lost = LostCommand { commands_before: each(3..13), losses: each(2, 3), fate }
  with Floor = Audit.new(plan, injected), Controls = Wiring {}, Interference = take lost {
    outcome = with Controls = NoisyLink {} { run_with_line(plan) }
    expect_accounted_for(plan, outcome, Floor.snapshot())
    expect_stalls_by_cycles(plan, outcome, Floor.snapshot())
    for fault in outcome.faults {
      expect fault.trouble is :silent | :refused_settings
        or (fault.source == :machine(stall.machine) and Floor.plant.units[stall.machine].is_seized)
    }
  }
}

test "a cancel doesn't hide a stall on any line" (sketch: Sketch, pick: Few, spot: Spot, when: u8) {
  plan = plan_of(sketch)
  stall = Mishap { pick, kind: :stall, spot: each(spot, :from_start(1)) }
  injected = defects_of([stall], plan)
  with Floor = Audit.new(plan, injected), Controls = Wiring {} {
    outcome = run_with_line(plan, cancel_after: each(1ms, 8ms) * Int(when))
    expect_accounted_for(plan, outcome, Floor.snapshot())
    expect_stalls_by_readings(plan, outcome, Floor.snapshot())
    expect outcome.faults.all(fault => fault.source == :machine(injected[0].machine))
  }
}
