// Which machines a stop finds overdue.
import clock { Clock }
import sim
import tasks
import /src/controls { Command, Controls, Reading }
import /src/ledger { items_at, tally_of }
import /src/outcome { Outcome }
import /src/recipe { Plan }
import /src/report
import /src/simulation { Floor, Wiring }
import /src/start { Start }
import /src/tests/audit { Audit }
import /src/tests/runs { run_with_line }
import /src/tests/sketches { Few, Part, Sketch, Speed, busy_line, long_line, plan_of }
import /src/worker

type Upset = cancel | jam | restart | silence

// From the given time on, the machine's readings show the upset.
data UpsetMachine { machine: Size, upset: Upset, from: MonotonicTime }

UpsetMachine is Controls {
  fn read(self, machine: Size, known: Size) -> Controls.read {
    reading = Floor.read(machine, known)
    if machine != @machine or Clock.monotonic() < @from { return :ok(reading) }
    match @upset {
      :cancel => :ok(reading)
      :jam => :ok(Reading { ..reading, alarm: :jammed })
      :restart => :ok(Reading { alarm: :restarted })
      :silence => :malformed
    }
  }

  forward send, send_to_infeed, read_infeed
}

// The whole line freezes after `running`, and the upset comes `frozen` later.
fn run_with_freeze(
  plan: Plan,
  running: Duration,
  frozen: Duration,
  upset: Upset,
  machine: Size,
) -> Outcome {
  until_cancel = if upset is :cancel { running + frozen } else { 1h }
  from = Clock.monotonic() + running + frozen
  (outcome, _) = with Controls = Wiring {}, Controls = UpsetMachine { machine, upset, from } {
    tasks.all(
      () => tasks.limit_waits(
        until_cancel,
        () => worker.run(plan, Start.fresh(plan), patience: 1h).outcome,
      ),
      () => tasks.limit_waits(running, () => simulation.run(plan.layout)),
    )
  }

  outcome
}

fn reported_overdue(plan: Plan, outcome: Outcome) -> List<Text> {
  var names = List<Text>()
  for line in report.of_outcome(plan, outcome).lines() {
    if line.strip_suffix(" was overdue when the line stopped.") is some(name) { names.push(name) }
  }

  names
}

fn expect_overdue_if_free(plan: Plan, running: Duration, upset: Upset, machine: Size) {
  with Floor = Audit.new(plan) {
    outcome = run_with_freeze(plan, running, frozen: 100ms, upset, machine)

    // A changeover that ended before the freeze has stopped nothing.
    audit = Floor.snapshot()
    var expected = List<Text>()
    for at, unit in audit.plant.units {
      is_held_up = audit.plant.units.get(at + 1) is some(next)
        and next.conveyor.size == plan.layout.machines[at + 1].conveyor
      is_upset = at == machine and upset is not :cancel
      if audit.stopped_while_running.has(at)
          and not (unit.conveyor.is_empty() or is_held_up or is_upset) {
        expected.push("m{at}")
        expect items_at(outcome.places, :set_aside(at)) == unit.conveyor.map(item => item)
      }
    }

    expect reported_overdue(plan, outcome) == expected
  }
}

test "on any frozen line, just the machines that were free to move an item are overdue" (
  sketch: Sketch,
  when: u8,
  upset: Upset,
  pick: Few,
) {
  plan = plan_of(sketch)
  expect_overdue_if_free(plan, running: 5ms * Int(when), upset, pick % plan.settings.size)
}

test "wherever a long run freezes, just the machines that were free to move an item are overdue" {
  expect_overdue_if_free(
    plan_of(long_line),
    running: 70ms * each(0..17),
    each(Upset.all),
    each(0..4),
  )
}

test "a machine is overdue once the readings before the stop have timed it beyond its cycle" {
  sim.set_max_delay(0ms)

  // The readings come at 10ms, 20ms and so on, and the cycle is 45ms. A cancel brings the next
  // reading forward, while a fault waits for it.
  slow = Part { speed: :slow, prepare: :slow, extra_room: 0, rejects: [] }
  plan = plan_of(Sketch { old_items: :few(1), infeed: :slow, first: slow, others: [slow] })
  upset = each(Upset.all)
  turning_point = if upset is :cancel { 60ms } else { 50ms }
  is_later = each(false, true)
  with Floor = Audit.new(plan) {
    Floor.feed()
    frozen = if is_later { turning_point + 1ms } else { turning_point - 1ms }
    outcome = run_with_freeze(plan, running: 0ms, frozen, upset, machine: 1)
    expected: List<Text> = if is_later { ["m0"] } else { [] }
    expect reported_overdue(plan, outcome) == expected
  }
}

// Each machine runs one more cycle just as its stop arrives.
type LastCycle {}

LastCycle is Controls {
  fn send(self, machine: Size, command: Command) -> Controls.send {
    if command is :stop { Floor.cycle(machine, 1ms) }
    Controls.send(machine, command)
  }

  forward send_to_infeed, read, read_infeed
}

test "a late machine that has moved its item by the stop isn't overdue" {
  plan = plan_of(Sketch { ..busy_line, others: [] })
  with Floor = Audit.new(plan), Controls = Wiring {}, Controls = LastCycle {} {
    for _ in 0..2 { Floor.feed() }
    outcome = tasks.limit_waits(1s, () => worker.run(plan, Start.fresh(plan), patience: 1h).outcome)
    expect outcome.faults == [] and outcome.places == [:finished, :on_line(0)]
  }
}

test "a cancel finds no sound machine overdue, however busy the computer is" (
  sketch: Sketch,
  burst: Speed,
  when: u8,
) {
  plan = plan_of(each(sketch, long_line))
  time = each(1ms, 15ms) * Int(when)
  with Floor = Audit.new(plan), Controls = Wiring {} {
    outcome = run_with_line(plan, cancel_after: time, burst: 1ms * burst.ms)
    expect outcome.faults == [] and tally_of(outcome.places).set_aside == 0
  }
}
