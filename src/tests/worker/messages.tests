// Messages that are lost, late or out of order.
import clock { Clock }
import sim
import tasks
import /src/controls { Command, Controls }
import /src/defects { Defect }
import /src/faults { Fault }
import /src/recipe { Plan }
import /src/report
import /src/simulation { Floor, Wiring }
import /src/tests/audit { Audit }
import /src/tests/checks { expect_accounted_for, expect_stalls_by_readings }
import /src/tests/noisy_link { Interference, Noise, NoisyLink }
import /src/tests/runs { Link, let_line_run, run_with_line }
import /src/tests/sketches { Few, Mishap, Sketch, busy_line, defects_of, long_line, plan_of }
import /src/watchdog { poll_interval }

test "whatever happens to the messages, the rules hold and each item is accounted for" {
  set_time_limit(120s)
  plan = plan_of(busy_line)
  injected: List<Defect> = each(
    [],
    [Defect { machine: 1, kind: :garble }],
    [Defect { machine: 2, kind: :jam, item: 3 }],
    [Defect { machine: 0, kind: :restart, item: 6 }],
  )

  // Each kind gets its own search, which is short enough for every call to be hit.
  kind = each(sim.FaultKind.all)
  other_kinds = sim.FaultKind.all.filter(other => other != kind)
  with Floor = Audit.new(plan, injected), Controls = Wiring {}, Controls = Link {} {
    outcome = simulate(except: other_kinds, () => run_with_line(plan))
    let_line_run(plan)
    expect_accounted_for(plan, outcome, Floor.snapshot())
  }
}

// A simulation mostly tries one fault in a run. This link mishandles messages all through it, so
// that retries run out and a stop goes astray too.
fn expect_safe_over_noisy_link(plan: Plan, mishaps: [Mishap], seed: u32) {
  noise = Noise.new(seed, percent: each(5, 20, 50))
  injected = defects_of(mishaps, plan)
  with Floor = Audit.new(plan, injected), Controls = Wiring {}, Interference = take noise {
    outcome = with Controls = NoisyLink {} { run_with_line(plan) }
    noisy_link.deliver_held()
    let_line_run(plan)
    expect_accounted_for(plan, outcome, Floor.snapshot())

    // A read whose reply is lost still reaches the line and is made again. So the audit counts more
    // readings than the worker took pauses, and each pause is allowed two of them.
    expect_stalls_by_readings(plan, outcome, Floor.snapshot(), reads_per_poll: 2)
  }
}

test "over a noisy link, the rules hold and each item is accounted for" (
  sketch: Sketch,
  mishap: Mishap?,
  seed: u32,
) {
  mishaps: List<Mishap> = if mishap is some(only) { [only] } else { [] }
  expect_safe_over_noisy_link(plan_of(sketch), mishaps, seed)
}

test "over a noisy link, a changeover that's called off leaves nothing staged" (
  sketch: Sketch,
  pick: Few,
  seed: u32,
) {
  mishap = Mishap { pick, kind: each(:refuse, :hang, :garble), spot: :from_start(1) }
  expect_safe_over_noisy_link(plan_of(sketch), [mishap], seed)
}

fn expect_three_attempts(plan: Plan, kinds: [sim.FaultKind]) {
  with Floor = Audit.new(plan), Controls = Wiring {}, Controls = Link {} {
    outcome = simulate(only: kinds, () => run_with_line(plan))
    unanswered = Controls.send.calls.count(call => call.result is some(:timed_out))
      + Controls.send_to_infeed.calls.count(call => call.result is some(:timed_out))
      + Controls.read.calls.count(call => call.result is some(:timed_out))
      + Controls.read_infeed.calls.count(call => call.result is some(:timed_out))
    if outcome.ending is not :changed_over {
      expect unanswered >= 3 and outcome.faults.map(fault => fault.trouble) == [:silent]
    }
  }
}

test "it takes three unanswered calls to stop a changeover" {
  // Each kind also gets its own search, so that more of the calls are hit.
  kinds: List<sim.FaultKind> = each(
    [:lost_request, :lost_reply, :late_request],
    [:lost_request],
    [:lost_reply],
    [:late_request],
  )
  expect_three_attempts(plan_of(busy_line), kinds)
}

test "no single unanswered call stops a run that's short enough for every call to be hit" {
  two_machines = Sketch { ..busy_line, others: busy_line.others[..1] }
  kind = each(sim.FaultKind.lost_request, :lost_reply, :late_request)
  expect_three_attempts(plan_of(two_machines), [kind])
}

test "a refusal is an answer, so its command isn't sent again" {
  plan = plan_of(busy_line)
  with Floor = Audit.new(plan), Controls = Wiring {}, Controls = Link {} {
    Controls.send_to_infeed.answer_next(:refused)
    expect run_with_line(plan).ending is :stopped
    expect Controls.send_to_infeed.calls.map(call => call.args.command) == [:admit_new, :stop]
  }
}

// A switch takes effect, but its answer is always lost.
type MuteSwitch {}

MuteSwitch is Controls {
  fn send(self, machine: Size, command: Command) -> Controls.send {
    answer = Controls.send(machine, command)
    if command is :switch { :malformed } else { answer }
  }

  forward send_to_infeed, read, read_infeed
}

test "a switch that's never answered stops the line before any new item" {
  plan = plan_of(Sketch { ..busy_line, others: [] })
  with Floor = Audit.new(plan), Controls = Wiring {}, Controls = MuteSwitch {} {
    outcome = run_with_line(plan)
    expect outcome.faults == [Fault { source: :machine(0), trouble: :silent }]
    expect Floor.places.size == 4 and Floor.plant.units[0].stage is :switched(_)
    expect report.of_outcome(plan, outcome).contains("m0       (unknown)")
  }
}

// The first machine stops answering at one time, and the second at a later one.
data TwoSilences { first: MonotonicTime, second: MonotonicTime }

TwoSilences is Controls {
  fn read(self, machine: Size, known: Size) -> Controls.read {
    from = if machine == 0 { @first } else { @second }
    if machine > 1 or Clock.monotonic() < from { return Controls.read(machine, known) }
    _ = tasks.sleep(forever)  // The caller's time limit ends this.
    :timed_out
  }

  fn send(self, machine: Size, command: Command) -> Controls.send {
    if command is :stop { expect Clock.monotonic() <= @first + poll_interval + 3s }
    Controls.send(machine, command)
  }

  forward send_to_infeed, read_infeed
}

test "the stop comes three seconds after a silence, even if another begins meanwhile" {
  plan = plan_of(long_line)
  first = Clock.monotonic() + 105ms
  silences = TwoSilences { first, second: first + each(0ms, 10ms, 500ms, 2990ms, 1h) }
  with Floor = Audit.new(plan), Controls = Wiring {}, Controls = silences {
    outcome = run_with_line(plan)
    expect outcome.ending is :stopped and outcome.faults.all(fault => fault.trouble is :silent)
  }
}
