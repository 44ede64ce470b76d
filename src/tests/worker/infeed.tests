// An infeed that's silent, disobeys or stalls.
import /src/controls { Controls, InfeedCommand }
import /src/defects { Defect }
import /src/faults { Fault, Trouble }
import /src/report
import /src/simulation { Floor, Wiring }
import /src/tests/audit { Audit }
import /src/tests/checks { expect_accounted_for }
import /src/tests/runs { Link, let_line_run, run_with_line }
import /src/tests/sketches { Sketch, busy_line, plan_of }

// It stops answering once it has admitted a second item.
type MuteInfeed {}

MuteInfeed is Controls {
  fn read_infeed(self) -> Controls.read_infeed {
    if Floor.read_infeed() >= 2 { :malformed } else { Controls.read_infeed() }
  }

  forward send, send_to_infeed, read
}

test "what a silent infeed may have admitted is set aside" {
  plan = plan_of(Sketch { ..busy_line, infeed: :slow })
  with Floor = Audit.new(plan), Controls = Wiring {}, Controls = MuteInfeed {} {
    expect report.of_outcome(plan, run_with_line(plan)).contains(
      "The infeed didn't answer.\nSet aside any items from 2 on, which the infeed didn't report.\n"
    )
  }
}

// It refuses to stop.
type RunawayInfeed {}

RunawayInfeed is Controls {
  fn send_to_infeed(self, command: InfeedCommand) -> Controls.send_to_infeed {
    if command is :stop { :refused } else { Controls.send_to_infeed(command) }
  }

  forward send, read, read_infeed
}

test "what an infeed admits after it has refused to stop is set aside" {
  plan = plan_of(Sketch { ..busy_line, infeed: :slow })
  jam = Defect { machine: 0, kind: :jam, item: 1 }
  with Floor = Audit.new(plan, [jam]), Controls = Wiring {}, Controls = RunawayInfeed {} {
    outcome = run_with_line(plan)
    let_line_run(plan)

    counted = outcome.places.size
    expect Floor.places.size > counted
    expect report.of_outcome(plan, outcome).contains("Set aside any items from {counted + 1} on")
  }
}

// It agrees to admit new items, but never does.
type IdleInfeed {}

IdleInfeed is Controls {
  fn send_to_infeed(self, command: InfeedCommand) -> Controls.send_to_infeed {
    if command is :admit_new { :done } else { Controls.send_to_infeed(command) }
  }

  forward send, read, read_infeed
}

test "an infeed that stalls on the first new item stops the line" (sketch: Sketch) {
  plan = plan_of(sketch)
  with Floor = Audit.new(plan), Controls = Wiring {}, Controls = IdleInfeed {} {
    outcome = run_with_line(plan)
    expect outcome.faults == [Fault { source: :infeed, trouble: :stalled }]
    expect_accounted_for(plan, outcome, Floor.snapshot())
  }
}

test "an infeed that refuses new items, or that has stalled, stops the line" {
  plan = plan_of(busy_line)
  with Floor = Audit.new(plan), Controls = Wiring {}, Controls = Link {} {
    trouble = each(Trouble.refused_command, Trouble.stalled)
    if trouble is :stalled {
      expect Floor.obey_at_infeed(:stop)
    } else {
      Controls.send_to_infeed.answer_next(:refused)
    }

    outcome = run_with_line(plan)
    expect outcome.ending is :stopped and outcome.faults == [Fault { source: :infeed, trouble }]
    expect_accounted_for(plan, outcome, Floor.snapshot())
  }
}
