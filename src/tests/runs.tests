// Runs the worker and the simulated line, on the Floor and the Controls that a test provides.
import sim
import tasks
import /src/controls { Controls }
import /src/outcome { Outcome }
import /src/recipe { Plan }
import /src/simulation
import /src/start { Start }
import /src/worker
import ./sketches { Speed }

pub const usual_patience = 100ms

// Runs the worker beside the line. With no start, the line begins empty.
pub fn run_with_line(
  plan: Plan,
  start: Start? = none,
  patience: Duration = usual_patience,
  cancel_after: Duration = forever,
  lag: Duration? = none,    // the line takes this long to be set going
  burst: Duration? = none,  // other work keeps taking the computer for this long
) -> Outcome {
  from = start else Start.fresh(plan)
  on_busy_computer(
    burst,
    () => tasks.cancel_when(
      () => tasks.limit_waits(cancel_after, () => worker.run(plan, from, patience).outcome),
      () => run_line(plan, lag),
    ),
  )
}

// Every sleep ends late, unless there's no burst.
fn on_busy_computer(burst: Duration?, work: fn() -> Outcome) -> Outcome {
  length = burst else return work()
  tasks.cancel_when(work, () => {
    while tasks.sleep(1ms) is :woke { sim.block_core(length) }
  })
}

// It takes a while to set thousands of machines going, and the worker's first pause is then already
// under way.
fn run_line(plan: Plan, lag: Duration?) {
  if lag is some(length) {
    _ = tasks.sleep(1us)
    sim.block_core(length)
  }

  simulation.run(plan.layout)
}

// Leaves time for the slowest line to finish its old items, and to make some new ones.
pub fn let_line_run(plan: Plan) {
  items = plan.layout.old_items + 16
  tasks.limit_waits(1ms * Speed.slow.ms * items * 2, () => simulation.run(plan.layout))
}

// A simulation loses, delays and reorders the calls that go through a test's own provider.
pub data Link {}

pub Link is Controls {
  forward send, send_to_infeed, read, read_infeed
}
