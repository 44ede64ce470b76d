// recipe-switch LINE RECIPE [--patience DURATION] [--fault FAULT]...
//
// Changes a simulated production line over to a new product.
import cli
import io
import settings
import sockets
import tasks
import ./controls { Controls }
import ./defects { Defect }
import ./layout { Layout }
import ./plant { Plant }
import ./recipe { Plan, Recipe }
import ./report
import ./simulation { Floor, Wiring }
import ./start { Start }
import ./worker { Ending }

// Changes a simulated production line over to a new product.
data Options {
  line: cli.File,                 // the line's machines and their limits, as JSON
  recipe: cli.File,               // the new product's settings, as JSON
  patience: Patience = 3s,        // how much longer than its rated time a machine may take
  faults: List<defects.Request>,  // simulate a fault, as in capper=hang or filler=jam@12
}

type Patience = Duration where it >= 0ms, "can't be negative"

Options is cli.Cli {
  line as "LINE"
  recipe as "RECIPE"
  patience as "--patience DURATION"
  faults as "--fault FAULT"
}

table Exit     | code: u8 {
  changed_over | 0
  called_off   | 1
  bad_input    | 2
  stopped      | 3
  report_lost  | 4
}

fn read_plan(options: Options) -> Plan {
  line = settings.json_file<Layout>(options.line.path())
  recipe.check(line, settings.json_file<Recipe>(options.recipe.path()))
}

// This is longer than it takes to give up on a silent machine and then stop the line.
const time_to_stop = 30s

// A signal cancels only the worker. The line runs on until the worker has stopped it.
fn change_over(plan: Plan, start: Start, patience: Duration, injected: [Defect]) -> u8 {
  (outcome, received) = with Floor = Plant.at(start, plan, injected), Controls = Wiring {} {
    tasks.cancel_when(
      () => sockets.until_signal(
        [:int, :term, :hup],
        time_to_stop,
        () => worker.run(plan, start, patience),
      ),
      () => simulation.run(plan.layout),
    )
  }

  exit_code = finish(exit_after(outcome.ending), report.of_outcome(plan, outcome))
  if received is some(signal) { Signals.exit_with_signal(signal) }
  exit_code
}

table exit_after(ending: Ending) -> Exit {
  :changed_over            => :changed_over
  :called_off              => :called_off
  :stopped or :interrupted => :stopped
}

fn finish(exit: Exit, text: Str) -> u8 {
  io.write_stdout(text) catch e {
    return io.report(Exit.report_lost.code, "recipe-switch: the report was lost: {e}")
  }

  exit.code
}

fn main() -> u8 {
  options = cli.read<Options>("recipe-switch") catch e { return cli.report(e) }
  plan = read_plan(options) catch e {
    return match e {
      settings.Invalid(invalid) => io.report(Exit.bad_input.code, "recipe-switch: {invalid}")
      recipe.Misfit(misfit) => finish(:called_off, report.of_misfit(misfit))
    }
  }

  injected = defects.locate(options.faults, plan.layout) catch e {
    return io.report(
      Exit.bad_input.code,
      "recipe-switch: --fault: the line has no machine {e.name}",
    )
  }

  change_over(plan, Start.fresh(plan), options.patience, injected)
}
