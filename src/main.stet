// recipe-switch LINE RECIPE
//
// Changes a simulated production line over to a new product.
import cli
import io
import settings
import tasks
import ./controls { Controls }
import ./layout { Layout }
import ./plant { Plant }
import ./recipe { Plan, Recipe }
import ./report
import ./simulation { Floor, Wiring }
import ./worker { Outcome }

// Changes a simulated production line over to a new product.
data Options {
  line: cli.File,    // the line's machines and their limits, as JSON
  recipe: cli.File,  // the new product's settings, as JSON
}

Options is cli.Cli { line as "LINE", recipe as "RECIPE" }

const program = "recipe-switch"

table Exit     | code: u8 {
  changed_over | 0
  called_off   | 1
  bad_input    | 2
  stopped      | 3
  report_lost  | 4
}

fn read_plan(options: Options) -> Plan {
  line = settings.json_file<Layout>(options.line.path())
  recipe.check(line, settings.json_file<Recipe>(options.recipe.path()))
}

fn change_over(plan: Plan) -> Outcome {
  with Floor = Plant.new(plan.layout), Controls = Wiring {} {
    tasks.cancel_when(() => worker.run(plan), () => simulation.run(plan.layout))
  }
}

fn finish(exit: Exit, text: Str) -> u8 {
  io.write_stdout(text) catch e {
    return io.report(Exit.report_lost.code, "{program}: the report was lost: {e}")
  }

  exit.code
}

fn main() -> u8 {
  options = cli.read<Options>(program) catch e { return cli.report(e) }
  plan = read_plan(options) catch e {
    return match e {
      settings.Invalid(invalid) => io.report(Exit.bad_input.code, "{program}: {invalid}")
      recipe.Misfit(misfit) => finish(:called_off, report.of_misfit(misfit))
    }
  }

  outcome = change_over(plan) catch worker.Halt(_) {
    return finish(:stopped, "The changeover couldn't go on.\n")
  }

  finish(:changed_over, report.of_outcome(plan, outcome))
}
