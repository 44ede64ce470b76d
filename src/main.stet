// recipe-switch LINE RECIPE
//
// Changes a simulated production line over to a new product.
import cli
import io
import settings
import ./layout { Layout }
import ./recipe { Recipe }

// Changes a simulated production line over to a new product.
data Options {
  line: cli.File,    // the line's machines and their limits, as JSON
  recipe: cli.File,  // the new product's settings, as JSON
}

Options is cli.Cli { line as "LINE", recipe as "RECIPE" }

const program = "recipe-switch"

table Exit     | code: u8 {
  changed_over | 0
  called_off   | 1
  bad_input    | 2
}

fn read_plan(options: Options) -> recipe.Plan {
  line = settings.json_file<Layout>(options.line.path())
  recipe.check(line, settings.json_file<Recipe>(options.recipe.path()))
}

fn main() -> u8 {
  options = cli.read<Options>(program) catch e { return cli.report(e) }
  plan = read_plan(options) catch e {
    match e {
      settings.Invalid(invalid) => return io.report(Exit.bad_input.code, "{program}: {invalid}")
      recipe.Misfit(misfit) => {
        Console.print("Called off: the recipe doesn't fit the line.")
        for problem in misfit.problems { Console.print(problem) }
        return Exit.called_off.code
      }
    }
  }

  Console.print("{plan.product} fits the line.")
  Exit.changed_over.code
}
