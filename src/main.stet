// recipe-switch LINE RECIPE [--patience DURATION] [--fault FAULT]...
//   [--save FILE | --resume FILE [--make-up]]
// recipe-switch LINE RECIPE --show FILE
//
// Changes a simulated production line over to a new product.
import cli
import io
import queue { Queue }
import settings
import tasks
import ./controls { Controls }
import ./defects
import ./layout { Layout }
import ./plant { Plant }
import ./recipe { Plan, Recipe }
import ./report
import ./saved
import ./signals { time_to_stop }
import ./simulation { Floor, Wiring }
import ./start { Start }
import ./worker { Ending, Outcome }

// Changes a simulated production line over to a new product.
data Options {
  line: cli.File,  // the line's machines and their limits, as JSON
  recipe: cli.File,  // the new product's settings, as JSON
  patience: Patience = 3s,  // how much longer than its rated time a machine may take
  faults: List<defects.Request>,  // simulate a fault, as in capper=hang or filler=jam@12
  save: cli.File?,  // if the line stops, save the stop in this new file
  resume: cli.File?,  // go on from the stop in this file, and save any new one there
  make_up: Bool,  // with --resume, replace the old items that were set aside
  show: cli.File?,  // print the report of the stop in this file again, and move nothing
}
  where show is none or (save is none and resume is none and not make_up and faults.is_empty()),
    "--show can't be used with --save, --resume, --make-up or --fault",
    save is none or resume is none, "--save can't be used with --resume",
    not make_up or resume is not none, "--make-up can only be used with --resume"

type Patience = Duration where it >= 0ms, "can't be negative"

Options is cli.Cli {
  line as "LINE"
  recipe as "RECIPE"
  patience as "--patience DURATION"
  faults as "--fault FAULT"
  save as "--save FILE"
  resume as "--resume FILE"
  make_up as "--make-up"
  show as "--show FILE"
}

table Exit     | code: u8 {
  changed_over | 0
  shown        | 0
  called_off   | 1
  bad_input    | 2
  stopped      | 3
  output_lost  | 4
}

fn read_plan(options: Options) -> Plan {
  line = settings.json_file<Layout>(options.line.path())
  recipe.check(line, settings.json_file<Recipe>(options.recipe.path()))
}

// A signal cancels only the worker. The line runs on until the worker has stopped it. Signals are
// already caught during `before_moving`, so that one can't lose the stop that's being resumed.
fn change_over<E>(
  plan: Plan,
  start: Start,
  options: Options,
  save_to: Path?,
  before_moving: concurrent fn() fails E,
) -> u8 {
  injected = defects.locate(options.faults, plan.layout) catch e {
    return io.report(
      Exit.bad_input.code,
      "recipe-switch: --fault: the line has no machine {e.name}",
    )
  }

  (outcome, is_lost) = signals.with_presses(presses => {
    plant = Plant.at(start, plan, injected)
    ((outcome, is_lost), received) = with Floor = take plant, Controls = Wiring {} {
      Queue.new<Bool>(1).with_handle(
        go_ahead => tasks.cancel_when(
          () => signals.cancel_at_first(presses, () => {
            tasks.uncanceled(time_to_stop, before_moving)
            queue.close(go_ahead)
            work(plan, start, options.patience, save_to)
          }),
          () => {
            _ = queue.pop(go_ahead)
            simulation.run(plan.layout)
          },
        )
      )
    }

    // After a signal the program ends in here, where a further Ctrl-C can't cut its report short.
    if received is some(signal) {
      exit_code = conclude(plan, outcome, save_to, is_lost)
      if is_lost { tasks.quit(exit_code) }
      signals.quit_by(signal)
    }

    (outcome, is_lost)
  })

  conclude(plan, outcome, save_to, is_lost)
}

fn conclude(plan: Plan, outcome: Outcome, save_to: Path?, is_lost: Bool) -> u8 {
  text = report.of_outcome(plan, outcome)
  if is_lost { return finish(:output_lost, text) }

  saved_in = if outcome.ending is :stopped | :interrupted { save_to } else { none }
  finish(exit_after(outcome.ending), text, saved_in)
}

// Also returns whether a stop was to be saved, and couldn't be.
fn work(plan: Plan, start: Start, patience: Duration, save_to: Path?) -> (Outcome, Bool) {
  outcome = worker.run(plan, start, patience)
  if save_to is some(file) and outcome.stop() is some(stop) {
    tasks.uncanceled(time_to_stop, () => saved.write(file, plan, stop)) catch e {
      io.print_error("recipe-switch: the stop couldn't be saved: {e}")
      return (outcome, true)
    }
  }

  (outcome, false)
}

table exit_after(ending: Ending) -> Exit {
  :changed_over            => :changed_over
  :called_off              => :called_off
  :stopped or :interrupted => :stopped
}

fn finish(exit: Exit, text: Str, saved_in: Path? = none) -> u8 {
  io.write_stdout(text) catch e {
    remedy: LogLine = if saved_in is some(file) {
      ". To print it again, use --show {file}"
    } else {
      ""
    }

    return io.report(Exit.output_lost.code, "recipe-switch: the report was lost: {e}{remedy}")
  }

  exit.code
}

fn begin(options: Options) -> u8 {
  if options.save?.path() is some(file) {
    saved.try_out(file) catch e {
      problem: LogLine = if e.reason is :exists {
        "already exists"
      } else {
        "can't be written: {e.reason}"
      }

      return io.report(Exit.bad_input.code, "recipe-switch: --save: {file} {problem}")
    }
  }

  plan = read_plan(options) catch e {
    return match e {
      settings.Invalid(invalid) => io.report(Exit.bad_input.code, "recipe-switch: {invalid}")
      recipe.Misfit(misfit) => finish(:called_off, report.of_misfit(misfit))
    }
  }

  change_over(plan, Start.fresh(plan), options, options.save?.path(), () => {})
}

// The saved run's recipe did fit its line.
fn read_saved_plan(options: Options) -> Plan {
  read_plan(options) catch recipe.Misfit(_) { fail saved.Refusal.other_plan }
}

fn show(options: Options, file: Path) -> u8 {
  // Showing a stop never changes it or uses it up, and nothing moves.
  claim never uses files except [files.read]
  claim never uses worker.run
  claim never uses simulation.run

  plan = read_saved_plan(options)
  (stop, _, _) = saved.read(file, plan)
  finish(:shown, report.of_stop(plan, stop), saved_in: file)
}

fn resume(options: Options, file: Path) -> u8 {
  // The worker isn't started until the saved stop has been removed.
  claim before worker.run(_, _, _) { saved.use_up returned _ }

  // The batch only grows on request, and a request that's refused doesn't use up the saved stop.
  claim if not options.make_up { Start.make_up never called }
  claim before saved.use_up(_, _) { not options.make_up or Start.make_up returned _ }

  plan = read_saved_plan(options)
  var (_, start, snapshot) = saved.read(file, plan)
  if options.make_up { start.make_up() }
  change_over(plan, start, options, file, () => saved.use_up(file, snapshot))
}

fn main() -> u8 {
  options = cli.read<Options>("recipe-switch") catch e { return cli.report(e) }
  if options.show?.path() is some(file) {
    return show(options, file) catch e {
      io.report(Exit.bad_input.code, "recipe-switch: can't show {file}: {e}")
    }
  }

  file = options.resume?.path() else return begin(options)
  resume(options, file) catch e {
    io.report(Exit.bad_input.code, "recipe-switch: can't resume {file}: {e}")
  }
}
