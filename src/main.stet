// recipe-switch LINE RECIPE [--patience DURATION] [--fault FAULT]...
//   [--save FILE | --resume FILE [--make-up]]
// recipe-switch LINE RECIPE --show FILE
//
// Changes a simulated production line over to a new product.
import cli
import io
import settings
import tasks
import ./controls { Controls }
import ./defects { Defect }
import ./layout { Layout }
import ./outcome { Ending, Outcome }
import ./plant { Plant }
import ./recipe { Plan, Recipe }
import ./report
import ./saved
import ./signals { time_to_stop }
import ./simulation { Floor, Wiring }
import ./start { Start }
import ./worker

// Changes a simulated production line over to a new product.
data Options {
  line: cli.File,  // the line's machines and their limits, as JSON
  recipe: cli.File,  // the new product's settings, as JSON
  patience: Patience = 3s,  // how much longer than its rated time a machine may take
  faults: List<defects.Request>,  // simulate a fault, as in capper=hang or filler=jam@12
  save: cli.File?,  // if the line stops, save the stop in this new file
  resume: cli.File?,  // go on from the stop in this file, and save any new one there
  make_up: Bool,  // with --resume, replace the old items that were set aside
  show: cli.File?,  // print the report of the stop in this file again, and move nothing
}
  where show is none or (save is none and resume is none and not make_up and faults.is_empty()),
    "--show can't be used with --save, --resume, --make-up or --fault",
    save is none or resume is none, "--save can't be used with --resume",
    not make_up or resume is not none, "--make-up can only be used with --resume"

type Patience = Duration where it >= 0ms, "can't be negative"

Options is cli.Cli {
  line as "LINE"
  recipe as "RECIPE"
  patience as "--patience DURATION"
  faults as "--fault FAULT"
  save as "--save FILE"
  resume as "--resume FILE"
  make_up as "--make-up"
  show as "--show FILE"
}

table Exit     | code: u8 {
  changed_over | 0
  shown        | 0
  called_off   | 1
  bad_input    | 2
  stopped      | 3
  stop_unsaved | 4
  report_lost  | 4
}

fn read_plan(options: Options) -> Plan {
  line = settings.json_file<Layout>(options.line.path())
  recipe.check(line, settings.json_file<Recipe>(options.recipe.path()))
}

// One run of the line, as the files and the options ask for it.
data Job { plan: Plan, start: Start, injected: List<Defect>, patience: Duration, save_to: Path? }

// Fails if a --fault names a machine that the line doesn't have.
fn Job.new(options: Options, take plan: Plan, take start: Start) -> Job {
  injected = defects.locate(options.faults, plan.layout)
  save_to = options.save?.path() else options.resume?.path()
  Job { plan, start, injected, patience: options.patience, save_to }
}

fn Job.run_line(self) -> Outcome {
  with Floor = Plant.at(@start, @plan, @injected), Controls = Wiring {} {
    simulation.run_during(@plan.layout, () => worker.run(@plan, @start, @patience).outcome)
  }
}

// It's not needed if the line was left running, or if no file was named.
type Saving = not_needed | saved_in(Path) | failed

fn Job.save_stop(self, outcome: Outcome) -> Saving {
  file = @save_to else return :not_needed
  stop = outcome.stop() else return :not_needed
  tasks.uncanceled(time_to_stop, () => saved.write(file, @plan, stop)) catch e {
    io.print_error("recipe-switch: the stop couldn't be saved: {e}")
    return :failed
  }

  :saved_in(file)
}

// Signals are already caught during `before_moving`, so that one can't lose the stop that's being
// resumed.
fn change_over<E>(job: Job, before_moving: concurrent fn() fails E) -> u8 {
  (outcome, saving) = signals.run_or_quit(
    () => {
      tasks.uncanceled(time_to_stop, before_moving)
      outcome = job.run_line()
      saving = job.save_stop(outcome)
      (outcome, saving)
    },
    before_quitting: ((outcome, saving)) => {
      exit_code = conclude(job.plan, outcome, saving)
      if saving is :failed { tasks.quit(exit_code) }  // This outranks the signal.
    },
  )

  conclude(job.plan, outcome, saving)
}

fn conclude(plan: Plan, outcome: Outcome, saving: Saving) -> u8 {
  text = report.of_outcome(plan, outcome)
  match saving {
    :not_needed => print_report(exit_after(outcome.ending), text)
    :saved_in(file) => print_report(:stopped, text, saved_in: file)
    :failed => print_report(:stop_unsaved, text)
  }
}

table exit_after(ending: Ending) -> Exit {
  :changed_over            => :changed_over
  :called_off              => :called_off
  :stopped or :interrupted => :stopped
}

fn print_report(exit: Exit, text: Str, saved_in: Path? = none) -> u8 {
  io.write_stdout(text) catch e {
    remedy: LogLine = if saved_in is some(file) {
      ". To print it again, use --show {file}"
    } else {
      ""
    }

    return io.report(Exit.report_lost.code, "recipe-switch: the report was lost: {e}{remedy}")
  }

  exit.code
}

fn refuse(reason: LogLine) -> u8 { io.report(Exit.bad_input.code, "recipe-switch: {reason}") }

fn begin(options: Options) -> u8 {
  if options.save?.path() is some(file) {
    saved.try_out(file) catch e {
      problem: LogLine = if e.reason is :exists {
        "already exists"
      } else {
        "can't be written: {e.reason}"
      }

      return refuse("--save: {file} {problem}")
    }
  }

  plan = read_plan(options) catch e {
    return match e {
      settings.Invalid(invalid) => refuse("{invalid}")
      recipe.Misfit(misfit) => print_report(:called_off, report.of_misfit(misfit))
    }
  }

  start = Start.fresh(plan)
  job = Job.new(options, plan, start) catch e { return refuse("--fault: {e}") }
  change_over(job, () => {})
}

// The saved run's recipe did fit its line.
fn read_saved_plan(options: Options) -> Plan {
  read_plan(options) catch recipe.Misfit(_) { fail saved.Refusal.other_plan }
}

fn show(options: Options, file: Path) -> u8 {
  // Showing a stop never changes it or uses it up, and nothing moves.
  claim never uses files except [files.read]
  claim never uses worker.run
  claim never uses simulation.run

  plan = read_saved_plan(options)
  stop = saved.read(file, plan).stop
  print_report(:shown, report.of_outcome(plan, stop), saved_in: file)
}

fn resume(options: Options, file: Path) -> u8 {
  // The worker isn't started until the saved stop has been removed.
  claim before worker.run(_, _, _) { saved.Loaded.use_up returned _ }

  // The batch only grows on request, and a request that's refused doesn't use up the saved stop.
  claim if not options.make_up { Start.make_up never called }
  claim before saved.Loaded.use_up(_) { not options.make_up or Start.make_up returned _ }

  plan = read_saved_plan(options)
  loaded = saved.read(file, plan)
  var start = loaded.start
  if options.make_up { start.make_up() }
  job = Job.new(options, plan, start) catch e { return refuse("--fault: {e}") }
  change_over(job, () => loaded.use_up())
}

fn main() -> u8 {
  options = cli.read<Options>("recipe-switch") catch e { return cli.report(e) }
  if options.show?.path() is some(file) {
    return show(options, file) catch e { refuse("can't show {file}: {e}") }
  }

  file = options.resume?.path() else return begin(options)
  resume(options, file) catch e { refuse("can't resume {file}: {e}") }
}
