// Carries out a changeover: stages the settings, and then follows the last old item down the line.
import io
import tasks
import ./controls { Answer, Command, Reading }
import ./faults { Fault, Trouble }
import ./ledger { Ledger }
import ./recipe { Plan }

// Time limits count these pauses and not the clock, so that a slow link or a busy computer isn't
// blamed on a machine.
const poll_interval = 10ms

pub type Ending =
  | changed_over
  | called_off  // The line goes on with the old product.

// What the worker knows about the line.
pub data Outcome {
  ending: Ending,
  faults: List<Fault>,
  ledger: Ledger,
  readings: List<Reading>,  // the latest from each machine
}

type Worker {
  plan: read Plan,
  patience: Duration,
  ledger: Ledger,
  readings: List<Reading>,
  faults: List<Fault> = [],
}

// The changeover can't go on.
pub data Halt {}

// A machine may take `patience` longer than its rated time before that counts as a fault.
pub fn run(plan: Plan, patience: Duration) -> Outcome {
  count = plan.layout.machines.size
  readings = List.filled(count, Reading {})
  var worker = Worker { plan, patience, ledger: Ledger.new(count), readings }
  ending = worker.change_over()
  Outcome { ending, faults: worker.faults, ledger: worker.ledger, readings: worker.readings }
}

fn Worker.change_over(edit self) -> Ending {
  @stage_everywhere()
  if not @wait_for_confirmations() {
    @discard_everywhere()
    return :called_off
  }

  @follow_boundary()
  :changed_over
}

fn Worker.stage_everywhere(edit self) {
  io.print_error("Staging {@plan.product} on {@readings.size.with_noun("machine", "machines")}.")
  answers = tasks.map_index(@readings.size, machine => {
    controls.send(machine, :stage(@plan.settings[machine]))
  })

  for machine, answer in answers {
    if answer is :refused { @note(machine, :refused_settings) } else { expect_done(answer) }
  }
}

// Returns false if a machine won't confirm its settings.
fn Worker.wait_for_confirmations(edit self) -> Bool {
  var waited = 0ms
  while @faults.is_empty() {
    if every machine in 0..@readings.size { @has_confirmed(machine) } {
      io.print_error("Every machine has confirmed its settings.")
      return true
    }

    @poll()
    waited += poll_interval
    for machine in 0..@readings.size {
      if @staging_trouble(machine, waited) is some(trouble) { @note(machine, trouble) }
    }
  }

  false
}

fn Worker.has_confirmed(self, machine: Size) -> Bool {
  @readings[machine].prepared == @plan.settings[machine]
}

fn Worker.staging_trouble(self, machine: Size, waited: Duration) -> Trouble? {
  if @has_confirmed(machine) { return none }
  if @readings[machine].prepared is not none { return :wrong_settings }

  // A machine only finishes preparing at the end of a cycle.
  rated = @plan.layout.machines[machine]
  if waited > rated.prepare_ms + rated.cycle_ms + @patience { :unprepared } else { none }
}

fn Worker.discard_everywhere(edit self) {
  answers = tasks.map_index(@readings.size, machine => controls.send(machine, :discard))
  for answer in answers { expect_done(answer) }
  @poll()
}

// A machine pauses when it switches, and only goes on once the next one has switched too. So a new
// item can't reach a machine that's on the old settings, however late the worker is.
fn Worker.follow_boundary(edit self) {
  for machine in 0..@readings.size {
    while not @ledger.has_cleared(machine, @plan.layout.old_items) { @poll() }
    expect_done(controls.send(machine, :switch))
    io.print_error("Switched {@plan.layout.machines[machine].name}.")

    if machine == 0 {
      expect_done(controls.send_to_infeed(:admit_new))
      io.print_error("Admitting {@plan.product}.")
    } else {
      expect_done(controls.send(machine - 1, :resume))
    }
  }

  expect_done(controls.send(@readings.size - 1, :resume))
  @poll()
}

fn Worker.note(edit self, machine: Size, trouble: Trouble) {
  @faults.push_unique(Fault { machine, trouble })
}

fn expect_done(answer: Answer) {
  if answer is not :done { fail Halt {} }
}

fn Worker.poll(edit self) {
  if tasks.sleep(poll_interval) is not :woke { fail Halt {} }
  @read_line()
}

// Reads the infeed and all the machines at once, and brings the ledger up to date.
fn Worker.read_line(edit self) {
  (admitted, readings) = tasks.all(
    () => controls.read_infeed(),
    () => tasks.map_index(@readings.size, machine => {
      controls.read(machine, @ledger.stations[machine].handled)
    }),
  )

  @ledger.admit(admitted else fail Halt {})
  for machine, answer in readings {
    reading = answer else fail Halt {}
    @ledger.record(machine, reading.counters)
    @readings[machine] = reading
  }
}
