// Carries out a changeover: stages the settings, and then follows the last old item down the line.
import io
import tasks
import ./controls { Answer, Command, Reading }
import ./ledger { Ledger }
import ./recipe { Plan }

const poll_interval = 10ms

// What the worker knows about the line.
pub data Outcome {
  ledger: Ledger,
  readings: List<Reading>,  // the latest from each machine
}

type Worker { plan: read Plan, ledger: Ledger, readings: List<Reading> }

// The changeover can't go on.
pub data Halt {}

pub fn run(plan: Plan) -> Outcome {
  count = plan.layout.machines.size
  var worker = Worker { plan, ledger: Ledger.new(count), readings: List.filled(count, Reading {}) }
  worker.prepare()
  worker.follow_boundary()
  Outcome { ledger: worker.ledger, readings: worker.readings }
}

// Stages the settings on all the machines at once, and waits for each to confirm them.
fn Worker.prepare(edit self) {
  answers = tasks.map_index(@readings.size, machine => {
    controls.send(machine, :stage(@plan.settings[machine]))
  })

  for answer in answers { expect_done(answer) }
  io.print_error("Staged {@plan.product} on {@readings.size.with_noun("machine", "machines")}.")

  while any machine in 0..@readings.size { not @has_confirmed(machine) } { @poll() }
  io.print_error("Every machine has confirmed its settings.")
}

fn Worker.has_confirmed(self, machine: Size) -> Bool {
  @readings[machine].prepared == @plan.settings[machine]
}

// A machine pauses when it switches, and only goes on once the next one has switched too. So a new
// item can't reach a machine that's on the old settings, however late the worker is.
fn Worker.follow_boundary(edit self) {
  for machine in 0..@readings.size {
    while not @ledger.has_cleared(machine, @plan.layout.old_items) { @poll() }
    expect_done(controls.send(machine, :switch))
    io.print_error("Switched {@plan.layout.machines[machine].name}.")

    if machine == 0 {
      expect_done(controls.send_to_infeed(:admit_new))
      io.print_error("Admitting {@plan.product}.")
    } else {
      expect_done(controls.send(machine - 1, :resume))
    }
  }

  expect_done(controls.send(@readings.size - 1, :resume))
  @poll()
}

fn expect_done(answer: Answer) {
  if answer is not :done { fail Halt {} }
}

fn Worker.poll(edit self) {
  if tasks.sleep(poll_interval) is not :woke { fail Halt {} }
  @read_line()
}

// Reads the infeed and all the machines at once, and brings the ledger up to date.
fn Worker.read_line(edit self) {
  (admitted, readings) = tasks.all(
    () => controls.read_infeed(),
    () => tasks.map_index(@readings.size, machine => {
      controls.read(machine, @ledger.stations[machine].handled)
    }),
  )

  @ledger.admit(admitted else fail Halt {})
  for machine, answer in readings {
    reading = answer else fail Halt {}
    @ledger.record(machine, reading.counters)
    @readings[machine] = reading
  }
}
