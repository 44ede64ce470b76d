// What the worker can ask of the line. Every command is safe to repeat, and a discard and a stop
// are final, so a command that arrives twice or late does no harm.
//
// Claims name calls at two levels, which differ only by a capital. `Controls.read` is the port's
// operation: one attempt, by the worker or the lookout, which may time out with no harm done.
// `controls.read` is this module's function: only the worker calls it, and if it gets no answer in
// all its attempts, the machine is silent. The other three operations have the same pair of names.
import tasks
import ./faults { Source }
import ./ledger { Counters, Verdict }
import ./recipe { Settings }

pub type Command =
  | stage(Settings)  // prepare these settings, and go on working with the old ones
  | discard          // drop the staged settings, and refuse any that come later
  | switch           // change to the prepared settings, and pause
  | resume           // go on after a switch
  | stop

// The infeed pauses by itself after the last old item.
pub type InfeedCommand = admit_new | stop

pub type Alarm = jammed | restarted

pub data Reading {
  counters: Counters = Counters {},
  prepared: Settings? = none,  // the staged settings, once they're ready and also after the switch
  is_switched: Bool = false,
  alarm: Alarm? = none,
}

pub port Controls {
  send(machine: Size, command: Command) within 1s -> done | refused
  send_to_infeed(command: InfeedCommand) within 1s -> done | refused

  // Leaves out the reject reports for the machine's first `known` items.
  read(machine: Size, known: Size) within 1s -> Reading

  // Returns how many items have been admitted.
  read_infeed() within 1s -> Size
}

// The machine has given this reading, to the worker or to the lookout.
pub spec fn has_reported(machine: Int, reading: Reading) -> Bool {
  any Controls.read(asked, _) returned answer {
    asked == machine and answer is :ok(given) and identical(given, reading)
  }
}

// The verdict's own machine has given it, in a reading that didn't report a restart.
pub spec fn was_reported(verdict: Verdict) -> Bool {
  any Controls.read(asked, known) returned answer {
    asked == verdict.machine
      and answer is :ok(reading)
      and reading.alarm is not some(:restarted)
      and reading.counters.shows(known, verdict)
  }
}

// The infeed has given this count.
pub spec fn has_counted(admitted: Int) -> Bool {
  any Controls.read_infeed returned answer { answer is :ok(count) and count == admitted }
}

// The machine has answered that it has switched.
pub spec fn has_switched(machine: Int) -> Bool {
  any Controls.send(asked, command) returned answer {
    asked == machine and command is :switch and answer is :done
  }
}

// A stop was sent to the machine, or to the infeed, whether or not it arrived.
pub spec fn was_told_to_stop(source: Source) -> Bool {
  match source {
    :infeed => any Controls.send_to_infeed(command) returned _ { command is :stop }
    :machine(machine) => any Controls.send(asked, command) returned _ {
      asked == machine and command is :stop
    }
  }
}

// The machine, or the infeed, has answered that it has stopped.
pub spec fn has_stopped(source: Source) -> Bool {
  match source {
    :infeed => any Controls.send_to_infeed(command) returned answer {
      command is :stop and answer is :done
    }
    :machine(machine) => any Controls.send(asked, command) returned answer {
      asked == machine and command is :stop and answer is :done
    }
  }
}

pub type Answer = done | refused | silent

const attempts = 3

// Repeats a call until it's answered. A cancel doesn't cut it short, since that would look like a
// silent machine, and since the line still has to be stopped after one.
fn persist<T: Owned>(call: fn() -> T?) -> T? {
  tasks.uncanceled(forever, () => {
    for _ in 0..attempts {
      if call() is some(answer) { return answer }
    }

    none
  })
}

pub fn send(machine: Size, command: Command) -> Answer {
  claim if command is :switch and result is :done { has_switched(machine) }
  claim if command is :stop { was_told_to_stop(:machine(machine)) }
  claim if command is :stop and result is :done { has_stopped(:machine(machine)) }

  persist<Answer>(() => match Controls.send(machine, command) {
    :done => :done
    :refused => :refused
    :timed_out | :canceled | :malformed | :cut_short(_) => none
  }) else :silent
}

pub fn send_to_infeed(command: InfeedCommand) -> Answer {
  claim if command is :stop { was_told_to_stop(:infeed) }
  claim if command is :stop and result is :done { has_stopped(:infeed) }

  persist<Answer>(() => match Controls.send_to_infeed(command) {
    :done => :done
    :refused => :refused
    :timed_out | :canceled | :malformed | :cut_short(_) => none
  }) else :silent
}

pub fn read(machine: Size, known: Size) -> Reading? {
  claim if result is some(reading) { has_reported(machine, reading) }

  // No reading is dropped.
  claim every Controls.read(asked, skipped) returned answer {
    asked == machine
      and skipped == known
      and if answer is :ok(given) { result is some(reading) and identical(given, reading) }
  }

  persist(() => if Controls.read(machine, known) is :ok(reading) { reading } else { none })
}

pub fn read_infeed() -> Size? {
  claim if result is some(admitted) { has_counted(admitted) }
  claim every Controls.read_infeed returned answer {
    if answer is :ok(count) { result == count }
  }

  persist(() => if Controls.read_infeed() is :ok(admitted) { admitted } else { none })
}
