// The terms that the worker's claims use. Most compare what it knows with the calls that it has
// made.
part of worker

spec fn has_reported_ready(machine: Int, settings: Settings) -> Bool {
  any Controls.read(asked, _) returned answer {
    asked == machine and answer is :ok(reading) and reading.prepared == settings
  }
}

// The worker itself has asked the machine for a reading, and got this one. The claim on what's read
// after a stop can't use `has_reported`, since the prover can't put the lookout's calls in order.
spec fn was_read_by_worker(machine: Int, reading: Reading) -> Bool {
  any controls.read(asked, _) returned answer {
    asked == machine and answer is some(given) and identical(given, reading)
  }
}

// The machine was set for the new product at the start, or has confirmed its switch since.
spec fn is_set_for_new(start: Start, machine: Int) -> Bool {
  start.switched.get(machine) == true or has_switched(machine)
}

// How many items are old, or were admitted before the start.
spec fn earlier_items(start: Start) -> Size { max(start.old_items, start.ledger.places.size) }

// What's assumed of the line: the run's start is true of it, and so are its reports.
spec fn is_told_truly(start: Start, real: [Place]) -> Bool {
  is_well_founded(start.ledger, real) and is_reported_truly(real)
}

// No item has been lost, none that had left the line has come back or left it again, and no other
// counts as removed.
spec fn carries_on(earlier: Ledger, later: Ledger) -> Bool {
  earlier.places.size <= later.places.size
    and has_same_removals(earlier.places, later.places)
    and every at, place in earlier.places {
      if place is :finished | :rejected(_) { later.places[at] == place }
    }
}

// All that the later ledger adds to the earlier one has been reported by the line.
spec fn has_only_learned(earlier: Ledger, later: Ledger) -> Bool {
  later.places.size >= earlier.places.size
    and (later.places.size == earlier.places.size or has_counted(later.places.size))
    and every verdict: Verdict {
      if later.rests_on(verdict) { earlier.rests_on(verdict) or was_reported(verdict) }
    }
}

// Its machine's answer gives the verdict, beyond what the ledger had, and reports no restart.
spec fn is_given_by(answers: [Reading?], ledger: Ledger, verdict: Verdict) -> Bool {
  answers.get(verdict.machine) is some(some(reading))
    and reading.alarm is not some(:restarted)
    and ledger.stations.get(verdict.machine) is some(station)
    and reading.counters.shows(station.handled, verdict)
}

// Whatever was finished still is.
spec fn keeps_finished_items(earlier: Ledger, later: Ledger) -> Bool {
  every at, place in earlier.places {
    if place is :finished { later.places.get(at) == :finished }
  }
}

// The infeed has never counted more items than the ledger has.
spec fn has_every_item(ledger: Ledger) -> Bool {
  every Controls.read_infeed returned answer {
    if answer is :ok(count) { count <= ledger.places.size }
  }
}

// Whatever has raised an alarm, or hasn't given a reading when asked, counts as faulty.
spec fn has_every_alarm(faults: [Fault]) -> Bool {
  (every Controls.read(machine, _) returned answer {
    if answer is :ok(reading) and reading.alarm is not none { is_faulty(faults, :machine(machine)) }
  })
    and (every controls.read(machine, _) returned answer {
      answer is not none or is_faulty(faults, :machine(machine))
    })
    and (every controls.read_infeed returned answer {
      answer is not none or is_faulty(faults, :infeed)
    })
}

// So does whatever hasn't carried out a command, unless it only refused the new settings.
spec fn has_every_failure(faults: [Fault]) -> Bool {
  (every controls.send(machine, command) returned answer {
    answer is :done
      or (answer is :refused and command is :stage(_))
      or is_faulty(faults, :machine(machine))
  })
    and (every controls.send_to_infeed returned answer {
      answer is :done or is_faulty(faults, :infeed)
    })
}

// Whatever was faulty still is.
spec fn keeps_faults(earlier: [Fault], later: [Fault]) -> Bool {
  every source: Source {
    if is_faulty(earlier, source) { is_faulty(later, source) }
  }
}

// The infeed and each machine were told to stop. Any that didn't confirm it counts as faulty.
spec fn is_line_stopped(faults: [Fault], machines: Size) -> Bool {
  is_stop_settled(faults, :infeed)
    and every machine in 0..machines { is_stop_settled(faults, :machine(machine)) }
}

spec fn is_stop_settled(faults: [Fault], source: Source) -> Bool {
  was_told_to_stop(source) and (has_stopped(source) or is_faulty(faults, source))
}

spec fn has_sent_no_stop() -> Bool {
  (every controls.send(_, command) returned _ { command is not :stop })
    and (every controls.send_to_infeed(command) returned _ { command is not :stop })
}

// Whatever is sound was read after its stop, so it hasn't moved an item since its reading.
spec fn was_read_after_stop(faults: [Fault], readings: [Reading]) -> Bool {
  (after controls.send(machine, command) returned _ {
    command is not :stop
      or is_faulty(faults, :machine(machine))
      or (readings.get(machine) is some(reading) and was_read_by_worker(machine, reading))
  })
    and (after controls.send_to_infeed(command) returned _ {
      command is not :stop or is_faulty(faults, :infeed) or controls.read_infeed returned some(_)
    })
}

// Items are only set aside at a faulty machine.
spec fn spares_sound_machines(ledger: Ledger, faults: [Fault]) -> Bool {
  every place in ledger.places {
    if place is :set_aside(machine) { is_faulty(faults, :machine(machine)) }
  }
}
