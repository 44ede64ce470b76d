// When the worker stops the line, and what it then sets aside.
part of worker

// The line has to be stopped, because of a fault or a cancel.
data Halt {}

fn Worker.note(edit self, source: Source, trouble: Trouble) {
  @faults.push_unique(Fault { source, trouble })
}

fn Worker.halt_if_needed(self) {
  if @has_line_fault() or tasks.is_canceled() { fail Halt {} }
}

// A resumed run can't be called off, so trouble with staging stops its line too.
fn Worker.has_cause_to_stop(self) -> Bool {
  @has_line_fault() or (@start.is_resumed and not @faults.is_empty())
}

fn Worker.has_line_fault(self) -> Bool { @faults.any(fault => fault.trouble.stops_line) }

fn Worker.has_line_fault_at(self, machine: Size) -> Bool {
  @faults.any(fault => fault.source == :machine(machine) and fault.trouble.stops_line)
}

// Stops everything at once. A machine that doesn't confirm that may still be moving items, so it
// counts as faulty too. So does one that's overdue, since it may have stalled.
fn Worker.stop_line(edit self) {
  claim before Controls.send(_, command) { command is :stop }
  claim is_line_stopped(@faults, @readings.size)
  claim is_sorted_out(@ledger, @faults, @readings)
  claim was_read_after_stop(@faults, @readings)

  // No item is left on the line at an overdue machine.
  claim every machine in 0..@readings.size {
    if @watchdog.is_overdue(machine) { not @ledger.places.has(:on_line(machine)) }
  }

  io.print_error("Stopping the line.")
  (at_infeed, answers) = tasks.all(
    () => controls.send_to_infeed(:stop),
    () => tasks.map_index(@readings.size, machine => @send(machine, :stop)),
  )

  prove every machine, answer in answers {
    was_told_to_stop(:machine(machine)) and (answer is not :done or has_stopped(:machine(machine)))
  }

  prove every controls.send(machine, _) returned answer { answers.get(machine) == answer }

  @note_answer(:infeed, at_infeed)
  @note_answers(answers)
  @read_stopped_line()
  @note_overdue()

  for at, fault in @faults {
    invariant has_only_learned(old @ledger, @ledger)
    invariant every machine in 0..@readings.size { @is_up_to_date(machine) }
    invariant every done in @faults[..at] {
      if done.trouble.stops_line and done.source is :machine(machine) {
        not @ledger.places.has(:on_line(machine))
      }
    }

    if fault.trouble.stops_line and fault.source is :machine(machine) { @ledger.set_aside(machine) }
  }
}

fn Worker.note_overdue(edit self) {
  claim every machine in 0..@readings.size {
    if @watchdog.is_overdue(machine) { is_faulty(@faults, :machine(machine)) }
  }

  for machine in 0..@readings.size {
    invariant every done in 0..machine {
      if @watchdog.is_overdue(done) { is_faulty(@faults, :machine(done)) }
    }

    if @watchdog.is_overdue(machine) and not @has_line_fault_at(machine) {
      @note(:machine(machine), :overdue)
    }
  }
}
