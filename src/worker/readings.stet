// How the worker reads the line, and takes in what it and the lookout have seen.
part of worker

fn Worker.poll(edit self) {
  claim @has_only_heard_since(old @readings)
  claim if succeeds { not @has_line_fault() }

  // A cancel may cut the pause short, and then it mustn't count against any machine.
  if tasks.sleep(poll_interval) is :woke { @watchdog.add_pause(@watchdog.sources()) }
  @read_running_line()
  @halt_if_needed()

  // This comes after the halt, since a faulty machine's stale counter would look like a stall.
  for source in @watchdog.stalled(@patience) { @note(source, :stalled) }
  @halt_if_needed()
}

// Each reading is the earlier one, or one that its machine has given since.
spec fn Worker.has_only_heard_since(self, earlier: [Reading]) -> Bool {
  @readings.size == earlier.size and every machine in 0..earlier.size {
    identical(@readings[machine], earlier[machine]) or has_reported(machine, @readings[machine])
  }
}

spec fn Worker.is_up_to_date(self, machine: Size) -> Bool {
  is_faulty(@faults, :machine(machine))
    or (@readings.get(machine) is some(reading)
      and @ledger.has_caught_up(machine, reading.counters.handled))
}

// Whatever is sound has been read, and the ledger has caught up with its reading.
spec fn Worker.has_read_line(self) -> Bool {
  (is_faulty(@faults, :infeed) or controls.read_infeed returned some(_))
    and (every machine in 0..@readings.size { @is_up_to_date(machine) })
    and every machine, reading in @readings {
      is_faulty(@faults, :machine(machine)) or was_read_by_worker(machine, reading)
    }
}

fn Worker.read_running_line(edit self) {
  claim @has_read_line(), @has_only_heard_since(old @readings)

  (at_infeed, answers) = under_watch(edit self, worker => ask_for_readings(worker.ledger))
  @take_in_line(at_infeed, answers)
}

// This keeps no watch, which would time machines that have been told to stop.
fn Worker.read_stopped_line(edit self) {
  claim @has_read_line(), @has_only_heard_since(old @readings)

  (at_infeed, answers) = ask_for_readings(@ledger)
  @take_in_line(at_infeed, answers)
}

fn ask_for_readings(ledger: Ledger) -> (Size?, List<Reading?>) {
  claim result.1.size == ledger.stations.size
  claim if result.0 is some(admitted) {
    has_counted(admitted) and controls.read_infeed returned some(_)
  }

  claim every controls.read_infeed returned answer { answer == result.0 }
  claim every Controls.read_infeed returned answer {
    if answer is :ok(count) { result.0 == count }
  }

  claim every machine, answer in result.1 {
    if answer is some(reading) {
      has_reported(machine, reading) and was_read_by_worker(machine, reading)
    }
  }

  claim every controls.read(machine, _) returned answer {
    machine < result.1.size and identical(result.1[machine], answer)
  }

  claim every Controls.read(machine, known) returned answer {
    if answer is :ok(given) {
      ledger.stations.get(machine)?.handled == known
        and result.1.get(machine) is some(some(reading))
        and identical(reading, given)
    }
  }

  tasks.all(
    () => controls.read_infeed(),
    () => tasks.map_index(ledger.stations.size, machine => {
      controls.read(machine, ledger.stations[machine].handled)
    }),
  )
}

fn Worker.take_in_line(edit self, at_infeed: Size?, answers: [Reading?]) {
  if at_infeed is some(admitted) { @ledger.admit(admitted) } else { @note(:infeed, :silent) }

  @take_in_readings(answers)
  @watchdog.hear(@trusted_counts(at_infeed, answers))
}

fn Worker.trusted_counts(self, at_infeed: Size?, answers: [Reading?]) -> List<Count> {
  var counts = List<Count>()
  if at_infeed is some(admitted) {
    counts.push(Count { source: :infeed, counters: Counters { handled: admitted } })
  }

  for machine, answer in answers {
    if answer is some(reading) and @trusts_counter(machine) {
      counts.push(Count { source: :machine(machine), counters: reading.counters })
    }
  }

  counts
}

// Takes an answer from each machine, or none from one that was silent.
fn Worker.take_in_readings(edit self, answers: [Reading?]) {
  require answers.size == @readings.size
  claim @ledger.places.size == (old @ledger).places.size
  claim every machine in 0..@readings.size { @is_up_to_date(machine) }
  claim every machine, answer in answers {
    @has_taken_in(machine, answer, (old @readings)[machine])
  }

  claim every verdict: Verdict {
    if @ledger.rests_on(verdict) {
      (old @ledger).rests_on(verdict) or is_given_by(answers, old @ledger, verdict)
    }
  }

  for machine, answer in answers {
    invariant @ledger.places.size == (old @ledger).places.size
    invariant every later in machine..@readings.size {
      @ledger.stations[later] == (old @ledger).stations[later]
        and identical(@readings[later], (old @readings)[later])
    }

    invariant every done in 0..machine { @is_up_to_date(done) }
    invariant every done in 0..machine { @has_taken_in(done, answers[done], (old @readings)[done]) }
    invariant every verdict: Verdict {
      if @ledger.rests_on(verdict) {
        (old @ledger).rests_on(verdict) or is_given_by(answers, old @ledger, verdict)
      }
    }

    if answer is some(reading) {
      @take_in(machine, reading)
    } else {
      @note(:machine(machine), :silent)
    }
  }
}

spec fn Worker.has_taken_in(self, machine: Size, answer: Reading?, earlier: Reading) -> Bool {
  identical(@readings[machine], answer else earlier)
    and ((answer is some(reading) and reading.alarm is none)
      or is_faulty(@faults, :machine(machine)))
}

fn Worker.take_in(edit self, machine: Size, reading: Reading) {
  @readings[machine] = reading
  @note_alarm(machine, reading.alarm)
  if @trusts_counter(machine) { @ledger.record(machine, reading.counters) }
}

fn Worker.take_in_watch(edit self, take kept: Watch?) {
  claim @ledger.stations == (old @ledger).stations
  claim @ledger.places.size == max((old @ledger).places.size, kept?.admitted else 0)
  claim every verdict: Verdict {
    if @ledger.rests_on(verdict) { (old @ledger).rests_on(verdict) }
  }

  claim if kept is some(watch) {
    every machine, alarm in watch.alarms { alarm is none or is_faulty(@faults, :machine(machine)) }
  }

  watch = kept else return
  @watchdog = watch.watchdog
  @ledger.admit(watch.admitted)
  for machine, alarm in watch.alarms { @note_alarm(machine, alarm) }
}

fn Worker.note_alarm(edit self, machine: Size, alarm: Alarm?) {
  match alarm {
    some(:restarted) => @note(:machine(machine), :restarted)
    some(:jammed) => @note(:machine(machine), :jammed)
    none => {}
  }
}

// After a restart its counter no longer says which items are done, even if the alarm has gone.
fn Worker.trusts_counter(self, machine: Size) -> Bool {
  not @faults.has(Fault { source: :machine(machine), trouble: :restarted })
}
