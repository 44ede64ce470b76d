// Carries out a changeover: stages the settings, and then follows the last old item down the line.
part worker_terms

import io
import tasks
import ./controls {
  Alarm, Answer, Command, Controls, Reading, has_counted, has_reported, has_stopped, has_switched,
  was_reported, was_told_to_stop,
}
import ./faults { Fault, Source, Trouble, is_faulty, is_silent }
import ./ledger {
  Counters, Ledger, Place, Verdict, has_same_removals, is_past, is_within, tally_of,
}
import ./lookout { Watch }
import ./outcome { Ending, Outcome }
import ./reality {
  are_past, has_finished_new_item, has_stayed_put, is_exact, is_never_ahead, is_reported_truly,
  is_sorted_out, is_unaccounted_for, is_well_founded,
}
import ./recipe { Plan, Settings, fits }
import ./start { Start }
import ./watchdog { Count, Watchdog, poll_interval }

// A run's outcome, with the evidence for it that the claims of `run` are about.
pub data Run {
  outcome: Outcome,
  ledger: Ledger,
  readings: List<Reading>,  // the latest from each machine
}

type Worker {
  plan: read Plan,
  start: read Start,
  patience: Duration,
  ledger: Ledger,
  readings: List<Reading>,
  faults: List<Fault> = [],
  watchdog: Watchdog,
}
  claim @readings.size == @plan.settings.size and @ledger.stations.size == @readings.size
  claim @start.switched.size == @readings.size
  claim spares_sound_machines(@ledger, @faults)
  claim carries_on(@start.ledger, @ledger)

  // These carry the claims of `run` through each step. The `take_in` methods are handed what they
  // take in, and `order` its command, so their callers answer for those.
  claim every method except [take_in, take_in_line, take_in_readings, take_in_watch] {
    has_only_learned(old @ledger, @ledger)
  }
  claim every method { keeps_faults(old @faults, @faults) }
  claim every method { has_every_alarm(@faults) and has_every_failure(@faults) }
  claim every method { has_every_item(@ledger) }
  claim every method { keeps_finished_items(old @ledger, @ledger) }
  claim every method except [order, stop_line] { has_sent_no_stop() }

// The line has to be stopped, because of a fault or a cancel.
data Halt {}

// A machine may take `patience` longer than its rated time before that counts as a fault.
pub fn run(plan: Plan, start: Start, patience: Duration) -> Run {
  require start.switched.size == plan.settings.size

  // What holds of the ledger holds of the outcome.
  claim result.outcome.places == result.ledger.places

  // A machine is only given its own settings from the plan, and none outside its limits.
  claim before Controls.send(machine, command) {
    if command is :stage(settings) {
      machine < plan.settings.size
        and identical(settings, plan.settings[machine])
        and fits(settings, plan.layout.machines[machine])
    }
  }

  // No new item is admitted until every machine has confirmed its staged settings.
  claim before Controls.send_to_infeed(command) {
    if command is :admit_new {
      every machine, settings in plan.settings { has_reported_ready(machine, settings) }
    }
  }

  // No new item is sent to a machine that isn't known to be set for it.
  claim before Controls.send_to_infeed(command) {
    if command is :admit_new { is_set_for_new(start, 0) }
  }

  claim before Controls.send(machine, command) {
    if command is :resume and machine + 1 < plan.settings.size {
      is_set_for_new(start, machine + 1)
    }
  }

  // A machine that starts out set for the new product isn't staged or switched again.
  claim before Controls.send(machine, command) {
    if command is :stage(_) | :switch { start.switched.get(machine) == false }
  }

  // A resumed run is never called off.
  claim if start.is_resumed { result.outcome.ending is not :called_off }

  // Each item is counted once, and one that was set aside earlier stays so.
  claim carries_on(start.ledger, result.ledger)

  // What has been made up isn't forgotten, and a run makes up nothing by itself.
  claim result.outcome.made_up == start.made_up

  // A changeover is only reported once every machine is set for the new product.
  claim if result.outcome.ending is :changed_over {
    every machine in 0..plan.settings.size { is_set_for_new(start, machine) }
  }

  // Nor is it reported until a new item from this run has been finished, which it really has if the
  // reports are true and the line has no machines beyond the plan's.
  claim if result.outcome.ending is :changed_over {
    has_finished_new_item(result.outcome.places, earlier_items(start))
  }

  claim if result.outcome.ending is :changed_over {
    every real: List<Place> {
      if is_told_truly(start, real)
          and (every place in real { is_within(place, plan.settings.size) }) {
        is_well_founded(result.ledger, real) and has_finished_new_item(real, earlier_items(start))
      }
    }
  }

  // The rule about switching is on `Worker.send`, so every command has to go through that.
  claim never uses Controls.send except [Worker.send]

  // That rule is about the ledger, which only adds what the line has reported to its start.
  claim before Worker.send(worker, _, command) {
    if command is :switch { has_only_learned(start.ledger, worker.ledger) }
  }

  claim has_only_learned(start.ledger, result.ledger)

  // So if those reports are true, no old item is really at a machine that's told to switch, or
  // still on its way there. Only `order` switches one, by the claims of the other senders.
  claim never uses Worker.send except [Worker.order, Worker.order_each, Worker.stop_line]
  claim before Worker.order(worker, machine, command) {
    if command is :switch {
      every real: List<Place> {
        if is_told_truly(start, real) {
          is_well_founded(worker.ledger, real) and are_past(real, start.old_items, machine)
        }
      }
    }
  }

  // Nor does the outcome show an item as further on than it really is, or as wrongly rejected.
  claim every real: List<Place> {
    if is_told_truly(start, real) {
      is_well_founded(result.ledger, real) and is_never_ahead(result.ledger, real)
    }
  }

  // The total of admitted items is the highest count that the infeed has given, or else the
  // start's.
  claim has_every_item(result.ledger)
  claim tally_of(result.outcome.places).admitted == start.ledger.places.size
    or has_counted(tally_of(result.outcome.places).admitted)

  // No alarm, silence or refusal is overlooked.
  claim has_every_alarm(result.outcome.faults), has_every_failure(result.outcome.faults)

  // After a fault or a cancel, a stop is sent to the infeed and to every machine.
  claim every fault in result.outcome.faults {
    if is_faulty(result.outcome.faults, fault.source) { result.outcome.ending.is_stop }
  }

  claim if result.outcome.ending.is_stop {
    is_line_stopped(result.outcome.faults, plan.settings.size)
  }

  // Then each item that a faulty machine hasn't accounted for is set aside, and no others are.
  claim if result.outcome.ending.is_stop {
    is_sorted_out(result.ledger, result.outcome.faults, result.readings)
  }

  claim was_read_after_stop(result.outcome.faults, result.readings)
  claim spares_sound_machines(result.ledger, result.outcome.faults)

  // So if the reports are true and the sound machines stay stopped, every item that may have been
  // spoiled is set aside, and any other that isn't set aside is just where the outcome says.
  claim if result.outcome.ending.is_stop {
    every real: List<Place> {
      if is_told_truly(start, real)
          and has_stayed_put(result.outcome.faults, result.readings, real) {
        is_well_founded(result.ledger, real)
          and is_exact(result.ledger, real)
          and every at, place in result.outcome.places {
            every machine in 0..plan.settings.size {
              if is_faulty(result.outcome.faults, :machine(machine))
                  and is_unaccounted_for(start.ledger, real, at, machine) {
                place is :set_aside(_)
              }
            }
          }
      }
    }
  }

  readings = List.filled(plan.layout.machines.size, Reading {})
  watchdog = Watchdog.new(plan.layout, start)
  var worker = Worker { plan, start, patience, ledger: start.ledger, readings, watchdog }
  ending = worker.change_over() catch Halt(_) {
    reason: Ending = if worker.has_cause_to_stop() { :stopped } else { :interrupted }
    worker.stop_line()
    reason
  }

  Run { outcome: worker.outcome(ending), ledger: worker.ledger, readings: worker.readings }
}

// A machine that went silent may not have switched.
fn Worker.outcome(self, ending: Ending) -> Outcome {
  switched = List.filled_by(@readings.size, machine => {
    @readings[machine].is_switched and not is_silent(@faults, :machine(machine))
  })

  Outcome { ending, faults: @faults, places: @ledger.places, switched, made_up: @start.made_up }
}

fn Worker.change_over(edit self) -> Ending {
  proved require every reading in @readings { reading.prepared is none }
  claim if succeeds { not @has_line_fault() }

  claim if succeeds and result is :changed_over {
    has_finished_new_item(@ledger.places, earlier_items(@start))
  }

  // No machine is told to switch, or to go on with new items, until every machine has confirmed
  // its staged settings.
  claim before Controls.send(_, command) {
    if command is :switch | :resume {
      every machine, settings in old @plan.settings { has_reported_ready(machine, settings) }
    }
  }

  // A changeover that's called off has left the line on the old product.
  claim if succeeds and result is :called_off {
    (every controls.send(_, command) returned _ { command is :stage(_) | :discard })
      and controls.send_to_infeed never called
  }

  @stage_settings()
  if not @wait_for_confirmations() {
    if @start.is_resumed { fail Halt {} }
    @discard_everywhere()
    return :called_off
  }

  @follow_boundary()
  @wait_for_new_item()
  @wait_for_movement()
  :changed_over
}

fn Worker.stage_settings(edit self) {
  claim before Controls.send(_, command) { command is :stage(_) }

  count = @start.switched.count(is_switched => not is_switched)
  io.print_error("Staging {@plan.product} on {count.with_noun("machine", "machines")}.")

  commands: List<Command?> = List.filled_by(@readings.size, machine => {
    if @start.switched[machine] { none } else { :stage(@plan.settings[machine]) }
  })

  @order_each(commands, refusal: :refused_settings)
  @halt_if_needed()
}

// Returns false if a machine won't confirm its settings. One that had switched before this run
// confirms them with its first reading.
fn Worker.wait_for_confirmations(edit self) -> Bool {
  proved require every reading in @readings { reading.prepared is none }
  claim if succeeds and result {
    every machine in 0..@readings.size { has_reported_ready(machine, @plan.settings[machine]) }
  }

  var waited = 0ms
  while @faults.is_empty() {
    invariant has_only_learned(old @ledger, @ledger)
    invariant every machine, reading in @readings {
      reading.prepared is none or has_reported(machine, reading)
    }

    if every machine in 0..@readings.size { @has_confirmed(machine) } {
      io.print_error("Every machine has confirmed its settings.")
      return true
    }

    @poll()
    waited += poll_interval
    for machine in 0..@readings.size {
      if @staging_trouble(machine, waited) is some(trouble) { @note(:machine(machine), trouble) }
    }
  }

  false
}

fn Worker.has_confirmed(self, machine: Size) -> Bool {
  @readings[machine].prepared == @plan.settings[machine]
}

// Two of the worker's pauses may pass while a sound machine isn't running: the first, in which the
// line is still being set going, and one in which the computer is taken away between its cycles.
const doubtful_time = poll_interval * 2

fn Worker.staging_trouble(self, machine: Size, waited: Duration) -> Trouble? {
  if @has_confirmed(machine) { return none }
  if @readings[machine].prepared is not none { return :wrong_settings }

  // A machine only finishes preparing at the end of a cycle.
  rated = @plan.layout.machines[machine]
  allowed = rated.prepare_ms + rated.cycle_ms + max(@patience, doubtful_time)
  if waited > allowed { :unprepared } else { none }
}

fn Worker.discard_everywhere(edit self) {
  claim before Controls.send(_, command) { command is :discard }
  claim if succeeds { not @has_line_fault() }

  @order_each(List.filled(@readings.size, :discard))
  @wait_for_movement()
}

// A machine pauses when it switches, and only goes on once the next one has switched too. So a new
// item can't reach a machine that's on the old settings, however late the worker is.
fn Worker.follow_boundary(edit self) {
  claim if succeeds {
    every machine in 0..@readings.size { is_set_for_new(@start, machine) }
  }

  claim if succeeds { not @has_line_fault() }

  for machine in 0..@readings.size {
    invariant has_only_learned(old @ledger, @ledger)
    invariant has_every_alarm(@faults), has_every_failure(@faults), has_every_item(@ledger)
    invariant keeps_faults(old @faults, @faults), has_sent_no_stop()

    @wait_for_old_items(machine)
    if not @start.switched[machine] {
      @order(machine, :switch)
      io.print_error("Switched {@plan.layout.machines[machine].name}.")
    }

    prove is_set_for_new(@start, machine)
    if machine == 0 { @admit_new() } else { @order(machine - 1, :resume) }
  }

  @order(@readings.size - 1, :resume)
}

fn Worker.admit_new(edit self) {
  answer = under_watch(edit self, _ => controls.send_to_infeed(:admit_new))
  @note_answer(:infeed, answer)
  @halt_if_needed()

  @watchdog.set_paused(:infeed, false)
  io.print_error("Admitting {@plan.product}.")
}

fn Worker.wait_for_old_items(edit self, machine: Size) {
  claim if succeeds { @may_send(machine, :switch) }

  while not @ledger.has_cleared(machine, @start.old_items) {
    invariant has_every_alarm(@faults), has_every_failure(@faults), has_every_item(@ledger)

    @poll()
  }
}

// Until a new item that this run admitted has been finished, some machine has yet to show that it
// can make one.
fn Worker.wait_for_new_item(edit self) {
  earlier = max(@start.old_items, @start.ledger.places.size)
  while not @ledger.has_finished_after(earlier) { @poll() }
}

// A stall may have only just begun. So before the line is left running, whatever is now due to move
// an item has to move it.
fn Worker.wait_for_movement(edit self) {
  claim if succeeds { not @has_line_fault() }

  @poll()
  var waited = 0ms
  while @watchdog.has_waited(waited) {
    @poll()
    waited += poll_interval
  }
}

// A machine switches only after every old item upstream has passed through it or left the line.
spec fn Worker.may_send(self, machine: Int, command: Command) -> Bool {
  old_items = @start.old_items
  command is not :switch
    or (old_items <= @ledger.places.size
      and every at in 0..old_items { is_past(@ledger.places[at], machine) })
}

fn Worker.send(self, machine: Size, command: Command) -> Answer {
  proved require @may_send(machine, command)
  claim before Controls.send(asked, sent) { asked == machine and identical(sent, command) }

  controls.send(machine, command)
}

fn Worker.order(edit self, machine: Size, command: Command) {
  proved require @may_send(machine, command)
  claim before Controls.send(asked, sent) { asked == machine and identical(sent, command) }
  claim if succeeds and command is :switch { has_switched(machine) }
  claim command is :stop or has_sent_no_stop()
  claim if succeeds { not @has_line_fault() }

  answer = under_watch(edit self, worker => worker.send(machine, command))
  @note_answer(:machine(machine), answer)
  @halt_if_needed()

  @watchdog.set_paused(:machine(machine), command is :switch)
}

// Gives all the machines their commands at once. Each has one, or none if it's to be left alone.
fn Worker.order_each(edit self, commands: [Command?], refusal: Trouble = :refused_command) {
  proved require every command in commands {
    command is none | some(:stage(_)) or (command is some(:discard) and refusal.stops_line)
  }

  claim before Controls.send(machine, sent) {
    commands.get(machine) is some(some(command)) and identical(sent, command)
  }

  answers = under_watch(edit self, worker => tasks.map_index(commands.size, machine => {
    if commands[machine] is some(command) { worker.send(machine, command) } else { :done }
  }))

  prove every controls.send(machine, sent) returned answer {
    answers.get(machine) == answer
      and commands.get(machine) is some(some(command))
      and identical(sent, command)
  }

  @note_answers(answers, refusal)
}

// Makes a call to the running line with the lookout on watch, and takes in what that saw. Each
// caller notes the answer itself, since its proof has to tie that to the call that it made. Until
// then the claims on every method don't hold, so this isn't one.
fn under_watch<T: Owned>(edit worker: Worker, call: fn(Worker) -> T) -> T {
  (answer, watch) = lookout.during(worker.watchdog, () => call(worker))
  worker.take_in_watch(watch)
  answer
}

// Stops everything at once. A machine that doesn't confirm that may still be moving items, so it
// counts as faulty too. So does one that's overdue, since it may have stalled.
fn Worker.stop_line(edit self) {
  claim before Controls.send(_, command) { command is :stop }
  claim is_line_stopped(@faults, @readings.size)
  claim is_sorted_out(@ledger, @faults, @readings)
  claim was_read_after_stop(@faults, @readings)

  // No item is left on the line at an overdue machine.
  claim every machine in 0..@readings.size {
    if @watchdog.is_overdue(machine) { not @ledger.places.has(:on_line(machine)) }
  }

  io.print_error("Stopping the line.")
  (at_infeed, answers) = tasks.all(
    () => controls.send_to_infeed(:stop),
    () => tasks.map_index(@readings.size, machine => @send(machine, :stop)),
  )

  prove every machine, answer in answers {
    was_told_to_stop(:machine(machine)) and (answer is not :done or has_stopped(:machine(machine)))
  }

  prove every controls.send(machine, _) returned answer { answers.get(machine) == answer }

  @note_answer(:infeed, at_infeed)
  @note_answers(answers)
  @read_stopped_line()
  @note_overdue()

  for at, fault in @faults {
    invariant has_only_learned(old @ledger, @ledger)
    invariant every machine in 0..@readings.size { @is_up_to_date(machine) }
    invariant every done in @faults[..at] {
      if done.trouble.stops_line and done.source is :machine(machine) {
        not @ledger.places.has(:on_line(machine))
      }
    }

    if fault.trouble.stops_line and fault.source is :machine(machine) { @ledger.set_aside(machine) }
  }
}

fn Worker.note_overdue(edit self) {
  claim every machine in 0..@readings.size {
    if @watchdog.is_overdue(machine) { is_faulty(@faults, :machine(machine)) }
  }

  for machine in 0..@readings.size {
    invariant every done in 0..machine {
      if @watchdog.is_overdue(done) { is_faulty(@faults, :machine(done)) }
    }

    if @watchdog.is_overdue(machine) and not @has_line_fault_at(machine) {
      @note(:machine(machine), :overdue)
    }
  }
}

fn Worker.poll(edit self) {
  claim @has_only_heard_since(old @readings)
  claim if succeeds { not @has_line_fault() }

  // A cancel may cut the pause short, and then it mustn't count against any machine.
  if tasks.sleep(poll_interval) is :woke { @watchdog.add_pause(@watchdog.sources()) }
  @read_running_line()
  @halt_if_needed()

  // This comes after the halt, since a faulty machine's stale counter would look like a stall.
  for source in @watchdog.stalled(@patience) { @note(source, :stalled) }
  @halt_if_needed()
}

// Each reading is the earlier one, or one that its machine has given since.
spec fn Worker.has_only_heard_since(self, earlier: [Reading]) -> Bool {
  @readings.size == earlier.size and every machine in 0..earlier.size {
    identical(@readings[machine], earlier[machine]) or has_reported(machine, @readings[machine])
  }
}

spec fn Worker.is_up_to_date(self, machine: Size) -> Bool {
  is_faulty(@faults, :machine(machine))
    or (@readings.get(machine) is some(reading)
      and @ledger.has_caught_up(machine, reading.counters.handled))
}

// Whatever is sound has been read, and the ledger has caught up with its reading.
spec fn Worker.has_read_line(self) -> Bool {
  (is_faulty(@faults, :infeed) or controls.read_infeed returned some(_))
    and (every machine in 0..@readings.size { @is_up_to_date(machine) })
    and every machine, reading in @readings {
      is_faulty(@faults, :machine(machine)) or was_read_by_worker(machine, reading)
    }
}

fn Worker.read_running_line(edit self) {
  claim @has_read_line(), @has_only_heard_since(old @readings)

  (at_infeed, answers) = under_watch(edit self, worker => ask_for_readings(worker.ledger))
  @take_in_line(at_infeed, answers)
}

// This keeps no watch, which would time machines that have been told to stop.
fn Worker.read_stopped_line(edit self) {
  claim @has_read_line(), @has_only_heard_since(old @readings)

  (at_infeed, answers) = ask_for_readings(@ledger)
  @take_in_line(at_infeed, answers)
}

fn Worker.take_in_line(edit self, at_infeed: Size?, answers: [Reading?]) {
  if at_infeed is some(admitted) { @ledger.admit(admitted) } else { @note(:infeed, :silent) }

  @take_in_readings(answers)
  @watchdog.hear(@trusted_counts(at_infeed, answers))
}

fn Worker.trusted_counts(self, at_infeed: Size?, answers: [Reading?]) -> List<Count> {
  var counts = List<Count>()
  if at_infeed is some(admitted) {
    counts.push(Count { source: :infeed, counters: Counters { handled: admitted } })
  }

  for machine, answer in answers {
    if answer is some(reading) and @trusts_counter(machine) {
      counts.push(Count { source: :machine(machine), counters: reading.counters })
    }
  }

  counts
}

fn ask_for_readings(ledger: Ledger) -> (Size?, List<Reading?>) {
  claim result.1.size == ledger.stations.size
  claim if result.0 is some(admitted) {
    has_counted(admitted) and controls.read_infeed returned some(_)
  }

  claim every controls.read_infeed returned answer { answer == result.0 }
  claim every Controls.read_infeed returned answer {
    if answer is :ok(count) { result.0 == count }
  }

  claim every machine, answer in result.1 {
    if answer is some(reading) {
      has_reported(machine, reading) and was_read_by_worker(machine, reading)
    }
  }

  claim every controls.read(machine, _) returned answer {
    machine < result.1.size and identical(result.1[machine], answer)
  }

  claim every Controls.read(machine, known) returned answer {
    if answer is :ok(given) {
      ledger.stations.get(machine)?.handled == known
        and result.1.get(machine) is some(some(reading))
        and identical(reading, given)
    }
  }

  tasks.all(
    () => controls.read_infeed(),
    () => tasks.map_index(ledger.stations.size, machine => {
      controls.read(machine, ledger.stations[machine].handled)
    }),
  )
}

// Takes an answer from each machine, or none from one that was silent.
fn Worker.take_in_readings(edit self, answers: [Reading?]) {
  require answers.size == @readings.size
  claim @ledger.places.size == (old @ledger).places.size
  claim every machine in 0..@readings.size { @is_up_to_date(machine) }
  claim every machine, answer in answers {
    @has_taken_in(machine, answer, (old @readings)[machine])
  }

  claim every verdict: Verdict {
    if @ledger.rests_on(verdict) {
      (old @ledger).rests_on(verdict) or is_given_by(answers, old @ledger, verdict)
    }
  }

  for machine, answer in answers {
    invariant @ledger.places.size == (old @ledger).places.size
    invariant every later in machine..@readings.size {
      @ledger.stations[later] == (old @ledger).stations[later]
        and identical(@readings[later], (old @readings)[later])
    }

    invariant every done in 0..machine { @is_up_to_date(done) }
    invariant every done in 0..machine { @has_taken_in(done, answers[done], (old @readings)[done]) }
    invariant every verdict: Verdict {
      if @ledger.rests_on(verdict) {
        (old @ledger).rests_on(verdict) or is_given_by(answers, old @ledger, verdict)
      }
    }

    if answer is some(reading) {
      @take_in(machine, reading)
    } else {
      @note(:machine(machine), :silent)
    }
  }
}

spec fn Worker.has_taken_in(self, machine: Size, answer: Reading?, earlier: Reading) -> Bool {
  identical(@readings[machine], answer else earlier)
    and ((answer is some(reading) and reading.alarm is none)
      or is_faulty(@faults, :machine(machine)))
}

fn Worker.take_in(edit self, machine: Size, reading: Reading) {
  @readings[machine] = reading
  @note_alarm(machine, reading.alarm)
  if @trusts_counter(machine) { @ledger.record(machine, reading.counters) }
}

fn Worker.take_in_watch(edit self, take kept: Watch?) {
  claim @ledger.stations == (old @ledger).stations
  claim @ledger.places.size == max((old @ledger).places.size, kept?.admitted else 0)
  claim every verdict: Verdict {
    if @ledger.rests_on(verdict) { (old @ledger).rests_on(verdict) }
  }

  claim if kept is some(watch) {
    every machine, alarm in watch.alarms { alarm is none or is_faulty(@faults, :machine(machine)) }
  }

  watch = kept else return
  @watchdog = watch.watchdog
  @ledger.admit(watch.admitted)
  for machine, alarm in watch.alarms { @note_alarm(machine, alarm) }
}

fn Worker.note_alarm(edit self, machine: Size, alarm: Alarm?) {
  match alarm {
    some(:restarted) => @note(:machine(machine), :restarted)
    some(:jammed) => @note(:machine(machine), :jammed)
    none => {}
  }
}

// After a restart its counter no longer says which items are done, even if the alarm has gone.
fn Worker.trusts_counter(self, machine: Size) -> Bool {
  not @faults.has(Fault { source: :machine(machine), trouble: :restarted })
}

// Takes an answer from each machine.
fn Worker.note_answers(edit self, answers: [Answer], refusal: Trouble = :refused_command) {
  claim every machine, answer in answers {
    if answer is :silent or (answer is :refused and refusal.stops_line) {
      is_faulty(@faults, :machine(machine))
    }
  }

  for machine, answer in answers { @note_answer(:machine(machine), answer, refusal) }
}

fn Worker.note_answer(
  edit self,
  source: Source,
  answer: Answer,
  refusal: Trouble = :refused_command,
) {
  match answer {
    :done => {}
    :refused => @note(source, refusal)
    :silent => @note(source, :silent)
  }
}

fn Worker.note(edit self, source: Source, trouble: Trouble) {
  @faults.push_unique(Fault { source, trouble })
}

fn Worker.halt_if_needed(self) {
  if @has_line_fault() or tasks.is_canceled() { fail Halt {} }
}

// A resumed run can't be called off, so trouble with staging stops its line too.
fn Worker.has_cause_to_stop(self) -> Bool {
  @has_line_fault() or (@start.is_resumed and not @faults.is_empty())
}

fn Worker.has_line_fault(self) -> Bool { @faults.any(fault => fault.trouble.stops_line) }

fn Worker.has_line_fault_at(self, machine: Size) -> Bool {
  @faults.any(fault => fault.source == :machine(machine) and fault.trouble.stops_line)
}
