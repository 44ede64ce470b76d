// The steps of a changeover, from staging the settings to the first finished new item.
part of worker

fn Worker.stage_settings(edit self) {
  claim before Controls.send(_, command) { command is :stage(_) }

  count = @start.switched.count(is_switched => not is_switched)
  io.print_error("Staging {@plan.product} on {count.with_noun("machine", "machines")}.")

  commands: List<Command?> = List.filled_by(@readings.size, machine => {
    if @start.switched[machine] { none } else { :stage(@plan.settings[machine]) }
  })

  @order_each(commands, refusal: :refused_settings)
  @halt_if_needed()
}

// Returns false if a machine won't confirm its settings. One that had switched before this run
// confirms them with its first reading.
fn Worker.wait_for_confirmations(edit self) -> Bool {
  proved require every reading in @readings { reading.prepared is none }
  claim if succeeds and result {
    every machine in 0..@readings.size { has_reported_ready(machine, @plan.settings[machine]) }
  }

  var waited = 0ms
  while @faults.is_empty() {
    invariant has_only_learned(old @ledger, @ledger)
    invariant every machine, reading in @readings {
      reading.prepared is none or has_reported(machine, reading)
    }

    if every machine in 0..@readings.size { @has_confirmed(machine) } {
      io.print_error("Every machine has confirmed its settings.")
      return true
    }

    @poll()
    waited += poll_interval
    for machine in 0..@readings.size {
      if @staging_trouble(machine, waited) is some(trouble) { @note(:machine(machine), trouble) }
    }
  }

  false
}

fn Worker.has_confirmed(self, machine: Size) -> Bool {
  @readings[machine].prepared == @plan.settings[machine]
}

// Two of the worker's pauses may pass while a sound machine isn't running: the first, in which the
// line is still being set going, and one in which the computer is taken away between its cycles.
const doubtful_time = poll_interval * 2

fn Worker.staging_trouble(self, machine: Size, waited: Duration) -> Trouble? {
  if @has_confirmed(machine) { return none }
  if @readings[machine].prepared is not none { return :wrong_settings }

  // A machine only finishes preparing at the end of a cycle.
  rated = @plan.layout.machines[machine]
  allowed = rated.prepare_ms + rated.cycle_ms + max(@patience, doubtful_time)
  if waited > allowed { :unprepared } else { none }
}

fn Worker.discard_everywhere(edit self) {
  claim before Controls.send(_, command) { command is :discard }
  claim if succeeds { not @has_line_fault() }

  @order_each(List.filled(@readings.size, :discard))
  @wait_for_movement()
}

// A machine pauses when it switches, and only goes on once the next one has switched too. So a new
// item can't reach a machine that's on the old settings, however late the worker is.
fn Worker.follow_boundary(edit self) {
  claim if succeeds {
    every machine in 0..@readings.size { is_set_for_new(@start, machine) }
  }

  claim if succeeds { not @has_line_fault() }

  for machine in 0..@readings.size {
    invariant has_only_learned(old @ledger, @ledger)
    invariant has_every_alarm(@faults), has_every_failure(@faults), has_every_item(@ledger)
    invariant keeps_faults(old @faults, @faults), has_sent_no_stop()

    @wait_for_old_items(machine)
    if not @start.switched[machine] {
      @order(machine, :switch)
      io.print_error("Switched {@plan.layout.machines[machine].name}.")
    }

    prove is_set_for_new(@start, machine)
    if machine == 0 { @admit_new() } else { @order(machine - 1, :resume) }
  }

  @order(@readings.size - 1, :resume)
}

fn Worker.admit_new(edit self) {
  answer = under_watch(edit self, _ => controls.send_to_infeed(:admit_new))
  @note_answer(:infeed, answer)
  @halt_if_needed()

  @watchdog.set_paused(:infeed, false)
  io.print_error("Admitting {@plan.product}.")
}

fn Worker.wait_for_old_items(edit self, machine: Size) {
  claim if succeeds { @may_send(machine, :switch) }

  while not @ledger.has_cleared(machine, @start.old_items) {
    invariant has_every_alarm(@faults), has_every_failure(@faults), has_every_item(@ledger)

    @poll()
  }
}

// Until a new item that this run admitted has been finished, some machine has yet to show that it
// can make one.
fn Worker.wait_for_new_item(edit self) {
  earlier = max(@start.old_items, @start.ledger.places.size)
  while not @ledger.has_finished_after(earlier) { @poll() }
}

// A stall may have only just begun. So before the line is left running, whatever is now due to move
// an item has to move it.
fn Worker.wait_for_movement(edit self) {
  claim if succeeds { not @has_line_fault() }

  @poll()
  var waited = 0ms
  while @watchdog.has_waited(waited) {
    @poll()
    waited += poll_interval
  }
}
