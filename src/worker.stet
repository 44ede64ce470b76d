// Carries out a changeover: stages the settings, and then follows the last old item down the line.
// This file has the rules that every run keeps and the order of its steps, and the parts do the
// work. The top of controls.stet explains how `Controls.read` differs from `controls.read`.
part worker/steps, worker/commands, worker/readings, worker/stopping, worker/terms

import io
import tasks
import ./controls {
  Alarm, Answer, Command, Controls, Reading, has_counted, has_reported, has_stopped, has_switched,
  was_reported, was_told_to_stop,
}
import ./faults { Fault, Source, Trouble, is_faulty, is_silent }
import ./ledger {
  Counters, Ledger, Place, Verdict, has_same_removals, is_past, is_within, tally_of,
}
import ./lookout { Watch }
import ./outcome { Ending, Outcome }
import ./reality {
  are_past, has_finished_new_item, has_stayed_put, is_exact, is_never_ahead, is_reported_truly,
  is_sorted_out, is_unaccounted_for, is_well_founded,
}
import ./recipe { Plan, Settings, fits }
import ./start { Start }
import ./watchdog { Count, Watchdog, poll_interval }

// A run's outcome, with the evidence for it that the claims of `run` are about.
pub data Run {
  outcome: Outcome,
  ledger: Ledger,
  readings: List<Reading>,  // the latest from each machine
}

type Worker {
  plan: read Plan,
  start: read Start,
  patience: Duration,
  ledger: Ledger,
  readings: List<Reading>,
  faults: List<Fault> = [],
  watchdog: Watchdog,
}
  claim @readings.size == @plan.settings.size and @ledger.stations.size == @readings.size
  claim @start.switched.size == @readings.size
  claim spares_sound_machines(@ledger, @faults)
  claim carries_on(@start.ledger, @ledger)

  // These carry the claims of `run` through each step. The `take_in` methods are handed what they
  // take in, and `order` its command, so their callers answer for those.
  claim every method except [take_in, take_in_line, take_in_readings, take_in_watch] {
    has_only_learned(old @ledger, @ledger)
  }
  claim every method { keeps_faults(old @faults, @faults) }
  claim every method { has_every_alarm(@faults) and has_every_failure(@faults) }
  claim every method { has_every_item(@ledger) }
  claim every method { keeps_finished_items(old @ledger, @ledger) }
  claim every method except [order, stop_line] { has_sent_no_stop() }

// A machine may take `patience` longer than its rated time before that counts as a fault.
pub fn run(plan: Plan, start: Start, patience: Duration) -> Run {
  require start.switched.size == plan.settings.size

  // What holds of the ledger holds of the outcome.
  claim result.outcome.places == result.ledger.places

  // A machine is only given its own settings from the plan, and none outside its limits.
  claim before Controls.send(machine, command) {
    if command is :stage(settings) {
      machine < plan.settings.size
        and identical(settings, plan.settings[machine])
        and fits(settings, plan.layout.machines[machine])
    }
  }

  // No new item is admitted until every machine has confirmed its staged settings.
  claim before Controls.send_to_infeed(command) {
    if command is :admit_new {
      every machine, settings in plan.settings { has_reported_ready(machine, settings) }
    }
  }

  // No new item is sent to a machine that isn't known to be set for it.
  claim before Controls.send_to_infeed(command) {
    if command is :admit_new { is_set_for_new(start, 0) }
  }

  claim before Controls.send(machine, command) {
    if command is :resume and machine + 1 < plan.settings.size {
      is_set_for_new(start, machine + 1)
    }
  }

  // A machine that starts out set for the new product isn't staged or switched again.
  claim before Controls.send(machine, command) {
    if command is :stage(_) | :switch { start.switched.get(machine) == false }
  }

  // A resumed run is never called off.
  claim if start.is_resumed { result.outcome.ending is not :called_off }

  // Each item is counted once, and one that was set aside earlier stays so.
  claim carries_on(start.ledger, result.ledger)

  // What has been made up isn't forgotten, and a run makes up nothing by itself.
  claim result.outcome.made_up == start.made_up

  // A changeover is only reported once every machine is set for the new product.
  claim if result.outcome.ending is :changed_over {
    every machine in 0..plan.settings.size { is_set_for_new(start, machine) }
  }

  // Nor is it reported until a new item from this run has been finished, which it really has if the
  // reports are true and the line has no machines beyond the plan's.
  claim if result.outcome.ending is :changed_over {
    has_finished_new_item(result.outcome.places, earlier_items(start))
  }

  claim if result.outcome.ending is :changed_over {
    every real: List<Place> {
      if is_told_truly(start, real)
          and (every place in real { is_within(place, plan.settings.size) }) {
        is_well_founded(result.ledger, real) and has_finished_new_item(real, earlier_items(start))
      }
    }
  }

  // The rule about switching is on `Worker.send`, so every command has to go through that.
  claim never uses Controls.send except [Worker.send]

  // That rule is about the ledger, which only adds what the line has reported to its start.
  claim before Worker.send(worker, _, command) {
    if command is :switch { has_only_learned(start.ledger, worker.ledger) }
  }

  claim has_only_learned(start.ledger, result.ledger)

  // So if those reports are true, no old item is really at a machine that's told to switch, or
  // still on its way there. Only `order` switches one, by the claims of the other senders.
  claim never uses Worker.send except [Worker.order, Worker.order_each, Worker.stop_line]
  claim before Worker.order(worker, machine, command) {
    if command is :switch {
      every real: List<Place> {
        if is_told_truly(start, real) {
          is_well_founded(worker.ledger, real) and are_past(real, start.old_items, machine)
        }
      }
    }
  }

  // Nor does the outcome show an item as further on than it really is, or as wrongly rejected.
  claim every real: List<Place> {
    if is_told_truly(start, real) {
      is_well_founded(result.ledger, real) and is_never_ahead(result.ledger, real)
    }
  }

  // The total of admitted items is the highest count that the infeed has given, or else the
  // start's.
  claim has_every_item(result.ledger)
  claim tally_of(result.outcome.places).admitted == start.ledger.places.size
    or has_counted(tally_of(result.outcome.places).admitted)

  // No alarm, silence or refusal is overlooked.
  claim has_every_alarm(result.outcome.faults), has_every_failure(result.outcome.faults)

  // After a fault or a cancel, a stop is sent to the infeed and to every machine.
  claim every fault in result.outcome.faults {
    if is_faulty(result.outcome.faults, fault.source) { result.outcome.ending.is_stop }
  }

  claim if result.outcome.ending.is_stop {
    is_line_stopped(result.outcome.faults, plan.settings.size)
  }

  // Then each item that a faulty machine hasn't accounted for is set aside, and no others are.
  claim if result.outcome.ending.is_stop {
    is_sorted_out(result.ledger, result.outcome.faults, result.readings)
  }

  claim was_read_after_stop(result.outcome.faults, result.readings)
  claim spares_sound_machines(result.ledger, result.outcome.faults)

  // So if the reports are true and the sound machines stay stopped, every item that may have been
  // spoiled is set aside, and any other that isn't set aside is just where the outcome says.
  claim if result.outcome.ending.is_stop {
    every real: List<Place> {
      if is_told_truly(start, real)
          and has_stayed_put(result.outcome.faults, result.readings, real) {
        is_well_founded(result.ledger, real)
          and is_exact(result.ledger, real)
          and every at, place in result.outcome.places {
            every machine in 0..plan.settings.size {
              if is_faulty(result.outcome.faults, :machine(machine))
                  and is_unaccounted_for(start.ledger, real, at, machine) {
                place is :set_aside(_)
              }
            }
          }
      }
    }
  }

  var worker = Worker.new(plan, start, patience)
  ending = worker.change_over() catch Halt(_) {
    reason: Ending = if worker.has_cause_to_stop() { :stopped } else { :interrupted }
    worker.stop_line()
    reason
  }

  outcome = Outcome {
    ending,
    faults: worker.faults,
    places: worker.ledger.places,
    switched: known_switches(worker.readings, worker.faults),
    made_up: start.made_up,
  }

  Run { outcome, ledger: worker.ledger, readings: worker.readings }
}

fn Worker.new(plan: Plan, start: Start, patience: Duration) -> Worker {
  proved require start.switched.size == plan.settings.size

  readings = List.filled(plan.layout.machines.size, Reading {})
  watchdog = Watchdog.new(plan.layout, start)
  Worker { plan, start, patience, ledger: start.ledger, readings, watchdog }
}

fn Worker.change_over(edit self) -> Ending {
  proved require every reading in @readings { reading.prepared is none }
  claim if succeeds { not @has_line_fault() }

  claim if succeeds and result is :changed_over {
    has_finished_new_item(@ledger.places, earlier_items(@start))
  }

  // No machine is told to switch, or to go on with new items, until every machine has confirmed
  // its staged settings.
  claim before Controls.send(_, command) {
    if command is :switch | :resume {
      every machine, settings in old @plan.settings { has_reported_ready(machine, settings) }
    }
  }

  // A changeover that's called off has left the line on the old product.
  claim if succeeds and result is :called_off {
    (every controls.send(_, command) returned _ { command is :stage(_) | :discard })
      and controls.send_to_infeed never called
  }

  @stage_settings()
  if not @wait_for_confirmations() {
    if @start.is_resumed { fail Halt {} }
    @discard_everywhere()
    return :called_off
  }

  @follow_boundary()
  @wait_for_new_item()
  @wait_for_movement()
  :changed_over
}

// A machine that went silent may not have switched.
fn known_switches(readings: [Reading], faults: [Fault]) -> List<Bool> {
  claim result.size == readings.size

  List.filled_by(readings.size, machine => {
    readings[machine].is_switched and not is_silent(faults, :machine(machine))
  })
}
