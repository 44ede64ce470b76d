// Keeps watch on the running line while the worker waits for an answer. That can take three
// seconds, in which any other machine may stall.
import tasks
import ./controls { Alarm, Controls, has_counted }
import ./faults { Source }
import ./ledger { Counters }
import ./watchdog { Count, Watchdog, poll_interval }

// What was seen in that time.
pub data Watch {
  watchdog: Watchdog,    // brought up to date
  alarms: List<Alarm?>,  // for each machine
  admitted: Size,        // the infeed's highest count, or 0 if it gave none
}

// The tasks that watch the machines share one watchdog.
shared port Sightings = Watchdog { add_pause, hear, snapshot }

// The source was read after a pause of its own.
fn note_sighting(source: Source, counters: Counters) {
  Sightings.add_pause([source])
  Sightings.hear([Count { source, counters }])
}

// Also returns a watch, unless the call took less than a pause. A cancel doesn't end it, since the
// call goes on and so does the line.
pub fn during<T: Owned>(watchdog: Watchdog, call: fn() -> T) -> (T, Watch?) {
  tasks.uncanceled(forever, () => tasks.race(call, () => keep_watch(watchdog)))
}

// Runs until it's canceled. Each machine is read at its own pace, so none can hold up another.
fn keep_watch(watchdog: Watchdog) -> Watch? {
  // No alarm or admitted item is dropped, and no item is invented.
  claim every Controls.read(machine, _) returned answer {
    if answer is :ok(reading) and reading.alarm is not none {
      result is some(watch) and watch.alarms.get(machine) is some(some(_))
    }
  }

  claim every Controls.read_infeed returned answer {
    if answer is :ok(count) { result is some(watch) and count <= watch.admitted }
  }

  claim if result is some(watch) { watch.admitted == 0 or has_counted(watch.admitted) }

  if tasks.sleep(poll_interval) is not :woke { return none }

  with Sightings = copy watchdog {
    (admitted, alarms) = tasks.all(
      () => watch_infeed(),
      () => tasks.map_index(
        watchdog.machines(),
        machine => watch_machine(machine, watchdog.known(machine)),
      ),
    )

    Watch { watchdog: Sightings.snapshot(), alarms, admitted }
  }
}

fn watch_infeed() -> Size {
  claim result == 0 or has_counted(result)
  claim every Controls.read_infeed returned answer {
    if answer is :ok(count) { count <= result }
  }

  var admitted: Size = 0
  while tasks.sleep(poll_interval) is :woke {
    :ok(count) = Controls.read_infeed() else continue
    note_sighting(:infeed, Counters { handled: count })
    admitted = max(admitted, count)
  }

  admitted
}

// Ends early if the machine raises an alarm.
fn watch_machine(machine: Size, known: Size) -> Alarm? {
  claim every Controls.read(asked, _) returned answer {
    asked == machine
      and if answer is :ok(reading) and reading.alarm is not none { result is not none }
  }

  while tasks.sleep(poll_interval) is :woke {
    :ok(reading) = Controls.read(machine, known) else continue
    if reading.alarm is not some(:restarted) { note_sighting(:machine(machine), reading.counters) }
    if reading.alarm is not none { return reading.alarm }
  }

  none
}
