// Turns a request to stop into a cancel. `sockets.until_signal` alone would end the program at a
// second Ctrl-C, so that signal is read from a queue, and timed here.
import cores
import sockets { SignalQueue, Signals }
import tasks { Notify }
import unix { SignalKind }

// This is longer than it takes to give up on a silent machine and then stop the line.
pub const time_to_stop = 30s

// While `f` runs, Ctrl-C only goes into the queue. If it's being ignored, as it is in a script's
// background job, the queue stays empty.
pub fn with_presses<R: Owned, E>(f: fn(SignalQueue) -> R fails E) -> R {
  :held(level, heeded) =
    Signals.catch([:int], mutes: true, ms: 0) else return sockets.receive_signals([], f)

  _ = Signals.release(level, failed: false)
  sockets.receive_signals(heeded, f)
}

// Cancels `work` at the first press, SIGTERM or SIGHUP, and returns the strongest of those that
// came. If it goes on for `time_to_stop` after that, the program ends by the signal.
pub fn cancel_at_first<R: Owned, E>(
  presses: SignalQueue,
  work: concurrent fn() -> R fails E,
) -> (R, SignalKind?) {
  pressed = Notify.new()
  ((was_pressed, result), other) = sockets.until_signal([:term, :hup], time_to_stop, () => {
    tasks.all(
      () => watch_presses(presses, pressed),
      () => {
        result = tasks.cancel_on_wake(pressed, work)
        tasks.cancel_siblings()
        result
      },
    )
  })

  (result, if was_pressed and other is not some(:term) { :int } else { other })
}

data Pressed {}

// Runs until it's canceled, and says whether there was a press. It waits on a core of its own, as
// a print that nobody reads holds up every task on the first.
fn watch_presses(presses: SignalQueue, pressed: Notify) -> Bool {
  cores.each(2, core => {
    if core == 0 or presses.next() is none { return }
    pressed.wake_all()
    if tasks.sleep(time_to_stop) is :woke { quit_by(:int) }
    fail Pressed {}
  }) catch Pressed(_) {
    return true
  }

  false
}

pub fn quit_by(signal: SignalKind) -> never {
  Signals.exit_with_signal(signal)
  tasks.quit(signal.exit_code())
}
