// Turns a request to stop into a cancel. `sockets.until_signal` alone would end the program at a
// second Ctrl-C, so that signal is read from a queue, and timed here.
import cores
import sockets { SignalQueue, Signals }
import tasks { Notify }
import unix { SignalKind }

// This is longer than it takes to give up on a silent machine and then stop the line.
pub const time_to_stop = 30s

// Returns the result of `work`, unless Ctrl-C, SIGTERM or SIGHUP cancels it. Then `before_quitting`
// gets the result, and the program ends by that signal. A further Ctrl-C cuts neither of them
// short.
pub fn run_or_quit<R: Owned, E>(work: concurrent fn() -> R fails E, before_quitting: fn(R)) -> R {
  sockets.receive_signals(ctrl_c_unless_ignored(), presses => {
    (result, received) = cancel_at_first(presses, work)
    signal = received else return result
    before_quitting(result)
    quit_by(signal)
  })
}

// A script's background job starts with Ctrl-C ignored, but a queue would receive it all the same.
// `Signals.catch` leaves out a signal that's ignored, so this catches it only to find that out.
fn ctrl_c_unless_ignored() -> List<SignalKind> {
  :held(level, heeded) = Signals.catch([:int], mutes: true, ms: 0) else return []
  _ = Signals.release(level, failed: false)
  heeded
}

// Cancels `work` at the first press, SIGTERM or SIGHUP, and also returns the signal to end by. If
// it goes on for `time_to_stop` after that, the program ends at once.
fn cancel_at_first<R: Owned, E>(
  presses: SignalQueue,
  work: concurrent fn() -> R fails E,
) -> (R, SignalKind?) {
  pressed = Notify.new()
  ((was_pressed, result), other) = sockets.until_signal([:term, :hup], time_to_stop, () => {
    tasks.all(
      () => watch_presses(presses, pressed),
      () => {
        result = tasks.cancel_on_wake(pressed, work)
        tasks.cancel_siblings()
        result
      },
    )
  })

  // If several came, SIGTERM outranks Ctrl-C, which outranks SIGHUP, as in `until_signal` itself.
  (result, if was_pressed and other is not some(:term) { :int } else { other })
}

// `cores.each` has no result, so the other core tells of a press by failing with this.
data Pressed {}

// Runs until it's canceled, and says whether there was a press. It waits on a core of its own, as
// a print that nobody reads holds up every task on the first.
fn watch_presses(presses: SignalQueue, pressed: Notify) -> Bool {
  cores.each(2, core => {
    if core == 0 or presses.next() is none { return }
    pressed.wake_all()
    if tasks.sleep(time_to_stop) is :woke { quit_by(:int) }
    fail Pressed {}
  }) catch Pressed(_) {
    return true
  }

  false
}

fn quit_by(signal: SignalKind) -> never {
  Signals.exit_with_signal(signal)
  tasks.quit(signal.exit_code())
}
