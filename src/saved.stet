// The file that a stop is saved in. It has a line of JSON, and then a line with its checksum.
import crc
import file_changes { Snapshot }
import io
import json { Json }
import ./faults { Fault }
import ./layout { Layout, Name }
import ./ledger { Place }
import ./outcome { Ending, Outcome, Stop }
import ./recipe { Plan, Settings }
import ./start { Start }

// A stop, and the plan that its run followed.
data Saved { line: Layout, product: Name, settings: List<Settings>, stop: SavedStop }

Saved is Json { is_saved = true }

// A stop as the file spells it. That has a flag for its ending, which only this module sees.
data SavedStop {
  places: List<Place>,
  switched: List<Bool>,
  made_up: Size = 0,
  faults: List<Fault> = [],
  is_interrupted: Bool = false,
}

fn SavedStop.new(take stop: Stop) -> SavedStop {
  Outcome { ending, faults, places, switched, made_up } = take stop
  SavedStop { places, switched, made_up, faults, is_interrupted: ending is :interrupted }
}

fn SavedStop.into_stop(take self) -> Stop {
  SavedStop { places, switched, made_up, faults, is_interrupted } = take self
  ending: Ending = if is_interrupted { :interrupted } else { :stopped }
  Outcome { ending, faults, places, switched, made_up }
}

// Why a saved stop can't be resumed or shown.
pub type Refusal = missing | damaged | other_plan | unreadable(io.Error) | unremovable(io.Error)

pub Refusal is Shown {
  fn text(self) -> LogLine {
    match self {
      :missing => "there's no such file"
      :damaged => "it's damaged"
      :other_plan => "it was saved with another line file or recipe"
      :unreadable(error) => "it can't be read: {error}"
      :unremovable(error) => "it can't be removed: {error}"
    }
  }
}

fn checksum(body: [u8]) -> Text { "{crc.crc64(0, body)}\n" }

fn encode(plan: Plan, stop: Stop) -> Text {
  saved = Saved {
    line: plan.layout,
    product: plan.product,
    settings: plan.settings,
    stop: SavedStop.new(stop),
  }

  body = json.encode(saved)
  "{body}\n{checksum(body)}"
}

// Also returns how a run would start from it, since a stop that allows none is damaged.
fn decode(contents: [u8], plan: Plan) -> (Stop, Start) {
  (body, rest) = contents.cut('\n')
  if rest != checksum(body).bytes { fail Refusal.damaged }
  saved = json.decode_saved<Saved>(body) catch _ { fail Refusal.damaged }
  if saved.line != plan.layout or saved.product != plan.product or saved.settings != plan.settings {
    fail Refusal.other_plan
  }

  stop = saved.stop.into_stop()
  start = Start.after(stop, plan) else fail Refusal.damaged
  (stop, start)
}

// A stop is shown and resumed from its file just as it was saved.
pub proof fn reads_back(plan: Plan, stop: Stop) {
  claim if Start.after(stop, plan) is some(start) {
    decode(encode(plan, stop), plan) == (stop, start)
  }
}

data OnlyTrying {}

// Fails if `write` would fail for the file's name or folder. It begins a save and then gives it up,
// which leaves nothing behind.
pub fn try_out(file: Path) {
  if io.exists(file) { fail io.error(file, :exists) }
  io.save_with(file, _ => fail OnlyTrying {}) catch OnlyTrying(_) {}
}

// Fails if the file exists, since that may be another run's stop.
pub fn write(file: Path, plan: Plan, stop: Stop) { io.save_new(file, encode(plan, stop)) }

// A saved stop that has been read.
pub type Loaded {
  pub readonly stop: Stop,
  pub readonly start: Start,  // how a run would go on from it
  file: Path,
  snapshot: Snapshot,
}

// Leaves the file as it is.
pub fn read(take file: Path, plan: Plan) -> Loaded {
  snapshot = file_changes.snapshot(file) catch e { fail Refusal.unreadable(e) }
  (stop, start) = decode(snapshot.bytes else fail Refusal.missing, plan)
  Loaded { stop, start, file, snapshot }
}

// Removes the file that was read. If several runs try that at once, only one succeeds.
pub fn Loaded.use_up(self) {
  claim if succeeds { Snapshot.remove_if_unchanged returned _ }

  @snapshot.remove_if_unchanged(@file) catch e {
    // If only the sync failed, the file has gone, though the run is refused.
    if e.reason is :other and @snapshot.bytes is some(contents) {
      io.save_new(@file, contents) catch _ {}
    }

    fail Refusal.unremovable(e)
  }
}
