// Works out where each item is from the machines' counters and reject reports. Machines don't know
// which item they hold, but items never overtake, so a machine's nth item is the nth that reached
// it.
part proofs/ledger

import ./layout { Item }

// Each number is a machine's position in the line.
pub type Place =
  | on_line(Size)  // in that machine, or on the conveyor that leads to it
  | finished
  | rejected(Size)
  | set_aside(Size)  // last known to be on the line at that machine
  | removed(Size)    // set aside there at an earlier stop, and off the line for good

pub data Counters {
  handled: Size = 0,         // how many items the machine has passed on or rejected
  rejects: List<Size> = [],  // what `handled` came to with each reject
}

pub data Station {
  handled: Size = 0,  // how much of the machine's counter has been matched to items
  cleared: Size = 0,  // the machine has nothing more to do with this many of the first items
}

pub type Ledger {
  pub readonly places: List<Place>,  // for each item that's been admitted, in order
  pub readonly stations: List<Station>,
}
  claim every machine, station in @stations {
    station.cleared <= @places.size
      and every at in 0..station.cleared { is_past(@places[at], machine) }
  }

  // A machine is credited with exactly as many items as its counter has shown.
  claim every machine, station in @stations {
    station.handled == @places.count(place => was_handled_by(place, machine))
  }

  // It has handled none of the items that it hasn't cleared, so no item overtakes another.
  claim every machine, station in @stations {
    every at in station.cleared..@places.size { not was_handled_by(@places[at], machine) }
  }

  // So its counter is the turn of the last item that it has cleared.
  claim every machine, station in @stations {
    station.handled == turn_of(@places, station.cleared - 1, machine)
  }

  claim @stations.size >= 1 and every place in @places { is_within(place, @stations.size) }

pub data Tally { admitted: Size, finished: Size, rejected: Size, set_aside: Size, on_line: Size }

// The item has passed through the machine, or been rejected or removed.
pub spec fn is_past(place: Place, machine: Int) -> Bool {
  match place {
    :on_line(at) | :set_aside(at) => at > machine
    :finished | :rejected(_) | :removed(_) => true
  }
}

pub spec fn was_handled_by(place: Place, machine: Int) -> Bool {
  match place {
    :on_line(at) | :set_aside(at) | :removed(at) => at > machine
    :rejected(at) => at >= machine
    :finished => true
  }
}

// The item hasn't been rejected or removed before it could pass through the machine.
pub spec fn is_bound_for(place: Place, machine: Int) -> Bool {
  match place {
    :rejected(at) => at >= machine
    :removed(at) => at > machine
    :on_line(_) | :set_aside(_) | :finished => true
  }
}

pub spec fn is_within(place: Place, machines: Int) -> Bool {
  match place {
    :on_line(at) | :rejected(at) | :set_aside(at) | :removed(at) => at < machines
    :finished => true
  }
}

spec fn place_after(machine: Size, machines: Int) -> Place {
  if machine + 1 < machines { :on_line(machine + 1) } else { :finished }
}

// What the machine's counter comes to with the item at this index.
pub spec fn turn_of(places: [Place], at: Int, machine: Int) -> Int {
  places[..(at + 1).clamp(0, places.size)].count(place => is_bound_for(place, machine))
}

// The machine has handled the item that had this turn there, and has rejected it or passed it on.
pub spec data Verdict { machine: Int, turn: Int, is_rejected: Bool }

pub spec fn verdict_on(places: [Place], at: Int, machine: Int) -> Verdict {
  is_rejected = places.get(at) is some(:rejected(by)) and by == machine
  Verdict { machine, turn: turn_of(places, at, machine), is_rejected }
}

// The place of some item in the ledger is only right if the verdict is.
pub spec fn Ledger.rests_on(self, verdict: Verdict) -> Bool {
  opaque
  0 <= verdict.machine < @stations.size and any at in 0..@places.size {
    was_handled_by(@places[at], verdict.machine)
      and verdict == verdict_on(@places, at, verdict.machine)
  }
}

// The counters give this verdict. They may leave out the rejects among the first `known` items.
pub spec fn Counters.shows(self, known: Int, verdict: Verdict) -> Bool {
  known < verdict.turn <= @handled
    and verdict.is_rejected == any turn in @rejects { turn == verdict.turn }
}

// A machine whose counter stands at `counter` hasn't handled any item that the ledger shows at it.
pub spec fn Ledger.has_caught_up(self, machine: Size, counter: Size) -> Bool {
  opaque
  every at, place in @places {
    if place == :on_line(machine) { turn_of(@places, at, machine) > counter }
  }
}

// For the first machines, the later ledger has caught up with any counter that this one has.
pub spec fn Ledger.stays_caught_up(self, later: Ledger, machines: Size) -> Bool {
  every machine in 0..machines {
    every counter: Size {
      if @has_caught_up(machine, counter) { later.has_caught_up(machine, counter) }
    }
  }
}

// The items that a stop set aside have been removed, and every other is where it was left.
pub spec fn is_left_by(places: [Place], left: [Place]) -> Bool {
  places.size == left.size and every at, place in left {
    places[at] == if place is :set_aside(machine) { :removed(machine) } else { place }
  }
}

// Each item that's removed in either list is removed at the same machine in the other.
pub spec fn has_same_removals(a: [Place], b: [Place]) -> Bool {
  (every at, place in a {
    if place is :removed(_) { b.get(at) == place }
  })
    and (every at, place in b {
      if place is :removed(_) { a.get(at) == place }
    })
}

pub fn Ledger.new(machines: Size) -> Ledger {
  require machines >= 1
  claim every verdict: Verdict { not result.rests_on(verdict) }

  Ledger { places: [], stations: List.filled(machines, Station {}) }
}

// Takes up the count from the places that a stop left the items in, once those that were set aside
// have been removed. Returns none if no line of this length could have its items there.
pub fn Ledger.resume(machines: Size, left: [Place]) -> Ledger? {
  require machines >= 1
  claim if result is some(ledger) {
    ledger.stations.size == machines and is_left_by(ledger.places, left)
  }

  // Whatever a ledger has shown can be resumed.
  claim every stopped: Ledger {
    if stopped.places == left and stopped.stations.size == machines { result is not none }
  }

  places = left.map(place => if place is :set_aside(at) { Place.removed(at) } else { place })
  if places.any(place => place.machine() is some(at) and at >= machines) { return none }

  var stations = List<Station>()
  for machine in 0..machines {
    invariant every done, station in stations {
      station.handled == turn_of(places, station.cleared - 1, done)
    }

    cleared = places.find_where(place => place is :on_line(at) and at <= machine) else places.size
    has_overtaken = places[cleared..].any(place => place.is_done_at(machine))
    prove every stopped: Ledger {
      if stopped.places == left and stopped.stations.size == machines { not has_overtaken }
    } by {
      prove stopped.stations[machine].cleared <= cleared
    }

    if has_overtaken { return none }
    stations.push(Station {
      handled: places[..cleared].count(place => place.is_done_at(machine)),
      cleared,
    })
  }

  Ledger { places, stations }
}

fn Place.machine(self) -> Size? {
  match self {
    :on_line(at) | :rejected(at) | :set_aside(at) | :removed(at) => at
    :finished => none
  }
}

fn Place.is_done_at(self, machine: Size) -> Bool {
  at = @machine() else return true
  at > machine or self == :rejected(machine)
}

// Takes in the infeed's counter.
pub fn Ledger.admit(edit self, admitted: Size) {
  claim @places.size == max(admitted, (old @places).size)
  claim every verdict: Verdict {
    if @rests_on(verdict) { (old self).rests_on(verdict) }
  }

  @places.grow_to(admitted, :on_line(0))
}

// Takes in a machine's counters. Machines are read at slightly different times, so one may count
// items that aren't known to have reached it yet. Those are left for a later reading.
pub fn Ledger.record(edit self, machine: Size, counters: Counters) {
  require machine < @stations.size
  claim @places.size == (old @places).size
  claim @stations[machine].handled <= max(counters.handled, (old @stations)[machine].handled)
  claim @stations.size == (old @stations).size
  claim every other, station in @stations { other == machine or station == (old @stations)[other] }

  // An item only moves on from this machine, once the counter has come to its turn. It's rejected
  // exactly when there's a reject report for that turn.
  claim every at, place in @places {
    place == (old @places)[at] or (old self).is_counted(at, machine, counters, place)
  }

  // No item that the counter covers is left behind.
  claim if not @places.has(:set_aside(machine)) { @has_caught_up(machine, counters.handled) } by {
    none_is_left_behind(self, machine, counters.handled)
  }

  claim (old self).stays_caught_up(self, machine) by { upstream_is_kept(old self, self, machine) }

  // So the only new verdicts are those that these counters give.
  claim every verdict: Verdict {
    if @rests_on(verdict) and not (old self).rests_on(verdict) {
      verdict.machine == machine and counters.shows((old @stations)[machine].handled, verdict)
    }
  } by {
    only_shown_verdicts_are_added(old self, self, machine, counters)
  }

  spec earlier = self
  onward: Place = if machine + 1 < @stations.size { :on_line(machine + 1) } else { :finished }
  edit station = @stations[machine]
  while station.cleared < @places.size {
    invariant earlier.stations[machine].cleared <= station.cleared <= @places.size
    invariant every at in station.cleared..@places.size { @places[at] == earlier.places[at] }
    invariant station.handled
      == earlier.places[..station.cleared].count(place => is_bound_for(place, machine))
    invariant every at, place in @places {
      place == earlier.places[at] or earlier.is_counted(at, machine, counters, place)
    }

    match @places[station.cleared] {
      :on_line(at) if at == machine and station.handled < counters.handled => {
        station.handled += 1
        is_rejected = counters.rejects.has(station.handled)
        @places[station.cleared] = if is_rejected { :rejected(machine) } else { onward }
      }
      :on_line(at) | :set_aside(at) => if at <= machine { return }
      :finished | :rejected(_) | :removed(_) => {}
    }

    station.cleared += 1
  }
}

// The counters show that the machine has handled the item, and that it's now at this place.
spec fn Ledger.is_counted(self, at: Int, machine: Size, counters: Counters, place: Place) -> Bool {
  turn = turn_of(@places, at, machine)
  onward = place_after(machine, @stations.size)
  @places.get(at) == :on_line(machine)
    and machine < @stations.size
    and @stations[machine].handled < turn <= counters.handled
    and place == if counters.rejects.has(turn) { :rejected(machine) } else { onward }
}

// Says whether the first `items` items have all passed through the machine or left the line.
pub fn Ledger.has_cleared(self, machine: Size, items: Size) -> Bool {
  require machine < @stations.size
  claim if result {
    items <= @places.size and every at in 0..items { is_past(@places[at], machine) }
  }

  @stations[machine].cleared >= items
}

// Says whether any item after the first `items` has been finished.
pub fn Ledger.has_finished_after(self, items: Size) -> Bool {
  items < @places.size and @places[items..].has(:finished)
}

// Counts the items that are in the machine, or on the conveyor that leads to it.
pub fn Ledger.waiting_at(self, machine: Size) -> Size {
  var count: Size = 0
  for place in @places[@stations[machine].cleared..] {
    :on_line(at) = place else continue
    if at < machine { break }  // No item overtakes, so the rest are upstream too.
    count += 1
  }

  count
}

// Sets aside every item that was sent to the machine and that it hasn't accounted for.
pub fn Ledger.set_aside(edit self, machine: Size) {
  claim @places.size == (old @places).size
  claim every at, place in old @places {
    @places[at] == if place == :on_line(machine) { :set_aside(machine) } else { place }
  }

  claim every verdict: Verdict {
    if @rests_on(verdict) { (old self).rests_on(verdict) }
  }

  claim (old self).stays_caught_up(self, @stations.size) by {
    upstream_is_kept(old self, self, @stations.size)
  }

  for edit place in @places {
    if place == :on_line(machine) { place = :set_aside(machine) }
  }
}

pub fn tally_of(places: [Place]) -> Tally {
  claim result.admitted == result.finished + result.rejected + result.set_aside + result.on_line
  claim result.admitted == places.size

  Tally {
    admitted: places.size,
    finished: places.count(place => place is :finished),
    rejected: places.count(place => place is :rejected(_)),
    set_aside: places.count(place => place is :set_aside(_) | :removed(_)),
    on_line: places.count(place => place is :on_line(_)),
  }
}

// The finished items are those that the last machine has counted and not rejected.
pub proof fn finished_items_were_counted(ledger: Ledger) {
  spec last = ledger.stations.size - 1
  claim tally_of(ledger.places).finished + ledger.places.count(place => place == :rejected(last))
    == ledger.stations[last].handled
}

pub fn items_at(places: [Place], wanted: Place) -> List<Item> {
  claim every item in result { places.get(item - 1) == wanted }
  claim every at, place in places {
    if place == wanted { result.has(at + 1) }
  }

  var items = List<Item>()
  for at, place in places {
    if place == wanted { items.push(at + 1) }
  }

  items
}
