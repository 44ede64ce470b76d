// Works out where each item is from the machines' counters and reject reports. Machines don't know
// which item they hold, but items never overtake, so a machine's nth item is the nth that reached
// it.
import ./layout { Item }

// Each number is a machine's position in the line.
pub type Place =
  | on_line(Size)  // in that machine, or on the conveyor that leads to it
  | finished
  | rejected(Size)
  | set_aside(Size)  // last known to be on the line at that machine

pub data Counters {
  handled: Size = 0,         // how many items the machine has passed on or rejected
  rejects: List<Size> = [],  // what `handled` came to with each reject
}

pub data Station {
  handled: Size = 0,  // how much of the machine's counter has been matched to items
  cleared: Size = 0,  // the machine has nothing more to do with this many of the first items
}

pub type Ledger {
  pub readonly places: List<Place>,  // for each item that's been admitted, in order
  pub readonly stations: List<Station>,
}
  claim every machine, station in @stations {
    station.cleared <= @places.size
      and every at in 0..station.cleared { is_past(@places[at], machine) }
  }

  // A machine is credited with exactly as many items as its counter has shown.
  claim every machine, station in @stations {
    station.handled == @places.count(place => was_handled_by(place, machine))
  }

pub data Tally { admitted: Size, finished: Size, rejected: Size, set_aside: Size, on_line: Size }

// The item has passed through the machine or been rejected.
pub spec fn is_past(place: Place, machine: Int) -> Bool {
  match place {
    :on_line(at) | :set_aside(at) => at > machine
    :finished | :rejected(_) => true
  }
}

pub spec fn was_handled_by(place: Place, machine: Int) -> Bool {
  match place {
    :on_line(at) | :set_aside(at) => at > machine
    :rejected(at) => at >= machine
    :finished => true
  }
}

pub fn Ledger.new(machines: Size) -> Ledger {
  Ledger { places: [], stations: List.filled(machines, Station {}) }
}

// Takes in the infeed's counter.
pub fn Ledger.admit(edit self, admitted: Size) {
  claim @places.size == max(admitted, (old @places).size)

  @places.grow_to(admitted, :on_line(0))
}

// Takes in a machine's counters. Machines are read at slightly different times, so one may count
// items that aren't known to have reached it yet. Those are left for a later reading.
pub fn Ledger.record(edit self, machine: Size, counters: Counters) {
  require machine < @stations.size
  claim @places.size == (old @places).size
  claim @stations[machine].handled <= max(counters.handled, (old @stations)[machine].handled)

  onward: Place = if machine + 1 < @stations.size { :on_line(machine + 1) } else { :finished }
  edit station = @stations[machine]
  while station.cleared < @places.size {
    match @places[station.cleared] {
      :on_line(at) if at == machine and station.handled < counters.handled => {
        station.handled += 1
        is_rejected = counters.rejects.has(station.handled)
        @places[station.cleared] = if is_rejected { :rejected(machine) } else { onward }
      }
      :on_line(at) | :set_aside(at) => if at <= machine { return }
      :finished | :rejected(_) => {}
    }

    station.cleared += 1
  }
}

// Says whether the first `items` items have all passed through the machine or been rejected.
pub fn Ledger.has_cleared(self, machine: Size, items: Size) -> Bool {
  require machine < @stations.size
  claim if result {
    items <= @places.size and every at in 0..items { is_past(@places[at], machine) }
  }

  @stations[machine].cleared >= items
}

// Counts the first items, up to the oldest that's still on the line.
pub fn Ledger.gone(self) -> Size { @stations.last()?.cleared else @places.size }

// Sets aside every item that was sent to the machine and that it hasn't accounted for.
pub fn Ledger.set_aside(edit self, machine: Size) {
  claim @places.size == (old @places).size
  claim every at, place in old @places {
    @places[at] == if place == :on_line(machine) { :set_aside(machine) } else { place }
  }

  for edit place in @places {
    if place == :on_line(machine) { place = :set_aside(machine) }
  }
}

pub fn Ledger.tally(self) -> Tally {
  claim result.admitted == result.finished + result.rejected + result.set_aside + result.on_line
  claim result.admitted == @places.size

  Tally {
    admitted: @places.size,
    finished: @places.count(place => place is :finished),
    rejected: @places.count(place => place is :rejected(_)),
    set_aside: @places.count(place => place is :set_aside(_)),
    on_line: @places.count(place => place is :on_line(_)),
  }
}

pub fn Ledger.items_at(self, wanted: Place) -> List<Item> {
  var items = List<Item>()
  for at, place in @places {
    if place == wanted { items.push(at + 1) }
  }

  items
}
