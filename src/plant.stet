// The simulated line. Like real ones, its machines can't tell an old item from a new one. They do
// as they're told, and work on whatever comes next with the settings that they have.
import ./controls { Alarm, Command, InfeedCommand, Reading }
import ./defects { Defect, Kind }
import ./layout { Item, Layout }
import ./ledger { Counters }
import ./recipe { Plan, Settings }
import ./start { Start }

pub type Motion = running | paused | stopped

// How far a machine has got with the new settings.
pub type Stage =
  | unstaged
  | preparing(Settings, time_left: Duration)
  | prepared(Settings)
  | switched(Settings)
  | discarded

pub data Unit {
  conveyor: Deque<Item> = Deque(),  // the first is the one that it's working on
  counters: Counters = Counters {},
  stage: Stage = :unstaged,
  motion: Motion = :running,
  defects: List<Defect> = [],
  alarm: Alarm? = none,
  is_seized: Bool = false,
  is_silent: Bool = false,
}

type Infeed = old_only | open | stopped

pub type Plant {
  pub readonly layout: Layout,
  pub readonly units: List<Unit>,
  pub readonly admitted: Size = 0,
  old_items: Size,
  infeed: Infeed = :old_only,
}

pub fn Plant.new(take layout: Layout, defects: [Defect] = []) -> Plant {
  var units = List.filled(layout.machines.size, Unit {})
  for defect in defects { units[defect.machine].defects.push(defect) }
  Plant { old_items: layout.old_items, layout, units }
}

// The line as a run finds it. A machine that's set for the new product is paused, as it is after a
// switch, and the others have nothing staged.
pub fn Plant.at(start: Start, plan: Plan, defects: [Defect] = []) -> Plant {
  var plant = Plant.new(plan.layout, defects)
  for machine, edit unit in plant.units {
    unit.counters.handled = start.ledger.stations[machine].handled
    if start.switched[machine] {
      unit.stage = :switched(plan.settings[machine])
      unit.motion = :paused
    }
  }

  plant.old_items = start.old_items
  plant.admitted = start.ledger.places.size
  for at, place in start.ledger.places {
    if place is :on_line(machine) { plant.units[machine].conveyor.push_back(at + 1) }
  }

  plant
}

// Runs one cycle of the infeed.
pub fn Plant.feed(edit self) {
  may_admit = match @infeed {
    :old_only => @admitted < @old_items
    :open => true
    :stopped => false
  }

  if may_admit and @has_room(0) {
    @admitted += 1
    @units[0].conveyor.push_back(@admitted)
  }
}

// Runs one cycle of a machine. On a busy computer, more than its rated time may have elapsed.
pub fn Plant.cycle(edit self, machine: Size, elapsed: Duration) {
  @units[machine].prepare(elapsed)
  if @units[machine].motion is not :running or not @has_room(machine + 1) { return }

  edit unit = @units[machine]
  item = unit.conveyor.first() else return
  unit.strike(item)
  if unit.is_seized { return }

  _ = unit.conveyor.pop_front()
  unit.counters.handled += 1
  if @layout.machines[machine].rejects.has(item) {
    unit.counters.rejects.push(unit.counters.handled)
  } else if machine + 1 < @units.size {
    @units[machine + 1].conveyor.push_back(item)
  }
}

// There's always room after the last machine.
fn Plant.has_room(self, machine: Size) -> Bool {
  machine == @units.size or @units[machine].conveyor.size < @layout.machines[machine].conveyor
}

fn Unit.has(self, kind: Kind) -> Bool { @defects.any(defect => defect.kind == kind) }

// Sets off the defects that are due at this item. Each strikes only once.
fn Unit.strike(edit self, item: Item) {
  while @defects.find_where(defect => defect.item is some(due) and due <= item) is some(at) {
    match @defects.remove(at).kind {
      :jam => {
        @is_seized = true
        @alarm = @alarm else :jammed
      }
      :stall => @is_seized = true
      :silence => @is_silent = true
      :restart => {
        @counters = Counters {}
        @stage = :unstaged
        @alarm = :restarted
      }
      :refuse | :hang | :garble | :stick => panic("only a defect that strikes has an item")
    }
  }
}

fn Unit.prepare(edit self, elapsed: Duration) {
  :preparing(settings, time_left) = @stage else return
  if time_left > elapsed {
    @stage = :preparing(settings, time_left - elapsed)
  } else if not @has(:hang) {
    @stage = :prepared(if @has(:garble) { garbled(settings) } else { settings })
  }
}

fn garbled(settings: Settings) -> Settings {
  if settings.is_empty() { Map.of_pairs([("noise", 0)]) } else { Map() }
}

// Returns false if the machine refuses.
pub fn Plant.obey(edit self, machine: Size, command: Command) -> Bool {
  edit unit = @units[machine]
  if unit.motion is :stopped { return command is :stop }

  match (command, unit.stage) {
    (:stage(_), :discarded) => return false
    (:stage(_), _) if unit.has(:refuse) => return false
    (:switch, _) if unit.has(:stick) => return false
    (:stage(settings), :unstaged) => {
      unit.stage = :preparing(settings, @layout.machines[machine].prepare_ms)
    }
    (:stage(_), _) | (:switch, :switched(_)) => {}  // This is a repeat.
    (:switch, :prepared(settings)) => {
      unit.stage = :switched(settings)
      unit.motion = :paused
    }
    (:switch, _) | (:discard, :switched(_)) => return false
    (:discard, _) => unit.stage = :discarded
    (:resume, _) => unit.motion = :running
    (:stop, _) => unit.motion = :stopped
  }

  true
}

// Returns false if the infeed refuses.
pub fn Plant.obey_at_infeed(edit self, command: InfeedCommand) -> Bool {
  if @infeed is :stopped { return command is :stop }
  @infeed = match command {
    :admit_new => :open
    :stop => :stopped
  }

  true
}

// Leaves out the reject reports for the machine's first `known` items.
pub fn Plant.read(self, machine: Size, known: Size) -> Reading {
  unit = @units[machine]
  first_unknown = unit.counters.rejects.partition_point(count => count <= known)
  Reading {
    counters: Counters { ..unit.counters, rejects: unit.counters.rejects[first_unknown..] },
    prepared: if unit.stage is :prepared(settings) | :switched(settings) { settings } else { none },
    is_switched: unit.stage is :switched(_),
    alarm: unit.alarm,
  }
}

pub fn Plant.read_infeed(self) -> Size { @admitted }

pub fn Plant.is_silent(self, machine: Size) -> Bool { @units[machine].is_silent }
