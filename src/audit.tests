// A simulated line that knows what really becomes of each item, and fails the test as soon as the
// worker breaks a rule.
import ./controls { Command, InfeedCommand, Reading }
import ./defects { Defect }
import ./layout { Item }
import ./ledger { Place }
import ./plant { Plant, Unit }
import ./recipe { Plan }
import ./simulation { Floor }
import ./start { Start }

// The item was caught in a jam at the machine, or made there with the wrong settings.
pub data Spoilage { item: Item, machine: Size }

pub shared type Audit {
  plan: Plan,
  start: Start,
  pub plant: Plant,
  pub places: List<Place>,
  spoiled: List<Spoilage> = [],
  is_infeed_stopped: Bool = false,
  confirmed: Set<Size>,
  switched: Set<Size>,
  stopped_while_running: Set<Size> = Set(),  // and not while paused

  // How many times each machine has been read since it seized up.
  seized_readings: Map<Size, Int> = Map(),

  // Whether a machine had an alarm, had seized up or was silent at the close of the run, which is
  // the first discard, or when the first of the run's own new items is finished. It's none until
  // then.
  was_faulty_at_close: Bool? = none,
}

pub fn Audit.new(plan: Plan, defects: [Defect] = []) -> Audit {
  Audit.at(Start.fresh(plan), plan, defects)
}

pub fn Audit.at(start: Start, plan: Plan, defects: [Defect] = []) -> Audit {
  var switched = Set<Size>()
  for machine, is_switched in start.switched {
    if is_switched { switched.add(machine) }
  }

  plant = Plant.at(start, plan, defects)
  Audit { plan, start, plant, places: start.ledger.places, confirmed: switched, switched }
}

// What really became of the line.
pub data Findings {
  old_items: Size,
  places: List<Place>,
  spoiled: List<Spoilage>,
  units: List<Unit>,
  is_infeed_stopped: Bool,
  stopped_while_running: Set<Size>,
  seized_readings: Map<Size, Int>,
  was_faulty_at_close: Bool?,
}

pub fn Audit.findings(self) -> Findings {
  Findings {
    old_items: @start.old_items,
    places: @places,
    spoiled: @spoiled,
    units: @plant.units,
    is_infeed_stopped: @is_infeed_stopped,
    stopped_while_running: @stopped_while_running,
    seized_readings: @seized_readings,
    was_faulty_at_close: @was_faulty_at_close,
  }
}

fn Audit.is_new(self, item: Item) -> Bool { item > @start.old_items }

fn Audit.close(edit self) {
  if @was_faulty_at_close is not none { return }
  @was_faulty_at_close =
    @plant.units.any(unit => unit.alarm is not none or unit.is_seized or unit.is_silent)
}

pub Audit is Floor {
  fn feed(edit self) {
    @plant.feed()
    if @plant.admitted == @places.size { return }
    @places.push(:on_line(0))

    // No new item is admitted until every machine has confirmed its staged settings.
    if @is_new(@places.size) {
      expect @confirmed.size == @plant.units.size and @switched.has(0)
    }
  }

  fn cycle(edit self, machine: Size, elapsed: Duration) {
    earlier = copy @plant.units[machine]
    @plant.cycle(machine, elapsed)
    unit = copy @plant.units[machine]
    item = earlier.conveyor.first() else return
    if unit.is_seized and unit.alarm is not none {
      @spoiled.push_unique(Spoilage { item, machine })
    }

    if unit.conveyor.first() == item { return }

    // Nothing comes back that has left the line, and no new item moves before the confirmations.
    expect @places[item - 1] == :on_line(machine)
    if @is_new(item) { expect @confirmed.size == @plant.units.size }

    @places[item - 1] = if unit.counters.rejects.has(unit.counters.handled) {
      :rejected(machine)
    } else if machine + 1 == @plant.units.size {
      :finished
    } else {
      :on_line(machine + 1)
    }

    is_from_this_run = item > @start.ledger.places.size
    if @is_new(item) and is_from_this_run and @places[item - 1] is :finished { @close() }

    // No new item is sent to a machine that hasn't switched.
    if @is_new(item) and @places[item - 1] is :on_line(next) { expect @switched.has(next) }

    // Each item is made with its own product's settings, unless the machine has lost them.
    if @is_new(item) and unit.alarm is some(:restarted) {
      @spoiled.push_unique(Spoilage { item, machine })
    } else if @is_new(item) {
      expect earlier.stage == :switched(@plan.settings[machine])
    } else {
      expect earlier.stage is not :switched(_)
    }
  }

  fn obey(edit self, machine: Size, command: Command) -> Bool {
    // A machine switches only after every old item upstream has passed through it or been rejected.
    if command is :switch {
      expect @places.size >= @start.old_items
      for place in @places[..@start.old_items] {
        if place is :on_line(at) { expect at > machine }
      }
    }

    if command is :stage(settings) { expect settings == @plan.settings[machine] }
    if @start.switched[machine] { expect command is :resume | :stop }

    if command is :discard { @close() }
    if command is :stop and @plant.units[machine].motion is :running {
      @stopped_while_running.add(machine)
    }

    has_obeyed = @plant.obey(machine, command)
    if has_obeyed and command is :switch { @switched.add(machine) }
    has_obeyed
  }

  fn obey_at_infeed(edit self, command: InfeedCommand) -> Bool {
    if command is :stop { @is_infeed_stopped = true }
    @plant.obey_at_infeed(command)
  }

  fn read(edit self, machine: Size, known: Size) -> Reading {
    reading = @plant.read(machine, known)
    if reading.prepared == @plan.settings[machine] { @confirmed.add(machine) }
    if @plant.units[machine].is_seized { @seized_readings.increment(machine) }
    reading
  }

  fn read_infeed(self) -> Size { @plant.read_infeed() }

  fn is_silent(self, machine: Size) -> Bool { @plant.is_silent(machine) }
}
