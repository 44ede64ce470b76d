// A simulated line that knows what really becomes of each item, and fails the test as soon as the
// worker breaks a rule.
import /src/controls { Command, InfeedCommand, Reading }
import /src/defects { Defect }
import /src/faults { Source }
import /src/layout { Item }
import /src/ledger { Place }
import /src/plant { Plant }
import /src/recipe { Plan }
import /src/simulation { Floor }
import /src/start { Start }

// The item was caught in a jam at the machine, or made there with the wrong settings.
pub data Spoilage { item: Item, machine: Size }

pub shared type Audit {
  plan: Plan,
  pub start: Start,
  pub plant: Plant,
  pub places: List<Place>,
  pub spoiled: List<Spoilage> = [],
  pub is_infeed_stopped: Bool = false,
  confirmed: Set<Size>,
  switched: Set<Size>,
  pub stopped_while_running: Set<Size> = Set(),  // and not while paused

  // How many times the whole line has been read since each machine seized up.
  pub seized_readings: Map<Size, Int> = Map(),
  read_this_time: Set<Source> = Set(),

  // The last item that each machine has handled, and the last that it has reported.
  last_handled: Map<Size, Size> = Map(),
  last_reported: Map<Size, Size> = Map(),

  // How many cycles in a row each machine has missed, while the counters could have shown that.
  pub missed_cycles: Map<Size, Int> = Map(),

  // Whether a machine had an alarm, had seized up or was silent at the close of the run, which is
  // the first discard, or when the first of the run's own new items is finished. It's none until
  // then.
  pub was_faulty_at_close: Bool? = none,
}

pub fn Audit.new(plan: Plan, defects: [Defect] = []) -> Audit {
  Audit.at(Start.fresh(plan), plan, defects)
}

pub fn Audit.at(start: Start, plan: Plan, defects: [Defect] = []) -> Audit {
  var switched = Set<Size>()
  for machine, is_switched in start.switched {
    if is_switched { switched.add(machine) }
  }

  plant = Plant.at(start, plan, defects)
  Audit { plan, start, plant, places: start.ledger.places, confirmed: switched, switched }
}

// A helper can't reach the fields of its caller's Floor, so it's given this copy.
pub fn Audit.snapshot(self) -> Audit { copy self }

fn Audit.is_new(self, item: Item) -> Bool { item > @start.old_items }

fn Audit.close(edit self) {
  if @was_faulty_at_close is not none { return }
  @was_faulty_at_close =
    @plant.units.any(unit => unit.alarm is not none or unit.is_seized or unit.is_silent)
}

fn Audit.note_reading(edit self, source: Source) {
  @read_this_time.add(source)
  if @read_this_time.size <= @plant.units.size { return }

  @read_this_time = Set()
  for machine, unit in @plant.units {
    if unit.is_seized { @seized_readings.increment(machine) }
  }
}

// Its counter can be read, and trusted.
fn Audit.is_reporting(self, machine: Size) -> Bool {
  unit = @plant.units[machine]
  not unit.is_silent and unit.alarm is not some(:restarted)
}

fn has_handled(places: [Place], item: Size, machine: Size) -> Bool {
  place = places.get(item - 1) else return false
  match place {
    :on_line(at) | :set_aside(at) | :removed(at) => at > machine
    :rejected(at) => at >= machine
    :finished => true
  }
}

// The item is in the count of this machine or a later one, which can be read or has been.
fn Audit.is_seen_through(self, item: Size, first: Size) -> Bool {
  for machine in first..@plant.units.size {
    last = if @is_reporting(machine) {
      @last_handled.get(machine)
    } else {
      @last_reported.get(machine)
    }

    if item <= (last else 0) and has_handled(@places, item, machine) { return true }
  }

  has_handled(@start.ledger.places, item, first)
}

// The counters show that the item has reached the machine, and that there's room for it ahead.
fn Audit.is_seen_to_be_free(self, item: Item, machine: Size) -> Bool {
  if machine > 0 and not @is_seen_through(item, machine - 1) { return false }
  next = @plan.layout.machines.get(machine + 1) else return true

  var may_be_ahead = 0
  for earlier in 1..item {
    place = @places[earlier - 1]
    has_gone_on = has_handled(@places, earlier, machine)
      and place != :rejected(machine)
      and place != :removed(machine + 1)
    if has_gone_on and not @is_seen_through(earlier, machine + 1) { may_be_ahead += 1 }
  }

  may_be_ahead < next.conveyor
}

pub Audit is Floor {
  fn feed(edit self) {
    @plant.feed()
    if @plant.admitted == @places.size { return }
    @places.push(:on_line(0))

    // No new item is admitted until every machine has confirmed its staged settings.
    if @is_new(@places.size) {
      expect @confirmed.size == @plant.units.size and @switched.has(0)
    }
  }

  fn cycle(edit self, machine: Size, elapsed: Duration) {
    earlier = copy @plant.units[machine]
    @plant.cycle(machine, elapsed)
    unit = copy @plant.units[machine]
    item = earlier.conveyor.first() else return
    if unit.is_seized and unit.alarm is not none {
      @spoiled.push_unique(Spoilage { item, machine })
    }

    if unit.is_seized and unit.motion is :running {
      missed = @missed_cycles.get(machine) else 0
      @missed_cycles[machine] = if @is_seen_to_be_free(item, machine) { missed + 1 } else { 0 }
    }

    if unit.conveyor.first() == item { return }
    @last_handled[machine] = item

    // Nothing comes back that has left the line, and no new item moves before the confirmations.
    expect @places[item - 1] == :on_line(machine)
    if @is_new(item) { expect @confirmed.size == @plant.units.size }

    @places[item - 1] = if unit.counters.rejects.has(unit.counters.handled) {
      :rejected(machine)
    } else if machine + 1 == @plant.units.size {
      :finished
    } else {
      :on_line(machine + 1)
    }

    is_from_this_run = item > @start.ledger.places.size
    if @is_new(item) and is_from_this_run and @places[item - 1] is :finished { @close() }

    // No new item is sent to a machine that hasn't switched.
    if @is_new(item) and @places[item - 1] is :on_line(next) { expect @switched.has(next) }

    // Each item is made with its own product's settings, unless the machine has lost them.
    if @is_new(item) and unit.alarm is some(:restarted) {
      @spoiled.push_unique(Spoilage { item, machine })
    } else if @is_new(item) {
      expect earlier.stage == :switched(@plan.settings[machine])
    } else {
      expect earlier.stage is not :switched(_)
    }
  }

  fn obey(edit self, machine: Size, command: Command) -> Bool {
    // A machine switches only after every old item upstream has passed through it or been rejected.
    if command is :switch {
      expect @places.size >= @start.old_items
      for place in @places[..@start.old_items] {
        if place is :on_line(at) { expect at > machine }
      }
    }

    if command is :stage(settings) { expect settings == @plan.settings[machine] }
    if @start.switched[machine] { expect command is :resume | :stop }

    if command is :discard { @close() }
    if command is :stop and @plant.units[machine].motion is :running {
      @stopped_while_running.add(machine)
    }

    has_obeyed = @plant.obey(machine, command)
    if has_obeyed and command is :switch { @switched.add(machine) }
    has_obeyed
  }

  fn obey_at_infeed(edit self, command: InfeedCommand) -> Bool {
    if command is :stop { @is_infeed_stopped = true }
    @plant.obey_at_infeed(command)
  }

  fn read(edit self, machine: Size, known: Size) -> Reading {
    reading = @plant.read(machine, known)
    if reading.prepared == @plan.settings[machine] { @confirmed.add(machine) }
    if @is_reporting(machine) { @last_reported[machine] = @last_handled.get(machine) else 0 }
    @note_reading(:machine(machine))
    reading
  }

  fn read_infeed(edit self) -> Size {
    @note_reading(:infeed)
    @plant.read_infeed()
  }

  fn is_silent(self, machine: Size) -> Bool { @plant.is_silent(machine) }
}
