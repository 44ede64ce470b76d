// A simulated line that knows what really becomes of each item, and fails the test as soon as the
// worker breaks a rule.
import ./controls { Command, InfeedCommand, Reading }
import ./defects { Defect }
import ./layout { Item }
import ./ledger { Place }
import ./plant { Plant }
import ./recipe { Plan }
import ./simulation { Floor }

pub shared type Audit {
  plan: Plan,
  pub plant: Plant,
  pub places: List<Place> = [],
  pub spoiled: List<Item> = [],  // caught in a jam, or made with the wrong settings
  confirmed: Set<Size> = Set(),
}

pub fn Audit.new(plan: Plan, defects: [Defect] = []) -> Audit {
  Audit { plan, plant: Plant.new(plan.layout, defects) }
}

fn Audit.is_new(self, item: Item) -> Bool { item > @plan.layout.old_items }

pub Audit is Floor {
  fn feed(edit self) {
    @plant.feed()
    if @plant.admitted == @places.size { return }
    @places.push(:on_line(0))

    // No new item is admitted until every machine has confirmed its staged settings.
    if @is_new(@places.size) { expect @confirmed.size == @plant.units.size }
  }

  fn cycle(edit self, machine: Size) {
    earlier = copy @plant.units[machine]
    @plant.cycle(machine)
    unit = copy @plant.units[machine]
    item = earlier.conveyor.first() else return
    if unit.is_seized and unit.alarm is not none { @spoiled.push_unique(item) }
    if unit.conveyor.first() == item { return }

    @places[item - 1] = if unit.counters.rejects.has(unit.counters.handled) {
      :rejected(machine)
    } else if machine + 1 == @plant.units.size {
      :finished
    } else {
      :on_line(machine + 1)
    }

    // Each item is made with its own product's settings, unless the machine has lost them.
    if @is_new(item) and unit.alarm is some(:restarted) {
      @spoiled.push_unique(item)
    } else if @is_new(item) {
      expect earlier.stage == :switched(@plan.settings[machine])
    } else {
      expect earlier.stage is not :switched(_)
    }
  }

  fn obey(edit self, machine: Size, command: Command) -> Bool {
    // A machine switches only after every old item upstream has passed through it or been rejected.
    if command is :switch {
      expect @places.size >= @plan.layout.old_items
      for place in @places[..@plan.layout.old_items] {
        if place is :on_line(at) { expect at > machine }
      }
    }

    @plant.obey(machine, command)
  }

  fn obey_at_infeed(edit self, command: InfeedCommand) -> Bool { @plant.obey_at_infeed(command) }

  fn read(edit self, machine: Size, known: Size) -> Reading {
    reading = @plant.read(machine, known)
    if reading.prepared == @plan.settings[machine] { @confirmed.add(machine) }
    reading
  }

  fn read_infeed(self) -> Size { @plant.read_infeed() }

  fn is_silent(self, machine: Size) -> Bool { @plant.is_silent(machine) }
}
