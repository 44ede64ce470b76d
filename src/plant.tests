import json
import ./outcome { Outcome }
import ./recipe { Recipe }

const line = """
  \{"product": "cola", "old_items": 5, "infeed_ms": 10, "machines": [
    \{"name": "filler", "cycle_ms": 10, "prepare_ms": 20, "conveyor": 3, "rejects": [2]},
    \{"name": "capper", "cycle_ms": 10, "conveyor": 2}
  ]}
  """

const tall: Settings = Map.of_pairs([("ml", 750)])

fn new_plant() -> Plant { Plant.new(json.decode<Layout>(line)) }

fn Plant.run(edit self, cycles: Int) {
  for _ in 0..cycles {
    @feed()
    for machine in 0..@units.size { @cycle(machine, 10ms) }
  }
}

fn with_filler_prepared() -> Plant {
  var plant = new_plant()
  expect plant.obey(0, :stage(tall))
  plant.cycle(0, 10ms)
  expect plant.read(0, 0).prepared is none and not plant.obey(0, :switch)
  plant.cycle(0, 10ms)
  expect plant.read(0, 0) == Reading { prepared: tall }
  plant
}

test "the infeed pauses after the last old item" {
  var plant = new_plant()
  plant.run(20)
  expect plant.read_infeed() == 5
  expect plant.read(0, 0).counters == Counters { handled: 5, rejects: [2] }
  expect plant.read(0, 2).counters == Counters { handled: 5 }
  expect plant.read(1, 0).counters == Counters { handled: 4 }

  expect plant.obey_at_infeed(:admit_new)
  plant.run(1)
  expect plant.read_infeed() == 6
}

test "full conveyors hold up the line" {
  var plant = new_plant()
  expect plant.obey(1, :stop) and plant.obey_at_infeed(:admit_new)
  plant.run(20)
  expect plant.units.map(unit => unit.conveyor.map(item => item)) == [[4, 5, 6], [1, 3]]
}

test "a switch pauses a machine, and a repeated one doesn't" {
  var plant = with_filler_prepared()
  expect plant.obey(0, :switch) and not plant.obey(0, :discard)
  plant.run(3)
  expect plant.read(0, 0) == Reading { prepared: tall, is_switched: true }

  expect plant.obey(0, :resume) and plant.obey(0, :switch) and plant.obey(0, :stage(tall))
  plant.run(1)
  expect plant.read(0, 0).counters.handled == 1
}

test "discarded settings can't be switched to, or staged again" {
  var plant = with_filler_prepared()
  expect plant.obey(0, :discard) and not plant.obey(0, :switch)
  expect not plant.obey(0, :stage(tall)) and plant.obey(0, :discard)
}

test "a command that arrives after a stop is refused" {
  var plant = with_filler_prepared()
  plant.feed()
  expect plant.obey(0, :stop) and plant.obey_at_infeed(:stop)
  expect not plant.obey(0, each(:switch, :resume)) and not plant.obey_at_infeed(:admit_new)
  plant.run(3)
  expect plant.read_infeed() == 1 and plant.read(0, 0) == Reading { prepared: tall }
}

test "on a resumed line, old items move at once, and new ones wait" {
  plan = recipe.check(json.decode<Layout>(line), Recipe { product: "tea", settings: Map() })
  stop = Outcome {
    ending: :stopped,
    places: [:finished, :rejected(0), :removed(1), :on_line(1), :on_line(1), :on_line(0)],
    switched: [true, false],
  }

  var plant = Plant.at(Start.after(stop, plan) else panic("a line can stop like that"), plan)
  expect plant.units.map(unit => unit.conveyor.map(item => item)) == [[6], [4, 5]]

  plant.run(20)
  expect plant.read_infeed() == 6 and plant.units[0].conveyor.first() == 6
  expect plant.read(0, 5).is_switched
  expect plant.read(1, 1) == Reading { counters: Counters { handled: 3 } }
}

fn with_defect(kind: Kind, item: Item) -> Plant {
  Plant.new(json.decode<Layout>(line), [Defect { machine: 1, kind, item }])
}

test "a jam strikes at the next item if its own was rejected" {
  var plant = with_defect(:jam, 2)
  plant.run(20)
  expect plant.read(1, 0) == Reading { counters: Counters { handled: 1 }, alarm: :jammed }
  expect plant.units[1].conveyor.first() == 3
}

test "a machine that restarts counts from zero, and has lost its new settings" {
  var plant = with_defect(:restart, 4)
  expect plant.obey(1, :stage(tall))
  plant.run(20)
  expect plant.read(1, 0) == Reading { counters: Counters { handled: 2 }, alarm: :restarted }
}

test "a silent machine goes on working" {
  var plant = with_defect(:silence, 1)
  plant.run(20)
  expect plant.is_silent(1) and plant.units[1].counters.handled == 4
}
