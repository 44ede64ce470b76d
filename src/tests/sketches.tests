// The lines and faults that the worker's tests draw, and two lines that many of them share.
import /src/defects { Defect, Kind }
import /src/faults { Trouble }
import /src/layout { Item, Layout, Limit, Machine }
import /src/recipe { Plan, Recipe }

pub data Sketch { old_items: OldItems, infeed: Speed, first: Part, others: Parts }
pub data Part { speed: Speed, prepare: Speed, extra_room: Few, rejects: List<Spot> }
pub type Parts = List<Part> where it.size <= 6
pub type Few = Int where 0 <= it <= 6

// A short run is all on the line at once, while a long one fills it and lasts beyond the staging.
pub type OldItems = few(Few) | many(Many)
pub type Many = Int where 7 <= it <= 60

// An item for a reject or a fault. Most are counted from the boundary, where they matter most.
pub type Spot = from_start(Early) | before_boundary(Few) | after_boundary(Late)
pub type Early = Int where 1 <= it <= 70
pub type Late = Int where 1 <= it <= 20

pub fn OldItems.count(self) -> Size {
  match self {
    :few(count) => count
    :many(count) => count
  }
}

pub fn Spot.item(self, old_items: Size) -> Item {
  match self {
    :from_start(item) => item
    :before_boundary(gap) => max(old_items - gap, 1)
    :after_boundary(gap) => old_items + gap
  }
}

pub table Speed | ms: Int {
  fast          | 3
  medium        | 10
  slow          | 45
}

pub fn plan_of(sketch: Sketch) -> Plan {
  old_items = sketch.old_items.count()
  var machines = List<Machine>(), settings = Map<layout.Name, recipe.Settings>()
  for at, part in [sketch.first] + sketch.others {
    machines.push(Machine {
      name: "m{at}",
      cycle_ms: 1ms * part.speed.ms,
      prepare_ms: 4ms * part.prepare.ms,
      conveyor: 1 + part.extra_room,
      limits: Map.of_pairs([("dial", Limit { min: 0, max: 9 })]),
      rejects: Set.of(part.rejects.map(spot => spot.item(old_items))),
    })

    settings["m{at}"] = Map.of_pairs([("dial", layout.Value.units(at))])
  }

  line = Layout { product: "cola", old_items, infeed_ms: 1ms * sketch.infeed.ms, machines }

  recipe.check(line, Recipe { product: "tea", settings })
}

// Each machine is slower than the one before it, so the conveyors fill up.
pub const long_line = Sketch {
  old_items: :many(24),
  infeed: :fast,
  first: Part { speed: :fast, prepare: :fast, extra_room: 2, rejects: [:from_start(9)] },
  others: [
    Part { speed: :medium, prepare: :medium, extra_room: 3, rejects: [:before_boundary(0)] },
    Part { speed: :medium, prepare: :fast, extra_room: 0, rejects: [:after_boundary(2)] },
    Part { speed: :slow, prepare: :fast, extra_room: 4, rejects: [:from_start(15)] },
  ],
}

pub const busy_line = Sketch {
  old_items: :few(4),
  infeed: :fast,
  first: Part { speed: :medium, prepare: :fast, extra_room: 1, rejects: [:from_start(4)] },
  others: [
    Part {
      speed: :medium,
      prepare: :medium,
      extra_room: 1,
      rejects: [:from_start(2), :from_start(5)],
    },
    Part { speed: :slow, prepare: :fast, extra_room: 2, rejects: [] },
  ],
}

pub data Mishap { pick: Few, kind: Kind, spot: Spot }

pub fn defects_of(mishaps: [Mishap], plan: Plan) -> List<Defect> {
  mishaps.map(mishap => Defect {
    machine: mishap.pick % plan.settings.size,
    kind: mishap.kind,
    item: if mishap.kind.strikes_at_item { mishap.spot.item(plan.layout.old_items) } else { none },
  })
}

// Each defect that spoils the staging, and what it's reported as.
pub const staging_troubles = [
  (Kind.refuse, Trouble.refused_settings),
  (Kind.hang, Trouble.unprepared),
  (Kind.garble, Trouble.wrong_settings),
]
