// The line file, which lists the machines in the order that items pass through them.
import json { Json }
import time

pub type Name = Text where is_name(it), "must be one line of text, and not blank"
pub type Value = Decimal(6)

// Items are numbered from 1, in the order that they're admitted.
pub type Item = Size where it >= 1

type Pace = time.Milliseconds where it >= 1ms, "must be at least 1"
type Delay = time.Milliseconds where it >= 0ms, "can't be negative"
type Capacity = Size where it >= 1

pub data Limit { min: Value, max: Value } where min <= max, "has a min above its max"

pub data Machine {
  name: Name,
  cycle_ms: Pace,           // it finishes at most one item in each cycle
  prepare_ms: Delay = 0ms,  // the time that it takes to prepare staged settings
  conveyor: Capacity = 10,  // how many items fit in it and in front of it
  limits: Map<Name, Limit> = Map(),
  rejects: Set<Item> = Set(),  // the items that the simulation has it reject
}

type Machines = List<Machine>
  where not it.is_empty() and has_distinct_names(it), "must be one or more, with different names"

pub data Layout {
  product: Name,
  old_items: Size,  // how many more items of the old product the infeed will admit
  infeed_ms: Pace,  // the time between two admissions
  machines: Machines,
}

pub Layout is Json

fn is_name(text: Str) -> Bool {
  not text.is_blank() and not text.chars.any(char => char.is_unsafe_to_print())
}

fn has_distinct_names(machines: [Machine]) -> Bool {
  Set.of(machines.map(machine => machine.name)).size == machines.size
}

pub fn Layout.find_machine(self, name: Str) -> Size? {
  @machines.find_where(machine => machine.name == name)
}
