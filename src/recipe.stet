// The recipe file, and the check of its settings against the machines' limits.
import json { Json }
import ./layout { Layout, Limit, Machine, Name, Value }

pub type Settings = Map<Name, Value>

pub data Recipe { product: Name, settings: Map<Name, Settings> }

pub Recipe is Json

// A recipe that fits a line. Only `check` makes one.
pub type Plan {
  pub readonly layout: Layout,
  pub readonly product: Name,
  pub readonly settings: List<Settings>,  // for each machine, in the line's order
}
  claim @settings.size == @layout.machines.size
  claim every at in 0..@settings.size { fits(@settings[at], @layout.machines[at]) }

// Says what's wrong with a recipe, in one line for each setting.
pub data Misfit { problems: List<Text> }

// The machine is given all the settings that it has and no others, each within its limits.
pub spec fn fits(settings: Settings, machine: Machine) -> Bool {
  (every name, _ in machine.limits { settings.has(name) })
    and (every name, value in settings {
      machine.limits.get(name) is some(limit) and limit.min <= value <= limit.max
    })
}

pub fn check(take layout: Layout, recipe: Recipe) -> Plan {
  var problems = List<Text>(), settings = List<Settings>()
  for machine in layout.machines {
    given = recipe.settings.get(machine.name) else Settings()
    problems.append(machine_problems(given, machine))
    settings.push(given)
  }

  for name, _ in recipe.settings {
    if layout.find_machine(name) is none { problems.push("{name}: the line has no such machine") }
  }

  if not problems.is_empty() { fail Misfit { problems } }
  Plan { layout, product: recipe.product, settings }
}

fn machine_problems(settings: Settings, machine: Machine) -> List<Text> {
  claim result.is_empty() == fits(settings, machine)

  var problems = List<Text>()
  for name, _ in machine.limits {
    if not settings.has(name) { problems.push("{machine.name}: {name} is missing") }
  }

  for name, value in settings {
    if value_problem(value, machine.limits.get(name)) is some(problem) {
      problems.push("{machine.name}: {name} {problem}")
    }
  }

  problems
}

fn value_problem(value: Value, known_limit: Limit?) -> Text? {
  limit = known_limit else return "isn't one of its settings"
  if limit.min <= value <= limit.max { return none }
  "is {show(value)}, but must be {show(limit.min)} to {show(limit.max)}"
}

fn show(value: Value) -> Text { value.text().without_trailing_zeros() }
