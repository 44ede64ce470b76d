// The recipe file, and the check of its settings against the machines' limits.
import json { Json }
import ./layout { Layout, Limit, Machine, Name, Value }

pub type Settings = Map<Name, Value>

pub data Recipe { product: Name, settings: Map<Name, Settings> }

pub Recipe is Json

// A machine that has no settings may be left out of the recipe.
fn Recipe.settings_for(self, machine: Machine) -> Settings {
  claim every name, given in @settings {
    if name == machine.name { identical(result, given) }
  }

  claim @settings.has(machine.name) or result.is_empty()

  @settings.get(machine.name) else Settings()
}

// A recipe that fits a line. Only `check` makes one.
pub type Plan {
  pub readonly layout: Layout,
  pub readonly product: Name,
  pub readonly settings: List<Settings>,  // for each machine, in the line's order
}
  claim @settings.size == @layout.machines.size
  claim every at in 0..@settings.size { fits(@settings[at], @layout.machines[at]) }

// Says what's wrong with a recipe, in one line for each setting.
pub data Misfit { problems: List<Text> }

// The machine is given all the settings that it has and no others, each within its limits.
pub spec fn fits(settings: Settings, machine: Machine) -> Bool {
  (every name, _ in machine.limits { settings.has(name) })
    and (every name, value in settings {
      machine.limits.get(name) is some(limit) and limit.min <= value <= limit.max
    })
}

pub fn check(layout: Layout, recipe: Recipe) -> Plan {
  // A recipe is accepted exactly when it fits every machine, and names no others.
  claim succeeds
    == ((every machine in layout.machines { fits(recipe.settings_for(machine), machine) })
      and (every name, _ in recipe.settings {
        any machine in layout.machines { machine.name == name }
      }))

  // Each machine gets the settings that the recipe has under its name.
  claim if succeeds {
    identical(result.layout, layout) and every at, machine in layout.machines {
      identical(result.settings[at], recipe.settings_for(machine))
    }
  }

  var problems = List<Text>(), settings = List<Settings>()
  for machine in layout.machines {
    given = recipe.settings_for(machine)
    problems.append(machine_problems(given, machine))
    settings.push(given)
  }

  for name, _ in recipe.settings {
    if layout.find_machine(name) is none { problems.push("{name}: the line has no such machine") }
  }

  if not problems.is_empty() { fail Misfit { problems } }
  Plan { layout, product: recipe.product, settings }
}

fn machine_problems(settings: Settings, machine: Machine) -> List<Text> {
  claim result.is_empty() == fits(settings, machine)

  var problems = List<Text>()
  for name, _ in machine.limits {
    if not settings.has(name) { problems.push("{machine.name}: {name} is missing") }
  }

  for name, value in settings {
    if value_problem(value, machine.limits.get(name)) is some(problem) {
      problems.push("{machine.name}: {name} {problem}")
    }
  }

  problems
}

fn value_problem(value: Value, known_limit: Limit?) -> Text? {
  limit = known_limit else return "isn't one of its settings"
  if limit.min <= value <= limit.max { return none }
  "is {show(value)}, but must be {show(limit.min)} to {show(limit.max)}"
}

fn show(value: Value) -> Text { value.text().without_trailing_zeros() }
