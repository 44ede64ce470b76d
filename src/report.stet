// Words the outcome of a changeover for the line's operator.
import unicode
import ./faults { Fault, Source, is_silent }
import ./layout { Item }
import ./ledger { Place, items_at, tally_of }
import ./outcome { Ending, Outcome }
import ./recipe { Misfit, Plan }

pub fn of_misfit(misfit: Misfit) -> Text {
  "Called off: the recipe doesn't fit the line.\n{misfit.problems.join("\n")}\n"
}

pub fn of_outcome(plan: Plan, outcome: Outcome) -> Text {
  var report = "{headline(plan, outcome.ending)}\n"
  for fault in outcome.faults {
    report.add("{name(plan, fault.source)} {fault.trouble.words}.\n")
  }

  if outcome.ending.is_stop {
    report.add(items_to_set_aside(plan, outcome))
    report.add(items_to_leave(plan, outcome))
  }

  if outcome.made_up > 0 {
    last_item = plan.layout.old_items + outcome.made_up
    report.add("The {plan.layout.product} batch now ends at item {last_item}.\n")
  }

  report.add(set_aside_earlier(outcome))
  "{report}\n{machine_table(plan, outcome)}\n{totals(outcome)}\n"
}

fn headline(plan: Plan, ending: Ending) -> Text {
  match ending {
    :changed_over => "Changed over from {plan.layout.product} to {plan.product}."
    :called_off => "Called off: the line is still set for {plan.layout.product}."
    :stopped => "Stopped during the change from {plan.layout.product} to {plan.product}."
    :interrupted => "Interrupted during the change from {plan.layout.product} to {plan.product}."
  }
}

fn name(plan: Plan, source: Source) -> Text {
  match source {
    :infeed => "The infeed"
    :machine(machine) => plan.layout.machines[machine].name
  }
}

// Words a line for each machine that has items in the given place, from their list and its name.
fn line_per_machine(
  plan: Plan,
  places: [Place],
  place_at: fn(Size) -> Place,
  words: fn(Str, Str) -> Text,
) -> Text {
  var lines = ""
  for at, machine in plan.layout.machines {
    items = items_at(places, place_at(at))
    if not items.is_empty() { lines.add(words(listed(items), machine.name)) }
  }

  lines
}

fn items_to_set_aside(plan: Plan, outcome: Outcome) -> Text {
  var lines = line_per_machine(
    plan,
    outcome.places,
    at => :set_aside(at),
    (items, machine) => { "Set aside {items}, last seen going into {machine}.\n" },
  )

  // An infeed that doesn't answer or obey may still be admitting items.
  has_refused = outcome.faults.has(Fault { source: :infeed, trouble: :refused_command })
  if has_refused or is_silent(outcome.faults, :infeed) {
    uncounted = outcome.places.size + 1
    lines.add("Set aside any items from {uncounted} on, which the infeed didn't report.\n")
  }

  if lines.is_empty() { "No items need to be set aside.\n" } else { lines }
}

fn items_to_leave(plan: Plan, outcome: Outcome) -> Text {
  line_per_machine(
    plan,
    outcome.places,
    at => :on_line(at),
    (items, machine) => { "Leave {items} on the line, going into {machine}.\n" },
  )
}

fn set_aside_earlier(outcome: Outcome) -> Text {
  var items = List<Item>()
  for at, place in outcome.places {
    if place is :removed(_) { items.push(at + 1) }
  }

  match items {
    [] => ""
    [item] => "Item {item} was set aside earlier.\n"
    else => "Items {ranges(items)} were set aside earlier.\n"
  }
}

fn machine_table(plan: Plan, outcome: Outcome) -> Text {
  var rows: List<List<Text>> = [["machine", "set for", "rejected items"]]
  for at, machine in plan.layout.machines {
    rejected = items_at(outcome.places, :rejected(at))
    rows.push([machine.name, set_for(plan, outcome, at), ranges(rejected)])
  }

  unicode.format_table(rows, [])
}

fn set_for(plan: Plan, outcome: Outcome, machine: Size) -> Text {
  if is_silent(outcome.faults, :machine(machine)) { return "(unknown)" }
  if outcome.switched[machine] { plan.product } else { plan.layout.product }
}

fn totals(outcome: Outcome) -> Text {
  tally = tally_of(outcome.places)
  "{tally.admitted} admitted = {tally.finished} finished + {tally.rejected} rejected"
    + " + {tally.set_aside} set aside + {tally.on_line} on the line"
}

fn listed(items: [Item]) -> Text {
  if items.size == 1 { "item {items[0]}" } else { "items {ranges(items)}" }
}

// Writes rising numbers as in "3, 5-8".
fn ranges(items: [Item]) -> Text {
  var parts = List<Text>(), first = 0
  for at, item in items {
    if items.get(at + 1) == item + 1 { continue }
    parts.push(if at == first { "{item}" } else { "{items[first]}-{item}" })
    first = at + 1
  }

  if parts.is_empty() { "none" } else { parts.join(", ") }
}

test ranges {
  []                     => "none"
  [4]                    => "4"
  [1, 2, 3, 5, 7, 8, 10] => "1-3, 5, 7-8, 10"
}
