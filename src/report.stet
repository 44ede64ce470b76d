// Words the outcome of a changeover for the line's operator.
import unicode
import ./layout { Item }
import ./recipe { Misfit, Plan }
import ./worker { Ending, Outcome }

pub fn of_misfit(misfit: Misfit) -> Text {
  "Called off: the recipe doesn't fit the line.\n{misfit.problems.join("\n")}\n"
}

pub fn of_outcome(plan: Plan, outcome: Outcome) -> Text {
  var report = "{headline(plan, outcome.ending)}\n"
  for fault in outcome.faults {
    report.add("{plan.layout.machines[fault.machine].name} {fault.trouble.words}.\n")
  }

  "{report}\n{machine_table(plan, outcome)}\n{totals(outcome)}\n"
}

fn headline(plan: Plan, ending: Ending) -> Text {
  match ending {
    :changed_over => "Changed over from {plan.layout.product} to {plan.product}."
    :called_off => "Called off: the line is still set for {plan.layout.product}."
  }
}

fn machine_table(plan: Plan, outcome: Outcome) -> Text {
  var rows: List<List<Text>> = [["machine", "set for", "rejected items"]]
  for at, machine in plan.layout.machines {
    product = if outcome.readings[at].is_switched { plan.product } else { plan.layout.product }
    rows.push([machine.name, product, ranges(outcome.ledger.items_at(:rejected(at)))])
  }

  unicode.format_table(rows, [])
}

fn totals(outcome: Outcome) -> Text {
  tally = outcome.ledger.tally()
  "{tally.admitted} admitted = {tally.finished} finished + {tally.rejected} rejected"
    + " + {tally.set_aside} set aside + {tally.on_line} on the line"
}

// Writes rising numbers as in "3, 5-8".
fn ranges(items: [Item]) -> Text {
  var parts = List<Text>(), first = 0
  for at, item in items {
    if items.get(at + 1) == item + 1 { continue }
    parts.push(if at == first { "{item}" } else { "{items[first]}-{item}" })
    first = at + 1
  }

  if parts.is_empty() { "none" } else { parts.join(", ") }
}

test ranges {
  []                     => "none"
  [4]                    => "4"
  [1, 2, 3, 5, 7, 8, 10] => "1-3, 5, 7-8, 10"
}
