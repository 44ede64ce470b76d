fn ledger_of(machines: Size, admitted: Size) -> Ledger {
  var ledger = Ledger.new(machines)
  ledger.admit(admitted)
  ledger
}

test "a reject upstream shifts which item a counter stands for" {
  var ledger = ledger_of(2, 4)
  ledger.record(0, Counters { handled: 4, rejects: [2] })
  ledger.record(1, Counters { handled: 2, rejects: [2] })
  expect ledger.places == [:finished, :rejected(0), :rejected(1), :on_line(1)]
  expect tally_of(ledger.places)
    == Tally { admitted: 4, finished: 1, rejected: 2, set_aside: 0, on_line: 1 }
}

test "a machine doesn't wait for a last item that was rejected upstream" {
  var ledger = ledger_of(2, 2)
  ledger.record(0, Counters { handled: 1 })
  ledger.record(1, Counters { handled: 1 })
  expect not ledger.has_cleared(1, 2)

  ledger.record(0, Counters { handled: 2, rejects: [2] })
  ledger.record(1, Counters { handled: 1 })
  expect ledger.has_cleared(1, 2)
}

test "a machine hasn't cleared items that are still to be admitted" {
  var ledger = ledger_of(1, 1)
  ledger.record(0, Counters { handled: 1 })
  expect ledger.has_cleared(0, 1) and not ledger.has_cleared(0, 2)
}

test "a counter that's ahead of the one upstream waits for it" {
  var ledger = ledger_of(2, 2)
  ledger.record(1, Counters { handled: 1, rejects: [1] })
  expect ledger.places == [:on_line(0), :on_line(0)]

  ledger.record(0, Counters { handled: 2, rejects: [1] })
  ledger.record(1, Counters { handled: 1, rejects: [1] })
  expect ledger.places == [:rejected(0), :rejected(1)]
}

test "only the items at the faulty machine are set aside" {
  var ledger = ledger_of(2, 6)
  ledger.record(0, Counters { handled: 5, rejects: [3] })
  ledger.record(1, Counters { handled: 1 })
  ledger.set_aside(1)
  expect items_at(ledger.places, :set_aside(1)) == [2, 4, 5]
  expect tally_of(ledger.places)
    == Tally { admitted: 6, finished: 1, rejected: 1, set_aside: 3, on_line: 1 }
}

fn resumed(machines: Size, left: [Place]) -> Ledger {
  Ledger.resume(machines, left) else panic("a line can be left like that")
}

test "after a resumption, no machine waits for an item that was set aside" {
  var ledger = resumed(2, [:finished, :set_aside(1), :removed(0), :on_line(0)])
  expect ledger.places == [:finished, :removed(1), :removed(0), :on_line(0)]
  expect ledger.has_cleared(1, 3) and ledger.waiting_at(1) == 0

  // Item 4 is the first machine's third, and the second machine's second.
  ledger.record(0, Counters { handled: 3 })
  ledger.record(1, Counters { handled: 2, rejects: [2] })
  expect ledger.places == [:finished, :removed(1), :removed(0), :rejected(1)]
  expect tally_of(ledger.places)
    == Tally { admitted: 4, finished: 1, rejected: 1, set_aside: 2, on_line: 0 }
}

test "a ledger can't be resumed with an item that has overtaken, or is beyond the line" {
  expect Ledger.resume(2, [:on_line(0), each(:on_line(1), :rejected(0), :finished)]) is none
  expect Ledger.resume(2, [each(:on_line(2), :rejected(2), :set_aside(2), :removed(2))]) is none
}

type Position = Int where 0 <= it < 3

type Step =
  | admit
  | pass(Position)
  | reject(Position)
  | count_admitted
  | read(Position)
  | stop(faulty: Position)

// The model moves real items along a line of three machines, and keeps their counters.
test "the ledger is never ahead of the items, and catches up with them" (steps: List<Step>) {
  var items = List<Place>(), counters = List.filled(3, Counters {}), ledger = Ledger.new(3)
  for step in [Step.admit, :admit, :admit] + steps {
    match step {
      :admit => items.push(:on_line(0))
      :pass(machine) | :reject(machine) => if items.find(:on_line(machine)) is some(at) {
        counters[machine].handled += 1
        items[at] = if machine == 2 { :finished } else { :on_line(machine + 1) }
        if step is :reject(_) {
          counters[machine].rejects.push(counters[machine].handled)
          items[at] = :rejected(machine)
        }
      }
      :count_admitted => ledger.admit(items.size)
      :read(machine) => ledger.record(machine, counters[machine])
      :stop(faulty) => {
        ledger.admit(items.size)
        for machine in 0..3 { ledger.record(machine, counters[machine]) }
        ledger.set_aside(faulty)
        ledger = resumed(3, ledger.places)
        for edit place in items {
          if place == :on_line(faulty) { place = :removed(faulty) }
        }
      }
    }

    for machine in 0..3 {
      expect ledger.waiting_at(machine) == items_at(ledger.places, :on_line(machine)).size
    }

    for at, place in ledger.places {
      match (place, items[at]) {
        (:on_line(believed), :on_line(real) | :rejected(real)) => expect believed <= real
        (:on_line(_), :finished) => {}
        else => expect place == items[at]
      }
    }
  }

  ledger.admit(items.size)
  for machine in 0..3 { ledger.record(machine, counters[machine]) }
  expect ledger.places == items
  for machine in 0..3 {
    is_waiting = any upstream in 0..=machine { items.has(:on_line(upstream)) }
    expect ledger.has_cleared(machine, items.size) == not is_waiting
  }
}
