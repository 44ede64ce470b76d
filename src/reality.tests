import json
import ./outcome { Outcome }
import ./tests/audit { Audit }
import ./layout { Layout }
import ./recipe { Recipe }
import ./simulation { Floor }
import ./start { Start }

const line = """
  \{"product": "cola", "old_items": 9, "infeed_ms": 1, "machines": [
    \{"name": "a", "cycle_ms": 1, "rejects": [2, 7]},
    \{"name": "b", "cycle_ms": 1, "rejects": [1, 5]},
    \{"name": "c", "cycle_ms": 1, "rejects": [4]}
  ]}
  """

type Position = Int where 0 <= it < 3
type Step = feed | cycle(Position)

// If no line met what the proofs assume, they would say nothing.
test "the simulated line's readings are true, in the sense that the proofs assume" (
  steps: List<Step>,
) {
  plan = recipe.check(json.decode<Layout>(line), Recipe { product: "tea", settings: Map() })
  stop = Outcome {
    ending: :stopped,
    places: [:rejected(1), :rejected(0), :on_line(2), :set_aside(1), :on_line(0)],
    switched: [false, false, false],
  }

  start = each(Start.fresh(plan), Start.after(stop, plan) else panic("a line can stop like that"))
  with Floor = Audit.at(start, plan) {
    var heard = List<(Size, Reading)>()
    for step in [Step.feed, :feed, :feed] + steps {
      match step {
        :feed => Floor.feed()
        :cycle(machine) => {
          Floor.cycle(machine, 1ms)
          heard.push((machine, Floor.read(machine, 0)))
        }
      }
    }

    real = Floor.places
    prove every (machine, reading) in heard {
      every turn in start.ledger.stations[machine].handled + 1..=reading.counters.handled {
        is_true(Verdict { machine, turn, is_rejected: reading.counters.rejects.has(turn) }, real)
      }
    }

    prove is_never_ahead(start.ledger, real) and has_same_removals(start.ledger.places, real)

    readings = List.filled_by(3, machine => Floor.read(machine, 0))
    prove has_stayed_put([], readings, real)
    expect real.size >= 3
  }
}
