import json
import ./layout { Layout }
import ./recipe { Recipe }

const line = """
  \{"product": "cola", "old_items": 2, "infeed_ms": 1, "machines": [
    \{"name": "filler", "cycle_ms": 1},
    \{"name": "capper", "cycle_ms": 1}
  ]}
  """

fn can_resume(places: List<Place>, switched: List<Bool>) -> Bool {
  plan = recipe.check(json.decode<Layout>(line), Recipe { product: "tea", settings: Map() })
  Start.after(Stop { places, switched }, plan) is not none
}

test "a half-switched line can be resumed" {
  expect can_resume([:finished, :on_line(1), :on_line(0)], [true, false])

  // The filler restarted after its switch.
  expect can_resume([:finished, :finished, :on_line(1), :set_aside(0)], [false, true])
}

test "a line can't be resumed if an item would meet the other product's settings" {
  expect not can_resume([:finished, :on_line(1)], [true, true])
  expect not can_resume([:finished, :on_line(0)], [false, true])
  expect not can_resume([:finished], [true, false])
  expect not can_resume([:finished, :finished, :on_line(1)], [true, false])
}

test "a stop of a line of another length can't be resumed" {
  expect not can_resume([], List.filled(each(0, 1, 3), false))
}
