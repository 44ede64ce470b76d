import json
import ./layout { Layout }
import ./outcome { Outcome }
import ./recipe { Recipe }

const line = """
  \{"product": "cola", "old_items": 2, "infeed_ms": 1, "machines": [
    \{"name": "filler", "cycle_ms": 1},
    \{"name": "capper", "cycle_ms": 1}
  ]}
  """

fn plan_of(line_text: Str) -> Plan {
  recipe.check(json.decode<Layout>(line_text), Recipe { product: "tea", settings: Map() })
}

fn can_resume(places: List<Place>, switched: List<Bool>) -> Bool {
  Start.after(Outcome { ending: :stopped, places, switched }, plan_of(line)) is not none
}

test "a half-switched line can be resumed" {
  expect can_resume([:finished, :on_line(1), :on_line(0)], [true, false])

  // The filler restarted after its switch.
  expect can_resume([:finished, :finished, :on_line(1), :set_aside(0)], [false, true])
}

test "a line can't be resumed if an item would meet the other product's settings" {
  expect not can_resume([:finished, :on_line(1)], [true, true])
  expect not can_resume([:finished, :on_line(0)], [false, true])
  expect not can_resume([:finished], [true, false])
  expect not can_resume([:finished, :finished, :on_line(1)], [true, false])
}

test "a stop of a line of another length can't be resumed" {
  expect not can_resume([], List.filled(each(0, 1, 3), false))
}

// Returns where the old batch ends once the stop has been made up.
fn batch_end(
  places: List<Place>,
  switched: List<Bool> = [false, false],
  line_text: Str = line,
) -> Size {
  var start = Start.after(Outcome { ending: :stopped, places, switched }, plan_of(line_text))
    else panic("a bad stop")
  start.make_up()
  start.make_up()  // This finds nothing more.
  start.old_items
}

test "each old item that was set aside is made up once" {
  expect batch_end([:set_aside(0)]) == 3
  expect batch_end([:finished, :set_aside(1)]) == 3
  expect batch_end([:removed(1), :set_aside(0)]) == 4
}

test "rejected items and new items aren't made up" {
  expect batch_end([]) == 2
  expect batch_end([:rejected(1), :rejected(0)]) == 2
  expect batch_end([:finished, :rejected(0), :set_aside(1), :on_line(0)], [true, true]) == 2
}

test "nothing can be made up once a new item has been admitted, wherever that is now" {
  expect batch_end(
    [:finished, :set_aside(1), :on_line(0)],
    [true, false],
  ) fails CantMakeUp.new_item_admitted

  gone = each(Place.set_aside(0), :removed(0), :rejected(0))
  expect batch_end([:finished, :set_aside(1), gone]) fails CantMakeUp.new_item_admitted
}

test "nothing can be made up once any machine is set for the new product" {
  switched: List<Bool> = each([true, false], [false, true], [true, true])
  expect batch_end([:removed(1), :finished], switched) fails CantMakeUp.machine_switched
}

test "the batch can't grow beyond the highest item number" {
  long = line.replace(`"old_items": 2`, "\"old_items\": {(1 << 56) - 1}")
  expect batch_end([:set_aside(0)], line_text: long) == 1 << 56
  expect batch_end([:set_aside(0), :set_aside(0)], line_text: long) fails CantMakeUp.too_many
}

test "a stop can't have made up more old items than were set aside" {
  places: List<Place> = [:removed(1), :rejected(0), :finished, :set_aside(0)]
  made_up = each(0..5)
  start = Start.after(
    Outcome { ending: :stopped, places, switched: [false, false], made_up },
    plan_of(line),
  )
  expect start?.old_items == if made_up <= 2 { 2 + made_up } else { none }
}
