import system { FakeDisk }
import ./faults { Fault }
import ./ledger { Place }
import ./recipe { Recipe }

const line: Str = embed "../examples/line.json"
const lemonade: Str = embed "../examples/lemonade.json"

fn plan_of(line_text: Str, recipe_text: Str) -> Plan {
  recipe.check(json.decode<Layout>(line_text), json.decode<Recipe>(recipe_text))
}

const jammed = Outcome {
  ending: :stopped,
  places: [:finished, :rejected(1), :removed(2), :set_aside(2), :on_line(0)],
  switched: [false, false, false, false],
}

test "a file that's cut short, lengthened or changed in any byte is damaged" {
  plan = plan_of(line, lemonade)
  contents = encode(plan, jammed).into_bytes()
  expect decode(contents, plan).1.ledger.places.size == 5
  expect decode(concat([contents, "\n"]), plan) fails Refusal.damaged
  for at in 0..contents.size {
    var changed = copy contents
    changed[at] ^= 1
    expect decode(changed, plan) fails Refusal.damaged
    expect decode(contents[..at], plan) fails Refusal.damaged
  }
}

test "a stop that can't have happened is damaged, even with the right checksum" {
  plan = plan_of(line, lemonade)
  stop = Outcome { ..jammed, places: jammed.places + [each(Place.finished, :on_line(4))] }
  expect decode(encode(plan, stop), plan) fails Refusal.damaged
}

test "a stop that blames a machine beyond the line is damaged" {
  plan = plan_of(line, lemonade)
  stop = Outcome { ..jammed, faults: [Fault { source: :machine(4), trouble: :jammed }] }
  expect decode(encode(plan, stop), plan) fails Refusal.damaged
}

test "every value in the line file and the recipe has to be the saved run's" {
  (before, after) = each(
    (`"cola"`, `"tonic"`),
    (`"lemonade"`, `"tea"`),
    (`"capper"`, `"corker"`),
    (`"old_items": 30`, `"old_items": 31`),
    (`"infeed_ms": 40`, `"infeed_ms": 41`),
    (`"cycle_ms": 90`, `"cycle_ms": 91`),
    (`"prepare_ms": 200`, `"prepare_ms": 201`),
    (`"conveyor": 4`, `"conveyor": 5`),
    (`"max": 120`, `"max": 120.000001`),
    (`[18]`, `[18, 900]`),
    (`1.8`, `1.800001`),
  )
  contents = encode(plan_of(line, lemonade), jammed)
  other = plan_of(line.replace(before, after), lemonade.replace(before, after))
  expect decode(contents, other) fails Refusal.other_plan
}

test "how the values are written doesn't matter" {
  (before, after) = each(
    ("\n", " \t"),
    (`"volume_ml": 750, "chill_c": 6`, `"chill_c": 6, "volume_ml": 750.0`),
    (`"min": 2, "max": 12`, `"max": 12, "min": 2`),
    (`"conveyor": 10,`, ""),
    (`[7, 29]`, `[29, 7]`),
  )
  contents = encode(plan_of(line, lemonade), jammed)
  expect decode(
    contents,
    plan_of(line.replace(before, after), lemonade.replace(before, after)),
  ).1.is_resumed
}

test "whichever change to the disk fails, the file is either used up or left as it was"
    with Fs, Disk, FileInfo, FileControl = FakeDisk.new() {
  plan = plan_of(line, lemonade)
  contents = encode(plan, jammed).into_bytes()
  Fs.files["run.saved"] = contents
  loaded = read("run.saved", plan)

  Fs.failing_changes = [each(0..8)]
  loaded.use_up() catch _ {
    expect Fs.files.get("run.saved") == contents
    return
  }

  expect not Fs.files.has("run.saved")
}

test "the longer batch is saved with its stop" {
  plan = plan_of(line, lemonade)
  expect decode(encode(plan, Outcome { ..jammed, made_up: 1 }), plan).1.old_items == 31
}
