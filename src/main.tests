// Runs the real main on a simulated computer, for the tests in tests/command/.
import sim
import server/scenarios { read_file, run_command, write_file }

pub const line: Str = embed "../examples/line.json"
pub const lemonade: Str = embed "../examples/lemonade.json"

// Recipes for a short line whose machines have no settings, and for one whose filler has a volume.
pub const plain: Str = `{"product": "lemonade", "settings": {}}`
const tall: Str = `{"product": "lemonade", "settings": {"filler": {"volume_ml": 750}}}`

pub fn with_tool(scene: fn()) {
  scenarios.run(
    main,
    autostart: false,
    files: [("line", line), ("lemonade", lemonade), ("plain", plain), ("tall", tall)],
    scene,
  )
}

pub fn report_after(fault: Str) -> Text {
  sim.set_max_delay(0ms)
  run = run_command("line lemonade --fault {fault}")
  expect run.exit_code == 3 and run.stderr.ends_with("Stopping the line.\n")
  run.stdout
}

// Writes the line file "short". Tasks are then never late, so that a report on it is exact.
pub fn write_short_line(machines: List<Text>, old_items: Int, infeed_ms: Int = 10) {
  sim.set_max_delay(0ms)
  write_file(
    "short",
    """
      \{"product": "cola", "old_items": {old_items}, "infeed_ms": {infeed_ms},
        "machines": [{machines.join(", ")}]}
      """,
  )
}

// The machines of a line that the recipe "tall" fits.
pub fn filler_and_labeler(rejected: Int, labeler_ms: Int) -> List<Text> {
  filler = """
    \{"name": "filler", "cycle_ms": 280, "conveyor": 2, "rejects": [{rejected}],
      "limits": \{"volume_ml": \{"min": 250, "max": 1000}}}
    """
  [filler, `{"name": "labeler", "conveyor": 2, "cycle_ms": ` + "{labeler_ms}}"]
}

pub const fast_rinser = `{"name": "rinser", "cycle_ms": 20, "conveyor": 3}`
pub const fast_filler = `{"name": "filler", "cycle_ms": 20, "conveyor": 3}`
pub const slow_labeler = `{"name": "labeler", "cycle_ms": 500, "conveyor": 3}`

pub const steady_filler = `{"name": "filler", "cycle_ms": 220}`
pub const steady_labeler = `{"name": "labeler", "cycle_ms": 270}`

// Expects exit 2 with no report, and that the file is named and left as it was.
pub fn expect_refused(arguments: Str, reason: Str, option: Str = "--resume") {
  before = read_file("run.saved")
  run = run_command("{arguments} {option} run.saved")
  expect run.exit_code == 2 and run.stdout == ""
  expect run.stderr.contains("run.saved") and run.stderr.contains(reason)
  expect read_file("run.saved") == before
}

pub fn save_a_jam() {
  expect run_command("line lemonade --save run.saved --fault capper=jam@12").exit_code == 3
}

// The program wrote this before it had --make-up.
pub const older_stop = `{"line":{"product":"cola","old_items":7,"infeed_ms":10,"machines":[`
  + `{"name":"filler","cycle_ms":280,"prepare_ms":0,"conveyor":2,`
  + `"limits":{"volume_ml":{"min":250.000000,"max":1000.000000}},"rejects":[5]},`
  + `{"name":"labeler","cycle_ms":620,"prepare_ms":0,"conveyor":2,"limits":{},"rejects":[]}]},`
  + `"product":"lemonade","settings":[{"volume_ml":750.000000},{}],`
  + `"stop":{"places":["finished",{"set_aside":1},{"set_aside":1},{"on_line":0},{"on_line":0}],`
  + `"switched":[false,false]}}`
  + "\n7933847336356352126\n"
