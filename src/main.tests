// Runs the real main on a simulated computer, for the tests in tests/command/.
import file_details
import io
import sim
import system
import server/scenarios {
  CommandResult, check_concurrent, main_host, read_file, run_command, set_disk_fault, start_command,
  wait, write_file,
}
import ./defects
import ./layout

pub const line: Str = embed "../examples/line.json"
pub const lemonade: Str = embed "../examples/lemonade.json"

// Recipes for a short line whose machines have no settings, and for one whose filler has a volume.
const plain: Str = `{"product": "lemonade", "settings": {}}`
const tall: Str = `{"product": "lemonade", "settings": {"filler": {"volume_ml": 750}}}`

pub fn with_tool(scene: fn()) {
  scenarios.run(
    main,
    autostart: false,
    files: [("line", line), ("lemonade", lemonade), ("plain", plain), ("tall", tall)],
    scene,
  )
}

pub fn report_after(fault: Str) -> Text {
  sim.set_max_delay(0ms)
  run = run_command("line lemonade --fault {fault}")
  expect run.exit_code == 3 and run.stderr.ends_with("Stopping the line.\n")
  run.stdout
}

// Writes the line file "short". Tasks are then never late, so that a report on it is exact.
pub fn write_short_line(machines: List<Text>, old_items: Int, infeed_ms: Int = 10) {
  sim.set_max_delay(0ms)
  write_file(
    "short",
    """
      \{"product": "cola", "old_items": {old_items}, "infeed_ms": {infeed_ms},
        "machines": [{machines.join(", ")}]}
      """,
  )
}

// The machines of a line that the recipe "tall" fits.
fn filler_and_labeler(rejected: Int, labeler_ms: Int) -> List<Text> {
  filler = """
    \{"name": "filler", "cycle_ms": 280, "conveyor": 2, "rejects": [{rejected}],
      "limits": \{"volume_ml": \{"min": 250, "max": 1000}}}
    """
  [filler, `{"name": "labeler", "conveyor": 2, "cycle_ms": ` + "{labeler_ms}}"]
}

pub const fast_rinser = `{"name": "rinser", "cycle_ms": 20, "conveyor": 3}`
pub const fast_filler = `{"name": "filler", "cycle_ms": 20, "conveyor": 3}`
pub const slow_labeler = `{"name": "labeler", "cycle_ms": 500, "conveyor": 3}`

pub const steady_filler = `{"name": "filler", "cycle_ms": 220}`
pub const steady_labeler = `{"name": "labeler", "cycle_ms": 270}`

test "a report that can't be written has its own exit code" with scenarios {
  with_tool(() => {
    process = start_command("line lemonade")
    process.close_output()
    expect process.wait_for_exit(1m) == 4
    expect process.stderr().contains("the report was lost")
  })
}

test "only a stop is saved, and saving doesn't change the report" with scenarios {
  sim.set_max_delay(0ms)
  (arguments, is_stop) = each(
    ("lemonade", false),
    ("lemonade --fault capper=refuse", false),
    ("magnum", false),
    ("lemonade --fault capper=jam@12", true),
  )
  with_tool(() => {
    write_file("magnum", lemonade.replace("750", "1500"))
    expect run_command("line {arguments} --save run.saved") == run_command("line {arguments}")
    expect (read_file("run.saved") is not none) == is_stop
  })
}

test "a file that exists isn't saved to" with scenarios {
  with_tool(() => {
    write_file("run.saved", "mine")
    run = run_command("line lemonade --save run.saved --fault capper=jam@12")
    expect run.exit_code == 2 and run.stdout == "" and run.stderr.contains("run.saved")
    expect read_file("run.saved") == "mine"
  })
}

test "a folder that's missing is refused before anything moves" with scenarios {
  with_tool(() => {
    run = run_command("line lemonade --save no/run.saved --fault rinser=jam@2")
    expect run.exit_code == 2 and run.stdout == ""
    expect run.stderr.contains("no/run.saved") and not run.stderr.contains("Staging")
  })
}

test "a run is refused just when its stop couldn't be saved, and the check leaves nothing"
    with scenarios {
  folder = each(
    "",
    "open/",
    "open/../",
    "no/",
    "no/../",
    "open/no/",
    "line/",
    "shut/",
    "link/",
    "dangling/",
  )
  name = each("run.saved", "run.saved/", "r".repeat(255), "r".repeat(256))
  file = "{folder}{name}"
  with_tool(() => {
    write_file("open/mine", "")
    write_file("shut/mine", "")
    main_host().run_function(() => {
      file_details.chmod("shut", 0o555)
      file_details.make_symlink("open", at: "link")
      file_details.make_symlink("no", at: "dangling")
    })

    before = main_host().edit_disk(disk => copy disk.files)
    if run_command("line lemonade --save {file} --fault rinser=refuse").exit_code == 1 {
      expect main_host().edit_disk(disk => copy disk.files) == before
      expect run_command("line lemonade --save {file} --fault rinser=jam@2").exit_code == 3
      expect run_command("line lemonade --resume {file}").exit_code == 0
    } else {
      run = run_command("line lemonade --save {file} --fault rinser=jam@2")
      expect run.exit_code == 2 and run.stdout == "" and run.stderr.lines().size == 1
      expect run.stderr.contains(file)
      expect main_host().edit_disk(disk => copy disk.files) == before
      main_host().run_function(() => {
        expect io.save_new(system.any_path(file), "") fails io.Error(_)
      })
    }
  })
}

test "a stop that can't be saved is still reported" with scenarios {
  with_tool(() => {
    process = start_command("line lemonade --save run.saved --fault capper=jam@12")
    wait(100ms)
    set_disk_fault(:full)
    expect process.wait_for_exit(1m) == 4 and process.stderr().contains("run.saved")
    expect process.stdout().starts_with("Stopped during the change")
  })
}

test "a file that has appeared is kept, and the lost stop outranks a signal" with scenarios {
  with_tool(() => {
    process = start_command("line lemonade --save run.saved")
    wait(1s)
    write_file("run.saved", "mine")
    process.signal(:term)
    expect process.wait_for_exit(1s) == 4 and process.stderr().contains("run.saved")
    expect process.stdout().starts_with("Interrupted during the change")
    expect read_file("run.saved") == "mine"
  })
}

test "a stop is saved even if its report is lost" with scenarios {
  with_tool(() => {
    process = start_command("line lemonade --save run.saved --fault capper=jam@12")
    process.close_output()
    expect process.wait_for_exit(1m) == 4 and read_file("run.saved") is not none
    expect process.stderr().contains("--show run.saved")
  })
}

// Expects exit 2 with no report, and that the file is named and left as it was.
fn expect_refused(arguments: Str, reason: Str, option: Str = "--resume") {
  before = read_file("run.saved")
  run = run_command("{arguments} {option} run.saved")
  expect run.exit_code == 2 and run.stdout == ""
  expect run.stderr.contains("run.saved") and run.stderr.contains(reason)
  expect read_file("run.saved") == before
}

test "a jammed line is resumed, but only once and with its own recipe" with scenarios {
  machines: List<Text> = [
    `{"name": "filler", "cycle_ms": 220, "conveyor": 3, "rejects": [6],`
      + ` "limits": {"volume_ml": {"min": 250, "max": 1000}}}`,
    `{"name": "labeler", "cycle_ms": 500, "conveyor": 3, "rejects": [1]}`,
  ]
  with_tool(() => {
    write_short_line(machines, old_items: 8)
    write_file("other", `{"product": "lemonade", "settings": {"filler": {"volume_ml": 500}}}`)

    first = run_command("short tall --save run.saved --fault labeler=jam@2")
    expect first.exit_code == 3
    expect first.stdout == """
      Stopped during the change from cola to lemonade.
      labeler jammed.
      Set aside items 2-4, last seen going into labeler.
      Leave items 5-7 on the line, going into filler.

      machine  set for  rejected items
      filler   cola     none
      labeler  cola     1

      7 admitted = 0 finished + 1 rejected + 3 set aside + 3 on the line

      """

    expect_refused("short other", "another line file or recipe")

    second = run_command("short tall --resume run.saved")
    expect second.exit_code == 0
    expect second.stdout == """
      Changed over from cola to lemonade.
      Items 2-4 were set aside earlier.

      machine  set for   rejected items
      filler   lemonade  6
      labeler  lemonade  1

      15 admitted = 5 finished + 2 rejected + 3 set aside + 5 on the line

      """

    expect_refused("short tall", "no such file")
  })
}

test "a half-switched line is resumed three times" with scenarios {
  machines: List<Text> = [
    `{"name": "rinser", "cycle_ms": 150, "conveyor": 2}`,
    `{"name": "filler", "cycle_ms": 270, "conveyor": 2}`,
    `{"name": "labeler", "cycle_ms": 600, "conveyor": 2}`,
  ]
  with_tool(() => {
    write_short_line(machines, old_items: 1)
    first = run_command("short plain --save run.saved --fault filler=restart@3")
    expect first.exit_code == 3
    expect first.stdout == """
      Stopped during the change from cola to lemonade.
      filler restarted, and lost its counter and any new settings.
      Set aside items 3-4, last seen going into filler.
      Leave items 5-6 on the line, going into rinser.
      Leave item 2 on the line, going into labeler.

      machine  set for   rejected items
      rinser   lemonade  none
      filler   cola      none
      labeler  lemonade  none

      6 admitted = 1 finished + 0 rejected + 2 set aside + 3 on the line

      """

    second = run_command("short plain --resume run.saved --fault filler=hang --patience 1s")
    expect second.exit_code == 3
    expect second.stdout == """
      Stopped during the change from cola to lemonade.
      filler didn't confirm the new settings in time.
      No items need to be set aside.
      Leave items 5-6 on the line, going into rinser.
      Leave item 2 on the line, going into labeler.
      Items 3-4 were set aside earlier.

      machine  set for   rejected items
      rinser   lemonade  none
      filler   cola      none
      labeler  lemonade  none

      6 admitted = 1 finished + 0 rejected + 2 set aside + 3 on the line

      """

    third = run_command("short plain --resume run.saved --fault labeler=jam@6")
    expect third.exit_code == 3
    expect third.stdout == """
      Stopped during the change from cola to lemonade.
      labeler jammed.
      Set aside items 6-7, last seen going into labeler.
      Leave items 10-11 on the line, going into rinser.
      Leave items 8-9 on the line, going into filler.
      Items 3-4 were set aside earlier.

      machine  set for   rejected items
      rinser   lemonade  none
      filler   lemonade  none
      labeler  lemonade  none

      11 admitted = 3 finished + 0 rejected + 4 set aside + 4 on the line

      """

    fourth = run_command("short plain --resume run.saved")
    expect fourth.exit_code == 0
    expect fourth.stdout == """
      Changed over from cola to lemonade.
      Items 3-4, 6-7 were set aside earlier.

      machine  set for   rejected items
      rinser   lemonade  none
      filler   lemonade  none
      labeler  lemonade  none

      18 admitted = 9 finished + 0 rejected + 4 set aside + 5 on the line

      """
  })
}

pub fn save_a_jam() {
  expect run_command("line lemonade --save run.saved --fault capper=jam@12").exit_code == 3
}

test "a resumption that's refused leaves the file as it was" with scenarios {
  with_tool(() => {
    save_a_jam()
    write_file("magnum", lemonade.replace("750", "1500"))
    expect_refused("line magnum", "another line file or recipe")
    expect_refused("line missing", "no such file")

    before = read_file("run.saved")
    for option in ["--save other.saved", "--fault corker=hang"] {
      run = run_command("line lemonade --resume run.saved {option}")
      expect run.exit_code == 2 and run.stdout == "" and read_file("run.saved") == before
    }

    write_file("run.saved", "")
    expect_refused("line lemonade", "damaged")
  })
}

test "of two runs that resume a stop at once, only one gets it" with scenarios {
  with_tool(() => {
    write_short_line([fast_filler], old_items: 1)
    _ = run_command("short plain --save run.saved --fault filler=jam@1")
    check_concurrent("short plain --resume run.saved", "short plain --resume run.saved")
  })
}

test "a machine that was unknown is staged and switched again" with scenarios {
  with_tool(() => {
    write_short_line([steady_filler, steady_labeler], old_items: 1, infeed_ms: 5000)
    first = run_command("short plain --save run.saved --fault labeler=silence@2")
    expect first.stdout.contains("filler   lemonade   none\nlabeler  (unknown)  none\n")

    second = run_command("short plain --resume run.saved --fault filler=refuse")
    expect second.stdout.starts_with(
      "Changed over from cola to lemonade.\nItem 2 was set aside earlier.\n\n"
    )
    expect second.stderr == """
      Staging lemonade on 1 machine.
      Every machine has confirmed its settings.
      Admitting lemonade.
      Switched labeler.

      """
  })
}

test "old items are made up, and so are the added ones that a later stop sets aside"
    with scenarios {
  with_tool(() => {
    write_short_line(filler_and_labeler(rejected: 5, labeler_ms: 620), old_items: 7)
    first = run_command("short tall --save run.saved --fault labeler=jam@2")
    expect first.exit_code == 3
    expect first.stdout == """
      Stopped during the change from cola to lemonade.
      labeler jammed.
      Set aside items 2-3, last seen going into labeler.
      Leave items 4-5 on the line, going into filler.

      machine  set for  rejected items
      filler   cola     none
      labeler  cola     none

      5 admitted = 1 finished + 0 rejected + 2 set aside + 2 on the line

      """

    second = run_command("short tall --resume run.saved --make-up --fault filler=jam@8")
    expect second.exit_code == 3
    expect second.stdout == """
      Stopped during the change from cola to lemonade.
      filler jammed.
      Set aside items 8-9, last seen going into filler.
      Leave item 7 on the line, going into labeler.
      The cola batch now ends at item 9.
      Items 2-3 were set aside earlier.

      machine  set for  rejected items
      filler   cola     5
      labeler  cola     none

      9 admitted = 3 finished + 1 rejected + 4 set aside + 1 on the line

      """

    third = run_command("short tall --resume run.saved --fault labeler=refuse")
    expect third.exit_code == 3
    expect third.stdout == """
      Stopped during the change from cola to lemonade.
      labeler refused the new settings.
      No items need to be set aside.
      Leave item 7 on the line, going into labeler.
      The cola batch now ends at item 9.
      Items 2-3, 8-9 were set aside earlier.

      machine  set for  rejected items
      filler   cola     5
      labeler  cola     none

      9 admitted = 3 finished + 1 rejected + 4 set aside + 1 on the line

      """

    fourth = run_command("short tall --resume run.saved --make-up")
    expect fourth.exit_code == 0
    expect fourth.stdout == """
      Changed over from cola to lemonade.
      The cola batch now ends at item 11.
      Items 2-3, 8-9 were set aside earlier.

      machine  set for   rejected items
      filler   lemonade  5
      labeler  lemonade  none

      16 admitted = 8 finished + 1 rejected + 4 set aside + 3 on the line

      """
  })
}

test "with nothing to make up, the option changes nothing" with scenarios {
  option = each(" --make-up", "")
  with_tool(() => {
    write_short_line(filler_and_labeler(rejected: 1, labeler_ms: 660), old_items: 2)
    first = run_command("short tall --save run.saved --fault labeler=jam@3")
    expect first.exit_code == 3
    expect first.stdout == """
      Stopped during the change from cola to lemonade.
      labeler jammed.
      Set aside items 3-4, last seen going into labeler.
      Leave items 5-6 on the line, going into filler.

      machine  set for   rejected items
      filler   lemonade  1
      labeler  lemonade  none

      6 admitted = 1 finished + 1 rejected + 2 set aside + 2 on the line

      """

    second = run_command("short tall --resume run.saved{option}")
    expect second.exit_code == 0
    expect second.stdout == """
      Changed over from cola to lemonade.
      Items 3-4 were set aside earlier.

      machine  set for   rejected items
      filler   lemonade  1
      labeler  lemonade  none

      11 admitted = 5 finished + 1 rejected + 2 set aside + 3 on the line

      """
  })
}

test "--make-up is refused without --resume" with scenarios {
  options = each("--make-up", "--make-up --save run.saved")
  with_tool(() => {
    write_short_line(filler_and_labeler(rejected: 1, labeler_ms: 660), old_items: 2)
    run = run_command("short tall {options}")
    expect run.exit_code == 2 and run.stdout == "" and run.stderr.contains("--make-up")
    expect read_file("run.saved") is none
  })
}

test "--make-up is refused once the new product has begun, and the stop is kept" with scenarios {
  (infeed_ms, reason) = each((10, "a new item has been admitted"), (1000, "a machine is set for"))
  with_tool(() => {
    write_short_line([fast_filler, steady_labeler], old_items: 2, infeed_ms)
    first = run_command("short plain --save run.saved --fault labeler=jam@2")
    expect first.stdout.contains("Set aside item 2,") and first.stdout.contains("filler   lemonade")

    expect_refused("short plain --make-up", "too late for --make-up, since {reason}")

    second = run_command("short plain --resume run.saved")
    expect second.exit_code == 0 and not second.stdout.contains("batch")
  })
}

test "the batch only grows once for a stop, even if Ctrl-C comes before it's made" with scenarios {
  with_tool(() => {
    write_short_line(filler_and_labeler(rejected: 5, labeler_ms: 620), old_items: 7)
    expect run_command("short tall --save run.saved --fault labeler=jam@2").exit_code == 3
    for option in ["--make-up", "--make-up", "", "--make-up"] {
      process = start_command("short tall --resume run.saved {option}")
      wait(100ms)
      process.signal(:int)
      expect process.wait_for_exit(1s) == 130
      expect process.stdout().contains("The cola batch now ends at item 9.\nItems 2-3 were set")
    }
  })
}

// The program wrote this before it had --make-up.
const older_stop = `{"line":{"product":"cola","old_items":7,"infeed_ms":10,"machines":[`
  + `{"name":"filler","cycle_ms":280,"prepare_ms":0,"conveyor":2,`
  + `"limits":{"volume_ml":{"min":250.000000,"max":1000.000000}},"rejects":[5]},`
  + `{"name":"labeler","cycle_ms":620,"prepare_ms":0,"conveyor":2,"limits":{},"rejects":[]}]},`
  + `"product":"lemonade","settings":[{"volume_ml":750.000000},{}],`
  + `"stop":{"places":["finished",{"set_aside":1},{"set_aside":1},{"on_line":0},{"on_line":0}],`
  + `"switched":[false,false]}}`
  + "\n7933847336356352126\n"

test "a stop that was saved before --make-up can be resumed, with it or without" with scenarios {
  (option, batch) = each(("", ""), ("--make-up", "The cola batch now ends at item 9.\n"))
  with_tool(() => {
    write_short_line(filler_and_labeler(rejected: 5, labeler_ms: 620), old_items: 7)
    write_file("run.saved", older_stop)
    run = run_command("short tall --resume run.saved {option}")
    expect run.exit_code == 0
    expect run.stdout.starts_with("Changed over from cola to lemonade.\n{batch}Items 2-3 were set")
  })
}

// Expects the report, and that nothing moves and the file is left as it was.
fn expect_shown(arguments: Str, report: Str) {
  before = read_file("run.saved")
  expect run_command("{arguments} --show run.saved") == CommandResult { stdout: report }
  expect read_file("run.saved") == before
}

test "a report that was lost can be had again" with scenarios {
  sim.set_max_delay(0ms)
  with_tool(() => {
    process = start_command("line lemonade --fault filler=stall@10 --save run.saved")
    wait(2s)
    process.close_output()
    process.signal(:int)
    expect process.wait_for_exit(1s) == 130 and process.stderr().contains("--show")

    expect_shown(
      "line lemonade",
      """
        Interrupted during the change from cola to lemonade.
        filler was overdue when the line stopped.
        Set aside items 10-15, last seen going into filler.
        Leave items 16-19 on the line, going into rinser.

        machine  set for  rejected items
        rinser   cola     none
        filler   cola     7
        capper   cola     none
        labeler  cola     none

        19 admitted = 8 finished + 1 rejected + 6 set aside + 4 on the line

        """,
    )
  })
}

data Trial {
  machine: Station,
  kind: defects.Kind,
  item: EarlyItem,
  ctrl_c_after: u8?,
  make_up: Bool,
}

type Station = rinser | filler | capper | labeler
type EarlyItem = Int where 1 <= it <= 35

test "whatever stops the line, and however often, its report is shown word for word" (
  first: Trial,
  later: List<Trial>,
) with scenarios {
  set_time_limit(120s)
  with_tool(() => {
    for at, trial in [first] + later.first_items(2) {
      item: layout.Item? = if trial.kind.strikes_at_item { trial.item } else { none }
      fault = defects.Request { name: trial.machine.name, kind: trial.kind, item }
      option = if at == 0 {
        "--save"
      } else if trial.make_up {
        "--make-up --resume"
      } else {
        "--resume"
      }

      process = start_command("line lemonade --fault {fault} {option} run.saved")
      if trial.ctrl_c_after is some(tick) {
        wait(100ms + 10ms * Int(tick))
        if process.exit_code() is none { process.signal(:int) }
      }

      exit_code = process.wait_for_exit(1m)
      if exit_code is not some(3 | 130) { return }
      expect_shown("line lemonade", process.stdout())
    }
  })
}

test "a lost report doesn't point to --show unless a stop was saved" with scenarios {
  options = each("--fault capper=jam@12", "--save run.saved", "--save full --fault capper=jam@12")
  with_tool(() => {
    process = start_command("line lemonade {options}")
    wait(100ms)
    write_file("full", "mine")
    process.close_output()
    expect process.wait_for_exit(1m) == 4
    expect process.stderr().contains("report was lost") and not process.stderr().contains("--show")
  })
}

test "a stop that has been shown can still be resumed, and so can the next" with scenarios {
  with_tool(() => {
    write_short_line(filler_and_labeler(rejected: 1, labeler_ms: 660), old_items: 8)
    first = run_command("short tall --save run.saved --fault labeler=jam@3")
    expect first.exit_code == 3
    expect first.stdout == """
      Stopped during the change from cola to lemonade.
      labeler jammed.
      Set aside items 3-4, last seen going into labeler.
      Leave items 5-6 on the line, going into filler.

      machine  set for  rejected items
      filler   cola     1
      labeler  cola     none

      6 admitted = 1 finished + 1 rejected + 2 set aside + 2 on the line

      """
    expect_shown("short tall", first.stdout)

    second = run_command("short tall --resume run.saved --make-up --fault labeler=restart@6")
    expect second.exit_code == 3
    expect second.stdout == """
      Stopped during the change from cola to lemonade.
      labeler restarted, and lost its counter and any new settings.
      Set aside items 6-7, last seen going into labeler.
      Leave items 8-9 on the line, going into filler.
      The cola batch now ends at item 10.
      Items 3-4 were set aside earlier.

      machine  set for  rejected items
      filler   cola     1
      labeler  cola     none

      9 admitted = 2 finished + 1 rejected + 4 set aside + 2 on the line

      """
    expect_shown("short tall", second.stdout)

    third = run_command("short tall --resume run.saved --patience 0")
    expect third.exit_code == 0
    expect third.stdout == """
      Changed over from cola to lemonade.
      The cola batch now ends at item 10.
      Items 3-4, 6-7 were set aside earlier.

      machine  set for   rejected items
      filler   lemonade  1
      labeler  lemonade  none

      15 admitted = 7 finished + 1 rejected + 4 set aside + 3 on the line

      """
  })
}

test "--show is refused with any option that would move the line" with scenarios {
  option = each(
    "--save other.saved",
    "--resume run.saved",
    "--make-up",
    "--fault capper=hang",
    "--save other.saved --resume run.saved",
  )
  with_tool(() => {
    save_a_jam()
    before = read_file("run.saved")
    run = run_command("line lemonade --show run.saved {option}")
    expect run.exit_code == 2 and run.stdout == "" and run.stderr.contains("--show")
    expect read_file("run.saved") == before
  })
}

test "a stop that's missing, damaged or another run's isn't shown" with scenarios {
  with_tool(() => {
    expect_refused("line lemonade", "no such file", option: "--show")

    save_a_jam()
    write_file("other", lemonade.replace("750", each("500", "1500")))
    expect_refused("line other", "another line file or recipe", option: "--show")

    write_file("run.saved", "")
    expect_refused("line lemonade", "damaged", option: "--show")
  })
}

test "a stop that was saved before --show is shown as stopped, with no faults" with scenarios {
  with_tool(() => {
    write_short_line(filler_and_labeler(rejected: 5, labeler_ms: 620), old_items: 7)
    write_file("run.saved", older_stop)
    expect_shown(
      "short tall",
      """
        Stopped during the change from cola to lemonade.
        Set aside items 2-3, last seen going into labeler.
        Leave items 4-5 on the line, going into filler.

        machine  set for  rejected items
        filler   cola     none
        labeler  cola     none

        5 admitted = 1 finished + 0 rejected + 2 set aside + 2 on the line

        """,
    )
  })
}
