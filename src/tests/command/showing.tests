// Reports that are lost, and printing one again with --show.
import sim
import server/scenarios { CommandResult, read_file, run_command, start_command, wait, write_file }
import /src/defects
import /src/layout
import /src/main {
  expect_refused, fast_filler, filler_and_labeler, lemonade, older_stop, save_a_jam, with_tool,
  write_short_line,
}

// Expects the report, and that nothing moves and the file is left as it was.
fn expect_shown(arguments: Str, report: Str) {
  before = read_file("run.saved")
  expect run_command("{arguments} --show run.saved") == CommandResult { stdout: report }
  expect read_file("run.saved") == before
}

test "a report that can't be written has its own exit code" with scenarios {
  with_tool(() => {
    process = start_command("line lemonade")
    process.close_output()
    expect process.wait_for_exit(1m) == 4
    expect process.stderr().contains("the report was lost")
  })
}

test "a stop is saved even if its report is lost" with scenarios {
  with_tool(() => {
    process = start_command("line lemonade --save run.saved --fault capper=jam@12")
    process.close_output()
    expect process.wait_for_exit(1m) == 4 and read_file("run.saved") is not none
    expect process.stderr().contains("--show run.saved")
  })
}

test "a lost report doesn't point to --show unless a stop was saved" with scenarios {
  options = each("--fault capper=jam@12", "--save run.saved", "--save full --fault capper=jam@12")
  with_tool(() => {
    process = start_command("line lemonade {options}")
    wait(100ms)
    write_file("full", "mine")
    process.close_output()
    expect process.wait_for_exit(1m) == 4
    expect process.stderr().contains("report was lost") and not process.stderr().contains("--show")
  })
}

test "a report that was lost can be had again" with scenarios {
  sim.set_max_delay(0ms)
  with_tool(() => {
    process = start_command("line lemonade --fault filler=stall@10 --save run.saved")
    wait(2s)
    process.close_output()
    process.signal(:int)
    expect process.wait_for_exit(1s) == 130 and process.stderr().contains("--show")

    expect_shown(
      "line lemonade",
      """
        Interrupted during the change from cola to lemonade.
        filler was overdue when the line stopped.
        Set aside items 10-15, last seen going into filler.
        Leave items 16-19 on the line, going into rinser.

        machine  set for  rejected items
        rinser   cola     none
        filler   cola     7
        capper   cola     none
        labeler  cola     none

        19 admitted = 8 finished + 1 rejected + 6 set aside + 4 on the line

        """,
    )
  })
}

data Trial {
  machine: Station,
  kind: defects.Kind,
  item: EarlyItem,
  ctrl_c_after: u8?,
  make_up: Bool,
}

type Station = rinser | filler | capper | labeler
type EarlyItem = Int where 1 <= it <= 35

test "whatever stops the line, and however often, its report is shown word for word" (
  first: Trial,
  later: List<Trial>,
) with scenarios {
  set_time_limit(120s)
  with_tool(() => {
    for at, trial in [first] + later.first_items(2) {
      item: layout.Item? = if trial.kind.strikes_at_item { trial.item } else { none }
      fault = defects.Request { name: trial.machine.name, kind: trial.kind, item }
      option = if at == 0 {
        "--save"
      } else if trial.make_up {
        "--make-up --resume"
      } else {
        "--resume"
      }

      process = start_command("line lemonade --fault {fault} {option} run.saved")
      if trial.ctrl_c_after is some(tick) {
        wait(100ms + 10ms * Int(tick))
        if process.exit_code() is none { process.signal(:int) }
      }

      exit_code = process.wait_for_exit(1m)
      if exit_code is not some(3 | 130) { return }
      expect_shown("line lemonade", process.stdout())
    }
  })
}

test "a stop that has been shown can still be resumed, and so can the next" with scenarios {
  with_tool(() => {
    write_short_line(filler_and_labeler(rejected: 1, labeler_ms: 660), old_items: 8)
    first = run_command("short tall --save run.saved --fault labeler=jam@3")
    expect first.exit_code == 3
    expect first.stdout == """
      Stopped during the change from cola to lemonade.
      labeler jammed.
      Set aside items 3-4, last seen going into labeler.
      Leave items 5-6 on the line, going into filler.

      machine  set for  rejected items
      filler   cola     1
      labeler  cola     none

      6 admitted = 1 finished + 1 rejected + 2 set aside + 2 on the line

      """
    expect_shown("short tall", first.stdout)

    second = run_command("short tall --resume run.saved --make-up --fault labeler=restart@6")
    expect second.exit_code == 3
    expect second.stdout == """
      Stopped during the change from cola to lemonade.
      labeler restarted, and lost its counter and any new settings.
      Set aside items 6-7, last seen going into labeler.
      Leave items 8-9 on the line, going into filler.
      The cola batch now ends at item 10.
      Items 3-4 were set aside earlier.

      machine  set for  rejected items
      filler   cola     1
      labeler  cola     none

      9 admitted = 2 finished + 1 rejected + 4 set aside + 2 on the line

      """
    expect_shown("short tall", second.stdout)

    third = run_command("short tall --resume run.saved --patience 0")
    expect third.exit_code == 0
    expect third.stdout == """
      Changed over from cola to lemonade.
      The cola batch now ends at item 10.
      Items 3-4, 6-7 were set aside earlier.

      machine  set for   rejected items
      filler   lemonade  1
      labeler  lemonade  none

      15 admitted = 7 finished + 1 rejected + 4 set aside + 3 on the line

      """
  })
}

const interrupted_stop = `{"line":{"product":"cola","old_items":2,"infeed_ms":10,"machines":[`
  + `{"name":"filler","cycle_ms":20,"prepare_ms":0,"conveyor":3,"limits":{},"rejects":[]}]},`
  + `"product":"lemonade","settings":[{}],`
  + `"stop":{"places":["finished",{"set_aside":0}],"switched":[false],"made_up":0,`
  + `"faults":[{"source":{"machine":0},"trouble":"overdue"}],"is_interrupted":true}}`
  + "\n17690513317587569440\n"

test "a stop's file keeps its format, so that earlier ones are still shown" with scenarios {
  with_tool(() => {
    write_short_line([fast_filler], old_items: 2)
    process = start_command("short plain --save run.saved --fault filler=stall@2")
    wait(1s)
    process.signal(:term)
    expect process.wait_for_exit(1s) == 143 and read_file("run.saved") == interrupted_stop
    expect_shown("short plain", process.stdout())
  })
}

test "a stop that was saved before --show is shown as stopped, with no faults" with scenarios {
  with_tool(() => {
    write_short_line(filler_and_labeler(rejected: 5, labeler_ms: 620), old_items: 7)
    write_file("run.saved", older_stop)
    expect_shown(
      "short tall",
      """
        Stopped during the change from cola to lemonade.
        Set aside items 2-3, last seen going into labeler.
        Leave items 4-5 on the line, going into filler.

        machine  set for  rejected items
        filler   cola     none
        labeler  cola     none

        5 admitted = 1 finished + 0 rejected + 2 set aside + 2 on the line

        """,
    )
  })
}

test "--show is refused with any option that would move the line" with scenarios {
  option = each(
    "--save other.saved",
    "--resume run.saved",
    "--make-up",
    "--fault capper=hang",
    "--save other.saved --resume run.saved",
  )
  with_tool(() => {
    save_a_jam()
    before = read_file("run.saved")
    run = run_command("line lemonade --show run.saved {option}")
    expect run.exit_code == 2 and run.stdout == "" and run.stderr.contains("--show")
    expect read_file("run.saved") == before
  })
}

test "a stop that's missing, damaged or another run's isn't shown" with scenarios {
  with_tool(() => {
    expect_refused("line lemonade", "no such file", option: "--show")

    save_a_jam()
    write_file("other", lemonade.replace("750", each("500", "1500")))
    expect_refused("line other", "another line file or recipe", option: "--show")

    write_file("run.saved", "")
    expect_refused("line lemonade", "damaged", option: "--show")
  })
}
