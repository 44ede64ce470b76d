// Going on from a saved stop with --resume.
import server/scenarios { check_concurrent, read_file, run_command, write_file }
import /src/main {
  expect_refused, fast_filler, lemonade, save_a_jam, steady_filler, steady_labeler, with_tool,
  write_short_line,
}

test "a jammed line is resumed, but only once and with its own recipe" with scenarios {
  machines: List<Text> = [
    `{"name": "filler", "cycle_ms": 220, "conveyor": 3, "rejects": [6],`
      + ` "limits": {"volume_ml": {"min": 250, "max": 1000}}}`,
    `{"name": "labeler", "cycle_ms": 500, "conveyor": 3, "rejects": [1]}`,
  ]
  with_tool(() => {
    write_short_line(machines, old_items: 8)
    write_file("other", `{"product": "lemonade", "settings": {"filler": {"volume_ml": 500}}}`)

    first = run_command("short tall --save run.saved --fault labeler=jam@2")
    expect first.exit_code == 3
    expect first.stdout == """
      Stopped during the change from cola to lemonade.
      labeler jammed.
      Set aside items 2-4, last seen going into labeler.
      Leave items 5-7 on the line, going into filler.

      machine  set for  rejected items
      filler   cola     none
      labeler  cola     1

      7 admitted = 0 finished + 1 rejected + 3 set aside + 3 on the line

      """

    expect_refused("short other", "another line file or recipe")

    second = run_command("short tall --resume run.saved")
    expect second.exit_code == 0
    expect second.stdout == """
      Changed over from cola to lemonade.
      Items 2-4 were set aside earlier.

      machine  set for   rejected items
      filler   lemonade  6
      labeler  lemonade  1

      15 admitted = 5 finished + 2 rejected + 3 set aside + 5 on the line

      """

    expect_refused("short tall", "no such file")
  })
}

test "a half-switched line is resumed three times" with scenarios {
  machines: List<Text> = [
    `{"name": "rinser", "cycle_ms": 150, "conveyor": 2}`,
    `{"name": "filler", "cycle_ms": 270, "conveyor": 2}`,
    `{"name": "labeler", "cycle_ms": 600, "conveyor": 2}`,
  ]
  with_tool(() => {
    write_short_line(machines, old_items: 1)
    first = run_command("short plain --save run.saved --fault filler=restart@3")
    expect first.exit_code == 3
    expect first.stdout == """
      Stopped during the change from cola to lemonade.
      filler restarted, and lost its counter and any new settings.
      Set aside items 3-4, last seen going into filler.
      Leave items 5-6 on the line, going into rinser.
      Leave item 2 on the line, going into labeler.

      machine  set for   rejected items
      rinser   lemonade  none
      filler   cola      none
      labeler  lemonade  none

      6 admitted = 1 finished + 0 rejected + 2 set aside + 3 on the line

      """

    second = run_command("short plain --resume run.saved --fault filler=hang --patience 1s")
    expect second.exit_code == 3
    expect second.stdout == """
      Stopped during the change from cola to lemonade.
      filler didn't confirm the new settings in time.
      No items need to be set aside.
      Leave items 5-6 on the line, going into rinser.
      Leave item 2 on the line, going into labeler.
      Items 3-4 were set aside earlier.

      machine  set for   rejected items
      rinser   lemonade  none
      filler   cola      none
      labeler  lemonade  none

      6 admitted = 1 finished + 0 rejected + 2 set aside + 3 on the line

      """

    third = run_command("short plain --resume run.saved --fault labeler=jam@6")
    expect third.exit_code == 3
    expect third.stdout == """
      Stopped during the change from cola to lemonade.
      labeler jammed.
      Set aside items 6-7, last seen going into labeler.
      Leave items 10-11 on the line, going into rinser.
      Leave items 8-9 on the line, going into filler.
      Items 3-4 were set aside earlier.

      machine  set for   rejected items
      rinser   lemonade  none
      filler   lemonade  none
      labeler  lemonade  none

      11 admitted = 3 finished + 0 rejected + 4 set aside + 4 on the line

      """

    fourth = run_command("short plain --resume run.saved")
    expect fourth.exit_code == 0
    expect fourth.stdout == """
      Changed over from cola to lemonade.
      Items 3-4, 6-7 were set aside earlier.

      machine  set for   rejected items
      rinser   lemonade  none
      filler   lemonade  none
      labeler  lemonade  none

      18 admitted = 9 finished + 0 rejected + 4 set aside + 5 on the line

      """
  })
}

test "a machine that was unknown is staged and switched again" with scenarios {
  with_tool(() => {
    write_short_line([steady_filler, steady_labeler], old_items: 1, infeed_ms: 5000)
    first = run_command("short plain --save run.saved --fault labeler=silence@2")
    expect first.stdout.contains("filler   lemonade   none\nlabeler  (unknown)  none\n")

    second = run_command("short plain --resume run.saved --fault filler=refuse")
    expect second.stdout.starts_with(
      "Changed over from cola to lemonade.\nItem 2 was set aside earlier.\n\n"
    )
    expect second.stderr == """
      Staging lemonade on 1 machine.
      Every machine has confirmed its settings.
      Admitting lemonade.
      Switched labeler.

      """
  })
}

test "a resumption that's refused leaves the file as it was" with scenarios {
  with_tool(() => {
    save_a_jam()
    write_file("magnum", lemonade.replace("750", "1500"))
    expect_refused("line magnum", "another line file or recipe")
    expect_refused("line missing", "no such file")

    before = read_file("run.saved")
    for option in ["--save other.saved", "--fault corker=hang"] {
      run = run_command("line lemonade --resume run.saved {option}")
      expect run.exit_code == 2 and run.stdout == "" and read_file("run.saved") == before
    }

    write_file("run.saved", each("", "not a saved stop\n"))
    expect_refused("line lemonade", "damaged")
  })
}

test "a stop is still resumed after a --save and a --make-up have been refused" with scenarios {
  machines: List<Text> = [
    `{"name": "filler", "cycle_ms": 200, "conveyor": 2}`,
    `{"name": "labeler", "cycle_ms": 620, "conveyor": 2}`,
  ]
  with_tool(() => {
    write_short_line(machines, old_items: 2)
    first = run_command("short plain --save run.saved --fault labeler=jam@2")
    expect first.exit_code == 3
    expect first.stdout == """
      Stopped during the change from cola to lemonade.
      labeler jammed.
      Set aside item 2, last seen going into labeler.
      Leave items 3-4 on the line, going into filler.

      machine  set for   rejected items
      filler   lemonade  none
      labeler  cola      none

      4 admitted = 1 finished + 0 rejected + 1 set aside + 2 on the line

      """

    before = read_file("run.saved")
    second = run_command("short plain --save run.saved")
    expect second.exit_code == 2 and second.stdout == "" and second.stderr.contains("exists")
    expect read_file("run.saved") == before
    expect_refused("short plain --make-up", "--make-up")

    last = run_command("short plain --resume run.saved")
    expect last.exit_code == 0 and read_file("run.saved") is none
    expect last.stdout == """
      Changed over from cola to lemonade.
      Item 2 was set aside earlier.

      machine  set for   rejected items
      filler   lemonade  none
      labeler  lemonade  none

      9 admitted = 5 finished + 0 rejected + 1 set aside + 3 on the line

      """
  })
}

test "of two runs that resume a stop at once, only one gets it" with scenarios {
  with_tool(() => {
    write_short_line([fast_filler], old_items: 1)
    _ = run_command("short plain --save run.saved --fault filler=jam@1")
    check_concurrent("short plain --resume run.saved", "short plain --resume run.saved")
  })
}
