// Making up old items with --make-up.
import server/scenarios { read_file, run_command, start_command, wait, write_file }
import /src/main {
  expect_refused, fast_filler, filler_and_labeler, older_stop, steady_labeler, with_tool,
  write_short_line,
}

test "old items are made up, and so are the added ones that a later stop sets aside"
    with scenarios {
  with_tool(() => {
    write_short_line(filler_and_labeler(rejected: 5, labeler_ms: 620), old_items: 7)
    first = run_command("short tall --save run.saved --fault labeler=jam@2")
    expect first.exit_code == 3
    expect first.stdout == """
      Stopped during the change from cola to lemonade.
      labeler jammed.
      Set aside items 2-3, last seen going into labeler.
      Leave items 4-5 on the line, going into filler.

      machine  set for  rejected items
      filler   cola     none
      labeler  cola     none

      5 admitted = 1 finished + 0 rejected + 2 set aside + 2 on the line

      """

    second = run_command("short tall --resume run.saved --make-up --fault filler=jam@8")
    expect second.exit_code == 3
    expect second.stdout == """
      Stopped during the change from cola to lemonade.
      filler jammed.
      Set aside items 8-9, last seen going into filler.
      Leave item 7 on the line, going into labeler.
      The cola batch now ends at item 9.
      Items 2-3 were set aside earlier.

      machine  set for  rejected items
      filler   cola     5
      labeler  cola     none

      9 admitted = 3 finished + 1 rejected + 4 set aside + 1 on the line

      """

    third = run_command("short tall --resume run.saved --fault labeler=refuse")
    expect third.exit_code == 3
    expect third.stdout == """
      Stopped during the change from cola to lemonade.
      labeler refused the new settings.
      No items need to be set aside.
      Leave item 7 on the line, going into labeler.
      The cola batch now ends at item 9.
      Items 2-3, 8-9 were set aside earlier.

      machine  set for  rejected items
      filler   cola     5
      labeler  cola     none

      9 admitted = 3 finished + 1 rejected + 4 set aside + 1 on the line

      """

    fourth = run_command("short tall --resume run.saved --make-up")
    expect fourth.exit_code == 0
    expect fourth.stdout == """
      Changed over from cola to lemonade.
      The cola batch now ends at item 11.
      Items 2-3, 8-9 were set aside earlier.

      machine  set for   rejected items
      filler   lemonade  5
      labeler  lemonade  none

      16 admitted = 8 finished + 1 rejected + 4 set aside + 3 on the line

      """
  })
}

test "with nothing to make up, the option changes nothing" with scenarios {
  option = each(" --make-up", "")
  with_tool(() => {
    write_short_line(filler_and_labeler(rejected: 1, labeler_ms: 660), old_items: 2)
    first = run_command("short tall --save run.saved --fault labeler=jam@3")
    expect first.exit_code == 3
    expect first.stdout == """
      Stopped during the change from cola to lemonade.
      labeler jammed.
      Set aside items 3-4, last seen going into labeler.
      Leave items 5-6 on the line, going into filler.

      machine  set for   rejected items
      filler   lemonade  1
      labeler  lemonade  none

      6 admitted = 1 finished + 1 rejected + 2 set aside + 2 on the line

      """

    second = run_command("short tall --resume run.saved{option}")
    expect second.exit_code == 0
    expect second.stdout == """
      Changed over from cola to lemonade.
      Items 3-4 were set aside earlier.

      machine  set for   rejected items
      filler   lemonade  1
      labeler  lemonade  none

      11 admitted = 5 finished + 1 rejected + 2 set aside + 3 on the line

      """
  })
}

test "the batch only grows once for a stop, even if Ctrl-C comes before it's made" with scenarios {
  with_tool(() => {
    write_short_line(filler_and_labeler(rejected: 5, labeler_ms: 620), old_items: 7)
    expect run_command("short tall --save run.saved --fault labeler=jam@2").exit_code == 3
    for option in ["--make-up", "--make-up", "", "--make-up"] {
      process = start_command("short tall --resume run.saved {option}")
      wait(100ms)
      process.signal(:int)
      expect process.wait_for_exit(1s) == 130
      expect process.stdout().contains("The cola batch now ends at item 9.\nItems 2-3 were set")
    }
  })
}

test "a stop that was saved before --make-up can be resumed, with it or without" with scenarios {
  (option, batch) = each(("", ""), ("--make-up", "The cola batch now ends at item 9.\n"))
  with_tool(() => {
    write_short_line(filler_and_labeler(rejected: 5, labeler_ms: 620), old_items: 7)
    write_file("run.saved", older_stop)
    run = run_command("short tall --resume run.saved {option}")
    expect run.exit_code == 0
    expect run.stdout.starts_with("Changed over from cola to lemonade.\n{batch}Items 2-3 were set")
  })
}

test "--make-up is refused without --resume" with scenarios {
  options = each("--make-up", "--make-up --save run.saved")
  with_tool(() => {
    write_short_line(filler_and_labeler(rejected: 1, labeler_ms: 660), old_items: 2)
    run = run_command("short tall {options}")
    expect run.exit_code == 2 and run.stdout == "" and run.stderr.contains("--make-up")
    expect read_file("run.saved") is none
  })
}

test "--make-up is refused once the new product has begun, and the stop is kept" with scenarios {
  (infeed_ms, reason) = each((10, "a new item has been admitted"), (1000, "a machine is set for"))
  with_tool(() => {
    write_short_line([fast_filler, steady_labeler], old_items: 2, infeed_ms)
    first = run_command("short plain --save run.saved --fault labeler=jam@2")
    expect first.stdout.contains("Set aside item 2,") and first.stdout.contains("filler   lemonade")

    expect_refused("short plain --make-up", "too late for --make-up, since {reason}")

    second = run_command("short plain --resume run.saved")
    expect second.exit_code == 0 and not second.stdout.contains("batch")
  })
}
