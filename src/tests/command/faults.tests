// What the report says after a fault, also while the first new item is awaited.
import server/scenarios { run_command }
import /src/main { report_after, steady_filler, steady_labeler, with_tool, write_short_line }

test "a restart sets aside the items that got the old settings" with scenarios {
  with_tool(() => {
    expect report_after("filler=restart@33") == """
      Stopped during the change from cola to lemonade.
      filler restarted, and lost its counter and any new settings.
      Set aside items 33-38, last seen going into filler.
      Leave items 39-41 on the line, going into rinser.
      Leave items 31-32 on the line, going into capper.
      Leave items 22-28 on the line, going into labeler.

      machine  set for   rejected items
      rinser   lemonade  none
      filler   cola      7, 29
      capper   lemonade  30
      labeler  cola      18

      41 admitted = 19 finished + 4 rejected + 6 set aside + 12 on the line

      """
  })
}

test "each fault is named, with its stretch of items" with scenarios {
  (fault, expected) = each(
    ("capper=jam@12", "capper jammed.\nSet aside items 12-13, last seen going into capper.\n"),
    ("capper=silence@25", "capper didn't answer.\nSet aside items 25-28, 30, last seen going"),
    ("capper=silence@25", "capper   (unknown)  none\n"),
    ("capper=stall@12", "capper stopped moving items.\nSet aside items 12-17, last seen going"),
    ("labeler=stick", "labeler refused a command.\nNo items need to be set aside.\n"),
  )
  with_tool(() => { expect report_after(fault).contains(expected) })
}

test "a fault at the last machine's first new item stops the line" with scenarios {
  (kind, words) = each(
    ("restart", "restarted, and lost its counter and any new settings"),
    ("jam", "jammed"),
    ("stall", "stopped moving items"),
    ("silence", "didn't answer"),
  )
  with_tool(() => {
    report = report_after("labeler={kind}@31").replace("Set aside items", "Set aside item")
    expect report.contains("\nlabeler {words}.\nSet aside item 31")
  })
}

test "an item that a restarted machine passed on isn't a finished one" with scenarios {
  with_tool(() => {
    write_short_line([steady_filler, steady_labeler], old_items: 1, infeed_ms: 1000)
    run = run_command("short plain --fault labeler=restart@2")
    expect run.exit_code == 3
    expect run.stdout == """
      Stopped during the change from cola to lemonade.
      labeler restarted, and lost its counter and any new settings.
      Set aside item 2, last seen going into labeler.

      machine  set for   rejected items
      filler   lemonade  none
      labeler  cola      none

      2 admitted = 1 finished + 0 rejected + 1 set aside + 0 on the line

      """
  })
}

test "a changeover waits on when the first new items are rejected" with scenarios {
  filler = `{"name": "filler", "cycle_ms": 220, "rejects": [2]}`
  labeler = `{"name": "labeler", "cycle_ms": 270, "rejects": [3]}`
  with_tool(() => {
    write_short_line([filler, labeler], old_items: 1, infeed_ms: 1000)
    run = run_command("short plain --fault labeler=jam@4")
    expect run.exit_code == 3
    expect run.stdout == """
      Stopped during the change from cola to lemonade.
      labeler jammed.
      Set aside item 4, last seen going into labeler.

      machine  set for   rejected items
      filler   lemonade  2
      labeler  lemonade  3

      4 admitted = 1 finished + 2 rejected + 1 set aside + 0 on the line

      """
  })
}

test "a changeover with no old items waits for a new one too" with scenarios {
  with_tool(() => {
    write_short_line([steady_filler, steady_labeler], old_items: 0, infeed_ms: 1000)
    run = run_command("short plain --fault labeler=jam@1")
    expect run.exit_code == 3
    expect run.stdout == """
      Stopped during the change from cola to lemonade.
      labeler jammed.
      Set aside item 1, last seen going into labeler.

      machine  set for   rejected items
      filler   lemonade  none
      labeler  lemonade  none

      1 admitted = 0 finished + 0 rejected + 1 set aside + 0 on the line

      """
  })
}
