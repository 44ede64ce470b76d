// Machines that have stalled, or are overdue when the line stops.
import sim
import server/scenarios { run_command, start_command, wait, write_file }
import /src/main {
  fast_filler, fast_rinser, line, report_after, slow_labeler, with_tool, write_short_line,
}

test "a stall sets aside its own machine's items, and leaves those that it holds up"
    with scenarios {
  machines: List<Text> = [
    `{"name": "filler", "cycle_ms": 20, "conveyor": 3, "rejects": [2]}`,
    `{"name": "labeler", "cycle_ms": 20, "conveyor": 2}`,
  ]
  with_tool(() => {
    write_short_line(machines, old_items: 10)
    run = run_command("short plain --fault labeler=stall@3 --patience 1s")
    expect run.exit_code == 3
    expect run.stdout == """
      Stopped during the change from cola to lemonade.
      labeler stopped moving items.
      Set aside items 3-4, last seen going into labeler.
      Leave items 5-7 on the line, going into filler.

      machine  set for  rejected items
      filler   cola     2
      labeler  cola     none

      7 admitted = 1 finished + 1 rejected + 2 set aside + 3 on the line

      """
  })
}

test "a stall on a new item isn't reported as a changeover" with scenarios {
  with_tool(() => {
    expect report_after("rinser=stall@31").contains(
      "rinser stopped moving items.\nSet aside items 31-34, last seen going into rinser.\n"
    )
  })
}

test "a line that has stalled isn't left running when the changeover is called off" with scenarios {
  with_tool(() => {
    expect report_after("filler=stall@3 --fault capper=garble")
      .contains("filler stopped moving items.\nSet aside items 3-8, last seen going into filler.\n")
  })
}

test "a stall is noticed while older items are still moving" with scenarios {
  with_tool(() => {
    expect report_after("rinser=stall@31 --fault labeler=stick --patience 200ms").contains(
      "rinser stopped moving items.\nSet aside items 31-34, last seen going into rinser.\n"
    )
  })
}

test "a machine that's slower than the patience hasn't stalled" with scenarios {
  with_tool(() => {
    slow = line.replace(`"cycle_ms": 90`, `"cycle_ms": 900`)
    write_file("slow", slow.replace(`"old_items": 30`, `"old_items": 3`))
    expect run_command("slow lemonade --patience 100ms").exit_code == 0
  })
}

test "another fault doesn't hide a stall" with scenarios {
  with_tool(() => {
    expect report_after("rinser=stall@31 --fault labeler=stick").starts_with("""
      Stopped during the change from cola to lemonade.
      labeler refused a command.
      rinser was overdue when the line stopped.
      Set aside items 31-34, last seen going into rinser.

      """)
  })
}

test "a jam doesn't hide a stall" with scenarios {
  with_tool(() => {
    write_short_line([fast_filler, slow_labeler], old_items: 10)
    run = run_command("short plain --fault filler=stall@3 --fault labeler=jam@2")
    expect run.exit_code == 3
    expect run.stdout == """
      Stopped during the change from cola to lemonade.
      labeler jammed.
      filler was overdue when the line stopped.
      Set aside items 3-5, last seen going into filler.
      Set aside item 2, last seen going into labeler.

      machine  set for  rejected items
      filler   cola     none
      labeler  cola     none

      5 admitted = 1 finished + 0 rejected + 4 set aside + 0 on the line

      """
  })
}

test "Ctrl-C doesn't hide a stall" with scenarios {
  sim.set_max_delay(0ms)
  with_tool(() => {
    process = start_command("line lemonade --fault filler=stall@10")
    wait(2.5s)
    process.signal(:int)
    expect process.wait_for_exit(10ms) == 130
    expect process.stdout().starts_with("""
      Interrupted during the change from cola to lemonade.
      filler was overdue when the line stopped.
      Set aside items 10-15, last seen going into filler.

      """)
  })
}

test "a silent machine doesn't hide a stall" with scenarios {
  with_tool(() => {
    expect report_after("rinser=silence@12 --fault labeler=stall@10").starts_with("""
      Stopped during the change from cola to lemonade.
      rinser didn't answer.
      labeler was overdue when the line stopped.
      Set aside items 12-30, last seen going into rinser.
      Set aside items 10-11, last seen going into labeler.

      machine
      """)

    expect report_after("filler=stall@12 --fault labeler=silence@5").starts_with("""
      Stopped during the change from cola to lemonade.
      labeler didn't answer.
      filler was overdue when the line stopped.
      Set aside items 12-17, last seen going into filler.
      Set aside items 5-6, 8-11, last seen going into labeler.
      Leave items 18-21 on the line, going into rinser.

      machine
      """)
  })
}

test "a switched machine can be overdue, but an empty one isn't" with scenarios {
  with_tool(() => {
    write_short_line([fast_rinser, fast_filler, slow_labeler], old_items: 2)
    run = run_command("short plain --fault rinser=stall@3 --fault labeler=stick")
    expect run.exit_code == 3
    expect run.stdout == """
      Stopped during the change from cola to lemonade.
      labeler refused a command.
      rinser was overdue when the line stopped.
      Set aside items 3-5, last seen going into rinser.

      machine  set for   rejected items
      rinser   lemonade  none
      filler   lemonade  none
      labeler  cola      none

      5 admitted = 2 finished + 0 rejected + 3 set aside + 0 on the line

      """
  })
}

test "a machine that's held up isn't overdue" with scenarios {
  with_tool(() => {
    write_short_line([fast_filler, slow_labeler], old_items: 10)
    run = run_command("short plain --fault labeler=jam@2")
    expect run.exit_code == 3
    expect run.stdout == """
      Stopped during the change from cola to lemonade.
      labeler jammed.
      Set aside items 2-4, last seen going into labeler.
      Leave items 5-7 on the line, going into filler.

      machine  set for  rejected items
      filler   cola     none
      labeler  cola     none

      7 admitted = 1 finished + 0 rejected + 3 set aside + 3 on the line

      """
  })
}

test "a machine that's paused isn't overdue" with scenarios {
  with_tool(() => {
    write_short_line([fast_filler, slow_labeler], old_items: 2)
    run = run_command("short plain --fault labeler=stick")
    expect run.exit_code == 3
    expect run.stdout == """
      Stopped during the change from cola to lemonade.
      labeler refused a command.
      No items need to be set aside.
      Leave items 3-5 on the line, going into filler.

      machine  set for   rejected items
      filler   lemonade  none
      labeler  cola      none

      5 admitted = 2 finished + 0 rejected + 0 set aside + 3 on the line

      """
  })
}

test "trouble with staging doesn't keep a machine from being overdue" with scenarios {
  with_tool(() => {
    expect report_after("rinser=garble --fault rinser=stall@4 --fault labeler=jam@3").contains("""
      rinser confirmed other settings than it was sent.
      labeler jammed.
      rinser was overdue when the line stopped.
      Set aside items 4-6, last seen going into rinser.
      """)
  })
}
