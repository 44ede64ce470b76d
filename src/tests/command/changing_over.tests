// Changeovers that go through, are called off, or are refused for their files or options.
import sim
import server/scenarios { CommandResult, run_command, write_file }
import /src/main {
  lemonade, line, plain, steady_filler, steady_labeler, with_tool, write_short_line,
}

test "the example changes over" with scenarios {
  sim.set_max_delay(0ms)
  with_tool(() => {
    expect run_command("line lemonade") == CommandResult {
      stdout: """
        Changed over from cola to lemonade.

        machine  set for   rejected items
        rinser   lemonade  none
        filler   lemonade  7, 29
        capper   lemonade  30, 32
        labeler  lemonade  18

        47 admitted = 27 finished + 5 rejected + 0 set aside + 15 on the line

        """,
      stderr: """
        Staging lemonade on 4 machines.
        Every machine has confirmed its settings.
        Switched rinser.
        Admitting lemonade.
        Switched filler.
        Switched capper.
        Switched labeler.

        """,
    }
  })
}

test "a changeover waits for a new item, and then for the line to move" with scenarios {
  with_tool(() => {
    write_short_line([steady_filler, steady_labeler], old_items: 1, infeed_ms: 1000)
    run = run_command("short plain")
    expect run.exit_code == 0
    expect run.stdout == """
      Changed over from cola to lemonade.

      machine  set for   rejected items
      filler   lemonade  none
      labeler  lemonade  none

      3 admitted = 2 finished + 0 rejected + 0 set aside + 1 on the line

      """
  })
}

test "a machine that never gets ready calls the changeover off" with scenarios {
  with_tool(() => {
    expect run_command("line lemonade --fault capper=hang") == CommandResult {
      exit_code: 1,
      stdout: """
        Called off: the line is still set for cola.
        capper didn't confirm the new settings in time.

        machine  set for  rejected items
        rinser   cola     none
        filler   cola     7, 29
        capper   cola     30
        labeler  cola     18

        30 admitted = 26 finished + 4 rejected + 0 set aside + 0 on the line

        """,
      stderr: "Staging lemonade on 4 machines.\n",
    }
  })
}

test "a machine that hangs is caught with no patience" with scenarios {
  machines: List<Text> = [
    `{"name": "rinser", "cycle_ms": 9}`,
    `{"name": "filler", "cycle_ms": 9}`,
    `{"name": "labeler", "cycle_ms": 9}`,
  ]
  with_tool(() => {
    write_short_line(machines, old_items: 0, infeed_ms: 9)
    run = run_command("short plain --patience 0 --fault filler=hang")
    expect run.exit_code == 1
    expect run.stdout == """
      Called off: the line is still set for cola.
      filler didn't confirm the new settings in time.

      machine  set for  rejected items
      rinser   cola     none
      filler   cola     none
      labeler  cola     none

      0 admitted = 0 finished + 0 rejected + 0 set aside + 0 on the line

      """
  })
}

test "a recipe outside the limits is refused" with scenarios {
  with_tool(() => {
    write_file("magnum", lemonade.replace("750", "1500"))
    expect run_command("line magnum") == CommandResult {
      exit_code: 1,
      stdout: """
        Called off: the recipe doesn't fit the line.
        filler: volume_ml is 1500, but must be 250 to 1000

        """,
    }
  })
}

// The filler and the capper each have a setting.
const limited_machines: List<Text> = [
  `{"name": "filler", "cycle_ms": 20, "limits": {"volume_ml": {"min": 250, "max": 1000}}}`,
  `{"name": "capper", "cycle_ms": 20, "limits": {"torque_nm": {"min": 0.5, "max": 2.5}}}`,
  `{"name": "labeler", "cycle_ms": 20}`,
]

test "every way in which a recipe doesn't fit is named" with scenarios {
  settings = `{"filler": {"volume_ml": 1000.5}, "labeler": {"height_mm": 80}, "corker": {}}`
  with_tool(() => {
    write_short_line(limited_machines, old_items: 0)
    write_file("misfit", plain.replace(`{}`, settings))
    run = run_command("short misfit")
    expect run.exit_code == 1
    expect run.stdout == """
      Called off: the recipe doesn't fit the line.
      filler: volume_ml is 1000.5, but must be 250 to 1000
      capper: torque_nm is missing
      labeler: height_mm isn't one of its settings
      corker: the line has no such machine

      """
  })
}

test "settings at their limits fit, but garbled ones call the changeover off" with scenarios {
  settings = `{"filler": {"volume_ml": 1000}, "capper": {"torque_nm": 0.5}}`
  with_tool(() => {
    write_short_line(limited_machines, old_items: 0)
    write_file("extreme", plain.replace(`{}`, settings))
    run = run_command("short extreme --fault capper=garble")
    expect run.exit_code == 1
    expect run.stdout == """
      Called off: the line is still set for cola.
      capper confirmed other settings than it was sent.

      machine  set for  rejected items
      filler   cola     none
      capper   cola     none
      labeler  cola     none

      0 admitted = 0 finished + 0 rejected + 0 set aside + 0 on the line

      """
  })
}

test "a mistake in the line file is named" with scenarios {
  (right, wrong, message) = each(
    (`"capper"`, `"filler"`, "different names"),
    (`"capper"`, `" "`, "not blank"),
    (`"capper"`, `"cap\nper"`, "one line"),
    (`"cycle_ms": 50`, `"cycle_ms": 0`, "at least 1"),
    (`"prepare_ms": 200`, `"prepare_ms": -1`, "prepare_ms"),
    (`"conveyor": 4`, `"conveyor": 0`, "conveyor"),
    (`"old_items": 30`, `"old_items": -1`, "old_items"),
    (`"min": 250`, `"min": 2500`, "min above its max"),
    (`"rejects": [18]`, `"rejcts": [18]`, "rejcts"),
  )
  with_tool(() => {
    write_file("bad", line.replace(right, wrong))
    run = run_command("bad lemonade")
    expect run.exit_code == 2 and run.stdout == ""
    expect run.stderr.starts_with("recipe-switch: ") and run.stderr.contains(message)
  })
}

test "a mistake in an option is named" with scenarios {
  (option, message) = each(
    ("--fault corker=hang", "no machine corker"),
    ("--fault capper=melt", "must be MACHINE=refuse"),
    ("--patience=-1s", "--patience"),
  )
  with_tool(() => {
    run = run_command("line lemonade {option}")
    expect run.exit_code == 2 and run.stdout == ""
    expect run.stderr.starts_with("recipe-switch: ") and run.stderr.contains(message)
  })
}
