// Saving a stop with --save.
import file_details
import io
import sim
import system
import server/scenarios {
  main_host, read_file, run_command, set_disk_fault, start_command, wait, write_file,
}
import /src/main { lemonade, with_tool }

test "only a stop is saved, and saving doesn't change the report" with scenarios {
  sim.set_max_delay(0ms)
  (arguments, is_stop) = each(
    ("lemonade", false),
    ("lemonade --fault capper=refuse", false),
    ("magnum", false),
    ("lemonade --fault capper=jam@12", true),
  )
  with_tool(() => {
    write_file("magnum", lemonade.replace("750", "1500"))
    expect run_command("line {arguments} --save run.saved") == run_command("line {arguments}")
    expect (read_file("run.saved") is not none) == is_stop
  })
}

test "a file that exists isn't saved to" with scenarios {
  with_tool(() => {
    write_file("run.saved", "mine")
    run = run_command("line lemonade --save run.saved --fault capper=jam@12")
    expect run.exit_code == 2 and run.stdout == "" and run.stderr.contains("run.saved")
    expect read_file("run.saved") == "mine"
  })
}

test "a folder that's missing is refused before anything moves" with scenarios {
  with_tool(() => {
    run = run_command("line lemonade --save no/run.saved --fault rinser=jam@2")
    expect run.exit_code == 2 and run.stdout == ""
    expect run.stderr.contains("no/run.saved") and not run.stderr.contains("Staging")
  })
}

test "a run is refused just when its stop couldn't be saved, and the check leaves nothing"
    with scenarios {
  folder = each(
    "",
    "open/",
    "open/../",
    "no/",
    "no/../",
    "open/no/",
    "line/",
    "shut/",
    "link/",
    "dangling/",
  )
  name = each("run.saved", "run.saved/", "r".repeat(255), "r".repeat(256))
  file = "{folder}{name}"
  with_tool(() => {
    write_file("open/mine", "")
    write_file("shut/mine", "")
    main_host().run_function(() => {
      file_details.chmod("shut", 0o555)
      file_details.make_symlink("open", at: "link")
      file_details.make_symlink("no", at: "dangling")
    })

    before = main_host().edit_disk(disk => copy disk.files)
    if run_command("line lemonade --save {file} --fault rinser=refuse").exit_code == 1 {
      expect main_host().edit_disk(disk => copy disk.files) == before
      expect run_command("line lemonade --save {file} --fault rinser=jam@2").exit_code == 3
      expect run_command("line lemonade --resume {file}").exit_code == 0
    } else {
      run = run_command("line lemonade --save {file} --fault rinser=jam@2")
      expect run.exit_code == 2 and run.stdout == "" and run.stderr.lines().size == 1
      expect run.stderr.contains(file)
      expect main_host().edit_disk(disk => copy disk.files) == before
      main_host().run_function(() => {
        expect io.save_new(system.any_path(file), "") fails io.Error(_)
      })
    }
  })
}

test "a stop that can't be saved is still reported" with scenarios {
  with_tool(() => {
    process = start_command("line lemonade --save run.saved --fault capper=jam@12")
    wait(100ms)
    set_disk_fault(:full)
    expect process.wait_for_exit(1m) == 4 and process.stderr().contains("run.saved")
    expect process.stdout().starts_with("Stopped during the change")
  })
}

test "a file that has appeared is kept, and the lost stop outranks a signal" with scenarios {
  with_tool(() => {
    process = start_command("line lemonade --save run.saved")
    wait(1s)
    write_file("run.saved", "mine")
    process.signal(:term)
    expect process.wait_for_exit(1s) == 4 and process.stderr().contains("run.saved")
    expect process.stdout().starts_with("Interrupted during the change")
    expect read_file("run.saved") == "mine"
  })
}
