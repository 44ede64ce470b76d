// A signal stops the line, and the stop is still reported and saved.
import sim
import unix
import server/scenarios {
  main_host, read_file, run_command, set_disk_fault, start_command, wait, write_file,
}
import /src/main { line, save_a_jam, with_tool }

test "Ctrl-C stops the line and still reports" with scenarios {
  with_tool(() => {
    process = start_command("line lemonade")
    wait(1s)
    process.signal(:int)
    expect process.wait_for_exit(1s) == 130
    expect process.stdout().starts_with(
      "Interrupted during the change from cola to lemonade.\nNo items need to be set aside.\n"
    )
  })
}

test "Ctrl-C stops the line while it waits for a new item" with scenarios {
  with_tool(() => {
    slow = line.replace(`"infeed_ms": 40`, `"infeed_ms": 5000`)
    write_file("slow", slow.replace(`"old_items": 30`, `"old_items": 0`))
    process = start_command("slow lemonade")
    wait(3s)
    process.signal(:int)
    expect process.wait_for_exit(1s) == 130
    expect process.stderr().ends_with("Switched labeler.\nStopping the line.\n")
    expect process.stdout().starts_with("Interrupted during the change")
  })
}

test "Ctrl-C saves the stop, in a first run and in a resumed one" with scenarios {
  with_tool(() => {
    for option in ["--save", "--resume"] {
      process = start_command("line lemonade {option} run.saved")
      wait(500ms)
      process.signal(:int)
      expect process.wait_for_exit(1s) == 130
      expect process.stdout().contains("No items need to be set aside.\nLeave item")
    }

    run = run_command("line lemonade --resume run.saved")
    expect run.exit_code == 0 and run.stdout.starts_with("Changed over from cola to lemonade.\n\n")
  })
}

test "a signal that comes while the file is being removed doesn't lose the stop" with scenarios {
  with_tool(() => {
    first = run_command("line lemonade --save run.saved --fault capper=jam@12")
    (_, some(totals)) = first.stdout.cut_text("rejected items") else panic("a report has a table")
    set_disk_fault(:slow(500ms))
    process = start_command("line lemonade --resume run.saved")
    while read_file("run.saved") is not none { wait(10ms) }
    expect process.stderr() == ""

    process.signal(:term)
    expect process.wait_for_exit(1m) == 143
    expect process.stdout().starts_with("Interrupted during the change")

    // Nothing has moved.
    expect process.stdout().ends_with(totals)
    expect run_command("line lemonade --resume run.saved").exit_code == 0
  })
}

test "a resumed run that's killed leaves no file" with scenarios {
  with_tool(() => {
    save_a_jam()
    process = start_command("line lemonade --resume run.saved")
    wait(500ms)
    process.signal(:kill)
    expect process.wait_for_exit(1s) == 137 and read_file("run.saved") is none
  })
}

test "a second Ctrl-C doesn't lose the stop" with scenarios {
  with_tool(() => {
    expect run_command("line lemonade --save run.saved --fault labeler=jam@10").exit_code == 3
    process = start_command("line lemonade --resume run.saved --fault filler=silence@25")
    wait(2s)
    process.signal(:int)
    wait(1s)
    process.signal(:int)
    expect process.wait_for_exit(30s) == 130
    expect process.stdout().contains("filler didn't answer.\n")
    expect run_command("line lemonade --resume run.saved").exit_code == 0
  })
}

// The runs whose stop is slow differ in what they're doing when a further press comes.
type Situation = unsaved | saved | resumed | silent_machine | slow_disk | file_has_appeared

// Sends the signal, and then presses Ctrl-C after each gap. Returns all that the run leaves.
fn interrupted(
  situation: Situation,
  first: unix.SignalKind,
  after: Duration,
  gaps: [Duration],
) -> (Int?, Text, Text, Text?) {
  if situation is :resumed | :silent_machine | :slow_disk { save_a_jam() }
  if situation is :slow_disk { set_disk_fault(:slow(900ms)) }
  process = start_command(
    "line lemonade " + match situation {
      :unsaved => "--fault rinser=silence@1"
      :saved => "--save run.saved"
      :resumed | :slow_disk => "--resume run.saved"
      :silent_machine => "--resume run.saved --fault capper=silence@1"
      :file_has_appeared => "--save run.saved --fault rinser=silence@1"
    }
  )

  wait(after)
  if situation is :file_has_appeared { write_file("run.saved", "mine") }
  process.signal(first)
  for gap in gaps {
    wait(gap)
    if process.exit_code() is none { process.signal(:int) }
  }

  left = (process.wait_for_exit(30s), process.stdout(), process.stderr(), read_file("run.saved"))
  set_disk_fault(:ok)
  main_host().edit_disk(disk => { _ = disk.files.swap_remove("run.saved") })
  left
}

test "further presses of Ctrl-C change nothing, in any run and at any time" (
  situation: Situation,
  when: u8,
  gaps: List<u8>,
) with scenarios {
  sim.set_max_delay(0ms)
  first = each(unix.SignalKind.int, :term)
  after = 105ms + 10ms * Int(when / 2)
  with_tool(() => {
    once = interrupted(situation, first, after, [])
    expect once.1.contains(" during the change from cola to lemonade.\n")
    expect once == interrupted(situation, first, after, [250ms] + gaps.map(gap => 10ms * Int(gap)))
  })
}
