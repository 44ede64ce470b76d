# Notes

## Open questions about the spec
None.

## Rules that must always hold
1. No machine is given a setting outside its limits.
2. No new item is admitted or moved until every machine has confirmed its staged settings, in a first run or a resumed one.
3. A machine switches only after every old item upstream has passed through it, been rejected, or been set aside at an earlier stop.
4. No new item is sent to a machine that hasn't confirmed its switch, unless the run was resumed with that machine set for the new product.
5. Every item that's finished or left on the line has met only its own product's settings, before and after resuming.
6. Items admitted always equal those finished, rejected, set aside or still on the line. Across any number of stops, each is counted exactly once, and one that was set aside stays so.
7. A fault, other than trouble with staging, sends a stop to the infeed and to every machine.
8. After any stop, every item that may have been spoiled is set aside, and so is every item at an overdue machine.
9. No sound machine is blamed or called overdue, even on a busy computer.
10. A machine's silence never hides a stall that the others' counters show.
11. The command never says "Changed over" unless a new item that was admitted in that run has really been finished.
12. A saved stop serves once, and showing it never changes it or uses it up.
13. Only `--make-up` makes the old batch grow, and no item is made up twice, however often the line is stopped and resumed.
14. Pressing Ctrl-C again never loses what one press would have saved.

## Other rules
### Changing over
- Unless it's resumed, the line starts empty, and the old items are admitted while the new settings are being staged.
- For confirming its settings, a machine is allowed at least 20 ms beyond its rated time, even if the patience is less.
- Old and new items never share a conveyor: a machine that has switched waits until the next one has switched too.
- A changeover that's called off waits for no new item, and a machine refuses any settings that reach it afterward.
- Before the line is left running, after the first new item or the calling off, whatever is then free to move an item has to move it. Until the report, faults and signals still stop the line. Otherwise the totals are as of the last reading.

### Faults
- A machine or the infeed is silent when a call to it goes unanswered for a second, three times in a row. That stops the line, even during staging.
- While any call goes unanswered, whatever does answer is still read and timed, even after a signal. An alarm that's seen then doesn't bring the stop forward, but is reported before the silence.
- A machine or the infeed has stalled when it has an item to move, isn't paused, has room on the conveyor ahead by the line file's sizes, and doesn't move it within its cycle plus the patience. That stops the line, for an old item or a new one, and even during staging.
- In timing its neighbors, a silent machine is taken to have handled what it last reported, and what the machines after it have counted. Any other item may still be in it, or have been rejected.
- A machine is overdue if, by the readings before a stop, it would have stalled with no patience at all, and its reading after the stop shows that it still hasn't moved that item. The reading that shows another fault counts, but a pause that a signal cuts short adds no time. The report names such machines after the other faults, in the line's order, but never the infeed or a machine that already has a fault other than trouble with staging. Being overdue never causes or delays a stop, or changes its headline or exit code.
- All that a faulty machine hadn't accounted for in its last trusted reading is set aside, including the items queued in front of it.
- If the infeed goes silent or refuses a command, any items after its last count are to be set aside. They aren't in the totals or in a saved stop, so their numbers are used again.
- A stop doesn't undo any switch.
- A `--fault` at an item that never reaches its machine strikes at the next item that does. If none comes before the changeover ends, it doesn't strike.

### Signals
- After SIGINT, SIGTERM or SIGHUP, the command reports and then ends by that signal, or exits with 4 if the stop couldn't be saved. Ctrl-C after any of them changes nothing. The 30 seconds don't cover the report, which waits for its reader for as long as that takes.

### Saved stops
- `--save` tries FILE out before the line file is read, so a name that can't be written is refused even if the recipe doesn't fit or the line would never have stopped.
- Saving never replaces a file. If FILE has appeared since the run began, the stop counts as one that can't be written.
- A saved stop that has been changed in any way, even in its spacing, counts as damaged.
- A saved stop is compared with what the line file and the recipe mean. So 750 is the same as 750.0, a default that's left out is the same as one that's written, and the order of `rejects` doesn't matter. A recipe that no longer fits is refused with exit 2, like any other that differs.
- `--show` reads a stop through a symbolic link, or from a folder that can't be written to, and ignores `--patience`.
- A stop that was saved without its faults shows a machine that was "(unknown)" as set for the old product, and has no line on items that the infeed didn't report.

### Resuming and making up
- In a resumed run, trouble with staging doesn't itself set anything aside.
- In a resumed run, a machine that's set for the new product starts paused, so it can't stall or be overdue while the others are staged. The faults `refuse`, `hang`, `garble` and `stick` don't affect it.
- A resumed run takes each machine's counter to stand at the number of items that the saved stop has it handling.
- In refusing `--make-up`, a new item counts as admitted even if it was rejected or set aside, and a machine that was "(unknown)" counts as set for the old product.
- The batch grows as the run starts, so it stays longer even if that run stops before it has admitted anything.
- A machine's `rejects` and a `--fault` go by an item's number, so they apply to an added item that has that number.
