# Notes

## Open questions about the spec
None.

## Rules that must always hold
1. No machine is given a setting outside its limits.
2. No new item is admitted until every machine has confirmed its staged settings.
3. A machine switches only after every old item upstream has passed through it, been rejected, or been set aside at an earlier stop.
4. No new item is sent to a machine that hasn't confirmed its switch, unless the run was resumed with that machine set for the new product.
5. Items admitted always equal those finished, rejected, set aside or still on the line.
6. After a fault, every item that may have been spoiled is in a stretch to set aside.
7. A fault, other than trouble with staging, sends a stop to the infeed and to every machine.
8. After any stop, every item at an overdue machine is set aside.
9. A machine that keeps to its rated cycle is never called overdue, even on a busy computer.
10. The command never says "Changed over" unless a new item that was admitted in that run has really been finished.
11. Across any number of stops, each item admitted is counted exactly once, and one that was set aside is never later finished, rejected or on the line.
12. Every item that's finished or left on the line has met only its own product's settings, before and after resuming.
13. In a resumed run, no new item moves until every machine that was set for the old product has confirmed its settings.
14. A saved stop serves once.
15. No item is made up twice, however often the line is stopped and resumed.
16. Only `--make-up` makes the old batch grow. A changeover in which it's never given makes nothing up, and doesn't report where the batch ends.
17. A machine's silence never hides a stall that the others' counters show, and no sound machine is blamed.
18. Pressing Ctrl-C again never loses what one press would have saved.
19. Showing a stop never changes it or uses it up.

## Other rules
- Unless it's resumed, the line starts empty, and the old items are admitted while the new settings are being staged.
- Old and new items never share a conveyor: a machine that has switched waits until the next one has switched too.
- All that a faulty machine hadn't accounted for in its last trusted reading is set aside, including the items queued in front of it.
- A counter is trusted until its machine reports a restart, and never after that, even if the alarm goes.
- A sound line changes over at any patience. For confirming its settings, a machine is allowed at least 20 ms beyond its rated time, even if the patience is less.
- A confirmation stays good until its machine reports a restart.
- A machine or the infeed counts as silent when a call to it goes unanswered for a second, three times in a row. That stops the line, even during staging.
- While any call goes unanswered, whatever does answer is still read and timed, even after a signal. That doesn't bring the stop forward or delay it, and an alarm that's seen then is reported before the silence.
- Next to a silent machine, another is only timed if the counters show an item in it and room ahead. The silent one has handled at least what it last reported, and what the machines after it have counted. Any other item may still be in it, or have been rejected.
- A changeover that's called off discards the staged settings on every machine, and doesn't stop the line. A machine refuses any settings that reach it after that.
- A stop doesn't undo any switch. The report says what each machine is set for, or "(unknown)" if it went silent.
- A machine that doesn't confirm a stop counts as faulty, so its items are set aside too.
- If the infeed goes silent or refuses a command, any items after its last count are to be set aside, and aren't in the totals.
- A machine or the infeed has stalled when it has an item to move, isn't paused, has room on the conveyor ahead by the line file's sizes, and doesn't move it within its cycle plus the patience. That stops the line, for an old item or a new one, and even during staging.
- A machine is overdue if, by the readings taken before a stop, it would have stalled with no patience at all, and its reading after the stop shows that it still hasn't moved that item. The reading that shows another fault counts, but a pause between readings that a signal cuts short adds no time.
- Whenever the line is stopped, by a fault or a signal, an overdue machine counts as faulty. The report names such machines after the other faults, in the line's order, but never the infeed or a machine that already counts as faulty. Trouble with staging doesn't make a machine faulty.
- Being overdue never stops the line, delays a stop, or changes its headline or exit code.
- A changeover is over only once every machine has switched and a new item that was admitted in this run has left the last machine without being rejected, however many are rejected first. Until the report, faults and signals stop the line. A called-off run waits for no new item.
- Before the line is left running, after that new item or the calling off, whatever is then free to move an item has to move it.
- A simulated fault at an item that never reaches its machine strikes at the next item that does. If none comes before the changeover ends, it doesn't strike.
- Unless the line was stopped, the totals are as of the last reading.
- After SIGINT, SIGTERM or SIGHUP, the command reports and then ends by that signal. But if the stop couldn't be saved, it exits with 4.
- Ctrl-C after any of those signals changes nothing. Stopping the line and saving the stop may take 30 seconds from the signal, which then ends the program. The report waits for its reader for as long as that takes.
- A resumed run is never called off. Trouble with staging stops its line, and doesn't itself set anything aside.
- In a resumed run, a machine that's set for the new product starts paused, so it can't stall or be overdue while the others are staged. It isn't staged or switched again, so `refuse`, `hang`, `garble` and `stick` don't affect it.
- A resumed run takes each machine's counter to stand at the number of items that the saved stop has it handling.
- Any items that a faulty infeed didn't count aren't in a saved stop, so their numbers are used again.
- A saved stop is compared with what the line file and the recipe mean. So 750 is the same as 750.0, a default that's left out is the same as one that's written, and the order of `rejects` doesn't matter. A recipe that no longer fits is refused with exit 2, like any other that differs.
- A saved stop that has been changed in any way, even in its spacing, counts as damaged.
- `--save` tries FILE out before the line file is read, so a name that can't be written is refused even if the recipe doesn't fit or the line would never have stopped.
- Saving never replaces a file. If FILE has appeared since the run began, the stop counts as one that can't be written.
- `--show` reads a stop through a symbolic link, or from a folder that can't be written to, and ignores `--patience`.
- A stop that was saved without its faults shows a machine that was "(unknown)" as set for the old product, and has no line on items that the infeed didn't report.
- If several runs resume the same saved stop at once, just one gets it, and the others are refused.
- With something to make up, `--make-up` is refused if any new item has been admitted, even one that was rejected or set aside, or if any machine is set for the new product. The added items would reuse numbers or meet the new settings. A machine that was "(unknown)" counts as set for the old one.
- `--make-up` is also refused if the batch would end beyond item 2^56, the highest number that an item can have.
- The batch grows as the run starts, so it stays longer even if that run stops before it has admitted anything.
- A machine's `rejects` and a `--fault` go by an item's number, so they apply to an added item that has that number.
