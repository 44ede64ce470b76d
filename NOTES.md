# Notes

## Open questions about the spec
- **When is a changeover over?** Here it's when the last machine runs on the new settings, and whatever was then free to move an item has moved it. The command reports then, with new items still on the line. The last machines may not have made a new item yet, so a fault at their first one goes unseen. The alternative is to wait until the first new item is finished.
- **Should a stop wait to find out about stalls?** Here it doesn't, so a machine that stalled less than the patience before another fault isn't named, and its items aren't set aside. The alternative is to set aside the items at every machine that was overdue.

## Rules that must always hold
1. No machine is given a setting outside its limits.
2. No new item is admitted until every machine has confirmed its staged settings.
3. A machine switches only after every old item upstream has passed through it or been rejected.
4. No new item is sent to a machine that hasn't confirmed its switch.
5. Items admitted always equal those finished, rejected, set aside or still on the line.
6. After a fault, every item that may have been spoiled is in a stretch to set aside.
7. A fault, other than trouble with staging, sends a stop to the infeed and to every machine.

## Other rules
- The line starts empty, and the old items are admitted while the new settings are being staged.
- Old and new items never share a conveyor: a machine that has switched waits until the next one has switched too.
- All that a faulty machine hadn't accounted for in its last trusted reading is set aside, including the items queued in front of it.
- A counter is trusted until its machine reports a restart, and never after that, even if the alarm goes.
- A confirmation stays good until its machine reports a restart.
- A machine or the infeed counts as silent when three calls in a row each go unanswered for a second. That stops the line, even during staging.
- A changeover that's called off discards the staged settings on every machine, and doesn't stop the line. A machine refuses any settings that reach it after that.
- A stop doesn't undo any switch. The report says what each machine is set for, or "(unknown)" if it went silent.
- A machine that doesn't confirm a stop counts as faulty, so its items are set aside too.
- If the infeed goes silent or refuses a command, any items after its last count are to be set aside, and aren't in the totals.
- A machine or the infeed has stalled when it has an item to move, isn't paused, has room on the conveyor ahead by the line file's sizes, and doesn't move it within its cycle plus the patience. That stops the line, for an old item or a new one, and even during staging.
- Before the line is left running, changed over or called off, whatever is free to move an item has to move it.
- A simulated fault at an item that never reaches its machine strikes at the next item that does. If none comes before the changeover ends, it doesn't strike.
- Unless the line was stopped, the totals are as of the last reading.
- After SIGINT, SIGTERM or SIGHUP, the command reports and then ends by that signal.
