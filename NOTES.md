# Notes

## Open questions about the spec
- **How close may new items follow old ones?** The spec doesn't say. Here they never share a conveyor: a machine that has switched waits until the next one has switched too. That leaves a gap of one machine, and a late switch then can't spoil an item.
- **How much is set aside after a fault?** Here it's every item that was sent to the faulty machine, and that the machine hadn't accounted for in its last trusted reading. For a jam, that includes the items queued in front of it, which may well be sound.
- **When is a changeover over?** Here it's when the last machine runs on the new settings. The command reports then, with new items still on the line.

## Rules that must always hold
1. No machine is given a setting outside its limits.
2. No new item is admitted until every machine has confirmed its staged settings.
3. A machine switches only after every old item upstream has passed through it or been rejected.
4. No new item is sent to a machine that's still on the old settings.
5. Items admitted always equal those finished, rejected, set aside or still on the line.
6. After a fault, every item that may have been spoiled is in a stretch to set aside.
