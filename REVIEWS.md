# Reviews

## 2027-01-08, after `--make-up`
No bug found.

### Tried, on the built program
- 2,000 random lines of up to 6 machines, stopped and resumed up to seven times (5,925 runs, 48 at once), with every kind of fault, signals, `--make-up` and a patience down to 0. Each report was checked against the earlier ones for its totals, rejects, set-aside items, settings, batch end and blame. Every stop could be resumed.
- Values at and beyond their limits, huge counts and times, repeated keys, and odd names for machines, products and files.
- Saved stops that were cut short, doubled, linked or piped in, or resumed by eight runs at once. Full and closed output, `nohup`, and a process that was suspended for 4 s.
- 30,000 machines, and 50,000 old items with a million listed rejects. Both were saved and made up, and no run took over 33 s.

### For the owner to decide
These all look deliberate, but could hurt a user. Each uses the example line and recipe.

1. **A second Ctrl-C loses the stop.** Save a stop with `--fault labeler=jam@10`, resume it with `--fault filler=silence@25`, and press Ctrl-C after 2 s and again after 3 s. The program ends at once, with no stop sent, no report and no FILE, so the whole changeover's count is gone. That's the usual way to force a quit. But with a silent machine a stop takes about 9 s, and nothing is printed for up to the first 3, which invites a second press. README.md and NOTES.md both say that Ctrl-C reports, and name no exception.
2. **`--make-up` is refused for many ordinary stops** (the open question in NOTES.md). `--fault labeler=jam@20` sets aside nine bottles of cola, and `--resume --make-up` then exits 2, so the order stays short. That was so for a jam at the labeler from item 16 on, and at the filler or capper at item 25. The ticket names no such exception.
3. **A stop can still hide a stall** (README.md, Limits). With `--fault rinser=silence@12 --fault labeler=stall@10`, the labeler has been seized for about 8 s when the report comes. The report doesn't name it, and says "Leave items 10-11 on the line, going into labeler." A resumed run counts both as finished. `--fault labeler=stall@10 --fault capper=jam@14` hides the stall too.
4. **A mistyped `--save` folder is only found once the line has stopped.** `--save no/stop --fault rinser=jam@2` runs, reports and exits 4, as its ticket asks, and that stop can never be resumed.
5. **A copy of a saved stop serves again** (README.md, Limits), and so does a hard link. Resuming a stop and its copy with `--make-up` makes up the same five bottles twice.
6. **A fault just after the report goes unseen** (README.md, last line). `--fault labeler=restart@33` says "Changed over" and exits 0, since the run ends before the second good bottle of lemonade reaches the labeler's counter.

## 2027-01-08, second review
One small bug found. This review looked where the one above didn't.

### Bug: with `--patience 0`, sound machines are blamed for not confirming their settings
**Input.** A line of fast machines with nothing to prepare, and no `--fault`:

    python3 -c "import json; print(json.dumps({'product': 'cola', 'old_items': 1, 'infeed_ms': 9, 'machines': [{'name': f'm{i}', 'cycle_ms': 9} for i in range(5000)]}))" > tmp/line.json
    echo '{"product": "tea", "settings": {}}' > tmp/tea.json
    tmp/main tmp/line.json tmp/tea.json --patience 0

**The right answer** is "Changed over from cola to tea." and exit 0. No machine is faulty, and README.md says that a sound line does change over, and that "no sound machine is blamed or called overdue, even on a busy computer".

**What the program did.** It said "Called off: the line is still set for cola.", named sound machines with "didn't confirm the new settings in time.", and exited 1. It depends on timing, and a short line does it too if the computer is busy. These runs were on 4 cores, where busy means 32 runs at once beside 16 busy loops:

| Machines | Computer | Called off |
|-|-|-|
| 5,000 | idle | 24 of 30 |
| 1,000 | idle | 0 of 30 |
| 1,000 | busy | 41 of 200 |
| 7 | busy | 14 of 4,000 |

A resumed run blames them in the same words, and stops its line. I never saw it with a patience of 1 ms or more, or on the example line, and no item was lost or miscounted.

### Tried, on the built program
- 1,200 random lines of 7 to 30 machines with fractional cycles, stopped and resumed with up to six faults close together in a run (4,886 runs). In each stop's report, no item had passed a machine that seized or restarted at it, gone backward, missed its reject, overfilled a conveyor or been left at a machine set for the other product.
- 900 runs on sound lines, most of them suspended over and over, and about 1,800 resumed runs that were interrupted in their first moments. No sound machine was called overdue, stalled or silent.
- A real run of 21 minutes that stopped at item 1,100,000, and was then made up. Cycles of several seconds, and a stall among 10,000 machines.
- Numbers with exponents, too many places or quotes, misspelled fields, a byte-order mark, and names in other scripts.
- FILE with a name of 255 bytes, in a linked folder, read-only or locked, and with low limits on file size and open files. A stop that the build from before `--make-up` had saved.
- A terminal that hangs up or is paused with Ctrl-S, and Ctrl-C in a pipeline.

### For the owner to decide
These could hurt a user, though I don't count them as bugs. The first two use the example line and recipe.

1. **A lost report can't be printed again.** Run with `--fault filler=stall@10 --save stop | tee log`, and press Ctrl-C after 2 s. That ends `tee` too, so the program says "the report was lost" and `log` is empty. Closing the terminal loses it as well. The stop is saved, but no option shows it, so the operator is never told which items to take away. `--resume stop` then takes them to be gone, and says "Items 10-15 were set aside earlier."
2. **A signal loses the stop while progress can't be printed.** Resume a stop in a terminal, press Ctrl-S at once, and send SIGTERM a second later. The program ends after 30 s with no report and no FILE, so the whole changeover's count is gone, as with the second Ctrl-C above.
3. **A recipe may have the old product's name,** as for a change of bottle size. The report then says "from cola to cola", and its table has "cola" for a machine whether or not it has switched.
