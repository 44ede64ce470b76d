# Reviews

## 2027-01-08, after `--make-up`
No bug found.

### Tried, on the built program
- 2,000 random lines of up to 6 machines, stopped and resumed up to seven times (5,925 runs, 48 at once), with every kind of fault, signals, `--make-up` and a patience down to 0. Each report was checked against the earlier ones for its totals, rejects, set-aside items, settings, batch end and blame. Every stop could be resumed.
- Values at and beyond their limits, huge counts and times, repeated keys, and odd names for machines, products and files.
- Saved stops that were cut short, doubled, linked or piped in, or resumed by eight runs at once. Full and closed output, `nohup`, and a process that was suspended for 4 s.
- 30,000 machines, and 50,000 old items with a million listed rejects. Both were saved and made up, and no run took over 33 s.

### For the owner to decide
These all look deliberate, but could hurt a user. Each uses the example line and recipe.

1. **A second Ctrl-C loses the stop.** Save a stop with `--fault labeler=jam@10`, resume it with `--fault filler=silence@25`, and press Ctrl-C after 2 s and again after 3 s. The program ends at once, with no stop sent, no report and no FILE, so the whole changeover's count is gone. That's the usual way to force a quit. But with a silent machine a stop takes about 9 s, and nothing is printed for up to the first 3, which invites a second press. README.md and NOTES.md both say that Ctrl-C reports, and name no exception.
2. **`--make-up` is refused for many ordinary stops** (the open question in NOTES.md). `--fault labeler=jam@20` sets aside nine bottles of cola, and `--resume --make-up` then exits 2, so the order stays short. That was so for a jam at the labeler from item 16 on, and at the filler or capper at item 25. The ticket names no such exception.
3. **A stop can still hide a stall** (README.md, Limits). With `--fault rinser=silence@12 --fault labeler=stall@10`, the labeler has been seized for about 8 s when the report comes. The report doesn't name it, and says "Leave items 10-11 on the line, going into labeler." A resumed run counts both as finished. `--fault labeler=stall@10 --fault capper=jam@14` hides the stall too.
4. **A mistyped `--save` folder is only found once the line has stopped.** `--save no/stop --fault rinser=jam@2` runs, reports and exits 4, as its ticket asks, and that stop can never be resumed.
5. **A copy of a saved stop serves again** (README.md, Limits), and so does a hard link. Resuming a stop and its copy with `--make-up` makes up the same five bottles twice.
6. **A fault just after the report goes unseen** (README.md, last line). `--fault labeler=restart@33` says "Changed over" and exits 0, since the run ends before the second good bottle of lemonade reaches the labeler's counter.
