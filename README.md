# recipe-switch

Changes a simulated production line over to a new product while the last old items are still on it. It checks a recipe against each machine's limits, stages it everywhere, and waits until every machine has confirmed it. It then follows the item counters and reject reports, and switches each machine once its last old item has gone. It reports the changeover once a new item has been finished, or else which items to set aside after a fault.

The infeed and the machines run in real time, each at its own pace, and the worker talks to all of them at once.

## Running it

    stet build -o tmp/recipe-switch
    tmp/recipe-switch examples/line.json examples/lemonade.json
    tmp/recipe-switch examples/line.json examples/lemonade.json --fault filler=restart@33

Progress goes to standard error, and the report to standard output. The last command prints this, give or take an item, since the line keeps moving until it's stopped:

    Stopped during the change from cola to lemonade.
    filler restarted, and lost its counter and any new settings.
    Set aside items 33-37, last seen going into filler.

    machine  set for   rejected items
    rinser   lemonade  none
    filler   cola      7, 29
    capper   lemonade  30
    labeler  cola      18

    40 admitted = 19 finished + 4 rejected + 5 set aside + 12 on the line

Items are numbered from 1 in the order that they're admitted, old ones first. If a faulty machine went on working, some of the items to set aside may be further down the line, in a reject bin or among the finished ones.

| Exit code | Meaning |
|-|-|
| 0 | The line changed over, and has finished a new item |
| 1 | It was called off, as the recipe doesn't fit or a machine didn't confirm it. The line keeps its old settings |
| 2 | A file or an option is wrong |
| 3 | The line was stopped after a fault |
| 4 | The report couldn't be written |

Ctrl-C stops the line and prints the report.

Any stop may come before a stall has outlasted the patience. So a machine that has been free to move an item for longer than its rated cycle, and still hasn't, counts as faulty too. The report says "filler was overdue when the line stopped", and sets its items aside.

### The files
The line file has the old `product`, the number of `old_items` still to be admitted, the time between admissions (`infeed_ms`), and the `machines` in order. Each machine has these:

| Field | Meaning | Default |
|-|-|-|
| `name` | What the recipe and the report call it | |
| `cycle_ms` | It finishes at most one item in this time | |
| `prepare_ms` | How long it takes to prepare staged settings | 0 |
| `conveyor` | How many items fit in it and in front of it | 10 |
| `limits` | A `min` and a `max` for each of its settings | none |
| `rejects` | The items that it will reject | none |

The recipe has the new `product`, and under `settings` a value for every setting of every machine. Values and limits have up to six decimal places.

### Options
`--patience 3s` is how much longer than its rated time a machine may take to prepare, or to move an item. `--fault MACHINE=KIND` makes a machine misbehave, and can be repeated.

| Kind | The machine |
|-|-|
| `refuse` | refuses the new settings |
| `hang` | never finishes preparing them |
| `garble` | prepares other settings than it was sent |
| `stick` | refuses to switch |
| `jam@ITEM` | stops at that item, and raises an alarm |
| `stall@ITEM` | stops at that item, with no alarm |
| `silence@ITEM` | stops answering, but goes on working |
| `restart@ITEM` | loses its counter and any new settings, but goes on working |

## Limits
- A stall that began within about a cycle of the last reading before a stop can't be told from normal work, so its machine isn't named and its items aren't set aside. Nor is one that began after that reading, which is about three seconds old if the stop is for a silent machine.
- A machine's confirmation is trusted until it reports a restart. Staged settings that changed with no alarm would go unnoticed, and the machine would be switched to them.
- A counter is also trusted until its machine reports a restart. Items are taken to keep their order, and to leave the line early only as reported rejects. If one fell off unreported, the worker would see a stall, and could name the wrong item to set aside.

## What's proved
The worker keeps a ledger of where each item is. These hold whatever the machines answer, and whichever messages are lost.
- A recipe is accepted exactly when it gives each machine all its settings and no others, within its limits, and names no other machine. A machine is only ever sent the settings that the recipe has under its name.
- The infeed isn't told to admit new items, and no machine is told to switch, until every machine has at some time reported the recipe's settings as prepared. A run that's called off has only told the machines to stage and to discard, and has told the infeed nothing.
- A machine isn't told to switch until the ledger shows that every old item has been admitted, and has passed through that machine or been rejected.
- The ledger only shows an item as passed on or rejected by a machine if that machine's own counter and reject reports said so for that very item, in a reading that didn't report a restart.
- The infeed isn't told to admit new items, and a machine isn't told to resume, until the next machine has confirmed its switch. A run only ends as changed over once every machine has confirmed its switch, and the ledger shows a new item as finished.
- The total of admitted items is the highest count that the infeed has given. It equals the items finished, rejected, set aside or still on the line.
- A machine or the infeed counts as faulty if an alarm of its reaches the worker, if the worker gives up on a call to it, or if it refuses any command but the staging of settings.
- If anything counts as faulty, the run ends as stopped or interrupted. In such a run a stop was sent to the infeed and to every machine. Each either confirmed it and was read afterward, or counts as faulty.
- Every item that the ledger then has at a faulty machine is set aside, and no other item ever is. That includes any machine that was found overdue. Finding them is only tested.

These are about the real items, so they assume that the infeed's count, and the counters and reject reports of any reading without a restart, are true of items that keep their order.
- When a machine is told to switch, every old item has really passed through it or been rejected.
- When a run ends as changed over, a new item has really left the last machine without being rejected.
- The outcome never has an item further on than it really is, or rejected by a machine that didn't reject it.
- After a stop, every counted item that may have been spoiled is set aside. That's each one that has reached a faulty machine, and that the machine hasn't reported as done in such a reading. Every counted item that isn't set aside is just where the outcome says. These two also assume that no sound machine moves an item after it has confirmed its stop.

The proofs end at the commands that the worker sends and the outcome that it returns. They don't say that a run ends, or that it ends well.

## What's only tested
- That a sound line does change over, even if its first new items are rejected, and that no sound machine is blamed or called overdue, even on a busy computer.
- That a stall is noticed, at any machine and any item, and so is a machine that doesn't get ready.
- That a stop finds just the machines that are overdue, and none that's empty, paused or held up.
- That a line isn't left running with a machine that had stalled by the time that a new item was finished or the run was called off, and that a called-off line keeps running on its old settings, with nothing staged.
- That the simulated line does what the proofs assume, and pauses when it switches, so that each item is made with its own product's settings.
- That the report prints the outcome's stretches and totals, and warns of items that a faulty infeed didn't count.
- That a restarted machine's counter stays untrusted if its alarm goes.
- The reading of files and options, signals and exit codes.

The tests compare each run with an audit that knows where each item really is. They draw lines of up to 7 machines and 60 old items, with rejects and faults among both the old and the new items, and run them over a link that loses, delays and reorders messages. One fixed line also gets every single message fault, and another gets a jam, stall, silence or restart at each machine and each of its first 36 items.

Nothing covers a fault that strikes after a machine's last reading, in a run that leaves the line running.
