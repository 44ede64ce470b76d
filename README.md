# recipe-switch

This command changes a simulated production line over to a new product while the last old items are still on it. If something goes wrong, it stops the line and tells you which items to set aside.

A line is a row of machines, with an *infeed* that admits items to the first one. A machine either passes an item on or rejects it. You give the command a line file, which describes the machines, and a recipe, which has their settings for the new product. The infeed and the machines then run in real time, each at its own pace.

## Changing over
The examples on this page run in order, from the project's folder. This one builds the command, and changes a bottling line from cola to lemonade in about three seconds:

    stet build -o tmp/recipe-switch
    tmp/recipe-switch examples/line.json examples/lemonade.json

It prints its progress on standard error:

    Staging lemonade on 4 machines.
    Every machine has confirmed its settings.
    Switched rinser.
    Admitting lemonade.
    Switched filler.
    Switched capper.
    Switched labeler.

The command first checks the recipe against each machine's limits. It then *stages* the settings, which means that each machine prepares them while it goes on working with the old ones. Once every machine has confirmed them, the command follows the machines' item counters and reject reports, and switches each one when its last old item has gone. When a new item has been finished, it prints a report on standard output:

    Changed over from cola to lemonade.

    machine  set for   rejected items
    rinser   lemonade  none
    filler   lemonade  7, 29
    capper   lemonade  30, 32
    labeler  lemonade  18

    46 admitted = 27 finished + 5 rejected + 0 set aside + 14 on the line

Items are numbered from 1 in the order that they're admitted, old ones first. Since the line runs in real time, your numbers may differ from those on this page by an item or two.

If the recipe doesn't fit, or a machine doesn't confirm its settings, the changeover is *called off*. The machines discard whatever was staged, and the line keeps running on its old settings.

## When the line stops
A machine counts as *faulty* if it jams, restarts, stalls, stops answering, or refuses any command but the staging. The command then stops the line. Here `--fault` makes the filler restart at item 33, and `--save` keeps the stop for the examples below:

    tmp/recipe-switch examples/line.json examples/lemonade.json --fault filler=restart@33 --save tmp/stop

The report says which items may have been spoiled, and which can stay:

    Stopped during the change from cola to lemonade.
    filler restarted, and lost its counter and any new settings.
    Set aside items 33-38, last seen going into filler.
    Leave items 39-41 on the line, going into rinser.
    Leave items 31-32 on the line, going into capper.
    Leave items 22-28 on the line, going into labeler.

    machine  set for   rejected items
    rinser   lemonade  none
    filler   cola      7, 29
    capper   lemonade  30
    labeler  cola      18

    41 admitted = 19 finished + 4 rejected + 6 set aside + 12 on the line

If a faulty machine went on working, some of the items to set aside may be further down the line, in a reject bin or among the finished ones. If a machine stopped answering, the table says that it's set for "(unknown)".

Ctrl-C also stops the line and prints the report, which takes about nine seconds if a machine is silent. Pressing it again changes nothing.

### Simulating faults
`--fault MACHINE=KIND` makes a machine misbehave, and can be repeated.

| Kind | The machine |
|-|-|
| `refuse` | refuses the new settings |
| `hang` | never finishes preparing them |
| `garble` | prepares other settings than it was sent |
| `stick` | refuses to switch |
| `jam@ITEM` | stops at that item, and raises an alarm |
| `stall@ITEM` | stops at that item, with no alarm |
| `silence@ITEM` | stops answering, but goes on working |
| `restart@ITEM` | loses its counter and any new settings, but goes on working |

### Slow machines
The line file gives each machine a rated time to prepare its settings, and a rated cycle in which to move an item. The *patience* is how much longer it may take. That's three seconds, unless you give another, as in `--patience 500ms`. A machine has *stalled* if it's free to move an item and outlasts the patience.

Another fault or Ctrl-C may stop the line before the patience has run out. So at any stop, a machine is *overdue* if it has been free to move an item for longer than its rated cycle, and still hasn't. It counts as faulty too: the report says "filler was overdue when the line stopped", and sets its items aside. The other machines are still timed while the command waits for a silent one.

## Saved stops
With `--save FILE`, a stop by a fault or a signal is saved in FILE, which mustn't exist yet. If its folder is missing or can't be written to, the run is refused before anything moves.

### Showing one
If the report of a saved stop is lost, `--show` prints it again, word for word. This prints the one above:

    tmp/recipe-switch examples/line.json examples/lemonade.json --show tmp/stop

Nothing moves, and FILE is left as it was. Resuming uses a stop up, so show it first. The option is refused if FILE is missing or damaged, or if the line file or the recipe has changed. It can't be used with `--save`, `--resume`, `--make-up` or `--fault`. A stop that was saved before this option existed shows as "Stopped", with no lines on faults.

### Resuming
Mend the machines, take the set-aside items away wherever they've got to, and leave the others where they are. Then go on from the stop:

    tmp/recipe-switch examples/line.json examples/lemonade.json --resume tmp/stop

This time the line changes over:

    Changed over from cola to lemonade.
    Items 33-38 were set aside earlier.

    machine  set for   rejected items
    rinser   lemonade  none
    filler   lemonade  7, 29
    capper   lemonade  30, 32
    labeler  lemonade  18

    55 admitted = 32 finished + 5 rejected + 6 set aside + 12 on the line

The machines that were set for the old product, or were "(unknown)", are staged again. Old items move at once, and new ones wait until those machines have confirmed their settings. Only this run's `--fault` and `--patience` apply. It's never called off, and it ends once an item that it admitted itself has been finished as the new product. The rejected items and the totals cover the whole changeover.

A saved stop serves once. FILE is removed before anything moves, and if the line stops again, that stop is saved there. The run is refused, and FILE left as it was, if FILE is missing or damaged or can't be removed, if it's a symbolic link, or if any value in the line file or the recipe has changed.

### Making up old items
A stop leaves the old product's order short. With `--resume`, `--make-up` adds an item to the old batch for each old one that earlier stops set aside and that hasn't been made up yet. Rejected items and new items aren't made up.

    tmp/recipe-switch examples/line.json examples/lemonade.json --fault labeler=jam@10 --save tmp/stop
    tmp/recipe-switch examples/line.json examples/lemonade.json --resume tmp/stop --make-up

The jam costs about five of the 30 bottles of cola, so the second command prints this:

    Changed over from cola to lemonade.
    The cola batch now ends at item 35.
    Items 10-14 were set aside earlier.

    machine  set for   rejected items
    rinser   lemonade  none
    filler   lemonade  7, 29
    capper   lemonade  30, 32
    labeler  lemonade  18

    53 admitted = 27 finished + 5 rejected + 5 set aside + 16 on the line

The added items are numbered on from the end of the old batch, and are old items like any other, so they can be made up in turn. The longer batch lasts through later stops, with or without the option, and the line file isn't changed. If there's nothing to make up, the option does nothing.

It's too late to make items up once a new item has been admitted or a machine is set for the new product. The run is then refused, and FILE left as it was, so you can still resume it without the option.

## The files
The line file has the old `product`, the number of `old_items` still to be admitted, the time between admissions (`infeed_ms`), and the `machines` in order. Each machine has these:

| Field | Meaning | Default |
|-|-|-|
| `name` | What the recipe and the report call it | |
| `cycle_ms` | It finishes at most one item in this time | |
| `prepare_ms` | How long it takes to prepare staged settings | 0 |
| `conveyor` | How many items fit in it and in front of it | 10 |
| `limits` | A `min` and a `max` for each of its settings | none |
| `rejects` | The items that it will reject | none |

The recipe has the new `product`, and under `settings` a value for every setting of every machine. Values and limits have up to six decimal places.

## Exit codes
| Exit code | Meaning |
|-|-|
| 0 | The line changed over, and has finished a new item. Or `--show` printed its report |
| 1 | It was called off, as the recipe doesn't fit or a machine didn't confirm it. The line keeps its old settings |
| 2 | A file or an option is wrong, or the stop can't be resumed, made up or shown |
| 3 | The line was stopped after a fault, or after trouble with staging in a resumed run |
| 4 | The report couldn't be written, or the stop couldn't be saved |

## Limits
- A stall that began within about a cycle of the last reading before a stop can't be told from normal work, so its machine isn't named and its items aren't set aside.
- A stall next to a silent machine is only named if the counters rule out that the machine is empty or held up.
- A fault that strikes after a machine's last reading goes unseen, so a run can report a changeover just before one.
- A machine's confirmation is trusted until it reports a restart. Staged settings that changed with no alarm would go unnoticed, and the machine would be switched to them.
- A counter is also trusted until its machine reports a restart. Items are taken to keep their order, and to leave the line early only as reported rejects. If one fell off unreported, the worker would see a stall, and could name the wrong item to set aside.
- A resumed run trusts that the line is as the report left it. Nothing keeps a copy of a saved stop from being resumed too. The same stop could also serve twice if two runs resume it at the same moment and the disk fails one's removal, since that one tries to put the file back.
- A recipe may have the old product's name, but the report's table then can't show which machines have switched.
- A signal allows 30 seconds to stop the line and save the stop, and then ends the program. So the stop is lost if progress can't be printed for that long, as in a terminal that's paused with Ctrl-S.

## What's proved
The *worker* is the part of the program that talks to the infeed and the machines, all at once. It keeps a *ledger*, which is its record of where each item is. The proofs are about that ledger, the commands that the worker sends and the outcome that it returns, from which the report is worded. They hold whatever the machines answer, and whichever messages are lost. They don't say that a run ends, or that it ends well.

### Changing over
- A recipe is accepted exactly when it gives each machine all its settings and no others, within its limits, and names no other machine. A machine is only ever sent the settings that the recipe has under its name.
- The worker doesn't switch a machine, or ask for new items to be admitted or moved, until every machine has at some time reported the recipe's settings as prepared.
- A run that's called off has only told the machines to stage and to discard, and has told the infeed nothing.
- A machine isn't told to switch until the ledger shows that every old item has been admitted, and has passed through that machine, been rejected, or been set aside at an earlier stop.
- The infeed or a machine isn't told to send new items on until the next machine has confirmed its switch, or was set for the new product at the start.
- A run only ends as changed over once every machine is set for the new product, and the ledger shows a new item from this run as finished.

### Counting
- The ledger only moves an item past a machine, or shows it as rejected there, when that machine's own counter and reject reports say so for that very item. A reading that reports a restart is never used for this.
- The total of admitted items is the highest count that the infeed has given, or the resumed stop's total if that's higher. It equals the items finished, rejected, set aside or still on the line.

### Stopping
- A machine or the infeed counts as faulty if its alarm reaches the worker, if the worker gives up on a call to it, or if it refuses any command but the staging of settings. One that has stalled, or a machine that's overdue, only counts once the worker has noticed. Noticing is only tested, and can miss a recent stall (see Limits).
- If anything counts as faulty, the run ends as stopped or interrupted. In any run that ends so, a stop was sent to the infeed and to every machine. Each either confirmed it and was read afterward, or counts as faulty.
- Every item that the ledger then has at a machine that counts as faulty is set aside, and the run sets no other item aside.

### Resuming, making up and showing
A stop goes from the worker to the file, and from there to the next run's worker. Each step is proved by itself, as below. That the command hands the right stop from one step to the next is only tested.
- A resumption checks that each item on the line is at a machine that's set for its own product, and that no old item has yet to reach a machine that's set for the new one. It also checks that no more items have been made up than old ones set aside. That a real stop always passes these checks is only tested.
- A stop that passes them reads back from its saved text unchanged, with its faults and whether a signal caused it. The new ledger has each item where the stop left it, except that the set-aside ones are off the line.
- Those items stay set aside for good, finished and rejected items stay so, and no item drops out of the count.
- A resumed run's worker doesn't start until the file has been removed. It's never called off, and never stages or switches a machine that starts out set for the new product.
- Only `--make-up` makes the old batch grow. It adds one item for each old one that was set aside and hasn't been made up, and changes no admitted item's place or product. The number of added items lasts through a run, its stop and the saved file, and all these rules count them as old items.
- With nothing to make up, `--make-up` changes nothing. Otherwise it's refused in just three cases: a new item has been admitted, a machine is set for the new product, or the batch would end beyond item 2^56. A run that's refused like that doesn't use up the saved stop.
- Showing a stop changes no file, and starts neither the worker nor the line.

### The real items
These rules assume that items keep their order, and that the infeed's count is true, as are the counters and reject reports in any reading without a restart. For a resumed run, they also assume that the saved stop is true of the line and its counters.
- When a machine is told to switch, every old item has really passed through it, been rejected or been taken away.
- When a run ends as changed over, a new item that it admitted has really left the last machine without being rejected.
- The outcome never has an item further on than it really is, or rejected by a machine that didn't reject it.

The next two rules are about a stop, and the items that the infeed has counted. They also assume that the machines that don't count as faulty move nothing once they've confirmed the stop.
- An item is set aside if it has reached a machine that counts as faulty, and that machine hasn't reported it as done, in this run or an earlier one. A fault that the worker hasn't noticed sets nothing aside.
- Every item that isn't set aside is just where the outcome says.

## What's only tested
Tests check the following, but no proof covers it.
- A sound line does change over, at any patience and even if its first new items are rejected. No sound machine is blamed or called overdue, even on a busy computer.
- A stall is noticed, at any machine and any item, and so is a machine that doesn't get ready.
- A stop finds just the machines that are overdue, and none that's empty, paused or held up.
- A silent machine or an unanswered command hides no stall that the counters show, and watching for one doesn't delay the stop.
- A line isn't left running with a machine that had stalled by the time that a new item was finished or the run was called off. A called-off line keeps running on its old settings, with nothing staged.
- The simulated line does what the proofs assume, and pauses when it switches, so that each item is made with its own product's settings, before and after resuming.
- A resumed line is set as the report's table said. Its old items move at once, and its new ones wait with no machine blamed. Trouble with staging then stops it.
- Only a stop is saved. A damaged file or a changed line file or recipe is refused, and only one of two runs gets the same stop.
- `--save` refuses a FILE that can't be written, and `--show` prints just what the run did.
- `--make-up` takes effect in the run, so that the infeed really admits the added items. A stop from before the option existed can be resumed.
- The report has the right stretches, the right figure for each part of the total and the end of a longer batch, and warns of items that a faulty infeed didn't count.
- A restarted machine's counter stays untrusted if its alarm goes.
- Files and options are read as this page says, signals and exit codes work as it says, and a further Ctrl-C changes nothing.

The tests compare each run with an audit that knows where each item really is. They draw lines of up to 7 machines and 60 old items, with rejects and faults among both the old and the new items, and run them over a link that loses, delays and reorders messages. One fixed line also gets every single message fault, and another gets a jam, stall, silence or restart at each machine and each of its first 36 items, and is then resumed. Drawn lines are also stopped and resumed up to five times, by faults, cancels and lost messages, and what they make up is compared with a model that remembers each item.

The worker's tests are in src/tests/worker/ and the whole command's in src/tests/command/, with a file for each subject.
