import clock { Clock }
import sim
import ./audit { Audit }
import ./controls { Alarm, Controls, InfeedCommand }
import ./defects { Defect, Kind }
import ./layout { Item, Layout, Limit, Machine }
import ./ledger { Counters, Place, items_at }
import ./noisy_link { Interference, LostCommand, Noise, NoisyLink }
import ./recipe { Recipe }
import ./report
import ./simulation { Floor, Wiring }
import ./start { CantMakeUp }

data Sketch { old_items: OldItems, infeed: Speed, first: Part, others: Parts }
data Part { speed: Speed, prepare: Speed, extra_room: Few, rejects: List<Spot> }
type Parts = List<Part> where it.size <= 6
type Few = Int where 0 <= it <= 6

// A short run is all on the line at once, while a long one fills it and lasts beyond the staging.
type OldItems = few(Few) | many(Many)
type Many = Int where 7 <= it <= 60

// An item for a reject or a fault. Most are counted from the boundary, where they matter most.
type Spot = from_start(Early) | before_boundary(Few) | after_boundary(Late)
type Early = Int where 1 <= it <= 70
type Late = Int where 1 <= it <= 20

fn OldItems.count(self) -> Size {
  match self {
    :few(count) => count
    :many(count) => count
  }
}

fn Spot.item(self, old_items: Size) -> Item {
  match self {
    :from_start(item) => item
    :before_boundary(gap) => max(old_items - gap, 1)
    :after_boundary(gap) => old_items + gap
  }
}

table Speed | ms: Int {
  fast      | 3
  medium    | 10
  slow      | 45
}

fn plan_of(sketch: Sketch) -> Plan {
  old_items = sketch.old_items.count()
  var machines = List<Machine>(), settings = Map<layout.Name, recipe.Settings>()
  for at, part in [sketch.first] + sketch.others {
    machines.push(Machine {
      name: "m{at}",
      cycle_ms: 1ms * part.speed.ms,
      prepare_ms: 4ms * part.prepare.ms,
      conveyor: 1 + part.extra_room,
      limits: Map.of_pairs([("dial", Limit { min: 0, max: 9 })]),
      rejects: Set.of(part.rejects.map(spot => spot.item(old_items))),
    })

    settings["m{at}"] = Map.of_pairs([("dial", layout.Value.units(at))])
  }

  line = Layout { product: "cola", old_items, infeed_ms: 1ms * sketch.infeed.ms, machines }

  recipe.check(line, Recipe { product: "tea", settings })
}

const usual_patience = 100ms

// Runs the worker beside the line. With no start, the line begins empty.
fn run_with_line(
  plan: Plan,
  start: Start? = none,
  patience: Duration = usual_patience,
  cancel_after: Duration = forever,
  lag: Duration? = none,    // the line takes this long to be set going
  burst: Duration? = none,  // other work keeps taking the computer for this long
) -> Outcome {
  from = start else Start.fresh(plan)
  on_busy_computer(
    burst,
    () => tasks.cancel_when(
      () => tasks.limit_waits(cancel_after, () => run(plan, from, patience)),
      () => run_line(plan, lag),
    ),
  )
}

// Every sleep ends late, unless there's no burst.
fn on_busy_computer(burst: Duration?, work: fn() -> Outcome) -> Outcome {
  length = burst else return work()
  tasks.cancel_when(work, () => {
    while tasks.sleep(1ms) is :woke { sim.block_core(length) }
  })
}

// It takes a while to set thousands of machines going, and the worker's first pause is then already
// under way.
fn run_line(plan: Plan, lag: Duration?) {
  if lag is some(length) {
    _ = tasks.sleep(1us)
    sim.block_core(length)
  }

  simulation.run(plan.layout)
}

// Leaves time for the slowest line to finish its old items, and to make some new ones.
fn let_line_run(plan: Plan) {
  items = plan.layout.old_items + 16
  tasks.limit_waits(1ms * Speed.slow.ms * items * 2, () => simulation.run(plan.layout))
}

// An item may have moved on since the last reading, but the ledger is never ahead of it.
fn expect_truthful(believed: [Place], real: [Place]) {
  expect believed.size <= real.size
  for at, place in believed {
    match (place, real[at]) {
      (:on_line(seen), :on_line(now) | :rejected(now)) => expect seen <= now
      (:set_aside(seen), :on_line(now) | :rejected(now)) => expect seen <= now
      (:on_line(_) | :set_aside(_), :finished) => {}
      else => expect place == real[at]
    }
  }
}

test "any sound line changes over" (sketch: Sketch) {
  plan = plan_of(sketch)
  with Floor = Audit.new(plan), Controls = Wiring {} {
    outcome = run_with_line(plan)
    expect outcome.ending is :changed_over and outcome.faults.is_empty()
    expect_truthful(outcome.ledger.places, Floor.places)
    expect outcome.ledger.places[..plan.layout.old_items].all(
      place => place is :finished | :rejected(_)
    )

    // The line goes on to make the new product.
    let_line_run(plan)
    expect Floor.places[plan.layout.old_items..].has(:finished)
  }
}

test "a changeover waits for a finished new item, however many are rejected first" (
  sketch: Sketch,
  rejecters: List<Few>,
) {
  var parts = [sketch.first] + sketch.others
  for at, pick in each(rejecters.first_items(20), List.filled(20, Few(parts.size - 1))) {
    parts[pick % parts.size].rejects.push(:after_boundary(at + 1))
  }

  plan = plan_of(Sketch { ..sketch, first: parts[0], others: parts[1..] })
  with Floor = Audit.new(plan), Controls = Wiring {} {
    outcome = run_with_line(plan)
    expect outcome.ending is :changed_over
    expect Floor.places[plan.layout.old_items..].has(:finished)
    expect_accounted_for(plan, outcome, Floor.snapshot())
  }
}

test "a sound line needs no patience, however its machines hold each other up" (sketch: Sketch) {
  plan = plan_of(each(sketch, long_line))
  with Floor = Audit.new(plan), Controls = Wiring {} {
    outcome = run_with_line(plan, patience: 0ms)
    expect outcome.ending is :changed_over and outcome.faults.is_empty()
  }
}

test "a busy computer doesn't make a fast machine late with its settings" {
  machines: List<Machine> = [Machine { name: "filler", cycle_ms: 1ms, prepare_ms: 5s }]
  line = Layout { product: "cola", old_items: 3, infeed_ms: 1ms, machines }
  plan = recipe.check(line, Recipe { product: "tea", settings: Map() })
  with Floor = Audit.new(plan), Controls = Wiring {} {
    expect run_with_line(plan, patience: 3s, burst: 10ms).faults == []
  }
}

test "a sound line needs no patience, however busy the computer is" (sketch: Sketch, burst: Speed) {
  plan = plan_of(sketch)
  with Floor = Audit.new(plan), Controls = Wiring {} {
    outcome = run_with_line(plan, patience: 0ms, burst: 1ms * burst.ms)
    expect outcome.faults == [] and outcome.ending is :changed_over
  }
}

fn plain_plan(machines: List<Machine>, infeed: Duration) -> Plan {
  line = Layout { product: "cola", old_items: 1, infeed_ms: infeed, machines }
  recipe.check(line, Recipe { product: "tea", settings: Map() })
}

test "a fast machine that's set going late isn't blamed for its settings" {
  plan = plain_plan([Machine { name: "filler", cycle_ms: 9ms }], infeed: 9ms)
  with Floor = Audit.new(plan), Controls = Wiring {} {
    outcome = run_with_line(plan, patience: 0ms, lag: 2ms)
    expect outcome.faults == [] and outcome.ending is :changed_over
  }
}

// Other work takes the computer for a while, just as one cycle ends.
type Hiccup { cycles_before: Int, length: Duration }

fn Hiccup.next_length(edit self) -> Duration {
  @cycles_before -= 1
  if @cycles_before == -1 { @length } else { 0ms }
}

shared port Hiccups = Hiccup { next_length }

type HiccupingFloor {}

HiccupingFloor is Floor {
  fn cycle(self, machine: Size, elapsed: Duration) {
    Floor.cycle(machine, elapsed)
    sim.block_core(Hiccups.next_length())
  }

  forward feed, obey, obey_at_infeed, read, read_infeed, is_silent
}

type Tenths = Int where 10 <= it <= 250  // of a millisecond

test "a sound line changes over at any pace and patience, fresh or resumed, however it's delayed" (
  cycle: Tenths,
  prepare: Tenths,
  cycles_before: Few,
) {
  set_time_limit(120s)
  cycle_ms = each(100us * cycle, 4ms, 9ms)
  prepare_ms = each(100us * prepare, 0ms, 5ms)
  plan = plain_plan([Machine { name: "filler", cycle_ms, prepare_ms }], infeed: cycle_ms)
  resumed = Start.after(Stop { places: [:on_line(0)], switched: [false] }, plan)
    else panic("a line can stop like that")
  start = each(Start.fresh(plan), resumed)
  hiccup = Hiccup { cycles_before: each(cycles_before, 0), length: each(0ms, 30ms) }
  with Floor = Audit.at(start, plan),
      Hiccups = hiccup,
      Floor = HiccupingFloor {},
      Controls = Wiring {} {
    outcome = run_with_line(plan, start, patience: each(0ms, 1ms, 11ms), lag: each(0ms, 2ms, 30ms))
    expect outcome.faults == [] and outcome.ending is :changed_over
  }
}

test "a machine that doesn't confirm its settings calls the changeover off" (
  sketch: Sketch,
  pick: Few,
) {
  (kind, trouble) = each(staging_troubles)
  plan = plan_of(sketch)
  machine = pick % plan.settings.size
  with Floor = Audit.new(plan, [Defect { machine, kind }]), Controls = Wiring {} {
    outcome = run_with_line(plan)
    expect outcome.ending is :called_off
      and outcome.faults == [Fault { source: :machine(machine), trouble }]
    expect_truthful(outcome.ledger.places, Floor.places)
    expect Floor.plant.units.all(unit => unit.stage is :discarded)

    // The old items run out, and no new ones follow.
    let_line_run(plan)
    expect Floor.places.size == plan.layout.old_items
    expect Floor.places.all(place => place is :finished | :rejected(_))
  }
}

// Each defect that spoils the staging, and what it's reported as.
const staging_troubles = [
  (Kind.refuse, Trouble.refused_settings),
  (Kind.hang, Trouble.unprepared),
  (Kind.garble, Trouble.wrong_settings),
]

data Mishap { pick: Few, kind: Kind, spot: Spot }

fn defects_of(mishaps: [Mishap], plan: Plan) -> List<Defect> {
  mishaps.map(mishap => Defect {
    machine: mishap.pick % plan.settings.size,
    kind: mishap.kind,
    item: if mishap.kind.strikes_at_item { mishap.spot.item(plan.layout.old_items) } else { none },
  })
}

// Compares the outcome and its report with what really became of the line and its items.
fn expect_accounted_for(plan: Plan, outcome: Outcome, audit: Audit) {
  places = outcome.ledger.places
  expect_truthful(places, audit.places)
  match outcome.ending {
    :changed_over | :called_off => expect_left_running(plan, outcome, audit)
    :stopped | :interrupted => expect_stopped(outcome, audit)
  }

  // The report names just the items that the ledger has set aside.
  var set_aside = List<Int>(), removed = List<Int>()
  for at, place in places {
    if place is :set_aside(_) { set_aside.push(at + 1) }
    if audit.places[at] is :removed(_) { removed.push(at + 1) }
  }

  text = report.of_outcome(plan, outcome)
  expect reported_items(text, "Set aside item", ".").sorted() == set_aside
  expect reported_items(text, "Item", " set aside earlier.") == removed

  // It says where the old batch ends, if that has grown.
  batch_end: List<Int> = if audit.start.old_items > plan.layout.old_items {
    [audit.start.old_items]
  } else {
    []
  }

  expect reported_items(text.replace(".", ""), "The cola batch now ends at item", "") == batch_end

  // After a stop, it says which items are left at each machine.
  for at, machine in plan.layout.machines {
    left = reported_items(text, "Leave item", " going into {machine.name}.")
    is_stopped = outcome.ending is :stopped | :interrupted
    expect left == if is_stopped { items_at(outcome.ledger.places, :on_line(at)) } else { [] }
  }

  // Its totals count the ledger's items by their places.
  finished = places.count(place => place is :finished)
  rejected = places.count(place => place is :rejected(_))
  on_line = places.size - finished - rejected - set_aside.size - removed.size
  expect text.ends_with(
    "\n{places.size} admitted = {finished} finished + {rejected} rejected"
      + " + {set_aside.size + removed.size} set aside + {on_line} on the line\n"
  )
}

fn expect_left_running(plan: Plan, outcome: Outcome, audit: Audit) {
  expect outcome.ledger.tally().set_aside == audit.places.count(place => place is :removed(_))
  expect not audit.is_infeed_stopped and audit.plant.units.all(unit => unit.motion is :running)

  // Each machine is set as the ending says, unless it has restarted since.
  for machine, unit in audit.plant.units {
    if unit.alarm is some(:restarted) {
      expect unit.stage is :unstaged
    } else if outcome.ending is :called_off {
      expect unit.stage is :discarded
    } else {
      expect unit.stage == :switched(plan.settings[machine])
    }
  }

  // An item can only have been spoiled after the worker's work was done, and then the ledger
  // doesn't show it as having passed that machine.
  expect audit.was_faulty_at_close == false
  for spoilage in audit.spoiled {
    if outcome.ledger.places.get(spoilage.item - 1) is some(place) {
      expect place is :on_line(at) and at <= spoilage.machine
    }
  }
}

fn expect_stopped(outcome: Outcome, audit: Audit) {
  places = outcome.ledger.places

  // The report has its own line for what a silent infeed may have admitted.
  if not outcome.faults.has(Fault { source: :infeed, trouble: :silent }) {
    expect audit.is_infeed_stopped and places.size == audit.places.size
  }

  for machine, unit in audit.plant.units {
    is_silent = outcome.faults.has(Fault { source: :machine(machine), trouble: :silent })
    expect unit.motion is :stopped or is_silent
  }

  for spoilage in audit.spoiled {
    if places.get(spoilage.item - 1) is some(place) { expect place is :set_aside(_) }
  }

  // Items are only set aside at a faulty machine, and every other is just where the ledger says.
  for at, place in places {
    if place is :set_aside(machine) {
      expect outcome.faults.any(fault => fault.source == :machine(machine))
    } else {
      expect place == audit.places[at]
    }
  }
}

fn expect_no_sound_machine_blamed(outcome: Outcome, injected: [Defect]) {
  for fault in outcome.faults {
    expect injected.any(defect => fault.source == :machine(defect.machine))
  }
}

// Reads the numbers back from lines such as "Set aside items 3, 5-8, last seen going into m1."
fn reported_items(text: Str, prefix: Str, suffix: Str) -> List<Int> {
  var items = List<Int>()
  for line in text.lines() {
    if not line.starts_with(prefix) or not line.ends_with(suffix) { continue }
    for word in line.replace(",", "").words() {
      (low, high) = word.cut('-')
      if low.to_int() is some(first) and (high else low).to_int() is some(last) {
        for item in first..=last { items.push(item) }
      }
    }
  }

  items
}

test "whatever goes wrong with the machines, each item is accounted for" (
  sketch: Sketch,
  first: Mishap,
  second: Mishap?,
) {
  plan = plan_of(sketch)
  injected = defects_of(if second is some(other) { [first, other] } else { [first] }, plan)
  with Floor = Audit.new(plan, injected), Controls = Wiring {} {
    outcome = run_with_line(plan)
    let_line_run(plan)  // A silent machine works on.
    expect_accounted_for(plan, outcome, Floor.snapshot())
    expect_no_sound_machine_blamed(outcome, injected)
  }
}

// Each machine is slower than the one before it, so the conveyors fill up.
const long_line = Sketch {
  old_items: :many(24),
  infeed: :fast,
  first: Part { speed: :fast, prepare: :fast, extra_room: 2, rejects: [:from_start(9)] },
  others: [
    Part { speed: :medium, prepare: :medium, extra_room: 3, rejects: [:before_boundary(0)] },
    Part { speed: :medium, prepare: :fast, extra_room: 0, rejects: [:after_boundary(2)] },
    Part { speed: :slow, prepare: :fast, extra_room: 4, rejects: [:from_start(15)] },
  ],
}

test "each item is accounted for after a fault at any machine and any item of a long run" {
  plan = plan_of(long_line)
  kind = each(Kind.jam, :stall, :silence, :restart)
  defect = Defect { machine: each(0..4), kind, item: Item(each(1..37)) }
  with Floor = Audit.new(plan, [defect]), Controls = Wiring {} {
    outcome = run_with_line(plan)
    let_line_run(plan)
    expect_accounted_for(plan, outcome, Floor.snapshot())
    expect outcome.faults.all(fault => fault.source == :machine(defect.machine))

    // Item 25 is the first new one, and reaches every machine.
    if defect.item is some(item) and item <= 25 { expect outcome.ending is :stopped }
  }
}

test "a stall is blamed on its own machine, and not on those that it holds up" (
  sketch: Sketch,
  pick: Few,
  spot: Spot,
) {
  old_items = max(sketch.old_items.count(), 6)
  plan = plan_of(if old_items == 6 { Sketch { ..sketch, old_items: :few(6) } } else { sketch })
  machine = pick % plan.settings.size
  item = each(Item(1), min(spot.item(old_items), old_items))
  with Floor = Audit.new(plan, [Defect { machine, kind: :stall, item }]), Controls = Wiring {} {
    outcome = run_with_line(plan)
    expect_accounted_for(plan, outcome, Floor.snapshot())

    // If the old items from that one on are all rejected upstream, it strikes at a new item. That
    // may be after another was finished, which is the only way for the audit to allow a changeover.
    has_old_item = Floor.places.first_items(old_items).has(:on_line(machine))
    if has_old_item or outcome.ending is not :changed_over {
      expect outcome.faults == [Fault { source: :machine(machine), trouble: :stalled }]
      stuck = Floor.places.find(:on_line(machine)) else panic("a stalled machine holds an item")
      expect outcome.ledger.places[stuck] == :set_aside(machine)
    }
  }
}

// Times each stall by how often the whole line has been read since. It has to be reported if it has
// outlasted its machine's cycle, plus the patience if the line was left running.
fn expect_stalls_by_readings(plan: Plan, outcome: Outcome, audit: Audit, reads_per_poll: Int = 1) {
  patience = if outcome.ending is :stopped | :interrupted { 0ms } else { usual_patience }
  for machine, readings in audit.seized_readings {
    // Four readings don't count: one that may be ahead of the reading upstream, the one that starts
    // the timing, one that a cancel may have brought forward, and the one after the stop.
    seen_for = poll_interval * (readings / reads_per_poll - 4)
    if seen_for > plan.layout.machines[machine].cycle_ms + patience {
      expect_stall_reported(machine, outcome, audit)
    }
  }
}

// The same, but timed by the machine's own cycles, so it counts any time in which the worker could
// have read the counters and didn't. That needs a link that loses no reading.
fn expect_stalls_by_cycles(plan: Plan, outcome: Outcome, audit: Audit) {
  if outcome.ending is not :stopped | :interrupted { return }
  for machine, missed in audit.missed_cycles {
    // The timing starts and ends with a reading, and a watch begins a pause late.
    cycle = plan.layout.machines[machine].cycle_ms
    if cycle * (missed - 1) > cycle + poll_interval * 4 {
      expect_stall_reported(machine, outcome, audit)
    }
  }
}

// The machine is named, and every counted item that's really at it is set aside.
fn expect_stall_reported(machine: Size, outcome: Outcome, audit: Audit) {
  expect outcome.faults.any(fault => fault.source == :machine(machine))
  for at, place in outcome.ledger.places {
    if audit.places[at] == :on_line(machine) { expect place is :set_aside(_) }
  }
}

// No stall is hidden, and no sound machine is blamed for one.
fn expect_stalls_noticed(plan: Plan, injected: [Defect]) {
  with Floor = Audit.new(plan, injected), Controls = Wiring {} {
    outcome = run_with_line(plan)
    let_line_run(plan)
    audit = Floor.snapshot()
    expect_accounted_for(plan, outcome, audit)
    expect_no_sound_machine_blamed(outcome, injected)
    expect_stalls_by_readings(plan, outcome, audit)
    expect_stalls_by_cycles(plan, outcome, audit)
  }
}

test "a stall on any line is noticed, whatever else goes wrong" (
  sketch: Sketch,
  pick: Few,
  spot: Spot,
  other: Mishap?,
) {
  plan = plan_of(sketch)
  stall = Mishap { pick, kind: :stall, spot: each(spot, :after_boundary(1)) }
  mishaps: List<Mishap> = if other is some(second) { [stall, second] } else { [stall] }
  expect_stalls_noticed(plan, defects_of(mishaps, plan))
}

test "a stall anywhere in a long run is noticed before a later fault stops the line" {
  stall = Defect { machine: each(0..3), kind: :stall, item: Item(each(1..37)) }
  later = each(Defect { machine: 3, kind: :stick }, Defect { machine: 3, kind: :stall, item: 22 })
  expect_stalls_noticed(plan_of(long_line), [stall, later])
}

test "on any line, silent machines hide no stall that the others' counters show" (
  sketch: Sketch,
  pick: Few,
  item: Early,
  head_start: Few,
  another: (Few, Spot)?,
) {
  // The stall has to come within the silence, so both are near the same item.
  plan = plan_of(each(sketch, long_line))
  first = 1 + item % (plan.layout.old_items + 1)
  var mishaps: List<Mishap> = [
    Mishap { pick, kind: :silence, spot: :from_start(first) },
    Mishap { pick: each(0..4), kind: :stall, spot: :from_start(first + head_start) },
  ]
  if another is some((other, spot)) { mishaps.push(Mishap { pick: other, kind: :silence, spot }) }

  expect_stalls_noticed(plan, defects_of(mishaps, plan))
}

test "no stall in a long run is hidden by a silence before it or after it" {
  stall = Defect { machine: each(0..4), kind: :stall, item: each(Item(4), 14, 22) }
  silence = Defect { machine: each(0..4), kind: :silence, item: each(Item(2), 8, 16) }
  expect_stalls_noticed(plan_of(long_line), [stall, silence])
}

test "a command that isn't answered hides no stall, and gets no paused machine blamed" {
  plan = plan_of(long_line)
  stall = Defect { machine: each(0..4), kind: :stall, item: each(Item(22), 25, 99) }
  injected: List<Defect> = [stall] + each<List<Defect>>([], [Defect { machine: 0, kind: :refuse }])
  fate = each(noisy_link.Fate.lost_request, :lost_reply)
  lost = LostCommand { commands_before: each(3..13), losses: each(2, 3), fate }
  with Floor = Audit.new(plan, injected), Controls = Wiring {}, Interference = take lost {
    outcome = with Controls = NoisyLink {} { run_with_line(plan) }
    expect_accounted_for(plan, outcome, Floor.snapshot())
    expect_stalls_by_cycles(plan, outcome, Floor.snapshot())
    for fault in outcome.faults {
      expect fault.trouble is :silent | :refused_settings
        or (fault.source == :machine(stall.machine) and Floor.plant.units[stall.machine].is_seized)
    }
  }
}

// The first machine stops answering at one time, and the second at a later one.
data TwoSilences { first: MonotonicTime, second: MonotonicTime }

TwoSilences is Controls {
  fn read(self, machine: Size, known: Size) -> Controls.read {
    from = if machine == 0 { @first } else { @second }
    if machine > 1 or Clock.monotonic() < from { return Controls.read(machine, known) }
    _ = tasks.sleep(forever)  // The caller's time limit ends this.
    :timed_out
  }

  fn send(self, machine: Size, command: Command) -> Controls.send {
    if command is :stop { expect Clock.monotonic() <= @first + poll_interval + 3s }
    Controls.send(machine, command)
  }

  forward send_to_infeed, read_infeed
}

test "the stop comes three seconds after a silence, even if another begins meanwhile" {
  plan = plan_of(long_line)
  first = Clock.monotonic() + 105ms
  silences = TwoSilences { first, second: first + each(0ms, 10ms, 500ms, 2990ms, 1h) }
  with Floor = Audit.new(plan), Controls = Wiring {}, Controls = silences {
    outcome = run_with_line(plan)
    expect outcome.ending is :stopped and outcome.faults.all(fault => fault.trouble is :silent)
  }
}

test "a cancel doesn't hide a stall on any line" (sketch: Sketch, pick: Few, spot: Spot, when: u8) {
  plan = plan_of(sketch)
  stall = Mishap { pick, kind: :stall, spot: each(spot, :from_start(1)) }
  injected = defects_of([stall], plan)
  with Floor = Audit.new(plan, injected), Controls = Wiring {} {
    outcome = run_with_line(plan, cancel_after: each(1ms, 8ms) * Int(when))
    expect_accounted_for(plan, outcome, Floor.snapshot())
    expect_stalls_by_readings(plan, outcome, Floor.snapshot())
    expect outcome.faults.all(fault => fault.source == :machine(injected[0].machine))
  }
}

test "a cancel at any time stops the line, with nothing to set aside" (sketch: Sketch, when: u8) {
  plan = plan_of(sketch)
  tick = each(2ms, 15ms)  // The longer one reaches the end of a long run.
  with Floor = Audit.new(plan), Controls = Wiring {} {
    outcome = run_with_line(plan, cancel_after: tick * Int(when))
    expect outcome.ending is :interrupted | :changed_over and outcome.faults.is_empty()

    let_line_run(plan)
    expect_accounted_for(plan, outcome, Floor.snapshot())
    expect outcome.ledger.tally().set_aside == 0
  }
}

test "a cancel finds no sound machine overdue, however busy the computer is" (
  sketch: Sketch,
  burst: Speed,
  when: u8,
) {
  plan = plan_of(each(sketch, long_line))
  time = each(1ms, 15ms) * Int(when)
  with Floor = Audit.new(plan), Controls = Wiring {} {
    outcome = run_with_line(plan, cancel_after: time, burst: 1ms * burst.ms)
    expect outcome.faults == [] and outcome.ledger.tally().set_aside == 0
  }
}

type Upset = cancel | jam | restart | silence

// From the given time on, the machine's readings show the upset.
data UpsetMachine { machine: Size, upset: Upset, from: MonotonicTime }

UpsetMachine is Controls {
  fn read(self, machine: Size, known: Size) -> Controls.read {
    reading = Floor.read(machine, known)
    if machine != @machine or Clock.monotonic() < @from { return :ok(reading) }
    match @upset {
      :cancel => :ok(reading)
      :jam => :ok(Reading { ..reading, alarm: :jammed })
      :restart => :ok(Reading { alarm: :restarted })
      :silence => :malformed
    }
  }

  forward send, send_to_infeed, read_infeed
}

// The whole line freezes after `running`, and the upset comes `frozen` later.
fn run_with_freeze(
  plan: Plan,
  running: Duration,
  frozen: Duration,
  upset: Upset,
  machine: Size,
) -> Outcome {
  until_cancel = if upset is :cancel { running + frozen } else { 1h }
  from = Clock.monotonic() + running + frozen
  (outcome, _) = with Controls = Wiring {}, Controls = UpsetMachine { machine, upset, from } {
    tasks.all(
      () => tasks.limit_waits(until_cancel, () => run(plan, Start.fresh(plan), patience: 1h)),
      () => tasks.limit_waits(running, () => simulation.run(plan.layout)),
    )
  }

  outcome
}

fn reported_overdue(plan: Plan, outcome: Outcome) -> List<Text> {
  var names = List<Text>()
  for line in report.of_outcome(plan, outcome).lines() {
    if line.strip_suffix(" was overdue when the line stopped.") is some(name) { names.push(name) }
  }

  names
}

fn expect_overdue_if_free(plan: Plan, running: Duration, upset: Upset, machine: Size) {
  with Floor = Audit.new(plan) {
    outcome = run_with_freeze(plan, running, frozen: 100ms, upset, machine)

    // A changeover that ended before the freeze has stopped nothing.
    audit = Floor.snapshot()
    var expected = List<Text>()
    for at, unit in audit.plant.units {
      is_held_up = audit.plant.units.get(at + 1) is some(next)
        and next.conveyor.size == plan.layout.machines[at + 1].conveyor
      is_upset = at == machine and upset is not :cancel
      if audit.stopped_while_running.has(at)
          and not (unit.conveyor.is_empty() or is_held_up or is_upset) {
        expected.push("m{at}")
        expect items_at(outcome.ledger.places, :set_aside(at)) == unit.conveyor.map(item => item)
      }
    }

    expect reported_overdue(plan, outcome) == expected
  }
}

test "on any frozen line, just the machines that were free to move an item are overdue" (
  sketch: Sketch,
  when: u8,
  upset: Upset,
  pick: Few,
) {
  plan = plan_of(sketch)
  expect_overdue_if_free(plan, running: 5ms * Int(when), upset, pick % plan.settings.size)
}

test "wherever a long run freezes, just the machines that were free to move an item are overdue" {
  expect_overdue_if_free(
    plan_of(long_line),
    running: 70ms * each(0..17),
    each(Upset.all),
    each(0..4),
  )
}

test "a machine is overdue once the readings before the stop have timed it beyond its cycle" {
  sim.set_max_delay(0ms)

  // The readings come at 10ms, 20ms and so on, and the cycle is 45ms. A cancel brings the next
  // reading forward, while a fault waits for it.
  slow = Part { speed: :slow, prepare: :slow, extra_room: 0, rejects: [] }
  plan = plan_of(Sketch { old_items: :few(1), infeed: :slow, first: slow, others: [slow] })
  upset = each(Upset.all)
  turning_point = if upset is :cancel { 60ms } else { 50ms }
  is_later = each(false, true)
  with Floor = Audit.new(plan) {
    Floor.feed()
    frozen = if is_later { turning_point + 1ms } else { turning_point - 1ms }
    outcome = run_with_freeze(plan, running: 0ms, frozen, upset, machine: 1)
    expected: List<Text> = if is_later { ["m0"] } else { [] }
    expect reported_overdue(plan, outcome) == expected
  }
}

// Each machine runs one more cycle just as its stop arrives.
type LastCycle {}

LastCycle is Controls {
  fn send(self, machine: Size, command: Command) -> Controls.send {
    if command is :stop { Floor.cycle(machine, 1ms) }
    Controls.send(machine, command)
  }

  forward send_to_infeed, read, read_infeed
}

test "a late machine that has moved its item by the stop isn't overdue" {
  plan = plan_of(Sketch { ..busy_line, others: [] })
  with Floor = Audit.new(plan), Controls = Wiring {}, Controls = LastCycle {} {
    for _ in 0..2 { Floor.feed() }
    outcome = tasks.limit_waits(1s, () => run(plan, Start.fresh(plan), patience: 1h))
    expect outcome.faults == [] and outcome.ledger.places == [:finished, :on_line(0)]
  }
}

const busy_line = Sketch {
  old_items: :few(4),
  infeed: :fast,
  first: Part { speed: :medium, prepare: :fast, extra_room: 1, rejects: [:from_start(4)] },
  others: [
    Part {
      speed: :medium,
      prepare: :medium,
      extra_room: 1,
      rejects: [:from_start(2), :from_start(5)],
    },
    Part { speed: :slow, prepare: :fast, extra_room: 2, rejects: [] },
  ],
}

// A simulation loses, delays and reorders the calls that go through a test's own provider.
type Link {}

Link is Controls {
  forward send, send_to_infeed, read, read_infeed
}

test "whatever happens to the messages, the rules hold and each item is accounted for" {
  set_time_limit(120s)
  plan = plan_of(busy_line)
  injected: List<Defect> = each(
    [],
    [Defect { machine: 1, kind: :garble }],
    [Defect { machine: 2, kind: :jam, item: 3 }],
    [Defect { machine: 0, kind: :restart, item: 6 }],
  )

  // Each kind gets its own search, which is short enough for every call to be hit.
  kind = each(sim.FaultKind.all)
  other_kinds = sim.FaultKind.all.filter(other => other != kind)
  with Floor = Audit.new(plan, injected), Controls = Wiring {}, Controls = Link {} {
    outcome = simulate(except: other_kinds, () => run_with_line(plan))
    let_line_run(plan)
    expect_accounted_for(plan, outcome, Floor.snapshot())
  }
}

// A simulation mostly tries one fault in a run. This link mishandles messages all through it, so
// that retries run out and a stop goes astray too.
fn expect_safe_over_noisy_link(plan: Plan, mishaps: [Mishap], seed: u32) {
  noise = Noise.new(seed, percent: each(5, 20, 50))
  injected = defects_of(mishaps, plan)
  with Floor = Audit.new(plan, injected), Controls = Wiring {}, Interference = take noise {
    outcome = with Controls = NoisyLink {} { run_with_line(plan) }
    noisy_link.deliver_held()
    let_line_run(plan)
    expect_accounted_for(plan, outcome, Floor.snapshot())

    // A read whose reply is lost still reaches the line and is made again. So the audit counts more
    // readings than the worker took pauses, and each pause is allowed two of them.
    expect_stalls_by_readings(plan, outcome, Floor.snapshot(), reads_per_poll: 2)
  }
}

test "over a noisy link, the rules hold and each item is accounted for" (
  sketch: Sketch,
  mishap: Mishap?,
  seed: u32,
) {
  mishaps: List<Mishap> = if mishap is some(only) { [only] } else { [] }
  expect_safe_over_noisy_link(plan_of(sketch), mishaps, seed)
}

test "over a noisy link, a changeover that's called off leaves nothing staged" (
  sketch: Sketch,
  pick: Few,
  seed: u32,
) {
  mishap = Mishap { pick, kind: each(:refuse, :hang, :garble), spot: :from_start(1) }
  expect_safe_over_noisy_link(plan_of(sketch), [mishap], seed)
}

test "it takes three unanswered calls to stop a changeover" {
  plan = plan_of(busy_line)

  // Each kind also gets its own search, which is short enough for every call to be hit.
  kinds: List<sim.FaultKind> = each(
    [:lost_request, :lost_reply, :late_request],
    [:lost_request],
    [:lost_reply],
    [:late_request],
  )
  with Floor = Audit.new(plan), Controls = Wiring {}, Controls = Link {} {
    outcome = simulate(only: kinds, () => run_with_line(plan))
    unanswered = Controls.send.calls.count(call => call.result is some(:timed_out))
      + Controls.send_to_infeed.calls.count(call => call.result is some(:timed_out))
      + Controls.read.calls.count(call => call.result is some(:timed_out))
      + Controls.read_infeed.calls.count(call => call.result is some(:timed_out))
    if outcome.ending is not :changed_over {
      expect unanswered >= 3 and outcome.faults.map(fault => fault.trouble) == [:silent]
    }
  }
}

test "a switch that's never answered stops the line before any new item" {
  plan = plan_of(Sketch { ..busy_line, others: [] })
  with Floor = Audit.new(plan), Controls = Wiring {}, Controls = MuteSwitch {} {
    outcome = run_with_line(plan)
    expect outcome.faults == [Fault { source: :machine(0), trouble: :silent }]
    expect Floor.places.size == 4 and Floor.plant.units[0].stage is :switched(_)
    expect report.of_outcome(plan, outcome).contains("m0       (unknown)")
  }
}

// A switch takes effect, but its answer is always lost.
type MuteSwitch {}

MuteSwitch is Controls {
  fn send(self, machine: Size, command: Command) -> Controls.send {
    answer = Controls.send(machine, command)
    if command is :switch { :malformed } else { answer }
  }

  forward send_to_infeed, read, read_infeed
}

test "settings that arrive after the changeover was called off aren't staged" {
  plan = plan_of(busy_line)
  with Floor = Audit.new(plan, [Defect { machine: 0, kind: :refuse }]), Controls = Wiring {} {
    expect run_with_line(plan).ending is :called_off

    // The link held up an earlier attempt.
    _ = Controls.send(1, :stage(plan.settings[1]))
    let_line_run(plan)
    expect Floor.read(1, 0).prepared is none
  }
}

test "a restarted machine's counter isn't trusted again when its alarm goes" {
  plan = plan_of(Sketch { ..busy_line, others: [] })
  start = Start.fresh(plan)
  var worker = Worker {
    plan,
    start,
    patience: 1s,
    ledger: Ledger.new(1),
    readings: [Reading {}],
    watchdog: Watchdog.new(plan.layout, start),
  }

  worker.ledger.admit(2)
  worker.take_in(0, Reading { counters: Counters { handled: 1 }, alarm: :restarted })

  alarm = each<Alarm?>(none, :jammed)
  worker.take_in(0, Reading { counters: Counters { handled: 2 }, alarm })
  expect worker.ledger.places == [:on_line(0), :on_line(0)]
}

// It stops answering once it has admitted a second item.
type MuteInfeed {}

MuteInfeed is Controls {
  fn read_infeed(self) -> Controls.read_infeed {
    if Floor.read_infeed() >= 2 { :malformed } else { Controls.read_infeed() }
  }

  forward send, send_to_infeed, read
}

test "what a silent infeed may have admitted is set aside" {
  plan = plan_of(Sketch { ..busy_line, infeed: :slow })
  with Floor = Audit.new(plan), Controls = Wiring {}, Controls = MuteInfeed {} {
    expect report.of_outcome(plan, run_with_line(plan)).contains(
      "The infeed didn't answer.\nSet aside any items from 2 on, which the infeed didn't report.\n"
    )
  }
}

// It refuses to stop.
type RunawayInfeed {}

RunawayInfeed is Controls {
  fn send_to_infeed(self, command: InfeedCommand) -> Controls.send_to_infeed {
    if command is :stop { :refused } else { Controls.send_to_infeed(command) }
  }

  forward send, read, read_infeed
}

test "what an infeed admits after it has refused to stop is set aside" {
  plan = plan_of(Sketch { ..busy_line, infeed: :slow })
  jam = Defect { machine: 0, kind: :jam, item: 1 }
  with Floor = Audit.new(plan, [jam]), Controls = Wiring {}, Controls = RunawayInfeed {} {
    outcome = run_with_line(plan)
    let_line_run(plan)

    counted = outcome.ledger.places.size
    expect Floor.places.size > counted
    expect report.of_outcome(plan, outcome).contains("Set aside any items from {counted + 1} on")
  }
}

// It agrees to admit new items, but never does.
type IdleInfeed {}

IdleInfeed is Controls {
  fn send_to_infeed(self, command: InfeedCommand) -> Controls.send_to_infeed {
    if command is :admit_new { :done } else { Controls.send_to_infeed(command) }
  }

  forward send, read, read_infeed
}

test "an infeed that stalls on the first new item stops the line" (sketch: Sketch) {
  plan = plan_of(sketch)
  with Floor = Audit.new(plan), Controls = Wiring {}, Controls = IdleInfeed {} {
    outcome = run_with_line(plan)
    expect outcome.faults == [Fault { source: :infeed, trouble: :stalled }]
    expect_accounted_for(plan, outcome, Floor.snapshot())
  }
}

test "an infeed that refuses new items, or that has stalled, stops the line" {
  plan = plan_of(busy_line)
  with Floor = Audit.new(plan), Controls = Wiring {}, Controls = Link {} {
    trouble = each(Trouble.refused_command, Trouble.stalled)
    if trouble is :stalled {
      expect Floor.obey_at_infeed(:stop)
    } else {
      Controls.send_to_infeed.answer_next(:refused)
    }

    outcome = run_with_line(plan)
    expect outcome.ending is :stopped and outcome.faults == [Fault { source: :infeed, trouble }]
    expect_accounted_for(plan, outcome, Floor.snapshot())
  }
}

// Resumes the line where it really is, once the items that the report names have been taken away.
fn start_after(plan: Plan, outcome: Outcome, audit: Audit) -> Start? {
  start = Start.after(try outcome.stop(), plan) else panic("every stop can be resumed")
  text = report.of_outcome(plan, outcome)
  taken_away = reported_items(text, "Set aside item", ".")
  expect start.ledger.places.size == outcome.ledger.places.size
  for at, place in start.ledger.places {
    expect if taken_away.has(at + 1) { place is :removed(_) } else { place == audit.places[at] }
  }

  for at, machine in plan.layout.machines {
    row = text.lines().last_where(line => line.starts_with("{machine.name} ")) else panic("no row")
    expect start.switched[at] == row.contains(" tea ")
  }

  start
}

// What brings one of a changeover's runs to a stop, unless it ends first.
type Setback = fault(Mishap) | faults(Mishap, Mishap) | cancel(u8) | noise(seed: u32)

// Returns none if the line was left running.
fn run_to_stop(start: Start, plan: Plan, setback: Setback) -> Start? {
  injected = match setback {
    :fault(only) => defects_of([only], plan)
    :faults(first, second) => defects_of([first, second], plan)
    :cancel(_) | :noise(_) => []
  }

  with Floor = Audit.at(start, plan, injected), Controls = Wiring {} {
    outcome = match setback {
      :fault(_) | :faults(_, _) => run_with_line(plan, start)
      :cancel(when) => run_with_line(plan, start, cancel_after: 3ms * Int(when))
      :noise(seed) => with Interference = Noise.new(seed, percent: 20) {
        heard = with Controls = NoisyLink {} { run_with_line(plan, start) }
        noisy_link.deliver_held()
        heard
      }
    }

    let_line_run(plan)
    expect_accounted_for(plan, outcome, Floor.snapshot())
    expect not (start.is_resumed and outcome.ending is :called_off)
    for fault in outcome.faults {
      expect injected.any(defect => fault.source == :machine(defect.machine))
        or (setback is :noise(_) and fault.trouble is :silent)
    }

    start_after(plan, outcome, Floor.snapshot())
  }
}

// With no patience, any machine that was blamed for waiting would stop the line.
fn expect_changes_over(start: Start, plan: Plan) {
  with Floor = Audit.at(start, plan), Controls = Wiring {} {
    outcome = run_with_line(plan, start, patience: 0ms)
    expect outcome.ending is :changed_over and outcome.faults == []
    expect Floor.places[max(start.old_items, start.ledger.places.size)..].has(:finished)
    expect_accounted_for(plan, outcome, Floor.snapshot())
  }
}

test "across any stops, each item is accounted for and only meets its own settings" (
  sketch: Sketch,
  first: Setback,
  later: List<Setback>,
) {
  set_time_limit(120s)
  plan = plan_of(each(sketch, long_line))
  var start = Start.fresh(plan)
  for setback in [first] + later.first_items(4) {
    start = run_to_stop(start, plan, setback) else return
  }

  expect_changes_over(start, plan)
}

test "a long run can be resumed after a fault at any machine and any item" {
  set_time_limit(120s)
  plan = plan_of(long_line)
  kind = each(Kind.jam, :stall, :silence, :restart)
  mishap = Mishap { pick: each(0..4), kind, spot: :from_start(each(1..37)) }
  start = run_to_stop(Start.fresh(plan), plan, :fault(mishap)) else return
  expect_changes_over(start, plan)
}

const roomy_part = Part { speed: :medium, prepare: :slow, extra_room: 4, rejects: [] }

const roomy_line = Sketch {
  ..long_line,
  others: [roomy_part, roomy_part, Part { ..roomy_part, speed: :slow }],
}

// The second machine has restarted, so there are new items on both sides of it, and then old ones.
fn half_switched(plan: Plan) -> Start {
  restart = Mishap { pick: 1, kind: :restart, spot: :after_boundary(2) }
  start = run_to_stop(Start.fresh(plan), plan, :fault(restart)) else panic("a restart stops it")
  expect start.switched == [true, false, true, false]
  expect [0, 2, 3].all(machine => start.ledger.waiting_at(machine) > 0)
  start
}

test "in a resumed run, trouble with staging stops the line and sets nothing aside" {
  (kind, trouble) = each(staging_troubles)
  plan = plan_of(roomy_line)
  start = half_switched(plan)
  machine = each(1, 3)
  with Floor = Audit.at(start, plan, [Defect { machine, kind }]), Controls = Wiring {} {
    outcome = run_with_line(plan, start)
    expect outcome.ending is :stopped
      and outcome.faults == [Fault { source: :machine(machine), trouble }]
    expect not outcome.ledger.places.any(place => place is :set_aside(_))
    expect outcome.ledger.places[24..] == start.ledger.places[24..]
    expect_accounted_for(plan, outcome, Floor.snapshot())
  }
}

test "a stall in a resumed run is noticed, also at a machine that had already switched" {
  plan = plan_of(roomy_line)
  start = half_switched(plan)
  stall = Defect { machine: each(0..4), kind: :stall, item: 1 }
  with Floor = Audit.at(start, plan, [stall]), Controls = Wiring {} {
    outcome = run_with_line(plan, start)
    expect outcome.faults == [Fault { source: :machine(stall.machine), trouble: :stalled }]
    expect_accounted_for(plan, outcome, Floor.snapshot())
  }
}

// A slow model of the old batch, which remembers each item that has been made up.
data Batch { last_item: Size, replaced: Set<Item> = Set() }

// Expects the start to do the same as the model, unless the new product has begun.
fn Batch.make_up(edit self, edit start: Start) {
  var owed = List<Item>(), has_new_item = false
  for at, place in start.ledger.places {
    item = at + 1
    if item > @last_item {
      has_new_item = true
    } else if place is :removed(_) and not @replaced.has(item) {
      owed.push(item)
    }
  }

  if not owed.is_empty() and (has_new_item or start.switched.has(true)) {
    expect start.make_up() fails CantMakeUp(_)
    return
  }

  start.make_up()
  @replaced.extend(owed)
  @last_item += owed.size
}

// Each setback stops a run, and its Bool says whether the next run is to make up what was lost.
fn expect_made_up_once(plan: Plan, stops: [(Setback, Bool)]) {
  var start = Start.fresh(plan), batch = Batch { last_item: plan.layout.old_items }
  for (setback, is_asked) in stops {
    start = run_to_stop(start, plan, setback) else return
    if is_asked { batch.make_up(edit start) }
    expect start.old_items == batch.last_item
  }

  expect_changes_over(start, plan)
}

test "across any stops, each lost item is made up once, and by an old item like any other" (
  sketch: Sketch,
  early_item: Few,
  later: List<(Setback, Bool)>,
) {
  set_time_limit(120s)

  // The first stop is early, as a later one is mostly too late to be made up.
  jam = Setback.fault(Mishap { pick: 0, kind: :jam, spot: :from_start(1 + early_item) })
  expect_made_up_once(plan_of(each(sketch, long_line)), [(jam, true)] + later.first_items(4))
}

test "a longer batch can be resumed after a fault at any machine and any item near its end" {
  set_time_limit(120s)
  jam = Mishap { pick: 1, kind: :jam, spot: :from_start(3) }
  kind = each(Kind.jam, :stall, :silence, :restart)
  second = Mishap { pick: each(0..4), kind, spot: :from_start(each(18..33)) }
  expect_made_up_once(plan_of(long_line), [
    (:fault(jam), true),
    (:fault(second), each(false, true)),
  ])
}

// The infeed has admitted the line file's old items, and has one more to make up.
fn one_to_make_up(plan: Plan) -> Start {
  stop = Stop { places: [:finished, :finished, :finished, :set_aside(0)], switched: [false] }
  var start = Start.after(stop, plan) else panic("a line can stop like that")
  start.make_up()
  start
}

test "an infeed that stalls on an added item stops the line" {
  plan = plan_of(Sketch { ..busy_line, others: [] })
  start = one_to_make_up(plan)
  with Floor = Audit.at(start, plan), Controls = Wiring {} {
    expect Floor.obey_at_infeed(:stop)
    expect run_with_line(plan, start).faults == [Fault { source: :infeed, trouble: :stalled }]
  }
}

test "a finished item that was added doesn't count as the first new one" {
  plan = plan_of(Sketch { ..busy_line, infeed: :slow, others: [] })
  start = one_to_make_up(plan)
  jam = Defect { machine: 0, kind: :jam, item: 6 }
  with Floor = Audit.at(start, plan, [jam]), Controls = Wiring {} {
    outcome = run_with_line(plan, start)
    expect outcome.ending is :stopped and outcome.ledger.places[4..6] == [:finished, :set_aside(0)]
  }
}
