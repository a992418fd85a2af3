import ./helpers { finished }
import ./protocol { Outcome, Record }
import ./retention
import ./samples { SmallLimit, one_change, payroll }

test "each mix costs only the forced writes and messages that it needs" {
  // The members, whether r refuses, the coordinator's and the systems' forces, and the messages.
  (members, refuses, costs) = each(
    ("r", false, (0, 0, 2)),
    ("a", false, (1, 2, 4)),
    ("c", false, (2, 1, 3)),
    ("a c r", false, (2, 3, 9)),
    ("r", true, (0, 0, 2)),
    ("a r", true, (0, 1, 5)),
    ("c r", true, (1, 2, 6)),
    ("a c r", true, (1, 3, 9)),
  )
  (simulator, steps) = finished(one_change(members, if refuses { "r" } else { none }))
  forces = steps.filter(step => step.effects.writes.any(write => write is :forced(_)))
  own = forces.count(step => step.node == :coordinator)
  expect (own, forces.size - own, steps.count(step => step.action is :send(_))) == costs
  expect simulator.transactions["x"].outcome == if refuses { :abort } else { :commit }
}

test "changes end the same way whether or not they overlap" (gap: u32) {
  simulator = finished(scenario.parse(payroll), Conditions { gap }).0
  expect simulator.transactions.size == 5
  for name, transaction in simulator.transactions {
    expect transaction.outcome == if name == "retire-di" { :abort } else { :commit }
    expect not transaction.nodes().any(node => transaction.has_record(node))
  }
}

// A model of one node's log for one change, built only from the writes that the steps report.
data ModelLog {
  disk: List<Text> = [],
  buffer: List<Text> = [],
  is_unread: Bool = false,  // A crash left it a record, which the node has yet to recover.
}

fn ModelLog.kept(self, node: Node) -> List<Text> {
  is_over = if node == :coordinator { @disk.has("end") } else { @disk.size > 1 }
  if is_over { [] } else { @disk }
}

// A model of the timing in NOTES.md. Its numbers are written out, so that it notices if one of the
// simulator's changes.
data Timetable {
  restarts: Map<Node, Ticks> = Map(),  // For each node that has had an outage.
  killed: Set<Node> = Set(),
  begun_count: Int = 0,
  last_beginning: Ticks = 0,
  latest: (Ticks, Int) = (0, 0),             // The last step's tick, and its turn within that tick.
  timers: Map<(Node, Text), Ticks> = Map(),  // When each was last set.
  due: List<Due> = [],
  committed: Set<Text> = Set(),
}

// A send, an arrival or a flush that has to happen.
data Due { time: Ticks, node: Node, change: Text, action: Action }

fn Timetable.crash(edit self, crash: Crash, time: Ticks) {
  match crash.outage {
    :lasting(ticks) => @restarts[crash.node] = max(@restarts.get(crash.node) else 0, time + ticks)
    :for_good => _ = @killed.add(crash.node)
  }

  @timers.retain((key, _) => key.0 != crash.node)
  @due.retain(due => due.node != crash.node or due.action is :receive(_))
}

// Every planned crash happens, unless its node was killed first.
fn Timetable.crashes_after(self, step: Int, planned: [Crash]) -> List<Crash> {
  var crashes = List<Crash>()
  for crash in planned {
    is_dead = @killed.has(crash.node)
      or crashes.any(earlier => earlier.node == crash.node and earlier.outage == :for_good)
    if crash.after_step == step and not is_dead { crashes.push(crash) }
  }

  crashes
}

// `room_from` is the first tick at which the log had room for the step's change or, if the step
// closes one out, at which there was one to close out.
fn Timetable.check(edit self, step: Step, scenario: Scenario, gap: u32, room_from: Ticks) {
  Step { time, node, change, action, .. } = step
  is_down = @killed.has(node) or time < (@restarts.get(node) else 0)
  expect is_down == (action is :miss(_))

  turn = if action == :recover { 0 } else if action is :begin | :close_out { 1 } else { 2 }
  expect @latest <= (time, turn)
  @latest = (time, turn)

  match action {
    :begin => {
      expect scenario.changes.keys().find(change) == @begun_count
      expect time == @next_turn(gap, room_from)
      (@begun_count, @last_beginning) = (@begun_count + 1, time)
      @timers[(node, change)] = time
      for name, _ in scenario.changes[change].members { @timers[(:system(name), change)] = time }
    }
    :close_out => {
      expect node == :coordinator and time == @next_turn(gap, room_from)
      expect step.effects == Effects { writes: [:forced(:end)] }
      @due.retain(due => (due.node, due.change, due.action) != (node, change, :flush))
    }
    :time_out => {
      expect @timers.get((node, change)) == time - if node == :coordinator { 10 } else { 15 }
      @timers[(node, change)] = time
    }
    :recover => {
      expect time == @restarts.get(node)
      @timers[(node, change)] = time
      if node == :coordinator { @expect_reminders(step, scenario) }
    }
    :miss(message) => @cross_off(Due { time, node, change, action: :receive(message) })
    :send(_) | :receive(_) | :flush => @cross_off(Due { time, node, change, action })
  }

  if action is :send(message) {
    to: Node = if message is :request(name, _) { :system(name) } else { :coordinator }
    for ticks in step.arrivals {
      @due.push(Due { time: time + ticks, node: to, change, action: :receive(message) })
    }
  }

  for message in step.effects.messages {
    @due.push(Due { time, node, change, action: :send(message) })
  }

  if step.effects.writes.any(write => write is :lazy(_)) {
    @due.push(Due { time: time + 5, node, change, action: :flush })
  }

  if step.effects.outcome == :commit { @committed.add(change) }
  for crash in step.crashes { @crash(crash, time) }
}

// A coordinator that recovers a change repeats its outcome to each system that would presume
// wrongly.
fn Timetable.expect_reminders(edit self, step: Step, scenario: Scenario) {
  Step { time, node, change, .. } = step
  outcome: Outcome = if @committed.has(change) { :commit } else { :abort }
  for name, role in scenario.changes[change].members {
    if role.presumption is some(presumed) and presumed != outcome {
      @due.push(Due { time, node, change, action: :send(:request(name, :decision(outcome))) })
    }
  }
}

// The tick at which the next change begins, or has another closed out for it.
fn Timetable.next_turn(self, gap: u32, room_from: Ticks) -> Ticks {
  earliest = max(Int(gap) * @begun_count, max(@last_beginning, room_from))
  max(earliest, @restarts.get(:coordinator) else 0)
}

fn Timetable.cross_off(edit self, due: Due) {
  expect @due.has(due)
  if @due.find(due) is some(at) { _ = @due.remove(at) }
}

// A model of the places in the coordinator's log, built only from the steps.
data ModelPlaces {
  held: Map<Text, List<Record>> = Map(),  // With the records that each has on disk.
  freed: Map<Text, Ticks> = Map(),
  most_held: Int = 0,
  // Those with a buffered end record, and when each can be forced.
  ending: Map<Text, Ticks> = Map(),
}

fn has_writer(change: scenario.Change) -> Bool {
  change.members.values().has(:presumes_abort) or change.members.values().has(:presumes_commit)
}

// The first tick at which a change could have begun, as far as the log goes. It's none if the log
// is still full.
fn ModelPlaces.room_from(self, change: scenario.Change, log_limit: Limit?) -> Ticks? {
  limit = log_limit else return 0
  if not has_writer(change) { return 0 }
  if @held.size >= limit { return none }
  latest_first = @freed.values().sorted().reversed()
  if latest_first.get(limit - @held.size - 1) is some(time) { time + 1 } else { 0 }
}

// The first tick at which one could be closed out for this change. It's none if it mustn't be.
fn ModelPlaces.closing_from(self, next: scenario.Change?, conditions: Conditions) -> Ticks? {
  if not conditions.makes_room or @room_from(try next, conditions.log_limit) is not none {
    return none
  }

  @ending.values().min()
}

fn ModelPlaces.follow(edit self, step: Step, scenario: Scenario) {
  if step.action == :begin and has_writer(scenario.changes[step.change]) {
    @held[step.change] = []
    @most_held = max(@most_held, @held.size)
  }

  var ended = List<Text>()
  if step.node == :coordinator {
    for write in step.effects.writes {
      expect @held.has(step.change)
      if write is :forced(record) { @held[step.change].push(record) }
      if write == :lazy(:end) {
        // Only recovery comes before a tick's beginnings.
        @ending[step.change] = if step.action == :recover { step.time } else { step.time + 1 }
      }
    }

    needs_no_record = step.effects.outcome == :abort and @held.get(step.change)?.is_empty() == true
    if step.action is :flush | :close_out or needs_no_record { ended.push(step.change) }
  }

  if step.crashes.any(crash => crash.node == :coordinator) {
    ended += @held.filter((_, records) => records.is_empty()).keys()
    @ending.clear()
  }

  for change in ended {
    @held.swap_remove(change)
    @ending.swap_remove(change)
    @freed[change] = step.time
  }
}

// Checks the rules in NOTES.md on a whole run, from what an outsider sees of its steps.
fn audit(scenario: Scenario, conditions: Conditions) {
  var simulator = Simulator(scenario, conditions), logs = Map<(Text, Node), ModelLog>()
  var outcomes = Map<Text, Outcome>(), received = Set<(Text, Message)>(), timetable = Timetable {}
  var model = ModelPlaces {}, closed = Set<Text>()
  for crash in conditions.crashes {
    if crash.after_step == 0 { timetable.crash(crash, time: 0) }
  }

  while simulator.advance() is some(step) {
    expect step.crashes == timetable.crashes_after(step.number, conditions.crashes)
    closing_from =
      model.closing_from(scenario.changes.values().get(timetable.begun_count), conditions)
    room_from = if step.action == :close_out {
      closing_from
    } else {
      model.room_from(scenario.changes[step.change], conditions.log_limit)
    }

    expect step.action is not :begin | :close_out or room_from is not none

    // The coordinator never takes up a change that it closed out, though it still answers
    // inquiries.
    if step.node == :coordinator and closed.has(step.change) {
      expect step.action is :send(_) | :receive(_) | :miss(_) and step.effects.writes == []
      expect step.effects.messages.all(message => message is :request(_, :no_record))
    }

    if step.action == :close_out {
      expect step.change == scenario.changes.keys().first_where(change => model.ending.has(change))
      closed.add(step.change)
    } else if closing_from is some(time) and not timetable.killed.has(:coordinator) {
      // No chance to make room is missed.
      turn = timetable.next_turn(conditions.gap, time)
      expect step.time < turn or (step.time == turn and step.action == :recover)
    }

    timetable.check(step, scenario, conditions.gap, room_from else 0)
    model.follow(step, scenario)
    expect simulator.admission.places.holders == Set.of(model.held.keys())
    expect simulator.admission.places.freed == model.freed
      and simulator.admission.places.most_held == model.most_held
    for change, transaction in simulator.transactions {
      expect simulator.admission.places.holders.has(change)
        or not transaction.has_record(:coordinator)
    }

    members = scenario.changes[step.change].members
    if step.action is :receive(message) { received.add((step.change, message)) }
    if step.action is :send(:request(to, request)) {
      expect members[to] != :read_only or request == :prepare
    }

    if step.effects.outcome is some(outcome) {
      expect outcomes.get_or_insert(step.change, outcome) == outcome
      expect outcome == :abort
        or members.all((name, _) => received.has((step.change, :reply(name, :yes))))
    }

    if step.effects.writes.any(write => write is :lazy(:end) | :forced(:end)) {
      misled: protocol.Role = if outcomes.get(step.change) == :commit {
        :presumes_abort
      } else {
        :presumes_commit
      }

      for name, role in members {
        expect role != misled or received.has((step.change, :reply(name, :acknowledgment)))
      }
    }

    // A node does nothing until it has recovered each record that a crash left it, once.
    if step.action is not :recover | :miss(_) {
      expect not logs.any((key, other) => key.1 == step.node and other.is_unread)
    }

    edit log = logs.get_or_insert((step.change, step.node), ModelLog {})
    if step.action == :recover {
      expect log.is_unread
      log.is_unread = false
    }

    if step.action == :flush { log.disk += replace(edit log.buffer, []) }
    for write in step.effects.writes {
      match write {
        :forced(record) => log.disk.push(record.name())
        :lazy(record) => log.buffer.push(record.name())
      }
    }

    for crash in step.crashes {
      for change, _ in scenario.changes {
        if edit logs.get((change, crash.node)) is some(lost) {
          lost.buffer.clear()
          lost.is_unread = not lost.kept(crash.node).is_empty()
        }
      }
    }

    transaction = simulator.transactions[step.change]
    listed = retention.kept_records(transaction)
    for node in transaction.nodes() {
      expect listed.filter(kept => kept.node == node).map(kept => kept.record.name())
        == (logs.get((step.change, node)) else ModelLog {}).kept(node)
    }
  }

  expect timetable.due == []
  expect logs.all((key, log) => not log.is_unread or timetable.killed.has(key.1))
  for node in scenario.nodes() {
    expect simulator.is_up(node) == not timetable.killed.has(node)
  }

  for _, transaction in simulator.transactions {
    expect_to_wait_only_for(timetable.killed, transaction)
  }

  // Only a dead coordinator or a log that's full for good stops a change from beginning.
  if scenario.changes.values().get(simulator.transactions.size) is some(next) {
    expect timetable.killed.has(:coordinator) or model.room_from(next, conditions.log_limit) is none
  }

  if not timetable.killed.is_empty() { return }
  expect simulator.transactions.size == scenario.changes.size
  expect simulator.admission.places.holders.is_empty()
  for _, transaction in simulator.transactions {
    expect transaction.outcome is not none and retention.kept_records(transaction) == []
    for _, system in transaction.participants {
      expect system.role == :read_only or system.applied == transaction.outcome
    }
  }
}

// Rule 6, as far as it can hold: a live node that hasn't finished is waiting for a killed one.
fn expect_to_wait_only_for(killed: Set<Node>, transaction: Transaction) {
  if not killed.has(:coordinator) {
    awaited = transaction.coordinator.awaited
    expect transaction.outcome is not none and awaited.all(name => killed.has(:system(name)))
    expect transaction.has_record(:coordinator) == not awaited.is_empty()
  }

  for name, system in transaction.participants {
    if killed.has(:system(name)) { continue }
    expect system.stage == :forgotten or (system.stage == :in_doubt and killed.has(:coordinator))
  }
}

// Where a crash falls in a run of the payroll.
data CrashPoint { node: PayrollNode, after_step: PayrollStep }

type PayrollNode = Int where 0 <= it < 5
type PayrollStep = Int where 0 <= it <= 100

// From one tick to several times the usual length. The scripts in test/ try the longest.
type ShortDowntime = Int where 1 <= it <= 120

fn CrashPoint.crash(self, outage: Outage = usual_outage) -> Crash {
  Crash { node: scenario.parse(payroll).nodes()[@node], after_step: @after_step, outage }
}

fn outages(drawn: [(CrashPoint, ShortDowntime)]) -> List<Crash> {
  drawn.map(((point, downtime)) => point.crash(:lasting(downtime)))
}

test "the rules hold through any crashes" (drawn: List<CrashPoint>, gap: u8) {
  audit(scenario.parse(payroll), Conditions { gap, crashes: drawn.map(point => point.crash()) })
}

test "the rules hold through outages of any length" (
  drawn: List<(CrashPoint, ShortDowntime)>,
  gap: u8,
) {
  audit(scenario.parse(payroll), Conditions { gap, crashes: outages(drawn) })
}

test "a run ends even if nodes never come back" (
  drawn: List<CrashPoint>,
  killed: CrashPoint,
  gap: u8,
) {
  crashes = drawn.map(point => point.crash()) + [killed.crash(:for_good)]
  audit(scenario.parse(payroll), Conditions { gap, crashes })
}

test "a full log only delays beginnings, through any outages and kills" (
  drawn: List<(CrashPoint, ShortDowntime)>,
  killed: CrashPoint?,
  log_limit: SmallLimit,
  gap: u8,
) {
  var crashes = outages(drawn)
  if killed is some(point) { crashes.push(point.crash(:for_good)) }
  for makes_room in [false, true] {
    audit(scenario.parse(payroll), Conditions { gap, log_limit, makes_room, crashes })
  }
}

test "a full log's rules hold whichever step a short outage follows" {
  // Changes fall due just as places are freed, and readers and refusals are in the queue.
  bureau = scenario.parse("""
    system a presumes-abort
    system c presumes-commit
    system r read-only
    change refused a
    change first-read r
    change both a c
    change second-read r
    change last c
    refuse refused a
    """)
  conditions = Conditions {
    gap: each(0, 1, 2),
    log_limit: each(1, 2),
    makes_room: each(false, true),
  }

  node = each(bureau.nodes())
  for step in finished(bureau, conditions).1 {
    crashes: List<Crash> = [Crash { node, after_step: step.number, outage: :lasting(1) }]
    audit(bureau, Conditions { ..conditions, crashes })
  }
}

test "a limit that's never reached changes nothing" (
  drawn: List<(CrashPoint, ShortDowntime)>,
  gap: u8,
) {
  bureau = scenario.parse(payroll)
  endless = Conditions { gap, crashes: outages(drawn) }
  (simulator, steps) = finished(bureau, endless)
  expect finished(bureau, Conditions {
    ..endless,
    log_limit: simulator.admission.places.most_held,
  }).1 == steps
}

test "making room changes nothing if no change would wait for a place" (
  drawn: List<(CrashPoint, ShortDowntime)>,
  log_limit: SmallLimit?,
  gap: u8,
) {
  bureau = scenario.parse(payroll)
  endless = Conditions { gap, crashes: outages(drawn) }
  steps = finished(bureau, Conditions { ..endless, log_limit }).1
  has_waited = steps != finished(bureau, endless).1
  expect has_waited
    or finished(bureau, Conditions { ..endless, log_limit, makes_room: true }).1 == steps
}

// The ticks at which changes begin or are closed out, in a run that makes room.
fn turns(changes: Str, conditions: Conditions) -> List<Text> {
  systems = "system a presumes-abort\nsystem c presumes-commit\nsystem r read-only"
  bureau = scenario.parse("{systems}\n{changes}")
  chosen = Conditions { ..conditions, makes_room: true }
  audit(bureau, chosen)
  finished(bureau, chosen).1
    .filter(step => step.action is :begin | :close_out)
    .map(
      step => "{step.time} {if step.action == :begin { "begin" } else { "close" }} {step.change}"
    )
}

test "a change isn't closed out until its votes and acknowledgments are in" {
  // x is decided at tick 2, and acknowledged at tick 4.
  conditions = Conditions { gap: each(0, 1, 2, 3, 4), log_limit: 1 }
  expect turns("change x a c\nchange y a", conditions) == ["0 begin x", "5 close x", "6 begin y"]
}

test "a change that awaits a dead system is passed over, however long it has held its place" {
  killed = Crash { node: :system("a"), after_step: 4, outage: :for_good }  // It has just voted.
  conditions = Conditions { gap: 5, log_limit: 1, crashes: [killed] }
  changes = "change x a\nchange y c\nchange z c"
  expect turns(changes, conditions) == ["0 begin x"]
  expect turns(changes, Conditions { ..conditions, log_limit: 2 })
    == ["0 begin x", "5 begin y", "10 close y", "11 begin z"]
}

test "of changes that began in the same tick, the first is closed out first" {
  // Once w has gone, x and y both end at tick 4.
  changes = "change w a\nchange x a\nchange y a\nchange z a\nchange last a\nrefuse w a"
  expect turns(changes, Conditions { gap: 0, log_limit: 3 })[3..]
    == ["3 begin z", "5 close x", "6 begin last"]
}

test "nothing is closed out for a change that gets a place anyway" {
  // At tick 2, x buffers its end record and y aborts with no record.
  changes = "change x c\nchange y a\nchange z a\nrefuse y a"
  expect turns(changes, Conditions { gap: 0, log_limit: 2 })
    == ["0 begin x", "0 begin y", "3 begin z"]
}

test "a change waits for a crashed coordinator, but aborts without a crashed system" {
  (node, outcome) = each((Node.coordinator, Outcome.commit), (Node.system("r"), Outcome.abort))
  simulator = finished(one_change(), Conditions { crashes: [Crash { node, after_step: 0 }] }).0
  expect simulator.transactions["x"].outcome == outcome
}

test "a place comes back once the change is forgotten and none of its records is on disk" {
  // The members, whether r refuses, and when the place is freed.
  (members, refuses, freed): (Str, Bool, Ticks?) = each(
    ("r", false, none),
    ("a r", true, 2),   // The abort needs no record.
    ("c r", false, 7),  // The end record is buffered at tick 2.
    ("a r", false, 9),  // These wait for an acknowledgment first.
    ("c r", true, 9),
  )
  simulator = finished(one_change(members, if refuses { "r" } else { none })).0
  expect simulator.admission.places.freed.get("x") == freed
    and simulator.admission.places.holders.is_empty()
}

test "a coordinator's crash frees just the places with nothing on disk" {
  bureau =
    scenario.parse("system a presumes-abort\nsystem c presumes-commit\nchange x a\nchange y c")
  crash = Crash { node: :coordinator, after_step: 2, outage: each(usual_outage, :for_good) }
  var simulator = Simulator(bureau, Conditions { gap: 0, crashes: [crash] })
  for _ in 0..2 { _ = simulator.advance() }
  expect simulator.admission.places.holders.keys() == ["y"]
    and simulator.admission.places.freed["x"] == 0
}

// The ticks at which a node times out, in a run of one change that has these crashes.
fn timeouts(node: Node, members: Str, crashes: List<Crash>) -> List<Ticks> {
  finished(one_change(members), Conditions { crashes }).1
    .filter(step => step.node == node and step.action == :time_out)
    .map(step => step.time)
}

test "the coordinator aborts a vote after 10 ticks, and repeats its decision every 10" {
  // c is down until tick 25, and the abort has to wait for it.
  crash = Crash { node: :system("c"), after_step: 0 }
  expect timeouts(:coordinator, "c", [crash]) == [10, 20, 30]
  expect timeouts(:coordinator, "c", [Crash { ..crash, outage: :for_good }]) == [10]
}

test "a system gives up after 15 ticks, or asks every 15 if it's in doubt" {
  // The coordinator crashes before it sends the prepare, or else just after.
  early = Crash { node: :coordinator, after_step: 1, outage: each(usual_outage, :for_good) }
  expect timeouts(:system("a"), "a", [early]) == [15]
  crash = Crash { node: :coordinator, after_step: 2 }
  expect timeouts(:system("a"), "a", [crash]) == [15, 30]
  expect timeouts(:system("a"), "a", [Crash { ..crash, outage: :for_good }]) == []
}

test "a dead system doesn't stop the coordinator repeating its decision to a live one" {
  bureau = scenario.parse("system a presumes-commit\nsystem b presumes-commit\nchange x a b")
  crashes: List<Crash> = [
    Crash { node: :system("a"), after_step: 0, outage: :for_good },
    Crash { node: :system("b"), after_step: 0 },
  ]
  simulator = finished(bureau, Conditions { crashes }).0
  expect simulator.transactions["x"].coordinator.awaited.keys() == ["a"]
}

test "nodes that restart together take turns to recover all their records, oldest first" {
  bureau = scenario.parse("system c presumes-commit\nchange x c\nchange y c")
  crashes: List<Crash> = [
    Crash { node: :system("c"), after_step: 6 },
    Crash { node: :coordinator, after_step: 6 },
  ]
  recoveries = finished(bureau, Conditions { gap: 0, crashes }).1
    .filter(step => step.action == :recover)
    .map(step => "{step.node.name()} {step.change}")
  expect recoveries == ["c x", "c y", "coordinator x", "coordinator y"]
}

test "a later crash doesn't bring a killed node back" {
  node = each(one_change().nodes())
  killed = Crash { node, after_step: 10, outage: :for_good }
  crashes: List<Crash> = [killed, Crash { node, after_step: each(10, 11) }]
  (simulator, steps) = finished(one_change(), Conditions { crashes })
  expect simulator.is_dead(node)
  expect steps[10..].all(step => step.node != node or step.action is :miss(_))
}

// The steps that come in their change's first 10 ticks, and the rest.
fn exposed_and_spared(steps: [Step]) -> (List<Step>, List<Step>) {
  began = Map.of(steps.filter(step => step.action == :begin), step => (step.change, step.time))
  (
    steps.filter(step => step.time < began[step.change] + 10),
    steps.filter(step => step.time >= began[step.change] + 10),
  )
}

// The first 8,000 steps that aren't spared, in runs of the payroll with one seed after another.
fn exposed_steps(crash_rate: Percent) -> List<Step> {
  var bureau = scenario.parse(payroll), steps = List<Step>(), seed: u64 = 0
  while steps.size < 8000 {
    steps += exposed_and_spared(finished(bureau, Conditions { crash_rate, seed }).1).0
    seed += 1
  }

  steps[..8000]
}

test "random crashes come at about the given rate, and fall evenly on the nodes" {
  steps = exposed_steps(crash_rate: 25)
  expect steps.all(step => step.crashes.all(crash => crash.after_step == step.number))
  crashes = steps.flat_map(step => step.crashes)
  expect crashes.all(crash => crash.outage == :lasting(25))

  // A quarter of 8,000 steps is 2,000, or 400 for each node.
  expect 1900 < crashes.size < 2100
  for node in scenario.parse(payroll).nodes() {
    expect 340 < crashes.count(crash => crash.node == node) < 460
  }
}

test "a rate of 1 crashes a node after one step in a hundred" {
  expect 55 < exposed_steps(crash_rate: 1).sum(step => step.crashes.size) < 105
}

test "random crashes follow just the steps of each change's first 10 ticks, whatever else happens" (
  gap: u8,
  log_limit: SmallLimit?,
  makes_room: Bool,
  seed: u64,
) {
  faults = Faults { lose: 20, delay: 20, duplicate: 20 }
  conditions = Conditions { gap, log_limit, makes_room, crash_rate: 100, faults, seed }
  (exposed, spared) = exposed_and_spared(finished(scenario.parse(payroll), conditions).1)
  expect exposed.all(step => step.crashes.size == 1) and spared.all(step => step.crashes == [])
}

test "a repeated answer isn't a second presumption" {
  // Every message comes twice, so c's lost commit gets it four answers.
  faults = Faults { duplicate: 100 }
  learns = finished(one_change("c"), Conditions { faults }).1
      .first_where(step => step.node != :coordinator and step.effects.outcome is not none)
      .map(step => step.number)
    else panic("c never learns")
  crashes: List<Crash> = [Crash { node: :system("c"), after_step: learns }]
  steps = finished(one_change("c"), Conditions { faults, crashes }).1
  expect steps.count(step => step.action is :receive(:request(_, :no_record))) == 4
  expect steps.count(step => step.is_presumption()) == 1
}

// Heavier losses only make a run longer. test/run.sh tries the heaviest.
type Chance = Int where 0 <= it <= 60

test "the rules hold as overlapping changes meet a bad network and crashes" (
  lose: Chance,
  delay: Percent,
  duplicate: Percent,
  crash_rate: Percent,
  gap: u8,
  seed: u64,
  limit: SmallLimit,
) {
  set_time_limit(120s)
  bureau = scenario.parse(payroll)
  faults = Faults { lose, delay, duplicate }
  logs: List<(Limit?, Bool)> = [(none, false), (limit, false), (limit, true)]
  for (log_limit, makes_room) in logs {
    // The audit has to know the crashes beforehand, so it's given them as a plan.
    conditions = Conditions { gap, log_limit, makes_room, faults, seed }
    steps = finished(bureau, Conditions { ..conditions, crash_rate }).1
    planned = Conditions { ..conditions, crashes: steps.flat_map(step => step.crashes) }
    expect finished(bureau, planned).1 == steps
    audit(bureau, planned)
  }
}

// Runs 200 changes, with these crashes and random ones.
fn expect_work_in_proportion(chosen: Conditions, crash_rate: Percent) {
  var bureau = one_change()
  for number in 1..200 { bureau.changes["x{number}"] = copy bureau.changes["x"] }
  var simulator = Simulator(bureau, Conditions { ..chosen, crash_rate })
  var crash_count = simulator.early_crashes.size
  simulator.run(step => { crash_count += step.crashes.size })

  // No step or crash has reason to schedule more than a beginning does: four timers, three
  // prepares and the next change.
  expect simulator.agenda.added <= 8 * (simulator.step_count + crash_count)
}

test "a run's work is in proportion to its steps and crashes" (
  crash_rate: Percent,
  is_killed: Bool,
  gap: u8,
  seed: u64,
) {
  set_time_limit(120s)

  // With c dead, the coordinator's records pile up.
  killed = Crash { node: :system("c"), after_step: 0, outage: :for_good }
  crashes: List<Crash> = if is_killed { [killed] } else { [] }
  expect_work_in_proportion(Conditions { gap, crashes, seed }, crash_rate)
}

test "a node with many records can crash after every step at little cost" {
  // The first 200 steps each force an initiation record.
  crashes = List.filled_by(1000, at => Crash { node: :coordinator, after_step: 200 + at })
  expect_work_in_proportion(Conditions { gap: 0, crashes }, crash_rate: 0)
}

test "waiting for a place costs no work, however long it lasts" {
  // The first change holds its place until c is back.
  crash = Crash { node: :system("c"), after_step: 0, outage: :lasting(2000) }
  makes_room = each(false, true)
  chosen = Conditions { gap: each(0, 20), log_limit: 1, makes_room, crashes: [crash] }
  expect_work_in_proportion(chosen, crash_rate: each(0, 10))
}

test "a log that's full for good ends the run at no cost" {
  killed = Crash { node: :system("c"), after_step: 0, outage: :for_good }
  chosen = Conditions { log_limit: 1, makes_room: each(false, true), crashes: [killed] }
  expect_work_in_proportion(chosen, crash_rate: 0)
}

type Width = Int where 1 <= it <= 60
type Period = Int where 1 <= it <= 40

test "a run's work is in proportion to its steps and crashes, however wide its changes" (
  width: Width,
  period: Period,
  downtime: ShortDowntime,
  gap: u8,
) {
  set_time_limit(120s)
  role = each(protocol.Role.presumes_abort, protocol.Role.presumes_commit)
  systems = Map.of(List.filled_by(width, at => at), at => ("s{at}", role))
  changes =
    Map.of(List.filled_by(20, at => at), at => ("x{at}", scenario.Change { members: systems }))
  node = each(Node.coordinator, Node.system("s0"))
  crashes = List.filled_by(200, at => Crash {
    node,
    after_step: period * (at + 1),
    outage: :lasting(downtime),
  })

  var simulator = Simulator(Scenario { systems, changes }, Conditions { gap, crashes })
  var listed = 0
  simulator.run(step => { listed += step.effects.messages.size })

  // A crash may waste a change's first timers, prepares and decisions, but no more than once.
  allowance = simulator.step_count + crashes.size + changes.size * width
  expect simulator.agenda.added <= 3 * allowance and listed <= 2 * allowance
}
