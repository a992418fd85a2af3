import ./audit { audit }
import ./helpers { finished }
import ./protocol { Outcome }
import ./samples { SmallLimit, one_change, payroll }

test "each mix costs only the forced writes and messages that it needs" {
  // The members, whether r refuses, the coordinator's and the systems' forces, and the messages.
  (members, refuses, costs) = each(
    ("r", false, (0, 0, 2)),
    ("a", false, (1, 2, 4)),
    ("c", false, (2, 1, 3)),
    ("a c r", false, (2, 3, 9)),
    ("r", true, (0, 0, 2)),
    ("a r", true, (0, 1, 5)),
    ("c r", true, (1, 2, 6)),
    ("a c r", true, (1, 3, 9)),
  )
  (simulator, steps) = finished(one_change(members, if refuses { "r" } else { none }))
  forces = steps.filter(step => step.effects.writes.any(write => write is :forced(_)))
  own = forces.count(step => step.node == :coordinator)
  expect (own, forces.size - own, steps.count(step => step.action is :send(_))) == costs
  expect simulator.transactions["x"].outcome == if refuses { :abort } else { :commit }
}

test "changes end the same way whether or not they overlap" (gap: u32) {
  simulator = finished(scenario.parse(payroll), Conditions { gap }).0
  expect simulator.transactions.size == 5
  for name, transaction in simulator.transactions {
    expect transaction.outcome == if name == "retire-di" { :abort } else { :commit }
    expect not transaction.nodes().any(node => transaction.has_record(node))
  }
}

// Where a crash falls in a run of the payroll.
data CrashPoint { node: PayrollNode, after_step: PayrollStep }

type PayrollNode = Int where 0 <= it < 5
type PayrollStep = Int where 0 <= it <= 100

// From one tick to several times the usual length. The scripts in test/ try the longest.
type ShortDowntime = Int where 1 <= it <= 120

fn CrashPoint.crash(self, outage: Outage = usual_outage) -> Crash {
  Crash { node: scenario.parse(payroll).nodes()[@node], after_step: @after_step, outage }
}

fn outages(drawn: [(CrashPoint, ShortDowntime)]) -> List<Crash> {
  drawn.map(((point, downtime)) => point.crash(:lasting(downtime)))
}

test "the rules hold through any crashes" (drawn: List<CrashPoint>, gap: u8) {
  audit(scenario.parse(payroll), Conditions { gap, crashes: drawn.map(point => point.crash()) })
}

test "the rules hold through outages of any length" (
  drawn: List<(CrashPoint, ShortDowntime)>,
  gap: u8,
) {
  audit(scenario.parse(payroll), Conditions { gap, crashes: outages(drawn) })
}

test "a run ends even if nodes never come back" (
  drawn: List<CrashPoint>,
  killed: CrashPoint,
  gap: u8,
) {
  crashes = drawn.map(point => point.crash()) + [killed.crash(:for_good)]
  audit(scenario.parse(payroll), Conditions { gap, crashes })
}

test "a full log only delays beginnings, through any outages and kills" (
  drawn: List<(CrashPoint, ShortDowntime)>,
  killed: CrashPoint?,
  log_limit: SmallLimit,
  gap: u8,
) {
  var crashes = outages(drawn)
  if killed is some(point) { crashes.push(point.crash(:for_good)) }
  for makes_room in [false, true] {
    audit(scenario.parse(payroll), Conditions { gap, log_limit, makes_room, crashes })
  }
}

test "a full log's rules hold whichever step a short outage follows" {
  // Changes fall due just as places are freed, and readers and refusals are in the queue.
  bureau = scenario.parse("""
    system a presumes-abort
    system c presumes-commit
    system r read-only
    change refused a
    change first-read r
    change both a c
    change second-read r
    change last c
    refuse refused a
    """)
  conditions = Conditions {
    gap: each(0, 1, 2),
    log_limit: each(1, 2),
    makes_room: each(false, true),
  }

  node = each(bureau.nodes())
  for step in finished(bureau, conditions).1 {
    crashes: List<Crash> = [Crash { node, after_step: step.number, outage: :lasting(1) }]
    audit(bureau, Conditions { ..conditions, crashes })
  }
}

test "a limit that's never reached changes nothing" (
  drawn: List<(CrashPoint, ShortDowntime)>,
  gap: u8,
) {
  bureau = scenario.parse(payroll)
  endless = Conditions { gap, crashes: outages(drawn) }
  (simulator, steps) = finished(bureau, endless)
  expect finished(bureau, Conditions {
    ..endless,
    log_limit: simulator.admission.places.most_held,
  }).1 == steps
}

test "making room changes nothing if no change would wait for a place" (
  drawn: List<(CrashPoint, ShortDowntime)>,
  log_limit: SmallLimit?,
  gap: u8,
) {
  bureau = scenario.parse(payroll)
  endless = Conditions { gap, crashes: outages(drawn) }
  steps = finished(bureau, Conditions { ..endless, log_limit }).1
  has_waited = steps != finished(bureau, endless).1
  expect has_waited
    or finished(bureau, Conditions { ..endless, log_limit, makes_room: true }).1 == steps
}

// The ticks at which changes begin or are closed out, in a run that makes room.
fn turns(changes: Str, conditions: Conditions) -> List<Text> {
  systems = "system a presumes-abort\nsystem c presumes-commit\nsystem r read-only"
  bureau = scenario.parse("{systems}\n{changes}")
  chosen = Conditions { ..conditions, makes_room: true }
  audit(bureau, chosen)
  finished(bureau, chosen).1
    .filter(step => step.action is :begin | :close_out)
    .map(
      step => "{step.time} {if step.action == :begin { "begin" } else { "close" }} {step.change}"
    )
}

test "a change isn't closed out until its votes and acknowledgments are in" {
  // x is decided at tick 2, and acknowledged at tick 4.
  conditions = Conditions { gap: each(0, 1, 2, 3, 4), log_limit: 1 }
  expect turns("change x a c\nchange y a", conditions) == ["0 begin x", "5 close x", "6 begin y"]
}

test "a change that awaits a dead system is passed over, however long it has held its place" {
  killed = Crash { node: :system("a"), after_step: 4, outage: :for_good }  // It has just voted.
  conditions = Conditions { gap: 5, log_limit: 1, crashes: [killed] }
  changes = "change x a\nchange y c\nchange z c"
  expect turns(changes, conditions) == ["0 begin x"]
  expect turns(changes, Conditions { ..conditions, log_limit: 2 })
    == ["0 begin x", "5 begin y", "10 close y", "11 begin z"]
}

test "of changes that began in the same tick, the first is closed out first" {
  // Once w has gone, x and y both end at tick 4.
  changes = "change w a\nchange x a\nchange y a\nchange z a\nchange last a\nrefuse w a"
  expect turns(changes, Conditions { gap: 0, log_limit: 3 })[3..]
    == ["3 begin z", "5 close x", "6 begin last"]
}

test "nothing is closed out for a change that gets a place anyway" {
  // At tick 2, x buffers its end record and y aborts with no record.
  changes = "change x c\nchange y a\nchange z a\nrefuse y a"
  expect turns(changes, Conditions { gap: 0, log_limit: 2 })
    == ["0 begin x", "0 begin y", "3 begin z"]
}

test "a change waits for a crashed coordinator, but aborts without a crashed system" {
  (node, outcome) = each((Node.coordinator, Outcome.commit), (Node.system("r"), Outcome.abort))
  simulator = finished(one_change(), Conditions { crashes: [Crash { node, after_step: 0 }] }).0
  expect simulator.transactions["x"].outcome == outcome
}

test "a place comes back once the change is forgotten and none of its records is on disk" {
  // The members, whether r refuses, and when the place is freed.
  (members, refuses, freed): (Str, Bool, Ticks?) = each(
    ("r", false, none),
    ("a r", true, 2),   // The abort needs no record.
    ("c r", false, 7),  // The end record is buffered at tick 2.
    ("a r", false, 9),  // These wait for an acknowledgment first.
    ("c r", true, 9),
  )
  simulator = finished(one_change(members, if refuses { "r" } else { none })).0
  expect simulator.admission.places.freed.get("x") == freed
    and simulator.admission.places.holders.is_empty()
}

test "a coordinator's crash frees just the places with nothing on disk" {
  bureau =
    scenario.parse("system a presumes-abort\nsystem c presumes-commit\nchange x a\nchange y c")
  crash = Crash { node: :coordinator, after_step: 2, outage: each(usual_outage, :for_good) }
  var simulator = Simulator(bureau, Conditions { gap: 0, crashes: [crash] })
  for _ in 0..2 { _ = simulator.advance() }
  expect simulator.admission.places.holders.keys() == ["y"]
    and simulator.admission.places.freed["x"] == 0
}

// The ticks at which a node times out, in a run of one change that has these crashes.
fn timeouts(node: Node, members: Str, crashes: List<Crash>) -> List<Ticks> {
  finished(one_change(members), Conditions { crashes }).1
    .filter(step => step.node == node and step.action == :time_out)
    .map(step => step.time)
}

test "the coordinator aborts a vote after 10 ticks, and repeats its decision every 10" {
  // c is down until tick 25, and the abort has to wait for it.
  crash = Crash { node: :system("c"), after_step: 0 }
  expect timeouts(:coordinator, "c", [crash]) == [10, 20, 30]
  expect timeouts(:coordinator, "c", [Crash { ..crash, outage: :for_good }]) == [10]
}

test "a system gives up after 15 ticks, or asks every 15 if it's in doubt" {
  // The coordinator crashes before it sends the prepare, or else just after.
  early = Crash { node: :coordinator, after_step: 1, outage: each(usual_outage, :for_good) }
  expect timeouts(:system("a"), "a", [early]) == [15]
  crash = Crash { node: :coordinator, after_step: 2 }
  expect timeouts(:system("a"), "a", [crash]) == [15, 30]
  expect timeouts(:system("a"), "a", [Crash { ..crash, outage: :for_good }]) == []
}

test "a dead system doesn't stop the coordinator repeating its decision to a live one" {
  bureau = scenario.parse("system a presumes-commit\nsystem b presumes-commit\nchange x a b")
  crashes: List<Crash> = [
    Crash { node: :system("a"), after_step: 0, outage: :for_good },
    Crash { node: :system("b"), after_step: 0 },
  ]
  simulator = finished(bureau, Conditions { crashes }).0
  expect simulator.transactions["x"].coordinator.awaited.keys() == ["a"]
}

test "nodes that restart together take turns to recover all their records, oldest first" {
  bureau = scenario.parse("system c presumes-commit\nchange x c\nchange y c")
  crashes: List<Crash> = [
    Crash { node: :system("c"), after_step: 6 },
    Crash { node: :coordinator, after_step: 6 },
  ]
  recoveries = finished(bureau, Conditions { gap: 0, crashes }).1
    .filter(step => step.action == :recover)
    .map(step => "{step.node.name()} {step.change}")
  expect recoveries == ["c x", "c y", "coordinator x", "coordinator y"]
}

test "a later crash doesn't bring a killed node back" {
  node = each(one_change().nodes())
  killed = Crash { node, after_step: 10, outage: :for_good }
  crashes: List<Crash> = [killed, Crash { node, after_step: each(10, 11) }]
  (simulator, steps) = finished(one_change(), Conditions { crashes })
  expect simulator.is_dead(node)
  expect steps[10..].all(step => step.node != node or step.action is :miss(_))
}

// The steps that come in their change's first 10 ticks, and the rest.
fn exposed_and_spared(steps: [Step]) -> (List<Step>, List<Step>) {
  began = Map.of(steps.filter(step => step.action == :begin), step => (step.change, step.time))
  (
    steps.filter(step => step.time < began[step.change] + 10),
    steps.filter(step => step.time >= began[step.change] + 10),
  )
}

// The first 8,000 steps that aren't spared, in runs of the payroll with one seed after another.
fn exposed_steps(crash_rate: Percent) -> List<Step> {
  var bureau = scenario.parse(payroll), steps = List<Step>(), seed: u64 = 0
  while steps.size < 8000 {
    steps += exposed_and_spared(finished(bureau, Conditions { crash_rate, seed }).1).0
    seed += 1
  }

  steps[..8000]
}

test "random crashes come at about the given rate, and fall evenly on the nodes" {
  steps = exposed_steps(crash_rate: 25)
  expect steps.all(step => step.crashes.all(crash => crash.after_step == step.number))
  crashes = steps.flat_map(step => step.crashes)
  expect crashes.all(crash => crash.outage == :lasting(25))

  // A quarter of 8,000 steps is 2,000, or 400 for each node.
  expect 1900 < crashes.size < 2100
  for node in scenario.parse(payroll).nodes() {
    expect 340 < crashes.count(crash => crash.node == node) < 460
  }
}

test "a rate of 1 crashes a node after one step in a hundred" {
  expect 55 < exposed_steps(crash_rate: 1).sum(step => step.crashes.size) < 105
}

test "random crashes follow just the steps of each change's first 10 ticks, whatever else happens" (
  gap: u8,
  log_limit: SmallLimit?,
  makes_room: Bool,
  seed: u64,
) {
  faults = Faults { lose: 20, delay: 20, duplicate: 20 }
  conditions = Conditions { gap, log_limit, makes_room, crash_rate: 100, faults, seed }
  (exposed, spared) = exposed_and_spared(finished(scenario.parse(payroll), conditions).1)
  expect exposed.all(step => step.crashes.size == 1) and spared.all(step => step.crashes == [])
}

test "a repeated answer isn't a second presumption" {
  // Every message comes twice, so c's lost commit gets it four answers.
  faults = Faults { duplicate: 100 }
  learns = finished(one_change("c"), Conditions { faults }).1
      .first_where(step => step.node != :coordinator and step.effects.outcome is not none)
      .map(step => step.number)
    else panic("c never learns")
  crashes: List<Crash> = [Crash { node: :system("c"), after_step: learns }]
  steps = finished(one_change("c"), Conditions { faults, crashes }).1
  expect steps.count(step => step.action is :receive(:request(_, :no_record))) == 4
  expect steps.count(step => step.is_presumption()) == 1
}

// Heavier losses only make a run longer. test/crashes.sh tries the heaviest.
type Chance = Int where 0 <= it <= 60

test "the rules hold as overlapping changes meet a bad network and crashes" (
  lose: Chance,
  delay: Percent,
  duplicate: Percent,
  crash_rate: Percent,
  gap: u8,
  seed: u64,
  limit: SmallLimit,
) {
  set_time_limit(120s)
  bureau = scenario.parse(payroll)
  faults = Faults { lose, delay, duplicate }
  logs: List<(Limit?, Bool)> = [(none, false), (limit, false), (limit, true)]
  for (log_limit, makes_room) in logs {
    // The audit has to know the crashes beforehand, so it's given them as a plan.
    conditions = Conditions { gap, log_limit, makes_room, faults, seed }
    steps = finished(bureau, Conditions { ..conditions, crash_rate }).1
    planned = Conditions { ..conditions, crashes: steps.flat_map(step => step.crashes) }
    expect finished(bureau, planned).1 == steps
    audit(bureau, planned)
  }
}

// Runs 200 changes, with these crashes and random ones.
fn expect_work_in_proportion(chosen: Conditions, crash_rate: Percent) {
  var bureau = one_change()
  for number in 1..200 { bureau.changes["x{number}"] = copy bureau.changes["x"] }
  var simulator = Simulator(bureau, Conditions { ..chosen, crash_rate })
  var crash_count = simulator.early_crashes.size
  simulator.run(step => { crash_count += step.crashes.size })

  // No step or crash has reason to schedule more than a beginning does: four timers, three
  // prepares and the next change.
  expect simulator.agenda.added <= 8 * (simulator.step_count + crash_count)
}

test "a run's work is in proportion to its steps and crashes" (
  crash_rate: Percent,
  is_killed: Bool,
  gap: u8,
  seed: u64,
) {
  set_time_limit(120s)

  // With c dead, the coordinator's records pile up.
  killed = Crash { node: :system("c"), after_step: 0, outage: :for_good }
  crashes: List<Crash> = if is_killed { [killed] } else { [] }
  expect_work_in_proportion(Conditions { gap, crashes, seed }, crash_rate)
}

test "a node with many records can crash after every step at little cost" {
  // The first 200 steps each force an initiation record.
  crashes = List.filled_by(1000, at => Crash { node: :coordinator, after_step: 200 + at })
  expect_work_in_proportion(Conditions { gap: 0, crashes }, crash_rate: 0)
}

test "waiting for a place costs no work, however long it lasts" {
  // The first change holds its place until c is back.
  crash = Crash { node: :system("c"), after_step: 0, outage: :lasting(2000) }
  makes_room = each(false, true)
  chosen = Conditions { gap: each(0, 20), log_limit: 1, makes_room, crashes: [crash] }
  expect_work_in_proportion(chosen, crash_rate: each(0, 10))
}

test "a log that's full for good ends the run at no cost" {
  killed = Crash { node: :system("c"), after_step: 0, outage: :for_good }
  chosen = Conditions { log_limit: 1, makes_room: each(false, true), crashes: [killed] }
  expect_work_in_proportion(chosen, crash_rate: 0)
}

type Width = Int where 1 <= it <= 60
type Period = Int where 1 <= it <= 40

test "a run's work is in proportion to its steps and crashes, however wide its changes" (
  width: Width,
  period: Period,
  downtime: ShortDowntime,
  gap: u8,
) {
  set_time_limit(120s)
  role = each(protocol.Role.presumes_abort, protocol.Role.presumes_commit)
  systems = Map.of(List.filled_by(width, at => at), at => ("s{at}", role))
  changes =
    Map.of(List.filled_by(20, at => at), at => ("x{at}", scenario.Change { members: systems }))
  node = each(Node.coordinator, Node.system("s0"))
  crashes = List.filled_by(200, at => Crash {
    node,
    after_step: period * (at + 1),
    outage: :lasting(downtime),
  })

  var simulator = Simulator(Scenario { systems, changes }, Conditions { gap, crashes })
  var listed = 0
  simulator.run(step => { listed += step.effects.messages.size })

  // A crash may waste a change's first timers, prepares and decisions, but no more than once.
  allowance = simulator.step_count + crashes.size + changes.size * width
  expect simulator.agenda.added <= 3 * allowance and listed <= 2 * allowance
}
