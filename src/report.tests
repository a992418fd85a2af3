import ./helpers { squeezed_rows }
import ./network { Faults }
import ./places { Limit }
import ./protocol { Outcome }
import ./samples { SmallLimit, payroll }
import ./simulator { Conditions }
import ./scenario

// The rows under one of a report's titles.
fn section(summary: Str, title: Str) -> List<Text> {
  body = summary.cut_text(title).1 else panic("no such section")
  squeezed_rows(body.cut_text("\n\n").0)[2..]
}

// Runs the payroll on a bad network with random crashes, and stops it partway.
fn stopped_run(
  seed: u64,
  stop: u8,
  log_limit: Limit? = none,
  makes_room: Bool = false,
) -> (Simulator, List<Step>, Text) {
  bureau = scenario.parse(payroll)
  conditions = Conditions {
    gap: 3,
    log_limit,
    makes_room,
    crash_rate: 3,
    faults: Faults { lose: 5, delay: 5, duplicate: 5 },
    seed,
  }

  var run = Simulator(bureau, conditions)
  var steps = List<Step>(), tally = Tally()
  while steps.size < stop and run.advance() is some(step) {
    tally.add(step)
    steps.push(step)
  }

  summary = "{summarize(run, tally)}\n{summarize_log(run, tally)}"
  (run, steps, summary)
}

test "the report counts each write that the steps list" (seed: u64, stop: u8) {
  (run, steps, summary) = stopped_run(seed, stop)
  expected = run.scenario.nodes().map(node => {
    writes = steps.filter(step => step.node == node).flat_map(step => step.effects.writes)
    forced = writes.count(write => write is :forced(_))
    "{node.name()}{if run.is_up(node) { "" } else { " (down)" }} {forced} {writes.size - forced}"
  })

  expect section(summary, "Disk writes") == expected
}

test "an end record counts as lazy unless it was closed out from the buffer" (seed: u64, stop: u8) {
  (run, steps, summary) = stopped_run(seed, stop, log_limit: 1, makes_room: true)
  var forced = 0, lost_or_flushed = 0, buffered = Set<Text>()
  for step in steps {
    if step.node == :coordinator {
      forced += step.effects.writes.count(write => write is :forced(_))
      if step.effects.writes.has(:lazy(:end)) { buffered.add(step.change) }
      if step.action is :flush | :close_out { expect buffered.swap_remove(step.change) }
      if step.action == :flush { lost_or_flushed += 1 }
    }

    if step.crashes.any(crash => crash.node == :coordinator) {
      lost_or_flushed += replace(edit buffered, Set()).size
    }
  }

  state = if run.is_up(:coordinator) { "" } else { " (down)" }
  expect section(summary, "Disk writes")[0]
    == "coordinator{state} {forced} {lost_or_flushed + buffered.size}"
}

test "the report prints every record that's kept, with its reason" (seed: u64, stop: u8) {
  (run, _, summary) = stopped_run(seed, stop)
  var expected = List<Text>()
  for change, transaction in run.transactions {
    for kept in retention.kept_records(transaction) {
      expected.push("{change} {kept.node.name()} {kept.record.name()} {kept.reason.explain()}")
    }
  }

  expect section(summary, "Records kept") == expected
}

test "the report gives each change's outcome, and what each system did" (seed: u64, stop: u8) {
  (run, steps, summary) = stopped_run(seed, stop)
  var expected = List<Text>()
  for change, _ in run.scenario.changes {
    transaction = run.transactions.get(change) else {
      expected.push("{change} not begun")
      continue
    }

    forced = steps
      .filter(step => step.node == :coordinator and step.change == change)
      .flat_map(step => step.effects.writes)
      .filter_map(write => if write is :forced(record) { record.name() } else { none })
    systems = transaction.participants.map((name, system) => match (system.role, system.stage) {
      (:read_only, _) => "{name} only read"
      (_, :working) => "{name} working"
      (_, :in_doubt) => "{name} in doubt"
      else => "{name} {in_words(system.applied)}"
    })

    records: Text = if forced.is_empty() { "nothing" } else { forced.join(", ") }
    expected.push("{change} {in_words(transaction.outcome)} {records} {systems.join(", ")}")
  }

  expect section(summary, "Outcomes after") == expected
}

fn in_words(outcome: Outcome?) -> Str {
  if outcome == :commit { "committed" } else if outcome == :abort { "aborted" } else { "undecided" }
}

// Of the systems that the coordinator heard from since it last recovered, the last one to be heard
// for the first time.
fn last_to_acknowledge(steps: [Step]) -> Text? {
  var heard = List<Text>()
  for step in steps {
    if step.node == :coordinator and step.action == :recover { heard.clear() }
    if step.action is :receive(:reply(name, :acknowledgment)) { heard.push_unique(name) }
  }

  heard.last()
}

test "the log's report says when each change began and gave its place back" (
  seed: u64,
  stop: u8,
  log_limit: SmallLimit?,
  makes_room: Bool,
) {
  (run, steps, summary) = stopped_run(seed, stop, log_limit, makes_room)
  var expected = List<Text>(), waits = List<Int>()
  for index, change in run.scenario.changes.keys() {
    own = steps.filter(step => step.change == change)
    began = own.first()?.time else {
      expected.push("{change} {3 * index} - - -")
      continue
    }

    waits.push(began - 3 * index)
    ending: Text = if run.admission.places.freed.get(change) is some(freed) {
      "{freed} {last_to_acknowledge(own) else "-"}"
    } else if change == "check-eve" {
      "- -"
    } else {
      "held -"
    }

    expected.push("{change} {3 * index} {began} {ending}")
  }

  expect section(summary, "Coordinator's log") == expected
  expect summary.lines().last_items(3) == [
    "Most places held at once: {run.admission.places.most_held}",
    "Longest wait to begin: {waits.max() else 0}",
    "Changes not begun: {5 - waits.size}",
  ]
}
