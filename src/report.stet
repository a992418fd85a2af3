// Sums up a run: its outcomes, its disk writes and the records that are left.
import unicode
import ./participant { Participant }
import ./protocol { Name, Record }
import ./retention
import ./simulator { Simulator, Step }
import ./transaction { Node, Transaction }

data WriteCounts { forced: Int = 0, lazy: Int = 0 }

// What a run did that its final state no longer shows.
pub type Tally {
  writes: Map<Node, WriteCounts> = Map(),
  coordinator_forces: Map<Text, List<Record>> = Map(),  // By change.
  last_awaited: Map<Text, Name> = Map(),  // Whose acknowledgment ended the coordinator's last wait.
}

pub fn Tally.new() -> Tally { Tally {} }

pub fn Tally.add(edit self, step: Step) {
  // The acknowledgment that ends a wait is the one that brings on the end record.
  if step.action is :receive(:reply(name, :acknowledgment))
      and step.effects.writes.has(:lazy(:end)) {
    @last_awaited[step.change] = name
  }

  // Closing out forces the end record that was counted when it was buffered.
  if step.action == :close_out { @writes[step.node].lazy -= 1 }

  for write in step.effects.writes {
    edit counts = @writes.get_or_insert(step.node, WriteCounts {})
    match write {
      :lazy(_) => counts.lazy += 1
      :forced(record) => {
        counts.forced += 1
        if step.node == :coordinator {
          @coordinator_forces.get_or_insert(step.change, []).push(record)
        }
      }
    }
  }
}

pub fn summarize(simulator: Simulator, tally: Tally) -> Text {
  "Outcomes after {simulator.step_count.with_noun("step", "steps")}\n{outcomes(simulator, tally)}"
    + "\nDisk writes\n{disk_writes(simulator, tally)}"
    + "\nRecords kept\n{records_kept(simulator)}"
}

fn outcomes(simulator: Simulator, tally: Tally) -> Text {
  var rows = List<List<Text>>()
  for change, _ in simulator.scenario.changes {
    transaction = simulator.transactions.get(change) else {
      rows.push([change, "not begun"])
      continue
    }

    forced: Text = if tally.coordinator_forces.get(change) is some(records) {
      records.map(record => record.name()).join(", ")
    } else {
      "nothing"
    }

    systems = transaction.participants.map((name, system) => "{name} {status(system)}")
    rows.push([
      change,
      transaction.outcome?.past_tense else "undecided",
      forced,
      systems.join(", "),
    ])
  }

  tabulate(["CHANGE", "OUTCOME", "COORDINATOR FORCED", "SYSTEMS"], rows)
}

fn status(system: Participant) -> Text {
  if system.applied is some(outcome) { return outcome.past_tense }
  if system.role == :read_only { return "only read" }
  if system.stage == :in_doubt { "in doubt" } else { "working" }
}

fn disk_writes(simulator: Simulator, tally: Tally) -> Text {
  var rows = List<List<Text>>()
  for node in simulator.scenario.nodes() {
    counts = tally.writes.get(node) else WriteCounts {}
    state = if simulator.is_up(node) {
      ""
    } else if simulator.is_dead(node) {
      " (down for good)"
    } else {
      " (down)"
    }

    rows.push(["{node.name()}{state}", "{counts.forced}", "{counts.lazy}"])
  }

  tabulate(["NODE", "FORCED", "LAZY"], rows)
}

fn records_kept(simulator: Simulator) -> Text {
  var rows = List<List<Text>>()
  for change, transaction in simulator.transactions {
    for kept in retention.kept_records(transaction) {
      rows.push([change, kept.node.name(), kept.record.name(), kept.reason.explain()])
    }
  }

  tabulate(["CHANGE", "NODE", "RECORD", "REASON"], rows)
}

// Says when each change held its place in the coordinator's log.
pub fn summarize_log(simulator: Simulator, tally: Tally) -> Text {
  admission = simulator.admission
  places = admission.places
  var rows = List<List<Text>>(), longest_wait = 0
  for index, change in simulator.scenario.changes.keys() {
    due = admission.due(index)
    began = admission.began.get(change) else {
      rows.push([change, "{due}", "-", "-", "-"])
      continue
    }

    longest_wait = max(longest_wait, began - due)
    if places.freed.get(change) is some(freed) {
      rows.push([change, "{due}", "{began}", "{freed}", tally.last_awaited.get(change) else "-"])
    } else {
      rows.push([
        change,
        "{due}",
        "{began}",
        if places.holders.has(change) { "held" } else { "-" },
        "-",
      ])
    }
  }

  "Coordinator's log\n{tabulate(["CHANGE", "DUE", "BEGAN", "FREED", "LAST AWAITED"], rows)}"
    + "\nMost places held at once: {places.most_held}"
    + "\nLongest wait to begin: {longest_wait}"
    + "\nChanges not begun: {rows.size - admission.began.size}\n"
}

pub fn tabulate(heading: List<Text>, take rows: List<List<Text>>) -> Text {
  if rows.is_empty() { return "  none\n" }
  rows.insert(0, heading)
  unicode.format_table(rows, []).lines().map(line => "  {line}\n").join("")
}
