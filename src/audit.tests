import ./models/logs { ModelLog }
import ./models/places { ModelPlaces }
import ./models/timetable { Timetable }
import ./protocol { Message, Outcome }
import ./retention
import ./scenario { Scenario }
import ./simulator { Conditions, Simulator }
import ./transaction { Node, Transaction }

// Checks the rules in NOTES.md on a whole run, from what an outsider sees of its steps.
pub fn audit(scenario: Scenario, conditions: Conditions) {
  var simulator = Simulator(scenario, conditions), logs = Map<(Text, Node), ModelLog>()
  var outcomes = Map<Text, Outcome>(), received = Set<(Text, Message)>(), timetable = Timetable {}
  var model = ModelPlaces {}, closed = Set<Text>()
  for crash in conditions.crashes {
    if crash.after_step == 0 { timetable.crash(crash, time: 0) }
  }

  while simulator.advance() is some(step) {
    expect step.crashes == timetable.crashes_after(step.number, conditions.crashes)
    closing_from =
      model.closing_from(scenario.changes.values().get(timetable.begun_count), conditions)
    room_from = if step.action == :close_out {
      closing_from
    } else {
      model.room_from(scenario.changes[step.change], conditions.log_limit)
    }

    expect step.action is not :begin | :close_out or room_from is not none

    // The coordinator never takes up a change that it closed out, though it still answers
    // inquiries.
    if step.node == :coordinator and closed.has(step.change) {
      expect step.action is :send(_) | :receive(_) | :miss(_) and step.effects.writes == []
      expect step.effects.messages.all(message => message is :request(_, :no_record))
    }

    if step.action == :close_out {
      expect step.change == scenario.changes.keys().first_where(change => model.ending.has(change))
      closed.add(step.change)
    } else if closing_from is some(time) and not timetable.killed.has(:coordinator) {
      // No chance to make room is missed.
      turn = timetable.next_turn(conditions.gap, time)
      expect step.time < turn or (step.time == turn and step.action == :recover)
    }

    timetable.check(step, scenario, conditions.gap, room_from else 0)
    model.follow(step, scenario)
    expect simulator.admission.places.holders == Set.of(model.held.keys())
    expect simulator.admission.places.freed == model.freed
      and simulator.admission.places.most_held == model.most_held
    for change, transaction in simulator.transactions {
      expect simulator.admission.places.holders.has(change)
        or not transaction.has_record(:coordinator)
    }

    members = scenario.changes[step.change].members
    if step.action is :receive(message) { received.add((step.change, message)) }
    if step.action is :send(:request(to, request)) {
      expect members[to] != :read_only or request == :prepare
    }

    if step.effects.outcome is some(outcome) {
      expect outcomes.get_or_insert(step.change, outcome) == outcome
      expect outcome == :abort
        or members.all((name, _) => received.has((step.change, :reply(name, :yes))))
    }

    if step.effects.writes.any(write => write is :lazy(:end) | :forced(:end)) {
      misled: protocol.Role = if outcomes.get(step.change) == :commit {
        :presumes_abort
      } else {
        :presumes_commit
      }

      for name, role in members {
        expect role != misled or received.has((step.change, :reply(name, :acknowledgment)))
      }
    }

    // A node does nothing until it has recovered each record that a crash left it, once.
    if step.action is not :recover | :miss(_) {
      expect not logs.any((key, other) => key.1 == step.node and other.is_unread)
    }

    edit log = logs.get_or_insert((step.change, step.node), ModelLog {})
    if step.action == :recover {
      expect log.is_unread
      log.is_unread = false
    }

    if step.action == :flush { log.disk += replace(edit log.buffer, []) }
    for write in step.effects.writes {
      match write {
        :forced(record) => log.disk.push(record.name())
        :lazy(record) => log.buffer.push(record.name())
      }
    }

    for crash in step.crashes {
      for change, _ in scenario.changes {
        if edit logs.get((change, crash.node)) is some(lost) {
          lost.buffer.clear()
          lost.is_unread = not lost.kept(crash.node).is_empty()
        }
      }
    }

    transaction = simulator.transactions[step.change]
    listed = retention.kept_records(transaction)
    for node in transaction.nodes() {
      expect listed.filter(kept => kept.node == node).map(kept => kept.record.name())
        == (logs.get((step.change, node)) else ModelLog {}).kept(node)
    }
  }

  expect timetable.due == []
  expect logs.all((key, log) => not log.is_unread or timetable.killed.has(key.1))
  for node in scenario.nodes() {
    expect simulator.is_up(node) == not timetable.killed.has(node)
  }

  for _, transaction in simulator.transactions {
    expect_to_wait_only_for(timetable.killed, transaction)
  }

  // Only a dead coordinator or a log that's full for good stops a change from beginning.
  if scenario.changes.values().get(simulator.transactions.size) is some(next) {
    expect timetable.killed.has(:coordinator) or model.room_from(next, conditions.log_limit) is none
  }

  if not timetable.killed.is_empty() { return }
  expect simulator.transactions.size == scenario.changes.size
  expect simulator.admission.places.holders.is_empty()
  for _, transaction in simulator.transactions {
    expect transaction.outcome is not none and retention.kept_records(transaction) == []
    for _, system in transaction.participants {
      expect system.role == :read_only or system.applied == transaction.outcome
    }
  }
}

// Rule 6, as far as it can hold: a live node that hasn't finished is waiting for a killed one.
fn expect_to_wait_only_for(killed: Set<Node>, transaction: Transaction) {
  if not killed.has(:coordinator) {
    awaited = transaction.coordinator.awaited
    expect transaction.outcome is not none and awaited.all(name => killed.has(:system(name)))
    expect transaction.has_record(:coordinator) == not awaited.is_empty()
  }

  for name, system in transaction.participants {
    if killed.has(:system(name)) { continue }
    expect system.stage == :forgotten or (system.stage == :in_doubt and killed.has(:coordinator))
  }
}
