// Works out which of a transaction's records are still on disk, and why.
import ./coordinator { Coordinator }
import ./participant { Participant }
import ./protocol { Name, Outcome, Record }
import ./transaction { Node, Transaction }

pub type Reason =
  | awaits_votes(List<Name>)
  | awaits_acknowledgments(Outcome, List<Name>)
  | awaits_acknowledgments_again(Outcome, List<Name>)  // A crash lost any that had come.
  | awaits_recovery
  | awaits_end_flush
  | in_doubt
  | awaits_outcome_flush

pub data Kept { node: Node, record: Record, reason: Reason }

pub fn kept_records(transaction: Transaction) -> List<Kept> {
  // Rule 7: these are all the records that the listed writes have left on disk, and no others.
  claim every node: Node {
    every record: Record {
      transaction.keeps(node, record)
        == result.any(kept => kept.node == node and kept.record == record)
    }
  }

  claim every kept in result { is_true(kept.reason, kept.node, transaction) }

  kept_by_coordinator(transaction.coordinator)
    + transaction.participants.filter_map((_, system) => kept_by_system(system))
}

// Whether what `explain` says of a reason is so.
spec fn is_true(reason: Reason, node: Node, transaction: Transaction) -> Bool {
  coordinator = transaction.coordinator
  match (node, reason) {
    (:coordinator, :awaits_votes(names)) => transaction.outcome is none
      and every name: Name { names.has(name) == coordinator.awaited.has(name) }
    (:coordinator, :awaits_acknowledgments(outcome, names)) => transaction.outcome == outcome
      and not names.is_empty()
      and (every name in names { not transaction.is_acknowledged_by(name) })
      and every name: Name { names.has(name) == coordinator.awaited.has(name) }
    (:coordinator, :awaits_acknowledgments_again(outcome, names)) => transaction.outcome == outcome
      and not names.is_empty()
      and coordinator.has_resumed
      and every name: Name { names.has(name) == coordinator.awaited.has(name) }
    (:coordinator, :awaits_recovery) => coordinator.stage == :crashed
    (:coordinator, :awaits_end_flush) =>
      coordinator.awaited.is_empty() and transaction.buffers(node, :end)
    (:system(name), :in_doubt) => transaction.sent.has(:reply(name, :yes))
      and transaction.participants.get(name) is some(system)
      and system.applied is none
    (:system(_), :awaits_outcome_flush) =>
      transaction.outcome is some(outcome) and transaction.buffers(node, :decision(outcome))
    else => false
  }
}

fn kept_by_coordinator(coordinator: Coordinator) -> List<Kept> {
  var records = List<Record>()
  if coordinator.log.initiation is not none { records.push(:initiation) }
  if coordinator.log.commit is not none { records.push(:decision(:commit)) }

  awaited = coordinator.awaited.keys().sorted()
  reason: Reason = match coordinator.stage {
    :voting => :awaits_votes(awaited)
    :completing(outcome) if coordinator.has_resumed =>
      :awaits_acknowledgments_again(outcome, awaited)
    :completing(outcome) => :awaits_acknowledgments(outcome, awaited)
    :crashed => :awaits_recovery
    :forgotten => :awaits_end_flush
  }

  records.map(record => Kept { node: :coordinator, record, reason })
}

fn kept_by_system(system: Participant) -> Kept? {
  reason: Reason = match system.stage {
    :in_doubt => :in_doubt
    :unflushed => :awaits_outcome_flush
    :working | :forgotten => return none
  }

  Kept { node: :system(system.name), record: :prepared, reason }
}

pub fn Reason.explain(self) -> Text {
  match self {
    :awaits_votes(names) => "no vote yet from {names.join(", ")}, and a crash now has to abort"
    :awaits_acknowledgments(outcome, names) => unacknowledged(outcome, names)
    :awaits_acknowledgments_again(outcome, names) =>
      "since the coordinator's crash, {unacknowledged(outcome, names)}"
    :awaits_recovery => "the coordinator crashed, and needs it to finish the change"
    :awaits_end_flush => "nobody is awaited, but the end record isn't flushed yet"
    :in_doubt => "it promised to commit if told, and doesn't know the outcome"
    :awaits_outcome_flush => "it knows the outcome, but that record isn't flushed yet"
  }
}

fn unacknowledged(outcome: Outcome, names: [Name]) -> Text {
  presumed = if outcome == :commit { "abort" } else { "commit" }
  "{outcome.name} not acknowledged by {names.join(", ")}, who would presume {presumed}"
}
