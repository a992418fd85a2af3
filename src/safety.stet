// Why a transaction is safe, for any number of systems and any events in any order.
part of transaction

// Rule 1: whatever a system applies is the true outcome, so no two systems disagree. A system may
// abort before the coordinator has decided, and then the transaction can't commit.
pub proof fn systems_agree(transaction: Transaction, first: Name, second: Name) {
  require transaction.participants.has(first), transaction.participants.has(second)

  spec applied = transaction.participants[first].applied
  claim if applied == :commit { transaction.outcome == :commit }
  claim if applied == :abort { transaction.outcome != :commit }
  claim not (applied == :commit and transaction.participants[second].applied == :abort)
}

// Rule 2: everyone agreed to a commit, and each writer has applied it or still has it on disk.
pub proof fn commits_are_unanimous(transaction: Transaction, name: Name) {
  require transaction.participants.has(name), transaction.outcome == :commit

  spec system = transaction.participants[name]
  claim transaction.sent.has(:reply(name, :yes)) and not system.refuses
  claim system.role == :read_only or system.applied == :commit or system.stage == :in_doubt
}

// Rule 3: if the coordinator has forgotten, or has ever said so, then a system that's in doubt, or
// that a crash could put back in doubt, presumes the true outcome.
pub proof fn presumptions_are_true(transaction: Transaction, name: Name) {
  require transaction.participants.has(name), transaction.participants[name].has_record()
  require transaction.coordinator.stage == :forgotten
    or transaction.sent.has(:request(name, :no_record))

  claim transaction.outcome is not none
  claim transaction.participants[name].role.presumption == transaction.outcome
}

// Rule 3, from end to end: the system asks, both messages get through, and it has the true outcome.
// Only the prover uses this.
pub fn asking_gives_the_true_outcome(take transaction: Transaction, name: Name) -> Bool {
  require transaction.is_in_doubt(name), transaction.coordinator.stage == :forgotten
  claim result

  truth = transaction.outcome else return false
  (question, answer) = (Message.reply(name, :inquiry), Message.request(name, :no_record))
  if not transaction.step(:local(:system(name), :time_out)).messages.has(question) { return false }
  if not transaction.step(:deliver(question)).messages.has(answer) { return false }
  _ = transaction.step(:deliver(answer))
  transaction.participants[name].applied == truth
}

// Rule 4: until the coordinator has the acknowledgment of a system whose presumption is wrong, a
// record on disk names that system, and the coordinator hasn't forgotten the transaction.
pub proof fn records_are_kept(transaction: Transaction, name: Name, outcome: Outcome) {
  require transaction.participants.has(name), transaction.outcome == outcome
  require transaction.participants[name].role.presumption is some(presumed) and presumed != outcome
  require not transaction.acknowledged.has(name)

  spec log = transaction.coordinator.log
  claim is_named(if outcome == :commit { log.commit } else { log.initiation }, name)
  claim transaction.coordinator.stage != :forgotten
}

// Rule 4: nobody else holds a record up.
pub proof fn nobody_else_is_awaited(transaction: Transaction, name: Name, outcome: Outcome) {
  require transaction.coordinator.stage == :completing(outcome)
  require transaction.coordinator.awaited.has(name)

  claim transaction.participants[name].role.presumption is some(presumed) and presumed != outcome
}

// Rule 4: with nobody left to wait for, the coordinator has forgotten, unless it has yet to
// recover.
pub proof fn nothing_else_is_awaited(transaction: Transaction) {
  require transaction.outcome is not none, transaction.coordinator.awaited.is_empty()

  claim transaction.coordinator.stage is :forgotten | :crashed
}

// Rule 5: a reader is sent nothing but a prepare, and never has a record.
pub proof fn readers_are_left_alone(transaction: Transaction, name: Name, request: Request) {
  require transaction.participants.has(name), transaction.participants[name].role == :read_only

  claim if transaction.sent.has(:request(name, request)) { request == :prepare }
  claim not transaction.participants[name].has_record()
}

// Whether the change has a writer, and the coordinator still remembers it or has a record of it.
pub spec fn Transaction.needs_place(self) -> Bool {
  has_writer(@participants)
    and (@coordinator.stage is :voting | :completing(_)
      or @coordinator.log.initiation is not none
      or @coordinator.log.commit is not none)
}

spec fn has_writer(participants: Map<Name, Participant>) -> Bool {
  any _, system in participants { system.role != :read_only }
}

// Whether the coordinator has ever received this system's acknowledgment.
pub spec fn Transaction.is_acknowledged_by(self, name: Name) -> Bool { @acknowledged.has(name) }

spec fn is_named(record: Names?, name: Name) -> Bool { record is some(names) and names.has(name) }

// The coordinator's memory and its log both agree with the true outcome.
spec fn coordinator_is_sound(coordinator: Coordinator, outcome: Outcome?) -> Bool {
  (coordinator.stage == :voting) == (outcome is none)
    and (if outcome is none and coordinator.log.initiation is not none {
      any _, role in coordinator.members { role == :presumes_commit }
    })
    and (if coordinator.stage is :completing(decided) {
      outcome == decided and not coordinator.awaited.is_empty()
    })
    and (if coordinator.stage is :crashed | :forgotten { coordinator.awaited.is_empty() })
    and (if coordinator.log.commit is not none { outcome == :commit })
    and (if outcome == :commit and coordinator.log.commit is none {
      coordinator.log.initiation is none
    })
}

// A system's state, and every message to or from it, agrees with the true outcome.
spec fn system_is_sound(system: Participant, sent: Set<Message>, outcome: Outcome?) -> Bool {
  name = system.name
  is_writer = system.role != :read_only
  has_agreed = sent.has(:reply(name, :yes))

  // It can never again be in doubt about an outcome that it would get wrong.
  is_safe = outcome is some(truth)
    and (system.stage == :forgotten or not must_acknowledge(system.role, truth))

  (if system.applied == :commit { outcome == :commit })
    and (if system.applied == :abort { outcome != :commit })
    and (if not is_writer or system.stage is :working | :in_doubt { system.applied is none })
    and (if is_writer and system.stage == :forgotten { system.applied is not none })
    and (if system.stage == :unflushed { is_safe })
    and (if system.has_record() { is_writer and has_agreed })
    and (if outcome == :commit { has_agreed })
    and (if has_agreed { system.stage != :working and not system.refuses })
    and (if has_agreed and is_writer and system.stage != :in_doubt {
      outcome is not none and system.applied == outcome
    })
    and (if sent.has(:request(name, :decision(:commit))) { is_writer and outcome == :commit })
    and (if sent.has(:request(name, :decision(:abort))) { is_writer and outcome == :abort })
    and (if sent.has(:request(name, :no_record)) { is_writer and is_safe })
    and (if sent.has(:reply(name, :inquiry)) { is_writer })
    and (if sent.has(:reply(name, :acknowledgment)) { system.stage == :forgotten })
}

// The coordinator keeps what this system may still need from it, in memory and on disk.
spec fn is_looked_after(
  system: Participant,
  coordinator: Coordinator,
  sent: Set<Message>,
  is_acknowledged: Bool,
  outcome: Outcome?,
) -> Bool {
  name = system.name
  log = coordinator.log
  is_awaited = coordinator.awaited.has(name)
  match outcome {
    none => coordinator.members.get(name) == system.role
      and (is_awaited or sent.has(:reply(name, :yes)))
      and (if system.role == :presumes_commit { is_named(log.initiation, name) })
      and (if is_named(log.initiation, name) { system.role == :presumes_commit })
    some(truth) => {
      record = if truth == :commit { log.commit } else { log.initiation }
      if must_acknowledge(system.role, truth) {
        is_acknowledged
          or (is_named(record, name)
            and (coordinator.stage == :crashed or (is_awaited and coordinator.stage != :forgotten)))
      } else {
        not is_awaited and not is_named(record, name)
      }
    }
  }
}
