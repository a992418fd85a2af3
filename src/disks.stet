// Why the writes that the steps list, which the report counts, are just what the nodes rely on.
part of transaction

// A node's records are those that it forced or flushed, until one that ends the transaction for it
// reaches the disk too.
pub proof fn records_are_what_was_written(transaction: Transaction, name: Name) {
  spec disks = transaction.disks
  spec log = transaction.coordinator.log
  claim (log.initiation is not none) == disks.keeps(:coordinator, :initiation)
  claim (log.commit is not none) == disks.keeps(:coordinator, :decision(:commit))
  claim if transaction.participants.get(name) is some(system) {
    system.has_record() == disks.keeps(:system(name), :prepared)
  }
}

// No node makes a promise that a crash could take back.
pub proof fn promises_are_on_disk(transaction: Transaction, name: Name) {
  require transaction.participants.has(name), transaction.participants[name].role != :read_only

  spec durable = transaction.disks.durable
  spec sent = transaction.sent
  claim if sent.has(:reply(name, :yes)) { durable.has((:system(name), :prepared)) }
  claim if sent.has(:request(name, :decision(:commit))) {
    durable.has((:coordinator, :decision(:commit)))
  }

  claim if sent.has(:reply(name, :acknowledgment)) and sent.has(:reply(name, :yes)) {
    transaction.outcome is some(outcome) and durable.has((:system(name), :decision(outcome)))
  }
}

// Rule 12: once its end record is on disk, the coordinator has nothing of a change.
pub proof fn ended_changes_are_gone(transaction: Transaction, record: Record) {
  require transaction.has_ended()

  claim transaction.coordinator.is_cleared() and not transaction.needs_place()
  claim not transaction.keeps(:coordinator, record)
    and not transaction.buffers(:coordinator, record)
}

// Whether the coordinator's end record has been forced or flushed.
pub spec fn Transaction.has_ended(self) -> Bool { @disks.durable.has((:coordinator, :end)) }

// Whether the listed writes leave this record on the disk of one of the transaction's nodes.
pub spec fn Transaction.keeps(self, node: Node, record: Record) -> Bool {
  (if node is :system(name) { @participants.has(name) }) and @disks.keeps(node, record)
}

// Whether they leave it in the node's buffer.
pub spec fn Transaction.buffers(self, node: Node, record: Record) -> Bool {
  @disks.buffered.has((node, record))
}

// A model of the nodes' disks. It's built only from the listed writes, the flushes and the crashes,
// and never looks at a node's state. Discarding a record doesn't take it out of `durable`.
spec data Disks { durable: SpecSet<(Node, Record)>, buffered: SpecSet<(Node, Record)> }

spec fn Disks.blank() -> Disks {
  Disks { durable: SpecSet<(Node, Record)>(), buffered: SpecSet<(Node, Record)>() }
}

spec fn Disks.after(self, event: Event, writes: [Write]) -> Disks {
  pending = @buffered.filter(entry => entry.0 == event.node())
  buffered = @buffered.difference(pending)
  settled = match event {
    :local(_, :flush) => Disks { durable: @durable.union(pending), buffered }
    // Closing out takes the end record from the buffer, and lists it as forced.
    :local(_, :crash) | :close_out => Disks { durable: @durable, buffered }
    else => self
  }

  settled.with_writes(event.node(), writes)
}

spec fn Disks.with_writes(self, node: Node, writes: [Write]) -> Disks {
  claim every entry: (Node, Record) {
    is_forced = entry.0 == node and writes.has(:forced(entry.1))
    is_lazy = entry.0 == node and writes.has(:lazy(entry.1))
    result.durable.has(entry) == (@durable.has(entry) or is_forced)
      and result.buffered.has(entry) == (@buffered.has(entry) or is_lazy)
  }

  last = writes.last() else return self
  before = @with_writes(node, writes[..writes.size - 1])
  match last {
    :forced(record) => Disks { ..before, durable: before.durable.with_key((node, record)) }
    :lazy(record) => Disks { ..before, buffered: before.buffered.with_key((node, record)) }
  }
}

// Whether a write is neither on the node's disk nor in its buffer.
spec fn Disks.lacks(self, node: Node, write: Write) -> Bool {
  record = match write {
    :forced(written) | :lazy(written) => written
  }

  not @durable.has((node, record)) and not @buffered.has((node, record))
}

// Whether a record is on disk and can't be discarded yet.
spec fn Disks.keeps(self, node: Node, record: Record) -> Bool {
  has_ended = match node {
    :coordinator => @durable.has((node, :end))
    :system(_) => @outcome_at(node) is not none
  }

  @durable.has((node, record)) and not has_ended
}

spec fn Disks.outcome_at(self, node: Node) -> Outcome? {
  if @durable.has((node, :decision(:commit))) { return :commit }
  if @durable.has((node, :decision(:abort))) { :abort } else { none }
}

// The node that an event happens at.
spec fn Event.node(self) -> Node {
  match self {
    :deliver(:request(name, _)) => :system(name)
    :deliver(:reply(_, _)) | :remind(_) | :close_out => :coordinator
    :local(node, _) => node
  }
}

// All that a system knows is what it could read from its disk. Work that it never prepared is lost.
spec fn knows_only_its_disk(system: Participant, disks: Disks) -> Bool {
  node = Node.system(system.name)
  if disks.keeps(node, :prepared) { return system.stage == :in_doubt and system.applied is none }
  system.stage == :forgotten
    and (system.role == :read_only or system.applied == (disks.outcome_at(node) else :abort))
}

spec fn coordinator_matches_disk(coordinator: Coordinator, disks: Disks) -> Bool {
  node = Node.coordinator
  log = coordinator.log
  is_ending = coordinator.stage == :forgotten and not log.is_empty()
  (log.initiation is not none) == disks.keeps(node, :initiation)
    and (log.commit is not none) == disks.keeps(node, :decision(:commit))
    and not disks.durable.has((node, :prepared))
    and not disks.durable.has((node, :decision(:abort)))
    and (if disks.durable.has((node, :end)) { coordinator.stage is :forgotten | :crashed })
    and (every record: Record {
      disks.buffered.has((node, record)) == (record == :end and is_ending)
    })
}

spec fn system_matches_disk(system: Participant, has_agreed: Bool, disks: Disks) -> Bool {
  node = Node.system(system.name)
  is_prepared = has_agreed and system.role != :read_only
  every record: Record {
    is_outcome = is_prepared and record is :decision(outcome) and system.applied == outcome
    is_durable = if record == :prepared {
      is_prepared
    } else {
      is_outcome and system.stage == :forgotten
    }

    disks.durable.has((node, record)) == is_durable
      and disks.buffered.has((node, record)) == (is_outcome and system.stage == :unflushed)
  }
}
