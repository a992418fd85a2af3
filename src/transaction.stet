// One transaction across all of its nodes, on the worst network that doesn't forge: a message that
// was sent may arrive at any later time, any number of times, or never.
import ./coordinator { Coordinator, Names }
import ./participant { Participant }
import ./protocol {
  Effects, Message, Name, Outcome, Record, Reply, Request, Role, Write, must_acknowledge,
}

part safety, disks

pub type Node = coordinator | system(Name)

pub fn Node.name(self) -> Text {
  if self is :system(name) { name } else { "coordinator" }
}

// Everything that can happen to a transaction. Only the coordinator reminds and closes out.
pub type Event = deliver(Message) | local(Node, Incident) | remind(position: Size) | close_out
pub type Incident = time_out | flush | crash | recover

pub type Transaction {
  pub readonly coordinator: Coordinator,
  pub readonly participants: Map<Name, Participant>,
  pub readonly sent: Set<Message>,
  // The true outcome, as an observer knows it. No node can read this.
  pub readonly outcome: Outcome? = none,
  // The systems whose acknowledgment has reached a running coordinator. Only proofs read this.
  acknowledged: ProofOnly<SpecSet<Name>> = proof_only(SpecSet<Name>()),
  // What the listed writes have put on each disk. Only proofs read this.
  disks: ProofOnly<Disks>,
}
  // Every step keeps these true. safety.stet defines them, and derives the rules from them.
  claim coordinator_is_sound(@coordinator, @outcome)
  claim every message in @sent { @participants.has(message.system()) }
  claim every name in @coordinator.awaited { @participants.has(name) }
  claim every name, _ in @coordinator.members { @participants.has(name) }
  claim every name: Name {
    if is_named(@coordinator.log.initiation, name) or is_named(@coordinator.log.commit, name) {
      @participants.has(name)
    }
  }
  claim every name, system in @participants { system.name == name }
  claim @coordinator.log.is_empty() or has_writer(@participants)
  claim every _, system in @participants { system_is_sound(system, @sent, @outcome) }
  claim every name: Name {
    if @acknowledged.has(name) { @sent.has(:reply(name, :acknowledgment)) }
  }
  claim every name: Name {
    if @sent.has(:reply(name, :acknowledgment)) { @outcome is not none }
  }
  claim every name in @coordinator.awaited {
    @coordinator.has_resumed or not @acknowledged.has(name)
  }
  claim every name, system in @participants {
    is_looked_after(system, @coordinator, @sent, @acknowledged.has(name), @outcome)
  }
  // The nodes' state agrees with the writes that they listed. disks.stet defines these.
  claim coordinator_matches_disk(@coordinator, @disks)
  claim every name, system in @participants {
    system_matches_disk(system, @sent.has(:reply(name, :yes)), @disks)
  }
  claim every _, system in @participants {
    if @outcome == :commit and system.role != :read_only {
      @disks.durable.has((:coordinator, :decision(:commit)))
    }
  }

// Every member starts with its work done in memory. Those in `refusers` will vote no.
pub fn Transaction.begin(members: Map<Name, Role>, refusers: Set<Name>) -> (Transaction, Effects) {
  claim result.0.outcome is none and not result.0.coordinator.has_resumed
  claim every name: Name { not result.0.acknowledged.has(name) }
  claim identical(result.0.disks, Disks.blank().with_writes(:coordinator, result.1.writes))
  claim result.1.writes.size <= 1
  claim result.0.needs_place() == any _, role in members { role != :read_only }
  claim every message in result.1.messages { result.0.sent.has(message) }
  claim every name, role in members {
    result.0.participants.get(name) is some(system)
      and system.role == role
      and system.refuses == refusers.has(name)
  }

  (coordinator, effects) = Coordinator.begin(members)
  sent = Set.of(effects.messages)
  participants = enlist(members, refusers)
  spec disks = Disks.blank().with_writes(:coordinator, effects.writes)

  (Transaction { coordinator, participants, sent, disks: proof_only(disks) }, effects)
}

fn enlist(members: Map<Name, Role>, refusers: Set<Name>) -> Map<Name, Participant> {
  claim every name: Name { result.has(name) == members.has(name) }
  claim every name, system in result {
    system.name == name
      and members.get(name) == system.role
      and system.refuses == refusers.has(name)
      and system.stage == :working
      and system.applied is none
  }

  var participants = Map<Name, Participant>()
  for name, role in members {
    participants[name] = Participant(name, role, refusers.has(name))
  }

  participants
}

pub fn Transaction.allows(self, event: Event) -> Bool {
  match event {
    :deliver(message) => @sent.has(message)
    :local(:coordinator, _) | :remind(_) | :close_out => true
    :local(:system(name), _) => @participants.has(name)
  }
}

// Has one node act on an event. Its claims give the rules in the order of NOTES.md, and then the
// bookkeeping.
pub fn Transaction.step(edit self, event: Event) -> Effects {
  require @allows(event)

  claim never panics

  // Rule 1: an outcome never changes, and a system that has finished never takes the change up
  // again.
  claim old @outcome is none or @outcome == old @outcome
  claim every name, was in old @participants {
    if was.stage == :forgotten { @participants.get(name) == was }
  }

  // Rule 3, a step at a time, so that anything may happen in between: a system that's in doubt
  // asks, the coordinator answers if it's running and has decided, and any answer gives the system
  // the true outcome.
  claim if event is :local(:system(name), :time_out | :recover) and (old self).is_in_doubt(name) {
    result.messages.has(:reply(name, :inquiry))
  }

  claim if event is :deliver(:reply(name, :inquiry)) {
    (if old @coordinator.stage == :forgotten { result.messages.has(:request(name, :no_record)) })
      and (if old @coordinator.stage is :completing(outcome) {
        result.messages.has(:request(name, :decision(outcome)))
      })
  }

  claim if event is :deliver(:request(name, :no_record | :decision(_)))
      and (old self).is_in_doubt(name) {
    @outcome is not none and @participants[name].applied == @outcome and result.outcome == @outcome
  }

  // Rule 4: the coordinator stops waiting for a system as soon as it has its acknowledgment, and
  // only recovery from a crash makes it wait for the same one again.
  claim if event is :deliver(:reply(name, :acknowledgment)) and @coordinator.stage != :voting {
    not @coordinator.awaited.has(name)
  }

  claim if old @coordinator.stage is :completing(_) | :forgotten {
    every name in @coordinator.awaited { (old @coordinator.awaited).has(name) }
  }

  // Rule 4: a record names the same systems from when it's forced until it goes.
  claim @coordinator.log.initiation is none
    or @coordinator.log.initiation == old @coordinator.log.initiation
  claim @coordinator.log.commit is none
    or @coordinator.log.commit == old @coordinator.log.commit
    or result.writes.has(:forced(:decision(:commit)))

  // Rule 5: a reader lists no write.
  claim if event.node() is :system(name) and @participants[name].role == :read_only {
    result.writes.is_empty()
  }

  // Rule 8: a crash leaves a node with nothing but its disk.
  claim if event == :local(:coordinator, :crash) {
    @coordinator.stage == :crashed
      and @coordinator.members.is_empty()
      and @coordinator.awaited.is_empty()
  }

  claim if event is :local(:system(name), :crash) {
    knows_only_its_disk(@participants[name], @disks)
  }

  // Rule 8: no write is listed twice, except that closing out forces the end record that's in the
  // buffer.
  claim every write in result.writes {
    result.writes.count_of(write) == 1
      and (event == :close_out or (old @disks).lacks(event.node(), write))
  }

  claim if event == :close_out {
    result.writes == if (old self).buffers(:coordinator, :end) { [:forced(:end)] } else { [] }
  }

  // Rule 9: a change needs its place until it's cleared, and never again.
  claim @needs_place() == ((old self).needs_place() and not @coordinator.is_cleared())

  // Rule 12: closing out ends a change, and then the coordinator only ever says "no record" of it.
  claim if event == :close_out and (old @coordinator).can_close_out() { @has_ended() }
  claim if (old self).has_ended() { @has_ended() }
  claim if (old self).has_ended() and event.node() == :coordinator {
    result.writes.is_empty()
      and every message in result.messages { message is :request(_, :no_record) }
  }

  // The rest is bookkeeping, which ties the fields that the rules read to what really happened.

  // An event leaves the other nodes alone.
  claim event.node() == :coordinator or identical(@coordinator, old @coordinator)
  claim every name, was in old @participants {
    event.node() == :system(name) or @participants.get(name) == was
  }

  // The systems stay as they began.
  claim every name, was in old @participants {
    @participants.get(name) is some(system)
      and system.role == was.role
      and system.refuses == was.refuses
  }

  // The coordinator is running, except between a crash and its recovery. It only counts as having
  // resumed once it has crashed.
  claim (@coordinator.stage == :crashed)
    == (event == :local(:coordinator, :crash)
      or (old @coordinator.stage == :crashed and event != :local(:coordinator, :recover)))
  claim if @coordinator.has_resumed {
    old @coordinator.has_resumed or old @coordinator.stage == :crashed
  }

  // `sent` is exactly what the nodes have sent.
  claim every message: Message {
    @sent.has(message) == ((old @sent).has(message) or result.messages.has(message))
  }

  // An acknowledgment counts once it's delivered, and not if the coordinator has yet to recover.
  claim every name: Name {
    @acknowledged.has(name)
      == ((old @acknowledged).has(name)
        or (event == :deliver(:reply(name, :acknowledgment))
          and old @coordinator.stage != :crashed))
  }

  // The disks change by just the writes that the step lists.
  claim identical(@disks, (old @disks).after(event, result.writes))

  match event {
    :deliver(:reply(name, reply)) => @deliver_reply(name, reply)
    :deliver(:request(name, request)) => @deliver_request(name, request)
    :local(:coordinator, incident) => @at_coordinator(incident)
    :local(:system(name), incident) => @at_participant(name, incident)
    :remind(position) => @remind(position)
    :close_out => @close_out()
  }
}

fn Transaction.deliver_reply(edit self, name: Name, reply: Reply) -> Effects {
  proved require @sent.has(:reply(name, reply))

  @acknowledged = proof_only(
    if reply == :acknowledgment and @coordinator.stage != :crashed {
      @acknowledged.with_key(name)
    } else {
      @acknowledged
    }
  )

  effects = @coordinator.receive(name, reply)

  // The coordinator speaks only to writers, says only what's true, and decides only once.
  prove every message in effects.messages { @participants.has(message.system()) }
  prove every message in effects.messages {
    message is :request(to, _) and @participants[to].role != :read_only
  }

  prove every message in effects.messages {
    if message is :request(_, :decision(outcome)) { outcome == (effects.outcome else @outcome) }
  }

  prove every message in effects.messages {
    if message is :request(to, :no_record) {
      to == name and effects.outcome is none and @coordinator.stage == :forgotten
    }
  }

  prove effects.outcome is none or @outcome is none
  prove if effects.outcome == :commit {
    every voter, _ in @participants { @sent.has(:reply(voter, :yes)) }
  }

  @disks = proof_only(@disks.after(:deliver(:reply(name, reply)), effects.writes))
  @outcome = effects.outcome else @outcome
  @sent.extend(effects.messages)
  effects
}

fn Transaction.deliver_request(edit self, name: Name, request: Request) -> Effects {
  proved require @sent.has(:request(name, request))

  effects = @participants[name].receive(request)
  @disks = proof_only(@disks.after(:deliver(:request(name, request)), effects.writes))
  @sent.extend(effects.messages)
  effects
}

fn Transaction.at_coordinator(edit self, incident: Incident) -> Effects {
  var effects = Effects {}
  match incident {
    :time_out => effects = @coordinator.time_out()
    :recover => effects = @coordinator.recover()
    :flush => @coordinator.flush()
    :crash => {
      @coordinator.crash()
      if @outcome is none { @outcome = :abort }  // The votes are lost, so it can never commit.
    }
  }

  @disks = proof_only(@disks.after(:local(:coordinator, incident), effects.writes))
  @outcome = effects.outcome else @outcome
  @sent.extend(effects.messages)
  effects
}

fn Transaction.remind(edit self, position: Size) -> Effects {
  effects = @coordinator.remind(position)
  @sent.extend(effects.messages)
  effects
}

fn Transaction.close_out(edit self) -> Effects {
  effects = @coordinator.close_out()
  @disks = proof_only(@disks.after(:close_out, effects.writes))
  effects
}

fn Transaction.at_participant(edit self, name: Name, incident: Incident) -> Effects {
  proved require @participants.has(name)

  edit participant = @participants[name]
  var effects = Effects {}
  match incident {
    :time_out => effects = participant.time_out()
    :recover => effects = participant.recover()
    :flush => participant.flush()
    :crash => participant.crash()
  }

  @disks = proof_only(@disks.after(:local(:system(name), incident), effects.writes))
  @sent.extend(effects.messages)
  effects
}

fn Transaction.is_in_doubt(self, name: Name) -> Bool {
  @participants.get(name) is some(system) and system.stage == :in_doubt
}

pub fn Transaction.nodes(self) -> List<Node> {
  [Node.coordinator] + @participants.map((name, _) => Node.system(name))
}

pub fn Transaction.has_record(self, node: Node) -> Bool {
  match node {
    :coordinator => not @coordinator.log.is_empty()
    :system(name) => @participants[name].has_record()
  }
}
