// One transaction across all of its nodes, on the worst network that doesn't forge: a message that
// was sent may arrive at any later time, any number of times, or never.
import ./coordinator { Coordinator }
import ./participant { Participant }
import ./protocol { Effects, Message, Name, Outcome, Role }

pub type Node = coordinator | system(Name)

// Everything that can happen to a transaction.
pub type Event = deliver(Message) | local(Node, Incident)
pub type Incident = time_out | flush | crash | recover

pub type Transaction {
  pub readonly coordinator: Coordinator,
  pub readonly participants: Map<Name, Participant>,
  pub readonly sent: Set<Message>,
  // The true outcome, as an observer knows it. No node can read this.
  pub readonly outcome: Outcome? = none,
}

// Every member starts with its work done in memory. Those in `refusers` will vote no.
pub fn Transaction.begin(members: Map<Name, Role>, refusers: Set<Name>) -> (Transaction, Effects) {
  (coordinator, effects) = Coordinator.begin(members)
  var participants = Map<Name, Participant>()
  for name, role in members {
    participants[name] = Participant(name, role, refusers.has(name))
  }

  (Transaction { coordinator, participants, sent: Set.of(effects.messages) }, effects)
}

pub fn Transaction.allows(self, event: Event) -> Bool {
  match event {
    :deliver(message) => @sent.has(message)
    :local(:coordinator, _) => true
    :local(:system(name), _) => @participants.has(name)
  }
}

pub fn Transaction.step(edit self, event: Event) -> Effects {
  require @allows(event)

  was_voting = @coordinator.stage == :voting
  effects = match event {
    :deliver(:reply(name, reply)) => @coordinator.receive(name, reply)
    :deliver(:request(name, request)) => @participants[name].receive(request)
    :local(:coordinator, incident) => befall_coordinator(edit @coordinator, incident)
    :local(:system(name), incident) => befall_participant(edit @participants[name], incident)
  }

  // A vote that ends with no decision was ended by a crash, and can never commit.
  if was_voting and @coordinator.stage != :voting { @outcome = effects.outcome else :abort }
  @sent.extend(effects.messages)
  effects
}

fn befall_coordinator(edit coordinator: Coordinator, incident: Incident) -> Effects {
  match incident {
    :time_out => return coordinator.time_out()
    :recover => return coordinator.recover()
    :flush => coordinator.flush()
    :crash => coordinator.crash()
  }

  Effects {}
}

fn befall_participant(edit participant: Participant, incident: Incident) -> Effects {
  match incident {
    :time_out => return participant.time_out()
    :recover => if participant.stage == :in_doubt { return participant.time_out() }
    :flush => participant.flush()
    :crash => participant.crash()
  }

  Effects {}
}

pub fn Transaction.nodes(self) -> List<Node> {
  [Node.coordinator] + @participants.map((name, _) => Node.system(name))
}

pub fn Transaction.has_record(self, node: Node) -> Bool {
  match node {
    :coordinator => not @coordinator.log.is_empty()
    :system(name) => @participants[name].has_record()
  }
}
