// The vocabulary that the coordinator and the participants share.

// The name of a participating system.
pub type Name = Text

pub table Outcome | past_tense: Str {
  commit          | "committed"
  abort           | "aborted"
}

// The form of two-phase commit that a system follows, and what it takes "no record" to mean.
pub table Role    | keyword: Str      | presumption: Outcome? {
  presumes_abort  | "presumes-abort"  | :abort
  presumes_commit | "presumes-commit" | :commit
  read_only       | "read-only"       | none
}

// Whether forgetting this outcome would mislead the system. Every choice of what to force, whom to
// wait for and when to forget comes from this.
pub table must_acknowledge(role: Role, outcome: Outcome) -> Bool {
  :presumes_abort  | :commit => true
  :presumes_commit | :abort  => true
  _                | _       => false
}

claim every role: Role {
  every outcome: Outcome {
    must_acknowledge(role, outcome) == (role.presumption is some(presumed) and presumed != outcome)
  }
}

// What the coordinator says. It answers an inquiry about a forgotten transaction with `no_record`
// and not with an outcome, so that even its answer to a stale inquiry is never false.
pub type Request = prepare | decision(Outcome) | no_record

// What a participant says.
pub type Reply = yes | no | acknowledgment | inquiry

pub type Message = request(to: Name, Request) | reply(from: Name, Reply)

// The end of a message that isn't the coordinator.
pub fn Message.system(self) -> Name {
  match self {
    :request(name, _) | :reply(name, _) => name
  }
}

pub type Record = initiation | prepared | decision(Outcome) | end

pub fn Record.name(self) -> Text {
  match self {
    :initiation => "initiation"
    :prepared => "prepared"
    :decision(outcome) => outcome.name
    :end => "end"
  }
}

// A forced write is on disk before the node does anything else. A lazy one waits in a buffer until
// the next flush, and a crash loses it.
pub type Write = forced(Record) | lazy(Record)

// What a node did in one step. The messages leave only after the writes.
pub data Effects {
  outcome: Outcome? = none,  // What the node decided or learned.
  writes: List<Write> = [],
  messages: List<Message> = [],
}
