// The rules that the coordinator follows for one transaction. This is the "presumed any" protocol:
// the coordinator presumes nothing itself, and forgets a transaction once each system that might
// still ask would presume the true outcome.
import ./protocol { Effects, Message, Name, Outcome, Reply, Request, Role, Write, must_acknowledge }

// What the coordinator holds in memory.
pub type Stage =
  | voting               // It awaits votes.
  | completing(Outcome)  // It awaits acknowledgments.
  | crashed              // It has yet to read its log, and answers nothing.
  | forgotten

// The log and the memory share these, so that reading a record back doesn't copy its names.
pub type Names = Frozen<Set<Name>>

// The records on disk. Each names the systems that have to acknowledge, which is all that recovery
// needs. An initiation record with no commit record stands for an abort.
pub data Log { initiation: Names? = none, commit: Names? = none }

pub fn Log.is_empty(self) -> Bool { @initiation is none and @commit is none }

// What the records stand for once the vote is over, and who has to acknowledge it.
fn Log.decision(self) -> (Outcome, Names)? {
  if @commit is some(named) { (:commit, named) } else { (:abort, try @initiation) }
}

pub type Coordinator {
  pub readonly log: Log = Log {},
  // A crash loses the rest.
  pub readonly stage: Stage,
  pub readonly members: Map<Name, Role> = Map(),
  pub readonly awaited: Names = Frozen.of(Set()),
  // Whether it took the second phase up from its log, and so may await a system a second time.
  pub readonly has_resumed: Bool = false,
}

pub fn Coordinator.begin(members: Map<Name, Role>) -> (Coordinator, Effects) {
  everyone = members.keys()
  var coordinator = Coordinator { stage: :voting, members, awaited: Frozen.of(Set.of(everyone)) }
  var effects = Effects { messages: tell(everyone, :prepare) }

  // A crash during the vote aborts. With no record, a system that presumes commit would commit.
  misled = acknowledgers(members, :abort)
  if not misled.is_empty() {
    coordinator.log.initiation = misled
    effects.writes.push(:forced(:initiation))
  }

  (coordinator, effects)
}

// Whether nothing of the transaction is left, in memory or on disk.
pub fn Coordinator.is_cleared(self) -> Bool { @stage is :forgotten | :crashed and @log.is_empty() }

pub fn Coordinator.receive(edit self, from: Name, reply: Reply) -> Effects {
  match (@stage, reply) {
    (:voting, :yes) if @awaited.has(from) => {
      @stop_awaiting(from)
      if @awaited.is_empty() { @decide(:commit) } else { Effects {} }
    }
    (:voting, :no) if @awaited.has(from) => @decide(:abort)
    (:completing(_), :acknowledgment) => {
      @stop_awaiting(from)
      Effects { writes: @forget_if_done() }
    }
    (:completing(outcome), :inquiry) => Effects { messages: [:request(from, :decision(outcome))] }
    (:forgotten, :inquiry) => Effects { messages: [:request(from, :no_record)] }
    else => Effects {}
  }
}

fn Coordinator.stop_awaiting(edit self, name: Name) {
  _ = @awaited.edit_value(names => names.swap_remove(name))
}

pub fn Coordinator.time_out(edit self) -> Effects {
  match @stage {
    :voting => @decide(:abort)
    :completing(outcome) => Effects { messages: tell(@awaited.keys(), :decision(outcome)) }
    :crashed | :forgotten => Effects {}
  }
}

// The records go together, when the end record reaches the disk. If the commit record went first,
// the initiation record would turn the commit into an abort.
pub fn Coordinator.flush(edit self) {
  if @stage == :forgotten { @log = Log {} }
}

// Whether all that keeps the records is an end record in the buffer.
pub fn Coordinator.can_close_out(self) -> Bool { @stage == :forgotten and not @log.is_empty() }

// Forces the buffered end record, so that the records needn't wait for the flush. It can't be done
// any sooner: a system that's still awaited would hear "no record", and might presume wrongly.
pub fn Coordinator.close_out(edit self) -> Effects {
  if not @can_close_out() { return Effects {} }
  @log = Log {}
  Effects { writes: [:forced(:end)] }
}

pub fn Coordinator.crash(edit self) { self = Coordinator { log: @log, stage: :crashed } }

// Acknowledgments aren't logged, so recovery collects them all again. `remind` asks for each.
pub fn Coordinator.recover(edit self) -> Effects {
  if @stage != :crashed { return Effects {} }
  if @log.decision() is some((outcome, named)) { return @resume(outcome, named) }
  @stage = :forgotten
  Effects {}
}

fn Coordinator.resume(edit self, outcome: Outcome, named: Names) -> Effects {
  (@stage, @awaited, @has_resumed) = (:completing(outcome), named, true)
  Effects { writes: @forget_if_done() }
}

// Repeats the decision to the system at this position in the record, if there is one. They're told
// one at a time, so that a crash during recovery wastes no work on those that it cuts off.
pub fn Coordinator.remind(self, position: Size) -> Effects {
  if @stage is :voting | :crashed { return Effects {} }
  (outcome, named) = @log.decision() else return Effects {}
  if position >= named.size { return Effects {} }
  Effects { messages: [:request(named.key_at(position), :decision(outcome))] }
}

// An abort needs no record of its own: the initiation record covers everyone that it could mislead.
fn Coordinator.decide(edit self, outcome: Outcome) -> Effects {
  told = writers(@members)
  (@stage, @awaited) = (:completing(outcome), acknowledgers(@members, outcome))

  var writes = List<Write>()
  if outcome == :commit and not told.is_empty() {
    @log.commit = @awaited
    writes.push(:forced(:decision(:commit)))
  }

  Effects { outcome, writes: writes + @forget_if_done(), messages: tell(told, :decision(outcome)) }
}

// The end record is lazy, since losing it only repeats the second phase.
fn Coordinator.forget_if_done(edit self) -> List<Write> {
  if not @awaited.is_empty() { return [] }
  self = Coordinator { log: @log, stage: :forgotten }
  if @log.is_empty() { [] } else { [:lazy(:end)] }
}

fn acknowledgers(members: Map<Name, Role>, outcome: Outcome) -> Names {
  claim every name: Name {
    result.has(name) == (members.get(name) is some(role) and must_acknowledge(role, outcome))
  }

  Frozen.of(Set.of(members.filter((_, role) => must_acknowledge(role, outcome)).keys()))
}

fn writers(members: Map<Name, Role>) -> List<Name> {
  members.filter((_, role) => role != :read_only).keys()
}

fn tell(names: [Name], request: Request) -> List<Message> {
  claim every message in result {
    message is :request(name, sent) and sent == request and names.has(name)
  }

  names.map(name => :request(name, request))
}
