// The rules that a participating system follows for one transaction.
import ./protocol { Effects, Message, Name, Outcome, Reply, Request, Role, must_acknowledge }

pub type Stage =
  | working    // The work is only in memory, and the system hasn't voted.
  | in_doubt   // A prepared record is on disk, and the outcome is unknown.
  | unflushed  // A prepared record is on disk, and the outcome's record is still in the buffer.
  | forgotten  // Nothing is left in memory or in the log.

pub type Participant {
  pub readonly name: Name,
  pub readonly role: Role,
  pub readonly stage: Stage = :working,
  // What the system's own data shows. No rule reads this, since it outlives the records.
  pub readonly applied: Outcome? = none,
  pub readonly refuses: Bool,
}

pub fn Participant.new(name: Name, role: Role, refuses: Bool = false) -> Participant {
  Participant { name, role, refuses }
}

pub fn Participant.has_record(self) -> Bool { @stage is :in_doubt | :unflushed }

pub fn Participant.receive(edit self, request: Request) -> Effects {
  match request {
    :prepare => @vote()
    :decision(outcome) => @learn(outcome)
    :no_record => @presume()
  }
}

// A system that hasn't voted may give up alone. One that's in doubt can only ask.
pub fn Participant.time_out(edit self) -> Effects {
  match @stage {
    :working => @give_up()
    :in_doubt => Effects { messages: @say(:inquiry) }
    :unflushed | :forgotten => Effects {}
  }
}

pub fn Participant.flush(edit self) {
  if @stage == :unflushed { @stage = :forgotten }
}

// Leaves only what was on disk.
pub fn Participant.crash(edit self) {
  match @stage {
    :working => _ = @give_up()
    :unflushed => (@stage, @applied) = (:in_doubt, none)
    :in_doubt | :forgotten => {}
  }
}

// A crash leaves a system in doubt or else with nothing, so there's no more to rebuild. If it's in
// doubt, it may have missed the decision, and asks at once, just as it would when it timed out.
pub fn Participant.recover(edit self) -> Effects { @time_out() }

fn Participant.vote(edit self) -> Effects {
  match @stage {
    :working if @refuses => Effects { ..@give_up(), messages: @say(:no) }
    :working if @role == :read_only => {
      @stage = :forgotten
      Effects { messages: @say(:yes) }
    }
    :working => {
      @stage = :in_doubt
      Effects { writes: [:forced(:prepared)], messages: @say(:yes) }
    }
    :in_doubt => Effects { messages: @say(:yes) }
    :unflushed => Effects {}
    // The work is gone. If a late prepare could revive it, a system that had acknowledged an abort
    // could go on to presume a commit.
    :forgotten => Effects { messages: @say(:no) }
  }
}

fn Participant.learn(edit self, outcome: Outcome) -> Effects {
  effects = match @stage {
    :working => @give_up()  // Nothing commits without this system's vote.
    :in_doubt => @apply(outcome)
    :unflushed | :forgotten => Effects {}
  }

  // A repeated decision is acknowledged again, since the first acknowledgment may have been lost.
  if not must_acknowledge(@role, outcome) { return effects }
  Effects { ..effects, messages: @say(:acknowledgment) }
}

fn Participant.presume(edit self) -> Effects {
  if @stage == :in_doubt and @role.presumption is some(outcome) { return @apply(outcome) }
  Effects {}
}

// An acknowledgment is a promise never to ask again, so its outcome has to be forced. An outcome
// that the system would presume anyway is safe to lose.
fn Participant.apply(edit self, outcome: Outcome) -> Effects {
  @applied = outcome
  if must_acknowledge(@role, outcome) {
    @stage = :forgotten
    Effects { outcome, writes: [:forced(:decision(outcome))] }
  } else {
    @stage = :unflushed
    Effects { outcome, writes: [:lazy(:decision(outcome))] }
  }
}

fn Participant.give_up(edit self) -> Effects {
  @stage = :forgotten
  if @role == :read_only { return Effects {} }
  @applied = :abort
  Effects { outcome: :abort }
}

fn Participant.say(self, reply: Reply) -> List<Message> { [:reply(@name, reply)] }
