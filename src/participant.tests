fn prepared(role: Role) -> Participant {
  var system = Participant("a", role)
  expect system.receive(:prepare) == Effects { writes: [:forced(:prepared)], messages: said(:yes) }
  system
}

fn said(reply: Reply) -> List<Message> { [:reply("a", reply)] }

const presumed: [(Role, Outcome)] = [(:presumes_abort, :abort), (:presumes_commit, :commit)]
const unexpected: [(Role, Outcome)] = [(:presumes_abort, :commit), (:presumes_commit, :abort)]

test "an outcome against the presumption is forced once, and acknowledged each time" {
  (role, outcome) = each(unexpected)
  var system = prepared(role)
  expect system.receive(:decision(outcome))
    == Effects { outcome, writes: [:forced(:decision(outcome))], messages: said(:acknowledgment) }

  system.crash()
  expect system.receive(:decision(outcome)) == Effects { messages: said(:acknowledgment) }
  expect system.applied == outcome and not system.has_record()
}

test "a presumed outcome is written lazily, and the prepared record stays until the flush" {
  (role, outcome) = each(presumed)
  var system = prepared(role)
  expect system.receive(:decision(outcome))
    == Effects { outcome, writes: [:lazy(:decision(outcome))] }
  expect system.has_record()
  system.flush()
  expect system.applied == outcome and not system.has_record()
}

test "a system that loses a lazy write asks again, and presumes" {
  (role, outcome) = each(presumed)
  var system = prepared(role)
  _ = system.receive(:decision(outcome))
  system.crash()
  expect system.applied is none
  expect system.time_out() == Effects { messages: said(:inquiry) }
  expect system.receive(:no_record) == Effects { outcome, writes: [:lazy(:decision(outcome))] }
}

test "the answer to a stale inquiry changes nothing" {
  (role, outcome) = each(unexpected)
  var system = prepared(role)
  _ = system.receive(:decision(outcome))
  expect system.receive(:no_record) == Effects {}
  expect system.applied == outcome
}

test "a prepare that arrives after the abort is refused" {
  var system = Participant("a", :presumes_commit)
  expect system.receive(:decision(:abort))
    == Effects { outcome: :abort, messages: said(:acknowledgment) }
  expect system.receive(:prepare) == Effects { messages: said(:no) }
}

test "a system votes no once a crash or a timeout has ended its work" {
  var system = Participant("a", each(Role.all))
  if each(true, false) { system.crash() } else { _ = system.time_out() }
  expect system.receive(:prepare) == Effects { messages: said(:no) }
}

test "a repeated prepare gets the same vote, and no second record" {
  var system = prepared(each(Role.presumes_abort, Role.presumes_commit))
  expect system.receive(:prepare) == Effects { messages: said(:yes) }
}

test "a refusal writes nothing" {
  var system = Participant("a", :presumes_commit, refuses: true)
  expect system.receive(:prepare) == Effects { outcome: :abort, messages: said(:no) }
}

test "a reader votes and is done" {
  var system = Participant("a", :read_only)
  expect system.receive(:prepare) == Effects { messages: said(:yes) }
  expect system.stage == :forgotten and system.time_out() == Effects {}
}
