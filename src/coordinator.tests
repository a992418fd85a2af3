const roles: Map<Name, Role> =
  Map.of_pairs([("a", :presumes_abort), ("c", :presumes_commit), ("r", :read_only)])

fn begun(names: Str) -> (Coordinator, Effects) {
  Coordinator.begin(roles.filter((name, _) => names.contains(name)))
}

// Returns the coordinator, and what it did on the last vote.
fn committed(names: Str) -> (Coordinator, Effects) {
  var coordinator = begun(names).0, effects = Effects {}
  for name in names.words() {
    expect effects == Effects {}
    effects = coordinator.receive(name, :yes)
  }

  (coordinator, effects)
}

const ends = Effects { writes: [:lazy(:end)] }

test "an initiation record is forced only if someone presumes commit" {
  expect begun(each("c", "a c r")).1.writes == [:forced(:initiation)]
  expect begun("a r").1 == Effects { messages: [:request("a", :prepare), :request("r", :prepare)] }
}

test "a commit is forced, told to the writers, and kept for those who presume abort" {
  var (coordinator, effects) = committed("a c r")
  expect effects.writes == [:forced(:decision(:commit))]
  expect effects.messages == [:request("a", :decision(:commit)), :request("c", :decision(:commit))]
  coordinator.flush()
  expect coordinator.time_out().messages == [:request("a", :decision(:commit))]
  expect coordinator.receive("a", :acknowledgment) == ends
  expect not coordinator.log.is_empty()
  coordinator.flush()
  expect coordinator.log.is_empty()
  expect coordinator.receive("c", :inquiry).messages == [:request("c", :no_record)]
}

test "an abort forces nothing, and is kept for those who presume commit" {
  var coordinator = begun("a c r").0
  effects = if each(true, false) { coordinator.time_out() } else { coordinator.receive("r", :no) }
  expect effects.outcome == :abort and effects.writes == []
  expect effects.messages == [:request("a", :decision(:abort)), :request("c", :decision(:abort))]
  expect coordinator.receive("c", :inquiry).messages == [:request("c", :decision(:abort))]
  expect coordinator.receive("c", :acknowledgment) == ends
}

test "an outcome that everyone presumes is forgotten at once" {
  expect committed("c r").1.writes == [:forced(:decision(:commit)), :lazy(:end)]
  var coordinator = begun("a r").0
  expect coordinator.time_out().writes == []
  expect coordinator.stage == :forgotten
}

test "readers alone need no record and no second phase" {
  expect committed("r").1 == Effects { outcome: :commit }
}

test "only a system's first vote counts, and an inquiry during the vote gets no answer" {
  var coordinator = begun("a c").0
  _ = coordinator.receive("a", :yes)
  expect coordinator.receive("a", each(Reply.all)) == Effects {}
}

test "recovery aborts an initiation record that has no commit record" {
  var coordinator = begun("a c r").0
  coordinator.crash()
  expect coordinator.receive("c", :inquiry) == Effects {}
  expect coordinator.remind(0) == Effects {} and coordinator.recover() == Effects {}
  expect coordinator.remind(0) == Effects { messages: [:request("c", :decision(:abort))] }
  expect coordinator.remind(1) == Effects {}
}

test "a crash that loses the end record repeats the second phase" {
  var coordinator = committed("a c r").0
  _ = coordinator.receive("a", :acknowledgment)
  coordinator.crash()
  coordinator.flush()
  expect coordinator.recover() == Effects {}
  expect coordinator.remind(0) == Effects { messages: [:request("a", :decision(:commit))] }
  expect coordinator.remind(1) == Effects {}
  expect coordinator.receive("a", :acknowledgment) == ends
}

test "recovery ends a commit record that names nobody" {
  var coordinator = committed("c").0
  coordinator.crash()
  expect coordinator.recover() == ends
}

test "closing out forces the buffered end record, once, and a crash brings nothing back" {
  var coordinator = committed("a c r").0
  _ = coordinator.receive("a", :acknowledgment)
  expect coordinator.close_out() == Effects { writes: [:forced(:end)] }
  expect coordinator.is_cleared() and coordinator.close_out() == Effects {}
  coordinator.crash()
  expect coordinator.recover() == Effects {} and coordinator.is_cleared()
}

test "a change that awaits a vote, an acknowledgment or recovery can't be closed out" {
  var aborted = begun("c").0, crashed = committed("c").0
  _ = aborted.time_out()
  crashed.crash()
  before = each(begun("a").0, begun("c").0, committed("a c").0, aborted, crashed)
  var coordinator = copy before
  expect coordinator.close_out() == Effects {} and coordinator == before
}
