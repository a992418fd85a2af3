import random

fn begun(roles: [Role], refusers: [Name] = []) -> Transaction {
  var members = Map<Name, Role>()
  for index, role in roles { members["s{index}"] = role }
  Transaction.begin(members, Set.of(refusers)).0
}

fn Transaction.events(self) -> List<Event> {
  @sent.map(message => Event.deliver(message))
    + @nodes().flat_map(node => Incident.all.map(incident => Event.local(node, incident)))
    + List.filled_by(@participants.size, position => Event.remind(position))
    + [Event.close_out]
}

// Takes a step, and delivers all that follows from it.
fn Transaction.play(edit self, event: Event) {
  for message in @step(event).messages { @play(:deliver(message)) }
}

// Every message so far is lost, and then the faults stop.
fn expect_to_settle(take transaction: Transaction) {
  earlier = transaction.outcome
  for incident in [Incident.recover, :time_out, :flush] {
    for node in transaction.nodes() { transaction.play(:local(node, incident)) }
  }

  expect transaction.outcome == (earlier else :abort)
  expect transaction.coordinator.stage == :forgotten and not transaction.has_record(:coordinator)
  for _, system in transaction.participants {
    expect system.stage == :forgotten
    expect system.applied == if system.role == :read_only { none } else { transaction.outcome }
  }
}

// Tells states apart, whatever order their sets were filled in.
fn Transaction.fingerprint(self) -> Text {
  log = @coordinator.log
  systems = @participants.map((_, system) => (system.stage, system.applied?.name else ""))
  "{@outcome?.name else ""} {@coordinator.stage} {@coordinator.awaited.keys().sorted()} {systems}"
    + " {log.initiation is none} {log.commit is none} {@sent.map(message => "{message}").sorted()}"
}

test "every state that two systems can reach settles once the faults stop" {
  set_time_limit(120s)
  var pending: List<Transaction> = [begun([each(Role.all), each(Role.all)])]
  var seen = Set<Text>(), outcomes = Set<Outcome>()
  while pending.pop() is some(state) {
    expect_to_settle(state)
    if state.outcome is some(outcome) { outcomes.add(outcome) }
    for event in state.events() {
      var next = copy state
      _ = next.step(event)
      if seen.add(next.fingerprint()) { pending.push(next) }
    }
  }

  expect outcomes.size == 2
}

type Roles = List<Role> where 1 <= it.size <= 6

test "larger transactions settle after any events" (roles: Roles, refuses: Bool, seed: u64) {
  var transaction = begun(roles, if refuses { ["s0"] } else { [] }), rng = random.new(seed)
  for _ in 0..60 {
    // Deliveries are favored, or hardly any run would commit.
    events = transaction.events()
    choices = if rng.chance(0.8) { transaction.sent.size } else { events.size }
    _ = transaction.step(events[rng.below(choices)])
    expect_to_settle(transaction)
  }
}

test "with no faults, a transaction commits unless someone refuses" (roles: Roles, refuses: Bool) {
  var transaction = begun(roles, if refuses { ["s0"] } else { [] })
  for prepare in transaction.sent.keys() { transaction.play(:deliver(prepare)) }
  expect transaction.outcome == if refuses { :abort } else { :commit }
  expect transaction.coordinator.stage == :forgotten
}
