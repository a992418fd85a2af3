// Checks the rules in NOTES.md on a whole run, from what an outsider sees of its steps. What it
// expects comes from the models in models/, which share no code with the simulator.
import ./agenda { Ticks }
import ./models/logs { ModelLogs }
import ./models/places { ModelPlaces }
import ./models/timetable { Timetable }
import ./protocol { Message, Outcome, Role }
import ./retention
import ./scenario { Scenario }
import ./simulator { Conditions, Simulator, Step }

// What's known of a run from its steps so far.
type Auditor {
  scenario: Scenario,
  conditions: Conditions,
  timetable: Timetable = Timetable {},
  places: ModelPlaces = ModelPlaces {},
  logs: ModelLogs = ModelLogs(),
  outcomes: Map<Text, Outcome> = Map(),  // The first that any node reached for each change.
  received: Set<(Text, Message)> = Set(),
  closed: Set<Text> = Set(),
}

pub fn audit(scenario: Scenario, conditions: Conditions) {
  var simulator = Simulator(scenario, conditions), auditor = Auditor { scenario, conditions }
  for crash in conditions.crashes {
    if crash.after_step == 0 { auditor.timetable.crash(crash, time: 0) }
  }

  while simulator.advance() is some(step) { auditor.check_step(step, simulator) }
  auditor.check_end(simulator)
}

fn Auditor.check_step(edit self, step: Step, simulator: Simulator) {
  // These judge the step by what came before it.
  @expect_the_planned_crashes(step)
  @expect_recovery_first(step)
  @expect_closed_changes_to_stay_gone(step)
  @expect_closing_just_when_due(step)
  @timetable.check(step, @scenario, @conditions.gap, @expect_room_for(step))

  @follow(step)

  @expect_one_outcome(step)
  @expect_commits_to_be_unanimous(step)
  @expect_acknowledgments_before_the_end(step)
  @expect_readers_to_be_left_alone(step)
  @expect_the_records_that_were_written(step, simulator)
  @expect_the_places_that_are_needed(simulator)
}

fn Auditor.follow(edit self, step: Step) {
  @places.follow(step, @scenario)
  @logs.follow(step)
  if step.action is :receive(message) { @received.add((step.change, message)) }
  if step.action == :close_out { @closed.add(step.change) }
  if step.effects.outcome is some(outcome) and not @outcomes.has(step.change) {
    @outcomes[step.change] = outcome
  }
}

fn Auditor.check_end(self, simulator: Simulator) {
  @expect_nothing_left_to_do(simulator)
  @expect_to_wait_only_for_the_killed(simulator)
  @expect_a_reason_not_to_begin(simulator)
  if @timetable.killed.is_empty() { @expect_everything_to_end(simulator) }
}

fn Auditor.expect_the_planned_crashes(self, step: Step) {
  expect step.crashes == @timetable.crashes_after(step.number, @conditions.crashes)
}

// A node does nothing until it has recovered each record that a crash left it, once.
fn Auditor.expect_recovery_first(self, step: Step) {
  unread = @logs.unread(step.node)
  match step.action {
    :recover => expect unread.has(step.change)
    :miss(_) => {}
    else => expect unread == []
  }
}

// Rule 12: the coordinator never takes up a change that it closed out, though it still answers
// inquiries.
fn Auditor.expect_closed_changes_to_stay_gone(self, step: Step) {
  if step.node != :coordinator or not @closed.has(step.change) { return }
  expect step.action is :send(_) | :receive(_) | :miss(_) and step.effects.writes == []
  expect step.effects.messages.all(message => message is :request(_, :no_record))
}

// Rule 13: the first to have begun is the one that's closed out, and no chance to make room is
// missed.
fn Auditor.expect_closing_just_when_due(self, step: Step) {
  if step.action == :close_out {
    expect step.change == @scenario.changes.keys().first_where(change => @places.ending.has(change))
  } else if @closing_from() is some(time) and not @timetable.killed.has(:coordinator) {
    turn = @timetable.next_turn(@conditions.gap, time)
    expect step.time < turn or (step.time == turn and step.action == :recover)
  }
}

// Rules 9 and 13: a change begins only if there's room, and is closed out only for one that has
// none. Returns the first tick at which the log allowed the step.
fn Auditor.expect_room_for(self, step: Step) -> Ticks {
  allowed_from: Ticks? = match step.action {
    :begin => @places.room_from(@scenario.changes[step.change], @conditions.log_limit)
    :close_out => @closing_from()
    else => 0
  }

  expect allowed_from is not none
  allowed_from else 0
}

fn Auditor.closing_from(self) -> Ticks? {
  @places.closing_from(@scenario.changes.values().get(@timetable.begun_count), @conditions)
}

// Rule 1: every node reaches the same outcome, each time that it reaches one.
fn Auditor.expect_one_outcome(self, step: Step) {
  if step.effects.outcome is some(outcome) { expect @outcomes[step.change] == outcome }
}

// Rule 2: nobody commits until every system's yes has arrived.
fn Auditor.expect_commits_to_be_unanimous(self, step: Step) {
  if step.effects.outcome != :commit { return }
  for name, _ in @scenario.changes[step.change].members {
    expect @received.has((step.change, :reply(name, :yes)))
  }
}

// Rule 4: the end record waits for everyone who would presume wrongly.
fn Auditor.expect_acknowledgments_before_the_end(self, step: Step) {
  if not step.effects.writes.any(write => write is :lazy(:end) | :forced(:end)) { return }
  is_committed = @outcomes.get(step.change) == :commit
  misled: Role = if is_committed { :presumes_abort } else { :presumes_commit }
  for name, role in @scenario.changes[step.change].members {
    expect role != misled or @received.has((step.change, :reply(name, :acknowledgment)))
  }
}

// Rule 5: a reader is sent nothing but a prepare.
fn Auditor.expect_readers_to_be_left_alone(self, step: Step) {
  if step.action is :send(:request(to, request)) {
    expect @scenario.changes[step.change].members[to] != :read_only or request == :prepare
  }
}

// Rules 7 and 8: the records that are listed are those that the writes and crashes have left.
fn Auditor.expect_the_records_that_were_written(self, step: Step, simulator: Simulator) {
  transaction = simulator.transactions[step.change]
  listed = retention.kept_records(transaction)
  for node in transaction.nodes() {
    expect listed.filter(kept => kept.node == node).map(kept => kept.record.name())
      == @logs.kept(step.change, node)
  }
}

// Rule 9: places are held and freed as the model's are, and every record on disk has one.
fn Auditor.expect_the_places_that_are_needed(self, simulator: Simulator) {
  actual = simulator.admission.places
  expect actual.holders == Set.of(@places.held.keys())
  expect actual.freed == @places.freed and actual.most_held == @places.most_held
  for change, transaction in simulator.transactions {
    expect actual.holders.has(change) or not transaction.has_record(:coordinator)
  }
}

// A run ends only once every send, arrival and flush has happened, and every node that wasn't
// killed is up and has read its log.
fn Auditor.expect_nothing_left_to_do(self, simulator: Simulator) {
  expect @timetable.due == []
  for node in @scenario.nodes() {
    is_killed = @timetable.killed.has(node)
    expect simulator.is_up(node) == not is_killed
    expect is_killed or @logs.unread(node) == []
  }
}

// Rule 6, as far as it can hold: a live node that hasn't finished is waiting for a killed one.
fn Auditor.expect_to_wait_only_for_the_killed(self, simulator: Simulator) {
  killed = @timetable.killed
  for _, transaction in simulator.transactions {
    if not killed.has(:coordinator) {
      awaited = transaction.coordinator.awaited
      expect transaction.outcome is not none and awaited.all(name => killed.has(:system(name)))
      expect transaction.has_record(:coordinator) == not awaited.is_empty()
    }

    for name, system in transaction.participants {
      if killed.has(:system(name)) { continue }
      expect system.stage == :forgotten or (system.stage == :in_doubt and killed.has(:coordinator))
    }
  }
}

// Rule 10: only a dead coordinator or a log that's full for good stops a change from beginning.
fn Auditor.expect_a_reason_not_to_begin(self, simulator: Simulator) {
  next = @scenario.changes.values().get(simulator.transactions.size) else return
  expect @timetable.killed.has(:coordinator)
    or @places.room_from(next, @conditions.log_limit) is none
}

// Rules 6 and 10: with no node killed, every change begins and ends, and leaves no record or place.
fn Auditor.expect_everything_to_end(self, simulator: Simulator) {
  expect simulator.transactions.size == @scenario.changes.size
  expect simulator.admission.places.holders.is_empty()
  for _, transaction in simulator.transactions {
    expect transaction.outcome is not none and retention.kept_records(transaction) == []
    for _, system in transaction.participants {
      expect system.role == :read_only or system.applied == transaction.outcome
    }
  }
}
