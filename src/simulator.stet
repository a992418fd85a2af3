// Runs a scenario one step at a time. It only chooses which event comes next: what a node does
// about an event is up to `Transaction.step`.
import ./admission { Admission }
import ./agenda { Agenda, Ticks }
import ./hazard { Hazard }
import ./network { Faults, Network, Percent }
import ./places { Limit }
import ./protocol { Effects, Message, Record }
import ./scenario { Scenario }
import ./transaction { Event, Node, Transaction }

const flush_delay: Ticks = 5
const coordinator_patience: Ticks = 10

// This is longer, so that a system doesn't ask before the vote is over.
const system_patience: Ticks = 15

pub type Downtime = Ticks where 1 <= it <= 1_000_000

pub type Outage = lasting(Downtime) | for_good

pub const usual_outage: Outage = :lasting(25)

pub data Crash { node: Node, after_step: Size, outage: Outage = usual_outage }

pub data Conditions {
  gap: u32 = 20,  // The changes begin this many ticks apart.
  log_limit: Limit? = none,
  makes_room: Bool = false,  // Whether a change that finds no place has another closed out.
  crashes: List<Crash> = [],
  crash_rate: Percent = 0,  // The chance of a further crash, after each step that isn't spared.
  faults: Faults = Faults {},
  seed: u64 = 1,
}

// What a node did in a step.
pub type Action =
  | begin
  | send(Message)
  | receive(Message)
  | miss(Message)  // It arrived while the node was down.
  | time_out
  | flush
  | close_out
  | recover

// One thing that one node did. Each message is sent in a step of its own, after the step whose
// effects list it. The coordinator's recovery lists none, as its reminders are made when they're
// sent.
pub data Step {
  number: Int,
  time: Ticks,
  node: Node,
  change: Text,
  action: Action,
  effects: Effects,
  arrivals: List<Ticks>,  // For a send, how long each copy of the message takes.
  crashes: List<Crash>,   // Those that came right after it.
}

// Whether a system learned an outcome from the coordinator's having forgotten it.
pub fn Step.is_presumption(self) -> Bool {
  @action is :receive(:request(_, :no_record)) and @effects.outcome is not none
}

// What can be put on the agenda. It's only when a job comes due that its step is known, if it still
// has one.
type Job =
  | begin
  | send(Message)
  | remind(position: Size)
  | arrive(Message)
  | time_out
  | flush
  | recover

// A crash loses a node's timers, flushes and unsent messages, but not what comes from outside.
fn Job.survives_a_crash(self) -> Bool { self is :begin | :arrive(_) }

// The parts of a tick, in order.
type Turn =
  | continuation  // The rest of a log that's being read, or of a record's reminders.
  | recovery      // A node that restarts has to read its log before it acts.
  | beginning
  | ordinary

fn Job.turn(self) -> Turn {
  match self {
    :recover => :recovery
    :begin => :beginning
    :send(_) | :remind(_) | :arrive(_) | :time_out | :flush => :ordinary
  }
}

// A job that a node is due to do about a change, and how often the node had crashed when it was
// set.
data Task { node: Node, change: Text, job: Job, crash_count: Int }

data Machine {
  up_from: Ticks? = 0,  // This is none once it's down for good.
  crash_count: Int = 0,
  open: List<Text> = [],          // The changes that a crash could still affect.
  unread: Deque<Text> = Deque(),  // The changes whose records it has yet to recover.
}

pub type Simulator {
  pub readonly scenario: Scenario,
  pub readonly transactions: Map<Text, Transaction> = Map(),  // The changes that have begun.
  pub readonly admission: Admission,
  pub readonly step_count: Int = 0,
  pub readonly early_crashes: List<Crash> = [],  // Those that came before the first step.
  agenda: Agenda<Task>,
  network: Network,
  hazard: Hazard,
  machines: Map<Node, Machine>,
  crashes: Map<Int, List<Crash>> = Map(),  // By the step that they follow.
}
  // A change holds a place for just as long as it needs one.
  claim every change: Text {
    @admission.places.holders.has(change)
      == (@transactions.get(change) is some(transaction) and transaction.needs_place())
  }
  // With `makes_room`, every change that can be closed out is known to be.
  claim every change: Text {
    @admission.closable.has(change)
      == (@admission.makes_room
        and @transactions.get(change) is some(transaction)
        and transaction.coordinator.can_close_out())
  }
  // Rule 12: a change that has ended stays so.
  claim every method {
    every change: Text {
      if (old self).has_ended(change) { @has_ended(change) }
    }
  }

// Rule 9: whatever the coordinator's writes have left on its disk belongs to a change with a place,
// and the places are within the limit.
pub proof fn records_fit_in_the_log(simulator: Simulator, change: Text, record: Record) {
  spec places = simulator.admission.places
  claim if simulator.transactions.get(change) is some(transaction)
      and transaction.keeps(:coordinator, record) {
    places.holders.has(change)
  }

  claim if places.limit is some(limit) { places.holders.size <= limit }
}

pub fn Simulator.new(scenario: Scenario, conditions: Conditions) -> Simulator {
  claim result.admission.places.limit == conditions.log_limit and result.step_count == 0

  var simulator = Simulator {
    scenario,
    admission: Admission(conditions.gap, conditions.log_limit, conditions.makes_room),
    agenda: Agenda.new(),
    network: Network(conditions.faults, conditions.seed),
    hazard: Hazard(conditions.crash_rate, scenario.nodes(), conditions.seed),
    machines: Map.of(scenario.nodes(), node => (node, Machine {})),
  }

  simulator.schedule_next_change()
  for crash in conditions.crashes { simulator.plan(crash) }
  simulator.early_crashes = simulator.crash_as_planned()
  simulator
}

// Runs until nothing more can happen, and shows `observe` each step.
pub fn Simulator.run(edit self, observe: fn(Step)) {
  while @advance() is some(step) { observe(step) }
}

// Returns none once the run is over.
pub fn Simulator.advance(edit self) -> Step? {
  claim @admission.places.limit == old @admission.places.limit
  claim @step_count == old @step_count + if result is none { 0 } else { 1 }

  // Rule 12: closing out ends a change and frees its place.
  claim if result is some(step) and step.action == :close_out {
    @has_ended(step.change) and not @admission.places.holders.has(step.change)
  }

  // Once a run is over, only a killed node is down.
  claim if result is none {
    every node, _ in @machines { @is_up(node) or @is_dead(node) }
  }

  while @agenda.pop() is some(task) {
    invariant every change: Text {
      if (old self).has_ended(change) { @has_ended(change) }
    }

    if @perform(task) is some(step) { return step }
  }

  // A node with no record to recover has nothing on the agenda, but it restarts all the same.
  for _, machine in @machines {
    invariant every node, _ in @machines { _rest.has(node) or @is_up(node) or @is_dead(node) }

    if machine.up_from is some(restart) { @agenda.idle_until(restart) }
  }

  none
}

spec fn Simulator.has_ended(self, change: Text) -> Bool {
  @transactions.get(change) is some(transaction) and transaction.has_ended()
}

// Returns none if there turns out to be nothing to do.
fn Simulator.perform(edit self, take task: Task) -> Step? {
  claim @step_count == old @step_count + if result is none { 0 } else { 1 }
  claim if result is some(step) and step.action == :close_out { @has_ended(step.change) }

  Task { node, change, job, crash_count } = take task
  if not job.survives_a_crash() and crash_count != @machines[node].crash_count { return none }
  match job {
    :begin => @try_to_begin(change)
    :send(message) => @send(node, change, message)
    :remind(position) => {
      message = try @next_reminder(change, position)
      @send(node, change, message)
    }
    :arrive(message) => {
      if not @is_up(node) {
        return @finish_step(node, change, :miss(message), Effects {})
      }

      effects = @apply(change, :deliver(message))
      @finish_step(node, change, :receive(message), effects)
    }
    :time_out => {
      if not @is_waiting(node, change) { return none }
      @set_timer(node, change)
      effects = @apply(change, :local(node, :time_out))
      @finish_step(node, change, :time_out, effects)
    }
    :flush => {
      if not @transactions[change].has_record(node) { return none }  // It was closed out.
      effects = @apply(change, :local(node, :flush))
      @finish_step(node, change, :flush, effects)
    }
    :recover => {
      effects = @recover(node)
      @finish_step(node, change, :recover, effects)
    }
  }
}

// Counts what a node has just done as a step, schedules its sends and its flush, and brings on any
// crashes that follow it.
fn Simulator.finish_step(
  edit self,
  take node: Node,
  take change: Text,
  take action: Action,
  take effects: Effects,
  take arrivals: List<Ticks> = [],
) -> Step {
  claim @step_count == old @step_count + 1
  claim result.change == old change and result.action == old action

  for message in effects.messages { @schedule(0, node, change, :send(message)) }
  if effects.writes.any(write => write is :lazy(_)) { @schedule(flush_delay, node, change, :flush) }
  @step_count += 1
  if @hazard.draw(change, @agenda.now, @admission.began) is some(victim) {
    @plan(Crash { node: victim, after_step: @step_count })
  }

  crashes = @crash_as_planned()
  Step { number: @step_count, time: @agenda.now, node, change, action, effects, arrivals, crashes }
}

fn Simulator.send(edit self, take node: Node, take change: Text, take message: Message) -> Step {
  arrivals = @network.transmit()
  for delay in arrivals {
    @schedule(delay, recipient(message), change, :arrive(message))
  }

  @finish_step(node, change, :send(message), Effects {}, arrivals)
}

// A change waits for the coordinator, and then for a place in its log. If another can be closed out
// for it, that takes its turn.
fn Simulator.try_to_begin(edit self, take change: Text) -> Step? {
  claim @step_count == old @step_count + if result is none { 0 } else { 1 }
  claim if result is some(step) and step.action == :close_out { @has_ended(step.change) }

  if not @is_up(:coordinator) {
    restart = try @machines[:coordinator].up_from
    @schedule(restart - @agenda.now, :coordinator, change, :begin)
    return none
  }

  match @admission.request(change, @scenario.changes[change]) {
    :begin => {
      effects = @begin(change)
      @finish_step(:coordinator, change, :begin, effects)
    }
    :close_out(other) => {
      effects = @apply(other, :close_out)
      @finish_step(:coordinator, other, :close_out, effects)
    }
    :wait => none
  }
}

fn Simulator.plan(edit self, crash: Crash) {
  @crashes.get_or_insert(crash.after_step, []).push(crash)
}

// Returns the crashes that happen. A killed node can't crash again.
fn Simulator.crash_as_planned(edit self) -> List<Crash> {
  due = @crashes.swap_remove(@step_count) else return []
  var happened = List<Crash>()
  for crash in due {
    if @is_dead(crash.node) { continue }
    @crash(crash)
    happened.push(crash)
  }

  happened
}

// A node that's already down restarts at the later of its two times.
fn Simulator.crash(edit self, crash: Crash) {
  node = crash.node
  up_from = @machines[node].up_from else panic("a killed node can't crash")
  restart: Ticks? = match crash.outage {
    :lasting(downtime) => max(up_from, @agenda.now + downtime)
    :for_good => none
  }

  @machines[node].crash_count += 1
  @machines[node].up_from = restart
  open = replace(edit @machines[node].open, [])
  for change in reverse open {
    _ = @apply(change, :local(node, :crash))
    if @transactions[change].has_record(node) {
      @machines[node].unread.push_front(change)
    } else {
      // With no record to read, recovery takes no step: the change is simply forgotten.
      _ = @apply(change, :local(node, :recover))
    }
  }

  if restart is some(time) and @machines[node].unread.first() is some(oldest) {
    @schedule(time - @agenda.now, node, oldest, :recover)
  }
}

// The agenda holds one of a node's records at a time, so a further crash puts off just that one.
fn Simulator.recover(edit self, node: Node) -> Effects {
  change = @machines[node].unread.pop_front() else panic("only an unread record is scheduled")
  @machines[node].open.push(change)
  if @machines[node].unread.first() is some(next) { @continue_with(node, next, :recover) }
  @set_timer(node, change)
  if node == :coordinator { @schedule(0, node, change, :remind(0)) }
  @apply(change, :local(node, :recover))
}

// The agenda holds one of a record's reminders at a time, so a crash loses just that one.
fn Simulator.next_reminder(edit self, change: Text, position: Size) -> Message? {
  message = try @apply(change, :remind(position)).messages.first()
  @continue_with(:coordinator, change, :remind(position + 1))
  message
}

pub fn Simulator.is_up(self, node: Node) -> Bool {
  @machines[node].up_from is some(time) and time <= @agenda.now
}

pub fn Simulator.is_dead(self, node: Node) -> Bool { @machines[node].up_from is none }

fn Simulator.begin(edit self, name: Text) -> Effects {
  require not @transactions.has(name)
  proved require @admission.has_room_for(@scenario.changes[name])

  change = @scenario.changes[name]
  (transaction, effects) = Transaction.begin(change.members, change.refusers)
  nodes = transaction.nodes()
  @transactions[name] = transaction
  @admission.admit(name, change, @agenda.now)
  for node in nodes {
    if @is_up(node) {
      @machines[node].open.push(name)
      @set_timer(node, name)
    } else {
      _ = @apply(name, :local(node, :crash))  // It never got its part of the work.
    }
  }

  @schedule_next_change()
  effects
}

// The agenda holds one change at a time, so a crash or a full log puts off just that one, and the
// rest follow it.
fn Simulator.schedule_next_change(edit self) {
  (change, planned) = @admission.next(@scenario) else return
  @schedule(max(planned - @agenda.now, 0), :coordinator, change, :begin)
}

// Every event comes through here, so a place comes back at once, even if no step frees it.
fn Simulator.apply(edit self, change: Text, event: Event) -> Effects {
  // Rule 13: a change is closed out only if that was asked for, and another is waiting for a place.
  proved require if event == :close_out {
    @admission.makes_room
      and @admission.places.is_full()
      and @admission.blocked is some(next)
      and @scenario.changes.get(next) is some(waiting)
      and waiting.needs_place()
  }

  claim if event == :close_out and (old @admission.closable).has(change) { @has_ended(change) }

  edit transaction = @transactions[change]
  effects = transaction.step(event)

  // The waiting change tries again in the next tick. Nothing can take a place sooner: a tick's
  // beginnings come before any step that frees one, or end with it, and a crash outlasts its tick.
  if @admission.follow(change, transaction.coordinator, @agenda.now) is some(next) {
    @schedule(1, :coordinator, next, :begin)
  }

  effects
}

// Real nodes would retry a dead peer forever. Those retries are left out, so that a run ends.
fn Simulator.is_waiting(self, node: Node, change: Text) -> Bool {
  transaction = @transactions[change]
  match node {
    :coordinator => match transaction.coordinator.stage {
      :voting => true
      :completing(_) => transaction.coordinator.awaited.any(name => not @is_dead(:system(name)))
      :crashed | :forgotten => false
    }
    :system(name) => match transaction.participants[name].stage {
      :working => true
      :in_doubt => not @is_dead(:coordinator)
      :unflushed | :forgotten => false
    }
  }
}

fn Simulator.set_timer(edit self, node: Node, change: Text) {
  patience = if node == :coordinator { coordinator_patience } else { system_patience }
  @schedule(patience, node, change, :time_out)
}

fn Simulator.schedule(edit self, delay: Ticks, node: Node, change: Text, take job: Job) {
  @agenda.add(delay, Int(job.turn()), @new_task(node, change, job))
}

// Schedules the next piece of the work in hand, ahead of everything else.
fn Simulator.continue_with(edit self, node: Node, change: Text, take job: Job) {
  @agenda.add(0, Int(Turn.continuation), @new_task(node, change, job))
}

fn Simulator.new_task(self, node: Node, change: Text, take job: Job) -> Task {
  Task { node, change, job, crash_count: @machines[node].crash_count }
}

fn recipient(message: Message) -> Node {
  match message {
    :request(name, _) => :system(name)
    :reply(_, _) => :coordinator
  }
}
