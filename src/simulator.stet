// Runs a scenario one step at a time. It only chooses which event comes next: what a node does
// about an event is up to `Transaction.step`.
import ./agenda { Agenda, Ticks }
import ./protocol { Effects, Message }
import ./scenario { Scenario }
import ./transaction { Event, Node, Transaction }

const latency: Ticks = 1
const flush_delay: Ticks = 5
const coordinator_patience: Ticks = 10

// This is longer, so that a system doesn't ask before the vote is over.
const system_patience: Ticks = 15

// The changes begin this many ticks apart.
pub data Conditions { gap: u32 = 20 }

pub type Action = begin | send(Message) | receive(Message) | time_out | flush

// One thing that one node did. Each message is sent in a step of its own, after the step whose
// effects list it.
pub data Step {
  number: Int,
  time: Ticks,
  node: Node,
  change: Text,
  action: Action,
  effects: Effects,
}

// Something that a node is due to do about a change.
data Task { node: Node, change: Text, action: Action }

pub type Simulator {
  pub readonly scenario: Scenario,
  pub readonly transactions: Map<Text, Transaction> = Map(),  // The changes that have begun.
  pub readonly step_count: Int = 0,
  agenda: Agenda<Task>,
}

pub fn Simulator.new(scenario: Scenario, conditions: Conditions) -> Simulator {
  var simulator = Simulator { scenario, agenda: Agenda.new() }
  for index, change in scenario.changes.keys() {
    simulator.schedule(index * conditions.gap, :coordinator, change, :begin)
  }

  simulator
}

// Runs until nothing more can happen, and shows `observe` each step.
pub fn Simulator.run(edit self, observe: fn(Step)) {
  while @advance() is some(step) { observe(step) }
}

// Returns none once the run is over.
pub fn Simulator.advance(edit self) -> Step? {
  while @agenda.pop() is some(task) {
    if @perform(task) is some(step) { return step }
  }

  none
}

// Returns none if there turns out to be nothing to do.
fn Simulator.perform(edit self, take task: Task) -> Step? {
  Task { node, change, action } = take task
  effects = match action {
    :begin => @begin(change)
    :send(message) => {
      @schedule(latency, recipient(message), change, :receive(message))
      Effects {}
    }
    :receive(message) => @apply(change, :deliver(message))
    :time_out => {
      if not @is_waiting(node, change) { return none }
      @set_timer(node, change)
      @apply(change, :local(node, :time_out))
    }
    :flush => @apply(change, :local(node, :flush))
  }

  for message in effects.messages { @schedule(0, node, change, :send(message)) }
  if effects.writes.any(write => write is :lazy(_)) { @schedule(flush_delay, node, change, :flush) }
  @step_count += 1
  Step { number: @step_count, time: @agenda.now, node, change, action, effects }
}

fn Simulator.begin(edit self, name: Text) -> Effects {
  change = @scenario.changes[name]
  (transaction, effects) = Transaction.begin(change.members, change.refusers)
  for node in transaction.nodes() { @set_timer(node, name) }
  @transactions[name] = transaction
  effects
}

fn Simulator.apply(edit self, change: Text, event: Event) -> Effects {
  @transactions[change].step(event)
}

fn Simulator.is_waiting(self, node: Node, change: Text) -> Bool {
  transaction = @transactions[change]
  match node {
    :coordinator => transaction.coordinator.stage is :voting | :completing(_)
    :system(name) => transaction.participants[name].stage is :working | :in_doubt
  }
}

fn Simulator.set_timer(edit self, node: Node, change: Text) {
  patience = if node == :coordinator { coordinator_patience } else { system_patience }
  @schedule(patience, node, change, :time_out)
}

fn Simulator.schedule(edit self, delay: Ticks, node: Node, change: Text, action: Action) {
  @agenda.add(delay, Task { node, change, action })
}

fn recipient(message: Message) -> Node {
  match message {
    :request(name, _) => :system(name)
    :reply(_, _) => :coordinator
  }
}
