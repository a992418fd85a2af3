import ../agenda { Ticks }
import ../protocol { Effects, Outcome }
import ../scenario { Scenario }
import ../simulator { Action, Crash, Step }
import ../transaction { Node }

// A model of the timing in NOTES.md. Its numbers are written out, so that it notices if one of the
// simulator's changes.
pub data Timetable {
  restarts: Map<Node, Ticks> = Map(),  // For each node that has had an outage.
  killed: Set<Node> = Set(),
  begun_count: Int = 0,
  last_beginning: Ticks = 0,
  latest: (Ticks, Int) = (0, 0),             // The last step's tick, and its turn within that tick.
  timers: Map<(Node, Text), Ticks> = Map(),  // When each was last set.
  due: List<Due> = [],
  committed: Set<Text> = Set(),
}

// A send, an arrival or a flush that has to happen.
pub data Due { time: Ticks, node: Node, change: Text, action: Action }

pub fn Timetable.crash(edit self, crash: Crash, time: Ticks) {
  match crash.outage {
    :lasting(ticks) => @restarts[crash.node] = max(@restarts.get(crash.node) else 0, time + ticks)
    :for_good => _ = @killed.add(crash.node)
  }

  @timers.retain((key, _) => key.0 != crash.node)
  @due.retain(due => due.node != crash.node or due.action is :receive(_))
}

// Every planned crash happens, unless its node was killed first.
pub fn Timetable.crashes_after(self, step: Int, planned: [Crash]) -> List<Crash> {
  var crashes = List<Crash>()
  for crash in planned {
    is_dead = @killed.has(crash.node)
      or crashes.any(earlier => earlier.node == crash.node and earlier.outage == :for_good)
    if crash.after_step == step and not is_dead { crashes.push(crash) }
  }

  crashes
}

// `room_from` is the first tick at which the log had room for the step's change or, if the step
// closes one out, at which there was one to close out.
pub fn Timetable.check(edit self, step: Step, scenario: Scenario, gap: u32, room_from: Ticks) {
  Step { time, node, change, action, .. } = step
  is_down = @killed.has(node) or time < (@restarts.get(node) else 0)
  expect is_down == (action is :miss(_))

  turn = if action == :recover { 0 } else if action is :begin | :close_out { 1 } else { 2 }
  expect @latest <= (time, turn)
  @latest = (time, turn)

  match action {
    :begin => {
      expect scenario.changes.keys().find(change) == @begun_count
      expect time == @next_turn(gap, room_from)
      (@begun_count, @last_beginning) = (@begun_count + 1, time)
      @timers[(node, change)] = time
      for name, _ in scenario.changes[change].members { @timers[(:system(name), change)] = time }
    }
    :close_out => {
      expect node == :coordinator and time == @next_turn(gap, room_from)
      expect step.effects == Effects { writes: [:forced(:end)] }
      @due.retain(due => (due.node, due.change, due.action) != (node, change, :flush))
    }
    :time_out => {
      expect @timers.get((node, change)) == time - if node == :coordinator { 10 } else { 15 }
      @timers[(node, change)] = time
    }
    :recover => {
      expect time == @restarts.get(node)
      @timers[(node, change)] = time
      if node == :coordinator { @expect_reminders(step, scenario) }
    }
    :miss(message) => @cross_off(Due { time, node, change, action: :receive(message) })
    :send(_) | :receive(_) | :flush => @cross_off(Due { time, node, change, action })
  }

  if action is :send(message) {
    to: Node = if message is :request(name, _) { :system(name) } else { :coordinator }
    for ticks in step.arrivals {
      @due.push(Due { time: time + ticks, node: to, change, action: :receive(message) })
    }
  }

  for message in step.effects.messages {
    @due.push(Due { time, node, change, action: :send(message) })
  }

  if step.effects.writes.any(write => write is :lazy(_)) {
    @due.push(Due { time: time + 5, node, change, action: :flush })
  }

  if step.effects.outcome == :commit { @committed.add(change) }
  for crash in step.crashes { @crash(crash, time) }
}

// A coordinator that recovers a change repeats its outcome to each system that would presume
// wrongly.
fn Timetable.expect_reminders(edit self, step: Step, scenario: Scenario) {
  Step { time, node, change, .. } = step
  outcome: Outcome = if @committed.has(change) { :commit } else { :abort }
  for name, role in scenario.changes[change].members {
    if role.presumption is some(presumed) and presumed != outcome {
      @due.push(Due { time, node, change, action: :send(:request(name, :decision(outcome))) })
    }
  }
}

// The tick at which the next change begins, or has another closed out for it.
pub fn Timetable.next_turn(self, gap: u32, room_from: Ticks) -> Ticks {
  earliest = max(Int(gap) * @begun_count, max(@last_beginning, room_from))
  max(earliest, @restarts.get(:coordinator) else 0)
}

fn Timetable.cross_off(edit self, due: Due) {
  expect @due.has(due)
  if @due.find(due) is some(at) { _ = @due.remove(at) }
}
