import ../agenda { Ticks }
import ../places { Limit }
import ../protocol { Record }
import ../scenario { Change, Scenario }
import ../simulator { Conditions, Step }

// A model of the places in the coordinator's log, built only from the steps.
pub data ModelPlaces {
  held: Map<Text, List<Record>> = Map(),  // With the records that each has on disk.
  freed: Map<Text, Ticks> = Map(),
  most_held: Int = 0,
  // Those with a buffered end record, and when each can be forced.
  ending: Map<Text, Ticks> = Map(),
}

fn has_writer(change: Change) -> Bool {
  change.members.values().has(:presumes_abort) or change.members.values().has(:presumes_commit)
}

// The first tick at which a change could have begun, as far as the log goes. It's none if the log
// is still full.
pub fn ModelPlaces.room_from(self, change: Change, log_limit: Limit?) -> Ticks? {
  limit = log_limit else return 0
  if not has_writer(change) { return 0 }
  if @held.size >= limit { return none }
  latest_first = @freed.values().sorted().reversed()
  if latest_first.get(limit - @held.size - 1) is some(time) { time + 1 } else { 0 }
}

// The first tick at which one could be closed out for this change. It's none if it mustn't be.
pub fn ModelPlaces.closing_from(self, next: Change?, conditions: Conditions) -> Ticks? {
  if not conditions.makes_room or @room_from(try next, conditions.log_limit) is not none {
    return none
  }

  @ending.values().min()
}

pub fn ModelPlaces.follow(edit self, step: Step, scenario: Scenario) {
  if step.action == :begin and has_writer(scenario.changes[step.change]) {
    @held[step.change] = []
    @most_held = max(@most_held, @held.size)
  }

  var ended = List<Text>()
  if step.node == :coordinator {
    for write in step.effects.writes {
      expect @held.has(step.change)
      if write is :forced(record) { @held[step.change].push(record) }
      if write == :lazy(:end) {
        // Only recovery comes before a tick's beginnings.
        @ending[step.change] = if step.action == :recover { step.time } else { step.time + 1 }
      }
    }

    needs_no_record = step.effects.outcome == :abort and @held.get(step.change)?.is_empty() == true
    if step.action is :flush | :close_out or needs_no_record { ended.push(step.change) }
  }

  if step.crashes.any(crash => crash.node == :coordinator) {
    ended += @held.filter((_, records) => records.is_empty()).keys()
    @ending.clear()
  }

  for change in ended {
    @held.swap_remove(change)
    @ending.swap_remove(change)
    @freed[change] = step.time
  }
}
