// When each change may begin, as far as the scenario and the coordinator's log go.
//
// Changes come up one at a time, in the scenario's order (`next`), and ask for a place (`request`).
// One that gets it begins (`admit`). One that finds the log full is blocked, which takes no work
// and holds up all the rest, until a place is freed or another change can be closed out (`follow`).
import ./agenda { Ticks }
import ./coordinator { Coordinator }
import ./places { Limit, Places }
import ./scenario { Change, Scenario }

pub type Admission {
  pub readonly places: Places,
  pub readonly makes_room: Bool,
  pub readonly began: Map<Text, Ticks> = Map(),  // When each change began, oldest first.
  pub readonly blocked: Text? = none,            // The change that found the log full.
  pub readonly closable: Set<Text> = Set(),      // Those that may be closed out to make room.
  gap: u32,
}
  // Rule 10: a change is blocked only while the log is full.
  claim @blocked is none or @places.is_full()

pub fn Admission.new(gap: u32, log_limit: Limit?, makes_room: Bool) -> Admission {
  Admission { places: Places(log_limit), makes_room, gap }
}

// The tick that's planned for the change at this position in the scenario.
pub fn Admission.due(self, index: Int) -> Ticks { index * @gap }

// The first change that has yet to begin, and the tick that's planned for it.
pub fn Admission.next(self, scenario: Scenario) -> (Text, Ticks)? {
  index = @began.size
  if index == scenario.changes.size { return none }
  (scenario.changes.key_at(index), @due(index))
}

pub fn Admission.has_room_for(self, change: Change) -> Bool {
  not (@places.is_full() and change.needs_place())
}

// Unless it may begin, the change that asked is now blocked.
pub type Verdict = begin | close_out(other: Text) | wait

pub fn Admission.request(edit self, name: Text, change: Change) -> Verdict {
  if @has_room_for(change) { return :begin }
  @blocked = name
  if @oldest_closable() is some(other) { :close_out(other) } else { :wait }
}

// The one that has held its place longest. Each is flushed within a few ticks, and a tick has at
// most one search, so none is looked at more than a few times.
fn Admission.oldest_closable(self) -> Text? {
  @closable.keys().min_by(name => @began.position(name) else panic("it has begun"))
}

pub fn Admission.admit(edit self, name: Text, change: Change, now: Ticks) {
  proved require @has_room_for(change)

  @began[name] = now
  if change.needs_place() { @places.occupy(name) }
}

// Catches up with what the coordinator has of a change, after any event. Returns the change that
// was blocked, if it's now worth its asking again.
pub fn Admission.follow(edit self, name: Text, coordinator: Coordinator, now: Ticks) -> Text? {
  is_freed = coordinator.is_cleared() and @places.free(name, now)
  is_closable = @makes_room and coordinator.can_close_out()
  if is_closable { @closable.add(name) } else { @closable.swap_remove(name) }
  if is_freed or is_closable { @blocked.take() } else { none }
}
