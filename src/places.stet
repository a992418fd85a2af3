// The places in the coordinator's log, and which changes hold them.
import ./agenda { Ticks }

pub type Limit = Int where it >= 1

pub type Places {
  pub readonly limit: Limit?,
  pub readonly holders: Set<Text> = Set(),
  pub readonly freed: Map<Text, Ticks> = Map(),  // When each change gave its place back.
  pub readonly most_held: Size = 0,
}
  // Rule 9: no more changes hold places than the limit allows.
  claim @holders.size <= @most_held
  claim if @limit is some(limit) { @most_held <= limit }

pub fn Places.new(limit: Limit?) -> Places { Places { limit } }

pub fn Places.is_full(self) -> Bool { @limit is some(limit) and @holders.size >= limit }

pub fn Places.occupy(edit self, change: Text) {
  proved require not @is_full()

  @holders.add(change)
  @most_held = max(@most_held, @holders.size)
}

// Returns false if the change held no place.
pub fn Places.free(edit self, change: Text, now: Ticks) -> Bool {
  if not @holders.swap_remove(change) { return false }
  @freed[change] = now
  true
}
