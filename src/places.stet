// The places in the coordinator's log, and which changes hold them.
import ./agenda { Ticks }

pub type Limit = Int where it >= 1

pub type Places {
  pub readonly limit: Limit?,
  pub readonly holders: Set<Text> = Set(),
  pub readonly freed: Map<Text, Ticks> = Map(),  // When each change gave its place back.
  pub readonly most_held: Size = 0,
}

pub fn Places.new(limit: Limit?) -> Places { Places { limit } }

pub fn Places.is_full(self) -> Bool { @limit is some(limit) and @holders.size >= limit }

pub fn Places.occupy(edit self, change: Text) {
  @holders.add(change)
  @most_held = max(@most_held, @holders.size)
}

// Returns false if the change held no place.
pub fn Places.free(edit self, change: Text, now: Ticks) -> Bool {
  if not @holders.swap_remove(change) { return false }
  @freed[change] = now
  true
}
