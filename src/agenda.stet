// A simulated clock, and what's due on it.

// Time is counted in ticks. A message normally takes one.
pub type Ticks = Int

type Entry<T> { due: Ticks, rank: Int, order: Int, item: T }

pub type Agenda<T> {
  pub readonly now: Ticks = 0,
  pub readonly added: Int = 0,  // How many items it has ever held.
  entries: Heap<Entry<T>>,
}

pub fn Agenda.new<T>() -> Agenda<T> { Agenda { entries: Heap() } }

pub fn Agenda.add(edit self, delay: Ticks, rank: Int, take item: T) {
  @entries.push(Entry { due: @now + delay, rank, order: @added, item }, (a, b) => a.is_before(b))
  @added += 1
}

// Moves the clock on to the earliest item. Items that are due together come by their rank, lowest
// first, and then in the order added.
pub fn Agenda.pop(edit self) -> T? {
  entry = try @entries.pop((a, b) => a.is_before(b))
  @now = entry.due
  take entry.item
}

// Moves the clock on once nothing is left to do. It never goes back.
pub fn Agenda.idle_until(edit self, time: Ticks) {
  require @entries.is_empty()

  @now = max(@now, time)
}

fn Entry.is_before(self, other: Entry<T>) -> Bool {
  (@due, @rank, @order) < (other.due, other.rank, other.order)
}

test "items come by their time, then their rank, and then in the order added" (
  items: List<(u8, u8)>,
) {
  var agenda = Agenda.new<Int>()
  for index, (delay, rank) in items { agenda.add(delay, rank, index) }
  for index in List.filled_by(items.size, at => at).sorted_by(at => items[at]) {
    expect agenda.pop() == index
    expect agenda.now == items[index].0
  }

  expect agenda.pop() is none
}
