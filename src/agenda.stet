// A simulated clock, and what's due on it.

// Time is counted in ticks. A message normally takes one.
pub type Ticks = Int

type Entry<T> { due: Ticks, order: Int, item: T }

pub type Agenda<T> { pub readonly now: Ticks = 0, entries: Heap<Entry<T>>, added: Int = 0 }

pub fn Agenda.new<T>() -> Agenda<T> { Agenda { entries: Heap() } }

pub fn Agenda.add(edit self, delay: Ticks, take item: T) {
  @entries.push(Entry { due: @now + delay, order: @added, item }, (a, b) => a.is_before(b))
  @added += 1
}

// Moves the clock on to the earliest item. Items that are due together come in the order added.
pub fn Agenda.pop(edit self) -> T? {
  entry = try @entries.pop((a, b) => a.is_before(b))
  @now = entry.due
  take entry.item
}

// Moves the clock on once nothing is left to do. It never goes back.
pub fn Agenda.idle_until(edit self, time: Ticks) {
  require @entries.is_empty()

  @now = max(@now, time)
}

fn Entry.is_before(self, other: Entry<T>) -> Bool { (@due, @order) < (other.due, other.order) }

test "items come by their time, and then in the order added" (delays: List<u8>) {
  var agenda = Agenda.new<Int>()
  for index, delay in delays { agenda.add(delay, index) }
  for index in List.filled_by(delays.size, at => at).sorted_by(at => delays[at]) {
    expect agenda.pop() == index
    expect agenda.now == delays[index]
  }

  expect agenda.pop() is none
}
