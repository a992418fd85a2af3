fn fate(faults: Faults, seed: u64) -> List<Ticks> {
  var network = Network(faults, seed)
  network.transmit()
}

test "each fault does only what it says" (seed: u64) {
  expect fate(Faults {}, seed) == [1]
  expect fate(Faults { duplicate: 100 }, seed) == [1, 1]
  expect fate(Faults { delay: 100 }, seed) is [ticks] and 2 <= ticks <= 60
}

test "about the given share of messages is lost" {
  var network = Network(Faults { lose: 30 }, 1), arrived = 0
  for _ in 0..10_000 { arrived += network.transmit().size }
  expect 6800 < arrived < 7200
}

test "over many seeds, each copy of a late message takes every time from 2 to 60 ticks" {
  position = each(0, 1)
  faults = Faults { delay: 100, duplicate: 100 }
  times = Set.of(List.filled_by(2000, seed => fate(faults, u64(seed))[position]))
  expect times.keys().sorted() == List.filled_by(59, at => at + 2)
}

expect describe_fault([1]) is none
expect describe_fault([]) == "lost"
expect describe_fault([9]) == "takes 9 ticks"
expect describe_fault([1, 9]) == "copies take 1 and 9 ticks"
