// A network that loses, delays and duplicates messages, the same way for the same seed.
import random
import ./agenda { Ticks }

const latency: Ticks = 1

// This outlasts every timeout, so a late message can arrive after its change is forgotten.
const max_delay: Ticks = 60

pub type Percent = Int where 0 <= it <= 100

// If every message were lost, a run would never end.
pub type LossPercent = Int where 0 <= it <= 99

pub data Faults { lose: LossPercent = 0, delay: Percent = 0, duplicate: Percent = 0 }

pub type Network { faults: Faults, rng: random.Rng }

pub fn Network.new(faults: Faults, seed: u64) -> Network {
  Network { faults, rng: random.new(seed) }
}

// Decides one message's fate, and returns how long each copy of it takes to arrive.
pub fn Network.transmit(edit self) -> List<Ticks> {
  if @happens(@faults.lose) { return [] }
  var arrivals: List<Ticks> = [@travel_time()]
  if @happens(@faults.duplicate) { arrivals.push(@travel_time()) }
  arrivals
}

fn Network.travel_time(edit self) -> Ticks {
  if @happens(@faults.delay) { @rng.between(latency + 1, max_delay) } else { latency }
}

fn Network.happens(edit self, chance: Percent) -> Bool { @rng.below(100) < chance }

// Says what went wrong with a message, if anything did.
pub fn describe_fault(arrivals: [Ticks]) -> Text? {
  match arrivals {
    [] => "lost"
    [ticks] => if ticks == latency { none } else { "takes {ticks} ticks" }
    else => "copies take {arrivals.map(ticks => "{ticks}").join(" and ")} ticks"
  }
}
