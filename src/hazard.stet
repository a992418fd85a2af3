// Draws random crashes as a run goes, the same way for the same seed. A draw depends only on the
// steps so far, so an option that leaves those alone leaves the crashes alone.
import random
import ./agenda { Ticks }
import ./network { Percent }
import ./transaction { Node }

// A change's steps can bring on a crash for this long after it begins, which covers all that it
// does if nothing goes wrong. Its later steps are spared, or each recovery could bring on more
// crashes, and the run might never end.
const exposure: Ticks = 10

pub type Hazard { rate: Percent, nodes: List<Node>, rng: random.Rng }

pub fn Hazard.new(rate: Percent, nodes: List<Node>, seed: u64) -> Hazard {
  Hazard { rate, nodes, rng: random.new(~seed) }  // The network draws from the seed itself.
}

// Says which node crashes after a step of this change, if any, given when each change began.
pub fn Hazard.draw(edit self, change: Text, now: Ticks, began: Map<Text, Ticks>) -> Node? {
  if @rate == 0 { return none }
  is_spared = now - began[change] >= exposure
  if is_spared or @rng.below(100) >= @rate { return none }
  @nodes[@rng.below(@nodes.size)]
}
