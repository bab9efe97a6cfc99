// Gets a plan ready for a module's test.
import random { Rng }
import ./draw { Draw }
import ./plan { Plan }
import ./sequences { Packing }
import ./start { Start }

pub data Dealt { relay: Plan, packing: Packing, dealt: Draw, rng: Rng }

// For the code below the search, which has to count any fair draw. So it has no butterfly rule.
pub fn deal(text: Str, seed: Int, length: Size = 2) -> Dealt {
  relay = plan.parse_with_a_pool_per_fork(text)
  var rng = random.new(seed)
  dealt = Draw.deal(relay, edit rng)
  Dealt { relay, packing: Packing.new(relay.names.size, length), dealt, rng }
}

pub data Started { relay: Plan, packing: Packing, start: Start }

// For the steps of the search, which get just what the command would give them.
pub fn start_search(text: Str, seed: Int, length: Size) -> Started {
  relay = plan.parse(text)
  Started { relay, packing: Packing.new(relay.names.size, length), start: Start.deal(relay, seed) }
}

// Chooses two different visits to one fork.
pub fn two_visits(relay: Plan, edit rng: Rng) -> (Int, Int) {
  visits = rng.sample(relay.forks[rng.below(relay.forks.size)].visits, 2)
  (visits[0], visits[1])
}
