// What a search starts from.
import random { Rng }
import ./draw { Draw, fair_pools_are_fair, pools_share_evenly, runs_every_loop }
import ./plan { Plan }

// The first `movers` teams of the draw may move. The others are only counted.
pub data Start { draw: Draw, movers: Size, seed: Int, rng: Rng }

// Deals a draw in which every team may move.
pub fn Start.deal(plan: Plan, seed: Int) -> Start {
  proved require plan.is_fair() and plan.is_pooled()
  claim result.draw.is_fair(plan)
  claim every team in 0..plan.teams() { runs_every_loop(plan, result.draw.picks_of(team)) }

  var rng = random.new(seed)
  proof pools_share_evenly(plan)
  draw = Draw.deal(plan, edit rng)
  proof fair_pools_are_fair(plan, draw)
  Start { draw, movers: plan.teams(), seed, rng }
}
