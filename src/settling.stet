// Lowers the overlap in rounds, in which every team that may move has a turn. In its turn, a team
// tries one swap at each of its visits, and keeps it unless it raises the overlap.
import random { Rng }
import ./balancer { Balancer, Scratch }
import ./batches { Tuning }
import ./outcome { Outcome }
import ./plan { Plan }
import ./sequences { Packing }
import ./start { Start }

pub fn run(
  plan: Plan,
  packing: Packing,
  rounds: Size,
  take start: Start,
  tuning: Tuning = Tuning {},
) -> Outcome {
  proved require plan.lists_pools()
  claim result.overlap <= result.dealt_overlap and result.draw.rearranges((old start).draw, plan)

  if batches.suit(plan, start.movers, rounds, tuning) {
    return batches.run(plan, packing, rounds, start, tuning)
  }

  var rng = copy start.rng, scratch = Scratch.new(plan)
  var balancer = Balancer.new(plan, packing, take start.draw)
  dealt_overlap = balancer.overlap()
  settle(edit balancer, start.movers, rounds, edit rng, edit scratch)
  Outcome.from_balancer(balancer, dealt_overlap)
}

// Runs some rounds in the table, with no screen.
pub fn settle(
  edit balancer: Balancer,
  movers: Size,
  rounds: Size,
  edit rng: Rng,
  edit scratch: Scratch,
) {
  claim balancer.total() <= (old balancer).total()
  claim balancer.plan == old balancer.plan and balancer.dealt == old balancer.dealt

  for _ in 0..rounds {
    for team in 0..movers {
      for pool in 0..balancer.plan.pools.size {
        for n in 0..balancer.plan.pools[pool].visits.size {
          visits = balancer.plan.pools[pool].visits[..]
          other = rng.below(visits.size - 1)
          (first, second) = (visits[n], visits[other + Int(other >= n)])
          _ = balancer.try_changing(team, first, second, edit scratch)
        }
      }
    }
  }
}
