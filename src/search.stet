// Chooses which swaps to try.
import random
import ./balancer { Balancer }
import ./plan { Plan }

// In each round, every team tries swapping each of its visits with another to the same fork. Going
// team by team keeps a team's picks in the cache.
pub fn run(edit balancer: Balancer, plan: Plan, rounds: Size, edit rng: random.Rng) {
  tested claim balancer.overlap() <= (old balancer).overlap()

  for _ in 0..rounds {
    for team in 0..plan.teams {
      for index, fork in plan.forks {
        balancer.prepare(team, index)
        for n, first in fork.visits {
          other = rng.below(fork.visits.size - 1)
          second = fork.visits[other + Int(other >= n)]
          row = balancer.draw.row(team)
          if row[first] != row[second] { _ = balancer.try_swap(team, first, second) }
        }
      }
    }
  }
}
