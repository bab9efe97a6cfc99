// Chooses which swaps to try.
import random
import ./balancer { Balancer }
import ./plan { Plan }
import ./screen { Screen }
import ./sequences { Packing }
import ./variants { TooLarge }

// A step of making a screen takes much less time than a trial in the table, so a screen is given
// one for each trial. This limit keeps its memory to some tens of megabytes.
const max_screen_steps = 1 << 20

// In each round, every team tries swapping each of its visits with another to the same fork. Going
// team by team keeps a team's picks in the cache.
pub fn run(
  edit balancer: Balancer,
  plan: Plan,
  packing: Packing,
  rounds: Size,
  edit rng: random.Rng,
) {
  tested claim balancer.overlap() <= (old balancer).overlap()

  trials = rounds.saturating_mul(plan.teams * plan.visits.size)
  steps = min(trials, max_screen_steps)
  var screen: Screen? = Screen.new(plan, packing, balancer.draw, steps) catch TooLarge {} { none }
  for _ in 0..rounds {
    for team in 0..plan.teams {
      for index, fork in plan.forks {
        for n, first in fork.visits {
          other = rng.below(fork.visits.size - 1)
          second = fork.visits[other + Int(other >= n)]
          row = balancer.draw.row(team)
          if row[first] == row[second] { continue }
          if screen is some(found) and found.cost(team, first, second) > 0 { continue }
          balancer.prepare(team, index)
          if balancer.try_swap(team, first, second) and edit screen is some(found) {
            found.swap(team, first, second)
          }
        }
      }
    }
  }
}
