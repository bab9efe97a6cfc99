// Chooses which swaps to try.
//
// In each round every team has a turn, in which it tries swapping each of its visits with another
// to the same fork. A die chooses the other.
import random { Rng }
import ./balancer { Balancer }
import ./dice { Dice, Sides }
import ./plan { Plan }
import ./screen { Screen }
import ./sequences { Packing }
import ./variants { TooLarge }

// A step of making a screen takes much less time than a trial in the table, so a screen is given
// one for each trial. This limit keeps its memory to some tens of megabytes.
const max_screen_steps = 1 << 20

const rolls_per_batch = 1 << 17

pub fn run(edit balancer: Balancer, plan: Plan, packing: Packing, rounds: Size, rng: Rng) {
  tested claim balancer.overlap() <= (old balancer).overlap()

  trials = rounds.saturating_mul(plan.teams * plan.visits.size)
  if trials == 0 { return }
  sides = dice_for(plan) else return run_one_by_one(edit balancer, plan, rounds, rng)
  steps = min(trials, max_screen_steps)
  var screen: Screen? = Screen.new(plan, packing, balancer.draw, steps) catch TooLarge {} { none }
  var dice = Dice.new(rng, sides, min(trials, rolls_per_batch))
  var rolls = List.filled(dice.batch_size, u8(0)), round = 0, team = 0
  while round < rounds {
    dice.roll(edit rolls)
    for turn in rolls.chunks(sides.size) {
      take_turn(edit balancer, edit screen, plan, team, turn)
      team += 1
      if team == plan.teams { (round, team) = (round + 1, 0) }
      if round == rounds { break }
    }
  }
}

// Returns a die for each trial of a turn, unless a fork has too many visits for one.
fn dice_for(plan: Plan) -> List<Sides>? {
  var sides = List<Sides>()
  for fork in plan.forks {
    if fork.visits.size - 1 > dice.max_sides { return none }
    sides.grow_by(fork.visits.size, Sides(fork.visits.size - 1))
  }

  sides
}

// A roll numbers the visits apart from the nth.
inline fn partner(n: Int, roll: Int) -> Int { roll + Int(roll >= n) }

fn take_turn(edit balancer: Balancer, edit screen: Screen?, plan: Plan, team: Int, rolls: [u8]) {
  var at = 0
  for index, fork in plan.forks {
    for n, first in fork.visits {
      second = fork.visits[partner(n, rolls[at + n])]
      if screen is some(found) and found.cost(team, first, second) > 0 { continue }
      if try_swap(edit balancer, team, index, first, second) and edit screen is some(found) {
        found.swap(team, first, second)
      }
    }

    at += fork.visits.size
  }
}

fn run_one_by_one(edit balancer: Balancer, plan: Plan, rounds: Size, start: Rng) {
  var rng = copy start
  for _ in 0..rounds {
    for team in 0..plan.teams {
      for index, fork in plan.forks {
        for n, first in fork.visits {
          second = fork.visits[partner(n, rng.below(fork.visits.size - 1))]
          _ = try_swap(edit balancer, team, index, first, second)
        }
      }
    }
  }
}

// Returns whether the draw changed.
inline fn try_swap(edit balancer: Balancer, team: Int, fork: Int, first: Int, second: Int) -> Bool {
  row = balancer.draw.row(team)
  if row[first] == row[second] { return false }
  balancer.prepare(team, fork)
  balancer.try_swap(team, first, second)
}
