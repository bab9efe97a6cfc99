// Runs the rounds of the search, in which every team has a turn.
import random { Rng }
import ./balancer { Balancer }
import ./dice { Dice, Sides }
import ./plan { Plan }
import ./screen { Screen }
import ./sequences { Packing }
import ./turn { Cursor, Trial, Turn, Turns, spare_rolls }
import ./variants { TooLarge }

// A step of making a screen takes much less time than a trial in the table, so a screen is given
// one for each trial. This limit keeps its memory to some tens of megabytes.
const max_screen_steps = 1 << 20

const rolls_per_batch = 1 << 17

pub fn run(edit balancer: Balancer, plan: Plan, packing: Packing, rounds: Size, rng: Rng) {
  tested claim balancer.overlap() <= (old balancer).overlap()

  trials = rounds.saturating_mul(plan.teams * plan.visits.size)
  if trials == 0 { return }
  sides = dice_for(plan) else return run_one_by_one(edit balancer, plan, rounds, rng)
  steps = min(trials, max_screen_steps)
  var screen: Screen? = Screen.new(plan, packing, balancer.draw, steps) catch TooLarge {} { none }
  var dice = Dice.new(rng, sides, min(trials, rolls_per_batch))
  turn = Turn.new(plan, screen)
  var rolls = List.filled(dice.batch_size + spare_rolls, u8(0)), round = 0, team = 0
  while round < rounds {
    dice.roll(edit rolls[..dice.batch_size])
    var done = 0
    while done < dice.sets_per_batch and round < rounds {
      end_team = min(team + dice.sets_per_batch - done, plan.teams)
      turns = Turns { first_team: team, end_team, rolls: rolls[done * sides.size..] }
      take_turns(edit balancer, edit screen, turn, turns)
      done += end_team - team
      (round, team) = if end_team == plan.teams { (round + 1, 0) } else { (round, end_team) }
    }
  }
}

// Returns a die for each trial of a turn, unless a fork has too many visits for one.
fn dice_for(plan: Plan) -> List<Sides>? {
  var sides = List<Sides>()
  for fork in plan.forks {
    if fork.visits.size - 1 > dice.max_sides { return none }
    sides.grow_by(fork.visits.size, Sides(fork.visits.size - 1))
  }

  sides
}

fn take_turns(edit balancer: Balancer, edit screen: Screen?, turn: Turn, turns: Turns) {
  if edit screen is some(found) {
    var start = Cursor { team: turns.first_team, trial: 0 }
    while turn.scan(found, turns, start) is some(Cursor { team, trial }) {
      Trial { fork, visit, .. } = turn.trials[trial]
      other = turn.partner(trial, turn.rolls_of(turns, team)[trial])
      is_worth_trying = turn.has_panel(trial) or found.is_worth_trying(team, visit, other)
      if is_worth_trying and try_swap(edit balancer, team, fork, visit, other) {
        found.swap(team, visit, other)
      }

      start = Cursor { team, trial: trial + 1 }
    }
  } else {
    for team in turns.first_team..turns.end_team {
      rolls = turn.rolls_of(turns, team)
      for n, trial in turn.trials {
        _ = try_swap(edit balancer, team, trial.fork, trial.visit, turn.partner(n, rolls[n]))
      }
    }
  }
}

fn run_one_by_one(edit balancer: Balancer, plan: Plan, rounds: Size, start: Rng) {
  var rng = copy start
  for _ in 0..rounds {
    for team in 0..plan.teams {
      for index, fork in plan.forks {
        for n, first in fork.visits {
          other = rng.below(fork.visits.size - 1)
          second = fork.visits[other + Int(other >= n)]
          _ = try_swap(edit balancer, team, index, first, second)
        }
      }
    }
  }
}

// Returns whether the draw changed.
inline fn try_swap(edit balancer: Balancer, team: Int, fork: Int, first: Int, second: Int) -> Bool {
  row = balancer.draw.row(team)
  if row[first] == row[second] { return false }
  balancer.prepare(team, fork)
  balancer.try_swap(team, first, second)
}
