// Moves rivals off identical courses, once the overlap has been lowered.
//
// A move is kept if it leaves the overlap equal, and puts no more pairs on identical courses. Even
// a move that lowers the overlap is rejected. Otherwise a short search could have more luck here
// than a long one, and end up ahead of it.
import random { Rng }
import ./balancer { Balancer, Scratch }
import ./crowds { Crowds, Runner }
import ./outcome { Outcome }
import ./plan { Plan }
import ./sequences { Packing }

// A round has this many trials for each runner who shares a course.
const trials_per_runner = 16

// Looking for those runners counts as one trial for every so many runners who may move.
const runners_per_trial = 128

// Settling screens a trial for each of the movers' picks in a round. Trials here have no screen, so
// they get one step of work for this many picks, to take less time than a large relay's settling.
const picks_per_step = 50

// That would leave a smaller relay too few trials to help. Using all of these steps, in each of the
// default rounds, takes about a tenth of a second.
const min_steps_per_round = 2000

// Some rivals can never be separated, so the trials have a limit. A trial's time grows with about
// the square of the length, so it counts as that many steps.
fn max_trials(plan: Plan, movers: Size, length: Size, rounds: Size) -> Int {
  steps_per_round = max(movers * plan.visits.size / picks_per_step, min_steps_per_round)
  rounds.saturating_mul(steps_per_round / (length * length) + 1)
}

// Only the draw's first `movers` teams move.
pub fn run(
  plan: Plan,
  packing: Packing,
  take found: Outcome,
  movers: Size,
  rounds: Size,
  seed: Int,
) -> Outcome {
  claim result.draw.rearranges(old found.draw, plan)
  claim result.overlap <= old found.overlap and result.dealt_overlap == old found.dealt_overlap

  var crowds = Crowds.new(plan, found.draw)
  if crowds.pairs() == 0 { return found }

  // A course runs through all of the plan's parts, so one table takes over from theirs.
  var balancer = Balancer.new(plan, packing, found.draw)
  if balancer.overlap() != found.overlap or not balancer.has_counts_of(found.tables) {
    panic("the search's tables disagree with a recount")
  }

  var rng = random.stream(seed, 1)
  run_rounds(edit balancer, edit crowds, movers, rounds, edit rng)
  Outcome.from_balancer(balancer, found.dealt_overlap)
}

// The balancer and the crowds have to start with the same draw.
fn run_rounds(
  edit balancer: Balancer,
  edit crowds: Crowds,
  movers: Size,
  rounds: Size,
  edit rng: Rng,
) {
  claim balancer.total() <= (old balancer).total()
  claim balancer.plan == old balancer.plan and balancer.dealt == old balancer.dealt

  var visits_on = List.filled(balancer.plan.stages.size, List<Int>())
  for n, visit in balancer.plan.visits { visits_on[visit.stage].push(n) }

  var scratch = Scratch.new(balancer.plan)
  var trials_left = max_trials(balancer.plan, movers, balancer.packing.length, rounds)
  for _ in 0..rounds {
    crowded = crowded_runners(crowds, movers, visits_on)
    trials = min(trials_per_runner * crowded.size, trials_left)
    if trials <= 0 { return }
    trials_left -= trials + movers * visits_on.size / runners_per_trial
    for _ in 0..trials {
      runner = crowded[rng.below(crowded.size)]
      if not crowds.is_crowded(runner) { continue }
      first = one_of(visits_on[runner.stage], edit rng)
      second = one_of(balancer.plan.partners(first), edit rng)
      try_moving(
        edit balancer,
        edit crowds,
        movers,
        runner.team,
        first,
        second,
        edit rng,
        edit scratch,
      )
    }
  }
}

// It leaves out the stages that have no fork.
fn crowded_runners(crowds: Crowds, teams: Size, visits_on: [List<Int>]) -> List<Runner> {
  var crowded = List<Runner>()
  for stage, visits in visits_on {
    if visits.is_empty() { continue }
    for team in 0..teams {
      runner = Runner { team, stage }
      if crowds.is_crowded(runner) { crowded.push(runner) }
    }
  }

  crowded
}

fn one_of(visits: [Int], edit rng: Rng) -> Int { visits[rng.below(visits.size)] }

// Tries a team's swap by itself, and then as a trade with a rival who makes the opposite swap.
fn try_moving(
  edit balancer: Balancer,
  edit crowds: Crowds,
  movers: Size,
  team: Int,
  first: Int,
  second: Int,
  edit rng: Rng,
  edit scratch: Scratch,
) {
  claim balancer.total() <= (old balancer).total()
  claim balancer.plan == old balancer.plan and balancer.dealt == old balancer.dealt

  if balancer.draw.row(team)[first] == balancer.draw.row(team)[second] { return }
  pairs = crowds.pairs()
  crowds.swap(team, first, second)
  if crowds.pairs() <= pairs and balancer.cost(team, first, second, edit scratch) == 0 {
    return balancer.make_swap(team, first, second, edit scratch)
  }

  if find_opposite(balancer, movers, team, first, second, edit rng) is some(rival) {
    crowds.swap(rival, first, second)
    if crowds.pairs() <= pairs and balancer.try_trade(team, rival, first, second, edit scratch) {
      return
    }

    crowds.swap(rival, first, second)
  }

  crowds.swap(team, first, second)
}

// Looks for a mover who has a team's two branches the other way round, starting at a random one.
fn find_opposite(
  balancer: Balancer,
  movers: Size,
  team: Int,
  first: Int,
  second: Int,
  edit rng: Rng,
) -> Int? {
  (own, start) = (balancer.draw.row(team), rng.below(movers))
  for n in start..start + movers {
    rival = if n < movers { n } else { n - movers }
    row = balancer.draw.row(rival)
    if row[first] == own[second] and row[second] == own[first] { return rival }
  }

  none
}
