// A deeper search for small relays, which often stop where only several swaps together would help.
//
// Each round shakes a copy of the best draw with a few random swaps, whatever they cost, and then
// lets it settle. The copy takes over unless it ends up worse. No round depends on how many are to
// come, so more rounds never give a higher overlap.
import random { Rng }
import ./crowds { Crowds }
import ./draw { Draw, swap_rearranges }
import ./plan { Plan }
import ./search { Outcome, run_one_by_one }
import ./sequences { Packing }

const swaps_per_shake = 6
const rounds_to_settle = 8

// Each shake recounts all the passes, and settling tries each pick with no screen. Within these
// limits, the default rounds take up to about a second.
const max_picks = 500
const max_passes = 10_000

pub fn suits(plan: Plan) -> Bool {
  0 < plan.teams * plan.visits.size <= max_picks
    and plan.teams * plan.passes_per_team() <= max_passes
}

// The lower the better: the overlap, and then the pairs of rivals on identical courses.
type Score = (Int, Int)

fn score_of(plan: Plan, outcome: Outcome) -> Score {
  (outcome.overlap, Crowds.new(plan, outcome.draw).pairs())
}

// Searches again from the same deal, and returns the better of what that finds and `found`.
pub fn improve(
  plan: Plan,
  packing: Packing,
  take found: Outcome,
  rounds: Size,
  seed: Int,
) -> Outcome {
  proved require plan.is_fair() and found.draw.is_fair(plan)
  claim result.draw.is_fair(plan)
  claim result.overlap <= old found.overlap and result.dealt_overlap == old found.dealt_overlap

  to_beat = score_of(plan, found)
  if to_beat == (0, 0) { return found }

  var rng = random.new(seed)
  var best = run_one_by_one(plan, packing, Draw.deal(plan, edit rng), 0, edit rng)
  var lowest = score_of(plan, best)
  for _ in 0..rounds {
    start = shaken(plan, best.draw, edit rng)
    settled = run_one_by_one(plan, packing, start, rounds_to_settle, edit rng)
    score = score_of(plan, settled)
    if score <= lowest { (best, lowest) = (settled, score) }
    if lowest == (0, 0) { break }
  }

  if lowest < to_beat { Outcome { ..best, dealt_overlap: found.dealt_overlap } } else { found }
}

fn shaken(plan: Plan, take draw: Draw, edit rng: Rng) -> Draw {
  proved require plan.lists_visits() and draw.is_fair(plan)
  claim result.is_fair(plan)

  for _ in 0..swaps_per_shake {
    (team, first) = (rng.below(plan.teams), rng.below(plan.visits.size))
    others = plan.forks[plan.visits[first].fork].visits
    second = others[rng.below(others.size)]
    spec before = draw
    draw.swap(team, first, second)
    proof swap_rearranges(plan, old draw, before, draw, team, first, second)
  }

  draw
}
