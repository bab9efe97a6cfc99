// A deeper search for small relays, which often stop where only several swaps together would help.
//
// Each round shakes the best draw with a few random swaps, whatever they cost, and then lets it
// settle. If it ends up worse, it's swapped back. No round depends on how many are to come, so more
// rounds never give a higher overlap.
import random { Rng }
import ./balancer { Balancer, Scratch }
import ./crowds { Crowds }
import ./draw { Draw }
import ./plan { Plan }
import ./search { Outcome, settle }
import ./sequences { Packing }

const swaps_per_shake = 6
const rounds_to_settle = 8

// Each shake hashes the courses again, and settling tries each pick with no screen. Within these
// limits, the default rounds take up to about a second.
const max_picks = 500
const max_passes = 10_000

pub fn suits(plan: Plan) -> Bool {
  0 < plan.teams * plan.visits.size <= max_picks
    and plan.teams * plan.passes_per_team() <= max_passes
}

// The lower the better: the overlap, and then the pairs of rivals on identical courses.
type Score = (Int, Int)

// Searches again from the same deal, and returns the better of what that finds and `found`.
pub fn improve(
  plan: Plan,
  packing: Packing,
  take found: Outcome,
  rounds: Size,
  seed: Int,
) -> Outcome {
  proved require plan.is_fair() and found.draw.is_fair(plan)
  claim result.draw.is_fair(plan)
  claim result.overlap <= old found.overlap and result.dealt_overlap == old found.dealt_overlap

  to_beat = (found.overlap, Crowds.new(plan, found.draw).pairs())
  if to_beat == (0, 0) { return found }

  var rng = random.new(seed), scratch = Scratch.new(plan)
  dealt = Draw.deal(plan, edit rng)
  var balancer = Balancer.new(plan, packing, dealt, List.filled(plan.names.size, true))
  var crowds = Crowds.new(plan, dealt)
  var lowest: Score = (balancer.overlap(), crowds.pairs())
  for _ in 0..rounds {
    best = List.filled_by(plan.teams, team => balancer.draw.row(team).list())
    shake(edit balancer, plan, edit rng, edit scratch)
    settle(edit balancer, plan, rounds_to_settle, edit rng, edit scratch)
    for team in 0..plan.teams { crowds.set_row(team, balancer.draw.row(team)) }
    score = (balancer.overlap(), crowds.pairs())
    if score <= lowest {
      lowest = score
    } else {
      for team, row in best { balancer.restore(team, row, edit scratch) }
    }

    if lowest == (0, 0) { break }
  }

  (draw, overlap) = (balancer.draw, balancer.overlap())
  if (overlap, lowest.1) >= to_beat { return found }
  Outcome { draw, tables: [balancer.into_table()], dealt_overlap: found.dealt_overlap, overlap }
}

fn shake(edit balancer: Balancer, plan: Plan, edit rng: Rng, edit scratch: Scratch) {
  claim balancer.plan == old balancer.plan and balancer.dealt == old balancer.dealt

  for _ in 0..swaps_per_shake {
    (team, first) = (rng.below(plan.teams), rng.below(plan.visits.size))
    others = plan.forks[plan.visits[first].fork].visits
    balancer.force_swap(team, first, others[rng.below(others.size)], edit scratch)
  }
}
