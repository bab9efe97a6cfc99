// A deeper search for small relays, which often stop where only several swaps together would help.
//
// Each round shakes the best draw with a few random swaps, whatever they cost, and then lets it
// settle. If it ends up worse, it's swapped back. No round depends on how many are to come, so more
// rounds never give a higher overlap.
import random { Rng }
import ./balancer { Balancer, Scratch }
import ./crowds { Crowds }
import ./outcome { Outcome }
import ./plan { Plan }
import ./sequences { Packing }
import ./settling { settle }
import ./start { Start }

const swaps_per_shake = 6
const rounds_to_settle = 8

// Each shake hashes the movers' courses again, and settling tries each of their picks with no
// screen. Within these limits, the default rounds take up to about a second.
const max_picks = 500
const max_passes = 10_000

pub fn suits(plan: Plan, movers: Size) -> Bool {
  0 < movers * plan.visits.size <= max_picks and movers * plan.passes_per_team() <= max_passes
}

// The lower the better: the overlap, and then the pairs of rivals on identical courses.
type Score = (Int, Int)

// Searches again from the same start, and returns the better of what that finds and `found`.
pub fn improve(
  plan: Plan,
  packing: Packing,
  take found: Outcome,
  rounds: Size,
  start: Start,
) -> Outcome {
  proved require found.draw.rearranges(start.draw, plan)
  claim result.draw.rearranges(start.draw, plan)
  claim result.overlap <= old found.overlap and result.dealt_overlap == old found.dealt_overlap

  to_beat = (found.overlap, Crowds.new(plan, found.draw).pairs())
  if to_beat == (0, 0) { return found }

  var rng = copy start.rng, scratch = Scratch.new(plan)
  var balancer = Balancer.new(plan, packing, start.draw)
  var crowds = Crowds.new(plan, start.draw)
  var lowest: Score = (balancer.overlap(), crowds.pairs())
  for _ in 0..rounds {
    best = List.filled_by(start.movers, team => balancer.draw.row(team).list())
    shake(edit balancer, start.movers, edit rng, edit scratch)
    settle(edit balancer, start.movers, rounds_to_settle, edit rng, edit scratch)
    for team in 0..start.movers { crowds.set_row(team, balancer.draw.row(team)) }
    score = (balancer.overlap(), crowds.pairs())
    if score <= lowest {
      lowest = score
    } else {
      for team, row in best { balancer.restore(team, row, edit scratch) }
    }

    if lowest == (0, 0) { break }
  }

  if (balancer.overlap(), lowest.1) >= to_beat { return found }
  Outcome.from_balancer(balancer, found.dealt_overlap)
}

fn shake(edit balancer: Balancer, movers: Size, edit rng: Rng, edit scratch: Scratch) {
  claim balancer.plan == old balancer.plan and balancer.dealt == old balancer.dealt

  for _ in 0..swaps_per_shake {
    (team, first) = (rng.below(movers), rng.below(balancer.plan.visits.size))
    partners = balancer.plan.partners(first)
    second = partners[rng.below(partners.size)]
    balancer.force_swap(team, first, second, edit scratch)
  }
}
