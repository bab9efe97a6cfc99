// Searches for the best draw, in three steps:
// 1. Settling tries swaps in rounds, and keeps those that don't raise the overlap.
// 2. Shaking searches a small relay again, more deeply, and keeps the better of the two draws.
// 3. Separating moves rivals off identical courses, and leaves the overlap as it is.
import ./draw { fair_draw_has_equal_legs, pools_keep_loops, runs_every_loop }
import ./outcome { Outcome }
import ./plan { Plan }
import ./separating
import ./sequences { Packing }
import ./settling
import ./shaking
import ./start { Start }

pub fn run(plan: Plan, packing: Packing, rounds: Size, take start: Start) -> Outcome {
  proved require plan.is_fair() and plan.is_pooled() and start.draw.is_fair(plan)
  claim result.overlap <= result.dealt_overlap
  claim result.draw.is_fair(plan)
  claim result.draw.has_equal_legs(plan) by { fair_draw_has_equal_legs(plan, result.draw) }
  claim every team in 0..plan.teams() {
    if runs_every_loop(plan, (old start).draw.picks_of(team)) {
      runs_every_loop(plan, result.draw.picks_of(team))
    }
  }

  // Settling uses up the start, so shaking needs its own.
  (movers, seed) = (start.movers, start.seed)
  restart: Start? = if shaking.suits(plan, movers) { start } else { none }

  var outcome = settling.run(plan, packing, rounds, start)
  if restart is some(same_start) {
    outcome = shaking.improve(plan, packing, outcome, rounds, same_start)
  }

  if rounds > 0 {
    outcome = separating.run(plan, packing, outcome, movers, rounds, seed)
  }

  proof pools_keep_loops(plan, (old start).draw, outcome.draw)
  outcome
}
