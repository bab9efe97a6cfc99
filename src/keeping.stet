// Fits late entries in among the teams of an earlier report, whose maps are already printed.
import ./draw { Draw, fair_draw_has_equal_legs, is_fair_row, runs_every_loop }
import ./earlier { Rows }
import ./outcome { Outcome }
import ./plan { Plan }
import ./printed { PrintedMaps }
import ./search
import ./sequences { Packing }
import ./start { Start }

// If the earlier report has a team's bib, the team takes just the branches that it did there.
spec fn is_kept(draw: Draw, plan: Plan, earlier: Rows, team: Int) -> Bool {
  if earlier.get(plan.bibs.bib_at(team)) is some(row) { draw.picks_of(team) == row }
}

// Otherwise, if it replaces a team, it takes just the branches that that team did.
spec fn takes_over(draw: Draw, plan: Plan, earlier: Rows, team: Int) -> Bool {
  bib = plan.bibs.bib_at(team)
  if not earlier.has(bib) and plan.replacements.get(bib) is some(line) {
    earlier.get(line.withdrawn) is some(row) and draw.picks_of(team) == row
  }
}

// Every team whose maps aren't printed yet runs its loops evenly.
pub spec fn new_teams_run_every_loop(draw: Draw, plan: Plan, earlier: Rows) -> Bool {
  every team in 0..plan.teams() {
    bib = plan.bibs.bib_at(team)
    earlier.has(bib)
      or (plan.replacements.get(bib) is some(line) and earlier.has(line.withdrawn))
      or runs_every_loop(plan, draw.picks_of(team))
  }
}

pub fn run(maps: PrintedMaps, packing: Packing, rounds: Size, seed: Int) -> Outcome {
  proved require maps.plan.is_fair() and maps.plan.is_pooled()
  proved require every _, row in maps.rows { is_fair_row(maps.plan, row) }
  claim every team in 0..maps.plan.teams() { is_kept(result.draw, maps.plan, maps.rows, team) }
  claim every team in 0..maps.plan.teams() { takes_over(result.draw, maps.plan, maps.rows, team) }
  claim new_teams_run_every_loop(result.draw, maps.plan, maps.rows)
  claim result.overlap <= result.dealt_overlap and result.draw.is_fair(maps.plan)
  claim result.draw.has_equal_legs(maps.plan) by {
    fair_draw_has_equal_legs(maps.plan, result.draw)
  }

  plan = maps.plan
  Start { draw: dealt, rng, .. } = Start.deal(plan, seed)
  var draw = dealt, new_teams = List<Int>(), kept_teams = List<Int>()
  for team in 0..plan.teams() {
    // So copying the new teams' rows back, below, can't touch a kept one.
    invariant every new in new_teams { not maps.rows.has(maps.bib_on_maps(plan.bibs.bib_at(new))) }

    if maps.rows.get(maps.bib_on_maps(plan.bibs.at(team))) is some(row) {
      draw.set_row(team, row)
      kept_teams.push(team)
    } else {
      new_teams.push(team)
    }
  }

  // The search moves the first teams of its draw, and only their rows are taken from it.
  start = Start { draw: draw.in_order(new_teams + kept_teams), movers: new_teams.size, seed, rng }
  var outcome = search.run(plan, packing, rounds, start)
  for n, team in new_teams { draw.set_row(team, outcome.draw.row(n)) }
  outcome.draw = draw
  outcome
}
