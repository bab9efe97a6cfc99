// Fits late entries in among the teams of an earlier report, whose maps are already printed.
import ./bibs { Bibs, Range }
import ./draw { Draw, fair_draw_has_equal_legs, is_fair_row, runs_every_loop }
import ./earlier { Rows, has_replaced_teams, replace_lines, takeovers }
import ./plan { Plan }
import ./search { Outcome, Start }
import ./sequences { Packing }

// If the earlier report has a team's bib, the team takes just the branches that it did there.
spec fn is_kept(draw: Draw, plan: Plan, earlier: Rows, team: Int) -> Bool {
  if earlier.get(plan.bibs.bib_at(team)) is some(row) { draw.picks_of(team) == row }
}

// Otherwise, if it replaces a team, it takes just the branches that that team did.
spec fn takes_over(draw: Draw, plan: Plan, earlier: Rows, team: Int) -> Bool {
  bib = plan.bibs.bib_at(team)
  if not earlier.has(bib) and plan.replaces.get(bib) is some(withdrawn) {
    earlier.get(withdrawn) is some(row) and draw.picks_of(team) == row
  }
}

// Returns the bib under which the earlier report has a team's maps, if it has them at all.
fn bib_on_maps(plan: Plan, earlier: Rows, bib: Int) -> Int {
  if earlier.has(bib) { bib } else { plan.replaces.get(bib) else bib }
}

// Every team whose maps aren't printed yet runs its loops evenly.
pub spec fn new_teams_run_every_loop(draw: Draw, plan: Plan, earlier: Rows) -> Bool {
  every team in 0..plan.teams {
    earlier.has(bib_on_maps(plan, earlier, plan.bibs.bib_at(team)))
      or runs_every_loop(plan, draw.picks_of(team))
  }
}

pub proof fn no_maps_go_to_two_teams(plan: Plan, earlier: Rows, bib: Int, rival: Int) {
  require plan.replaces_soundly()
  require plan.bibs.includes(bib), plan.bibs.includes(rival), bib != rival
  claim bib_on_maps(plan, earlier, bib) != bib_on_maps(plan, earlier, rival)
}

pub fn run(plan: Plan, packing: Packing, rounds: Size, seed: Int, earlier: Rows) -> Outcome {
  proved require plan.is_fair() and every _, row in earlier { is_fair_row(plan, row) }
  proved require has_replaced_teams(plan, earlier)
  claim every team in 0..plan.teams { is_kept(result.draw, plan, earlier, team) }
  claim every team in 0..plan.teams { takes_over(result.draw, plan, earlier, team) }
  claim new_teams_run_every_loop(result.draw, plan, earlier)
  claim result.overlap <= result.dealt_overlap and result.draw.is_fair(plan)
  claim result.draw.has_equal_legs(plan) by { fair_draw_has_equal_legs(plan, result.draw) }

  Start { draw: dealt, rng, .. } = Start.deal(plan, seed)
  var draw = dealt, new_teams = List<Int>(), kept_teams = List<Int>()
  for team in 0..plan.teams {
    // So copying the new teams' rows back, below, can't touch a kept one.
    invariant every new in new_teams {
      not earlier.has(bib_on_maps(plan, earlier, plan.bibs.bib_at(new)))
    }

    if earlier.get(bib_on_maps(plan, earlier, plan.bibs.at(team))) is some(row) {
      draw.set_row(team, row)
      kept_teams.push(team)
    } else {
      new_teams.push(team)
    }
  }

  // The search moves the first teams of its draw, and only their rows are taken from it.
  start = Start { draw: draw.in_order(new_teams + kept_teams), movers: new_teams.size, seed, rng }
  var outcome = search.run(plan, packing, rounds, start)
  for n, team in new_teams { draw.set_row(team, outcome.draw.row(n)) }
  outcome.draw = draw
  outcome
}

// Names each replace line whose second team has courses already, by rising withdrawn bib. The file
// can't tell whether those came from an earlier takeover, or differ from the withdrawn team's maps.
pub fn warnings(plan: Plan, earlier: Rows) -> List<Text> {
  // Every line that gets no Replaced line gets a warning.
  claim result.size + takeovers(plan, earlier).size == plan.replaces.size

  replace_lines(plan).filter(((_, bib)) => earlier.has(bib)).map(((withdrawn, bib)) => {
    "team {bib} already has courses, so it keeps them and takes nothing from {withdrawn} in this run"
  })
}

// Returns the end of the report, which says which maps to print, to pull and to hand over.
pub fn summary(plan: Plan, earlier: Rows) -> Text {
  replaced = takeovers(plan, earlier)
  unlisted = Set.of(replaced.flat_map(((withdrawn, late)) => [withdrawn, late]))
  var kept = Bibs([]), new = Bibs([]), withdrawn = Bibs([])
  for team in 0..plan.teams {
    bib = plan.bibs.at(team)
    if unlisted.has(bib) { continue }
    edit list = if earlier.has(bib) { kept } else { new }
    list.add(Range { first: bib, last: bib })
  }

  for bib, _ in earlier {
    if not plan.bibs.has(bib) and not unlisted.has(bib) {
      withdrawn.add(Range { first: bib, last: bib })
    }
  }

  "\nKept: {kept.spelled()}\nNew: {new.spelled()}\nWithdrawn: {withdrawn.spelled()}\n"
    + replaced.map(((gone, late)) => "Replaced: {gone} with {late}\n").join("")
}
