// Which branch each team takes at each visit to a fork.
part proofs/butterflies, proofs/draw

import random
import ./audit { Leg, legs_of }
import ./parts { Part }
import ./plan { Checkpoint, Fork, Plan, Pool, PoolKey, Step, shares_evenly, visits_among }

// A position in `Fork.branches`.
pub type Pick = u32

// Each team has a row of picks, with one for each of the plan's visits.
pub type Draw { picks: List<Pick>, row_size: Size }

// Every team takes each branch of a fork equally often, and takes no branch that isn't there.
pub spec fn Draw.is_fair(self, plan: Plan) -> Bool {
  @row_size == plan.visits.size
    and @picks.size == plan.teams() * @row_size
    and every team in 0..plan.teams() { has_shares(plan, @picks_of(team), plan.forks.size) }
}

pub spec fn is_fair_row(plan: Plan, row: [Pick]) -> Bool {
  row.size == plan.visits.size and has_shares(plan, row, plan.forks.size)
}

// If a stage's visits to a fork are a whole multiple of its branches, its runner takes each branch
// equally often.
pub spec fn runs_every_loop(plan: Plan, row: [Pick]) -> Bool {
  every stage: Int {
    every index, fork in plan.forks {
      runs_evenly(row, plan.visits_on(stage, index), fork.branches.size)
    }
  }
}

spec fn runs_evenly(row: [Pick], visits: [Int], branches: Int) -> Bool {
  every pick: Pick {
    if pick < branches and visits.size % branches == 0 {
      visits.count(visit => (row.get(visit) else 0) == pick) == visits.size / branches
    }
  }
}

// Returns the first fork whose branches a row doesn't take equally often.
pub fn uneven_fork(plan: Plan, row: [Pick]) -> Int? {
  require row.size == plan.visits.size
  proved require plan.is_fair()
  claim if result is none { is_fair_row(plan, row) }

  for index, fork in plan.forks {
    picks = fork.visits.map(visit => row[visit])
    if picks.sorted() != new_deck(fork.visits.size, fork.branches.size).sorted() { return index }
    proof takes_shares(plan, index, fork.visits.map(visit => row[visit]), row)
  }

  none
}

spec fn has_shares(plan: Plan, row: [Pick], forks: Int) -> Bool {
  every choice: Choice {
    if 0 <= choice.0 < min(forks, plan.forks.size) {
      choices(plan, row).count_of(choice) == share(plan.forks[choice.0], choice.1)
    }
  }
}

pub spec fn takes_real_branches(plan: Plan, row: [Pick]) -> Bool {
  every visit, place in plan.visits {
    plan.forks.get(place.fork) is some(fork) and (row.get(visit) else 0) < fork.branches.size
  }
}

spec fn share(fork: Fork, pick: Pick) -> Int {
  even_share(fork.visits.size, fork.branches.size, pick)
}

spec fn even_share(visits: Int, branches: Int, pick: Pick) -> Int {
  if pick < branches { visits / branches } else { 0 }
}

// A fork or a pool, and the branch that's taken at one of its visits.
type Choice = (Int, Pick)

spec fn choices(plan: Plan, row: [Pick]) -> [Choice] {
  range_list(0, plan.visits.size).map(visit => choice_at(plan, row, visit))
}

spec fn choice_at(plan: Plan, row: [Pick], visit: Int) -> Choice {
  (plan.fork_of(visit), row.get(visit) else 0)
}

spec fn pool_choices(plan: Plan, row: [Pick]) -> [Choice] {
  range_list(0, plan.pool_numbers.size).map(visit => pool_choice_at(plan, row, visit))
}

spec fn pool_choice_at(plan: Plan, row: [Pick], visit: Int) -> Choice {
  (plan.pool_number(visit), row.get(visit) else 0)
}

// Every team takes each branch equally often in each pool.
pub spec fn Draw.is_fair_in_pools(self, plan: Plan) -> Bool {
  @row_size == plan.visits.size
    and @picks.size == plan.teams() * @row_size
    and every team in 0..plan.teams() { has_pool_shares(plan, @picks_of(team), plan.pools.size) }
}

spec fn has_pool_shares(plan: Plan, row: [Pick], pools: Int) -> Bool {
  every choice: Choice {
    if 0 <= choice.0 < min(pools, plan.pools.size) {
      pool = plan.pools[choice.0]
      pool_choices(plan, row).count_of(choice)
        == even_share(pool.visits.size, plan.branch_count(pool.fork), choice.1)
    }
  }
}

pub spec fn can_be_dealt(plan: Plan, pool: Pool) -> Bool {
  plan.branch_count(pool.fork) > 0
    and pool.visits.size > 0
    and pool.visits.size % plan.branch_count(pool.fork) == 0
}

// Deals each pool's branches to each team in a random order.
pub fn Draw.deal(plan: Plan, edit rng: random.Rng) -> Draw {
  proved require plan.lists_pools() and every pool in plan.pools { can_be_dealt(plan, pool) }
  claim result.is_fair_in_pools(plan)

  row_size = plan.visits.size
  var draw = Draw { picks: List.filled(plan.teams() * row_size, Pick(0)), row_size }
  for pool in 0..plan.pools.size { draw.deal_pool(plan, pool, edit rng) }

  draw
}

fn Draw.deal_pool(edit self, plan: Plan, pool: Size, edit rng: random.Rng) {
  proved require plan.lists_pools()
    and pool < plan.pools.size
    and can_be_dealt(plan, plan.pools[pool])
  proved require @row_size == plan.visits.size
  proved require every team in 0..plan.teams() { has_pool_shares(plan, @picks_of(team), pool) }
  claim @row_size == old @row_size and @picks.size == old @picks.size
  claim every team in 0..plan.teams() { has_pool_shares(plan, @picks_of(team), pool + 1) }

  visits = plan.pools[pool].visits[..]
  branches = plan.forks[plan.pools[pool].fork].branches.size
  var deck = new_deck(visits.size, branches)
  for team in 0..plan.teams() {
    // A shuffle only changes the deck's order.
    invariant is_deck(deck, visits.size, branches)

    // The earlier teams have their shares of this pool too.
    invariant every other in 0..plan.teams() {
      has_pool_shares(plan, @picks_of(other), pool + Int(other < team))
    }

    rng.shuffle(edit deck)
    spec before = @picks_of(team)
    @set_picks(team, visits, deck)
    proof deals_shares(plan, pool, deck, before, @picks_of(team))
  }
}

fn new_deck(visits: Size, branches: Size) -> List<Pick> {
  proved require branches > 0 and visits % branches == 0
  claim is_deck(result, visits, branches)

  deck = List.filled_by(visits, n => Pick(n % branches))
  prove every pick: Pick { deck.count_of(pick) == even_share(visits, branches, pick) } by {
    counts_in_turn(deck, branches, pick)
  }

  deck
}

inline fn Draw.set_picks(edit self, team: Int, visits: [Int], picks: [Pick]) {
  claim @row_size == old @row_size and @picks.size == old @picks.size
  claim @picks_of(team).size == @row_size
  claim is_patched(@picks_of(team), (old self).picks_of(team), visits, picks)
  claim every other: Int {
    other == team or @picks_of(other) == (old self).picks_of(other)
  }

  patch(edit @picks[team * @row_size..(team + 1) * @row_size], visits, picks)
}

inline fn patch(edit row: [Pick], visits: [Int], picks: [Pick]) {
  claim is_patched(row, old row, visits, picks)

  for n, visit in visits { row[visit] = picks[n] }
}

// Each team takes the same branches in both draws, though maybe at other visits in their pools.
pub spec fn Draw.rearranges(self, other: Draw, plan: Plan) -> Bool {
  @row_size == other.row_size
    and @picks.size == other.picks.size
    and every team in 0..plan.teams() {
      is_permutation(pool_choices(plan, @picks_of(team)), pool_choices(plan, other.picks_of(team)))
    }
}

// Returns a draw with these teams' rows, in this order.
pub fn Draw.in_order(self, teams: [Int]) -> Draw {
  claim result.row_size == @row_size and result.picks.size == teams.size * @row_size
  claim every n, team in teams { result.picks_of(n) == @picks_of(team) }

  var ordered = Draw { picks: List.filled(teams.size * @row_size, Pick(0)), row_size: @row_size }
  for n, team in teams { ordered.set_row(n, @row(team)) }

  ordered
}

// Returns the draw for just some of the visits.
pub fn Draw.only(self, teams: Size, visits: [Int]) -> Draw {
  claim result.is_cut_from(self, teams, visits)

  var part = Draw { picks: List.filled(teams * visits.size, Pick(0)), row_size: visits.size }
  for team in 0..teams { part.gather(team, @row(team), visits) }

  part
}

pub spec fn Draw.is_cut_from(self, whole: Draw, teams: Int, visits: [Int]) -> Bool {
  every team in 0..teams {
    every n, visit in visits { @picks_of(team).get(n) == whole.picks_of(team).get(visit) }
  }
}

inline fn Draw.gather(edit self, team: Int, row: [Pick], visits: [Int]) {
  claim @row_size == old @row_size and @picks.size == old @picks.size
  claim every n, visit in visits { @picks_of(team).get(n) == row.get(visit) }
  claim every other: Int {
    other == team or @picks_of(other) == (old self).picks_of(other)
  }

  edit own = @picks[team * @row_size..(team + 1) * @row_size]
  for n, visit in visits { own[n] = row[visit] }
}

// Copies back a draw that came from `only`.
pub fn Draw.set_only(edit self, teams: Size, visits: [Int], part: Draw) {
  claim @is_patch_of(old self, teams, visits, part)

  for team in 0..teams {
    invariant every later in team..teams { @picks_of(later) == (old self).picks_of(later) }

    @set_picks(team, visits, part.row(team))
  }
}

pub spec fn Draw.is_patch_of(self, before: Draw, teams: Int, visits: [Int], part: Draw) -> Bool {
  @row_size == before.row_size and @picks.size == before.picks.size and every team in 0..teams {
    is_patched(@picks_of(team), before.picks_of(team), visits, part.picks_of(team))
  }
}

pub spec fn Draw.picks_of(self, team: Int) -> [Pick] {
  start = team * @row_size
  if 0 <= start <= @picks.size - @row_size { @picks[start..start + @row_size] } else { [] }
}

pub inline fn Draw.row(self, team: Int) -> [Pick] {
  claim result == @picks_of(team)

  @picks[team * @row_size..(team + 1) * @row_size]
}

pub fn Draw.set_row(edit self, team: Int, row: [Pick]) {
  claim @row_size == old @row_size and @picks.size == old @picks.size
  claim @picks_of(team) == row
  claim every other: Int {
    other == team or @picks_of(other) == (old self).picks_of(other)
  }

  @picks[team * @row_size..(team + 1) * @row_size].copy_from(row)
}

// Exchanges a team's branches at two visits. They have to be in the same pool.
pub inline fn Draw.swap(edit self, team: Int, first: Int, second: Int) {
  claim @is_swap_of(old self, team, first, second)

  @picks[team * @row_size..(team + 1) * @row_size].swap(first, second)
}

pub spec fn Draw.is_swap_of(self, before: Draw, team: Int, first: Int, second: Int) -> Bool {
  row = before.picks_of(team)
  @row_size == before.row_size
    and @picks.size == before.picks.size
    and 0 <= first < row.size
    and 0 <= second < row.size
    and @picks_of(team) == row.with_item_at(first, row[second]).with_item_at(second, row[first])
    and every other: Int { other == team or @picks_of(other) == before.picks_of(other) }
}

pub spec fn Draw.course_of(self, plan: Plan, team: Int, stage: Int) -> [Checkpoint] {
  if 0 <= stage < plan.stages.size {
    passed_on(plan, @picks_of(team), plan.stages[stage])
  } else {
    []
  }
}

// A stage has a course for each team.
pub spec fn Draw.courses_on(self, plan: Plan, stage: Int) -> [List<Checkpoint>] {
  range_list(0, plan.teams()).map(team => @course_of(plan, team, stage))
}

// Every course on a stage that has a fork has at least this many checkpoints.
pub spec fn Draw.forked_courses_reach(self, plan: Plan, length: Int) -> Bool {
  every stage, steps in plan.stages {
    if steps.any(step => step is :visit(_)) {
      every team in 0..plan.teams() { @course_of(plan, team, stage).size >= length }
    }
  }
}

pub spec fn passed_on(plan: Plan, row: [Pick], steps: [Step]) -> [Checkpoint] {
  steps.flat_map(step => passed_at(plan, row, step))
}

pub spec fn passed_at(plan: Plan, row: [Pick], step: Step) -> [Checkpoint] {
  match step {
    :checkpoint(checkpoint) => [checkpoint]
    :visit(visit) => plan.branch_of(plan.fork_of(visit), row.get(visit) else 0)
  }
}

// Replaces `course` with the checkpoints that a team's runner passes on a stage.
pub fn Draw.find_course(self, plan: Plan, team: Int, stage: Int, edit course: List<Checkpoint>) {
  claim course == @course_of(plan, team, stage)

  row = @row(team)
  course.clear()
  for step in plan.stages[stage] {
    match step {
      :checkpoint(checkpoint) => course.push(checkpoint)
      :visit(visit) => for checkpoint in plan.branch(visit, row[visit]) { course.push(checkpoint) }
    }
  }
}

pub fn Draw.course(self, plan: Plan, team: Int, stage: Int) -> List<Checkpoint> {
  var course = List<Checkpoint>()
  @find_course(plan, team, stage, edit course)
  course
}

// The legs that a team runs, over all of its stages.
pub spec fn Draw.legs_of(self, plan: Plan, team: Int) -> [Leg] {
  legs_on(plan, @picks_of(team), plan.stages)
}

spec fn legs_on(plan: Plan, row: [Pick], stages: [List<Step>]) -> [Leg] {
  stages.flat_map(steps => legs_of(passed_on(plan, row, steps)))
}

pub spec fn Draw.has_equal_legs(self, plan: Plan) -> Bool {
  every team in 0..plan.teams() { is_permutation(@legs_of(plan, team), @legs_of(plan, 0)) }
}

// Replaces `legs` with a team's. It uses `course` as scratch space.
pub fn Draw.find_legs(
  self,
  plan: Plan,
  team: Int,
  edit course: List<Checkpoint>,
  edit legs: List<Leg>,
) {
  claim legs == @legs_of(plan, team)

  legs.clear()
  for stage in 0..plan.stages.size {
    @find_course(plan, team, stage, edit course)
    add_legs(course, edit legs)
  }
}

inline fn add_legs(course: [Checkpoint], edit legs: List<Leg>) {
  claim legs == old legs + legs_of(course)

  for at in 1..course.size { legs.push((course[at - 1], course[at])) }
}

pub proof fn fair_draw_has_equal_legs(plan: Plan, draw: Draw) {
  require plan.is_fair(), draw.is_fair(plan)
  claim draw.has_equal_legs(plan)

  prove every team in 0..plan.teams() {
    is_permutation(draw.legs_of(plan, team), draw.legs_of(plan, 0))
  } by {
    equal_shares_give_equal_legs(plan, draw.picks_of(team), draw.picks_of(0))
  }
}

pub proof fn fair_draw_takes_real_branches(plan: Plan, draw: Draw, team: Int) {
  require plan.lists_visits(), draw.is_fair(plan), 0 <= team < plan.teams()
  claim takes_real_branches(plan, draw.picks_of(team))

  row = draw.picks_of(team)
  prove every visit in 0..plan.visits.size {
    choices(plan, row).count_of(choice_at(plan, row, visit)) > 0
  }
}

pub proof fn swap_rearranges(
  plan: Plan,
  dealt: Draw,
  before: Draw,
  after: Draw,
  team: Int,
  first: Int,
  second: Int,
) {
  require before.rearranges(dealt, plan), after.is_swap_of(before, team, first, second)
  require 0 <= first < plan.pool_numbers.size, 0 <= second < plan.pool_numbers.size
  require plan.pool_number(first) == plan.pool_number(second)
  claim after.rearranges(dealt, plan)

  was = pool_choices(plan, before.picks_of(team))
  prove pool_choices(plan, after.picks_of(team))
    == was.with_item_at(first, was[second]).with_item_at(second, was[first])
}

// A part's draw was cut from the deal and rearranged, and now it's copied back into `before`.
pub proof fn put_back_rearranges(
  plan: Plan,
  part: Part,
  dealt: Draw,
  cut: Draw,
  balanced: Draw,
  before: Draw,
  after: Draw,
) {
  require part.is_part_of(plan), before.rearranges(dealt, plan)
  require cut.is_cut_from(dealt, plan.teams(), part.visits), balanced.rearranges(cut, part.plan)
  require after.is_patch_of(before, plan.teams(), part.visits, balanced)
  claim after.rearranges(dealt, plan)

  prove every team in 0..plan.teams() {
    is_permutation(
      pool_choices(plan, after.picks_of(team)),
      pool_choices(plan, dealt.picks_of(team)),
    )
  } by {
    puts_choices_back(
      plan,
      part,
      dealt.picks_of(team),
      cut.picks_of(team),
      balanced.picks_of(team),
      before.picks_of(team),
      after.picks_of(team),
    )
  }
}

pub proof fn pools_share_evenly(plan: Plan) {
  require plan.is_fair(), plan.is_pooled()
  claim every pool in plan.pools { can_be_dealt(plan, pool) }

  prove every n in 0..plan.pools.size { can_be_dealt(plan, plan.pools[n]) } by {
    pool_shares_evenly(plan, n)
  }
}

// A draw that's fair in each pool is fair as a whole, and gives every runner every loop.
pub proof fn fair_pools_are_fair(plan: Plan, draw: Draw) {
  require plan.is_fair(), plan.is_pooled(), draw.is_fair_in_pools(plan)
  claim draw.is_fair(plan)
  claim every team in 0..plan.teams() { runs_every_loop(plan, draw.picks_of(team)) }

  pools_share_evenly(plan)
  prove every team in 0..plan.teams() {
    has_shares(plan, draw.picks_of(team), plan.forks.size)
  } by {
    pool_shares_add_up(plan, draw.picks_of(team))
  }

  prove every team in 0..plan.teams() { runs_every_loop(plan, draw.picks_of(team)) } by {
    pool_shares_run_every_loop(plan, draw.picks_of(team))
  }
}

// Swaps within pools cost no team a branch, and no runner a loop.
pub proof fn pools_keep_loops(plan: Plan, before: Draw, after: Draw) {
  require plan.lists_visits(),
    plan.is_pooled(),
    before.is_fair(plan),
    after.rearranges(before, plan)
  claim after.is_fair(plan)
  claim every team in 0..plan.teams() {
    if runs_every_loop(plan, before.picks_of(team)) { runs_every_loop(plan, after.picks_of(team)) }
  }

  prove every team in 0..plan.teams() {
    is_permutation(choices(plan, after.picks_of(team)), choices(plan, before.picks_of(team)))
  } by {
    keeps_choices(plan, before.picks_of(team), after.picks_of(team))
  }

  prove every team in 0..plan.teams() {
    if runs_every_loop(plan, before.picks_of(team)) { runs_every_loop(plan, after.picks_of(team)) }
  } by {
    keeps_loops(plan, before.picks_of(team), after.picks_of(team))
  }
}
