// Why a deal gives every team its share of each branch, and why those give it the same legs.
part of draw

spec fn is_deck(deck: [Pick], visits: Int, branches: Int) -> Bool {
  deck.size == visits
    and every pick: Pick { deck.count_of(pick) == even_share(visits, branches, pick) }
}

proof fn counts_in_turn(deck: [Pick], branches: Int, pick: Pick) {
  require branches > 0, every n in 0..deck.size { deck[n] == n % branches }
  claim deck.count_of(pick)
    == if pick < branches { deck.size / branches + Int(pick < deck.size % branches) } else { 0 }

  if deck.size > 0 { counts_in_turn(deck[..deck.size - 1], branches, pick) }
}

spec fn is_rising(visits: [Int]) -> Bool {
  every j in 0..visits.size {
    every i in 0..j { visits[i] < visits[j] }
  }
}

// The row has these picks at these visits, and is otherwise as it was.
spec fn is_patched(row: [Pick], before: [Pick], visits: [Int], picks: [Pick]) -> Bool {
  row.size == before.size
    and (every visit in 0..row.size { visits.has(visit) or row[visit] == before[visit] })
    and if is_rising(visits) {
      every n, visit in visits { row.get(visit) == picks.get(n) }
    }
}

spec fn choices_at(plan: Plan, visits: [Int], picks: [Pick]) -> [Choice] {
  range_list(0, visits.size).map(n => (plan.pool_number(visits[n]), picks.get(n) else 0))
}

// Patching all of some pools' visits replaces the choices at those pools, and leaves the others.
proof fn patches_choices(
  plan: Plan,
  pools: [Int],
  visits: [Int],
  picks: [Pick],
  before: [Pick],
  row: [Pick],
  choice: Choice,
) {
  require visits == plan.visits_in_any(pools), is_patched(row, before, visits, picks)
  claim pool_choices(plan, row).count_of(choice)
    == if pools.has(choice.0) {
      choices_at(plan, visits, picks).count_of(choice)
    } else {
      pool_choices(plan, before).count_of(choice)
    }

  all = range_list(0, plan.pool_numbers.size)
  prove is_rising(visits)
  prove pool_choices(plan, row).count_of(choice)
    == all.count(v => pool_choice_at(plan, row, v) == choice)
  if pools.has(choice.0) {
    prove choices_at(plan, visits, picks) == visits.map(v => pool_choice_at(plan, row, v))
    prove all.count(v => pool_choice_at(plan, row, v) == choice)
      == visits.count(v => pool_choice_at(plan, row, v) == choice)
  } else {
    count_same(
      all,
      v => pool_choice_at(plan, row, v) == choice,
      v => pool_choice_at(plan, before, v) == choice,
    )
  }
}

proof fn deals_shares(plan: Plan, pool: Size, deck: [Pick], before: [Pick], row: [Pick]) {
  require plan.lists_pools(),
    pool < plan.pools.size,
    is_deck(deck, plan.pools[pool].visits.size, plan.branch_count(plan.pools[pool].fork))
  require has_pool_shares(plan, before, pool),
    is_patched(row, before, plan.pools[pool].visits, deck)
  claim has_pool_shares(plan, row, pool + 1)

  visits = plan.pools[pool].visits
  prove visits == plan.visits_in_any([pool])
  prove choices_at(plan, visits, deck) == deck.map(pick => (pool, pick))
  prove every choice: Choice {
    pool_choices(plan, row).count_of(choice)
      == if choice.0 == pool {
        deck.count_of(choice.1)
      } else {
        pool_choices(plan, before).count_of(choice)
      }
  } by {
    patches_choices(plan, [pool], visits, deck, before, row, choice)
  }
}

// A row has its share of a fork if its picks there are a whole deck.
proof fn takes_shares(plan: Plan, fork: Size, picks: [Pick], row: [Pick]) {
  require plan.lists_visits(), fork < plan.forks.size, has_shares(plan, row, fork)
  require row.size == plan.visits.size, picks == plan.forks[fork].visits.map(visit => row[visit])
  require is_deck(picks, plan.forks[fork].visits.size, plan.forks[fork].branches.size)
  claim has_shares(plan, row, fork + 1)

  prove every pick: Pick {
    choices(plan, row).count_of((fork, pick)) == picks.count_of(pick)
  } by {
    counts_choice(plan, row, (fork, pick))
    prove all_visits(plan).count(v => choice_at(plan, row, v) == (fork, pick))
      == plan.forks[fork].visits.count(v => (row.get(v) else 0) == pick)
  }
}

proof fn puts_choices_back(
  plan: Plan,
  part: Part,
  dealt: [Pick],
  cut: [Pick],
  balanced: [Pick],
  before: [Pick],
  after: [Pick],
) {
  require part.is_part_of(plan)
  require is_permutation(pool_choices(plan, before), pool_choices(plan, dealt))
  require every n, visit in part.visits { cut.get(n) == dealt.get(visit) }
  require is_permutation(pool_choices(part.plan, balanced), pool_choices(part.plan, cut))
  require is_patched(after, before, part.visits, balanced)
  claim is_permutation(pool_choices(plan, after), pool_choices(plan, dealt))

  renumbers_choices(plan, part, balanced)
  renumbers_choices(plan, part, cut)
  permutation_map(
    pool_choices(part.plan, balanced),
    pool_choices(part.plan, cut),
    choice => in_whole(part, choice),
  )
  prove every choice: Choice {
    pool_choices(plan, after).count_of(choice)
      == pool_choices(plan, if part.pools.has(choice.0) { dealt } else { before }).count_of(choice)
  } by {
    patches_choices(plan, part.pools, part.visits, cut, dealt, dealt, choice)
    patches_choices(plan, part.pools, part.visits, balanced, before, after, choice)
  }
}

spec fn in_whole(part: Part, choice: Choice) -> Choice {
  (part.pools.get(choice.0) else -1, choice.1)
}

proof fn renumbers_choices(plan: Plan, part: Part, row: [Pick]) {
  require part.is_part_of(plan)
  claim pool_choices(part.plan, row).map(choice => in_whole(part, choice))
    == choices_at(plan, part.visits, row)
}

// How often a choice runs a leg, from the checkpoint before its fork to the one after.
spec fn times_chosen(plan: Plan, choice: Choice, leg: Leg) -> Int {
  (from, to) = plan.fork_ends(choice.0)
  legs_of([from] + plan.branch_of(choice.0, choice.1) + [to]).count_of(leg)
}

spec fn times_on_branches(plan: Plan, row: [Pick], visits: [Int], leg: Leg) -> Int {
  visits.sum(visit => times_chosen(plan, choice_at(plan, row, visit), leg))
}

// How often a leg is run apart from the forks.
spec fn times_fixed(plan: Plan, row: [Pick], steps: [Step], leg: Leg) -> Int {
  legs_of(passed_on(plan, row, steps)).count_of(leg)
    - times_on_branches(plan, row, visits_among(steps), leg)
}

// Going on from a checkpoint adds the legs that start there.
proof fn goes_on(plan: Plan, row: [Pick], steps: [Step], from: Checkpoint, more: [Step]) {
  require steps.size > 0, steps[steps.size - 1] == :checkpoint(from)
  claim legs_of(passed_on(plan, row, steps + more))
    == legs_of(passed_on(plan, row, steps)) + legs_of([from] + passed_on(plan, row, more))
}

proof fn adds_leg(
  plan: Plan,
  row: [Pick],
  steps: [Step],
  from: Checkpoint,
  to: Checkpoint,
  leg: Leg,
) {
  require steps.size > 0, steps[steps.size - 1] == :checkpoint(from)
  claim times_fixed(plan, row, steps + [:checkpoint(to)], leg)
    == times_fixed(plan, row, steps, leg) + legs_of([from, to]).count_of(leg)

  goes_on(plan, row, steps, from, [:checkpoint(to)])
  prove visits_among(steps + [:checkpoint(to)]) == visits_among(steps)
}

proof fn adds_visit(plan: Plan, row: [Pick], steps: [Step], visit: Int, more: [Step], leg: Leg) {
  require steps.size > 0,
    steps[steps.size - 1] == :checkpoint(plan.fork_ends(plan.fork_of(visit)).0)
  require more == [:visit(visit), :checkpoint(plan.fork_ends(plan.fork_of(visit)).1)]
  claim times_fixed(plan, row, steps + more, leg) == times_fixed(plan, row, steps, leg)

  (from, to) = plan.fork_ends(plan.fork_of(visit))
  goes_on(plan, row, steps, from, more)
  prove [from] + passed_on(plan, row, more) == [from] + passed_at(plan, row, :visit(visit)) + [to]
  prove visits_among(steps + more) == visits_among(steps) + [visit]
}

// No pick changes the legs that a stage has apart from its forks.
proof fn stage_is_fixed(plan: Plan, a: [Pick], b: [Pick], steps: [Step], leg: Leg) {
  require plan.has_same_ends(steps)
  claim times_fixed(plan, a, steps, leg) == times_fixed(plan, b, steps, leg)
  decreases steps.size

  if steps.size < 2 { return }

  if steps[steps.size - 2] is :visit(visit) {
    (earlier, more) = (steps[..steps.size - 2], steps[steps.size - 2..])
    stage_is_fixed(plan, a, b, earlier, leg)
    adds_visit(plan, a, earlier, visit, more, leg)
    adds_visit(plan, b, earlier, visit, more, leg)
  }

  if steps[steps.size - 2] is :checkpoint(from) and steps[steps.size - 1] is :checkpoint(to) {
    earlier = steps[..steps.size - 1]
    stage_is_fixed(plan, a, b, earlier, leg)
    adds_leg(plan, a, earlier, from, to, leg)
    adds_leg(plan, b, earlier, from, to, leg)
  }
}

proof fn stages_are_fixed(plan: Plan, a: [Pick], b: [Pick], stages: [List<Step>], leg: Leg) {
  require every steps in stages { plan.has_same_ends(steps) }

  spec visits = stages.flat_map(steps => visits_among(steps))
  claim legs_on(plan, a, stages).count_of(leg) - times_on_branches(plan, a, visits, leg)
    == legs_on(plan, b, stages).count_of(leg) - times_on_branches(plan, b, visits, leg)

  if stages.last() is some(last) {
    stages_are_fixed(plan, a, b, stages[..stages.size - 1], leg)
    stage_is_fixed(plan, a, b, last, leg)
  }
}

proof fn equal_shares_give_equal_legs(plan: Plan, a: [Pick], b: [Pick]) {
  require plan.is_fair(), has_shares(plan, a, plan.forks.size), has_shares(plan, b, plan.forks.size)
  claim is_permutation(legs_on(plan, a, plan.stages), legs_on(plan, b, plan.stages))

  prove is_permutation(choices(plan, a), choices(plan, b))
  prove every leg: Leg {
    legs_on(plan, a, plan.stages).count_of(leg) == legs_on(plan, b, plan.stages).count_of(leg)
  } by {
    stages_are_fixed(plan, a, b, plan.stages, leg)
    permutation_sum(choices(plan, a), choices(plan, b), choice => times_chosen(plan, choice, leg))
  }
}
