// Why dealing and swapping within pools is fair to every team, and gives every runner every loop.
//
// A count over one of the plan's forks is added up from its pools, one at a time.
part of draw

spec fn all_visits(plan: Plan) -> [Int] { range_list(0, plan.visits.size) }

// The visits to a fork that are in the first so many pools, and have one to their stage.
spec fn butterfly_visits(plan: Plan, fork: Int, pools: Int) -> Int {
  all_visits(plan).count(
    v => plan.fork_of(v) == fork
      and plan.pool_number(v) < pools
      and plan.pool_of(v).own_stage is not none
  )
}

proof fn counts_add(visits: [Int], f: fn(Int) -> Bool, g: fn(Int) -> Bool, both: fn(Int) -> Bool) {
  require every v in visits { Int(both(v)) == Int(f(v)) + Int(g(v)) }
  claim visits.count(both) == visits.count(f) + visits.count(g)

  if visits.size > 0 { counts_add(visits[..visits.size - 1], f, g, both) }
}

proof fn multiples_add(a: Int, b: Int, unit: Int) {
  require unit > 0, a >= 0, b >= 0, a % unit == 0
  claim (a + b) % unit == b % unit
  claim (a + b) / unit == a / unit + b / unit
}

// A pool that has a stage has just that stage's visits.
proof fn is_on_one_stage(plan: Plan, n: Int, fork: Int, stage: Int) {
  require plan.is_pooled(), 0 <= n < plan.pools.size
  require plan.key_of(n).fork == fork, plan.key_of(n).own_stage == stage
  claim plan.pools[n].visits == plan.visits_on(stage, fork)
  claim can_be_dealt(plan, plan.pools[n])

  filter_same(
    all_visits(plan),
    v => plan.pool_numbers.get(v) == n,
    v => plan.stage_of(v) == stage and plan.fork_of(v) == fork,
  )
}

proof fn pool_size(plan: Plan, n: Int) {
  require plan.lists_pools(), 0 <= n < plan.pools.size
  claim plan.pools[n].visits.size == all_visits(plan).count(v => plan.pool_number(v) == n)
}

proof fn fork_size(plan: Plan, fork: Int) {
  require plan.lists_visits(), 0 <= fork < plan.forks.size
  claim plan.forks[fork].visits.size == all_visits(plan).count(v => plan.fork_of(v) == fork)
}

proof fn butterflies_share_evenly(plan: Plan, fork: Int, pools: Int) {
  require plan.is_pooled(), 0 <= pools <= plan.pools.size, plan.branch_count(fork) > 0
  claim butterfly_visits(plan, fork, pools) % plan.branch_count(fork) == 0
  decreases pools

  if pools == 0 { return }

  n = pools - 1
  butterflies_share_evenly(plan, fork, n)
  key = plan.key_of(n)
  if key.fork == fork and key.own_stage is some(stage) {
    is_on_one_stage(plan, n, fork, stage)
    pool_size(plan, n)
    counts_add(
      all_visits(plan),
      v => plan.fork_of(v) == fork
        and plan.pool_number(v) < n
        and plan.pool_of(v).own_stage is not none,
      v => plan.pool_number(v) == n,
      v => plan.fork_of(v) == fork
        and plan.pool_number(v) < pools
        and plan.pool_of(v).own_stage is not none,
    )
  }
}

// The fork's visits are a multiple of its branches, and so are its butterflies'. So the rest are
// too.
proof fn pool_shares_evenly(plan: Plan, n: Int) {
  require plan.lists_visits(), every fork in plan.forks { shares_evenly(fork) }
  require plan.is_pooled(), 0 <= n < plan.pools.size
  claim can_be_dealt(plan, plan.pools[n])

  PoolKey { fork, own_stage } = plan.key_of(n)
  if own_stage is some(stage) {
    is_on_one_stage(plan, n, fork, stage)
    return
  }

  pools = plan.pools.size
  butterflies_share_evenly(plan, fork, pools)
  pool_size(plan, n)
  fork_size(plan, fork)
  counts_add(
    all_visits(plan),
    v => plan.fork_of(v) == fork
      and plan.pool_number(v) < pools
      and plan.pool_of(v).own_stage is not none,
    v => plan.pool_number(v) == n,
    v => plan.fork_of(v) == fork,
  )
}

proof fn counts_choice(plan: Plan, row: [Pick], choice: Choice) {
  claim choices(plan, row).count_of(choice)
    == all_visits(plan).count(v => choice_at(plan, row, v) == choice)
}

proof fn counts_pool_choice(plan: Plan, row: [Pick], choice: Choice) {
  require plan.lists_pools()
  claim pool_choices(plan, row).count_of(choice)
    == all_visits(plan).count(v => pool_choice_at(plan, row, v) == choice)
}

spec fn visits_below(plan: Plan, fork: Int, pools: Int) -> Int {
  all_visits(plan).count(v => plan.fork_of(v) == fork and plan.pool_number(v) < pools)
}

spec fn chosen_below(plan: Plan, row: [Pick], choice: Choice, pools: Int) -> Int {
  all_visits(plan).count(v => choice_at(plan, row, v) == choice and plan.pool_number(v) < pools)
}

proof fn first_shares_add_up(plan: Plan, row: [Pick], choice: Choice, pools: Int) {
  require plan.is_pooled(), every pool in plan.pools { can_be_dealt(plan, pool) }
  require has_pool_shares(plan, row, plan.pools.size)
  require 0 <= pools <= plan.pools.size, plan.branch_count(choice.0) > 0
  claim chosen_below(plan, row, choice, pools)
    == if choice.1 < plan.branch_count(choice.0) {
      visits_below(plan, choice.0, pools) / plan.branch_count(choice.0)
    } else {
      0
    }

  decreases pools

  (fork, pick) = choice
  if pools == 0 {
    prove visits_below(plan, fork, 0) == 0 and chosen_below(plan, row, choice, 0) == 0
    return
  }

  n = pools - 1
  first_shares_add_up(plan, row, choice, n)
  if plan.key_of(n).fork == fork {
    pool_size(plan, n)
    counts_pool_choice(plan, row, (n, pick))
    counts_add(
      all_visits(plan),
      v => plan.fork_of(v) == fork and plan.pool_number(v) < n,
      v => plan.pool_number(v) == n,
      v => plan.fork_of(v) == fork and plan.pool_number(v) < pools,
    )
    counts_add(
      all_visits(plan),
      v => choice_at(plan, row, v) == choice and plan.pool_number(v) < n,
      v => pool_choice_at(plan, row, v) == (n, pick),
      v => choice_at(plan, row, v) == choice and plan.pool_number(v) < pools,
    )
    multiples_add(plan.pools[n].visits.size, visits_below(plan, fork, n), plan.branch_count(fork))
  } else {
    prove visits_below(plan, fork, pools) == visits_below(plan, fork, n)
    prove chosen_below(plan, row, choice, pools) == chosen_below(plan, row, choice, n)
  }
}

proof fn pool_share_adds_up(plan: Plan, row: [Pick], choice: Choice) {
  require plan.lists_visits(), every fork in plan.forks { shares_evenly(fork) }
  require plan.is_pooled(), every pool in plan.pools { can_be_dealt(plan, pool) }
  require has_pool_shares(plan, row, plan.pools.size), 0 <= choice.0 < plan.forks.size
  claim choices(plan, row).count_of(choice) == share(plan.forks[choice.0], choice.1)

  first_shares_add_up(plan, row, choice, plan.pools.size)
  fork_size(plan, choice.0)
  counts_choice(plan, row, choice)
  prove visits_below(plan, choice.0, plan.pools.size) == plan.forks[choice.0].visits.size
  prove chosen_below(plan, row, choice, plan.pools.size) == choices(plan, row).count_of(choice)
}

proof fn pool_shares_add_up(plan: Plan, row: [Pick]) {
  require plan.lists_visits(), every fork in plan.forks { shares_evenly(fork) }
  require plan.is_pooled(), every pool in plan.pools { can_be_dealt(plan, pool) }
  require has_pool_shares(plan, row, plan.pools.size)
  claim has_shares(plan, row, plan.forks.size)

  prove every choice: Choice {
    if 0 <= choice.0 < plan.forks.size {
      choices(plan, row).count_of(choice) == share(plan.forks[choice.0], choice.1)
    }
  } by {
    pool_share_adds_up(plan, row, choice)
  }
}

// Returns the pool that a butterfly has to itself.
spec fn own_pool(plan: Plan, stage: Int, fork: Int) -> Int {
  plan.pool_number(plan.visits_on(stage, fork).first() else -1)
}

proof fn counts_loops(plan: Plan, row: [Pick], stage: Int, fork: Int) {
  spec visits = plan.visits_on(stage, fork)
  spec n = own_pool(plan, stage, fork)

  require plan.is_pooled()
  require visits.size > 0, plan.branch_count(fork) > 0, visits.size % plan.branch_count(fork) == 0

  claim 0 <= n < plan.pools.size and plan.pools[n].visits == visits and plan.pools[n].fork == fork
  claim every pick: Pick {
    visits.count(visit => (row.get(visit) else 0) == pick)
      == pool_choices(plan, row).count_of((n, pick))
  }

  is_on_one_stage(plan, n, fork, stage)
  prove every pick: Pick {
    visits.count(visit => (row.get(visit) else 0) == pick)
      == pool_choices(plan, row).count_of((n, pick))
  } by {
    counts_pool_choice(plan, row, (n, pick))
    prove visits == all_visits(plan).filter(v => plan.pool_numbers.get(v) == n)
    count_same(
      all_visits(plan),
      v => pool_choice_at(plan, row, v) == (n, pick),
      v => plan.pool_numbers.get(v) == n and (row.get(v) else 0) == pick,
    )
  }
}

proof fn pool_shares_run_every_loop(plan: Plan, row: [Pick]) {
  require plan.is_pooled(), has_pool_shares(plan, row, plan.pools.size)
  claim runs_every_loop(plan, row)

  prove every stage: Int {
    every index, fork in plan.forks {
      runs_evenly(row, plan.visits_on(stage, index), fork.branches.size)
    }
  } by {
    if plan.visits_on(stage, index).size > 0
        and fork.branches.size > 0
        and plan.visits_on(stage, index).size % fork.branches.size == 0 {
      counts_loops(plan, row, stage, index)
    }
  }
}

proof fn keeps_loops(plan: Plan, before: [Pick], after: [Pick]) {
  require plan.is_pooled(), is_permutation(pool_choices(plan, after), pool_choices(plan, before))
  require runs_every_loop(plan, before)
  claim runs_every_loop(plan, after)

  prove every stage: Int {
    every index, fork in plan.forks {
      runs_evenly(after, plan.visits_on(stage, index), fork.branches.size)
    }
  } by {
    if plan.visits_on(stage, index).size > 0
        and fork.branches.size > 0
        and plan.visits_on(stage, index).size % fork.branches.size == 0 {
      counts_loops(plan, before, stage, index)
      counts_loops(plan, after, stage, index)
    }
  }
}

spec fn at_fork(plan: Plan, choice: Choice) -> Choice { (plan.key_of(choice.0).fork, choice.1) }

proof fn keeps_choices(plan: Plan, before: [Pick], after: [Pick]) {
  require plan.is_pooled(), is_permutation(pool_choices(plan, after), pool_choices(plan, before))
  claim is_permutation(choices(plan, after), choices(plan, before))

  prove every v in 0..plan.visits.size { plan.key_of(plan.pool_number(v)).fork == plan.fork_of(v) }

  prove choices(plan, after) == pool_choices(plan, after).map(choice => at_fork(plan, choice))
  prove choices(plan, before) == pool_choices(plan, before).map(choice => at_fork(plan, choice))

  // Equal choices in the pools are still equal once each pool is named by its fork.
  permutation_map(
    pool_choices(plan, after),
    pool_choices(plan, before),
    choice => at_fork(plan, choice),
  )
}
