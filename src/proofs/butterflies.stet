// Why dealing and swapping within pools is fair to every team, and gives every runner every loop.
//
// `apart` has a copy of a fork for each of the plan's pools. A count over one of the plan's forks
// is added up from its copies, one at a time.
part of draw

spec fn all_visits(plan: Plan) -> [Int] { range_list(0, plan.visits.size) }

// The visits to a fork that are in the first so many copies, and have a pool to their stage.
spec fn butterfly_visits(plan: Plan, apart: Plan, fork: Int, copies: Int) -> Int {
  all_visits(plan).count(
    v => plan.fork_of(v) == fork and apart.fork_of(v) < copies and plan.pool_of(v).1 is not none
  )
}

proof fn counts_add(visits: [Int], f: fn(Int) -> Bool, g: fn(Int) -> Bool, both: fn(Int) -> Bool) {
  require every v in visits { Int(both(v)) == Int(f(v)) + Int(g(v)) }
  claim visits.count(both) == visits.count(f) + visits.count(g)

  if visits.size > 0 { counts_add(visits[..visits.size - 1], f, g, both) }
}

proof fn multiples_add(a: Int, b: Int, unit: Int) {
  require unit > 0, a >= 0, b >= 0, a % unit == 0
  claim (a + b) % unit == b % unit
  claim (a + b) / unit == a / unit + b / unit
}

// A copy whose pool has a stage has just that stage's visits.
proof fn is_on_one_stage(plan: Plan, apart: Plan, n: Int, fork: Int, stage: Int) {
  require apart.separates(plan), 0 <= n < apart.forks.size
  require apart.pool_for(plan, n) == (fork, some(stage))
  claim apart.forks[n].visits == plan.visits_on(stage, fork)
  claim shares_evenly(apart.forks[n])

  filter_same(
    all_visits(plan),
    v => apart.visits.get(v)?.fork == n,
    v => plan.stage_of(v) == stage and plan.fork_of(v) == fork,
  )
}

proof fn copy_size(apart: Plan, n: Int) {
  require apart.lists_visits(), 0 <= n < apart.forks.size
  claim apart.forks[n].visits.size == all_visits(apart).count(v => apart.fork_of(v) == n)
}

proof fn butterflies_share_evenly(plan: Plan, apart: Plan, fork: Int, copies: Int) {
  require apart.separates(plan), 0 <= copies <= apart.forks.size, plan.branch_count(fork) > 0
  claim butterfly_visits(plan, apart, fork, copies) % plan.branch_count(fork) == 0
  decreases copies

  if copies == 0 { return }

  n = copies - 1
  butterflies_share_evenly(plan, apart, fork, n)
  pool = apart.pool_for(plan, n)
  if pool.0 == fork and pool.1 is some(stage) {
    is_on_one_stage(plan, apart, n, fork, stage)
    copy_size(apart, n)
    counts_add(
      all_visits(plan),
      v => plan.fork_of(v) == fork and apart.fork_of(v) < n and plan.pool_of(v).1 is not none,
      v => apart.fork_of(v) == n,
      v => plan.fork_of(v) == fork and apart.fork_of(v) < copies and plan.pool_of(v).1 is not none,
    )
  }
}

// The fork's visits are a multiple of its branches, and so are its butterflies'. So the rest are
// too.
proof fn pool_shares_evenly(plan: Plan, apart: Plan, n: Int) {
  require plan.lists_visits(), every fork in plan.forks { shares_evenly(fork) }
  require apart.separates(plan), 0 <= n < apart.forks.size
  claim shares_evenly(apart.forks[n])

  (fork, own) = apart.pool_for(plan, n)
  if own is some(stage) {
    is_on_one_stage(plan, apart, n, fork, stage)
    return
  }

  copies = apart.forks.size
  butterflies_share_evenly(plan, apart, fork, copies)
  copy_size(apart, n)
  copy_size(plan, fork)
  counts_add(
    all_visits(plan),
    v => plan.fork_of(v) == fork and apart.fork_of(v) < copies and plan.pool_of(v).1 is not none,
    v => apart.fork_of(v) == n,
    v => plan.fork_of(v) == fork,
  )
}

proof fn counts_choice(plan: Plan, row: [Pick], choice: Choice) {
  claim choices(plan, row).count_of(choice)
    == all_visits(plan).count(v => choice_at(plan, row, v) == choice)
}

spec fn visits_below(plan: Plan, apart: Plan, fork: Int, copies: Int) -> Int {
  all_visits(plan).count(v => plan.fork_of(v) == fork and apart.fork_of(v) < copies)
}

spec fn chosen_below(plan: Plan, apart: Plan, row: [Pick], choice: Choice, copies: Int) -> Int {
  all_visits(plan).count(v => choice_at(plan, row, v) == choice and apart.fork_of(v) < copies)
}

proof fn first_shares_add_up(plan: Plan, apart: Plan, row: [Pick], choice: Choice, copies: Int) {
  require apart.separates(plan), every fork in apart.forks { shares_evenly(fork) }
  require has_shares(apart, row, apart.forks.size)
  require 0 <= copies <= apart.forks.size, plan.branch_count(choice.0) > 0
  claim chosen_below(plan, apart, row, choice, copies)
    == if choice.1 < plan.branch_count(choice.0) {
      visits_below(plan, apart, choice.0, copies) / plan.branch_count(choice.0)
    } else {
      0
    }

  decreases copies

  (fork, pick) = choice
  if copies == 0 {
    prove visits_below(plan, apart, fork, 0) == 0 and chosen_below(plan, apart, row, choice, 0) == 0
    return
  }

  n = copies - 1
  first_shares_add_up(plan, apart, row, choice, n)
  if apart.pool_for(plan, n).0 == fork {
    copy_size(apart, n)
    counts_choice(apart, row, (n, pick))
    counts_add(
      all_visits(plan),
      v => plan.fork_of(v) == fork and apart.fork_of(v) < n,
      v => apart.fork_of(v) == n,
      v => plan.fork_of(v) == fork and apart.fork_of(v) < copies,
    )
    counts_add(
      all_visits(plan),
      v => choice_at(plan, row, v) == choice and apart.fork_of(v) < n,
      v => choice_at(apart, row, v) == (n, pick),
      v => choice_at(plan, row, v) == choice and apart.fork_of(v) < copies,
    )
    multiples_add(
      apart.forks[n].visits.size,
      visits_below(plan, apart, fork, n),
      plan.branch_count(fork),
    )
  } else {
    prove visits_below(plan, apart, fork, copies) == visits_below(plan, apart, fork, n)
    prove chosen_below(plan, apart, row, choice, copies)
      == chosen_below(plan, apart, row, choice, n)
  }
}

proof fn pool_share_adds_up(plan: Plan, apart: Plan, row: [Pick], choice: Choice) {
  require plan.lists_visits(), every fork in plan.forks { shares_evenly(fork) }
  require apart.separates(plan), every fork in apart.forks { shares_evenly(fork) }
  require has_shares(apart, row, apart.forks.size), 0 <= choice.0 < plan.forks.size
  claim choices(plan, row).count_of(choice) == share(plan.forks[choice.0], choice.1)

  first_shares_add_up(plan, apart, row, choice, apart.forks.size)
  copy_size(plan, choice.0)
  counts_choice(plan, row, choice)
  prove visits_below(plan, apart, choice.0, apart.forks.size) == plan.forks[choice.0].visits.size
  prove chosen_below(plan, apart, row, choice, apart.forks.size)
    == choices(plan, row).count_of(choice)
}

proof fn pool_shares_add_up(plan: Plan, apart: Plan, row: [Pick]) {
  require plan.lists_visits(), every fork in plan.forks { shares_evenly(fork) }
  require apart.separates(plan), every fork in apart.forks { shares_evenly(fork) }
  require has_shares(apart, row, apart.forks.size)
  claim has_shares(plan, row, plan.forks.size)

  prove every choice: Choice {
    if 0 <= choice.0 < plan.forks.size {
      choices(plan, row).count_of(choice) == share(plan.forks[choice.0], choice.1)
    }
  } by {
    pool_share_adds_up(plan, apart, row, choice)
  }
}

// Returns the copy that a butterfly has to itself.
spec fn copy_for(plan: Plan, apart: Plan, stage: Int, fork: Int) -> Int {
  apart.fork_of(plan.visits_on(stage, fork).first() else -1)
}

proof fn counts_loops(plan: Plan, apart: Plan, row: [Pick], stage: Int, fork: Int) {
  spec visits = plan.visits_on(stage, fork)
  spec n = copy_for(plan, apart, stage, fork)

  require apart.separates(plan)
  require visits.size > 0, plan.branch_count(fork) > 0, visits.size % plan.branch_count(fork) == 0

  claim 0 <= n < apart.forks.size
    and apart.forks[n].visits == visits
    and apart.forks[n].branches.size == plan.branch_count(fork)
  claim every pick: Pick {
    visits.count(visit => (row.get(visit) else 0) == pick)
      == choices(apart, row).count_of((n, pick))
  }

  is_on_one_stage(plan, apart, n, fork, stage)
  prove every pick: Pick {
    visits.count(visit => (row.get(visit) else 0) == pick)
      == choices(apart, row).count_of((n, pick))
  } by {
    counts_choice(apart, row, (n, pick))
  }
}

proof fn pool_shares_run_every_loop(plan: Plan, apart: Plan, row: [Pick]) {
  require apart.separates(plan), has_shares(apart, row, apart.forks.size)
  claim runs_every_loop(plan, row)

  prove every stage: Int {
    every index, fork in plan.forks {
      runs_evenly(row, plan.visits_on(stage, index), fork.branches.size)
    }
  } by {
    if plan.visits_on(stage, index).size > 0
        and fork.branches.size > 0
        and plan.visits_on(stage, index).size % fork.branches.size == 0 {
      counts_loops(plan, apart, row, stage, index)
    }
  }
}

proof fn keeps_loops(plan: Plan, apart: Plan, before: [Pick], after: [Pick]) {
  require apart.separates(plan), is_permutation(choices(apart, after), choices(apart, before))
  require runs_every_loop(plan, before)
  claim runs_every_loop(plan, after)

  prove every stage: Int {
    every index, fork in plan.forks {
      runs_evenly(after, plan.visits_on(stage, index), fork.branches.size)
    }
  } by {
    if plan.visits_on(stage, index).size > 0
        and fork.branches.size > 0
        and plan.visits_on(stage, index).size % fork.branches.size == 0 {
      counts_loops(plan, apart, before, stage, index)
      counts_loops(plan, apart, after, stage, index)
    }
  }
}

spec fn as_written(plan: Plan, apart: Plan, choice: Choice) -> Choice {
  (apart.pool_for(plan, choice.0).0, choice.1)
}

proof fn keeps_choices(plan: Plan, apart: Plan, before: [Pick], after: [Pick]) {
  require apart.separates(plan), is_permutation(choices(apart, after), choices(apart, before))
  claim is_permutation(choices(plan, after), choices(plan, before))

  prove every v in 0..plan.visits.size {
    apart.pool_for(plan, apart.fork_of(v)).0 == plan.fork_of(v)
  }

  prove choices(plan, after) == choices(apart, after).map(choice => as_written(plan, apart, choice))
  prove choices(plan, before)
    == choices(apart, before).map(choice => as_written(plan, apart, choice))

  // Equal choices at the copies are still equal once each copy is named by its fork.
  permutation_map(
    choices(apart, after),
    choices(apart, before),
    choice => as_written(plan, apart, choice),
  )
}
