// Makes a smaller plan out of some of a plan's pools, for a part that's balanced by itself.
part of plan

// Returns a plan with other stages, which have just these pools and visits. It numbers those and
// their forks afresh, in the same order.
pub fn Plan.with_stages(self, take stages: List<List<Step>>, pools: [Int], visits: [Int]) -> Plan {
  proved require every visit in visits { pools.has(@pool_number(visit)) }
  claim result.renumbers(self, pools, visits)

  forks = Set.of(pools.map(pool => @pools[pool].fork)).keys()
  (fork_numbers, visit_numbers) = (positions(forks, @forks.size), positions(visits, @visits.size))
  var plan = Plan { bibs: @bibs, names: @names }
  plan.forks = forks.map(fork => Fork { ..@forks[fork], visits: [] })
  for visit in visits {
    _ = plan.add_visit(Visit { ..@visits[visit], fork: fork_numbers[@visits[visit].fork] })
  }

  pool_numbers = positions(pools, @pools.size)
  plan.pool_numbers = visits.map(visit => pool_numbers[@pool_numbers[visit]])
  plan.pools = list_pools(pools.map(pool => fork_numbers[@pools[pool].fork]), plan.pool_numbers)

  for edit steps in stages {
    for at, edit step in steps {
      :visit(visit) = step else continue
      step = :visit(visit_numbers[visit])
      plan.visits[visit_numbers[visit]].step = at
    }
  }

  plan.stages = stages
  plan
}

// Its pools and visits have these numbers in the whole plan, where each visit is in the same pool.
pub spec fn Plan.renumbers(self, whole: Plan, pools: [Int], visits: [Int]) -> Bool {
  @teams() == whole.teams() and @pool_numbers.size == visits.size and every n, visit in visits {
    0 <= @pool_number(n) < pools.size and pools[@pool_number(n)] == whole.pool_number(visit)
  }
}

// Returns where each number below `end` is among the chosen ones, or -1 if it isn't.
fn positions(chosen: [Int], end: Size) -> List<Int> {
  claim every number in chosen {
    0 <= number < result.size
      and 0 <= result[number] < chosen.size
      and chosen[result[number]] == number
  }

  var found = List.filled(end, -1)
  for n, number in chosen { found[number] = n }
  found
}
