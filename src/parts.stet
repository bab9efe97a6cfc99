// Splits a plan into parts that share no sequence, so that each can be balanced by itself.
//
// A sequence belongs to the part that has its last checkpoint. A pool is in the same part as the
// last checkpoint of every sequence through it, so a swap changes no other part's counts.
import graph { UnionFind }
import ./draw { Draw }
import ./plan { Checkpoint, Plan, Step }

pub data Part {
  // It has just the part's pools, and the steps that its sequences are on.
  plan: Plan,
  // The numbers that its pools and visits have in the whole plan.
  pools: List<Int>,
  visits: List<Int>,
  // For each checkpoint, whether the sequences that end there are this part's.
  owns: List<Bool>,
}

// It has every visit of each of its pools.
pub spec fn Part.is_part_of(self, whole: Plan) -> Bool {
  @visits == whole.visits_in_any(@pools) and @plan.renumbers(whole, @pools, @visits)
}

pub fn Part.draw(self, whole: Draw) -> Draw { whole.only(@plan.teams(), @visits) }

pub fn split(plan: Plan, length: Size, max_parts: Size) -> List<Part> {
  require length >= 2, max_parts > 0
  proved require plan.lists_pools()
  claim every part in result { part.is_part_of(plan) }

  // The first part also takes the checkpoints that no fork affects.
  labels = linked(plan, length).labels(plan.pools.size + plan.names.size)
  var numbers = Map<Size, Int>()
  for label in labels[..plan.pools.size] {
    _ = numbers.get_or_insert(label, numbers.size % max_parts)
  }

  owners = labels.map(label => numbers.get(label) else 0)

  List.filled_by(numbers.size.clamp(1, max_parts), part => {
    is_own = owners.map(owner => owner == part)
    cut_out(plan, length, is_own[..plan.pools.size], is_own[plan.pools.size..])
  })
}

// The pools are numbered first, and then the checkpoints.
fn linked(plan: Plan, length: Size) -> UnionFind {
  var sets = UnionFind.new()
  for index, pool in plan.pools {
    for checkpoint in plan.forks[pool.fork].branches.flatten() {
      _ = sets.union(index, plan.pools.size + checkpoint)
    }
  }

  for steps in plan.stages {
    var last_pool = 0, in_reach = 0
    for step in steps {
      match step {
        :checkpoint(checkpoint) => if in_reach > 0 {
          _ = sets.union(last_pool, plan.pools.size + checkpoint)
          in_reach -= 1
        }
        :visit(visit) => {
          if in_reach > 0 { _ = sets.union(last_pool, plan.pool_numbers[visit]) }
          (last_pool, in_reach) = (plan.pool_numbers[visit], length - 1)
        }
      }
    }
  }

  sets
}

fn cut_out(plan: Plan, length: Size, has_pool: [Bool], owns: [Bool]) -> Part {
  proved require plan.lists_pools()
  claim result.is_part_of(plan)

  stages = plan.stages.map(steps => {
    var kept = List<Step>(), lead_in = 0
    for step in reverse steps {
      is_own = match step {
        :checkpoint(checkpoint) => owns[checkpoint]
        :visit(visit) => has_pool[plan.pool_numbers[visit]]
      }

      if is_own or lead_in > 0 { kept.push(step) }
      lead_in = if is_own { length - 1 } else { max(lead_in - 1, 0) }
    }

    kept.reversed()
  })

  (pools, visits) = chosen_pools(plan, has_pool)
  Part { plan: plan.with_stages(stages, pools, visits), pools, visits, owns }
}

// Returns the numbers of some of a plan's pools, and of their visits.
fn chosen_pools(plan: Plan, has_pool: [Bool]) -> (List<Int>, List<Int>) {
  proved require plan.lists_pools()
  claim result.1 == plan.visits_in_any(result.0)

  var pools = List<Int>(), visits = List<Int>()
  for pool in 0..plan.pools.size {
    invariant every other: Int {
      pools.has(other) == (0 <= other < pool and has_pool.get(other) == true)
    }

    if has_pool[pool] { pools.push(pool) }
  }

  for visit, pool in plan.pool_numbers {
    if has_pool[pool] { visits.push(visit) }
  }

  (pools, visits)
}
