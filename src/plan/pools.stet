// Sorts a plan's visits into pools, which is all that the butterfly rule takes.
//
// A stage whose visits to a fork are a whole multiple of its branches has a pool to itself, and the
// fork's other visits share one. Branches are dealt and swapped only within a pool, so a loop never
// moves from one runner to another.
part of plan

// What the visits in one pool have in common. It has no stage if several stages share the pool.
pub data PoolKey { fork: Int, own_stage: Int? }

pub spec fn Plan.pool_of(self, visit: Int) -> PoolKey {
  (stage, fork) = (@stage_of(visit), @fork_of(visit))
  branches = @branch_count(fork)
  is_butterfly = branches > 0 and @visits_on(stage, fork).size % branches == 0
  PoolKey { fork, own_stage: if is_butterfly { some(stage) } else { none } }
}

// Two visits are in one pool just if the rule above says so, and no pool is empty.
pub spec fn Plan.is_pooled(self) -> Bool {
  @lists_pools() and every number, pool in @pools {
    key = @key_of(number)
    pool.visits.size > 0 and pool.fork == key.fork and every visit in 0..@visits.size {
      (@pool_number(visit) == number) == (@pool_of(visit) == key)
    }
  }
}

pub spec fn Plan.key_of(self, pool: Int) -> PoolKey {
  @pool_of(@pools.get(pool)?.visits.first() else -1)
}

pub spec fn Plan.pool_number(self, visit: Int) -> Int { @pool_numbers.get(visit) else -1 }

// Each visit is listed by its own pool, and by no other.
pub spec fn Plan.lists_pools(self) -> Bool {
  @pool_numbers.size == @visits.size and lists_each_visit(@pools, @pool_numbers)
}

spec fn lists_each_visit(pools: [Pool], numbers: [Int]) -> Bool {
  (every number in numbers { 0 <= number < pools.size })
    and every number, pool in pools { pool.visits == visits_in(numbers, number) }
}

pub spec fn visits_in(numbers: [Int], pool: Int) -> [Int] {
  range_list(0, numbers.size).filter(visit => numbers.get(visit) == pool)
}

pub spec fn Plan.visits_in_any(self, pools: [Int]) -> [Int] {
  range_list(0, @pool_numbers.size).filter(visit => pools.has(@pool_number(visit)))
}

// Returns the visits whose branches may be exchanged with this one's, itself included.
pub inline fn Plan.partners(self, visit: Int) -> [Int] { @pools[@pool_numbers[visit]].visits }

pub inline fn Plan.are_partners(self, first: Int, second: Int) -> Bool {
  @pool_numbers[first] == @pool_numbers[second]
}

fn Plan.find_pools(edit self) {
  claim @is_pooled()

  keys = @pool_keys()
  (distinct, numbers) = numbered(keys)
  @pool_numbers = keys.map(key => numbers[key])
  @pools = list_pools(distinct.map(key => key.fork), @pool_numbers)
  prove every visit, key in keys { key == @pool_of(visit) }
  prove every pool in @pools { pool.visits.size > 0 }
  prove every number, key in distinct { @key_of(number) == key }
}

// Returns the key of each visit's pool.
fn Plan.pool_keys(self) -> List<PoolKey> {
  claim result.size == @visits.size and every visit, key in result { key == @pool_of(visit) }

  var counts = Map<(Int, Int), Int>()
  for n, visit in @visits {
    invariant every place: (Int, Int) {
      (counts.get(place) else 0)
        == range_list(0, n).count(v => @stage_of(v) == place.0 and @fork_of(v) == place.1)
    }

    counts.increment((visit.stage, visit.fork))
  }

  @visits.map(visit => {
    is_butterfly = counts[(visit.stage, visit.fork)] % @forks[visit.fork].branches.size == 0
    PoolKey { fork: visit.fork, own_stage: if is_butterfly { some(visit.stage) } else { none } }
  })
}

// Lists each key once, fork by fork, and says where each is in that list.
fn numbered(keys: [PoolKey]) -> (List<PoolKey>, Map<PoolKey, Int>) {
  claim every n, key in result.0 { keys.has(key) and result.1.get(key) == n }
  claim every key in keys { result.0.has(key) }

  var distinct = List<PoolKey>(), numbers = Map<PoolKey, Int>()
  for key in keys.sorted_by(key => key.fork) {
    if numbers.has(key) { continue }
    numbers[key] = distinct.size
    distinct.push(key)
  }

  (distinct, numbers)
}

// Makes a pool at each of `forks`, and puts each visit in the one that `numbers` gives it.
fn list_pools(forks: [Int], numbers: [Int]) -> List<Pool> {
  claim result.size == forks.size and every n, pool in result { pool.fork == forks[n] }
  claim lists_each_visit(result, numbers)

  var pools = forks.map(fork => Pool { fork, visits: [] })
  for visit, number in numbers {
    invariant pools.size == forks.size and every n, pool in pools {
      pool.fork == forks[n] and pool.visits == range_list(0, visit).filter(v => numbers.get(v) == n)
    }

    pools[number].visits.push(visit)
  }

  pools
}
