// Splits a plan into parts that share no sequence, so that each can be balanced by itself.
//
// A sequence belongs to the part that has its last checkpoint. A fork is in the same part as the
// last checkpoint of every sequence through it, so a swap changes no other part's counts.
import graph { UnionFind }
import ./draw { Draw }
import ./plan { Checkpoint, Plan, Step }

pub data Part {
  // It has just the part's forks, and the steps that its sequences are on.
  plan: Plan,
  // The numbers that its forks and visits have in the whole plan.
  forks: List<Int>,
  visits: List<Int>,
  // For each checkpoint, whether the sequences that end there are this part's.
  owns: List<Bool>,
}

// It has every visit to each of its forks.
pub spec fn Part.is_part_of(self, whole: Plan) -> Bool {
  @visits == whole.visits_to_any(@forks) and @plan.renumbers(whole, @forks, @visits)
}

pub fn Part.draw(self, whole: Draw) -> Draw { whole.only(@plan.teams, @visits) }

pub fn split(plan: Plan, length: Size, max_parts: Size) -> List<Part> {
  require length >= 2, max_parts > 0
  proved require plan.lists_visits()
  claim every part in result { part.is_part_of(plan) }

  // The first part also takes the checkpoints that no fork affects.
  labels = linked(plan, length).labels(plan.forks.size + plan.names.size)
  var numbers = Map<Size, Int>()
  for label in labels[..plan.forks.size] {
    _ = numbers.get_or_insert(label, numbers.size % max_parts)
  }

  owners = labels.map(label => numbers.get(label) else 0)

  List.filled_by(numbers.size.clamp(1, max_parts), part => {
    is_own = owners.map(owner => owner == part)
    cut_out(plan, length, is_own[..plan.forks.size], is_own[plan.forks.size..])
  })
}

// The forks are numbered first, and then the checkpoints.
fn linked(plan: Plan, length: Size) -> UnionFind {
  var sets = UnionFind.new()
  for index, fork in plan.forks {
    for checkpoint in fork.branches.flatten() {
      _ = sets.union(index, plan.forks.size + checkpoint)
    }
  }

  for steps in plan.stages {
    var last_fork = 0, in_reach = 0
    for step in steps {
      match step {
        :checkpoint(checkpoint) => if in_reach > 0 {
          _ = sets.union(last_fork, plan.forks.size + checkpoint)
          in_reach -= 1
        }
        :visit(visit) => {
          if in_reach > 0 { _ = sets.union(last_fork, plan.visits[visit].fork) }
          (last_fork, in_reach) = (plan.visits[visit].fork, length - 1)
        }
      }
    }
  }

  sets
}

fn cut_out(plan: Plan, length: Size, has_fork: [Bool], owns: [Bool]) -> Part {
  proved require plan.lists_visits()
  claim result.is_part_of(plan)

  stages = plan.stages.map(steps => {
    var kept = List<Step>(), lead_in = 0
    for step in reverse steps {
      is_own = match step {
        :checkpoint(checkpoint) => owns[checkpoint]
        :visit(visit) => has_fork[plan.visits[visit].fork]
      }

      if is_own or lead_in > 0 { kept.push(step) }
      lead_in = if is_own { length - 1 } else { max(lead_in - 1, 0) }
    }

    kept.reversed()
  })

  (forks, visits) = chosen_forks(plan, has_fork)
  Part { plan: plan.with_stages(stages, forks, visits), forks, visits, owns }
}

// Returns the numbers of some of a plan's forks, and of their visits.
fn chosen_forks(plan: Plan, has_fork: [Bool]) -> (List<Int>, List<Int>) {
  proved require plan.lists_visits()
  claim result.1 == plan.visits_to_any(result.0)

  var forks = List<Int>(), visits = List<Int>()
  for fork in 0..plan.forks.size {
    invariant every other: Int {
      forks.has(other) == (0 <= other < fork and has_fork.get(other) == true)
    }

    if has_fork[fork] { forks.push(fork) }
  }

  for n, visit in plan.visits {
    if has_fork[visit.fork] { visits.push(n) }
  }

  (forks, visits)
}
