// A relay as its planner describes it, and what makes one fair.
//
// A fork's branches are shared out among the places where the stages visit it. In a fair plan,
// every such share gives a team the same legs: each branch is run equally often, and always between
// the same two checkpoints.
//
// Only this module can change a plan, so the code that builds one is in its parts.
part plan/pools, plan/reader, plan/renumbering, proofs/plan

import sorted { SortedMap }
import ./bibs { Bib, Bibs, Range, max_bib, parse_bib }

// A position in `Plan.names`.
pub type Checkpoint = u32

pub type Step =
  | checkpoint(Checkpoint)
  | visit(Int)  // a position in `Plan.visits`

// A place where a stage takes one branch of a fork.
pub data Visit { fork: Int, stage: Int, step: Int }

// Its visits are positions in `Plan.visits`. A branch with no checkpoints is a direct leg.
pub data Fork { name: Text, branches: List<List<Checkpoint>>, visits: List<Int> }

// Returns a branch's label, such as "A.2".
pub fn Fork.label(self, branch: Int) -> Text { "{@name}.{branch + 1}" }

// Returns the branch that has this label.
pub fn Fork.labeled(self, label: Str) -> Int? {
  (_, number) = label.cut_last('.')
  branch = (try number?.parse_digits(10)) - 1
  if 0 <= branch < @branches.size and @label(branch) == label { branch } else { none }
}

// Some of a fork's visits, which share out its branches among them.
pub data Pool { fork: Int, visits: List<Int> }

// A replace line: a late entry is to take over a withdrawn team's maps.
pub data Replacement { withdrawn: Int, late: Int }

// Each is under its late entry's bib.
pub type Replacements = Map<Int, Replacement>

pub type Plan {
  // A team is known by its position among these.
  pub readonly bibs: Bibs = Bibs([]),
  pub readonly replacements: Replacements = Map(),
  pub readonly names: List<Text> = [],
  pub readonly forks: List<Fork> = [],
  pub readonly stages: List<List<Step>> = [],
  // They're in running order, stage by stage.
  pub readonly visits: List<Visit> = [],
  // They're listed fork by fork.
  pub readonly pools: List<Pool> = [],
  // For each visit, its pool's position among those.
  pub readonly pool_numbers: List<Int> = [],
}

// Every checkpoint on a stage or a branch is below this number.
pub spec fn Plan.stays_below(self, limit: Int) -> Bool {
  (every steps in @stages { steps_stay_below(steps, limit) }) and every fork in @forks {
    every branch in fork.branches {
      every checkpoint in branch { checkpoint < limit }
    }
  }
}

spec fn steps_stay_below(steps: [Step], limit: Int) -> Bool {
  every step in steps {
    if step is :checkpoint(checkpoint) { checkpoint < limit }
  }
}

pub spec fn Plan.fork_of(self, visit: Int) -> Int { @visits.get(visit)?.fork else -1 }

pub spec fn Plan.stage_of(self, visit: Int) -> Int { @visits.get(visit)?.stage else -1 }

pub spec fn Plan.branch_count(self, fork: Int) -> Int { @forks.get(fork)?.branches.size else 0 }

pub spec fn Plan.branch_of(self, fork: Int, pick: Int) -> [Checkpoint] {
  if @forks.get(fork) is some(found) and found.branches.get(pick) is some(branch) {
    branch
  } else {
    []
  }
}

// Each fork's branches can be run equally often, and always between the same two checkpoints.
pub spec fn Plan.is_fair(self) -> Bool {
  @lists_visits()
    and @stages.flat_map(steps => visits_among(steps)) == range_list(0, @visits.size)
    and (every steps in @stages { @has_same_ends(steps) })
    and every fork in @forks { shares_evenly(fork) }
}

// A team that's replaced isn't entered, and has just one replacement.
pub spec fn Plan.replaces_soundly(self) -> Bool {
  @replaces_once() and every _, line in @replacements { not @bibs.includes(line.withdrawn) }
}

pub spec fn Plan.replaces_once(self) -> Bool {
  every late, line in @replacements {
    line.late == late
      and every bib, other in @replacements { bib == late or other.withdrawn != line.withdrawn }
  }
}

pub spec fn shares_evenly(fork: Fork) -> Bool {
  fork.branches.size > 0 and fork.visits.size > 0 and fork.visits.size % fork.branches.size == 0
}

// Each visit is listed by its own fork, and by no other.
pub spec fn Plan.lists_visits(self) -> Bool {
  (every visit in @visits { 0 <= visit.fork < @forks.size })
    and every index, fork in @forks { fork.visits == visits_to(@visits, index) }
}

pub spec fn visits_to(visits: [Visit], fork: Int) -> [Int] {
  range_list(0, visits.size).filter(visit => visits.get(visit)?.fork == fork)
}

// Each visit names the stage whose steps it's among.
pub spec fn Plan.knows_stages(self) -> Bool {
  every stage, steps in @stages {
    every step in steps {
      if step is :visit(visit) { @stage_of(visit) == stage }
    }
  }
}

// One stage's visits to one fork.
pub spec fn Plan.visits_on(self, stage: Int, fork: Int) -> [Int] {
  range_list(0, @visits.size).filter(visit => @stage_of(visit) == stage and @fork_of(visit) == fork)
}

pub spec fn visits_among(steps: [Step]) -> [Int] {
  steps.flat_map(step => if step is :visit(visit) { [visit] } else { [] })
}

pub spec fn Plan.has_same_ends(self, steps: [Step]) -> Bool {
  every at, step in steps {
    if step is :visit(visit) {
      (from, to) = @fork_ends(@fork_of(visit))
      0 < at < steps.size - 1
        and steps[at - 1] == :checkpoint(from)
        and steps[at + 1] == :checkpoint(to)
    }
  }
}

// The checkpoints around a fork's first visit.
pub spec fn Plan.fork_ends(self, fork: Int) -> (Checkpoint, Checkpoint) {
  @ends_of(@forks.get(fork)?.visits.first() else -1)
}

pub spec fn Plan.ends_of(self, visit: Int) -> (Checkpoint, Checkpoint) {
  place = @visits.get(visit) else return (0, 0)
  steps = @stages.get(place.stage) else return (0, 0)
  (checkpoint_at(steps, place.step - 1), checkpoint_at(steps, place.step + 1))
}

spec fn checkpoint_at(steps: [Step], at: Int) -> Checkpoint {
  if 0 <= at < steps.size and steps[at] is :checkpoint(checkpoint) { checkpoint } else { 0 }
}

pub inline fn Plan.teams(self) -> Size { @bibs.size }

// Returns the checkpoints on one branch of the fork that a visit is to.
pub inline fn Plan.branch(self, visit: Int, branch: Int) -> [Checkpoint] {
  @forks[@visits[visit].fork].branches[branch]
}

// Returns the checkpoints just before and just after a visit.
pub fn Plan.ends(self, visit: Int) -> (Checkpoint, Checkpoint) {
  claim result == @ends_of(visit)

  place = @visits[visit]
  steps = @stages[place.stage]
  (:checkpoint(from), :checkpoint(to)) = (steps[place.step - 1], steps[place.step + 1])
    else panic("a visit has a checkpoint on each side")
  (from, to)
}

pub fn Plan.longest_course(self) -> Int {
  longest_branches = @forks.map(fork => fork.branches.map(branch => branch.size).max() else 0)
  var longest = 0
  for steps in @stages {
    size = steps.sum(step => {
      if step is :visit(visit) { longest_branches[@visits[visit].fork] } else { 1 }
    })

    longest = max(longest, size)
  }

  longest
}

// Returns how many times a team passes a checkpoint, over all of its stages.
pub fn Plan.passes_per_team(self) -> Int {
  on_branches = @forks.sum(fork => {
    fork.branches.sum(branch => branch.size) * (fork.visits.size / fork.branches.size)
  })

  @stages.sum(steps => steps.size) - @visits.size + on_branches
}

fn Plan.add_visit(edit self, visit: Visit) -> Int {
  claim result == old @visits.size and @visits == old @visits + [visit]
  claim @forks.size == old @forks.size
  claim every n, fork in @forks { fork.branches == (old @forks)[n].branches }
  claim if (old self).lists_visits() { @lists_visits() }

  prove every fork: Int {
    visits_to(@visits + [visit], fork)
      == visits_to(@visits, fork) + if visit.fork == fork { [@visits.size] } else { [] }
  } by {
    lists_one_more(@visits, visit, fork)
  }

  @forks[visit.fork].visits.push(@visits.size)
  @visits.push(visit)
  @visits.size - 1
}
