// Keeps a draw's overlap up to date while swaps are tried on it.
import ./counts { Counts, Key }
import ./draw { Draw, Pick }
import ./plan { Checkpoint, Plan }
import ./sequences { Packing, Surroundings }

// The passes of each sequence. Any two on one stage are an overlap, unless one runner made both.
type Passes {
  by_stage: Counts,
  // This leaves out the stages where nobody can repeat a sequence, which is most of them.
  by_runner: Counts,
}

// The groups that one runner's passes are counted in.
type Groups { stage: u32, runner: u32? }

inline fn Passes.add(edit self, groups: Groups, sequence: u64) {
  @by_stage.add(Key { group: groups.stage, sequence })
  if groups.runner is some(group) { @by_runner.add(Key { group, sequence }) }
}

inline fn Passes.remove(edit self, groups: Groups, sequence: u64) {
  @by_stage.remove(Key { group: groups.stage, sequence })
  if groups.runner is some(group) { @by_runner.remove(Key { group, sequence }) }
}

fn Passes.keep(edit self) {
  @by_stage.keep()
  @by_runner.keep()
}

fn Passes.roll_back(edit self) {
  @by_stage.roll_back()
  @by_runner.roll_back()
}

pub type Balancer {
  plan: read Plan,
  packing: Packing,
  stage_may_repeat: List<Bool>,
  pub readonly draw: Draw,
  passes: Passes,
}

pub fn Balancer.new(plan: Plan, packing: Packing, take draw: Draw) -> Balancer {
  // A swap adds at most two courses' worth of sequences.
  room = 2 * longest_course(plan)
  var balancer = Balancer {
    plan,
    packing,
    stage_may_repeat: List.filled_by(plan.stages.size, stage => may_repeat(plan, stage)),
    draw,
    passes: Passes { by_stage: Counts.new(room), by_runner: Counts.new(room) },
  }

  for team in 0..plan.teams {
    for stage in 0..plan.stages.size {
      groups = balancer.groups(team, stage)
      course = balancer.draw.course(plan, team, stage)
      packing.each_in_course(course, sequence => balancer.passes.add(groups, sequence))
      balancer.passes.keep()
    }
  }

  balancer
}

pub fn Balancer.overlap(self) -> Int { @passes.by_stage.pairs - @passes.by_runner.pairs }

// Exchanges a team's branches at two visits to one fork. If that raises the overlap, it puts
// everything back and returns false.
pub fn Balancer.try_swap(edit self, team: Int, first: Int, second: Int) -> Bool {
  require @plan.visits[first].fork == @plan.visits[second].fork

  overlap_before = @overlap()
  (a, b) = (@draw.row(team)[first], @draw.row(team)[second])

  // The two visits may be close enough to share sequences. So the first changes while the second
  // still has its old branch, and the second changes once the first has its new one.
  around_first = @packing.surroundings(@plan, @draw.row(team), first)
  @draw.swap(team, first, second)
  around_second = @packing.surroundings(@plan, @draw.row(team), second)
  @recount(team, first, around_first, a, b)
  @recount(team, second, around_second, b, a)
  if @overlap() <= overlap_before {
    @passes.keep()
    return true
  }

  @passes.roll_back()
  @draw.swap(team, first, second)
  false
}

// Updates the counts for a runner who changes from one branch to another.
fn Balancer.recount(edit self, team: Int, visit: Int, around: Surroundings, from: Pick, to: Pick) {
  groups = @groups(team, @plan.visits[visit].stage)
  @packing.each_through(around, @plan.branch(visit, from), word => @passes.remove(groups, word))
  @packing.each_through(around, @plan.branch(visit, to), word => @passes.add(groups, word))
}

inline fn Balancer.groups(self, team: Int, stage: Int) -> Groups {
  Groups {
    stage: u32(stage),
    runner: if @stage_may_repeat[stage] { u32(team * @plan.stages.size + stage) } else { none },
  }
}

fn longest_course(plan: Plan) -> Int {
  longest_branches = plan.forks.map(fork => fork.branches.map(branch => branch.size).max() else 0)
  var longest = 0
  for steps in plan.stages {
    size = steps.sum(step => {
      if step is :visit(visit) { longest_branches[plan.visits[visit].fork] } else { 1 }
    })

    longest = max(longest, size)
  }

  longest
}

// A runner can only repeat a sequence by leaving some checkpoint twice. A wrong true just costs
// time.
fn may_repeat(plan: Plan, stage: Int) -> Bool {
  steps = plan.stages[stage]
  var left = Set<Checkpoint>()
  for step in steps[..steps.size - 1] {
    choices: List<List<Checkpoint>> = match step {
      :checkpoint(checkpoint) => [[checkpoint]]
      :visit(visit) => plan.forks[plan.visits[visit].fork].branches
    }

    for choice in choices {
      if Set.of(choice).size < choice.size or choice.any(c => left.has(c)) { return true }
    }

    left.extend(choices.flatten())
  }

  false
}
