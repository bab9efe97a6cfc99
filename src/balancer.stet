// Keeps a draw's overlap up to date while swaps are tried on it.
import ./counts { Counts, Key }
import ./draw { Draw, Pick }
import ./plan { Checkpoint, Plan }
import ./sequences { Packing, Surroundings }

// The passes of each sequence. Any two on one stage are an overlap, unless one runner made both.
type Passes {
  by_stage: Counts,
  // This leaves out the stages where nobody can repeat a sequence, which is most of them.
  by_runner: Counts,
}

// The groups that one runner's passes are counted in.
type Groups { stage: u32, runner: u32? }

inline fn Groups.new(stage_may_repeat: [Bool], team: Int, stage: Int) -> Groups {
  runner = team * stage_may_repeat.size + stage
  Groups { stage: u32(stage), runner: if stage_may_repeat[stage] { u32(runner) } else { none } }
}

inline fn Passes.add(edit self, groups: Groups, sequence: u64) {
  @by_stage.add(Key { group: groups.stage, sequence })
  if groups.runner is some(group) { @by_runner.add(Key { group, sequence }) }
}

inline fn Passes.remove(edit self, groups: Groups, sequence: u64) {
  @by_stage.remove(Key { group: groups.stage, sequence })
  if groups.runner is some(group) { @by_runner.remove(Key { group, sequence }) }
}

// Updates the counts for a runner who changes from one branch to another.
fn Passes.change_branch(
  edit self,
  packing: Packing,
  groups: Groups,
  around: Surroundings,
  from: [Checkpoint],
  to: [Checkpoint],
) {
  claim @rolls_back_like(old self)

  packing.each_through(around, from, sequence => @remove(groups, sequence))
  packing.each_through(around, to, sequence => @add(groups, sequence))
}

fn Passes.overlap(self) -> Int { @by_stage.pairs - @by_runner.pairs }

fn Passes.keep(edit self) {
  @by_stage.keep()
  @by_runner.keep()
}

fn Passes.roll_back(edit self) {
  @by_stage.roll_back()
  @by_runner.roll_back()
}

spec fn Passes.rolls_back_like(self, other: Passes) -> Bool {
  @by_stage.rolls_back_like(other.by_stage) and @by_runner.rolls_back_like(other.by_runner)
}

pub type Balancer {
  plan: read Plan,
  packing: Packing,
  stage_may_repeat: List<Bool>,
  pub readonly draw: Draw,
  passes: Passes,
}
  // No trial is ever left half done.
  claim @passes.by_stage.is_settled() and @passes.by_runner.is_settled()

pub fn Balancer.new(plan: Plan, packing: Packing, take draw: Draw) -> Balancer {
  stage_may_repeat = List.filled_by(plan.stages.size, stage => may_repeat(plan, stage))

  // A swap adds at most two courses' worth of sequences.
  room = 2 * longest_course(plan)
  var passes = Passes { by_stage: Counts.new(room), by_runner: Counts.new(room) }
  for team in 0..plan.teams {
    for stage in 0..plan.stages.size {
      groups = Groups.new(stage_may_repeat, team, stage)
      packing.each_in_course(
        draw.course(plan, team, stage),
        sequence => passes.add(groups, sequence),
      )
      passes.keep()
    }
  }

  Balancer { plan, packing, stage_may_repeat, draw, passes }
}

pub fn Balancer.overlap(self) -> Int { @passes.overlap() }

// Exchanges a team's branches at two visits to one fork. If that raises the overlap, it puts
// everything back and returns false.
pub fn Balancer.try_swap(edit self, team: Int, first: Int, second: Int) -> Bool {
  require @plan.visits[first].fork == @plan.visits[second].fork

  // A rejected swap leaves every count, and every team's picks, as they were.
  claim result or identical(self, old self)
  claim @overlap() <= (old self).overlap()

  overlap_before = @overlap()
  a = @plan.branch(first, @draw.row(team)[first])
  b = @plan.branch(second, @draw.row(team)[second])
  first_groups = Groups.new(@stage_may_repeat, team, @plan.visits[first].stage)
  second_groups = Groups.new(@stage_may_repeat, team, @plan.visits[second].stage)

  // The two visits may be close enough to share sequences. So the first changes while the second
  // still has its old branch, and the second changes once the first has its new one.
  around_first = @packing.surroundings(@plan, @draw.row(team), first)
  @draw.swap(team, first, second)
  around_second = @packing.surroundings(@plan, @draw.row(team), second)
  @passes.change_branch(@packing, first_groups, around_first, a, b)
  @passes.change_branch(@packing, second_groups, around_second, b, a)
  if @passes.overlap() <= overlap_before {
    @passes.keep()
    return true
  }

  @passes.roll_back()
  @draw.swap(team, first, second)
  false
}

fn longest_course(plan: Plan) -> Int {
  longest_branches = plan.forks.map(fork => fork.branches.map(branch => branch.size).max() else 0)
  var longest = 0
  for steps in plan.stages {
    size = steps.sum(step => {
      if step is :visit(visit) { longest_branches[plan.visits[visit].fork] } else { 1 }
    })

    longest = max(longest, size)
  }

  longest
}

// A runner can only repeat a sequence by leaving some checkpoint twice. A wrong true just costs
// time.
fn may_repeat(plan: Plan, stage: Int) -> Bool {
  steps = plan.stages[stage]
  var left = Set<Checkpoint>()
  for step in steps[..steps.size - 1] {
    choices: List<List<Checkpoint>> = match step {
      :checkpoint(checkpoint) => [[checkpoint]]
      :visit(visit) => plan.forks[plan.visits[visit].fork].branches
    }

    for choice in choices {
      if Set.of(choice).size < choice.size or choice.any(c => left.has(c)) { return true }
    }

    left.extend(choices.flatten())
  }

  false
}
