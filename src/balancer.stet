// Keeps a draw's overlap up to date while swaps are tried on it.
import ./counts { Counts, Key }
import ./draw { Draw }
import ./plan { Checkpoint, Plan }
import ./repeats { Repeats }
import ./sequences { Packing, Surroundings }

// The passes of each sequence. Any two on one stage are an overlap, unless one runner made both.
type Passes {
  by_stage: Counts,
  // These are the passes of just one team, and of just the sequences that a runner might repeat.
  by_runner: Counts,
  // The pairs of passes that one runner made both of, in all the other teams.
  other_repeats: Int = 0,
}

fn Passes.overlap(self) -> Int { @by_stage.pairs - @by_runner.pairs - @other_repeats }

fn Passes.keep(edit self) {
  @by_stage.keep()
  @by_runner.keep()
}

fn Passes.roll_back(edit self) {
  @by_stage.roll_back()
  @by_runner.roll_back()
}

// A runner's change from one branch to another.
type Change { stage: u32, around: Surroundings, from: [Checkpoint], to: [Checkpoint] }

// Updates the counts of the affected sequences that `is_counted` accepts.
inline fn count_change(
  edit counts: Counts,
  packing: Packing,
  change: Change,
  is_counted: fn(u64) -> Bool,
) {
  claim counts.rolls_back_like(old counts)

  packing.each_through(change.around, change.from, sequence => {
    if is_counted(sequence) { counts.remove(Key { group: change.stage, sequence }) }
  })

  packing.each_through(change.around, change.to, sequence => {
    if is_counted(sequence) { counts.add(Key { group: change.stage, sequence }) }
  })
}

pub type Balancer {
  plan: read Plan,
  packing: Packing,
  repeats: Repeats,
  pub readonly draw: Draw,
  passes: Passes,
  // The team whose passes are in `by_runner`.
  watched: Int? = none,
}
  // No trial is ever left half done.
  claim @passes.by_stage.is_settled() and @passes.by_runner.is_settled()

// It counts the sequences that end at a checkpoint that it `owns`, which all that go through the
// plan's forks have to.
pub fn Balancer.new(plan: Plan, packing: Packing, take draw: Draw, owns: [Bool]) -> Balancer {
  // A swap adds at most two courses' worth of sequences.
  room = 2 * plan.longest_course()
  var passes = Passes { by_stage: Counts.new(room), by_runner: Counts.new(room) }
  repeats = Repeats.new(plan, owns)
  for team in 0..plan.teams {
    count_team(edit passes.by_stage, plan, packing, draw, team, s => owns[packing.checkpoint(s, 0)])
    if repeats.are_possible() {
      count_team(edit passes.by_runner, plan, packing, draw, team, s => repeats.has(packing, s))
      passes.other_repeats += passes.by_runner.pairs
      passes.by_runner.clear()
    }
  }

  Balancer { plan, packing, repeats, draw, passes }
}

inline fn count_team(
  edit counts: Counts,
  plan: Plan,
  packing: Packing,
  draw: Draw,
  team: Int,
  is_counted: fn(u64) -> Bool,
) {
  claim if (old counts).is_settled() { counts.is_settled() }

  for stage in 0..plan.stages.size {
    packing.each_in_course(draw.course(plan, team, stage), sequence => {
      if is_counted(sequence) { counts.add(Key { group: u32(stage), sequence }) }
    })

    counts.keep()
  }
}

pub fn Balancer.overlap(self) -> Int { @passes.overlap() }

// Gets ready to try a team's swaps at a fork.
pub inline fn Balancer.prepare(edit self, team: Int, fork: Int) {
  tested claim @overlap() == (old self).overlap()

  if not @is_prepared(team, fork) { @watch(team) }
}

pub inline fn Balancer.is_prepared(self, team: Int, fork: Int) -> Bool {
  not @repeats.at_fork[fork] or @watched == team
}

fn Balancer.watch(edit self, team: Int) {
  tested claim @overlap() == (old self).overlap()

  all_repeats = @passes.other_repeats + @passes.by_runner.pairs
  @passes.by_runner.clear()
  count_team(edit @passes.by_runner, @plan, @packing, @draw, team, s => @repeats.has(@packing, s))
  @passes.other_repeats = all_repeats - @passes.by_runner.pairs
  @watched = team
}

// Exchanges a team's branches at two visits to one fork. If that raises the overlap, it puts
// everything back and returns false.
pub fn Balancer.try_swap(edit self, team: Int, first: Int, second: Int) -> Bool {
  require @plan.visits[first].fork == @plan.visits[second].fork
  require @is_prepared(team, @plan.visits[first].fork)

  // A rejected swap leaves every count, and every team's picks, as they were.
  tested claim result or identical(self, old self)
  tested claim @overlap() <= (old self).overlap()

  overlap_before = @overlap()
  a = @plan.branch(first, @draw.row(team)[first])
  b = @plan.branch(second, @draw.row(team)[second])

  // The two visits may be close enough to share sequences. So the first changes while the second
  // still has its old branch, and the second changes once the first has its new one.
  around_first = @packing.surroundings(@plan, @draw.row(team), first)
  @draw.swap(team, first, second)
  around_second = @packing.surroundings(@plan, @draw.row(team), second)
  changes = [
    Change { stage: u32(@plan.visits[first].stage), around: around_first, from: a, to: b },
    Change { stage: u32(@plan.visits[second].stage), around: around_second, from: b, to: a },
  ]

  for change in changes {
    count_change(edit @passes.by_stage, @packing, change, _ => true)
    if @repeats.at_fork[@plan.visits[first].fork] {
      count_change(edit @passes.by_runner, @packing, change, s => @repeats.has(@packing, s))
    }
  }

  if @passes.overlap() <= overlap_before {
    @passes.keep()
    return true
  }

  @passes.roll_back()
  @draw.swap(team, first, second)
  false
}
