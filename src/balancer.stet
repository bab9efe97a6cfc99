// Keeps a draw's overlap up to date while swaps are tried on it.
import ./counts { Counts }
import ./draw { Draw, Pick, swap_rearranges }
import ./parts { Part }
import ./plan { Checkpoint, Plan, Visit }
import ./repeats { Repeats }
import ./sequences { Found, Packing, Paths, Surroundings }

// The passes of each sequence. Any two on one stage are an overlap, unless one runner made both.
type Passes {
  by_stage: Counts,
  // These are the passes of just one or two teams, and of just the sequences that a runner might
  // repeat. Each runner has a group.
  by_runner: Counts,
  // The pairs of passes that one runner made both of, in all the other teams.
  other_repeats: Int = 0,
}

fn Passes.overlap(self) -> Int { @by_stage.pairs - @by_runner.pairs - @other_repeats }

inline fn Passes.keep(edit self) {
  @by_stage.keep()
  @by_runner.keep()
}

fn Passes.roll_back(edit self) {
  proved require @by_stage.can_roll_back() and @by_runner.can_roll_back()

  @by_stage.roll_back()
  @by_runner.roll_back()
}

// What's worked out ahead of time, to find the sequences that a swap affects.
type Guide { paths: Paths, repeats: Repeats }

pub type Balancer {
  pub readonly plan: Plan,
  pub readonly packing: Packing,
  guide: Guide,
  pub readonly dealt: ProofOnly<Draw>,
  pub readonly draw: Draw,
  passes: Passes,
  // The team whose passes are first in `by_runner`.
  watched: Int? = none,
}
  // No trial is ever left half done.
  claim @passes.by_stage.is_settled() and @passes.by_runner.is_settled()
  // No team gains or loses a branch in any pool.
  claim @draw.rearranges(@dealt, @plan)

// It counts every sequence of a whole plan.
pub fn Balancer.new(plan: Plan, packing: Packing, take draw: Draw) -> Balancer {
  claim result.plan == plan and result.dealt == old draw

  owns_every_checkpoint = List.filled(plan.names.size, true)
  Balancer.owning(plan, packing, draw, owns_every_checkpoint)
}

// It counts just the sequences that belong to one part.
pub fn Balancer.for_part(part: Part, packing: Packing, whole_draw: Draw) -> Balancer {
  claim result.plan == part.plan
    and result.dealt.is_cut_from(whole_draw, part.plan.teams(), part.visits)

  Balancer.owning(part.plan, packing, part.draw(whole_draw), part.owns)
}

// It counts the sequences that end at a checkpoint that it `owns`, which all that go through the
// plan's forks have to.
fn Balancer.owning(plan: Plan, packing: Packing, take draw: Draw, owns: [Bool]) -> Balancer {
  claim result.plan == plan and result.dealt == old draw

  // A swap adds at most two courses' worth of sequences, and a trade is two swaps.
  room = 4 * plan.longest_course()

  // Spare slots make collisions rare, which is worth some kilobytes if there are many teams.
  spare = min(plan.teams(), 2048)
  var passes = Passes { by_stage: Counts.new(room + spare), by_runner: Counts.new(room) }
  var course = List<Checkpoint>(), sequences = List<u64>(), repeatable = List<u64>()
  repeats = Repeats.new(plan, packing, owns)
  may_repeat = repeats.are_possible()
  for team in 0..plan.teams() {
    for stage in 0..plan.stages.size {
      draw.find_course(plan, team, stage, edit course)
      packing.find_in_course(course, edit sequences)
      if may_repeat {
        repeats.find_among(sequences, edit repeatable)
        passes.other_repeats += equal_pairs(edit repeatable)
      }

      sequences.retain(sequence => owns[packing.checkpoint(sequence, 0)])
      passes.by_stage.exchange_and_keep(u32(stage), [], sequences)
    }
  }

  guide = Guide { paths: Paths.new(plan, packing), repeats }
  Balancer { plan, packing, guide, dealt: proof_only(draw), draw, passes }
}

fn equal_pairs(edit sequences: [u64]) -> Int {
  sequences.sort()
  var pairs = 0, earlier = 0
  for at in 1..sequences.size {
    earlier = if sequences[at] == sequences[at - 1] { earlier + 1 } else { 0 }
    pairs += earlier
  }

  pairs
}

pub fn Balancer.overlap(self) -> Int {
  claim result == @total()

  @passes.overlap()
}

// The running total of the overlap, in arithmetic that can't overflow.
pub spec fn Balancer.total(self) -> Int {
  @passes.by_stage.pairs - @passes.by_runner.pairs - @passes.other_repeats
}

// Returns the table, which has the passes of each sequence on each stage.
pub fn Balancer.into_table(take self) -> Counts { take @passes.by_stage }

// Whether these tables add up to its own.
pub fn Balancer.has_counts_of(self, tables: [Counts]) -> Bool { @passes.by_stage.is_sum_of(tables) }

// Tries a swap unless it would change nothing, and returns whether it changed the draw.
pub inline fn Balancer.try_changing(
  edit self,
  team: Int,
  first: Int,
  second: Int,
  edit scratch: Scratch,
) -> Bool {
  // Getting ready may refill `by_runner` for this team, but a rejected swap changes nothing else.
  claim result or identical(@passes.by_stage, old @passes.by_stage)
  claim result or (@draw == old @draw and @total() == (old self).total())
  claim if result { @draw.is_swap_of(old @draw, team, first, second) }
  claim @total() <= (old self).total()

  if @draw.row(team)[first] == @draw.row(team)[second] { return false }
  @prepare(team, @plan.visits[first].fork)
  @try_swap(team, first, second, edit scratch)
}

// Gets ready to try a team's swaps at a fork.
inline fn Balancer.prepare(edit self, team: Int, fork: Int) {
  claim @total() == (old self).total()

  if not @is_prepared(team, fork) { @watch([team]) }
}

inline fn Balancer.is_prepared(self, team: Int, fork: Int) -> Bool {
  not @guide.repeats.at_fork[fork] or @watched == team
}

fn Balancer.watch(edit self, teams: [Int]) {
  claim @total() == (old self).total()

  all_repeats = @passes.other_repeats + @passes.by_runner.pairs
  @passes.by_runner.clear()
  var course = List<Checkpoint>(), sequences = List<u64>(), repeatable = List<u64>()
  for seat, team in teams {
    for stage in 0..@plan.stages.size {
      @draw.find_course(@plan, team, stage, edit course)
      @packing.find_in_course(course, edit sequences)
      @guide.repeats.find_among(sequences, edit repeatable)
      @passes.by_runner.exchange_and_keep(runner_group(@plan, seat, stage), [], repeatable)
    }
  }

  @passes.other_repeats = all_repeats - @passes.by_runner.pairs
  @watched = teams.first()
}

// A team's seat is its position among those that are watched.
inline fn runner_group(plan: Plan, seat: Int, stage: Int) -> u32 {
  u32(seat * plan.stages.size + stage)
}

// Exchanges a team's branches at two visits in one pool. If that raises the overlap, it puts
// everything back and returns false.
fn Balancer.try_swap(edit self, team: Int, first: Int, second: Int, edit scratch: Scratch) -> Bool {
  require @plan.are_partners(first, second)
  require @is_prepared(team, @plan.visits[first].fork)

  // A rejected swap leaves every count, and every team's picks, as they were.
  claim result or identical(self, old self)
  claim if result { @draw.is_swap_of(old @draw, team, first, second) }
  claim @total() <= (old self).total()

  overlap_before = @overlap()
  @passes.swap(edit @draw, @plan, @guide, team, first, second, :undoable, edit scratch)
  proof swap_rearranges(@plan, @dealt, old @draw, @draw, team, first, second)
  if @passes.overlap() <= overlap_before {
    @passes.keep()
    return true
  }

  @passes.roll_back()
  @draw.swap(team, first, second)
  false
}

// Returns how much a swap would raise the overlap, and leaves every count of the stages as it was.
pub fn Balancer.cost(edit self, team: Int, first: Int, second: Int, edit scratch: Scratch) -> Int {
  require @plan.are_partners(first, second)
  claim @total() == (old self).total() and @draw == old @draw
  claim identical(@passes.by_stage, old @passes.by_stage)

  @prepare(team, @plan.visits[first].fork)
  overlap_before = @overlap()
  @passes.swap(edit @draw, @plan, @guide, team, first, second, :undoable, edit scratch)
  rise = @passes.overlap() - overlap_before
  @passes.roll_back()
  @draw.swap(team, first, second)
  rise
}

// Makes a swap that a screen or `cost` has priced. It needs no journal, since it would be a bug if
// the table found that it raised the overlap.
pub fn Balancer.make_swap(edit self, team: Int, first: Int, second: Int, edit scratch: Scratch) {
  claim @draw.is_swap_of(old @draw, team, first, second)
  claim @total() <= (old self).total()

  overlap_before = @overlap()
  @force_swap(team, first, second, edit scratch)
  if @overlap() > overlap_before {
    panic("a swap that was priced beforehand raised the overlap")
  }
}

// Makes a swap, whatever it costs.
pub inline fn Balancer.force_swap(
  edit self,
  team: Int,
  first: Int,
  second: Int,
  edit scratch: Scratch,
) {
  require @plan.are_partners(first, second)
  claim @draw.is_swap_of(old @draw, team, first, second)

  @prepare(team, @plan.visits[first].fork)
  @passes.swap(edit @draw, @plan, @guide, team, first, second, :kept, edit scratch)
  proof swap_rearranges(@plan, @dealt, old @draw, @draw, team, first, second)
}

// Swaps a team's branches back to a row that it had before, whatever that costs.
pub fn Balancer.restore(edit self, team: Int, row: [Pick], edit scratch: Scratch) {
  claim @plan == old @plan and @dealt == old @dealt

  for first, pick in row {
    if @draw.row(team)[first] == pick { continue }
    partners = @plan.partners(first)
    second = partners.first_where(visit => visit > first and @draw.row(team)[visit] == pick)
      else panic("a team never loses a branch")
    @force_swap(team, first, second, edit scratch)
  }
}

// Makes two teams' swaps at the same two visits, if together they leave the overlap just as it is.
// Otherwise it puts everything back and returns false.
pub fn Balancer.try_trade(
  edit self,
  team: Int,
  rival: Int,
  first: Int,
  second: Int,
  edit scratch: Scratch,
) -> Bool {
  require team != rival, @plan.are_partners(first, second)
  claim result or (identical(@passes.by_stage, old @passes.by_stage) and @draw == old @draw)
  claim @total() == (old self).total()

  if @guide.repeats.at_fork[@plan.visits[first].fork] { @watch([team, rival]) }
  overlap_before = @overlap()
  @passes.swap(edit @draw, @plan, @guide, team, first, second, :undoable, edit scratch)
  proof swap_rearranges(@plan, @dealt, old @draw, @draw, team, first, second)
  spec halfway = @draw
  @passes.swap(edit @draw, @plan, @guide, rival, first, second, :undoable, edit scratch, seat: 1)
  proof swap_rearranges(@plan, @dealt, halfway, @draw, rival, first, second)
  if @passes.overlap() == overlap_before {
    @passes.keep()
    return true
  }

  @passes.roll_back()
  @draw.swap(rival, first, second)
  prove @draw == halfway
  @draw.swap(team, first, second)
  false
}

// Room for the sequences that a trial affects.
pub type Scratch {
  removed: Found,
  added: Found,
  own_removed: List<u64> = [],
  own_added: List<u64> = [],
}

pub fn Scratch.new(plan: Plan) -> Scratch {
  Scratch { removed: Found.new(plan), added: Found.new(plan) }
}

// A runner's change from one branch to another.
type Change { visit: Int, around: Surroundings, from: Pick, to: Pick }

// Whether a swap's changes to the counts can be rolled back, which takes a journal.
type Mode = undoable | kept

// Exchanges a team's branches at two visits, and counts both changes. Every kind of swap is made
// here. It isn't a balancer's method, since a balancer can't be passed on with a trial half done.
inline fn Passes.swap(
  edit self,
  edit draw: Draw,
  plan: Plan,
  guide: Guide,
  team: Int,
  first: Int,
  second: Int,
  mode: Mode,
  edit scratch: Scratch,
  seat: Int = 0,
) {
  claim draw.is_swap_of(old draw, team, first, second)
  claim if mode is :undoable { @rolls_back_like(old self) }

  // The two visits may be close enough to share sequences. So the first changes while the second
  // still has its old branch, and the second changes once the first has its new one.
  (a, b) = (draw.row(team)[first], draw.row(team)[second])
  around_first = guide.paths.surroundings(draw.row(team), first)
  draw.swap(team, first, second)
  around_second = guide.paths.surroundings(draw.row(team), second)

  at_first = Change { visit: first, around: around_first, from: a, to: b }
  at_second = Change { visit: second, around: around_second, from: b, to: a }
  @count_change(plan, guide, at_first, mode, edit scratch, seat)
  @count_change(plan, guide, at_second, mode, edit scratch, seat)
}

inline fn Passes.count_change(
  edit self,
  plan: Plan,
  guide: Guide,
  change: Change,
  mode: Mode,
  edit scratch: Scratch,
  seat: Int,
) {
  claim if mode is :undoable { @rolls_back_like(old self) }

  Guide { paths, repeats } = guide
  Visit { fork, stage, .. } = plan.visits[change.visit]
  fixed = paths.fixed(change.visit)
  (removed, added) = if fixed.is_empty() {
    scratch.removed.find(paths, change.visit, change.from, change.around)
    scratch.added.find(paths, change.visit, change.to, change.around)
    (scratch.removed.sequences(), scratch.added.sequences())
  } else {
    (fixed[change.from][..], fixed[change.to][..])
  }

  exchange(edit @by_stage, mode, u32(stage), removed, added)
  if repeats.at_fork[fork] {
    repeats.find_among(removed, edit scratch.own_removed)
    repeats.find_among(added, edit scratch.own_added)
    runner = runner_group(plan, seat, stage)
    exchange(edit @by_runner, mode, runner, scratch.own_removed, scratch.own_added)
  }
}

inline fn exchange(edit counts: Counts, mode: Mode, group: u32, removed: [u64], added: [u64]) {
  match mode {
    :undoable => counts.exchange(group, removed, added)
    :kept => counts.exchange_and_keep(group, removed, added)
  }
}

spec fn Passes.rolls_back_like(self, other: Passes) -> Bool {
  @by_stage.rolls_back_like(other.by_stage)
    and @by_runner.rolls_back_like(other.by_runner)
    and @other_repeats == other.other_repeats
}
