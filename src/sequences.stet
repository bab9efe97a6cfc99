// Packs short sequences of checkpoints into words, and finds those that a branch affects.
//
// Each checkpoint has a field of its own in the word, so two different sequences never get the same
// one.
part proofs/sequences

import ./draw { Pick }
import ./plan { Checkpoint, Plan, Step }

const word_bits = 64

type Width = Int where 1 <= it <= 32
type Length = Int where 2 <= it <= word_bits

pub type Packing { width: Width, pub readonly length: Length, mask: u64 }
  claim @length * @width <= word_bits and @mask == ~u64(0) >> (word_bits - @length * @width)

// Checkpoints below this fit in a field.
pub spec fn Packing.limit(self) -> Int { 1 << @width }

pub spec fn Packing.fits(self, checkpoints: [Checkpoint]) -> Bool {
  every checkpoint in checkpoints { checkpoint < @limit() }
}

// A packed sequence has no bits beyond its fields.
pub spec fn Packing.is_packed(self, word: u64) -> Bool { word & @mask == word }

pub spec fn Packing.unpacked(self, word: u64) -> [Checkpoint] {
  range_list(0, @length).map(at => @field(word, @length - 1 - at))
}

pub spec fn Packing.field(self, word: u64, from_end: Int) -> Checkpoint {
  if 0 <= from_end < @length { u32.wrap(bits_at(word, from_end * @width, @width)) } else { 0 }
}

spec fn bits_at(word: u64, shift: Int, width: Width) -> u64 {
  if 0 <= shift < word_bits { (word >> shift) & ((u64(1) << width) - 1) } else { 0 }
}

pub data TooLong { longest: Int }

pub fn Packing.new(checkpoint_count: Size, length: Int) -> Packing {
  require checkpoint_count >= 2, length >= 2
  claim if succeeds {
    result.length == length and checkpoint_count <= result.limit()
  }

  width = Width(u32(checkpoint_count - 1).bit_width())
  longest = word_bits / width
  if length > longest { fail TooLong { longest } }
  Packing { width, length, mask: ~u64(0) >> (word_bits - length * width) }
}

// Adds a checkpoint to the end of a sequence, and drops its first if it was full.
pub inline fn Packing.followed_by(self, sequence: u64, checkpoint: Checkpoint) -> u64 {
  ((sequence <<% @width) | u64(checkpoint)) & @mask
}

// Returns one of a sequence's checkpoints, counting back from its last.
pub inline fn Packing.checkpoint(self, sequence: u64, from_end: Int) -> Checkpoint {
  claim if 0 <= from_end < @length { result == @field(sequence, from_end) }

  Checkpoint((sequence >> (from_end * @width)) & ((u64(1) << @width) - 1))
}

// Replaces `found` with a course's sequences.
pub fn Packing.find_in_course(self, course: [Checkpoint], edit found: List<u64>) {
  claim if @fits(course) { @are_sequences_of(course, found) }

  found.clear()
  var window: u64 = 0
  for at, checkpoint in course {
    invariant if @fits(course) { @ends_with(window, course[..at]) }
    invariant if @fits(course) { @are_sequences_of(course[..at], found) }

    proof if @fits(course) { follows(self, window, course[..at], checkpoint) }
    window = @followed_by(window, checkpoint)
    if at + 1 >= @length { found.push(window) }
  }
}

pub spec fn Packing.are_sequences_of(self, course: [Checkpoint], words: [u64]) -> Bool {
  words.size == max(course.size - @length + 1, 0) and every at, word in words {
    @is_packed(word) and @unpacked(word) == course[at..at + @length]
  }
}

// Up to `length - 1` checkpoints on one side of a branch. The nearest is in the lowest field.
type Side { packed: u64 = 0, size: SideSize = 0 }
type SideSize = Int where 0 <= it < word_bits

fn Packing.side(self, nearest_first: [Checkpoint]) -> Side {
  var side = Side {}
  for checkpoint in nearest_first.first_items(@length - 1) {
    side = @joined(side, Side { packed: u64(checkpoint), size: 1 })
  }

  side
}

inline fn Packing.joined(self, near: Side, far: Side) -> Side {
  packed = (near.packed | (far.packed <<% (near.size * @width))) & (@mask >> @width)
  Side { packed, size: min(near.size + far.size, @length - 1) }
}

// The checkpoints next to a visit that no fork changes, and whether a sequence reaches past them to
// another visit.
type Gap { side: Side, is_crossed: Bool }

type Stop {
  before: Gap,
  after: Gap,
  first_branch: Size,
  // If no other visit is in reach, these may have the sequences through each branch.
  fixed: List<List<u64>> = [],
}

// This many sequences are listed ahead of time, at most.
const max_fixed = 1 << 16

// Its sides are what it gives a visit that's behind it, and one that's ahead.
type Branch { checkpoints: List<Checkpoint>, start: Side, end: Side }

// What's around each of a plan's visits, packed ahead of time.
pub type Paths { packing: Packing, stops: List<Stop>, branches: List<Branch> }

pub fn Paths.new(plan: Plan, packing: Packing) -> Paths {
  var branches = List<Branch>(), first_branches = List<Size>()
  for fork in plan.forks {
    first_branches.push(branches.size)
    for checkpoints in fork.branches {
      (start, end) = (packing.side(checkpoints), packing.side(checkpoints.reversed()))
      branches.push(Branch { checkpoints, start, end })
    }
  }

  stops = plan.visits.map(visit => {
    steps = plan.stages[visit.stage]
    Stop {
      before: packing.gap(steps[..visit.step].last_items(packing.length - 1).reversed()),
      after: packing.gap(steps[visit.step + 1..].first_items(packing.length - 1)),
      first_branch: first_branches[visit.fork],
    }
  })

  var paths = Paths { packing, stops, branches }, found = Found.new(plan), room = max_fixed
  for visit in 0..plan.visits.size {
    Stop { before, after, .. } = paths.stops[visit]
    if before.is_crossed or after.is_crossed { continue }
    choices = plan.forks[plan.visits[visit].fork].branches
    room -= choices.sum(branch => branch.size + packing.length)
    if room < 0 { break }
    around = Surroundings { before: before.side, after: after.side }
    paths.stops[visit].fixed = List.filled_by(choices.size, pick => {
      found.find(paths, visit, Pick(pick), around)
      found.sequences().list()
    })
  }

  paths
}

fn Packing.gap(self, nearest_first: [Step]) -> Gap {
  var checkpoints = List<Checkpoint>()
  for step in nearest_first {
    :checkpoint(checkpoint) = step else break
    checkpoints.push(checkpoint)
  }

  Gap { side: @side(checkpoints), is_crossed: checkpoints.size < nearest_first.size }
}

inline fn Paths.branch(self, visit: Int, pick: Pick) -> read Branch {
  @branches[@stops[visit].first_branch + pick]
}

// Returns the sequences through each of a visit's branches, or nothing if they have to be found.
pub inline fn Paths.fixed(self, visit: Int) -> [List<u64>] { @stops[visit].fixed }

// All that a sequence can reach beyond a branch, while still depending on that branch.
pub type Surroundings { before: Side, after: Side }

// Looks outward from a visit, along the course that a team's row of picks gives. It doesn't read
// the visit's own pick.
pub inline fn Paths.surroundings(self, row: [Pick], visit: Int) -> Surroundings {
  full = @packing.length - 1
  var before = @stops[visit].before.side, at = visit
  while @stops[at].before.is_crossed and before.size < full {
    at -= 1
    before = @packing.joined(before, @branch(at, row[at]).end)
    before = @packing.joined(before, @stops[at].before.side)
  }

  var after = @stops[visit].after.side
  at = visit
  while @stops[at].after.is_crossed and after.size < full {
    at += 1
    after = @packing.joined(after, @branch(at, row[at]).start)
    after = @packing.joined(after, @stops[at].after.side)
  }

  Surroundings { before, after }
}

// The sequences through one branch. It has room for as many as a course has checkpoints.
pub type Found { room: List<u64>, start: Size = 0, end: Size = 0 } where start <= end <= room.size

pub fn Found.new(plan: Plan) -> Found { Found { room: List.filled(plan.longest_course(), 0) } }

pub inline fn Found.sequences(self) -> [u64] { @room[@start..@end] }

// Finds each sequence that includes some of a branch, or that crosses it if it's a direct leg.
pub inline fn Found.find(edit self, paths: Paths, visit: Int, pick: Pick, around: Surroundings) {
  (packing, checkpoints) = (paths.packing, paths.branch(visit, pick).checkpoints[..])
  end = checkpoints.size + around.after.size
  edit windows = @room[..end]
  var window = around.before.packed, after = around.after.packed
  for at, checkpoint in checkpoints {
    window = packing.followed_by(window, checkpoint)
    windows[at] = window
  }

  for edit next in windows[checkpoints.size..] {
    window = packing.followed_by(window, packing.checkpoint(after, 0))
    after >>= packing.width
    next = window
  }

  // Near the start of a course, the first few are too short.
  (@start, @end) = (min(packing.length - 1 - around.before.size, end), end)
}

// Two different words never stand for the same sequence.
pub proof fn unpacks_one_way(packing: Packing, a: u64, b: u64) {
  require packing.is_packed(a), packing.is_packed(b)
  require packing.unpacked(a) == packing.unpacked(b)
  claim a == b

  prove every k in 0..packing.length { packing.field(a, k) == packing.field(b, k) } by {
    prove packing.unpacked(a)[packing.length - 1 - k] == packing.field(a, k)
  }

  low_fields_match(packing, a, b, packing.length)
}

pub spec fn Packing.packed(self, passed: [Checkpoint]) -> u64 {
  last = passed.last() else return 0
  @followed_by(@packed(passed[..passed.size - 1]), last)
}

pub proof fn unpacks_packed(packing: Packing, sequence: [Checkpoint]) {
  require packing.fits(sequence), sequence.size == packing.length
  claim packing.is_packed(packing.packed(sequence))
  claim packing.unpacked(packing.packed(sequence)) == sequence

  packs(packing, sequence)
}
