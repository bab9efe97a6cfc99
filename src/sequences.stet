// Packs short sequences of checkpoints into words, and finds those that a branch affects.
//
// Each checkpoint has a field of its own in the word, so two different sequences never get the same
// one.
import ./draw { Pick }
import ./plan { Checkpoint, Plan }

const word_bits = 64

type Width = Int where 1 <= it <= 32
type Length = Int where 2 <= it <= word_bits

pub type Packing { width: Width, pub readonly length: Length, mask: u64 }

pub data TooLong { longest: Int }

pub fn Packing.new(checkpoint_count: Size, length: Size) -> Packing {
  require checkpoint_count >= 2, length >= 2

  width = Width(u32(checkpoint_count - 1).bit_width())
  longest = word_bits / width
  if length > longest { fail TooLong { longest } }
  Packing { width, length, mask: ~u64(0) >> (word_bits - length * width) }
}

// Adds a checkpoint to the end of a sequence, and drops its first if it was full.
pub inline fn Packing.followed_by(self, sequence: u64, checkpoint: Checkpoint) -> u64 {
  ((sequence <<% @width) | u64(checkpoint)) & @mask
}

// Returns one of a sequence's checkpoints, counting back from its last.
pub inline fn Packing.checkpoint(self, sequence: u64, from_end: Int) -> Checkpoint {
  Checkpoint((sequence >> (from_end * @width)) & ((u64(1) << @width) - 1))
}

// Up to `length - 1` checkpoints on one side of a branch. The nearest is in the lowest field.
type Side { packed: u64 = 0, size: Int = 0 }

// All that a sequence can reach beyond a branch, while still depending on that branch.
pub type Surroundings { before: Side, after: Side }

pub inline fn Packing.each_in_course(self, course: [Checkpoint], found: fn(u64)) {
  @each_through(Surroundings { before: Side {}, after: Side {} }, course, found)
}

// Finds each sequence that includes some of the branch, or that crosses it if it's a direct leg.
pub inline fn Packing.each_through(
  self,
  around: Surroundings,
  branch: [Checkpoint],
  found: fn(u64),
) {
  var window = around.before.packed, size = around.before.size
  for checkpoint in branch {
    window = @followed_by(window, checkpoint)
    size += 1
    if size >= @length { found(window) }
  }

  var after = around.after.packed
  field = (u64(1) << @width) - 1
  for _ in 0..around.after.size {
    window = ((window <<% @width) | (after & field)) & @mask
    after >>= @width
    size += 1
    if size >= @length { found(window) }
  }
}

// Looks outward from a visit, along the course that a team's row of picks gives. It doesn't read
// the visit's own pick.
pub fn Packing.surroundings(self, plan: Plan, row: [Pick], visit: Int) -> Surroundings {
  place = plan.visits[visit]
  steps = plan.stages[place.stage]
  var before = Side {}, after = Side {}
  for step in reverse steps[..place.step] {
    match step {
      :checkpoint(checkpoint) => @extend(edit before, checkpoint)
      :visit(other) => for checkpoint in reverse plan.branch(other, row[other]) {
        @extend(edit before, checkpoint)
      }
    }

    if @is_full(before) { break }
  }

  for step in steps[place.step + 1..] {
    match step {
      :checkpoint(checkpoint) => @extend(edit after, checkpoint)
      :visit(other) => for checkpoint in plan.branch(other, row[other]) {
        @extend(edit after, checkpoint)
      }
    }

    if @is_full(after) { break }
  }

  Surroundings { before, after }
}

inline fn Packing.is_full(self, side: Side) -> Bool { side.size == @length - 1 }

inline fn Packing.extend(self, edit side: Side, checkpoint: Checkpoint) {
  if @is_full(side) { return }
  side.packed |= u64(checkpoint) << (side.size * @width)
  side.size += 1
}
