// A flat hash table of counts, with open addressing and linear probing.
//
// A search adds and removes keys millions of times, and deletion markers would soon fill the table.
// So when a count falls to zero, the keys behind it are moved back to close the gap.

const initial_slots = 16

// The table is kept this sparse so that most searches end at their first slot.
const slots_per_key = 3

// A sequence of checkpoints, packed into one word, and the group that it's counted in, such as a
// stage.
pub data Key { group: u32, sequence: u64 }

// The key's fields are spelled out so that a slot takes 16 bytes. A count of zero means empty.
type Slot { sequence: u64, group: u32, count: u32 }

const empty = Slot { sequence: 0, group: 0, count: 0 }

type Pairs = Int where it >= 0

// What a slot held before it was written.
type Undo { at: Int, slot: Slot }

pub type Counts {
  slots: List<Slot>,
  // The number of keys whose count isn't zero.
  pub readonly size: Size = 0,
  // The sum of n * (n - 1) / 2 over all counts n: the pairs of equal keys that the table holds.
  pub readonly pairs: Pairs = 0,
  room: Size,
  // These lead back to the table as it was at the last `keep`.
  journal: List<Undo> = [],
  kept_size: Size = 0,
  kept_pairs: Pairs = 0,
} where slots.size.is_power_of_two()

// Nothing has changed since the last `keep` or `roll_back`.
pub spec fn Counts.is_settled(self) -> Bool {
  @journal.size == 0 and @size == @kept_size and @pairs == @kept_pairs
}

// Rolling back either table would give the same one.
pub spec fn Counts.rolls_back_like(self, other: Counts) -> Bool {
  undone(@slots, @journal) == undone(other.slots, other.journal)
    and (@kept_size, @kept_pairs, @room) == (other.kept_size, other.kept_pairs, other.room)
}

spec fn undone(slots: [Slot], journal: [Undo]) -> [Slot] {
  last = journal.last() else return slots
  earlier = if 0 <= last.at < slots.size { slots.with_item_at(last.at, last.slot) } else { slots }
  undone(earlier, journal[..journal.size - 1])
}

// Growing would move the slots that the journal names, so it waits for a `keep`. Up to `room` new
// keys can be added between one `keep` and the next.
pub fn Counts.new(room: Size) -> Counts {
  claim result.is_settled()

  var counts = Counts { slots: List.filled(initial_slots, empty), room }
  counts.keep()
  counts
}

// Takes one from the count of each sequence in `removed`, none of which may be zero, and then adds
// one for each in `added`.
pub fn Counts.exchange(edit self, group: u32, removed: [u64], added: [u64]) {
  claim @rolls_back_like(old self)

  for sequence in removed { @remove(Key { group, sequence }) }
  for sequence in added { @add(Key { group, sequence }) }
}

// Does an `exchange` and then a `keep`. It's quicker, since most of it needs no journal.
pub fn Counts.exchange_and_keep(edit self, group: u32, removed: [u64], added: [u64]) {
  claim @is_settled()

  (taken, broken) = step_counts(edit @slots, group, removed, -1)
  (given, made) = step_counts(edit @slots, group, added, 1)
  @pairs += made - broken
  if taken < removed.size or given < added.size {
    @exchange(group, removed[taken..], added[given..])
  }

  @keep()
}

// Moves counts up or down by one, and stops at the first key that would enter or leave the table.
// Returns how many it moved, and the pairs that it made or broke.
inline fn step_counts(edit slots: [Slot], group: u32, sequences: [u64], step: Int) -> (Size, Int) {
  require slots.size > 0, step == 1 or step == -1

  var pairs = 0
  for n, sequence in sequences {
    // Most keys are in their first slot. If that's empty and matches, the count is rightly zero.
    key = Key { group, sequence }
    var at = home_slot(key, slots.size - 1)
    if slots[at].key() != key { at = find_slot(slots, key) }
    edit count = slots[at].count
    others = Int(count) + min(step, 0)
    if others <= 0 { return (n, pairs) }
    count = u32(Int(count) + step)
    pairs += others
  }

  (sequences.size, pairs)
}

// Adds one to the key's count.
inline fn Counts.add(edit self, key: Key) {
  claim @rolls_back_like(old self)

  if @size == @slots.size - 1 { panic("the table was given too little room") }
  at = find_slot(@slots, key)
  count = @slots[at].count
  @write(at, Slot { sequence: key.sequence, group: key.group, count: count + 1 })
  @pairs += count
  @size += Int(count == 0)
}

// Takes one from the key's count, which mustn't be zero.
inline fn Counts.remove(edit self, key: Key) {
  claim @rolls_back_like(old self)

  at = find_slot(@slots, key)
  count = @slots[at].count
  if count == 0 { panic("only a key that was added can be removed") }
  @pairs -= count - 1
  if count == 1 {
    @size -= 1
    @close_gap(at)
  } else {
    @write(at, Slot { sequence: key.sequence, group: key.group, count: count - 1 })
  }
}

// Sets every count to zero.
pub fn Counts.clear(edit self) {
  claim @is_settled() and @pairs == 0

  @slots.fill(empty)
  (@size, @pairs) = (0, 0)
  @keep()
}

// Makes the changes so far permanent.
pub inline fn Counts.keep(edit self) {
  claim @is_settled() and @pairs == old @pairs

  @journal.clear()
  (@kept_size, @kept_pairs) = (@size, @pairs)
  while @size * slots_per_key + @room >= @slots.size { @grow() }
}

// Undoes the changes since the last `keep`, with no hashing or searching.
pub fn Counts.roll_back(edit self) {
  claim @is_settled() and @rolls_back_like(old self)

  for n, undo in reverse @journal {
    invariant undone(@slots, @journal[..n]) == undone(old @slots, @journal)

    @slots[undo.at] = undo.slot
  }

  @journal.clear()
  (@size, @pairs) = (@kept_size, @kept_pairs)
}

inline fn Counts.write(edit self, at: Int, slot: Slot) {
  claim @rolls_back_like(old self)

  @journal.push(Undo { at, slot: @slots[at] })
  @slots[at] = slot
}

// Returns every count that isn't zero, so that two tables can be compared whatever their layout.
pub fn Counts.to_map(self) -> Map<Key, u32> {
  Map.of(@slots.filter(slot => slot.count != 0), slot => (slot.key(), slot.count))
}

fn Counts.grow(edit self) {
  var larger = List.filled(2 * @slots.size, empty)
  for slot in @slots {
    if slot.count != 0 { larger[find_slot(larger, slot.key())] = slot }
  }

  @slots = larger
}

// Returns the slot that holds the key, or else the empty one where it belongs.
inline fn find_slot(slots: [Slot], key: Key) -> Int {
  require slots.size > 0
  claim 0 <= result < slots.size

  mask = slots.size - 1
  var at = home_slot(key, mask)
  while slots[at].count != 0 and slots[at].key() != key { at = (at + 1) & mask }
  at
}

// Empties a slot. A search stops at an empty slot, so each later key whose search would cross the
// gap moves into it, and leaves a new gap behind.
inline fn Counts.close_gap(edit self, emptied: Int) {
  claim @rolls_back_like(old self)

  mask = @slots.size - 1
  var gap = emptied, at = (emptied + 1) & mask
  while @slots[at].count != 0 {
    slot = @slots[at]
    from_home = (at - home_slot(slot.key(), mask)) & mask
    from_gap = (at - gap) & mask
    if from_home >= from_gap {
      @write(gap, slot)
      gap = at
    }

    at = (at + 1) & mask
  }

  @write(gap, empty)
}

// Folding the two halves of the product together lets every bit of the key reach the low bits.
inline fn home_slot(key: Key, mask: Size) -> Int {
  factor = u64(0x9e37_79b9_7f4a_7c15)
  mixed = key.sequence ^ (u64(key.group) *% 0xd6e8_feb8_6659_fd93)
  Int(((mixed *% factor) ^ mixed.mul_high(factor)) & u64(mask))
}

inline fn Slot.key(self) -> Key { Key { group: @group, sequence: @sequence } }
