// A flat hash table of counts, with open addressing and linear probing.
//
// A search adds and removes keys millions of times, and deletion markers would soon fill the table.
// So when a count falls to zero, the keys behind it are moved back to close the gap.
part proofs/counts

const initial_slots = 16

// The table is kept this sparse so that most searches end at their first slot.
const slots_per_key = 3

// A sequence of checkpoints, packed into one word, and the group that it's counted in, such as a
// stage.
pub data Key { group: u32, sequence: u64 }

// The key's fields are spelled out so that a slot takes 16 bytes. A count of zero means empty.
type Slot { sequence: u64, group: u32, count: u32 }

const empty = Slot { sequence: 0, group: 0, count: 0 }

type Pairs = Int where it >= 0

// What a slot held before it was written.
type Undo { at: Int, slot: Slot }

pub type Counts {
  slots: List<Slot>,
  // The number of keys whose count isn't zero.
  pub readonly size: Size = 0,
  // The sum of n * (n - 1) / 2 over all counts n: the pairs of equal keys that the table holds.
  pub readonly pairs: Pairs = 0,
  room: Size,
  // These lead back to the table as it was at the last `keep`.
  journal: List<Undo> = [],
  kept_size: Size = 0,
  kept_pairs: Pairs = 0,
} where slots.size.is_power_of_two()
  claim is_sound(@slots, @size, @pairs)

spec fn is_sound(slots: [Slot], size: Int, pairs: Int) -> Bool {
  is_table(slots) and size == keys_in(slots) and pairs == pairs_in(slots)
}

spec fn is_table(slots: [Slot]) -> Bool {
  has_no_markers(slots) and has_no_key_twice(slots) and hides_no_key(slots)
}

spec fn has_no_markers(slots: [Slot]) -> Bool {
  every slot in slots { slot.count != 0 or slot == empty }
}

spec fn has_no_key_twice(slots: [Slot]) -> Bool {
  every i in 0..slots.size {
    every j in 0..slots.size {
      if slots[i].count != 0 and slots[j].count != 0 and slots[i].key() == slots[j].key() { i == j }
    }
  }
}

// There's no empty slot between where a key's search starts and where the key is.
spec fn hides_no_key(slots: [Slot]) -> Bool {
  every i in 0..slots.size {
    every j in 0..slots.size {
      if slots[i].count != 0 and is_between(home(slots[i].key(), slots.size), j, i) {
        slots[j].count != 0
      }
    }
  }
}

// Whether a search passes a slot on its way from one to another. It wraps around at the end.
spec fn is_between(from: Int, at: Int, to: Int) -> Bool {
  if from <= to { from <= at < to } else { from <= at or at < to }
}

spec fn home(key: Key, size: Int) -> Int {
  if 0 < size <= 1 << 56 { home_slot(key, size - 1) } else { 0 }
}

spec fn keys_in(slots: [Slot]) -> Int { slots.count(slot => slot.count != 0) }

spec fn pairs_in(slots: [Slot]) -> Int { slots.sum(slot => pairs_among(slot.count)) }

spec fn pairs_among(count: Int) -> Int { count * (count - 1) / 2 }

// It looks in every slot, so it doesn't depend on the hash or the search.
spec fn count_in(slots: [Slot], key: Key) -> Int {
  slots.sum(slot => if slot.key() == key { Int(slot.count) } else { 0 })
}

pub spec fn Counts.held(self, key: Key) -> Int { count_in(@slots, key) }

// How often a key is among some of a group's sequences.
pub spec fn times_in(group: u32, sequences: [u64], key: Key) -> Int {
  if key.group == group { sequences.count_of(key.sequence) } else { 0 }
}

// Nothing has changed since the last `keep` or `roll_back`.
pub spec fn Counts.is_settled(self) -> Bool {
  @journal.size == 0 and @size == @kept_size and @pairs == @kept_pairs
}

// Rolling back either table would give the same one.
pub spec fn Counts.rolls_back_like(self, other: Counts) -> Bool {
  undone(@slots, @journal) == undone(other.slots, other.journal)
    and (@kept_size, @kept_pairs, @room) == (other.kept_size, other.kept_pairs, other.room)
}

pub spec fn Counts.can_roll_back(self) -> Bool {
  is_sound(undone(@slots, @journal), @kept_size, @kept_pairs)
}

spec fn undone(slots: [Slot], journal: [Undo]) -> [Slot] {
  last = journal.last() else return slots
  earlier = if 0 <= last.at < slots.size { slots.with_item_at(last.at, last.slot) } else { slots }
  undone(earlier, journal[..journal.size - 1])
}

// Growing would move the slots that the journal names, so it waits for a `keep`. Up to `room` new
// keys can be added between one `keep` and the next.
pub fn Counts.new(room: Size) -> Counts {
  claim result.is_settled()
  claim every key: Key { result.held(key) == 0 }

  var counts = Counts { slots: List.filled(initial_slots, empty), room }
  counts.keep()
  counts
}

pub fn Counts.count_of(self, key: Key) -> Int {
  claim result == @held(key)

  @slots[find_slot(@slots, key)].count
}

// Takes one from the count of each sequence in `removed`, none of which may be zero, and then adds
// one for each in `added`.
pub fn Counts.exchange(edit self, group: u32, removed: [u64], added: [u64]) {
  claim @rolls_back_like(old self)
  claim every key: Key {
    @held(key) == (old self).held(key) - times_in(group, removed, key) + times_in(group, added, key)
  }

  for n, sequence in removed {
    invariant every key: Key {
      @held(key) == (old self).held(key) - times_in(group, removed[..n], key)
    }

    @remove(Key { group, sequence })
  }

  spec lowered = self
  for n, sequence in added {
    invariant every key: Key {
      @held(key) == lowered.held(key) + times_in(group, added[..n], key)
    }

    @add(Key { group, sequence })
  }
}

// Does an `exchange` and then a `keep`. It's quicker, since most of it needs no journal.
pub fn Counts.exchange_and_keep(edit self, group: u32, removed: [u64], added: [u64]) {
  claim @is_settled()
  claim every key: Key {
    @held(key) == (old self).held(key) - times_in(group, removed, key) + times_in(group, added, key)
  }

  (taken, broken) = step_counts(edit @slots, group, removed, -1)
  (given, made) = step_counts(edit @slots, group, added, 1)
  @pairs += made - broken
  if taken < removed.size or given < added.size {
    @exchange(group, removed[taken..], added[given..])
  }

  @keep()
}

// Moves counts up or down by one, and stops at the first key that would enter or leave the table.
// Returns how many it moved, and the pairs that it made or broke.
inline fn step_counts(edit slots: [Slot], group: u32, sequences: [u64], step: Int) -> (Size, Int) {
  require slots.size > 0, step == 1 or step == -1
  proved require slots.size.is_power_of_two() and is_table(slots)
  claim result.0 <= sequences.size and slots.size == old slots.size
  claim is_sound(slots, keys_in(old slots), pairs_in(old slots) + step * result.1)
  claim every key: Key {
    count_in(slots, key)
      == count_in(old slots, key) + step * times_in(group, sequences[..result.0], key)
  }

  var pairs = 0
  for n, sequence in sequences {
    // Most keys are in their first slot. If that's empty and matches, the count is rightly zero.
    key = Key { group, sequence }
    var at = home_slot(key, slots.size - 1)
    if slots[at].key() != key { at = find_slot(slots, key) }
    edit count = slots[at].count
    others = Int(count) + min(step, 0)
    if others <= 0 { return (n, pairs) }
    count = u32(Int(count) + step)
    pairs += others
  }

  (sequences.size, pairs)
}

// Adds one to the key's count.
inline fn Counts.add(edit self, key: Key) {
  claim @rolls_back_like(old self)
  claim every other: Key { @held(other) == (old self).held(other) + Int(other == key) }

  if @size == @slots.size - 1 { panic("the table was given too little room") }
  at = find_slot(@slots, key)
  count = @slots[at].count
  slot = Slot { sequence: key.sequence, group: key.group, count: count + 1 }
  write(edit @slots, edit @journal, at, slot)
  @pairs += count
  @size += Int(count == 0)
}

// Takes one from the key's count, which mustn't be zero.
inline fn Counts.remove(edit self, key: Key) {
  claim @rolls_back_like(old self)
  claim every other: Key { @held(other) == (old self).held(other) - Int(other == key) }

  at = find_slot(@slots, key)
  count = @slots[at].count
  if count == 0 { panic("only a key that was added can be removed") }
  @pairs -= count - 1
  if count == 1 {
    @size -= 1
    close_gap(edit @slots, edit @journal, at)
  } else {
    slot = Slot { sequence: key.sequence, group: key.group, count: count - 1 }
    proof puts_key(@slots, at, slot)
    write(edit @slots, edit @journal, at, slot)
  }
}

// Sets every count to zero.
pub fn Counts.clear(edit self) {
  claim @is_settled() and @pairs == 0
  claim every key: Key { @held(key) == 0 }

  @slots.fill(empty)
  (@size, @pairs) = (0, 0)
  @keep()
}

// Makes the changes so far permanent.
pub inline fn Counts.keep(edit self) {
  claim @is_settled() and @pairs == old @pairs
  claim every key: Key { @held(key) == (old self).held(key) }

  @journal.clear()
  (@kept_size, @kept_pairs) = (@size, @pairs)
  while @size * slots_per_key + @room >= @slots.size { @grow() }
}

// Undoes the changes since the last `keep`, with no hashing or searching.
pub fn Counts.roll_back(edit self) {
  proved require @can_roll_back()
  claim @is_settled() and @rolls_back_like(old self)

  for n, undo in reverse @journal {
    invariant undone(@slots, @journal[..n]) == undone(old @slots, @journal)

    @slots[undo.at] = undo.slot
  }

  @journal.clear()
  (@size, @pairs) = (@kept_size, @kept_pairs)
}

inline fn write(edit slots: [Slot], edit journal: List<Undo>, at: Int, slot: Slot) {
  claim 0 <= at < slots.size and slots == (old slots).with_item_at(at, slot)
  claim undone(slots, journal) == undone(old slots, old journal)

  journal.push(Undo { at, slot: slots[at] })
  slots[at] = slot
}

// Returns every count that isn't zero, so that two tables can be compared whatever their layout.
pub fn Counts.to_map(self) -> Map<Key, u32> {
  Map.of(@slots.filter(slot => slot.count != 0), slot => (slot.key(), slot.count))
}

// Whether some tables that share no key have each of its counts, and no other.
pub fn Counts.is_sum_of(self, tables: [Counts]) -> Bool {
  tables.sum(table => table.size) == @size and @slots.all(slot => {
    slot.count == 0 or tables.sum(table => table.count_of(slot.key())) == slot.count
  })
}

fn Counts.grow(edit self) {
  claim identical(self, Counts { ..old self, slots: @slots })
  claim every key: Key { @held(key) == (old self).held(key) }

  var larger = List.filled(2 * @slots.size, empty)
  for n, slot in @slots {
    invariant is_sound(larger, keys_in(@slots[..n]), pairs_in(@slots[..n]))
    invariant every key: Key { count_in(larger, key) == count_in(@slots[..n], key) }

    if slot.count == 0 { continue }
    at = find_slot(larger, slot.key())
    proof counts_none(@slots[..n], slot.key())
    proof puts_key(larger, at, slot)
    larger[at] = slot
  }

  @slots = larger
}

// Returns the slot that holds the key, or else the empty one where it belongs.
inline fn find_slot(slots: [Slot], key: Key) -> Int {
  require slots.size > 0
  proved require slots.size.is_power_of_two() and is_table(slots)
  claim 0 <= result < slots.size
  claim slots[result].count == count_in(slots, key)
  claim is_place_for(slots, result, key)

  mask = slots.size - 1
  var at = home_slot(key, mask)
  while slots[at].count != 0 and slots[at].key() != key {
    invariant every j in 0..slots.size {
      if is_between(home(key, slots.size), j, at) { slots[j].count != 0 and slots[j].key() != key }
    }

    at = next_slot(at, mask)
  }

  at
}

// Empties a slot. A search stops at an empty slot, so each later key whose search would cross the
// gap moves into it, and leaves a new gap behind.
inline fn close_gap(edit slots: [Slot], edit journal: List<Undo>, emptied: Int) {
  proved require slots.size.is_power_of_two() and is_table(slots)
  proved require 0 <= emptied < slots.size and slots[emptied].count != 0
  claim is_table(slots) and slots.size == old slots.size
  claim is_permutation(slots, (old slots).with_item_at(emptied, empty))
  claim undone(slots, journal) == undone(old slots, old journal)

  mask = slots.size - 1
  var gap = emptied, at = next_slot(emptied, mask)
  while slots[at].count != 0 {
    // No key that has been passed needs the gap.
    invariant is_closing(slots, gap, at)

    // The other keys only move.
    invariant is_permutation(
      slots.with_item_at(gap, empty),
      (old slots).with_item_at(emptied, empty),
    )
    invariant undone(slots, journal) == undone(old slots, old journal)

    slot = slots[at]
    from_home = distance(home_slot(slot.key(), mask), at, mask)
    if from_home >= distance(gap, at, mask) {
      proof moves_into_gap(slots, gap, at, (old slots).with_item_at(emptied, empty))
      write(edit slots, edit journal, gap, slot)
      gap = at
    } else {
      // This key's search doesn't cross the gap, so the gap can't hide it.
      proof stays_behind_gap(slots, gap, at)
    }

    at = next_slot(at, mask)
  }

  write(edit slots, edit journal, gap, empty)
}

inline fn next_slot(at: Int, mask: Size) -> Int {
  proved require (mask + 1).is_power_of_two() and 0 <= at <= mask
  claim result == after(at, mask + 1)

  (at + 1) & mask
}

inline fn distance(from: Int, to: Int, mask: Size) -> Int {
  proved require (mask + 1).is_power_of_two() and 0 <= from <= mask and 0 <= to <= mask
  claim result == if from <= to { to - from } else { to - from + mask + 1 }

  (to - from) & mask
}

// Folding the two halves of the product together lets every bit of the key reach the low bits.
inline fn home_slot(key: Key, mask: Size) -> Int {
  claim 0 <= result <= mask

  factor = u64(0x9e37_79b9_7f4a_7c15)
  mixed = key.sequence ^ (u64(key.group) *% 0xd6e8_feb8_6659_fd93)
  Int(((mixed *% factor) ^ mixed.mul_high(factor)) & u64(mask))
}

inline fn Slot.key(self) -> Key { Key { group: @group, sequence: @sequence } }
