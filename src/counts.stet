// A flat hash table of counts, with open addressing and linear probing.
//
// A search adds and removes keys millions of times, and deletion markers would soon fill the table.
// So when a count falls to zero, the keys behind it are moved back to close the gap.

const initial_slots = 16

// The table is kept this sparse so that most searches end at their first slot.
const slots_per_key = 4

// A sequence of checkpoints, packed into one word, and the group that it's counted in, such as a
// stage.
pub data Key { group: u32, sequence: u64 }

// The key's fields are spelled out so that a slot takes 16 bytes. A count of zero means empty.
type Slot { sequence: u64, group: u32, count: u32 }

const empty = Slot { sequence: 0, group: 0, count: 0 }

pub type Counts {
  slots: List<Slot>,
  // The number of keys whose count isn't zero.
  pub readonly size: Size,
  // The sum of n * (n - 1) / 2 over all counts n: the pairs of equal keys that the table holds.
  pub readonly pairs: Int,
} where slots.size.is_power_of_two()

pub fn Counts.new() -> Counts {
  Counts { slots: List.filled(initial_slots, empty), size: 0, pairs: 0 }
}

// Adds one to the key's count.
pub inline fn Counts.add(edit self, key: Key) {
  at = find_slot(@slots, key)
  count = @slots[at].count
  @slots[at] = Slot { sequence: key.sequence, group: key.group, count: count + 1 }
  @pairs += count
  @size += Int(count == 0)
  if @size > @slots.size / slots_per_key { @grow() }
}

// Takes one from the key's count, which mustn't be zero.
pub inline fn Counts.remove(edit self, key: Key) {
  at = find_slot(@slots, key)
  if @slots[at].count == 0 { panic("only a key that was added can be removed") }
  count = @slots[at].count - 1
  @slots[at].count = count
  @pairs -= count
  if count == 0 {
    @size -= 1
    close_gap(edit @slots, at)
  }
}

// Returns every count that isn't zero, so that two tables can be compared whatever their layout.
pub fn Counts.to_map(self) -> Map<Key, u32> {
  Map.of(@slots.filter(slot => slot.count != 0), slot => (slot.key(), slot.count))
}

fn Counts.grow(edit self) {
  var larger = List.filled(2 * @slots.size, empty)
  for slot in @slots {
    if slot.count != 0 { larger[find_slot(larger, slot.key())] = slot }
  }

  @slots = larger
}

// Returns the slot that holds the key, or else the empty one where it belongs.
inline fn find_slot(slots: [Slot], key: Key) -> Int {
  require slots.size > 0
  claim 0 <= result < slots.size

  mask = slots.size - 1
  var at = home_slot(key, mask)
  while slots[at].count != 0 and slots[at].key() != key { at = (at + 1) & mask }
  at
}

// Empties a slot. A search stops at an empty slot, so each later key whose search would cross the
// gap moves into it, and leaves a new gap behind.
inline fn close_gap(edit slots: [Slot], emptied: Int) {
  require 0 <= emptied < slots.size

  mask = slots.size - 1
  var gap = emptied, at = (emptied + 1) & mask
  while slots[at].count != 0 {
    from_home = (at - home_slot(slots[at].key(), mask)) & mask
    from_gap = (at - gap) & mask
    if from_home >= from_gap {
      slots[gap] = slots[at]
      gap = at
    }

    at = (at + 1) & mask
  }

  slots[gap] = empty
}

// Folding the two halves of the product together lets every bit of the key reach the low bits.
inline fn home_slot(key: Key, mask: Size) -> Int {
  factor = u64(0x9e37_79b9_7f4a_7c15)
  mixed = key.sequence ^ (u64(key.group) *% 0xd6e8_feb8_6659_fd93)
  Int(((mixed *% factor) ^ mixed.mul_high(factor)) & u64(mask))
}

inline fn Slot.key(self) -> Key { Key { group: @group, sequence: @sequence } }
