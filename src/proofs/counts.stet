// Why the table stays sound when a key is written, and when a gap is closed.
part of counts

spec fn after(at: Int, size: Int) -> Int {
  if at + 1 == size { 0 } else { at + 1 }
}

// The slot has the key, or else no slot does and a search for it stops at this one.
spec fn is_place_for(slots: [Slot], at: Int, key: Key) -> Bool {
  if not (0 <= at < slots.size) { return false }
  if slots[at].count != 0 { return slots[at].key() == key }
  every j in 0..slots.size {
    (slots[j].count == 0 or slots[j].key() != key)
      and (slots[j].count != 0 or not is_between(home(key, slots.size), j, at))
  }
}

proof fn counts_none(slots: [Slot], key: Key) {
  require every slot in slots { slot.count == 0 or slot.key() != key }
  claim count_in(slots, key) == 0
}

proof fn puts_key(slots: [Slot], at: Int, slot: Slot) {
  require is_table(slots), slot.count != 0, is_place_for(slots, at, slot.key())
  claim is_table(slots.with_item_at(at, slot))
  claim keys_in(slots.with_item_at(at, slot)) == keys_in(slots) + Int(slots[at].count == 0)
  claim pairs_in(slots.with_item_at(at, slot))
    == pairs_in(slots) - pairs_among(slots[at].count) + pairs_among(slot.count)
  claim every key: Key {
    count_in(slots.with_item_at(at, slot), key)
      == count_in(slots, key) + if key == slot.key() { slot.count - slots[at].count } else { 0 }
  }
}

// The gap still has a stale copy of a key, and no key from there up to `at` is searched for across
// it.
spec fn is_closing(slots: [Slot], gap: Int, at: Int) -> Bool {
  0 <= gap < slots.size
    and 0 <= at < slots.size
    and slots[gap].count != 0
    and has_no_markers(slots)
    and hides_no_key(slots)
    and has_no_key_twice(slots.with_item_at(gap, empty))
    and every i in 0..slots.size {
      if is_between(gap, i, at) and i != gap {
        not is_between(home(slots[i].key(), slots.size), gap, i)
      }
    }
}

proof fn moves_into_gap(slots: [Slot], gap: Int, at: Int, kept: [Slot]) {
  require is_closing(slots, gap, at), slots[at].count != 0
  require gap == at or is_between(home(slots[at].key(), slots.size), gap, at)
  require is_permutation(slots.with_item_at(gap, empty), kept)
  claim is_closing(slots.with_item_at(gap, slots[at]), at, after(at, slots.size))
  claim is_permutation(slots.with_item_at(gap, slots[at]).with_item_at(at, empty), kept)
}

proof fn stays_behind_gap(slots: [Slot], gap: Int, at: Int) {
  require is_closing(slots, gap, at)
  require not is_between(home(slots[at].key(), slots.size), gap, at)
  claim is_closing(slots, gap, after(at, slots.size))
}
