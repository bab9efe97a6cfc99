import random

fn Counts.add_key(edit self, key: Key) { @exchange(key.group, [], [key.sequence]) }

fn Counts.remove_key(edit self, key: Key) { @exchange(key.group, [key.sequence], []) }

fn expect_same(counts: Counts, model: [Key]) {
  distinct = Set.of(model)
  var pairs = 0
  for key in distinct {
    count = model.count(other => other == key)
    expect counts.count_of(key) == count
    pairs += count * (count - 1) / 2
  }

  expect counts.pairs == pairs and counts.size == distinct.size

  // Every other slot is just as it was when the table was made, so there are no markers.
  expect counts.slots.count(slot => slot != empty) == distinct.size
}

// A low limit keeps the table small, where keys often collide and wrap around. A high one grows it.
test "it agrees with a plain list" (seed: u32) {
  var rng = random.new(seed), counts = Counts.new(8), model = List<Key>()
  limit = each(4, 40)
  for _ in 0..50 {
    (counts_before, model_before) = (counts, model)
    for _ in 0..rng.between(1, 8) {
      if model.size == limit or (model.size > 0 and rng.below(3) == 0) {
        counts.remove_key(model.swap_remove(rng.below(model.size)))
      } else {
        key = Key { group: u32(rng.below(3)), sequence: u64(rng.below(12)) }
        counts.add_key(key)
        model.push(key)
      }

      expect_same(counts, model)
    }

    if rng.below(3) == 0 {
      counts.roll_back()
      model = copy model_before
      expect counts == counts_before
    } else {
      counts.keep()
    }

    expect_same(counts, model)
  }
}

test "it has all the room that was asked for" {
  room = each(15, 16, 17, 64)
  var counts = Counts.new(room), model = List<Key>()
  for _ in 0..3 {
    for _ in 0..room {
      model.push(Key { group: 0, sequence: u64(model.size) })
      counts.add_key(model[model.size - 1])
    }

    expect_same(counts, model)
    counts.keep()
  }
}

// Returns the nth key whose search starts at this slot of a new table.
fn key_with_home(home: Int, n: Int) -> Key {
  keys = List.filled_by(400, i => Key { group: 0, sequence: u64(i) })
  keys.filter(key => home_slot(key, initial_slots - 1) == home)[n]
}

test "closing a gap hides no key, however four keys crowd around the table's end" {
  homes = [14, 15, 0, 1]
  choices = homes.map(home => List.filled_by(4, n => key_with_home(home, n)))
  for pattern in 0..256 {
    keys = List.filled_by(4, n => choices[(pattern >> (2 * n)) & 3][n])
    for removed in 0..4 {
      var counts = Counts.new(4), model = copy keys
      for key in keys { counts.add_key(key) }
      counts.remove_key(model.remove(removed))
      expect counts.slots.size == initial_slots
      expect_same(counts, model)
    }
  }
}

test "keys that come and go leave the table as good as new" {
  var counts = Counts.new(4)
  for n in 0..10_000 {
    key = Key { group: 7, sequence: u64(n) }
    counts.add_key(key)
    counts.keep()
    counts.remove_key(key)
    counts.keep()
  }

  expect counts == Counts.new(4)
}

test "the key of all zeros isn't mistaken for an empty slot" {
  var counts = Counts.new(4)
  key = Key { group: 0, sequence: 0 }
  counts.add_key(key)
  counts.add_key(key)
  expect_same(counts, [key, key])
}

test "a list of keys is counted as they would be one at a time" (numbers: List<u8>, cut: u8) {
  sequences = numbers.first_items(20).map(n => u64(n % 6))
  kept = min(Int(cut) % 8, sequences.size)
  var counts = Counts.new(20)
  counts.exchange(7, [], sequences)
  expect_same(counts, sequences.map(sequence => Key { group: 7, sequence }))
  counts.exchange(7, sequences[kept..], [1, 2, 1])
  expect_same(counts, (sequences[..kept] + [1, 2, 1]).map(sequence => Key { group: 7, sequence }))
  counts.roll_back()
  expect counts == Counts.new(20)

  counts.exchange_and_keep(7, [], sequences)
  counts.exchange_and_keep(7, sequences[kept..], [1, 2, 1])
  counts.roll_back()
  expect_same(counts, (sequences[..kept] + [1, 2, 1]).map(sequence => Key { group: 7, sequence }))
}
