// Why a packed word has just the checkpoints that went into it.
part of sequences

// The word's lowest fields have the last few of these checkpoints.
spec fn Packing.ends_with(self, word: u64, passed: [Checkpoint]) -> Bool {
  @is_packed(word)
    and every k in 0..min(@length, passed.size) { @field(word, k) == passed[passed.size - 1 - k] }
}

proof fn follows(packing: Packing, word: u64, passed: [Checkpoint], next: Checkpoint) {
  require packing.ends_with(word, passed), next < packing.limit()
  claim packing.ends_with(packing.followed_by(word, next), passed + [next])

  longer = packing.followed_by(word, next)
  bits = packing.length * packing.width
  fills_lowest_field(word, next, packing.width, bits)
  prove every k in 1..packing.length { packing.field(longer, k) == packing.field(word, k - 1) } by {
    moves_field_up(word, next, packing.width, bits, (k - 1) * packing.width)
  }
}

proof fn packs(packing: Packing, passed: [Checkpoint]) {
  require packing.fits(passed)
  claim packing.ends_with(packing.packed(passed), passed)

  if passed.last() is some(last) {
    earlier = passed[..passed.size - 1]
    packs(packing, earlier)
    follows(packing, packing.packed(earlier), earlier, last)
  }
}

proof fn fills_lowest_field(word: u64, next: Checkpoint, width: Width, bits: Int) {
  require width <= bits <= word_bits, next < 1 << width
  claim bits_at(((word <<% width) | u64(next)) & (~u64(0) >> (word_bits - bits)), 0, width)
    == next by bits
}

proof fn moves_field_up(word: u64, next: Checkpoint, width: Width, bits: Int, shift: Int) {
  require 0 <= shift, shift + 2 * width <= bits <= word_bits, next < 1 << width
  claim bits_at(
    ((word <<% width) | u64(next)) & (~u64(0) >> (word_bits - bits)),
    shift + width,
    width,
  ) == bits_at(word, shift, width) by bits
}

spec fn low_bits(word: u64, count: Int) -> u64 {
  if 0 < count <= word_bits { word & (~u64(0) >> (word_bits - count)) } else { 0 }
}

proof fn low_fields_match(packing: Packing, a: u64, b: u64, fields: Int) {
  require 0 <= fields <= packing.length
  require every k in 0..fields { packing.field(a, k) == packing.field(b, k) }
  claim low_bits(a, fields * packing.width) == low_bits(b, fields * packing.width)

  if fields > 0 {
    low_fields_match(packing, a, b, fields - 1)
    one_more_field(a, b, (fields - 1) * packing.width, packing.width)
  }
}

proof fn one_more_field(a: u64, b: u64, shift: Int, width: Width) {
  require 0 <= shift, shift + width <= word_bits
  require low_bits(a, shift) == low_bits(b, shift)
  require u32.wrap(bits_at(a, shift, width)) == u32.wrap(bits_at(b, shift, width))
  claim low_bits(a, shift + width) == low_bits(b, shift + width) by bits
}
