fn expect_same_as_below(start: Rng, sides: [Sides], min_rolls: Size) {
  var rng = copy start
  var dice = Dice.new(rng, sides, min_rolls), rolls = List.filled(dice.batch_size, u8(0))
  expect dice.batch_size >= min_rolls
  for _ in 0..3 {
    dice.roll(edit rolls)
    expect rolls == sides.repeat(dice.sets_per_batch).map(n => u8(rng.below(n)))
    expect dice.rng.stand_in() == rng.stand_in()
  }
}

test "the rolls are those of the library's generator" (seed: Int, sides: List<Sides>) {
  if not sides.is_empty() {
    expect_same_as_below(random.new(seed), sides.first_items(9), 100)
  }
}

test "a lane can jump by more steps than the state has bits" {
  expect_same_as_below(random.new(1), [6, 6, 1, 13, max_sides], 10_000)
}

// Returns a generator whose next number is this one. The factors are the inverses of 9 and 5.
fn about_to_give(wanted: u64) -> Rng {
  b = (wanted *% 0x8e38_e38e_38e3_8e39).rotate_right(7) *% 0xcccc_cccc_cccc_cccd
  Rng.from_stand_in((1, b, 2, 3)) else panic("it isn't all zeros")
}

// The library draws again for 0 and for 2^63. For the last, its low half carries into the roll.
test "a number that the top half can't decide is left to the library" {
  wanted: u64 = each(0, 1 << 63, 0x2aaa_aaaa_ffff_ffff)
  var rng = about_to_give(wanted)
  expect_same_as_below(rng, [6], 1)
  expect rng.next() == wanted
}
