import ./samples
import ./setups { Dealt }

fn Packing.in_course(self, course: [Checkpoint]) -> List<u64> {
  var found = List<u64>()
  @find_in_course(course, edit found)
  found
}

test "each checkpoint gets a field" {
  expect Packing.new(16, 3).in_course([1, 2, 15, 0]) == [0x12f, 0x2f0]
  expect Packing.new(16, 3).in_course([1, 2]).is_empty()
}

test "a sequence may fill the word, but not overflow it" {
  expect Packing.new(256, 8).in_course([255, 1, 2, 3, 4, 5, 6, 7, 8])
    == [0xff01_0203_0405_0607, 0x0102_0304_0506_0708]
  expect Packing.new(1 << 32, 2).in_course([0xffff_ffff, 1]) == [0xffff_ffff_0000_0001]
  expect Packing.new(256, 9) fails TooLong { longest: 8 }
  expect Packing.new(257, 8) fails TooLong { longest: 7 }
  expect Packing.new(2, 65) fails TooLong { longest: 64 }
}

// The samples have 7 checkpoints, so 21 is the longest sequence that fits.
test "the sequences through a branch are those of the whole course that touch it" (seed: u32) {
  length = each(2, 3, 4, 7, 21)
  Dealt { relay, packing, dealt, .. } = setups.deal(samples.sample(seed).text, seed, length)
  row = dealt.row(0)
  paths = Paths.new(relay, packing)
  for visit, place in relay.visits {
    branch = relay.branch(visit, row[visit])
    var found = Found.new(relay)
    found.find(paths, visit, row[visit], paths.surroundings(row, visit))

    start = relay.stages[place.stage][..place.step].sum(step => {
      if step is :visit(other) { relay.branch(other, row[other]).size } else { 1 }
    })

    var expected = List<u64>()
    for at, word in packing.in_course(dealt.course(relay, 0, place.stage)) {
      if at + length > start and at < start + branch.size { expected.push(word) }
    }

    expect found.sequences() == expected
    if paths.fixed(visit).get(row[visit]) is some(listed) { expect listed == expected }
  }
}
