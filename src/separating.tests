import ./batches { Tuning }
import ./plain
import ./report { Report }
import ./samples
import ./settling
import ./setups { Started }

test "separating keeps the overlap, adds no identical pair, and finds what the plain version does" (
  seed: u32,
) {
  (length, rounds) = (2 + Int(seed) % 4, 1 + Int(seed) % 3)
  Started { relay, packing, start } = setups.start_search(samples.each_small(seed), seed, length)
  before = settling.run(relay, packing, each(0, 5), start, Tuning { min_trials: 0 })
  after = run(relay, packing, before, relay.teams(), rounds, seed)

  expect plain.overlap(relay, after.draw, length) == before.overlap
  expect plain.identical_pairs(relay, after.draw).sum()
    <= plain.identical_pairs(relay, before.draw).sum()
  expect after.agrees_with(Report.new(relay, after.draw, packing))
  everybody = List.filled_by(relay.teams(), team => team)
  expect after.draw == plain.separated(relay, before.draw, everybody, length, rounds, seed)
}
