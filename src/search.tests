import ./plain
import ./samples

test "batches, parts and screens find just what the plain search does" (seed: u32) {
  relay = plan.parse(each(samples.sample(seed).text, samples.spread_out(seed)))
  (length, rounds) = (2 + Int(seed) % 4, 1 + Int(seed) % 3)
  tuning = Tuning {
    rolls_per_batch: 1,
    max_parts: 3,
    min_trials: 0,
    min_screen_steps: each(0, 50_000),
  }

  draw = plain.search(relay, length, rounds, seed)
  expect run(relay, Packing.new(relay.names.size, length), rounds, seed, tuning)
    == Outcome { draw, overlap: plain.overlap(relay, draw, length) }
}

// A batch has at least 64 turns, so these end in the middle of rounds.
test "a long search in batches finds what one in order does" (seed: u32) {
  relay = plan.parse(each(samples.sample(seed).text, samples.spread_out(seed)))
  packing = Packing.new(relay.names.size, 2 + Int(seed) % 5)
  tuning = Tuning { rolls_per_batch: 1, min_trials: 0, min_screen_steps: 50_000 }
  expect run(relay, packing, 70, seed, tuning)
    == run(relay, packing, 70, seed, Tuning { min_trials: 1 << 30 })
}

test "a fork may have more visits than a die has sides" {
  stages = "stage S X F\n".repeat(each(dice.max_sides + 1, dice.max_sides + 3))
  relay = plan.parse("teams 2\ncheckpoints S F a b\nfork X: a | b\n{stages}")
  packing = Packing.new(4, 2)
  expect run(relay, packing, 2, 1, Tuning { min_trials: 0 })
    == run(relay, packing, 2, 1, Tuning { min_trials: 1 << 30 })
}
