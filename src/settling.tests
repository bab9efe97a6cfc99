import ./dice
import ./draw { Draw }
import ./plain
import ./report { Report }
import ./samples
import ./setups { Started }

// Runs a search, and expects its tables to start with the overlap of the deal, and to end with the
// counts of the draw that it returns.
fn found(relay: Plan, length: Size, rounds: Size, seed: Int, tuning: Tuning) -> (Draw, Int) {
  packing = Packing.new(relay.names.size, length)
  outcome = run(relay, packing, rounds, Start.deal(relay, seed), tuning)
  expect outcome.dealt_overlap == plain.overlap(relay, plain.search(relay, length, 0, seed), length)
  expect outcome.agrees_with(Report.new(relay, outcome.draw, packing))
  (outcome.draw, outcome.overlap)
}

test "batches, parts and screens find just what the plain search does" (seed: u32) {
  relay = plan.parse(samples.each_small(seed))
  (length, rounds) = (2 + Int(seed) % 4, 1 + Int(seed) % 3)
  tuning = Tuning {
    rolls_per_batch: 1,
    max_parts: 3,
    min_trials: 0,
    min_screen_steps: each(0, 50_000),
    trials_per_check: each(1, 8191),
  }

  draw = plain.search(relay, length, rounds, seed)
  expect found(relay, length, rounds, seed, tuning) == (draw, plain.overlap(relay, draw, length))
}

// A batch has at least 64 turns, so these end in the middle of rounds.
test "a long search in batches finds what one in order does" (seed: u32) {
  relay = plan.parse(samples.each_small(seed))
  length = 2 + Int(seed) % 5
  tuning = Tuning {
    rolls_per_batch: 1,
    min_trials: 0,
    min_screen_steps: 50_000,
    trials_per_check: 7,
  }

  expect found(relay, length, 70, seed, tuning)
    == found(relay, length, 70, seed, Tuning { min_trials: 1 << 30 })
}

// The search panics if the table prices any trial differently.
test "the screen is right about every trial of a full-size relay" (seed: u32) {
  set_time_limit(120s)
  text = samples.full_size(seed)
  Started { relay, packing, start } = setups.start_search(text, seed, 2 + Int(seed) % 4)
  tuning = Tuning { min_trials: 0, min_screen_steps: 1 << 20, trials_per_check: 1 }
  searched = each(plan.parse_with_a_pool_per_fork(text), relay)
  outcome = run(searched, packing, 3, start, tuning)
  expect outcome.agrees_with(Report.new(relay, outcome.draw, packing))
}

test "a fork may have more visits than a die has sides" {
  stages = "stage S X F\n".repeat(each(dice.max_sides + 1, dice.max_sides + 3))
  relay = plan.parse("teams 2\ncheckpoints S F a b\nfork X: a | b\n{stages}")
  expect found(relay, 2, 2, 1, Tuning { min_trials: 0 })
    == found(relay, 2, 2, 1, Tuning { min_trials: 1 << 30 })
}
