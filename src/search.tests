import ./plain
import ./samples

// Runs a search, and expects its tables to start with the overlap of the deal, and to end with the
// counts of the draw that it returns.
fn found(relay: Plan, length: Size, rounds: Size, seed: Int, tuning: Tuning) -> (Draw, Int) {
  packing = Packing.new(relay.names.size, length)
  outcome = run(relay, packing, rounds, seed, tuning)
  expect outcome.dealt_overlap == plain.overlap(relay, plain.search(relay, length, 0, seed), length)
  expect outcome.agrees_with(Report.new(relay, outcome.draw, packing))
  (outcome.draw, outcome.overlap)
}

test "batches, parts and screens find just what the plain search does" (seed: u32) {
  relay = plan.parse(each(samples.sample(seed).text, samples.spread_out(seed)))
  (length, rounds) = (2 + Int(seed) % 4, 1 + Int(seed) % 3)
  tuning = Tuning {
    rolls_per_batch: 1,
    max_parts: 3,
    min_trials: 0,
    min_screen_steps: each(0, 50_000),
    trials_per_check: each(1, 8191),
  }

  draw = plain.search(relay, length, rounds, seed)
  expect found(relay, length, rounds, seed, tuning) == (draw, plain.overlap(relay, draw, length))
}

// A batch has at least 64 turns, so these end in the middle of rounds.
test "a long search in batches finds what one in order does" (seed: u32) {
  relay = plan.parse(each(samples.sample(seed).text, samples.spread_out(seed)))
  length = 2 + Int(seed) % 5
  tuning = Tuning {
    rolls_per_batch: 1,
    min_trials: 0,
    min_screen_steps: 50_000,
    trials_per_check: 7,
  }

  expect found(relay, length, 70, seed, tuning)
    == found(relay, length, 70, seed, Tuning { min_trials: 1 << 30 })
}

// The search panics if the table prices any trial differently.
test "the screen is right about every trial of a full-size relay" (seed: u32) {
  set_time_limit(120s)
  relay = plan.parse(samples.full_size(seed))
  packing = Packing.new(relay.names.size, 2 + Int(seed) % 4)
  tuning = Tuning { min_trials: 0, min_screen_steps: 1 << 20, trials_per_check: 1 }
  outcome = run(relay, packing, 3, seed, tuning)
  expect outcome.agrees_with(Report.new(relay, outcome.draw, packing))
}

test "a fork may have more visits than a die has sides" {
  stages = "stage S X F\n".repeat(each(dice.max_sides + 1, dice.max_sides + 3))
  relay = plan.parse("teams 2\ncheckpoints S F a b\nfork X: a | b\n{stages}")
  expect found(relay, 2, 2, 1, Tuning { min_trials: 0 })
    == found(relay, 2, 2, 1, Tuning { min_trials: 1 << 30 })
}

test "a wrong count is noticed, even if the total is right" {
  relay = plan.parse("teams 3\ncheckpoints S F a b\nfork X: a | b\nstage S X F\nstage S X F")
  packing = Packing.new(4, 3)
  right = run(relay, packing, 5, 1)
  fresh = Report.new(relay, right.draw, packing)
  expect right.agrees_with(fresh)
  expect not Outcome { ..right, overlap: right.overlap + 1 }.agrees_with(fresh)

  // Two teams take one branch on the first stage, and one takes the other.
  [(twice, _), (once, _)] = fresh.stages[0] else panic("there's a sequence for each branch")
  changes: List<(List<u64>, List<u64>)> = [
    ([twice], [once]),
    ([once], []),
    ([], [0]),
    ([once], [0]),
  ]
  (removed, added) = changes[each(0..changes.size)]
  var wrong = copy right
  wrong.tables[0].exchange_and_keep(0, removed, added)
  expect wrong.tables[0].pairs == right.tables[0].pairs
  expect not wrong.agrees_with(fresh)
}
