import ./plain
import ./samples
import ./setups { Dealt, Started }
import ./variants { TooLarge }

test "a swap's cost is the rise in the overlap, whatever swaps came before" (seed: u32) {
  length = 2 + Int(seed) % 5
  var Dealt { relay, packing, dealt, rng } = setups.deal(samples.sample(seed).text, seed, length)
  if relay.forks.is_empty() { return }
  var screen = Screen.new(relay, packing, dealt, 100_000) catch TooLarge {} { return }

  for _ in 0..20 {
    team = rng.below(relay.teams())
    (first, second) = setups.two_visits(relay, edit rng)
    before = plain.overlap(relay, dealt, length)
    dealt.swap(team, first, second)
    expect screen.cost(team, first, second) == plain.overlap(relay, dealt, length) - before
    screen.swap(team, first, second)
  }

  expect screen == Screen.new(relay, packing, dealt, 100_000)
}

test "stages with the same route share their effects" {
  stages = "stage S X F\nstage S F\nstage S X F c\n".repeat(2)
  text = "teams 2\ncheckpoints S F a b c\nfork X: a | b\n{stages}"
  Started { relay, packing, start } = setups.start_search(text, seed: 1, length: 3)
  screen = Screen.new(relay, packing, start.draw, 1000)
  expect screen.places.map(place => place.route) == [0, 1, 0, 1]
}

// Otherwise a relay with three loops would be too large for a screen.
test "so do stages that have a pool each at a butterfly's fork" {
  text = "teams 2\ncheckpoints S F a b\nfork L: a | b\n" + "stage S L S L S F\n".repeat(2)
  Started { relay, packing, start } = setups.start_search(text, seed: 1, length: 3)
  screen = Screen.new(relay, packing, start.draw, 1000)
  expect relay.pools.size == 2 and screen.routes.size == 1
}
