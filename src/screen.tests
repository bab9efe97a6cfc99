import random
import ./plain
import ./samples
import ./variants { TooLarge }

test "a swap's cost is the rise in the overlap, whatever swaps came before" (seed: u32) {
  relay = plan.parse_with_a_pool_per_fork(samples.sample(seed).text)
  if relay.forks.is_empty() { return }
  length = 2 + Int(seed) % 5
  packing = Packing.new(relay.names.size, length)
  var rng = random.new(seed)
  var dealt = Draw.deal(relay, edit rng)
  var screen = Screen.new(relay, packing, dealt, 100_000) catch TooLarge {} { return }

  for _ in 0..20 {
    team = rng.below(relay.teams())
    visits = rng.sample(relay.forks[rng.below(relay.forks.size)].visits, 2)
    before = plain.overlap(relay, dealt, length)
    dealt.swap(team, visits[0], visits[1])
    expect screen.cost(team, visits[0], visits[1]) == plain.overlap(relay, dealt, length) - before
    screen.swap(team, visits[0], visits[1])
  }

  expect screen == Screen.new(relay, packing, dealt, 100_000)
}

test "stages with the same route share their effects" {
  stages = "stage S X F\nstage S F\nstage S X F c\n".repeat(2)
  relay = plan.parse("teams 2\ncheckpoints S F a b c\nfork X: a | b\n{stages}")
  var rng = random.new(1)
  screen = Screen.new(relay, Packing.new(5, 3), Draw.deal(relay, edit rng), 1000)
  expect screen.places.map(place => place.route) == [0, 1, 0, 1]
}

// Otherwise a relay with three loops would be too large for a screen.
test "so do stages that have a pool each at a butterfly's fork" {
  text = "teams 2\ncheckpoints S F a b\nfork L: a | b\n" + "stage S L S L S F\n".repeat(2)
  relay = plan.parse(text)
  var rng = random.new(1)
  screen = Screen.new(relay, Packing.new(4, 3), Draw.deal(relay, edit rng), 1000)
  expect relay.pools.size == 2 and screen.routes.size == 1
}
