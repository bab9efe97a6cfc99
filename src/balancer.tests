import ./counts { Key }
import ./plain
import ./samples
import ./setups { Dealt }

fn Balancer.all_counts(self) -> (Map<Key, u32>, Map<Key, u32>) {
  (@passes.by_stage.to_map(), @passes.by_runner.to_map())
}

test "a swap is kept unless it raises the overlap, and a rejected one changes nothing" (seed: u32) {
  length = 2 + Int(seed) % 5
  var Dealt { relay, packing, dealt, rng } = setups.deal(samples.sample(seed).text, seed, length)
  if relay.forks.is_empty() { return }
  var balancer = Balancer.new(relay, packing, dealt), scratch = Scratch.new(relay)
  for _ in 0..30 {
    team = rng.below(relay.teams())
    (first, second) = setups.two_visits(relay, edit rng)
    balancer.prepare(team, relay.visits[first].fork)
    (draw_before, counts_before) = (balancer.draw, balancer.passes)
    var swapped = copy draw_before
    swapped.swap(team, first, second)

    rise = plain.overlap(relay, swapped, length) - plain.overlap(relay, draw_before, length)
    expect balancer.cost(team, first, second, edit scratch) == rise
    expect balancer.passes == counts_before

    kept = balancer.try_swap(team, first, second, edit scratch)
    expect kept == (rise <= 0)
    expect balancer.draw == if kept { swapped } else { draw_before }
    if not kept { expect balancer.passes == counts_before }

    var fresh = Balancer.new(relay, packing, balancer.draw)
    if balancer.watched is some(watched) { fresh.watch([watched]) }
    expect balancer.all_counts() == fresh.all_counts()
    expect balancer.overlap() == plain.overlap(relay, balancer.draw, length)
  }
}

test "making a swap that doesn't raise the overlap leaves the counts that trying it would" (
  seed: u32,
) {
  var Dealt { relay, packing, dealt, rng } =
    setups.deal(samples.each_small(seed), seed, 2 + Int(seed) % 5)
  if relay.forks.is_empty() { return }
  var tried = Balancer.new(relay, packing, dealt), made = copy tried, scratch = Scratch.new(relay)
  for _ in 0..30 {
    team = rng.below(relay.teams())
    (first, second) = setups.two_visits(relay, edit rng)
    if not tried.try_changing(team, first, second, edit scratch) { continue }
    made.make_swap(team, first, second, edit scratch)
    expect made.draw == tried.draw and made.overlap() == tried.overlap()
    expect made.passes.by_stage.to_map() == tried.passes.by_stage.to_map()
  }
}

// Single swaps come between the trades, since they watch other teams.
test "a trade is kept just if it leaves the overlap equal, and a rejected one changes nothing" (
  seed: u32,
) {
  length = 2 + Int(seed) % 5
  var Dealt { relay, packing, dealt, rng } = setups.deal(samples.each_small(seed), seed, length)
  if relay.forks.is_empty() or relay.teams() < 2 { return }
  var balancer = Balancer.new(relay, packing, dealt), scratch = Scratch.new(relay)
  for _ in 0..20 {
    teams = rng.sample(List.filled_by(relay.teams(), team => team), 2)
    (first, second) = setups.two_visits(relay, edit rng)
    _ = balancer.try_changing(teams[rng.below(2)], first, second, edit scratch)
    before = copy balancer.draw
    var traded = copy before
    for team in teams { traded.swap(team, first, second) }

    kept = balancer.try_trade(teams[0], teams[1], first, second, edit scratch)
    expect kept == (plain.overlap(relay, traded, length) == plain.overlap(relay, before, length))
    expect balancer.draw == if kept { traded } else { before }
    expect balancer.overlap() == plain.overlap(relay, balancer.draw, length)

    fresh = Balancer.new(relay, packing, balancer.draw)
    expect balancer.passes.by_stage.to_map() == fresh.passes.by_stage.to_map()
  }
}

test "forced swaps keep the counts right, and a team's row can be restored" (seed: u32) {
  length = 2 + Int(seed) % 5
  var Dealt { relay, packing, dealt, rng } = setups.deal(samples.each_small(seed), seed, length)
  if relay.forks.is_empty() { return }
  var balancer = Balancer.new(relay, packing, dealt), scratch = Scratch.new(relay)
  counts = balancer.passes.by_stage.to_map()
  for _ in 0..20 {
    visits = relay.forks[rng.below(relay.forks.size)].visits
    (first, second) = (visits[rng.below(visits.size)], visits[rng.below(visits.size)])
    balancer.force_swap(rng.below(relay.teams()), first, second, edit scratch)
    expect balancer.overlap() == plain.overlap(relay, balancer.draw, length)
  }

  for team in 0..relay.teams() { balancer.restore(team, dealt.row(team), edit scratch) }
  expect balancer.draw == dealt and balancer.passes.by_stage.to_map() == counts
  expect balancer.overlap() == plain.overlap(relay, dealt, length)
}
