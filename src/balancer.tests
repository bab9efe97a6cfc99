import random
import ./plain
import ./samples

fn Balancer.all_counts(self) -> (Map<Key, u32>, Map<Key, u32>) {
  (@passes.by_stage.to_map(), @passes.by_runner.to_map())
}

test "a swap is kept unless it raises the overlap, and a rejected one changes nothing" (seed: u32) {
  relay = plan.parse(samples.sample(seed).text)
  if relay.forks.is_empty() { return }
  length = 2 + Int(seed) % 5
  packing = Packing.new(relay.names.size, length)
  var rng = random.new(seed)
  var balancer = Balancer.new(relay, packing, Draw.deal(relay, edit rng))
  for _ in 0..30 {
    team = rng.below(relay.teams)
    visits = rng.sample(relay.forks[rng.below(relay.forks.size)].visits, 2)
    (draw_before, counts_before) = (balancer.draw, balancer.passes)
    var swapped = copy draw_before
    swapped.swap(team, visits[0], visits[1])

    kept = balancer.try_swap(team, visits[0], visits[1])
    expect kept
      == (plain.overlap(relay, swapped, length) <= plain.overlap(relay, draw_before, length))
    expect balancer.draw == if kept { swapped } else { draw_before }
    if not kept { expect balancer.passes == counts_before }

    expect balancer.all_counts() == Balancer.new(relay, packing, balancer.draw).all_counts()
    expect balancer.overlap() == plain.overlap(relay, balancer.draw, length)
  }
}

fn first_stage_may_repeat(rest: Str) -> Bool {
  may_repeat(plan.parse("teams 1\ncheckpoints S F a b c\n{rest}"), 0)
}

test first_stage_may_repeat {
  "stage S a b S"                                 => false
  "stage S a b a b"                               => true
  "fork X: a b | a c\nstage S X F\nstage S X F"   => false
  "fork X: a b a b | c\nstage S X F\nstage S X F" => true
  "fork X: a b | c\nstage S X F a b\nstage S X F" => true
}
