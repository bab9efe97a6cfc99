import random
import ./plain
import ./samples

test "it knows who shares a course after each swap, and swapping back undoes one" (seed: u32) {
  relay = plan.parse_with_a_pool_per_fork(each(samples.sample(seed).text, samples.spread_out(seed)))
  if relay.forks.is_empty() { return }
  var rng = random.new(seed)
  var dealt = Draw.deal(relay, edit rng)
  var crowds = Crowds.new(relay, dealt)
  for _ in 0..20 {
    team = rng.below(relay.teams())
    visits = rng.sample(relay.forks[rng.below(relay.forks.size)].visits, 2)
    before = crowds.runners.to_map()
    for _ in 0..2 { crowds.swap(team, visits[0], visits[1]) }
    expect crowds.runners.to_map() == before

    crowds.swap(team, visits[0], visits[1])
    dealt.swap(team, visits[0], visits[1])
    expect crowds.pairs() == plain.identical_pairs(relay, dealt).sum()
    for stage in 0..relay.stages.size {
      courses = plain.courses(relay, dealt, stage)
      is_shared = courses.count(course => course == courses[team]) > 1
      expect crowds.is_crowded(Runner { team, stage }) == is_shared
    }
  }
}
