import ./plain
import ./samples
import ./setups { Dealt }

test "it knows who shares a course after each swap, and swapping back undoes one" (seed: u32) {
  var Dealt { relay, dealt, rng, .. } = setups.deal(samples.each_small(seed), seed)
  if relay.forks.is_empty() { return }
  var crowds = Crowds.new(relay, dealt)
  for _ in 0..20 {
    team = rng.below(relay.teams())
    (first, second) = setups.two_visits(relay, edit rng)
    before = crowds.runners.to_map()
    for _ in 0..2 { crowds.swap(team, first, second) }
    expect crowds.runners.to_map() == before

    crowds.swap(team, first, second)
    dealt.swap(team, first, second)
    expect crowds.pairs() == plain.identical_pairs(relay, dealt).sum()
    for stage in 0..relay.stages.size {
      courses = plain.courses(relay, dealt, stage)
      is_shared = courses.count(course => course == courses[team]) > 1
      expect crowds.is_crowded(Runner { team, stage }) == is_shared
    }
  }
}
