import ./audit
import ./plain
import ./samples
import ./setups { Dealt }

test "each sequence is counted in full by just one part" (seed: u32) {
  length = 2 + Int(seed) % 4
  Dealt { relay, dealt, .. } = setups.deal(samples.each_small(seed), seed)
  parts = split(relay, length, each(2, 8))
  expect parts.flat_map(part => part.visits).sorted() == List.filled_by(relay.visits.size, n => n)
  for stage in 0..relay.stages.size {
    var found = Map<List<Checkpoint>, audit.Sharing>()
    for part in parts {
      courses = plain.courses(part.plan, part.draw(dealt), stage)
      for sequence, sharing in audit.count_sharing(courses, length) {
        if not part.owns[sequence[length - 1]] { continue }
        expect not found.has(sequence)
        found[sequence] = sharing
      }
    }

    expect found == audit.count_sharing(plain.courses(relay, dealt, stage), length)
  }
}

fn pools_by_part(route: Str, length: Size, max_parts: Size) -> List<List<Int>> {
  forks = "fork X: a | b\nfork Y: c | -\nfork Z: d | e\n"
  text = "teams 1\ncheckpoints S F M N P Q a b c d e\n{forks}" + "stage {route}\n".repeat(2)
  split(plan.parse(text), length, max_parts).map(part => part.pools)
}

test pools_by_part {
  "S X M N Y P Z F", 2, 8     => [[0], [1], [2]]
  "S X M N Y P Z F", 2, 2     => [[0, 2], [1]]
  "S X M N Y P Z F", 3, 8     => [[0], [1, 2]]
  "S X M N Y P Z F", 4, 8     => [[0, 1, 2]]
  "S X M N Y P Q Z F a", 2, 8 => [[0], [1], [2]]
  "S X M N Y P Q Z a", 2, 8   => [[0, 2], [1]]
}
