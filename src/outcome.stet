// What a step of the search has found, with the counts that it kept on the way.
import ./balancer { Balancer }
import ./counts { Counts, Key }
import ./draw { Draw }
import ./report { Report }

pub data Outcome {
  draw: Draw,
  // There's one for the whole plan, or one for each part of it.
  tables: List<Counts>,
  // The tables' running total, before the first swap and after the last.
  dealt_overlap: Int,
  overlap: Int,
}

// The balancer has to be for the whole plan.
pub fn Outcome.from_balancer(take balancer: Balancer, dealt_overlap: Int) -> Outcome {
  claim result.draw == (old balancer).draw and result.overlap == (old balancer).total()
  claim result.dealt_overlap == dealt_overlap

  (draw, overlap) = (balancer.draw, balancer.overlap())
  Outcome { draw, tables: [balancer.into_table()], dealt_overlap, overlap }
}

// Whether the tables have the fresh count's total, each of its counts, and no other count.
pub fn Outcome.agrees_with(self, fresh: Report) -> Bool {
  for stage, counted in fresh.stages {
    for (sequence, sharing) in counted {
      key = Key { group: u32(stage), sequence }
      if @tables.sum(table => table.count_of(key)) != sharing.passes { return false }
    }
  }

  @tables.sum(table => table.size) == fresh.stages.sum(counted => counted.size)
    and @overlap == fresh.overlap()
}
