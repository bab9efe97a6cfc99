// What's true of a plan while it's being read, and why one that's accepted is fair.
part of plan

spec fn Reader.is_consistent(self) -> Bool { @is_reading([], 0) }

// These are the first steps of a stage that will have `size`, and isn't in the plan yet.
spec fn Reader.is_reading(self, steps: [Step], size: Int) -> Bool {
  @plan.stays_below(@plan.names.size)
    and steps_stay_below(steps, @plan.names.size)
    and (every _, meaning in @meanings {
      if meaning is :checkpoint(checkpoint) { checkpoint < @plan.names.size }
    })
    and @plan.lists_visits()
    and @plan.stages.flat_map(earlier => visits_among(earlier)) + visits_among(steps)
      == range_list(0, @plan.visits.size)
    and @plan.places_visits()
    and is_placed(@plan.visits, @plan.stages.size, steps, size)
}

spec fn Reader.tracks_replacements(self) -> Bool {
  @plan.replaces_once()
    and every _, line in @plan.replacements { @replace_line_numbers.has(line.withdrawn) }
}

spec fn Plan.places_visits(self) -> Bool {
  every stage, steps in @stages { is_placed(@visits, stage, steps, steps.size) }
}

// Each visit among a stage's steps knows where it is, and has a checkpoint on each side.
spec fn is_placed(visits: [Visit], stage: Int, steps: [Step], size: Int) -> Bool {
  every at, step in steps {
    if step is :visit(visit) {
      0 <= visit < visits.size
        and visits[visit].stage == stage
        and visits[visit].step == at
        and 0 < at < size - 1
        and steps[at - 1] is :checkpoint(_)
    }
  }
}

proof fn lists_one_more(visits: [Visit], visit: Visit, fork: Int) {
  claim visits_to(visits + [visit], fork)
    == visits_to(visits, fork) + if visit.fork == fork { [visits.size] } else { [] }

  (longer, earlier) = (visits + [visit], range_list(0, visits.size))
  filter_same(earlier, n => longer.get(n)?.fork == fork, n => visits.get(n)?.fork == fork)
}

spec fn Plan.can_share(self, fork: Fork) -> Bool {
  shares_evenly(fork) and every visit in fork.visits { @ends_of(visit) == @ends_of(fork.visits[0]) }
}

proof fn becomes_fair(plan: Plan) {
  require plan.lists_visits(), plan.places_visits()
  require every fork in plan.forks { plan.can_share(fork) }
  claim every steps in plan.stages { plan.has_same_ends(steps) }

  prove every visit in 0..plan.visits.size {
    plan.ends_of(visit) == plan.fork_ends(plan.fork_of(visit))
  }
}
