// Decides whether a plan allows sequences of some length.
import ./draw { Draw, Pick, fair_draw_takes_real_branches, passed_on, takes_real_branches }
import ./plan { Plan, Step }
import ./sequences { Packing }

// A stage that has a fork, and the fewest checkpoints that a course on it can have.
pub data ShortStage { stage: Int, size: Int }

// Fails with the lower limit, if the length is above a forked course's size or doesn't fit in a
// word. The course's limit wins a tie.
pub fn packing_for(plan: Plan, length: Int) -> Packing {
  require length >= 2
  claim if succeeds {
    result.length == length and plan.names.size <= result.limit()
  }

  claim if succeeds { allows(plan, length) }

  shortest = shortest_forked_stage(plan) else return Packing.new(plan.names.size, length)
  packing = Packing.new(plan.names.size, min(length, shortest.size))
  if length > shortest.size { fail shortest }
  packing
}

// Returns the first, if several tie.
fn shortest_forked_stage(plan: Plan) -> ShortStage? {
  claim if result is some(shortest) {
    allows(plan, shortest.size)
  } else {
    every steps in plan.stages { not steps.any(step => step is :visit(_)) }
  }

  var shortest: ShortStage? = none
  for stage, steps in plan.stages {
    if not steps.any(step => step is :visit(_)) { continue }
    size = shortest_course(plan, steps)
    if shortest is some(earlier) and earlier.size <= size { continue }
    shortest = ShortStage { stage, size }
  }

  shortest
}

fn shortest_course(plan: Plan, steps: [Step]) -> Int {
  claim always_passes(plan, steps, result)

  var size = 0
  for at, step in steps {
    invariant always_passes(plan, steps[..at], size)

    size += match step {
      :checkpoint(_) => 1
      :visit(visit) => {
        sizes = plan.forks[plan.visits[visit].fork].branches.map(branch => branch.size)
        sizes.min() else panic("a fork has branches")
      }
    }
  }

  size
}

pub spec fn allows(plan: Plan, length: Int) -> Bool {
  every steps in plan.stages {
    if steps.any(step => step is :visit(_)) { always_passes(plan, steps, length) }
  }
}

// Whichever branches a runner takes, these steps have at least this many checkpoints.
spec fn always_passes(plan: Plan, steps: [Step], checkpoints: Int) -> Bool {
  every row: List<Pick> {
    if takes_real_branches(plan, row) { passed_on(plan, row, steps).size >= checkpoints }
  }
}

pub proof fn fair_draw_reaches(plan: Plan, draw: Draw, length: Int) {
  require plan.lists_visits(), draw.is_fair(plan), allows(plan, length)
  claim draw.forked_courses_reach(plan, length)

  prove every team in 0..plan.teams() { takes_real_branches(plan, draw.picks_of(team)) } by {
    fair_draw_takes_real_branches(plan, draw, team)
  }
}
