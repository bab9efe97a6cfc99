// Which branch each team takes at each visit to a fork.
import random
import ./audit { Leg, legs_of }
import ./plan { Checkpoint, Plan, Step }

// A position in `Fork.branches`.
pub type Pick = u32

// Each team has a row of picks, with one for each of the plan's visits.
pub type Draw { picks: List<Pick>, row_size: Size }

// Deals each fork's branches to each team in a random order.
pub fn Draw.deal(plan: Plan, edit rng: random.Rng) -> Draw {
  row_size = plan.visits.size
  var picks = List.filled(plan.teams * row_size, Pick(0))
  for fork in plan.forks {
    var deck = List.filled_by(fork.visits.size, n => Pick(n % fork.branches.size))
    for team in 0..plan.teams {
      rng.shuffle(edit deck)
      for n, visit in fork.visits { picks[team * row_size + visit] = deck[n] }
    }
  }

  Draw { picks, row_size }
}

// Returns the draw for just some of the visits.
pub fn Draw.only(self, teams: Size, visits: [Int]) -> Draw {
  var picks = List.filled(teams * visits.size, Pick(0))
  for team in 0..teams {
    row = @row(team)
    for n, visit in visits { picks[team * visits.size + n] = row[visit] }
  }

  Draw { picks, row_size: visits.size }
}

// Copies back a draw that came from `only`.
pub fn Draw.set_only(edit self, teams: Size, visits: [Int], part: Draw) {
  for team in 0..teams {
    for n, pick in part.row(team) { @picks[team * @row_size + visits[n]] = pick }
  }
}

pub spec fn Draw.picks_of(self, team: Int) -> [Pick] {
  start = team * @row_size
  if 0 <= start <= @picks.size - @row_size { @picks[start..start + @row_size] } else { [] }
}

pub inline fn Draw.row(self, team: Int) -> [Pick] {
  claim result == @picks_of(team)

  @picks[team * @row_size..(team + 1) * @row_size]
}

// Exchanges a team's branches at two visits. They have to be visits to the same fork.
pub inline fn Draw.swap(edit self, team: Int, first: Int, second: Int) {
  @picks.swap(team * @row_size + first, team * @row_size + second)
}

pub spec fn Draw.course_of(self, plan: Plan, team: Int, stage: Int) -> [Checkpoint] {
  if 0 <= stage < plan.stages.size {
    passed_on(plan, @picks_of(team), plan.stages[stage])
  } else {
    []
  }
}

// A stage has a course for each team.
pub spec fn Draw.courses_on(self, plan: Plan, stage: Int) -> [List<Checkpoint>] {
  range_list(0, plan.teams).map(team => @course_of(plan, team, stage))
}

pub spec fn passed_on(plan: Plan, row: [Pick], steps: [Step]) -> [Checkpoint] {
  steps.flat_map(step => passed_at(plan, row, step))
}

pub spec fn passed_at(plan: Plan, row: [Pick], step: Step) -> [Checkpoint] {
  match step {
    :checkpoint(checkpoint) => [checkpoint]
    :visit(visit) => plan.branch_of(plan.fork_of(visit), row.get(visit) else 0)
  }
}

// Replaces `course` with the checkpoints that a team's runner passes on a stage.
pub fn Draw.find_course(self, plan: Plan, team: Int, stage: Int, edit course: List<Checkpoint>) {
  claim course == @course_of(plan, team, stage)

  row = @row(team)
  course.clear()
  for at, step in plan.stages[stage] {
    invariant course == passed_on(plan, row, plan.stages[stage][..at])

    match step {
      :checkpoint(checkpoint) => course.push(checkpoint)
      :visit(visit) => for checkpoint in plan.branch(visit, row[visit]) { course.push(checkpoint) }
    }
  }
}

pub fn Draw.course(self, plan: Plan, team: Int, stage: Int) -> List<Checkpoint> {
  var course = List<Checkpoint>()
  @find_course(plan, team, stage, edit course)
  course
}

// The legs that a team runs, over all of its stages.
pub spec fn Draw.legs_of(self, plan: Plan, team: Int) -> [Leg] {
  legs_on(plan, @picks_of(team), plan.stages)
}

spec fn legs_on(plan: Plan, row: [Pick], stages: [List<Step>]) -> [Leg] {
  stages.flat_map(steps => legs_of(passed_on(plan, row, steps)))
}

pub spec fn Draw.has_equal_legs(self, plan: Plan) -> Bool {
  every team in 0..plan.teams { is_permutation(@legs_of(plan, team), @legs_of(plan, 0)) }
}

// Replaces `legs` with a team's. It uses `course` as scratch space.
pub fn Draw.find_legs(
  self,
  plan: Plan,
  team: Int,
  edit course: List<Checkpoint>,
  edit legs: List<Leg>,
) {
  claim legs == @legs_of(plan, team)

  legs.clear()
  for stage in 0..plan.stages.size {
    invariant legs == legs_on(plan, @picks_of(team), plan.stages[..stage])

    @find_course(plan, team, stage, edit course)
    add_legs(course, edit legs)
  }
}

inline fn add_legs(course: [Checkpoint], edit legs: List<Leg>) {
  claim legs == old legs + legs_of(course)

  for at in 1..course.size { legs.push((course[at - 1], course[at])) }
}

pub proof fn course_stays_below(plan: Plan, row: [Pick], steps: [Step], limit: Int) {
  require plan.stays_below(limit), plan.stages.has(steps)
  claim every checkpoint in passed_on(plan, row, steps) { checkpoint < limit }
}
