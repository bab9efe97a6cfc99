// Which branch each team takes at each visit to a fork.
import random
import ./plan { Checkpoint, Plan }

// A position in `Fork.branches`.
pub type Pick = u32

// Each team has a row of picks, with one for each of the plan's visits.
pub type Draw { picks: List<Pick>, row_size: Size }

// Deals each fork's branches to each team in a random order.
pub fn Draw.deal(plan: Plan, edit rng: random.Rng) -> Draw {
  row_size = plan.visits.size
  var picks = List.filled(plan.teams * row_size, Pick(0))
  for fork in plan.forks {
    var deck = List.filled_by(fork.visits.size, n => Pick(n % fork.branches.size))
    for team in 0..plan.teams {
      rng.shuffle(edit deck)
      for n, visit in fork.visits { picks[team * row_size + visit] = deck[n] }
    }
  }

  Draw { picks, row_size }
}

// Returns the draw for just some of the visits.
pub fn Draw.only(self, teams: Size, visits: [Int]) -> Draw {
  var picks = List.filled(teams * visits.size, Pick(0))
  for team in 0..teams {
    row = @row(team)
    for n, visit in visits { picks[team * visits.size + n] = row[visit] }
  }

  Draw { picks, row_size: visits.size }
}

// Copies back a draw that came from `only`.
pub fn Draw.set_only(edit self, teams: Size, visits: [Int], part: Draw) {
  for team in 0..teams {
    for n, pick in part.row(team) { @picks[team * @row_size + visits[n]] = pick }
  }
}

pub inline fn Draw.row(self, team: Int) -> [Pick] {
  @picks[team * @row_size..(team + 1) * @row_size]
}

// Exchanges a team's branches at two visits. They have to be visits to the same fork.
pub inline fn Draw.swap(edit self, team: Int, first: Int, second: Int) {
  @picks.swap(team * @row_size + first, team * @row_size + second)
}

// Replaces `course` with the checkpoints that a team's runner passes on a stage.
pub fn Draw.find_course(self, plan: Plan, team: Int, stage: Int, edit course: List<Checkpoint>) {
  row = @row(team)
  course.clear()
  for step in plan.stages[stage] {
    match step {
      :checkpoint(checkpoint) => course.push(checkpoint)
      :visit(visit) => for checkpoint in plan.branch(visit, row[visit]) { course.push(checkpoint) }
    }
  }
}

pub fn Draw.course(self, plan: Plan, team: Int, stage: Int) -> List<Checkpoint> {
  var course = List<Checkpoint>()
  @find_course(plan, team, stage, edit course)
  course
}
