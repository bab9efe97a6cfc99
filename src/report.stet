// The text that the command prints. Teams, stages and branches are numbered from 1.
import ./draw { Draw }
import ./plan { Checkpoint, Plan }

pub fn write<E>(plan: Plan, draw: Draw, add: fn([u8]) fails E) {
  add("Courses\n")
  for team in 0..plan.teams {
    for stage in 0..plan.stages.size {
      course = spelled(plan, draw.course(plan, team, stage))
      add("team {team + 1} stage {stage + 1} [{variant(plan, draw, team, stage)}]: {course}\n")
    }
  }
}

// Names the branches that a runner takes, as in "A.2 B.1".
fn variant(plan: Plan, draw: Draw, team: Int, stage: Int) -> Text {
  var text = ""
  for step in plan.stages[stage] {
    :visit(visit) = step else continue
    if not text.is_empty() { text.push(' ') }
    text.add("{plan.forks[plan.visits[visit].fork].name}.{Int(draw.row(team)[visit]) + 1}")
  }

  text
}

fn spelled(plan: Plan, checkpoints: [Checkpoint]) -> Text {
  var text = ""
  for checkpoint in checkpoints {
    if not text.is_empty() { text.push(' ') }
    text.add(plan.names[checkpoint])
  }

  text
}
