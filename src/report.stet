// What the command prints. Teams, stages and branches are numbered from 1.
import ./audit { Course, Sharing }
import ./draw { Draw }
import ./plan { Checkpoint, Plan }

type Stage { courses: List<Course>, sharing: Map<List<Checkpoint>, Sharing> }

// The overlaps are counted from the very courses that are printed.
pub type Report { plan: read Plan, draw: read Draw, length: Size, stages: List<Stage> }

pub fn Report.new(plan: Plan, draw: Draw, length: Size) -> Report {
  by_stage = List.filled_by(plan.stages.size, stage => {
    List.filled_by(plan.teams, team => draw.course(plan, team, stage))
  })

  if not audit.teams_run_same_legs(by_stage, plan.teams) { panic("the teams run different legs") }

  var stages = List<Stage>()
  for courses in take by_stage {
    sharing = audit.count_sharing(courses, length)
    stages.push(Stage { courses, sharing })
  }

  Report { plan, draw, length, stages }
}

pub fn Report.overlap(self) -> Int {
  @stages.sum(stage => stage.sharing.values().sum(sharing => sharing.overlap))
}

pub fn Report.write<E>(self, add: fn([u8]) fails E) {
  add("Courses\n")
  for team in 0..@plan.teams {
    for index, stage in @stages {
      course = @spelled(stage.courses[team])
      add("team {team + 1} stage {index + 1} [{@variant(team, index)}]: {course}\n")
    }
  }

  add("\nShared sequences of {@length} checkpoints\n")
  for index, stage in @stages {
    shared = stage.sharing.entry_list().filter(entry => entry.value.overlap > 0)
    for entry in shared.sorted_by(entry => -entry.value.overlap) {
      Sharing { passes, overlap } = entry.value
      add("stage {index + 1}: {@spelled(entry.key)}: run {passes} times, overlap {overlap}\n")
    }
  }

  add("\nTotal overlap: {@overlap()}\n")
}

// Names the branches that a runner takes, as in "A.2 B.1".
fn Report.variant(self, team: Int, stage: Int) -> Text {
  var text = ""
  for step in @plan.stages[stage] {
    :visit(visit) = step else continue
    if not text.is_empty() { text.push(' ') }
    text.add("{@plan.forks[@plan.visits[visit].fork].name}.{Int(@draw.row(team)[visit]) + 1}")
  }

  text
}

fn Report.spelled(self, checkpoints: [Checkpoint]) -> Text {
  var text = ""
  for checkpoint in checkpoints {
    if not text.is_empty() { text.push(' ') }
    text.add(@plan.names[checkpoint])
  }

  text
}
