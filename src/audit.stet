// Judges finished courses from scratch. It's deliberately plain, and shares no code with the
// search, so that a mistake in one shows up as a disagreement with the other.
import ./plan { Checkpoint }

pub type Course = List<Checkpoint>

// How often a sequence is run on one stage, and how many pairs of those passes are by rivals.
pub data Sharing { passes: Int, overlap: Int }

// Counts every sequence of `length` checkpoints in one stage's courses, which have one for each
// team.
pub fn count_sharing(courses: [Course], length: Size) -> Map<List<Checkpoint>, Sharing> {
  var found = Map<List<Checkpoint>, Sharing>()
  for course in courses {
    // A runner's own passes are added last, since nobody follows themselves.
    for start in 0..course.size - length + 1 {
      edit sharing =
        found.get_or_insert(course[start..start + length], Sharing { passes: 0, overlap: 0 })
      sharing.overlap += sharing.passes
    }

    for start in 0..course.size - length + 1 { found[course[start..start + length]].passes += 1 }
  }

  found
}

// Each stage has a course for each team.
pub fn teams_run_same_legs(stages: [List<Course>], teams: Size) -> Bool {
  first = sorted_legs(stages, 0)
  for team in 1..teams {
    if sorted_legs(stages, team) != first { return false }
  }

  true
}

fn sorted_legs(stages: [List<Course>], team: Size) -> List<(Checkpoint, Checkpoint)> {
  var legs = List<(Checkpoint, Checkpoint)>()
  for courses in stages {
    course = courses[team]
    for at in 1..course.size { legs.push((course[at - 1], course[at])) }
  }

  legs.sorted()
}
