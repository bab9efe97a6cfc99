// Says what a sequence's passes, its overlap and a course's legs are, for the claims about the
// report. It also has plain versions of the fresh count and the check of the legs, which only the
// tests run.
import ./plan { Checkpoint }

pub type Course = List<Checkpoint>

// It goes from the first checkpoint to the second.
pub type Leg = (Checkpoint, Checkpoint)

// How often a sequence is run on one stage, and how many pairs of those passes are by rivals.
pub data Sharing { passes: Int, overlap: Int }

const unused = Sharing { passes: 0, overlap: 0 }

// Counts every sequence of `length` checkpoints in one stage's courses, which have one for each
// team.
pub fn count_sharing(courses: [Course], length: Size) -> Map<List<Checkpoint>, Sharing> {
  claim every sequence, _ in result { sequence.size == length }
  claim every sequence: List<Checkpoint> {
    if sequence.size == length {
      sharing_of(result, sequence).passes == all_passes(courses, sequence)
        and sharing_of(result, sequence).overlap == rival_pairs(courses, sequence)
    }
  }

  var found = Map<List<Checkpoint>, Sharing>()
  for course in courses { add_course(edit found, course, length) }

  found
}

fn add_course(edit found: Map<List<Checkpoint>, Sharing>, course: Course, length: Size) {
  claim every sequence, _ in found { sequence.size == length or (old found).has(sequence) }
  claim every sequence: List<Checkpoint> {
    if sequence.size == length {
      before = sharing_of(old found, sequence)
      sharing_of(found, sequence).passes == before.passes + passes(course, sequence)
        and sharing_of(found, sequence).overlap
          == before.overlap + before.passes * passes(course, sequence)
    }
  }

  starts = max(course.size - length + 1, 0)
  for start in 0..starts {
    invariant every sequence, _ in found { sequence.size == length or (old found).has(sequence) }
    invariant every sequence: List<Checkpoint> {
      if sequence.size == length {
        before = sharing_of(old found, sequence)
        sharing_of(found, sequence).passes == before.passes
          and sharing_of(found, sequence).overlap
            == before.overlap + before.passes * passes_before(course, sequence, start)
      }
    }

    edit sharing = found.get_or_insert(course[start..start + length], unused)
    sharing.overlap += sharing.passes
  }

  // A runner's own passes are added last, since nobody follows themselves.
  spec paired = found
  for start in 0..starts {
    invariant every sequence, _ in found { paired.has(sequence) }
    invariant every sequence: List<Checkpoint> {
      if sequence.size == length {
        before = sharing_of(paired, sequence)
        sharing_of(found, sequence).passes == before.passes + passes_before(course, sequence, start)
          and sharing_of(found, sequence).overlap == before.overlap
      }
    }

    found[course[start..start + length]].passes += 1
  }
}

spec fn sharing_of(found: Map<List<Checkpoint>, Sharing>, sequence: List<Checkpoint>) -> Sharing {
  found.get(sequence) else unused
}

// Pairs each runner's passes of a sequence with those of every earlier team's runner.
pub spec fn rival_pairs(courses: [Course], sequence: [Checkpoint]) -> Int {
  claim result >= 0

  last = courses.last() else return 0
  earlier = courses[..courses.size - 1]
  rival_pairs(earlier, sequence) + all_passes(earlier, sequence) * passes(last, sequence)
}

// The pairs of rivals whose courses have the same checkpoints in the same order.
pub spec fn identical_pairs(courses: [Course]) -> Int {
  last = courses.last() else return 0
  earlier = courses[..courses.size - 1]
  identical_pairs(earlier) + earlier.count_of(last)
}

pub spec fn all_passes(courses: [Course], sequence: [Checkpoint]) -> Int {
  courses.sum(course => passes(course, sequence))
}

pub spec fn passes(course: [Checkpoint], sequence: [Checkpoint]) -> Int {
  passes_before(course, sequence, max(course.size - sequence.size + 1, 0))
}

// Counts the places before `end` where the sequence starts in the course.
pub spec fn passes_before(course: [Checkpoint], sequence: [Checkpoint], end: Int) -> Int {
  range_list(0, end).count(start => {
    0 <= start <= course.size - sequence.size and course[start..start + sequence.size] == sequence
  })
}

// Each stage has a course for each team.
pub fn teams_run_same_legs(stages: [List<Course>], teams: Size) -> Bool {
  claim if result {
    every team in 0..teams {
      is_permutation(team_legs(stages, team), team_legs(stages, 0))
    }
  }

  first = sorted_legs(stages, 0)
  for team in 1..teams {
    if sorted_legs(stages, team) != first { return false }
  }

  true
}

fn sorted_legs(stages: [List<Course>], team: Size) -> List<Leg> {
  claim is_permutation(result, team_legs(stages, team))

  var legs = List<Leg>()
  for stage, courses in stages {
    invariant legs == team_legs(stages[..stage], team)

    course = courses[team]
    legs.append(List.filled_by(max(course.size - 1, 0), at => (course[at], course[at + 1])))
  }

  legs.sorted()
}

spec fn team_legs(stages: [List<Course>], team: Int) -> [Leg] {
  stages.flat_map(courses => if courses.get(team) is some(course) { legs_of(course) } else { [] })
}

pub spec fn legs_of(course: [Checkpoint]) -> [Leg] {
  range_list(0, course.size - 1).map(at => (course[at], course[at + 1]))
}
