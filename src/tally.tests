type Small = Checkpoint where it < 4
type SmallCourse = List<Small>

fn widened(courses: [SmallCourse]) -> List<Course> {
  courses.map(course => course.map(checkpoint => Checkpoint(checkpoint)))
}

test "a tally is the plain count, in the same order" (courses: List<SmallCourse>) {
  length = each(2, 3, 5)
  packing = Packing.new(4, length)
  var tally = Tally.new(packing)
  for course in widened(courses) { tally.add(course) }
  found = tally.sequences().map(((sequence, sharing)) => {
    (List.filled_by(length, at => packing.checkpoint(sequence, length - 1 - at)), sharing)
  })

  expect found == audit.count_sharing(widened(courses), length).into_list()
}

fn teams_run_same_legs(stages: [List<Course>], teams: Size) -> Bool {
  is_same = run_same_legs(1, teams, (team, found) => {
    for courses in stages { found(courses[team]) }
  })

  expect is_same == audit.teams_run_same_legs(stages, teams)
  is_same
}

test "the check of the legs is the plain one" (a: SmallCourse, b: SmallCourse, c: SmallCourse) {
  [x, y, z] = widened([a, b, c]) else return
  expect teams_run_same_legs([[x, y, x], [y, x, y]], 3)
  _ = teams_run_same_legs([[x, y, x], [y, x, z]], 3)
  _ = teams_run_same_legs([[x, x.reversed()]], 2)
}

test "a leg that's extra, missing or run more often is noticed" {
  expect not teams_run_same_legs([[[0, 1, 9], [0, 1, 9], [0, 1, 9, 2]]], 3)
  expect not teams_run_same_legs([[[0, 1, 9], [0, 1]]], 2)
  expect not teams_run_same_legs([[[0, 1, 0, 1, 0, 2, 0], [0, 1, 0, 2, 0, 2, 0]]], 2)
}
