type Small = Checkpoint where it < 4
type SmallCourse = List<Small>

fn widened(courses: [SmallCourse]) -> List<Course> {
  courses.map(course => course.map(checkpoint => Checkpoint(checkpoint)))
}

test "a tally is the plain count, in the same order" (courses: List<SmallCourse>) {
  length = each(2, 3, 5)
  packing = Packing.new(4, length)
  var tally = Tally.new(packing)
  for course in widened(courses) { tally.add(course) }
  found = tally.sequences().map(((sequence, sharing)) => {
    (List.filled_by(length, at => packing.checkpoint(sequence, length - 1 - at)), sharing)
  })

  expect found == audit.count_sharing(widened(courses), length).into_list()
}

fn legs_along(course: Course) -> List<Leg> {
  List.filled_by(max(course.size - 1, 0), at => (course[at], course[at + 1]))
}

fn teams_run_same_legs(stages: [List<Course>], teams: Size) -> Bool {
  legs = List.filled_by(teams, team => stages.flat_map(courses => legs_along(courses[team])))
  var wanted = LegCount.new(legs[0]), is_same = true
  for own in legs { is_same = wanted.matches(own) and is_same }
  expect is_same == audit.teams_run_same_legs(stages, teams)
  is_same
}

test "the check of the legs is the plain one" (a: SmallCourse, b: SmallCourse, c: SmallCourse) {
  [x, y, z] = widened([a, b, c]) else return
  expect teams_run_same_legs([[x, y, x], [y, x, y]], 3)
  _ = teams_run_same_legs([[x, y, x], [y, x, z]], 3)
  _ = teams_run_same_legs([[x, x.reversed()]], 2)
}

test "a leg that's extra, missing or run more often is noticed" {
  expect not teams_run_same_legs([[[0, 1, 9], [0, 1, 9], [0, 1, 9, 2]]], 3)
  expect not teams_run_same_legs([[[0, 1, 9], [0, 1]]], 2)
  expect not teams_run_same_legs([[[0, 1, 0, 1, 0, 2, 0], [0, 1, 0, 2, 0, 2, 0]]], 2)
}
