test "a sequence's overlap is the pairs of rivals who run it" {
  found = count_sharing([[1, 2, 3], [1, 2, 4], [1, 2, 3]], 2)
  expect found.into_list() == [
    ([1, 2], Sharing { passes: 3, overlap: 3 }),
    ([2, 3], Sharing { passes: 2, overlap: 1 }),
    ([2, 4], Sharing { passes: 1, overlap: 0 }),
  ]
}

fn overlap(courses: [Course], length: Size) -> Int {
  count_sharing(courses, length).values().sum(sharing => sharing.overlap)
}

test "running the other way isn't sharing" { expect overlap([[1, 2], [2, 1]], 2) == 0 }

test "a course that's shorter than a sequence has none" {
  expect overlap([[1, 2], [1, 2]], each(3, 4, 9)) == 0
}

test "a runner who repeats a sequence overlaps only with rivals" {
  expect overlap([[1, 2, 1, 2]], 2) == 0
  expect overlap([[1, 2, 1, 2], [1, 2]], 2) == 2
}

test "legs may be run in any order, and on any stage" {
  expect teams_run_same_legs([[[0, 1, 9], [0, 2, 9]], [[0, 2, 9], [0, 1, 9]]], 2)
  expect teams_run_same_legs([[[0, 1, 0, 2, 0], [0, 2, 0, 1, 0]]], 2)
}

test "the same checkpoints aren't enough, and repeats count" {
  expect not teams_run_same_legs([[[0, 1, 2, 9], [0, 1, 2, 9], [0, 2, 1, 9]]], 3)
  expect not teams_run_same_legs([[[0, 1, 0, 1, 0, 2, 0], [0, 1, 0, 2, 0, 2, 0]]], 2)
}
