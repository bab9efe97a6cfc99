fn repeats_of(rest: Str) -> Repeats {
  Repeats.new(plan.parse("teams 1\ncheckpoints S F a b c\n{rest}"), Packing.new(5, 2), [true; 5])
}

fn are_possible(rest: Str) -> Bool { repeats_of(rest).are_possible() }

test are_possible {
  "stage S a b F"                                 => false
  "stage S a b a b"                               => true
  "fork X: a b | a c\nstage S X F\nstage S X F"   => false
  "fork X: a b a b | c\nstage S X F\nstage S X F" => true
  "fork X: a b | c\nstage S X F a b\nstage S X F" => true
}

// S is checkpoint 0, and a and b are 2 and 3. A checkpoint takes one octal digit.
fn might_repeat(stage: Str, course: [Checkpoint]) -> List<u64> {
  var sequences = List<u64>(), found = List<u64>()
  Packing.new(5, 2).find_in_course(course, edit sequences)
  repeats_of(stage).find_among(sequences, edit found)
  found
}

test might_repeat {
  "stage S a b S", [0, 2, 3, 0]           => []
  "stage a b S a b F", [2, 3, 0, 2, 3, 1] => [2 * 8 + 3, 2 * 8 + 3]
}

test "a butterfly's loops may repeat, but not the fork that leads to it" {
  route = "stage S X F L F L F\n"
  expect repeats_of("fork X: a | -\nfork L: b | c\n{route}{route}").at_fork == [false, true]
}
