fn repeats_of(rest: Str) -> Repeats {
  Repeats.new(plan.parse("teams 1\ncheckpoints S F a b c\n{rest}"), [true; 5])
}

fn are_possible(rest: Str) -> Bool { repeats_of(rest).are_possible() }

test are_possible {
  "stage S a b F"                                 => false
  "stage S a b a b"                               => true
  "fork X: a b | a c\nstage S X F\nstage S X F"   => false
  "fork X: a b a b | c\nstage S X F\nstage S X F" => true
  "fork X: a b | c\nstage S X F a b\nstage S X F" => true
}

test "a finish at the start repeats no sequence" {
  repeats = repeats_of("stage S a b S")
  packing = Packing.new(5, 2)
  packing.each_in_course([0, 2, 3, 0], sequence => { expect not repeats.has(packing, sequence) })
}

test "a butterfly's loops may repeat, but not the fork that leads to it" {
  route = "stage S X F L F L F\n"
  expect repeats_of("fork X: a | -\nfork L: b | c\n{route}{route}").at_fork == [false, true]
}
