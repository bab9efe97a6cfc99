const heading = "teams 2\ncheckpoints S F a b c\n"

fn refusal(text: Str) -> Text {
  _ = parse(text) catch e { return "{e.line else 0}: {e.message}" }
  "accepted"
}

// The rest starts on line 3.
fn refusal_after_heading(rest: Str) -> Text { refusal(heading + rest) }

test "it reads checkpoints, forks and stages" {
  plan = parse(heading + "fork X: a b|-  # a comment\n\nstage S X c F\n  stage\tS X c\n")
  expect plan.teams() == 2 and plan.names == ["S", "F", "a", "b", "c"]
  expect plan.forks == [Fork { name: "X", branches: [[2, 3], []], visits: [0, 1] }]
  expect plan.stages[0] == [:checkpoint(0), :visit(0), :checkpoint(4), :checkpoint(1)]
  expect plan.visits == [Visit { fork: 0, stage: 0, step: 1 }, Visit { fork: 0, stage: 1, step: 1 }]
}

// Gives each fork just one pool, as if there were no butterfly rule. So a runner may be dealt a
// loop twice, as a kept team may have been, and a test may swap any two visits to a fork.
pub fn parse_with_a_pool_per_fork(text: Str) -> Plan {
  var plan = parse(text)
  plan.pool_numbers = plan.visits.map(visit => visit.fork)
  plan.pools = list_pools(List.filled_by(plan.forks.size, fork => fork), plan.pool_numbers)
  plan
}

test "a stage that can run a fork's branches equally often has a pool to itself" {
  stages = "stage S X S F\nstage S X S Y F S X S\nstage S X S Y F\n"
  plan = parse(heading + "fork X: a | b\nfork Y: a | b\n{stages}")
  expect plan.pools == [
    Pool { fork: 0, visits: [0, 4] },
    Pool { fork: 0, visits: [1, 3] },
    Pool { fork: 1, visits: [2, 5] },
  ]

  expect plan.partners(4) == [0, 4] and not plan.are_partners(0, 1)
}

test "it reads a file that was saved on Windows" {
  plan = parse("\u{feff}teams 1\r\ncheckpoints Start\r\ncheckpoints Mål\r\nstage Start Mål\r\n")
  expect plan.names == ["Start", "Mål"]
}

test refusal {
  ""                           => "0: the plan has no teams line"
  "teams 2"                    => "0: the plan has no stage"
  "teams 0"                    => "1: expected a number of teams, of 1 or more"
  "teams -3"                   => "1: expected a number of teams, of 1 or more"
  "teams 2 3"                  => "1: expected a number of teams, of 1 or more"
  "teams 99999999999999999999" => "1: expected a number of teams, of 1 or more"
  "teams 2\nteams 2"           => "2: the number of teams is given twice"
  "team 2"                     => "1: expected teams, bibs, replace, checkpoints, fork or stage, but found team"
  "checkpoints a a"            => "1: a is declared twice"
  "checkpoints -"              => "1: \"-\" can't be a name"
  "checkpoints a|b"            => "1: \"a|b\" can't be a name"
  "checkpoints a\u{1b}"        => "1: \"a\u{1b}\" can't be a name"
}

fn not_a_bib(word: Str) -> Text {
  "1: expected a bib from 1 to 4294967295, or a range of them, but found {word}"
}

test "a word of a bibs line is a bib or a range" {
  word = each("0", "4294967296", "1-4294967296", "0-3", "x", "+5", "-5", "5-", "1-2-3", "1,2", "-")
  expect refusal("bibs 9 {word}") == not_a_bib(word)
}

test "a mistake in the bibs is reported with its line" {
  expect refusal("\nbibs  # to come") == "2: expected bibs, such as 101-140 145"
  expect refusal("bibs 1 9-8") == "1: the range 9-8 goes backward"
  expect refusal("bibs 101-110\nbibs 95-100 107\nwrong") == "2: bib 107 is given twice"
  expect refusal("bibs 7 5\nbibs 1-4294967295") == "2: bib 5 is given twice"
  expect refusal(each("teams 2\nbibs 1-2", "bibs 1-2\nteams 2"))
    == "2: a plan can't have both teams and bibs"
}

const one_leg = "\ncheckpoints S F\nstage S F"

fn bibs_of(lines: Str) -> List<Int> {
  plan = parse(lines + one_leg)
  List.filled_by(plan.teams(), team => plan.bibs.at(team))
}

test bibs_of {
  "teams 3"                      => [1, 2, 3]
  "bibs 110 101-102\nbibs 99"    => [99, 101, 102, 110]
  "bibs 4294967294-4294967295 1" => [1, 4294967294, 4294967295]
  "bibs 007 5-5"                 => [5, 7]
}

test "bibs are sorted, or else the first repeat is named" (ranges: List<(u8, u8)>) {
  var text = "bibs 1000", listed = List.filled(1, 1000)
  for n, (start, size) in ranges {
    bibs = List.filled_by(Int(size) % 4 + 1, k => Int(start) + k + 1)
    text.add("\nbibs {bibs[0]}-{bibs[bibs.size - 1]}")
    if bibs.first_where(bib => listed.has(bib)) is some(repeat) {
      expect refusal(text) == "{n + 2}: bib {repeat} is given twice"
      return
    }

    listed.extend(bibs)
  }

  expect bibs_of(text) == listed.sorted()
}

test "replace lines may come before or after the bibs" {
  entered = each("teams 7", "bibs 2 7")
  plan = parse("replace 4294967295 with 007  # late\n{entered}{one_leg}\n replace\t08 with 2")
  expect plan.replacements.into_list() == [
    (7, Replacement { withdrawn: 4294967295, late: 7 }),
    (2, Replacement { withdrawn: 8, late: 2 }),
  ]
}

// Teams 1 and 2 are entered, and the lines start on line 1.
fn replace_refusal(lines: Str) -> Text { refusal("{lines}\nteams 2{one_leg}") }

test "a replace line has two single bibs" {
  rest = each("", "9", "9 1", "9 with", "9 by 1", "9 With 1", "8 9 with 1", "9 with 1 2")
  expect replace_refusal("replace {rest}") == "1: expected replace BIB with BIB"
  word = each("0", "4294967296", "x", "+1", "-1", "1-1", "1-2")
  for line in ["replace {word} with 1", "replace 9 with {word}"] {
    expect replace_refusal(line) == "1: expected a bib from 1 to 4294967295, but found {word}"
  }
}

test replace_refusal {
  "replace 9 with 1\nreplace 8 with 2"  => "accepted"
  "replace 2 with 1"                    => "1: team 2 is still entered, so it can't be replaced"
  "replace 1 with 1"                    => "1: team 1 is still entered, so it can't be replaced"
  "replace 9 with 9"                    => "1: team 9 isn't entered"
  "replace 9 with 1\nreplace 8 with 3"  => "2: team 3 isn't entered"
  "replace 9 with 4\nreplace 2 with 1"  => "1: team 4 isn't entered"
  "replace 9 with 1\nreplace 09 with 2" => "2: bib 9 is in two replace lines"
  "replace 9 with 1\nreplace 8 with 1"  => "2: bib 1 is in two replace lines"
  "replace 9 with 1\nreplace 9 with 1"  => "2: bib 9 is in two replace lines"
  "replace 9 with 8\nreplace 8 with 1"  => "2: bib 8 is in two replace lines"
  "replace 8 with 1\nreplace 9 with 8"  => "2: bib 8 is in two replace lines"
}

test refusal_after_heading {
  "fork X a | b"                 => "3: expected fork NAME: BRANCH | BRANCH"
  "fork : a | b"                 => "3: \"\" can't be a name"
  "fork X Y: a | b"              => "3: \"X Y\" can't be a name"
  "fork a: b | c"                => "3: a is declared twice"
  "fork X: a"                    => "3: a fork needs at least two branches"
  "fork X: a |"                  => "3: a branch is empty: write - for a direct leg"
  "fork X: a | X"                => "3: a branch can't contain the fork X"
  "stage S"                      => "3: a stage needs at least a start and a finish"
  "stage S d F"                  => "3: d isn't a checkpoint or fork from an earlier line"
  "stage S a a F"                => "3: a leg goes from a to itself"
  "fork X: a | b\nstage X F"     => "4: fork X needs a checkpoint on each side"
  "fork X: a | b\nstage S X"     => "4: fork X needs a checkpoint on each side"
  "fork X: a | b\nstage S X X F" => "4: fork X needs a checkpoint on each side"
}

// The fork is on line 3.
fn fork_refusal(branches: Str, stages: [Str]) -> Text {
  refusal_after_heading("fork X: {branches}\n" + stages.map(steps => "stage {steps}\n").join(""))
}

test "a fork has to give every team the same legs" {
  expect fork_refusal("a | b", ["S F"]) == "3: no stage visits fork X"
  expect fork_refusal("a | b", ["S X F"])
    == "3: the 2 branches of fork X can't be run equally in 1 visit"
  expect fork_refusal("a | b", ["S X F", "S X F", "S X F"])
    == "3: the 2 branches of fork X can't be run equally in 3 visits"
  expect fork_refusal("a | b", ["S X F", "S c X F"])
    == "3: fork X goes from S to F on stage 1, but from c to F on stage 2"
  expect fork_refusal("a | b", ["S X F", "S X c F"])
    == "3: fork X goes from S to F on stage 1, but from S to c on stage 2"
  expect fork_refusal("a | b", ["S X F", "S X F", "S X F", "S X F"]) == "accepted"
}

test "a fork may loop back to where it started, but not without a checkpoint between" {
  expect fork_refusal("a | b", ["S c X c X c F"]) == "accepted"
  expect fork_refusal("a | -", ["S c X c X c F"]) == "3: a leg of fork X goes from c to itself"
  expect fork_refusal("a | b F", ["S X F", "S X F"]) == "3: a leg of fork X goes from F to itself"
}

test "a relay has to fit in the table's counts" {
  // A team passes 4 + 3 checkpoints.
  rest = "\ncheckpoints S F a b c\nfork X: a b | c\nstage S X F\nstage S X F"
  expect refusal("teams 613566756" + rest) == "accepted"
  expect refusal("teams 613566757" + rest) == "0: these stages allow at most 613566756 teams"
  expect refusal("bibs 2-613566757" + rest) == "accepted"
  expect refusal("bibs {each("2-613566757 1", "1-4294967295")}" + rest)
    == "0: these stages allow at most 613566756 teams"
}

test "damaged text is read or refused, and never causes a panic" (position: u8, new_byte: u8?) {
  var input = copy (heading + "fork X: a b | -\nstage S X c F\nstage S X c\n").bytes
  index = Int(position) % input.size
  if new_byte is some(byte) { input[index] = byte } else { input.truncate(index) }
  expect not refusal(input.utf8_lossy()).is_empty()
}
