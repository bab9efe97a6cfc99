import ./plain
import ./samples
import ./setups { Dealt }

const todays_plan = """
  bibs 101-105
  checkpoints S F M 31 32 33 41 42
  fork A: 31 | 32 33
  fork B: 41 | 42
  stage S A M B F
  stage S A M B F
  stage S F
  """

fn team(bib: Int) -> Text {
  "team {bib} stage 1 [A.1 B.2]: S 31 M 42 F\n"
    + "team {bib} stage 2 [A.2 B.1]: S 32 33 M 41 F\n"
    + "team {bib} stage 3 []: S F\n"
}

fn refusal(input: [u8]) -> Text {
  _ = parse(plan.parse(todays_plan), input) catch WrongReport { message } { return message }
  "accepted"
}

test "it reads back the picks of any report, with its courses in any order" (seed: u32) {
  var Dealt { relay, dealt, rng, .. } = setups.deal(samples.each_small(seed), seed)
  report = plain.report(relay, dealt, 2)
  var lines = report.lines()
  rng.shuffle(edit lines[1..1 + relay.teams() * relay.stages.size])
  expect parse(relay, lines.join("\n")).into_list()
    == List.filled_by(relay.teams(), n => (n + 1, dealt.row(n).list()))
}

test "spaces and line endings are read as in a plan, and the rest is ignored" {
  spaced = team(101).replace(" ", " \t").replace("[", "[ ").replace("]:", " ] :")
  tight = team(101).replace(" [", "[").replace(": ", ":")
  text = "\u{feff} Courses \n{each(spaced, tight)} \n".replace("\n", each("\n", " \r\n  "))
  rows = parse(plan.parse(todays_plan), concat([text, "team 102 withdrew\n", [u8(0xe5)]]))
  expect rows.into_list() == [(101, [0, 1, 1, 0])]
}

test "names may have brackets and dots, and equal branches keep their labels" {
  relay =
    plan.parse("teams 1\ncheckpoints [S] F] a\nfork [X.1]: a | a\nstage [S] [X.1] F] [S] [X.1] F]")
  text = "Courses\nteam 1 stage 1 [[X.1].2 [X.1].1]: [S] a F] [S] a F]\n\n"
  expect parse(relay, text).into_list() == [(1, [1, 0])]
}

// It's line 5, and the file has later mistakes of every kind.
fn line_refusal(line: Str) -> Text { refusal("Courses\n{team(101)}{line}\nwrong") }

test "a malformed line is named" {
  line = each(
    "Courses",
    "# a comment",
    "team 7 stage 3 [] S F",
    "team 7 stage 3: S F",
    "team 7 stage 3 [] x: S F",
    "team 7 stage []: S F",
    "team 7 leg 3 []: S F",
    "team 7 stage -3 []: S F",
    "team 0 stage 3 []: S F",
    "team 4294967296 stage 3 []: S F",
  )
  expect line_refusal(line) == "line 5: expected team BIB stage N [LABELS]: CHECKPOINTS"
  expect refusal(concat(["Courses\n", [u8(0xe5)], "\n\n"])).starts_with("line 2: expected team")
  expect refusal(each("", "\nCourses\n", team(101), todays_plan)) == "line 1: expected Courses"
}

test line_refusal {
  "team 101 stage 3 []: S F"        => "line 5: this team's stage 3 is given twice"
  "team 7 stage 0 []: S F"          => "line 5: the plan has no stage 0"
  "team 7 stage 4 []: S F"          => "line 5: the plan has no stage 4"
  "team 7 stage 3 [A.1]: S F"       => "line 5: the labels don't fit the plan's stage 3"
  "team 7 stage 3 []: S"            => "line 5: in the plan, those labels give S F"
  "team 7 stage 3 []: S F # a note" => "line 5: in the plan, those labels give S F"
  "team 7 stage 1 [A.1 B.1]: S M F" => "line 5: in the plan, those labels give S 31 M 41 F"
}

test "the labels are those of the stage's forks, in order" {
  labels =
    each("", "A.1", "B.1 A.1", "A.1 B.1 B.1", "A.0 B.1", "A.3 B.1", "A.01 B.1", "A B", "a.1 B.1")
  expect line_refusal("team 7 stage 1 [{labels}]: S 31 M 41 F")
    == "line 5: the labels don't fit the plan's stage 1"
}

test "a file that's cut off anywhere before the end of its blank line is refused" {
  text = "Courses\n{team(101)}{team(102)}\n".replace("team", each("team", "  team"))
  expect refusal(text) == "accepted"
  for size in 0..text.size { expect refusal(text.bytes[..size]) != "accepted" }
  expect refusal("Courses\nteam 7 stage 3 []: S F{each("", "\n", "\n ")}")
    == "no blank line follows the courses, so it may have been cut off"
}

// It's line 7, with or without its line ending, and the line above it isn't text.
fn is_refused_below(line: [u8]) -> Bool {
  message =
    refusal(concat(["Courses\n{team(101)}\n", [u8(0xe5)], "\n", line, each("", "\n", "\r\n")]))
  expect message == "accepted" or message.starts_with("line 7: a course comes after")
  message != "accepted"
}

test is_refused_below {
  "team 101 stage 3 []: S F"             => true
  " \tteam\t007  stage"                  => true
  "team 0 stage fright"                  => true
  "team 99999999999999999999999 stage 1" => true
  "team 101"                             => false
  "team 101 stages"                      => false
  "team 101a stage 1"                    => false
  "team +101 stage 1"                    => false
  "team stage 1"                         => false
  "Team 101 stage 1"                     => false
  "# team 101 stage 3 []: S F"           => false
}

expect is_refused_below(concat(["team 7 stage ", [u8(0xe5)]]))

test "a course below the blank line is named after the lines above it, and before any team" {
  expect refusal("Courses\nwrong\n\n{team(101)}").starts_with("line 2: expected team")
  expect refusal("Courses\n\n{team(101)}").starts_with("line 3: a course comes after")
  parted = team(101).replace("team 101 stage 2", "\nteam 101 stage 2")
  expect refusal("Courses\n{parted}\n").starts_with("line 4: a course comes after")
}

test "the lowest team that lacks a stage or a branch is named, even if it's withdrawn" {
  lacking = "team 10 stage 1 [A.1 B.1]: S 31 M 41 F\n"
  bib = each(9, 11)
  uneven = team(bib).replace("B.2]: S 31 M 42", "B.1]: S 31 M 41")
  expect refusal("Courses\n{each("", team(101))}{each(lacking + uneven, uneven + lacking)}\n")
    == if bib == 9 {
      "team 9 doesn't run each branch of fork B equally often"
    } else {
      "team 10 has no stage 2"
    }
}

test "one of its teams has to be entered" {
  expect refusal("Courses\n{each("", team(100) + team(106))}\n")
    == "none of its teams is entered, so it may be another class's draw"
  expect refusal("Courses\n{team(1)}{team(each(101, 105))}\n") == "accepted"
}

test "damage is refused, or leaves the picks as they were" (position: u8, new_byte: u8) {
  var input = copy "Courses\n{team(101)}{team(102)}\n".bytes
  input[Int(position) % input.size] = new_byte
  rows = parse(plan.parse(todays_plan), input) catch WrongReport { .. } { return }
  expect rows.all((_, row) => row == [0, 1, 1, 0])
}
