// Reads the courses of an earlier report, and makes sure that they fit today's plan.
import ./bibs { parse_bib }
import ./draw { Pick, is_fair_row, uneven_fork }
import ./plan { Plan, Step }

// Each team's row of picks, by its bib. The bibs rise.
pub type Rows = Map<Int, List<Pick>>

pub data WrongReport { message: Text }

// The picks of each course line, by its bib and stage.
type Courses = Map<(Int, Int), List<Pick>>

// A course line, in pieces.
type Line { bib: Int, stage_number: Int, labels: List<Str>, names: List<Str> }

pub fn parse(plan: Plan, input: [u8]) -> Rows {
  proved require plan.is_fair()
  claim if succeeds {
    every _, row in result { is_fair_row(plan, row) }
  }

  courses = read_courses(plan, input)
  var rows = Rows()
  for bib in Set.of(courses.map((key, _) => key.0)).keys().sorted() {
    rows[bib] = row_of(plan, courses, bib)
  }

  if not rows.any((bib, _) => plan.bibs.has(bib)) {
    fail WrongReport { message: "none of its teams is entered, so it may be another class's draw" }
  }

  rows
}

fn read_courses(plan: Plan, input: [u8]) -> Courses {
  var (heading, rest) = (input.strip_prefix("\u{feff}") else input).cut('\n')
  if heading.trim() != "Courses" { fail WrongReport { message: "line 1: expected Courses" } }

  var courses = Courses(), number = 1
  while rest is some(unread) {
    (line, after) = unread.cut('\n')
    (rest, number) = (after, number + 1)
    if not line.trim().is_empty() {
      add_course(edit courses, plan, line) catch WrongReport { message } {
        fail WrongReport { message: "line {number}: {message}" }
      }
    } else if after is some(below) {
      refuse_courses(below, first_line: number + 1)
      return courses
    }
  }

  fail WrongReport { message: "no blank line follows the courses, so it may have been cut off" }
}

// A team whose course was passed over would be drawn again. Anything else below the blank line is
// ignored, and needn't even be text.
fn refuse_courses(below: [u8], first_line: Int) {
  var number = first_line
  for line in below.split('\n') {
    if begins_like_course(line) {
      message = "line {number}: a course comes after the blank line that ends the courses"
      fail WrongReport { message }
    }

    number += 1
  }
}

fn begins_like_course(line: [u8]) -> Bool {
  var words = line.words()
  words.next() == "team"
    and words.next() is some(bib)
    and bib.all(byte => byte.is_digit())
    and words.next() == "stage"
}

fn add_course(edit courses: Courses, plan: Plan, bytes: [u8]) {
  Line { bib, stage_number, labels, names } = split_line(bytes)
    else fail WrongReport { message: "expected team BIB stage N [LABELS]: CHECKPOINTS" }
  steps = plan.stages.get(stage_number - 1)
    else fail WrongReport { message: "the plan has no stage {stage_number}" }
  if courses.has((bib, stage_number - 1)) {
    fail WrongReport { message: "this team's stage {stage_number} is given twice" }
  }

  (picks, course) = follow_labels(plan, steps, labels)
    else fail WrongReport { message: "the labels don't fit the plan's stage {stage_number}" }
  if course != names {
    fail WrongReport { message: "in the plan, those labels give {course.join(" ")}" }
  }

  courses[(bib, stage_number - 1)] = picks
}

// A name may contain brackets, but not a colon.
fn split_line(bytes: [u8]) -> Line? {
  (head, some(names)) = (try bytes.utf8()).cut(':') else return none
  (runner, some(labels)) = (try head.trim().strip_suffix("]")).cut('[') else return none
  ["team", bib, "stage", stage] = runner.words().list() else return none
  Line {
    bib: try parse_bib(bib),
    stage_number: try stage.parse_digits(10),
    labels: labels.words().list(),
    names: names.words().list(),
  }
}

// Returns the picks that a stage's labels stand for, and the names of the checkpoints on that
// course.
fn follow_labels(plan: Plan, steps: [Step], labels: [Str]) -> (List<Pick>, List<Str>)? {
  var picks = List<Pick>(), course = List<Str>()
  for step in steps {
    match step {
      :checkpoint(checkpoint) => course.push(plan.names[checkpoint])
      :visit(visit) => {
        pick = try plan.forks[plan.visits[visit].fork].labeled(try labels.get(picks.size))
        picks.push(Pick(pick))
        for checkpoint in plan.branch(visit, pick) { course.push(plan.names[checkpoint]) }
      }
    }
  }

  if picks.size == labels.size { (picks, course) } else { none }
}

// The plan's visits are in running order, so a row is each stage's picks in turn.
fn row_of(plan: Plan, courses: Courses, bib: Int) -> List<Pick> {
  proved require plan.is_fair()
  claim if succeeds { is_fair_row(plan, result) }

  var row = List<Pick>()
  for stage in 0..plan.stages.size {
    picks = courses.get((bib, stage))
      else fail WrongReport { message: "team {bib} has no stage {stage + 1}" }
    row.extend(picks)
  }

  if uneven_fork(plan, row) is some(fork) {
    name = plan.forks[fork].name
    fail WrongReport { message: "team {bib} doesn't run each branch of fork {name} equally often" }
  }

  row
}
