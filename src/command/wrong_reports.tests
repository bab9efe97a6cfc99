// A --keep file that can't be trusted is refused.
import random
import server/scenarios { CommandResult }
import ../main { with_tool }
import ../plain
import ../plan
import ../samples
import ./helpers {
  course_lines, earlier_report, expected_output, run_keeping, two_forks, wrong_report,
}

fn stray_course(line: Int) -> CommandResult {
  wrong_report("line {line}: a course comes after the blank line that ends the courses")
}

test "a wrong report is named, and no course is printed" with scenarios {
  (report, text) = (earlier_report("four-teams.txt"), "bibs 101-105\n{two_forks}")
  uneven = report.replace("102 stage 2 [A.2 B.1]: S 32 33", "102 stage 2 [A.1 B.1]: S 31")
  with_tool(() => {
    expect run_keeping(report, "", text.replace("| 32 33", "| 33 32"))
      == wrong_report("line 3: in the plan, those labels give S 33 32 M 42 F")
    expect run_keeping(uneven, "", text)
      == wrong_report("team 102 doesn't run each branch of fork A equally often")
    expect run_keeping(report.lines()[..7].join("\n") + "\n", "", text)
      == wrong_report("no blank line follows the courses, so it may have been cut off")
    expect run_keeping(report, "", "teams 4\n{two_forks}")
      == wrong_report("none of its teams is entered, so it may be another class's draw")
  })
}

test "a course below a stray blank line is refused, but a note about a team isn't" with scenarios {
  report = earlier_report("three-teams.txt")
  with_tool(() => {
    parted = report.replace("team 103 stage 1", "\nteam 103 stage 1")
    expect run_keeping(parted, "", "bibs 101-104\n{two_forks}") == stray_course(7)
    expect run_keeping(report + report.replace("team 1", "team 2"), "", "bibs 101 201\n{two_forks}")
      == stray_course(19)
    expect run_keeping("{report}\nteam 102 withdrew on Friday\n", "", "bibs 101 103\n{two_forks}")
      == expected_output("one-team-withdrawn.txt")
  })
}

// Some of the courses are moved to anywhere in the file, which may get a blank line or a second
// report.
test "a team with course lines anywhere in the file never gets other courses" (seed: u32)
    with scenarios {
  var rng = random.new(seed)
  sample = samples.sample(seed)
  relay = plan.parse(sample.text)
  report = plain.report(relay, plain.deal(relay, seed).draw, 2)
  var lines = report.lines().map(line => "{line}")
  moved = lines.filter(line => line.starts_with("team ") and rng.below(10) == 0)
  lines.retain(line => not moved.has(line))
  for line in moved { lines.insert(rng.between(1, lines.size), line) }
  if rng.below(2) == 0 {
    lines.insert(rng.between(1, lines.size), ["", " \t"][rng.below(2)])
  }

  if rng.below(4) == 0 { lines.extend(report.lines().map(line => "{line}")) }

  blank = lines.find_where(line => line.is_blank()) else panic("a report has a blank line")
  indent = ["", "  "][rng.below(2)]
  file = lines.map(line => "{indent}{line}").join(["\n", "\r\n"][rng.below(2)])
  with_tool(() => {
    result = run_keeping(file, "--rounds 1 --seed {Int(seed) + 1}", sample.text)
    if lines[blank..].find_where(line => line.starts_with("team ")) is some(below) {
      expect result == stray_course(blank + below + 1)
    } else {
      expect result.exit_code == 0 and course_lines(result.stdout) == course_lines(report)
    }
  })
}
