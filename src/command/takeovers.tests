// A replace line gives a late entry a withdrawn team's maps.
import random
import server/scenarios { CommandResult, run_command }
import ../main { with_tool }
import ./helpers {
  course_lines, earlier_report, expected_output, passed_over, run_keeping, two_forks, wrong_report,
}

fn has_own_courses(late: Int, withdrawn: Int) -> CommandResult {
  wrong_report("team {late} already has courses, so it can't replace {withdrawn}")
}

test "a wrong replace line is refused, with or without --keep" with scenarios {
  with_tool(() => {
    scenarios.write_file("draw.txt", earlier_report("four-teams.txt"))
    for (text, message) in [
      (
        "replace 102 with 110\nbibs 101-103 110\n{two_forks}",
        "line 1: team 102 is still entered, so it can't be replaced",
      ),
      (
        "bibs 101 103 110-111\nreplace 102 with 110\nreplace 102 with 111\n{two_forks}",
        "line 3: bib 102 is in two replace lines",
      ),
      ("bibs 101 103\n{two_forks}replace 102 with 110\n", "line 7: team 110 isn't entered"),
    ] {
      for options in ["", "--keep draw.txt"] {
        expect run_command(options, input: text)
          == CommandResult { exit_code: 1, stderr: "forks: {message}\n" }
      }
    }
  })
}

test "without --keep, a replace line changes nothing" with scenarios {
  with_tool(() => {
    options = each("--rounds 0", "")
    expect run_command(options, input: "teams 3\nreplace 9 with 2\n{two_forks}")
      == CommandResult { stdout: run_command(options, input: "teams 3\n{two_forks}").stdout }
    expect run_command("--rounds 0", input: "teams 3\nreplace 9 with 2\n{two_forks}")
      == expected_output("deal-of-three-teams.txt")
  })
}

test "a late entry takes over a withdrawn team's courses, however poor they are" with scenarios {
  with_tool(() => {
    text = "bibs 101 103 110\nreplace 102 with 110\n{two_forks}"
    expect run_keeping(earlier_report("three-teams.txt"), "", text)
      == expected_output("takeover.txt")
    poor = "replace 103 with 007   # at the start desk\nbibs 7 101-102\n{two_forks}"
    options = "--length 4 --seed 5 --rounds 1000"
    expect run_keeping(earlier_report("three-teams-all-alike.txt"), options, poor)
      == expected_output("takeover-of-poor-courses.txt")
  })
}

test "a new team is balanced against the takeovers, which are listed by withdrawn bib"
    with scenarios {
  text = "bibs 101 110-112\n{two_forks}replace 104 with 110\nreplace 102 with 112\n"
  with_tool(() => {
    expect run_keeping(earlier_report("four-teams-on-four-ways.txt"), "", text)
      == expected_output("two-takeovers-and-a-new-team.txt")
  })
}

test "a withdrawn team that's left entered can hand over its maps in a later run" with scenarios {
  first = earlier_report("three-teams.txt")
  last_plan = "bibs 101 103 107 110\nreplace 102 with 110\n{two_forks}"
  with_tool(() => {
    withdrawn = run_keeping(first, "", "bibs 101 103 107\n{two_forks}").stdout
    expect run_keeping(withdrawn, "", last_plan)
      == wrong_report("it has no team 102 for 110 to take over")

    left_entered = run_keeping(first, "", "bibs 101-103 107\n{two_forks}").stdout
    expect course_lines(run_keeping(left_entered, "", last_plan).stdout)
      == course_lines(left_entered.replace("team 102", "team 110")).sorted()
  })
}

test "maps that were handed over can't be taken again under their old bib" with scenarios {
  text = "bibs 101 103 110-111\nreplace 102 with 111\n{two_forks}"
  with_tool(() => {
    first = "bibs 101 103 110\nreplace 102 with 110\n{two_forks}"
    handed_over = run_keeping(earlier_report("three-teams.txt"), "", first).stdout
    expect run_keeping(handed_over, "", text)
      == wrong_report("it has no team 102 for 111 to take over")
  })
}

test "the lowest team that isn't there to take over is named, after the other checks"
    with scenarios {
  report = earlier_report("three-teams.txt")
  rest = "replace 120 with 110\nreplace 109 with 111\n{two_forks}"
  with_tool(() => {
    expect run_keeping(report, "", "bibs 101 110-111\n{rest}")
      == wrong_report("it has no team 109 for 111 to take over")
    expect run_keeping(
      report.replace("team 103 stage 2", "team 104 stage 2"),
      "",
      "bibs 101 110-111\n{rest}",
    ) == wrong_report("team 103 has no stage 2")
    expect run_keeping(report, "", "bibs 110-112\nreplace 101 with 112\n{rest}")
      == wrong_report("none of its teams is entered, so it may be another class's draw")
  })
}

test "a replace line is refused if both of its teams have maps" with scenarios {
  (report, text) = (earlier_report("three-teams.txt"), "bibs 101 103 110\n{two_forks}")
  with_tool(() => {
    unreplaced = run_keeping(report, "", text).stdout
    expect unreplaced.ends_with("\nKept: 101 103\nNew: 110\nWithdrawn: 102\n")
    expect run_keeping(report, "", "{text}replace 102 with 101") == has_own_courses(101, 102)
  })
}

test "a replace line that comes one run late gets a warning" with scenarios {
  report = earlier_report("110-drawn-after-102-withdrew.txt")
  with_tool(() => {
    expect run_keeping(report, "", "bibs 101 103 110\nreplace 102 with 110\n{two_forks}")
      == CommandResult {
        stdout: "{report}\nKept: 101 103 110\nNew: none\nWithdrawn: none\n",
        stderr: passed_over(110, 102),
      }
  })
}

test "a first draw can be kept with its own plan, even if that has a replace line" with scenarios {
  text = "teams 3\nreplace 9 with 2\n{two_forks}"
  with_tool(() => {
    report = run_command("--rounds 0", input: text).stdout
    expect run_keeping(report, "", text) == CommandResult {
      stdout: "{report}\nKept: 1-3\nNew: none\nWithdrawn: none\n",
      stderr: passed_over(2, 9),
    }
  })
}

// The file has neither, one or both of each line's teams. The lines and their bibs are in any
// order.
test "every replace line gives a Replaced line, a warning or a refusal" (seed: u32) with scenarios {
  var rng = random.new(seed)
  bibs = rng.sample(List.filled_by(20, n => n + 2), 6)
  lines = List.filled_by(rng.between(1, 3), n => (bibs[2 * n], bibs[2 * n + 1]))
  was = [1] + lines.flat_map(((withdrawn, late)) => {
    rng.sample([withdrawn, late], [0, 1, 1, 1, 1, 2, 2][rng.below(7)])
  })

  text = lines.map(((gone, late)) => "replace {gone} with {late}\nbibs {late}\n").join("")
    + "bibs 1\n{two_forks}"
  (kept, new) = (lines.filter(line => was.has(line.1)), lines.filter(line => not was.has(line.1)))
  with_tool(() => {
    first = run_command("--rounds 0", input: was.map(bib => "bibs {bib}\n").join("") + two_forks)
    result = run_keeping(first.stdout, "", text)
    if new.filter(line => not was.has(line.0)).min() is some((withdrawn, late)) {
      expect result == wrong_report("it has no team {withdrawn} for {late} to take over")
    } else if kept.filter(line => was.has(line.0)).min_by(line => line.1) is some((gone, late)) {
      expect result == has_own_courses(late, gone)
    } else {
      replaced = new.sorted().map(((gone, late)) => "Replaced: {gone} with {late}\n").join("")
      expect result.exit_code == 0 and result.stdout.ends_with("\nWithdrawn: none\n{replaced}")
      expect result.stderr == kept.sorted().map(((gone, late)) => passed_over(late, gone)).join("")
    }
  })
}
