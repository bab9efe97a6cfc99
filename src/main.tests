// Tests the command line, the input and the exit codes. The tests of each rule are in command/.
import random
import server/scenarios { CommandResult, run_command, start_command }
import ./command/helpers { course_lines, earlier_report, expected_output, too_short, two_forks }

const small_plan = """
  teams 2
  checkpoints S F 31 32 33
  fork A: 31 | 32 33
  stage S A F
  stage S A F
  """

pub fn with_tool(scene: fn()) {
  scenarios.run(main, autostart: false, files: [("plan", small_plan)], scene)
}

test "a small relay, from a file or from standard input" with scenarios {
  expected = """
    Courses
    team 1 stage 1 [A.2]: S 32 33 F
    team 1 stage 2 [A.1]: S 31 F
    team 2 stage 1 [A.1]: S 31 F
    team 2 stage 2 [A.2]: S 32 33 F

    Shared sequences of 3 checkpoints

    Total overlap: 0
    Pairs on identical courses, by stage: 0 0

    """
  with_tool(() => {
    expect run_command("plan") == CommandResult { stdout: expected }
    expect run_command(each("", "-"), input: small_plan) == CommandResult { stdout: expected }
  })
}

test "a bad plan is refused, and no course is printed" with scenarios {
  with_tool(() => {
    expect run_command("", input: small_plan + "\nstage S A F") == CommandResult {
      exit_code: 1,
      stderr: "forks: line 3: the 2 branches of fork A can't be run equally in 3 visits\n",
    }

    expect run_command("", input: "")
      == CommandResult { exit_code: 1, stderr: "forks: the plan has no teams line\n" }
    scenarios.write_file("latin", [u8(0xe5)])
    expect run_command("latin")
      == CommandResult { exit_code: 1, stderr: "forks: the plan isn't UTF-8 text\n" }
  })
}

test "a fork that would give teams different legs is refused" with scenarios {
  (text, message) = each(
    (
      "teams 4\ncheckpoints S F 31 32 33\nfork A: 31 | 32 | 33\nstage S A F\nstage S A F\n",
      "the 3 branches of fork A can't be run equally in 2 visits",
    ),
    (
      "teams 4\ncheckpoints S F 31 32 50\nfork A: 31 | 32\nstage S A F\nstage S A 50 F\n",
      "fork A goes from S to F on stage 1, but from S to 50 on stage 2",
    ),
  )
  with_tool(() => {
    expect run_command("", input: text)
      == CommandResult { exit_code: 1, stderr: "forks: line 3: {message}\n" }
  })
}

test "a missing file and a wrong option exit with 2" with scenarios {
  with_tool(() => {
    expect run_command("x")
      == CommandResult { exit_code: 2, stderr: "forks: \"x\": no such file or folder\n" }
    expect run_command(each("plan --seed x", "plan --length 1", "plan --rounds -1")).exit_code == 2
    expect run_command("plan --length 22") == too_short(1, 3)
  })
}

test "a repeated option takes its last value" with scenarios {
  text = "teams 3\ncheckpoints S F 40 31 32 33 34 35 36\nfork L: 31 32 | 33 34 | 35 36\n"
    + "stage S 40 L 40 L 40 L 40 F\n".repeat(2)
  with_tool(() => {
    expect run_command("--length 9 --seed 4 --length 4", input: text)
      == expected_output("three-loops-balanced.txt")
  })
}

const second_keep = CommandResult { exit_code: 2, stderr: "forks: --keep can only be given once\n" }

test "a second --keep is refused" with scenarios {
  with_tool(() => {
    scenarios.write_file("a.txt", earlier_report("three-teams.txt"))
    scenarios.write_file("b.txt", run_command("", input: "bibs 201\n{two_forks}").stdout)
    expect run_command("--keep a.txt --keep b.txt", input: "bibs 101-103 201\n{two_forks}")
      == second_keep
  })
}

// The files may be the same or missing, and other options come between them, and may be repeated.
test "no file that --keep names is passed over, however it's spelled" (seed: u32) with scenarios {
  var rng = random.new(seed)
  keeps = List.filled_by(rng.between(1, 3), n => {
    "--keep{[" ", "="][rng.below(2)]}{["a", "./a", "missing"][rng.below(2 + min(n, 1))]}"
  })

  others = List<Text>.filled_by(rng.below(5), _ => {
    ["--seed 2", "--seed=3", "--rounds 0", "--length 2"][rng.below(4)]
  })

  var arguments = keeps + others + ["plan"]
  rng.shuffle(edit arguments)
  with_tool(() => {
    first = run_command("plan").stdout
    scenarios.write_file("a", first)
    result = run_command(arguments.join(" "))
    if keeps.size > 1 {
      expect result == second_keep
    } else {
      expect result.exit_code == 0 and course_lines(result.stdout) == course_lines(first)
      expect result.stdout.ends_with("\nKept: 1-2\nNew: none\nWithdrawn: none\n")
    }
  })
}

test "after --, the word --keep is a plan's name" with scenarios {
  with_tool(() => {
    scenarios.write_file("--keep", small_plan)
    scenarios.write_file("a", run_command("plan").stdout)
    expect run_command("--keep a -- --keep").stdout
      .ends_with("Kept: 1-2\nNew: none\nWithdrawn: none\n")
  })
}

test "an unreadable report exits with 2, but the plan and the length come first" with scenarios {
  with_tool(() => {
    expect run_command("plan --keep x")
      == CommandResult { exit_code: 2, stderr: "forks: \"x\": no such file or folder\n" }
    file = each("x", "plan")
    expect run_command("plan --keep {file} --length 4") == too_short(1, 3)
    expect run_command("--keep {file}", input: "")
      == CommandResult { exit_code: 1, stderr: "forks: the plan has no teams line\n" }
  })
}

test "a reader that goes away ends the tool with 141" with scenarios {
  with_tool(() => {
    process = start_command("plan")
    process.close_output()
    expect process.wait_for_exit(1m) == 141
  })
}
