// With --keep, the printed teams keep their courses, and new ones are fitted in among them.
import random
import server/scenarios { CommandResult, run_command }
import ../main { with_tool }
import ../plain
import ../plan
import ../samples
import ./helpers {
  course_lines, earlier_report, expected_output, passed_over, run_keeping, two_forks, with_bibs,
  wrong_report,
}

test "a late entry takes the courses that a withdrawal has freed" with scenarios {
  with_tool(() => {
    report = earlier_report("four-teams.txt")
    expect run_keeping(report, "", "bibs 99 101-102 104\n{two_forks}")
      == expected_output("late-entry-on-freed-courses.txt")
  })
}

test "kept courses stay however poor they are, and are counted afresh" with scenarios {
  report = """
    Courses
    team 1 stage 2 [A.2 B.2]: S 32 33 M 42 F
    team 2 stage 2 [A.2 B.2]: S 32 33 M 42 F
    team 3 stage 2 [A.2 B.2]: S 32 33 M 42 F
    team 4 stage 2 [A.1 B.1]: S 31 M 41 F
    team 5 stage 2 [A.1 B.2]: S 31 M 42 F
    team 1 stage 1 [A.1 B.1]: S 31 M 41 F
    team 2 stage 1 [A.1 B.1]: S 31 M 41 F
    team 3 stage 1 [A.1 B.1]: S 31 M 41 F
    team 4 stage 1 [A.2 B.2]: S 32 33 M 42 F
    team 5 stage 1 [A.2 B.1]: S 32 33 M 41 F

    Total overlap: 0
    """
  with_tool(() => {
    expect run_keeping(report.replace("\n", "\r\n"), "--length 4 --seed 7", "teams 3\n{two_forks}")
      == expected_output("poor-courses-kept.txt")
  })
}

test "a late entry stays off identical courses, where the overlap ties" with scenarios {
  text = "bibs 11-15\ncheckpoints S F M N 31 32 41 42\nfork A: 31 | 32\nfork B: 41 | 42\n"
    + "stage S A M N B F\n".repeat(2)
  with_tool(() => {
    scenarios.write_file("plan.txt", text)
    expect run_keeping(earlier_report("forks-far-apart.txt"), "plan.txt", "")
      == expected_output("late-entry-off-identical-courses.txt")
  })
}

test "a report that's kept with its own plan gives the same courses, again and again" (seed: u32)
    with scenarios {
  sample = samples.sample(seed)
  with_tool(() => {
    first = run_command("--seed {seed} --rounds {Int(seed) % 3}", input: sample.text).stdout
    second = run_keeping(first, "--length {sample.allowed(2 + Int(seed) % 4)}", sample.text).stdout
    expect course_lines(second) == course_lines(first)
    everybody = if sample.teams == 1 { "1" } else { "1-{sample.teams}" }
    expect run_keeping(second, "", sample.text).stdout
      == "{first}\nKept: {everybody}\nNew: none\nWithdrawn: none\n"
  })
}

test "one run may keep a team, hand over maps, warn, draw a team and withdraw one" with scenarios {
  text = "bibs 101 110-112\nreplace 104 with 110\nreplace 102 with 112\n{two_forks}"
  with_tool(() => {
    scenarios.write_file("draw.txt", earlier_report("110-in-place-of-104.txt"))
    expect run_command("--keep=draw.txt", input: text) == CommandResult {
      ..expected_output("every-kind-of-change.txt"),
      stderr: passed_over(110, 104),
    }

    expect run_command("--keep draw.txt", input: "bibs 201-203\n{two_forks}")
      == wrong_report("none of its teams is entered, so it may be another class's draw")
  })
}

// Pairs some of the withdrawn teams with late entries. There's a pair if there can be one.
fn random_takeovers(was: [Int], now: [Int], edit rng: random.Rng) -> List<plain.Takeover> {
  (gone, new) = (was.filter(bib => not now.has(bib)), now.filter(bib => not was.has(bib)))
  count = min(rng.between(1, 3), min(gone.size, new.size))
  (withdrawn, late) = (rng.sample(gone, count), rng.sample(new, count))
  List.filled_by(count, n => plain.Takeover { withdrawn: withdrawn[n], late: late[n] })
}

test "after any change of entries, the output is that of the plain version" (seed: u32)
    with scenarios {
  var rng = random.new(seed)
  (sample, pool) = (samples.sample(seed), List.filled_by(9, n => n + 1))
  was = rng.sample(pool, rng.between(1, 6)).sorted()
  now = Set.of(rng.sample(pool, rng.between(0, 5)) + rng.sample(was, 1)).keys().sorted()
  (length, rounds) = (sample.allowed(2 + Int(seed) % 5), Int(seed) % 4)
  (old_relay, relay) = (plan.parse(with_bibs(sample, was)), plan.parse(with_bibs(sample, now)))
  old_draw = plain.deal(old_relay, Int(seed) + 1).draw

  takeovers = each(List<plain.Takeover>(), random_takeovers(was, now, edit rng))
  text = takeovers.map(pair => "replace {pair.withdrawn} with {pair.late}\n").join("")
    + with_bibs(sample, now)

  var outset = plain.deal(relay, seed)
  for team, bib in now {
    old_team =
      was.find(takeovers.first_where(pair => pair.late == bib)?.withdrawn else bib) else continue
    outset.draw.set_row(team, old_draw.row(old_team))
    outset.movers.retain(mover => mover != team)
  }

  expected = plain.report(relay, plain.best_draw(relay, outset, length, rounds), length)
    + plain.entries(was, now, takeovers)
  with_tool(() => {
    report = plain.report(old_relay, old_draw, 2)
    options = "--seed {seed} --length {length} --rounds {rounds}"
    result = run_keeping(report, options, text)
    expect result == CommandResult { stdout: expected }
    for line in course_lines(report) {
      is_entered = now.any(bib => line.starts_with("team {bib} "))
      expect course_lines(result.stdout).has(line) == is_entered
    }

    // The replace lines may stay in the plan.
    again = run_keeping(result.stdout, options, text)
    warnings = takeovers
      .sorted_by(pair => pair.withdrawn)
      .map(pair => passed_over(pair.late, pair.withdrawn))
    expect again.exit_code == 0 and again.stderr == warnings.join("")
    expect course_lines(again.stdout) == course_lines(result.stdout)
    expect again.stdout.ends_with(plain.entries(now, now, []))
  })
}
