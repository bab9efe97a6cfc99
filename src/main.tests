// These tests run the real main on a simulated machine, and judge it only by what it prints.
import random
import server/scenarios { CommandResult, run_command, start_command }
import ./plain
import ./samples

const small_plan = """
  teams 2
  checkpoints S F 31 32 33
  fork A: 31 | 32 33
  stage S A F
  stage S A F
  """

fn with_tool(scene: fn()) {
  scenarios.run(main, autostart: false, files: [("plan", small_plan)], scene)
}

fn printed_course(output: Str, team: Int, stage: Int) -> List<Text> {
  lines = output.lines().filter(line => line.starts_with("team {team} stage {stage} ["))
  expect lines.size == 1
  (_, course) = lines[0].cut(':')
  (course else "").words().map(word => "{word}")
}

test "every team runs exactly the legs of the plan" (seed: u32) with scenarios {
  sample = samples.sample(seed)
  with_tool(() => {
    result = run_command("--seed {seed}", input: sample.text)
    expect result.exit_code == 0
    for team in 1..=sample.teams {
      var legs = List<Text>()
      for stage in 1..=sample.stages {
        legs.extend(samples.legs_of(printed_course(result.stdout, team, stage)))
      }

      expect legs.sorted() == sample.legs
    }
  })
}

fn sequences_of(course: [Text], length: Int) -> List<Text> {
  List.filled_by(max(course.size - length + 1, 0), at => course[at..at + length].join(" "))
}

// The model compares each runner with each rival, one sequence at a time.
test "the reported overlaps equal a fresh count from the printed courses" (seed: u32)
    with scenarios {
  sample = samples.sample(seed)
  length = sample.allowed(2 + Int(seed) % 4)
  with_tool(() => {
    output = run_command("--seed {seed} --length {length}", input: sample.text).stdout
    var expected = List<Text>(), total = 0
    for stage in 1..=sample.stages {
      runners = List.filled_by(sample.teams, team => {
        sequences_of(printed_course(output, team + 1, stage), length)
      })

      for sequence in Set.of(runners.flatten()) {
        passes = runners.map(runner => runner.count(other => other == sequence))
        var overlap = 0
        for team in 0..sample.teams {
          for rival in 0..team { overlap += passes[team] * passes[rival] }
        }

        line = "stage {stage}: {sequence}: run {passes.sum()} times, overlap {overlap}"
        if overlap > 0 { expected.push(line) }
        total += overlap
      }
    }

    listed = output.lines().filter(line => line.starts_with("stage ")).map(line => "{line}")
    expect listed.sorted() == expected.sorted()
    expect output.lines().last_items(2)[0] == "Total overlap: {total}"
  })
}

test "the reported identical pairs equal a fresh count from the printed courses" (seed: u32)
    with scenarios {
  sample = samples.sample(seed)
  with_tool(() => {
    output = run_command("--seed {seed} --rounds {each(0, 3)}", input: sample.text).stdout
    var expected = "\nPairs on identical courses, by stage:"
    for stage in 1..=sample.stages {
      runners = List.filled_by(sample.teams, team => printed_course(output, team + 1, stage))
      var pairs = 0
      for team, course in runners { pairs += runners[..team].count(rival => rival == course) }
      expected.add(" {pairs}")
    }

    expect output.ends_with("{expected}\n")
  })
}

test "the output is that of the plain version" (seed: u32) with scenarios {
  sample = samples.sample(seed)
  (text, relay) = (sample.text, plan.parse(sample.text))
  (length, rounds) = (sample.allowed(2 + Int(seed) % 5), Int(seed) % 4)
  expected =
    plain.report(relay, plain.best_draw(relay, plain.deal(relay, seed), length, rounds), length)
  with_tool(() => {
    result = run_command("--seed {seed} --length {length} --rounds {rounds}", input: text)
    expect result == CommandResult { stdout: expected }
  })
}

fn total_overlap(arguments: Str, input: Str) -> Int {
  output = run_command(arguments, input: input).stdout
  total = output.lines().last_items(2)[0].strip_prefix("Total overlap: ")
  total?.to_int() else panic("the total is on the last line but one")
}

test "more rounds never make the overlap worse" (seed: u32) with scenarios {
  text = samples.sample(seed).text
  with_tool(() => {
    totals = [0, 1, 2, 10].map(rounds => total_overlap("--seed {seed} --rounds {rounds}", text))
    expect totals.reversed().is_sorted()
  })
}

// At best, two teams take each branch on each stage, and share its one sequence: 3 * 3 pairs.
test "it spreads teams evenly over a fork" with scenarios {
  text = "teams 6\ncheckpoints S F a b c\nfork X: a | b | c\n" + "stage S X F\n".repeat(3)
  with_tool(() => { expect total_overlap("--seed {each(1..=5)}", text) == 9 })
}

test "it gives four teams the four ways through two forks" with scenarios {
  text = "teams 4\ncheckpoints S M F a b c d\nfork X: a | b\nfork Y: c | d\n"
    + "stage S X M Y F\n".repeat(2)
  with_tool(() => {
    expect total_overlap("--seed {each(1..=5)} --length 5", text) == 0
  })
}

test "the most shared sequences are listed first" with scenarios {
  text = "teams 4\ncheckpoints S M F a b\nfork X: a | b\n" + "stage S X M F\n".repeat(2)
  with_tool(() => {
    output = run_command("--length 2", input: text).stdout
    expect output.contains("2 checkpoints\nstage 1: M F: run 4 times, overlap 6\nstage 1: S ")
  })
}

test "a small relay, from a file or from standard input" with scenarios {
  expected = """
    Courses
    team 1 stage 1 [A.2]: S 32 33 F
    team 1 stage 2 [A.1]: S 31 F
    team 2 stage 1 [A.1]: S 31 F
    team 2 stage 2 [A.2]: S 32 33 F

    Shared sequences of 3 checkpoints

    Total overlap: 0
    Pairs on identical courses, by stage: 0 0

    """
  with_tool(() => {
    expect run_command("plan") == CommandResult { stdout: expected }
    expect run_command(each("", "-"), input: small_plan) == CommandResult { stdout: expected }
  })
}

test "a bad plan is refused, and no course is printed" with scenarios {
  with_tool(() => {
    expect run_command("", input: small_plan + "\nstage S A F") == CommandResult {
      exit_code: 1,
      stderr: "forks: line 3: the 2 branches of fork A can't be run equally in 3 visits\n",
    }

    expect run_command("", input: "")
      == CommandResult { exit_code: 1, stderr: "forks: the plan has no teams line\n" }
    scenarios.write_file("latin", [u8(0xe5)])
    expect run_command("latin")
      == CommandResult { exit_code: 1, stderr: "forks: the plan isn't UTF-8 text\n" }
  })
}

test "a missing file and a wrong option exit with 2" with scenarios {
  with_tool(() => {
    expect run_command("x")
      == CommandResult { exit_code: 2, stderr: "forks: \"x\": no such file or folder\n" }
    expect run_command(each("plan --seed x", "plan --length 1", "plan --rounds -1")).exit_code == 2
    expect run_command("plan --length 22") == too_short(1, 3)
  })
}

const uneven_plan = """
  teams 20
  checkpoints S F M 31 32 33 41 42 43
  fork A: 31 | 32 33
  fork B: 41 | 42 43
  stage S A M B F
  stage S A M B F
  """

const club_plan: [u8] = embed "../examples/club.txt"

const far_forks_plan: [u8] = embed "../examples/far-forks.txt"

// Reports to give to --keep, and the whole output that a run should print.
const earlier_reports = embed "command/earlier/"
const expected_outputs = embed "command/expected/"

fn earlier_report(name: Str) -> Text { text_of(earlier_reports, name) }

fn expected_output(name: Str) -> CommandResult {
  CommandResult { stdout: text_of(expected_outputs, name) }
}

fn text_of(files: [(Str, [u8])], name: Str) -> Text {
  (_, bytes) = files.first_where(file => file.0 == name) else panic("there's no such file")
  bytes.utf8_lossy()
}

test "with no rounds, it prints the deal and counts its identical courses" with scenarios {
  equal_branches = """
    teams 4
    checkpoints S F M 31 41 42
    fork A: 31 | 31
    fork B: 41 | 42
    stage S A M B F
    stage S A M B F
    stage S F
    """
  with_tool(() => {
    expect run_command("--length 5 --rounds 0", input: uneven_plan)
      == expected_output("deal-of-uneven-branches.txt")
    expect run_command("--rounds 0", input: equal_branches)
      == expected_output("deal-of-equal-branches.txt")
    expect run_command("--rounds 0", input: club_plan) == expected_output("deal-of-club.txt")
    expect run_command("--rounds 0", input: far_forks_plan)
      == expected_output("deal-of-far-forks.txt")
  })
}

const two_forks = """
  checkpoints S F M 31 32 33 41 42
  fork A: 31 | 32 33
  fork B: 41 | 42
  stage S A M B F
  stage S A M B F

  """

test "teams are printed by rising bib, and a repeated bib is refused" with scenarios {
  text = "bibs 110 101-102\n{two_forks}bibs 99   # a late entry\n"
  with_tool(() => {
    expect run_command("--rounds 0", input: text) == expected_output("deal-by-rising-bib.txt")
    expect run_command("", input: "bibs 101-110\nbibs 95-100 107\n{two_forks}")
      == CommandResult { exit_code: 1, stderr: "forks: line 2: bib 107 is given twice\n" }
  })
}

test "bibs get the courses that the same number of teams would" (seed: u32) with scenarios {
  sample = samples.sample(seed)
  bibs = List.filled_by(sample.teams, n => "{100 * (sample.teams - n)}")
  text = sample.text.replace("teams {sample.teams}", "bibs {bibs.join(" ")}")
  with_tool(() => {
    options = "--seed {seed} --rounds 3"
    numbered = run_command(options, input: sample.text).stdout
    expect run_command(options, input: text).stdout == numbered.replace(" stage ", "00 stage ")
  })
}

// A.1 B.2 and A.2 B.1 are both S M N M F.
test "courses are identical even if different forks supply their checkpoints" with scenarios {
  text = "teams 9\ncheckpoints S F M N\nfork A: M N | -\nfork B: N M | -\n"
    + "stage S A M B F\n".repeat(2)
  with_tool(() => {
    output = run_command("--rounds 0", input: text).stdout
    expect output.contains("stage 1 [A.1 B.2]: S M N M F")
    expect output.contains("stage 1 [A.2 B.1]: S M N M F")
    sizes = List.filled_by(9, team => printed_course(output, team + 1, 1).size)
    runners = [3, 5, 7].map(size => sizes.count(other => other == size))
    pairs = runners.sum(count => count * (count - 1) / 2)
    expect output.ends_with("by stage: {pairs} {pairs}\n")
  })
}

fn too_short(stage: Int, size: Int) -> CommandResult {
  reason = "stage {stage} can be as short as {size} checkpoints"
  CommandResult { exit_code: 2, stderr: "forks: {reason}, so --length can be at most {size}\n" }
}

test "a length above the shortest forked course is refused" with scenarios {
  direct = "teams 4\ncheckpoints S F 31\nfork X: 31 | -\nstage S X F\nstage S X F"
  butterflies = """
    teams 3
    checkpoints S F 31 32 33 34 35 36 37 38 40
    fork L: 31 | 32 33 34
    stage S F
    stage S 35 36 40 L 40 L 40 F
    stage S 40 L 40 L 40 F
    stage S 40 L 40 L 40 F
    """
  with_tool(() => {
    expect run_command("--length 7", input: uneven_plan) == too_short(1, 5)
    expect run_command("--rounds 0", input: direct) == too_short(1, 2)
    expect run_command("--length 8", input: butterflies) == too_short(3, 7)
    expect run_command("--length {each(40, 65)}", input: club_plan) == too_short(1, 5)
  })
}

// A word has room for 21 of a sample's checkpoints.
const too_long = CommandResult {
  exit_code: 2,
  stderr: "forks: with 7 checkpoints, --length can be at most 21\n",
}

test "the longest length that's accepted is the lower of the two limits" (seed: u32)
    with scenarios {
  sample = samples.sample(seed)
  longest = sample.allowed(21)
  refusal = if sample.shortest.find(longest) is some(stage) {
    too_short(stage + 1, longest)
  } else {
    too_long
  }

  with_tool(() => {
    expect run_command("--rounds 0 --length {longest}", input: sample.text).exit_code == 0
    expect run_command("--length {each(longest + 1, 1000)}", input: sample.text) == refusal
  })
}

test "the word's limit is named only if it's below the course's" with scenarios {
  heading = "teams 2\ncheckpoints S F G M N a b\nfork X: a | b\n"
  route = "stage S X " + "M N ".repeat(9)
  with_tool(() => {
    option = "--length {each(22, 23, 99)}"
    expect run_command(option, input: heading + "{route} F\n".repeat(2)) == too_short(1, 21)
    expect run_command(option, input: heading + "{route} G F\n".repeat(2)) == too_long
  })
}

test "a plan with no fork has only the word's limit, however high the length" with scenarios {
  text = "teams 2\ncheckpoints S F G M N a b\nstage S F"
  with_tool(() => {
    expect run_command("--length 21", input: text).exit_code == 0
    expect run_command("--length {each(22, Int.max_value())}", input: text) == too_long
    expect run_command("--help").stdout.contains("N checkpoints (at least 2) (3 by default)")
  })
}

test "a reader that goes away ends the tool with 141" with scenarios {
  with_tool(() => {
    process = start_command("plan")
    process.close_output()
    expect process.wait_for_exit(1m) == 141
  })
}

fn run_keeping(report: Str, arguments: Str, text: Str) -> CommandResult {
  scenarios.write_file("draw.txt", report)
  result = run_command("--keep draw.txt {arguments}", input: text)
  expect scenarios.read_file("draw.txt") == report
  result
}

test "a late entry takes the courses that a withdrawal has freed" with scenarios {
  with_tool(() => {
    report = earlier_report("four-teams.txt")
    expect run_keeping(report, "", "bibs 99 101-102 104\n{two_forks}")
      == expected_output("late-entry-on-freed-courses.txt")
  })
}

test "kept courses stay however poor they are, and are counted afresh" with scenarios {
  report = """
    Courses
    team 1 stage 2 [A.2 B.2]: S 32 33 M 42 F
    team 2 stage 2 [A.2 B.2]: S 32 33 M 42 F
    team 3 stage 2 [A.2 B.2]: S 32 33 M 42 F
    team 4 stage 2 [A.1 B.1]: S 31 M 41 F
    team 5 stage 2 [A.1 B.2]: S 31 M 42 F
    team 1 stage 1 [A.1 B.1]: S 31 M 41 F
    team 2 stage 1 [A.1 B.1]: S 31 M 41 F
    team 3 stage 1 [A.1 B.1]: S 31 M 41 F
    team 4 stage 1 [A.2 B.2]: S 32 33 M 42 F
    team 5 stage 1 [A.2 B.1]: S 32 33 M 41 F

    Total overlap: 0
    """
  with_tool(() => {
    expect run_keeping(report.replace("\n", "\r\n"), "--length 4 --seed 7", "teams 3\n{two_forks}")
      == expected_output("poor-courses-kept.txt")
  })
}

test "a late entry stays off identical courses, where the overlap ties" with scenarios {
  text = "bibs 11-15\ncheckpoints S F M N 31 32 41 42\nfork A: 31 | 32\nfork B: 41 | 42\n"
    + "stage S A M N B F\n".repeat(2)
  with_tool(() => {
    scenarios.write_file("plan.txt", text)
    expect run_keeping(earlier_report("forks-far-apart.txt"), "plan.txt", "")
      == expected_output("late-entry-off-identical-courses.txt")
  })
}

fn wrong_report(message: Str) -> CommandResult {
  CommandResult { exit_code: 1, stderr: "forks: draw.txt: {message}\n" }
}

test "a wrong report is named, and no course is printed" with scenarios {
  (report, text) = (earlier_report("four-teams.txt"), "bibs 101-105\n{two_forks}")
  uneven = report.replace("102 stage 2 [A.2 B.1]: S 32 33", "102 stage 2 [A.1 B.1]: S 31")
  with_tool(() => {
    expect run_keeping(report, "", text.replace("| 32 33", "| 33 32"))
      == wrong_report("line 3: in the plan, those labels give S 33 32 M 42 F")
    expect run_keeping(uneven, "", text)
      == wrong_report("team 102 doesn't run each branch of fork A equally often")
    expect run_keeping(report.lines()[..7].join("\n") + "\n", "", text)
      == wrong_report("no blank line follows the courses, so it may have been cut off")
    expect run_keeping(report, "", "teams 4\n{two_forks}")
      == wrong_report("none of its teams is entered, so it may be another class's draw")
  })
}

test "an unreadable report exits with 2, but the plan and the length come first" with scenarios {
  with_tool(() => {
    expect run_command("plan --keep x")
      == CommandResult { exit_code: 2, stderr: "forks: \"x\": no such file or folder\n" }
    file = each("x", "plan")
    expect run_command("plan --keep {file} --length 4") == too_short(1, 3)
    expect run_command("--keep {file}", input: "")
      == CommandResult { exit_code: 1, stderr: "forks: the plan has no teams line\n" }
  })
}

fn course_lines(output: Str) -> List<Text> {
  output.lines().filter(line => line.starts_with("team ")).map(line => "{line}")
}

test "a report that's kept with its own plan gives the same courses, again and again" (seed: u32)
    with scenarios {
  sample = samples.sample(seed)
  with_tool(() => {
    first = run_command("--seed {seed} --rounds {Int(seed) % 3}", input: sample.text).stdout
    second = run_keeping(first, "--length {sample.allowed(2 + Int(seed) % 4)}", sample.text).stdout
    expect course_lines(second) == course_lines(first)
    everybody = if sample.teams == 1 { "1" } else { "1-{sample.teams}" }
    expect run_keeping(second, "", sample.text).stdout
      == "{first}\nKept: {everybody}\nNew: none\nWithdrawn: none\n"
  })
}

fn with_bibs(sample: samples.Sample, bibs: [Int]) -> Text {
  sample.text.replace("teams {sample.teams}", "bibs {bibs.map(bib => "{bib}").join(" ")}")
}

// Pairs some of the withdrawn teams with late entries. There's a pair if there can be one.
fn random_takeovers(was: [Int], now: [Int], edit rng: random.Rng) -> List<plain.Takeover> {
  (gone, new) = (was.filter(bib => not now.has(bib)), now.filter(bib => not was.has(bib)))
  count = min(rng.between(1, 3), min(gone.size, new.size))
  (withdrawn, late) = (rng.sample(gone, count), rng.sample(new, count))
  List.filled_by(count, n => plain.Takeover { withdrawn: withdrawn[n], late: late[n] })
}

test "after any change of entries, the output is that of the plain version" (seed: u32)
    with scenarios {
  var rng = random.new(seed)
  (sample, pool) = (samples.sample(seed), List.filled_by(9, n => n + 1))
  was = rng.sample(pool, rng.between(1, 6)).sorted()
  now = Set.of(rng.sample(pool, rng.between(0, 5)) + rng.sample(was, 1)).keys().sorted()
  (length, rounds) = (sample.allowed(2 + Int(seed) % 5), Int(seed) % 4)
  (old_relay, relay) = (plan.parse(with_bibs(sample, was)), plan.parse(with_bibs(sample, now)))
  old_draw = plain.deal(old_relay, Int(seed) + 1).draw

  takeovers = each(List<plain.Takeover>(), random_takeovers(was, now, edit rng))
  text = takeovers.map(pair => "replace {pair.withdrawn} with {pair.late}\n").join("")
    + with_bibs(sample, now)

  var outset = plain.deal(relay, seed)
  for team, bib in now {
    old_team =
      was.find(takeovers.first_where(pair => pair.late == bib)?.withdrawn else bib) else continue
    outset.draw.set_row(team, old_draw.row(old_team))
    outset.movers.retain(mover => mover != team)
  }

  expected = plain.report(relay, plain.best_draw(relay, outset, length, rounds), length)
    + plain.entries(was, now, takeovers)
  with_tool(() => {
    report = plain.report(old_relay, old_draw, 2)
    options = "--seed {seed} --length {length} --rounds {rounds}"
    result = run_keeping(report, options, text)
    expect result == CommandResult { stdout: expected }
    for line in course_lines(report) {
      is_entered = now.any(bib => line.starts_with("team {bib} "))
      expect course_lines(result.stdout).has(line) == is_entered
    }

    // The replace lines may stay in the plan.
    again = run_keeping(result.stdout, options, text)
    warnings = takeovers
      .sorted_by(pair => pair.withdrawn)
      .map(pair => passed_over(pair.late, pair.withdrawn))
    expect again.exit_code == 0 and again.stderr == warnings.join("")
    expect course_lines(again.stdout) == course_lines(result.stdout)
    expect again.stdout.ends_with(plain.entries(now, now, []))
  })
}

test "a wrong replace line is refused, with or without --keep" with scenarios {
  with_tool(() => {
    scenarios.write_file("draw.txt", earlier_report("four-teams.txt"))
    for (text, message) in [
      (
        "replace 102 with 110\nbibs 101-103 110\n{two_forks}",
        "line 1: team 102 is still entered, so it can't be replaced",
      ),
      (
        "bibs 101 103 110-111\nreplace 102 with 110\nreplace 102 with 111\n{two_forks}",
        "line 3: bib 102 is in two replace lines",
      ),
      ("bibs 101 103\n{two_forks}replace 102 with 110\n", "line 7: team 110 isn't entered"),
    ] {
      for options in ["", "--keep draw.txt"] {
        expect run_command(options, input: text)
          == CommandResult { exit_code: 1, stderr: "forks: {message}\n" }
      }
    }
  })
}

test "without --keep, a replace line changes nothing" with scenarios {
  with_tool(() => {
    options = each("--rounds 0", "")
    expect run_command(options, input: "teams 3\nreplace 9 with 2\n{two_forks}")
      == CommandResult { stdout: run_command(options, input: "teams 3\n{two_forks}").stdout }
    expect run_command("--rounds 0", input: "teams 3\nreplace 9 with 2\n{two_forks}")
      == expected_output("deal-of-three-teams.txt")
  })
}

test "a late entry takes over a withdrawn team's courses, however poor they are" with scenarios {
  with_tool(() => {
    text = "bibs 101 103 110\nreplace 102 with 110\n{two_forks}"
    expect run_keeping(earlier_report("three-teams.txt"), "", text)
      == expected_output("takeover.txt")
    poor = "replace 103 with 007   # at the start desk\nbibs 7 101-102\n{two_forks}"
    options = "--length 4 --seed 5 --rounds 1000"
    expect run_keeping(earlier_report("three-teams-all-alike.txt"), options, poor)
      == expected_output("takeover-of-poor-courses.txt")
  })
}

test "a new team is balanced against the takeovers, which are listed by withdrawn bib"
    with scenarios {
  text = "bibs 101 110-112\n{two_forks}replace 104 with 110\nreplace 102 with 112\n"
  with_tool(() => {
    expect run_keeping(earlier_report("four-teams-on-four-ways.txt"), "", text)
      == expected_output("two-takeovers-and-a-new-team.txt")
  })
}

test "the lowest team that isn't there to take over is named, after the other checks"
    with scenarios {
  report = earlier_report("three-teams.txt")
  rest = "replace 120 with 110\nreplace 109 with 111\n{two_forks}"
  with_tool(() => {
    expect run_keeping(report, "", "bibs 101 110-111\n{rest}")
      == wrong_report("it has no team 109 for 111 to take over")
    expect run_keeping(
      report.replace("team 103 stage 2", "team 104 stage 2"),
      "",
      "bibs 101 110-111\n{rest}",
    ) == wrong_report("team 103 has no stage 2")
    expect run_keeping(report, "", "bibs 110-112\nreplace 101 with 112\n{rest}")
      == wrong_report("none of its teams is entered, so it may be another class's draw")
  })
}

test "maps that were handed over can't be taken again under their old bib" with scenarios {
  text = "bibs 101 103 110-111\nreplace 102 with 111\n{two_forks}"
  with_tool(() => {
    first = "bibs 101 103 110\nreplace 102 with 110\n{two_forks}"
    handed_over = run_keeping(earlier_report("three-teams.txt"), "", first).stdout
    expect run_keeping(handed_over, "", text)
      == wrong_report("it has no team 102 for 111 to take over")
  })
}

test "a first draw can be kept with its own plan, even if that has a replace line" with scenarios {
  text = "teams 3\nreplace 9 with 2\n{two_forks}"
  with_tool(() => {
    report = run_command("--rounds 0", input: text).stdout
    expect run_keeping(report, "", text) == CommandResult {
      stdout: "{report}\nKept: 1-3\nNew: none\nWithdrawn: none\n",
      stderr: passed_over(2, 9),
    }
  })
}

fn printed_labels(line: Str) -> List<Text> {
  line.split_in(ascii_set("[]")).list()[1].words().map(label => "{label}")
}

test "each runner runs each loop once, though three stages share the butterfly" with scenarios {
  text = "teams 20\ncheckpoints S F 40 31 32 33 34 35 36\nfork L: 31 32 | 33 34 | 35 36\n"
    + "stage S 40 L 40 L 40 L 40 F\n".repeat(3)
  with_tool(() => {
    lines = course_lines(run_command(each("", "--rounds 0"), input: text).stdout)
    expect lines.map(line => printed_labels(line).sorted().join(" "))
      == List<Text>.filled(60, "L.1 L.2 L.3")
  })
}

// Expects each of a course line's forks to be run evenly, if its visits there allow that.
fn expect_even_loops(relay: plan.Plan, line: Str) {
  labels = printed_labels(line)
  for fork in relay.forks {
    runs = List.filled_by(fork.branches.size, n => {
      labels.count(label => label == "{fork.name}.{n + 1}")
    })

    if runs.sum() % runs.size == 0 { expect runs.min() == runs.max() }
  }
}

test "a newly drawn runner runs each branch equally often, on any stage that allows it" (seed: u32)
    with scenarios {
  sample = samples.sample(seed)
  (relay, options) = (plan.parse(sample.text), "--seed {seed} --rounds {each(0, 3)}")
  with_tool(() => {
    first = run_command(options, input: sample.text).stdout
    later = run_keeping(first, options, with_bibs(sample, [1, 11, 12])).stdout
    lines = course_lines(first) + course_lines(later)
    expect lines.size == (sample.teams + 3) * sample.stages
    for line in lines { expect_even_loops(relay, line) }
  })
}

const two_loops = "checkpoints S F 40 31 32 33 34\nfork L: 31 32 | 33 34\n"
const butterfly = "stage S 40 L 40 L 40 F\n"

test "a late entry runs both loops, in the order that overlaps least" with scenarios {
  with_tool(() => {
    text = "bibs 101-104\n{two_loops}{butterfly}{butterfly}"
    expect run_keeping(earlier_report("two-butterflies.txt"), "", text)
      == expected_output("late-entry-runs-both-loops.txt")
  })
}

test "a kept team or a takeover may repeat a loop, but a new team doesn't" with scenarios {
  with_tool(() => {
    text = "bibs 101-102 104 110\nreplace 103 with 110\n{two_loops}{butterfly}{butterfly}"
    expect run_keeping(
      earlier_report("two-butterflies-with-repeated-loops.txt"),
      "--length 4",
      text,
    ) == expected_output("repeated-loops-kept-and-taken-over.txt")
  })
}

test "stages that run one loop each still share them, beside a butterfly" with scenarios {
  with_tool(() => {
    text = "bibs 101-103\n{two_loops}stage S 40 L 40 F\n{butterfly}stage S 40 L 40 F\n"
    expect run_keeping(earlier_report("butterfly-between-single-loops.txt"), "", text)
      == expected_output("late-entry-shares-single-loops.txt")
  })
}

fn passed_over(late: Int, withdrawn: Int) -> Text {
  "forks: draw.txt: team {late} already has courses, "
    + "so it keeps them and takes nothing from {withdrawn} in this run\n"
}

test "a replace line that comes one run late gets a warning" with scenarios {
  report = earlier_report("110-drawn-after-102-withdrew.txt")
  with_tool(() => {
    expect run_keeping(report, "", "bibs 101 103 110\nreplace 102 with 110\n{two_forks}")
      == CommandResult {
        stdout: "{report}\nKept: 101 103 110\nNew: none\nWithdrawn: none\n",
        stderr: passed_over(110, 102),
      }
  })
}

fn has_own_courses(late: Int, withdrawn: Int) -> CommandResult {
  wrong_report("team {late} already has courses, so it can't replace {withdrawn}")
}

test "a replace line is refused if both of its teams have maps" with scenarios {
  (report, text) = (earlier_report("three-teams.txt"), "bibs 101 103 110\n{two_forks}")
  with_tool(() => {
    unreplaced = run_keeping(report, "", text).stdout
    expect unreplaced.ends_with("\nKept: 101 103\nNew: 110\nWithdrawn: 102\n")
    expect run_keeping(report, "", "{text}replace 102 with 101") == has_own_courses(101, 102)
  })
}

// The file has neither, one or both of each line's teams. The lines and their bibs are in any
// order.
test "every replace line gives a Replaced line, a warning or a refusal" (seed: u32) with scenarios {
  var rng = random.new(seed)
  bibs = rng.sample(List.filled_by(20, n => n + 2), 6)
  lines = List.filled_by(rng.between(1, 3), n => (bibs[2 * n], bibs[2 * n + 1]))
  was = [1] + lines.flat_map(((withdrawn, late)) => {
    rng.sample([withdrawn, late], [0, 1, 1, 1, 1, 2, 2][rng.below(7)])
  })

  text = lines.map(((gone, late)) => "replace {gone} with {late}\nbibs {late}\n").join("")
    + "bibs 1\n{two_forks}"
  (kept, new) = (lines.filter(line => was.has(line.1)), lines.filter(line => not was.has(line.1)))
  with_tool(() => {
    first = run_command("--rounds 0", input: was.map(bib => "bibs {bib}\n").join("") + two_forks)
    result = run_keeping(first.stdout, "", text)
    if new.filter(line => not was.has(line.0)).min() is some((withdrawn, late)) {
      expect result == wrong_report("it has no team {withdrawn} for {late} to take over")
    } else if kept.filter(line => was.has(line.0)).min_by(line => line.1) is some((gone, late)) {
      expect result == has_own_courses(late, gone)
    } else {
      replaced = new.sorted().map(((gone, late)) => "Replaced: {gone} with {late}\n").join("")
      expect result.exit_code == 0 and result.stdout.ends_with("\nWithdrawn: none\n{replaced}")
      expect result.stderr == kept.sorted().map(((gone, late)) => passed_over(late, gone)).join("")
    }
  })
}

fn stray_course(line: Int) -> CommandResult {
  wrong_report("line {line}: a course comes after the blank line that ends the courses")
}

test "a course below a stray blank line is refused, but a note about a team isn't" with scenarios {
  report = earlier_report("three-teams.txt")
  with_tool(() => {
    parted = report.replace("team 103 stage 1", "\nteam 103 stage 1")
    expect run_keeping(parted, "", "bibs 101-104\n{two_forks}") == stray_course(7)
    expect run_keeping(report + report.replace("team 1", "team 2"), "", "bibs 101 201\n{two_forks}")
      == stray_course(19)
    expect run_keeping("{report}\nteam 102 withdrew on Friday\n", "", "bibs 101 103\n{two_forks}")
      == expected_output("one-team-withdrawn.txt")
  })
}

// Some of the courses are moved to anywhere in the file, which may get a blank line or a second
// report.
test "a team with course lines anywhere in the file never gets other courses" (seed: u32)
    with scenarios {
  var rng = random.new(seed)
  sample = samples.sample(seed)
  relay = plan.parse(sample.text)
  report = plain.report(relay, plain.deal(relay, seed).draw, 2)
  var lines = report.lines().map(line => "{line}")
  moved = lines.filter(line => line.starts_with("team ") and rng.below(10) == 0)
  lines.retain(line => not moved.has(line))
  for line in moved { lines.insert(rng.between(1, lines.size), line) }
  if rng.below(2) == 0 {
    lines.insert(rng.between(1, lines.size), ["", " \t"][rng.below(2)])
  }

  if rng.below(4) == 0 { lines.extend(report.lines().map(line => "{line}")) }

  blank = lines.find_where(line => line.is_blank()) else panic("a report has a blank line")
  indent = ["", "  "][rng.below(2)]
  file = lines.map(line => "{indent}{line}").join(["\n", "\r\n"][rng.below(2)])
  with_tool(() => {
    result = run_keeping(file, "--rounds 1 --seed {Int(seed) + 1}", sample.text)
    if lines[blank..].find_where(line => line.starts_with("team ")) is some(below) {
      expect result == stray_course(blank + below + 1)
    } else {
      expect result.exit_code == 0 and course_lines(result.stdout) == course_lines(report)
    }
  })
}

const second_keep = CommandResult { exit_code: 2, stderr: "forks: --keep can only be given once\n" }

test "a second --keep is refused" with scenarios {
  with_tool(() => {
    scenarios.write_file("a.txt", earlier_report("three-teams.txt"))
    scenarios.write_file("b.txt", run_command("", input: "bibs 201\n{two_forks}").stdout)
    expect run_command("--keep a.txt --keep b.txt", input: "bibs 101-103 201\n{two_forks}")
      == second_keep
  })
}

// The files may be the same or missing, and other options come between them, and may be repeated.
test "no file that --keep names is passed over, however it's spelled" (seed: u32) with scenarios {
  var rng = random.new(seed)
  keeps = List.filled_by(rng.between(1, 3), n => {
    "--keep{[" ", "="][rng.below(2)]}{["a", "./a", "missing"][rng.below(2 + min(n, 1))]}"
  })

  others = List<Text>.filled_by(rng.below(5), _ => {
    ["--seed 2", "--seed=3", "--rounds 0", "--length 2"][rng.below(4)]
  })

  var arguments = keeps + others + ["plan"]
  rng.shuffle(edit arguments)
  with_tool(() => {
    first = run_command("plan").stdout
    scenarios.write_file("a", first)
    result = run_command(arguments.join(" "))
    if keeps.size > 1 {
      expect result == second_keep
    } else {
      expect result.exit_code == 0 and course_lines(result.stdout) == course_lines(first)
      expect result.stdout.ends_with("\nKept: 1-2\nNew: none\nWithdrawn: none\n")
    }
  })
}

test "after --, the word --keep is a plan's name" with scenarios {
  with_tool(() => {
    scenarios.write_file("--keep", small_plan)
    scenarios.write_file("a", run_command("plan").stdout)
    expect run_command("--keep a -- --keep").stdout
      .ends_with("Kept: 1-2\nNew: none\nWithdrawn: none\n")
  })
}

test "a withdrawn team that's left entered can hand over its maps in a later run" with scenarios {
  first = earlier_report("three-teams.txt")
  last_plan = "bibs 101 103 107 110\nreplace 102 with 110\n{two_forks}"
  with_tool(() => {
    withdrawn = run_keeping(first, "", "bibs 101 103 107\n{two_forks}").stdout
    expect run_keeping(withdrawn, "", last_plan)
      == wrong_report("it has no team 102 for 110 to take over")

    left_entered = run_keeping(first, "", "bibs 101-103 107\n{two_forks}").stdout
    expect course_lines(run_keeping(left_entered, "", last_plan).stdout)
      == course_lines(left_entered.replace("team 102", "team 110")).sorted()
  })
}

test "with the default options, it balances the README's example" with scenarios {
  with_tool(() => {
    scenarios.write_file("club.txt", club_plan)
    expect run_command("club.txt") == expected_output("club-balanced.txt")
  })
}

test "a repeated option takes its last value" with scenarios {
  text = "teams 3\ncheckpoints S F 40 31 32 33 34 35 36\nfork L: 31 32 | 33 34 | 35 36\n"
    + "stage S 40 L 40 L 40 L 40 F\n".repeat(2)
  with_tool(() => {
    expect run_command("--length 9 --seed 4 --length 4", input: text)
      == expected_output("three-loops-balanced.txt")
  })
}

test "one run may keep a team, hand over maps, warn, draw a team and withdraw one" with scenarios {
  text = "bibs 101 110-112\nreplace 104 with 110\nreplace 102 with 112\n{two_forks}"
  with_tool(() => {
    scenarios.write_file("draw.txt", earlier_report("110-in-place-of-104.txt"))
    expect run_command("--keep=draw.txt", input: text) == CommandResult {
      ..expected_output("every-kind-of-change.txt"),
      stderr: passed_over(110, 104),
    }

    expect run_command("--keep draw.txt", input: "bibs 201-203\n{two_forks}")
      == wrong_report("none of its teams is entered, so it may be another class's draw")
  })
}

test "a runner who repeats a sequence overlaps with each of a rival's passes" with scenarios {
  text = "\u{feff}teams 2\r\ncheckpoints Start Mål 31 32\r\nstage Start 31 32 31 32 Mål\r\n"
  with_tool(() => {
    expect run_command("--length 2", input: text) == expected_output("sequence-run-twice.txt")
  })
}

test "a fork that would give teams different legs is refused" with scenarios {
  (text, message) = each(
    (
      "teams 4\ncheckpoints S F 31 32 33\nfork A: 31 | 32 | 33\nstage S A F\nstage S A F\n",
      "the 3 branches of fork A can't be run equally in 2 visits",
    ),
    (
      "teams 4\ncheckpoints S F 31 32 50\nfork A: 31 | 32\nstage S A F\nstage S A 50 F\n",
      "fork A goes from S to F on stage 1, but from S to 50 on stage 2",
    ),
  )
  with_tool(() => {
    expect run_command("", input: text)
      == CommandResult { exit_code: 1, stderr: "forks: line 3: {message}\n" }
  })
}

test "the word's limit names the plan's number of checkpoints" with scenarios {
  text = "teams 2\ncheckpoints S F 31 32 33\nstage S 31 32 33 F\n"
  with_tool(() => {
    expect run_command("--length 22", input: text) == CommandResult {
      exit_code: 2,
      stderr: "forks: with 5 checkpoints, --length can be at most 21\n",
    }
  })
}
