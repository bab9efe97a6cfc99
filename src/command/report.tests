// The report has fair courses, and counts them correctly.
import server/scenarios { run_command }
import ../main { with_tool }
import ../samples
import ./helpers { club_plan, expected_output, printed_course, uneven_plan }

test "every team runs exactly the legs of the plan" (seed: u32) with scenarios {
  sample = samples.sample(seed)
  with_tool(() => {
    result = run_command("--seed {seed}", input: sample.text)
    expect result.exit_code == 0
    for team in 1..=sample.teams {
      var legs = List<Text>()
      for stage in 1..=sample.stages {
        legs.extend(samples.legs_of(printed_course(result.stdout, team, stage)))
      }

      expect legs.sorted() == sample.legs
    }
  })
}

fn sequences_of(course: [Text], length: Int) -> List<Text> {
  List.filled_by(max(course.size - length + 1, 0), at => course[at..at + length].join(" "))
}

// The model compares each runner with each rival, one sequence at a time.
test "the reported overlaps equal a fresh count from the printed courses" (seed: u32)
    with scenarios {
  sample = samples.sample(seed)
  length = sample.allowed(2 + Int(seed) % 4)
  with_tool(() => {
    output = run_command("--seed {seed} --length {length}", input: sample.text).stdout
    var expected = List<Text>(), total = 0
    for stage in 1..=sample.stages {
      runners = List.filled_by(sample.teams, team => {
        sequences_of(printed_course(output, team + 1, stage), length)
      })

      for sequence in Set.of(runners.flatten()) {
        passes = runners.map(runner => runner.count(other => other == sequence))
        var overlap = 0
        for team in 0..sample.teams {
          for rival in 0..team { overlap += passes[team] * passes[rival] }
        }

        line = "stage {stage}: {sequence}: run {passes.sum()} times, overlap {overlap}"
        if overlap > 0 { expected.push(line) }
        total += overlap
      }
    }

    listed = output.lines().filter(line => line.starts_with("stage ")).map(line => "{line}")
    expect listed.sorted() == expected.sorted()
    expect output.lines().last_items(2)[0] == "Total overlap: {total}"
  })
}

test "a runner who repeats a sequence overlaps with each of a rival's passes" with scenarios {
  text = "\u{feff}teams 2\r\ncheckpoints Start Mål 31 32\r\nstage Start 31 32 31 32 Mål\r\n"
  with_tool(() => {
    expect run_command("--length 2", input: text) == expected_output("sequence-run-twice.txt")
  })
}

test "the most shared sequences are listed first" with scenarios {
  text = "teams 4\ncheckpoints S M F a b\nfork X: a | b\n" + "stage S X M F\n".repeat(2)
  with_tool(() => {
    output = run_command("--length 2", input: text).stdout
    expect output.contains("2 checkpoints\nstage 1: M F: run 4 times, overlap 6\nstage 1: S ")
  })
}

test "the reported identical pairs equal a fresh count from the printed courses" (seed: u32)
    with scenarios {
  sample = samples.sample(seed)
  with_tool(() => {
    output = run_command("--seed {seed} --rounds {each(0, 3)}", input: sample.text).stdout
    var expected = "\nPairs on identical courses, by stage:"
    for stage in 1..=sample.stages {
      runners = List.filled_by(sample.teams, team => printed_course(output, team + 1, stage))
      var pairs = 0
      for team, course in runners { pairs += runners[..team].count(rival => rival == course) }
      expected.add(" {pairs}")
    }

    expect output.ends_with("{expected}\n")
  })
}

// A.1 B.2 and A.2 B.1 are both S M N M F.
test "courses are identical even if different forks supply their checkpoints" with scenarios {
  text = "teams 9\ncheckpoints S F M N\nfork A: M N | -\nfork B: N M | -\n"
    + "stage S A M B F\n".repeat(2)
  with_tool(() => {
    output = run_command("--rounds 0", input: text).stdout
    expect output.contains("stage 1 [A.1 B.2]: S M N M F")
    expect output.contains("stage 1 [A.2 B.1]: S M N M F")
    sizes = List.filled_by(9, team => printed_course(output, team + 1, 1).size)
    runners = [3, 5, 7].map(size => sizes.count(other => other == size))
    pairs = runners.sum(count => count * (count - 1) / 2)
    expect output.ends_with("by stage: {pairs} {pairs}\n")
  })
}

const far_forks_plan: [u8] = embed "../../examples/far-forks.txt"

test "with no rounds, it prints the deal and counts its identical courses" with scenarios {
  equal_branches = """
    teams 4
    checkpoints S F M 31 41 42
    fork A: 31 | 31
    fork B: 41 | 42
    stage S A M B F
    stage S A M B F
    stage S F
    """
  with_tool(() => {
    expect run_command("--length 5 --rounds 0", input: uneven_plan)
      == expected_output("deal-of-uneven-branches.txt")
    expect run_command("--rounds 0", input: equal_branches)
      == expected_output("deal-of-equal-branches.txt")
    expect run_command("--rounds 0", input: club_plan) == expected_output("deal-of-club.txt")
    expect run_command("--rounds 0", input: far_forks_plan)
      == expected_output("deal-of-far-forks.txt")
  })
}
