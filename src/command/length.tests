// Which values of --length a plan allows.
import server/scenarios { CommandResult, run_command }
import ../main { with_tool }
import ../samples
import ./helpers { club_plan, too_short, uneven_plan }

// A word has room for 21 of a sample's checkpoints.
const too_long = CommandResult {
  exit_code: 2,
  stderr: "forks: with 7 checkpoints, --length can be at most 21\n",
}

test "a length above the shortest forked course is refused" with scenarios {
  direct = "teams 4\ncheckpoints S F 31\nfork X: 31 | -\nstage S X F\nstage S X F"
  butterflies = """
    teams 3
    checkpoints S F 31 32 33 34 35 36 37 38 40
    fork L: 31 | 32 33 34
    stage S F
    stage S 35 36 40 L 40 L 40 F
    stage S 40 L 40 L 40 F
    stage S 40 L 40 L 40 F
    """
  with_tool(() => {
    expect run_command("--length 7", input: uneven_plan) == too_short(1, 5)
    expect run_command("--rounds 0", input: direct) == too_short(1, 2)
    expect run_command("--length 8", input: butterflies) == too_short(3, 7)
    expect run_command("--length {each(40, 65)}", input: club_plan) == too_short(1, 5)
  })
}

test "the longest length that's accepted is the lower of the two limits" (seed: u32)
    with scenarios {
  sample = samples.sample(seed)
  longest = sample.allowed(21)
  refusal = if sample.shortest.find(longest) is some(stage) {
    too_short(stage + 1, longest)
  } else {
    too_long
  }

  with_tool(() => {
    expect run_command("--rounds 0 --length {longest}", input: sample.text).exit_code == 0
    expect run_command("--length {each(longest + 1, 1000)}", input: sample.text) == refusal
  })
}

test "the word's limit is named only if it's below the course's" with scenarios {
  heading = "teams 2\ncheckpoints S F G M N a b\nfork X: a | b\n"
  route = "stage S X " + "M N ".repeat(9)
  with_tool(() => {
    option = "--length {each(22, 23, 99)}"
    expect run_command(option, input: heading + "{route} F\n".repeat(2)) == too_short(1, 21)
    expect run_command(option, input: heading + "{route} G F\n".repeat(2)) == too_long
  })
}

test "a plan with no fork has only the word's limit, however high the length" with scenarios {
  text = "teams 2\ncheckpoints S F G M N a b\nstage S F"
  with_tool(() => {
    expect run_command("--length 21", input: text).exit_code == 0
    expect run_command("--length {each(22, Int.max_value())}", input: text) == too_long
    expect run_command("--help").stdout.contains("N checkpoints (at least 2) (3 by default)")
  })
}

test "the word's limit names the plan's number of checkpoints" with scenarios {
  text = "teams 2\ncheckpoints S F 31 32 33\nstage S 31 32 33 F\n"
  with_tool(() => {
    expect run_command("--length 22", input: text) == CommandResult {
      exit_code: 2,
      stderr: "forks: with 5 checkpoints, --length can be at most 21\n",
    }
  })
}
