// A newly drawn runner runs each loop of a butterfly equally often.
import server/scenarios { run_command }
import ../main { with_tool }
import ../plan
import ../samples
import ./helpers { course_lines, earlier_report, expected_output, run_keeping, with_bibs }

const two_loops = "checkpoints S F 40 31 32 33 34\nfork L: 31 32 | 33 34\n"
const butterfly = "stage S 40 L 40 L 40 F\n"

fn printed_labels(line: Str) -> List<Text> {
  line.split_in(ascii_set("[]")).list()[1].words().map(label => "{label}")
}

// Expects each of a course line's forks to be run evenly, if its visits there allow that.
fn expect_even_loops(relay: plan.Plan, line: Str) {
  labels = printed_labels(line)
  for fork in relay.forks {
    runs = List.filled_by(fork.branches.size, n => {
      labels.count(label => label == "{fork.name}.{n + 1}")
    })

    if runs.sum() % runs.size == 0 { expect runs.min() == runs.max() }
  }
}

test "each runner runs each loop once, though three stages share the butterfly" with scenarios {
  text = "teams 20\ncheckpoints S F 40 31 32 33 34 35 36\nfork L: 31 32 | 33 34 | 35 36\n"
    + "stage S 40 L 40 L 40 L 40 F\n".repeat(3)
  with_tool(() => {
    lines = course_lines(run_command(each("", "--rounds 0"), input: text).stdout)
    expect lines.map(line => printed_labels(line).sorted().join(" "))
      == List<Text>.filled(60, "L.1 L.2 L.3")
  })
}

test "a newly drawn runner runs each branch equally often, on any stage that allows it" (seed: u32)
    with scenarios {
  sample = samples.sample(seed)
  (relay, options) = (plan.parse(sample.text), "--seed {seed} --rounds {each(0, 3)}")
  with_tool(() => {
    first = run_command(options, input: sample.text).stdout
    later = run_keeping(first, options, with_bibs(sample, [1, 11, 12])).stdout
    lines = course_lines(first) + course_lines(later)
    expect lines.size == (sample.teams + 3) * sample.stages
    for line in lines { expect_even_loops(relay, line) }
  })
}

test "a late entry runs both loops, in the order that overlaps least" with scenarios {
  with_tool(() => {
    text = "bibs 101-104\n{two_loops}{butterfly}{butterfly}"
    expect run_keeping(earlier_report("two-butterflies.txt"), "", text)
      == expected_output("late-entry-runs-both-loops.txt")
  })
}

test "a kept team or a takeover may repeat a loop, but a new team doesn't" with scenarios {
  with_tool(() => {
    text = "bibs 101-102 104 110\nreplace 103 with 110\n{two_loops}{butterfly}{butterfly}"
    expect run_keeping(
      earlier_report("two-butterflies-with-repeated-loops.txt"),
      "--length 4",
      text,
    ) == expected_output("repeated-loops-kept-and-taken-over.txt")
  })
}

test "stages that run one loop each still share them, beside a butterfly" with scenarios {
  with_tool(() => {
    text = "bibs 101-103\n{two_loops}stage S 40 L 40 F\n{butterfly}stage S 40 L 40 F\n"
    expect run_keeping(earlier_report("butterfly-between-single-loops.txt"), "", text)
      == expected_output("late-entry-shares-single-loops.txt")
  })
}
