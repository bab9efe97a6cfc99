// The search finds a good draw.
import server/scenarios { CommandResult, run_command }
import ../main { with_tool }
import ../plain
import ../plan
import ../samples
import ./helpers { club_plan, expected_output }

test "with the default options, it balances the README's example" with scenarios {
  with_tool(() => {
    scenarios.write_file("club.txt", club_plan)
    expect run_command("club.txt") == expected_output("club-balanced.txt")
  })
}

test "the output is that of the plain version" (seed: u32) with scenarios {
  sample = samples.sample(seed)
  (text, relay) = (sample.text, plan.parse(sample.text))
  (length, rounds) = (sample.allowed(2 + Int(seed) % 5), Int(seed) % 4)
  expected =
    plain.report(relay, plain.best_draw(relay, plain.deal(relay, seed), length, rounds), length)
  with_tool(() => {
    result = run_command("--seed {seed} --length {length} --rounds {rounds}", input: text)
    expect result == CommandResult { stdout: expected }
  })
}

fn total_overlap(arguments: Str, input: Str) -> Int {
  output = run_command(arguments, input: input).stdout
  total = output.lines().last_items(2)[0].strip_prefix("Total overlap: ")
  total?.to_int() else panic("the total is on the last line but one")
}

test "more rounds never make the overlap worse" (seed: u32) with scenarios {
  text = samples.sample(seed).text
  with_tool(() => {
    totals = [0, 1, 2, 10].map(rounds => total_overlap("--seed {seed} --rounds {rounds}", text))
    expect totals.reversed().is_sorted()
  })
}

// At best, two teams take each branch on each stage, and share its one sequence: 3 * 3 pairs.
test "it spreads teams evenly over a fork" with scenarios {
  text = "teams 6\ncheckpoints S F a b c\nfork X: a | b | c\n" + "stage S X F\n".repeat(3)
  with_tool(() => { expect total_overlap("--seed {each(1..=5)}", text) == 9 })
}

test "it gives four teams the four ways through two forks" with scenarios {
  text = "teams 4\ncheckpoints S M F a b c d\nfork X: a | b\nfork Y: c | d\n"
    + "stage S X M Y F\n".repeat(2)
  with_tool(() => {
    expect total_overlap("--seed {each(1..=5)} --length 5", text) == 0
  })
}
