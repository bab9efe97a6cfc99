// Teams go by their bibs.
import server/scenarios { CommandResult, run_command }
import ../main { with_tool }
import ../samples
import ./helpers { expected_output, two_forks }

test "teams are printed by rising bib, and a repeated bib is refused" with scenarios {
  text = "bibs 110 101-102\n{two_forks}bibs 99   # a late entry\n"
  with_tool(() => {
    expect run_command("--rounds 0", input: text) == expected_output("deal-by-rising-bib.txt")
    expect run_command("", input: "bibs 101-110\nbibs 95-100 107\n{two_forks}")
      == CommandResult { exit_code: 1, stderr: "forks: line 2: bib 107 is given twice\n" }
  })
}

test "bibs get the courses that the same number of teams would" (seed: u32) with scenarios {
  sample = samples.sample(seed)
  bibs = List.filled_by(sample.teams, n => "{100 * (sample.teams - n)}")
  text = sample.text.replace("teams {sample.teams}", "bibs {bibs.join(" ")}")
  with_tool(() => {
    options = "--seed {seed} --rounds 3"
    numbered = run_command(options, input: sample.text).stdout
    expect run_command(options, input: text).stdout == numbered.replace(" stage ", "00 stage ")
  })
}
