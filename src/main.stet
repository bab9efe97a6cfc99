import cli
import io
import random
import system
import ./draw { Draw }
import ./plan { PlanError }
import ./report { Report }

type Length = Size where it >= 2, "a sequence has at least 2 checkpoints"

// Assigns the forks of an orienteering relay, so that it's hard to follow a rival.
data Options {
  file: cli.FileOrDash?,  // the plan, or else standard input
  length: Length = 3,     // count sequences of N checkpoints
  seed: Int = 1,          // another seed gives another draw
}

Options is cli.Cli { file as "PLAN" }

fn report_error(exit_code: u8, message: Str) -> u8 {
  io.report(exit_code, "forks: {system.unquoted_line(message)}")
}

fn main() -> u8 {
  options = cli.read<Options>("forks") catch e { return cli.report(e) }
  input = io.reader_or_stdin(options.file?.path()).read_all() catch e {
    return report_error(2, "{e}")
  }

  text = input.utf8() else return report_error(1, "the plan isn't UTF-8 text")
  relay = plan.parse(text) catch PlanError { line, message } {
    return report_error(1, if line is some(number) { "line {number}: {message}" } else { message })
  }

  var rng = random.new(options.seed)
  dealt = Draw.deal(relay, edit rng)
  results = Report.new(relay, dealt, options.length)
  io.with_stdout(add => results.write(add)) catch e {
    return report_error(3, "the output is incomplete: {e}")
  }

  0
}
