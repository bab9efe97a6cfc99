import cli
import io
import system
import ./draw { runs_every_loop }
import ./earlier { WrongReport }
import ./keeping
import ./length { ShortStage }
import ./outcome { Outcome }
import ./plan { Plan, PlanError }
import ./printed { PrintedMaps }
import ./report { Report }
import ./search
import ./sequences { Packing, TooLong }
import ./start { Start }

// The upper limit depends on the plan.
type Length = Int where it >= 2

// Assigns the forks of an orienteering relay, so that it's hard to follow a rival.
data Options {
  file: cli.FileOrDash?,  // the plan, or else standard input
  length: Length = 3,     // count sequences of N checkpoints
  rounds: Size = 200,     // try N swaps for each fork on each runner's course
  seed: Int = 1,          // another seed gives another draw
  keep: cli.File?,        // keep the courses in an earlier report, and place only the new teams
}

Options is cli.Cli { file as "PLAN", keep as "--keep FILE" }

// A course with no sequence would be free to share, so the search would crowd rivals onto it.
claim before Report.new(relay, draw, packing) { draw.forked_courses_reach(relay, packing.length) }

// Only maps that are already printed may give a runner one loop of a butterfly in place of another.
claim before Report.new(relay, draw, _) {
  (every team in 0..relay.teams() { runs_every_loop(relay, draw.picks_of(team)) })
    or any earlier.parse(_, _) returned rows { keeping.new_teams_run_every_loop(draw, relay, rows) }
}

fn report_error(exit_code: u8, message: Str) -> u8 {
  io.report(exit_code, "forks: {system.unquoted_line(message)}")
}

// The library takes the last of a repeated option, which would lose the first file's teams. A list
// of files would show them all, but then --help would say that the option can be repeated.
fn times_keep_is_given() -> Int {
  arguments = Env.args()
  end = arguments.find_where(argument => argument == "--") else arguments.size
  arguments[..end].count(argument => argument == "--keep" or argument.starts_with("--keep="))
}

fn main() -> u8 {
  options = cli.read<Options>("forks") catch e { return cli.report(e) }
  if times_keep_is_given() > 1 { return report_error(2, "--keep can only be given once") }
  input = io.reader_or_stdin(options.file?.path()).read_all() catch e {
    return report_error(2, "{e}")
  }

  text = input.utf8() else return report_error(1, "the plan isn't UTF-8 text")
  relay = plan.parse(text) catch PlanError { line, message } {
    return report_error(1, if line is some(number) { "line {number}: {message}" } else { message })
  }

  packing = length.packing_for(relay, options.length) catch e {
    (reason, longest) = match e {
      TooLong(limit) => ("with {relay.names.size} checkpoints,", limit.longest)
      ShortStage(short) => {
        ("stage {short.stage + 1} can be as short as {short.size} checkpoints, so", short.size)
      }
    }

    return report_error(2, "{reason} --length can be at most {longest}")
  }

  if options.keep is some(file) { return draw_around_kept_teams(relay, packing, options, file) }
  outcome = search.run(relay, packing, options.rounds, Start.deal(relay, options.seed))
  print_report(relay, packing, outcome, ending: "")
}

fn draw_around_kept_teams(relay: Plan, packing: Packing, options: Options, file: cli.File) -> u8 {
  proved require relay.is_fair() and relay.is_pooled() and can_report(relay, packing)

  input = io.reader(file.path()).read_all() catch e { return report_error(2, "{e}") }
  maps = PrintedMaps.new(relay, earlier.parse(relay, input)) catch WrongReport { message } {
    return report_error(1, "{file.text()}: {message}")
  }

  for warning in maps.warnings() { io.print_error("forks: {file.text()}: {warning}") }
  outcome = keeping.run(maps, packing, options.rounds, options.seed)
  print_report(relay, packing, outcome, ending: maps.summary())
}

spec fn can_report(relay: Plan, packing: Packing) -> Bool {
  relay.stays_below(packing.limit()) and length.allows(relay, packing.length)
}

fn print_report(relay: Plan, packing: Packing, outcome: Outcome, ending: Str) -> u8 {
  proved require relay.is_fair() and outcome.draw.is_fair(relay) and can_report(relay, packing)

  proof length.fair_draw_reaches(relay, outcome.draw, packing.length)
  results = Report.new(relay, outcome.draw, packing)
  if not outcome.agrees_with(results) { panic("the table disagrees with a fresh count") }
  io.with_stdout(add => {
    results.write(add)
    add(ending)
  }) catch e {
    return report_error(3, "the output is incomplete: {e}")
  }

  0
}
