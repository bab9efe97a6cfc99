// What the tests in this folder share. They run the real main on a simulated machine, and judge it
// only by what it prints.
import server/scenarios { CommandResult, run_command }
import ../samples

pub const club_plan: [u8] = embed "../../examples/club.txt"

pub const uneven_plan = """
  teams 20
  checkpoints S F M 31 32 33 41 42 43
  fork A: 31 | 32 33
  fork B: 41 | 42 43
  stage S A M B F
  stage S A M B F
  """

pub const two_forks = """
  checkpoints S F M 31 32 33 41 42
  fork A: 31 | 32 33
  fork B: 41 | 42
  stage S A M B F
  stage S A M B F

  """

pub fn with_bibs(sample: samples.Sample, bibs: [Int]) -> Text {
  sample.text.replace("teams {sample.teams}", "bibs {bibs.map(bib => "{bib}").join(" ")}")
}

// Reports to give to --keep, and the whole output that a run should print.
const earlier_reports = embed "earlier/"
const expected_outputs = embed "expected/"

pub fn earlier_report(name: Str) -> Text { text_of(earlier_reports, name) }

pub fn expected_output(name: Str) -> CommandResult {
  CommandResult { stdout: text_of(expected_outputs, name) }
}

fn text_of(files: [(Str, [u8])], name: Str) -> Text {
  (_, bytes) = files.first_where(file => file.0 == name) else panic("there's no such file")
  bytes.utf8_lossy()
}

pub fn run_keeping(report: Str, arguments: Str, text: Str) -> CommandResult {
  scenarios.write_file("draw.txt", report)
  result = run_command("--keep draw.txt {arguments}", input: text)
  expect scenarios.read_file("draw.txt") == report
  result
}

pub fn course_lines(output: Str) -> List<Text> {
  output.lines().filter(line => line.starts_with("team ")).map(line => "{line}")
}

pub fn printed_course(output: Str, team: Int, stage: Int) -> List<Text> {
  lines = output.lines().filter(line => line.starts_with("team {team} stage {stage} ["))
  expect lines.size == 1
  (_, course) = lines[0].cut(':')
  (course else "").words().map(word => "{word}")
}

pub fn too_short(stage: Int, size: Int) -> CommandResult {
  reason = "stage {stage} can be as short as {size} checkpoints"
  CommandResult { exit_code: 2, stderr: "forks: {reason}, so --length can be at most {size}\n" }
}

pub fn wrong_report(message: Str) -> CommandResult {
  CommandResult { exit_code: 1, stderr: "forks: draw.txt: {message}\n" }
}

pub fn passed_over(late: Int, withdrawn: Int) -> Text {
  "forks: draw.txt: team {late} already has courses, "
    + "so it keeps them and takes nothing from {withdrawn} in this run\n"
}
