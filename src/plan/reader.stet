// Reads a plan's text, and refuses a plan that isn't fair.
part of plan

// The table's counts have 32 bits, so a relay can't have more passes of a checkpoint than this.
const max_passes = 0xffff_ffff

// It has no line number if something is missing from the plan as a whole.
pub data PlanError { line: Int?, message: Text }

type Meaning = checkpoint(Checkpoint) | fork(Int)

// What the teams or bibs lines have said so far.
type Entries =
  | unstated
  | counted(Size)
  | listed(SortedMap<Int, Range>)  // the words of the bibs lines, by their last bibs

fn Entries.count(self) -> Int {
  match self {
    :unstated => 0
    :counted(teams) => teams
    :listed(ranges) => ranges.values().sum(range => range.last - range.first + 1)
  }
}

// A count may be above the highest bib, so this has to wait until that's been checked.
fn Entries.bibs(self) -> Bibs {
  match self {
    :unstated => Bibs([])
    :counted(teams) => Bibs([Range { first: 1, last: teams }])
    :listed(ranges) => Bibs(ranges.values())
  }
}

type Reader {
  plan: Plan = Plan {},
  entries: Entries = :unstated,
  meanings: Map<Text, Meaning> = Map(),
  fork_line_numbers: List<Int> = [],
  // For each bib that a replace line names, that line's number.
  replace_line_numbers: Map<Int, Int> = Map(),
  line: Int = 0,
}

pub fn parse(text: Str) -> Plan {
  claim if succeeds { result.is_fair() and result.stays_below(result.names.size) }
  claim if succeeds {
    result.replaces_soundly() and result.knows_stages() and result.is_pooled()
  }

  var reader = Reader {}
  for line in text.trim_prefix("\u{feff}").lines() {
    reader.line += 1
    (content, _) = line.cut('#')
    reader.read_line(content)
  }

  if reader.entries is :unstated {
    fail PlanError { line: none, message: "the plan has no teams line" }
  }

  if reader.plan.stages.is_empty() {
    fail PlanError { line: none, message: "the plan has no stage" }
  }

  for index, fork in reader.plan.forks {
    if reader.plan.unfairness(fork) is some(message) {
      fail PlanError { line: reader.fork_line_numbers[index], message }
    }
  }

  proof becomes_fair(reader.plan)
  most_teams = max_passes / reader.plan.passes_per_team()
  if reader.entries.count() > most_teams {
    fail PlanError { line: none, message: "these stages allow at most {most_teams} teams" }
  }

  reader.plan.bibs = reader.entries.bibs()
  reader.check_replacements()
  reader.plan.find_pools()
  reader.plan
}

fn Reader.read_line(edit self, line: Str) {
  proved require @is_consistent() and @tracks_replacements()
  claim if succeeds { @is_consistent() and @tracks_replacements() }

  words = line.words().list()
  keyword = words.first() else return
  match keyword {
    "teams" => @read_teams(words[1..])
    "bibs" => @read_bibs(words[1..])
    "replace" => @read_replace(words[1..])
    "checkpoints" => @read_checkpoints(words[1..])
    "fork" => @read_fork(line.trim().trim_prefix("fork"))
    "stage" => @read_stage(words[1..])
    else =>
      fail @error("expected teams, bibs, replace, checkpoints, fork or stage, but found {keyword}")
  }
}

const teams_and_bibs = "a plan can't have both teams and bibs"

fn Reader.read_teams(edit self, words: [Str]) {
  match @entries {
    :unstated => @entries = :counted(@read_count(words))
    :counted(_) => fail @error("the number of teams is given twice")
    :listed(_) => fail @error(teams_and_bibs)
  }
}

fn Reader.read_count(self, words: [Str]) -> Size {
  if words is [word] and word.to_int() is some(number) and Size.of(number) is some(teams) {
    if teams > 0 { return teams }
  }

  fail @error("expected a number of teams, of 1 or more")
}

fn Reader.read_bibs(edit self, words: [Str]) {
  var ranges = match replace(edit @entries, :unstated) {
    :unstated => SortedMap<Int, Range>.new()
    :counted(_) => fail @error(teams_and_bibs)
    :listed(earlier) => earlier
  }

  if words.is_empty() { fail @error("expected bibs, such as 101-140 145") }
  for word in words {
    range = @read_range(word)
    if first_repeat(ranges, range) is some(bib) { fail @error("bib {bib} is given twice") }
    _ = ranges.put(range.last, range)
  }

  @entries = :listed(ranges)
}

fn Reader.read_range(self, word: Str) -> Range {
  (from, to) = word.cut('-')
  (some(first), some(last)) = (parse_bib(from), parse_bib(to else from))
    else fail @error("expected a bib from 1 to {max_bib}, or a range of them, but found {word}")
  if first > last { fail @error("the range {word} goes backward") }
  Range { first, last }
}

// Returns the lowest bib in a range that an earlier word gave too.
fn first_repeat(ranges: SortedMap<Int, Range>, range: Range) -> Bib? {
  var not_below = ranges.iter().at_least(range.first)
  nearest = (try not_below.next()).value
  if nearest.first <= range.last { max(nearest.first, range.first) } else { none }
}

fn Reader.read_replace(edit self, words: [Str]) {
  [first, "with", second] = words else fail @error("expected replace BIB with BIB")
  (withdrawn, late) = (@read_bib(first), @read_bib(second))
  for bib in [withdrawn, late] {
    if @replace_line_numbers.has(bib) { fail @error("bib {bib} is in two replace lines") }
  }

  @replace_line_numbers[withdrawn] = @line
  @replace_line_numbers[late] = @line
  @plan.replacements[late] = Replacement { withdrawn, late }
}

fn Reader.read_bib(self, word: Str) -> Bib {
  parse_bib(word) else fail @error("expected a bib from 1 to {max_bib}, but found {word}")
}

// This has to wait for the whole plan, since a replace line may come before the bibs.
fn Reader.check_replacements(self) {
  proved require @plan.replaces_once()
  claim if succeeds { @plan.replaces_soundly() }

  for _, replacement in @plan.replacements {
    Replacement { withdrawn, late } = replacement
    line = @replace_line_numbers[late]
    if @plan.bibs.has(withdrawn) {
      fail PlanError { line, message: "team {withdrawn} is still entered, so it can't be replaced" }
    }

    if not @plan.bibs.has(late) {
      fail PlanError { line, message: "team {late} isn't entered" }
    }
  }
}

fn Reader.read_checkpoints(edit self, names: [Str]) {
  proved require @is_consistent()
  claim if succeeds { @is_consistent() }

  for name in names {
    invariant @is_consistent()

    checkpoint = Checkpoint.of(@plan.names.size) else fail @error("there are too many checkpoints")
    @declare(name, :checkpoint(checkpoint))
    @plan.names.push(name)
  }
}

fn Reader.read_fork(edit self, text: Str) {
  proved require @is_consistent()
  claim if succeeds { @is_consistent() }

  (name, some(list)) = text.cut(':') else fail @error("expected fork NAME: BRANCH | BRANCH")
  @declare(name.trim(), :fork(@plan.forks.size))
  branches = list.split('|').map(branch => @read_branch(branch.words().list()))
  if branches.size < 2 { fail @error("a fork needs at least two branches") }
  @plan.forks.push(Fork { name: name.trim(), branches, visits: [] })
  @fork_line_numbers.push(@line)
}

fn Reader.read_branch(self, names: [Str]) -> List<Checkpoint> {
  proved require @is_consistent()
  claim if succeeds {
    every checkpoint in result { checkpoint < @plan.names.size }
  }

  if names.is_empty() { fail @error("a branch is empty: write - for a direct leg") }
  if names is ["-"] { return [] }
  names.map(name => match @meaning_of(name) {
    :checkpoint(checkpoint) => checkpoint
    :fork(_) => fail @error("a branch can't contain the fork {name}")
  })
}

fn Reader.read_stage(edit self, names: [Str]) {
  proved require @is_consistent()
  claim if succeeds { @is_consistent() }

  if names.size < 2 { fail @error("a stage needs at least a start and a finish") }
  var steps = List<Step>()
  for step, name in names {
    invariant steps.size == step and @is_reading(steps, names.size)

    match @meaning_of(name) {
      :checkpoint(checkpoint) => {
        if steps.last() == :checkpoint(checkpoint) {
          fail @error("a leg goes from {name} to itself")
        }

        steps.push(:checkpoint(checkpoint))
      }
      :fork(fork) => {
        if step == 0 or step == names.size - 1 or steps[step - 1] is :visit(_) {
          fail @error("fork {name} needs a checkpoint on each side")
        }

        steps.push(:visit(@plan.add_visit(Visit { fork, stage: @plan.stages.size, step })))
      }
    }
  }

  @plan.stages.push(steps)
}

fn Reader.declare(edit self, name: Str, meaning: Meaning) {
  if not is_name(name) { fail @error("\"{name}\" can't be a name") }
  if @meanings.has(name) { fail @error("{name} is declared twice") }
  @meanings[name] = meaning
}

fn Reader.meaning_of(self, name: Str) -> Meaning {
  @meanings.get(name) else fail @error("{name} isn't a checkpoint or fork from an earlier line")
}

fn Reader.error(self, message: Str) -> PlanError { PlanError { line: @line, message } }

fn is_name(word: Str) -> Bool {
  not word.is_empty()
    and word != "-"
    and word.char_list().all(c => not (c is '|' | ':' or c.is_space() or c.is_unsafe_to_print()))
}

// Says why the fork's branches can't be shared out among its visits, if they can't.
fn Plan.unfairness(self, fork: Fork) -> Text? {
  claim if result is none { @can_share(fork) }

  first = fork.visits.first() else return "no stage visits fork {fork.name}"
  if fork.visits.size % fork.branches.size != 0 {
    visits = fork.visits.size.with_noun("visit", "visits")
    return "the {fork.branches.size} branches of fork {fork.name} can't be run equally in {visits}"
  }

  for visit in fork.visits {
    if @ends(visit) != @ends(first) {
      return "fork {fork.name} goes {@describe_ends(first)}, but {@describe_ends(visit)}"
    }
  }

  (from, to) = @ends(first)
  for branch in fork.branches {
    path = [from] + branch + [to]
    for i in 1..path.size {
      if path[i - 1] == path[i] {
        return "a leg of fork {fork.name} goes from {@names[path[i]]} to itself"
      }
    }
  }

  none
}

fn Plan.describe_ends(self, visit: Int) -> Text {
  (from, to) = @ends(visit)
  "from {@names[from]} to {@names[to]} on stage {@visits[visit].stage + 1}"
}
