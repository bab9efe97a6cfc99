// A relay as its planner describes it, and the reader of that description.
//
// A fork's branches are shared out among the places where the stages visit it. The reader makes
// sure that every such share gives a team the same legs: each branch is run equally often, and
// always between the same two checkpoints.
part plan/pools, proofs/plan

import sorted { SortedMap }
import ./bibs { Bib, Bibs, Range, max_bib, parse_bib }

// The table's counts have 32 bits, so a relay can't have more passes of a checkpoint than this.
const max_passes = 0xffff_ffff

// A position in `Plan.names`.
pub type Checkpoint = u32

pub type Step =
  | checkpoint(Checkpoint)
  | visit(Int)  // a position in `Plan.visits`

// A place where a stage takes one branch of a fork.
pub data Visit { fork: Int, stage: Int, step: Int }

// Its visits are positions in `Plan.visits`. A branch with no checkpoints is a direct leg.
pub data Fork { name: Text, branches: List<List<Checkpoint>>, visits: List<Int> }

// Returns a branch's label, such as "A.2".
pub fn Fork.label(self, branch: Int) -> Text { "{@name}.{branch + 1}" }

// Returns the branch that has this label.
pub fn Fork.labeled(self, label: Str) -> Int? {
  (_, number) = label.cut_last('.')
  branch = (try number?.parse_digits(10)) - 1
  if 0 <= branch < @branches.size and @label(branch) == label { branch } else { none }
}

// Some of a fork's visits, which share out its branches among them.
pub data Pool { fork: Int, visits: List<Int> }

// A replace line: a late entry is to take over a withdrawn team's maps.
pub data Replacement { withdrawn: Int, late: Int }

// Each is under its late entry's bib.
pub type Replacements = Map<Int, Replacement>

pub type Plan {
  pub readonly teams: Size = 0,
  // A team is known by its position among these.
  pub readonly bibs: Bibs = Bibs([]),
  pub readonly replacements: Replacements = Map(),
  pub readonly names: List<Text> = [],
  pub readonly forks: List<Fork> = [],
  pub readonly stages: List<List<Step>> = [],
  // They're in running order, stage by stage.
  pub readonly visits: List<Visit> = [],
  // They're listed fork by fork.
  pub readonly pools: List<Pool> = [],
  // For each visit, its pool's position among those.
  pub readonly pool_numbers: List<Int> = [],
}

// Every checkpoint on a stage or a branch is below this number.
pub spec fn Plan.stays_below(self, limit: Int) -> Bool {
  (every steps in @stages { steps_stay_below(steps, limit) }) and every fork in @forks {
    every branch in fork.branches {
      every checkpoint in branch { checkpoint < limit }
    }
  }
}

spec fn steps_stay_below(steps: [Step], limit: Int) -> Bool {
  every step in steps {
    if step is :checkpoint(checkpoint) { checkpoint < limit }
  }
}

pub spec fn Plan.fork_of(self, visit: Int) -> Int { @visits.get(visit)?.fork else -1 }

pub spec fn Plan.stage_of(self, visit: Int) -> Int { @visits.get(visit)?.stage else -1 }

pub spec fn Plan.branch_count(self, fork: Int) -> Int { @forks.get(fork)?.branches.size else 0 }

pub spec fn Plan.branch_of(self, fork: Int, pick: Int) -> [Checkpoint] {
  if @forks.get(fork) is some(found) and found.branches.get(pick) is some(branch) {
    branch
  } else {
    []
  }
}

// Each fork's branches can be run equally often, and always between the same two checkpoints.
pub spec fn Plan.is_fair(self) -> Bool {
  @lists_visits()
    and @stages.flat_map(steps => visits_among(steps)) == range_list(0, @visits.size)
    and (every steps in @stages { @has_same_ends(steps) })
    and every fork in @forks { shares_evenly(fork) }
}

// A team that's replaced isn't entered, and has just one replacement.
pub spec fn Plan.replaces_soundly(self) -> Bool {
  @replaces_once() and every _, line in @replacements { not @bibs.includes(line.withdrawn) }
}

pub spec fn Plan.replaces_once(self) -> Bool {
  every late, line in @replacements {
    line.late == late
      and every bib, other in @replacements { bib == late or other.withdrawn != line.withdrawn }
  }
}

pub spec fn shares_evenly(fork: Fork) -> Bool {
  fork.branches.size > 0 and fork.visits.size > 0 and fork.visits.size % fork.branches.size == 0
}

// Each visit is listed by its own fork, and by no other.
pub spec fn Plan.lists_visits(self) -> Bool {
  (every visit in @visits { 0 <= visit.fork < @forks.size })
    and every index, fork in @forks { fork.visits == visits_to(@visits, index) }
}

pub spec fn visits_to(visits: [Visit], fork: Int) -> [Int] {
  range_list(0, visits.size).filter(visit => visits.get(visit)?.fork == fork)
}

// Each visit names the stage whose steps it's among.
pub spec fn Plan.knows_stages(self) -> Bool {
  every stage, steps in @stages {
    every step in steps {
      if step is :visit(visit) { @stage_of(visit) == stage }
    }
  }
}

// One stage's visits to one fork.
pub spec fn Plan.visits_on(self, stage: Int, fork: Int) -> [Int] {
  range_list(0, @visits.size).filter(visit => @stage_of(visit) == stage and @fork_of(visit) == fork)
}

pub spec fn visits_among(steps: [Step]) -> [Int] {
  steps.flat_map(step => if step is :visit(visit) { [visit] } else { [] })
}

pub spec fn Plan.has_same_ends(self, steps: [Step]) -> Bool {
  every at, step in steps {
    if step is :visit(visit) {
      (from, to) = @fork_ends(@fork_of(visit))
      0 < at < steps.size - 1
        and steps[at - 1] == :checkpoint(from)
        and steps[at + 1] == :checkpoint(to)
    }
  }
}

// The checkpoints around a fork's first visit.
pub spec fn Plan.fork_ends(self, fork: Int) -> (Checkpoint, Checkpoint) {
  @ends_of(@forks.get(fork)?.visits.first() else -1)
}

pub spec fn Plan.ends_of(self, visit: Int) -> (Checkpoint, Checkpoint) {
  place = @visits.get(visit) else return (0, 0)
  steps = @stages.get(place.stage) else return (0, 0)
  (checkpoint_at(steps, place.step - 1), checkpoint_at(steps, place.step + 1))
}

spec fn checkpoint_at(steps: [Step], at: Int) -> Checkpoint {
  if 0 <= at < steps.size and steps[at] is :checkpoint(checkpoint) { checkpoint } else { 0 }
}

// Returns the checkpoints on one branch of the fork that a visit is to.
pub inline fn Plan.branch(self, visit: Int, branch: Int) -> [Checkpoint] {
  @forks[@visits[visit].fork].branches[branch]
}

// Returns a plan with other stages, which have just these pools and visits. It numbers those and
// their forks afresh, in the same order.
pub fn Plan.with_stages(self, take stages: List<List<Step>>, pools: [Int], visits: [Int]) -> Plan {
  proved require every visit in visits { pools.has(@pool_number(visit)) }
  claim result.renumbers(self, pools, visits)

  forks = Set.of(pools.map(pool => @pools[pool].fork)).keys()
  (fork_numbers, visit_numbers) = (positions(forks, @forks.size), positions(visits, @visits.size))
  var plan = Plan { teams: @teams, bibs: @bibs, names: @names }
  plan.forks = forks.map(fork => Fork { ..@forks[fork], visits: [] })
  for visit in visits {
    _ = plan.add_visit(Visit { ..@visits[visit], fork: fork_numbers[@visits[visit].fork] })
  }

  pool_numbers = positions(pools, @pools.size)
  plan.pool_numbers = visits.map(visit => pool_numbers[@pool_numbers[visit]])
  plan.pools = list_pools(pools.map(pool => fork_numbers[@pools[pool].fork]), plan.pool_numbers)

  for edit steps in stages {
    for at, edit step in steps {
      :visit(visit) = step else continue
      step = :visit(visit_numbers[visit])
      plan.visits[visit_numbers[visit]].step = at
    }
  }

  plan.stages = stages
  plan
}

// Its pools and visits have these numbers in the whole plan, where each visit is in the same pool.
pub spec fn Plan.renumbers(self, whole: Plan, pools: [Int], visits: [Int]) -> Bool {
  @teams == whole.teams and @pool_numbers.size == visits.size and every n, visit in visits {
    0 <= @pool_number(n) < pools.size and pools[@pool_number(n)] == whole.pool_number(visit)
  }
}

// Returns where each number below `end` is among the chosen ones, or -1 if it isn't.
fn positions(chosen: [Int], end: Size) -> List<Int> {
  claim every number in chosen {
    0 <= number < result.size
      and 0 <= result[number] < chosen.size
      and chosen[result[number]] == number
  }

  var found = List.filled(end, -1)
  for n, number in chosen { found[number] = n }
  found
}

fn Plan.add_visit(edit self, visit: Visit) -> Int {
  claim result == old @visits.size and @visits == old @visits + [visit]
  claim @forks.size == old @forks.size
  claim every n, fork in @forks { fork.branches == (old @forks)[n].branches }
  claim if (old self).lists_visits() { @lists_visits() }

  prove every fork: Int {
    visits_to(@visits + [visit], fork)
      == visits_to(@visits, fork) + if visit.fork == fork { [@visits.size] } else { [] }
  } by {
    lists_one_more(@visits, visit, fork)
  }

  @forks[visit.fork].visits.push(@visits.size)
  @visits.push(visit)
  @visits.size - 1
}

pub fn Plan.longest_course(self) -> Int {
  longest_branches = @forks.map(fork => fork.branches.map(branch => branch.size).max() else 0)
  var longest = 0
  for steps in @stages {
    size = steps.sum(step => {
      if step is :visit(visit) { longest_branches[@visits[visit].fork] } else { 1 }
    })

    longest = max(longest, size)
  }

  longest
}

// It has no line number if something is missing from the plan as a whole.
pub data PlanError { line: Int?, message: Text }

type Meaning = checkpoint(Checkpoint) | fork(Int)

type Reader {
  plan: Plan = Plan {},
  meanings: Map<Text, Meaning> = Map(),
  fork_line_numbers: List<Int> = [],
  // The words of the bibs lines, by their last bibs.
  ranges: SortedMap<Int, Range> = SortedMap.new(),
  // For each bib that a replace line names, that line's number.
  replace_line_numbers: Map<Int, Int> = Map(),
  line: Int = 0,
}

pub fn parse(text: Str) -> Plan {
  claim if succeeds { result.is_fair() and result.stays_below(result.names.size) }
  claim if succeeds {
    result.replaces_soundly() and result.knows_stages() and result.is_pooled()
  }

  var reader = Reader {}
  for line in text.trim_prefix("\u{feff}").lines() {
    reader.line += 1
    (content, _) = line.cut('#')
    reader.read_line(content)
  }

  if reader.plan.teams == 0 {
    fail PlanError { line: none, message: "the plan has no teams line" }
  }

  if reader.plan.stages.is_empty() {
    fail PlanError { line: none, message: "the plan has no stage" }
  }

  for index, fork in reader.plan.forks {
    if reader.plan.unfairness(fork) is some(message) {
      fail PlanError { line: reader.fork_line_numbers[index], message }
    }
  }

  proof becomes_fair(reader.plan)
  most_teams = max_passes / reader.plan.passes_per_team()
  if reader.plan.teams > most_teams {
    fail PlanError { line: none, message: "these stages allow at most {most_teams} teams" }
  }

  everybody = Range { first: 1, last: reader.plan.teams }
  reader.plan.bibs = if reader.ranges.is_empty() {
    Bibs([everybody])
  } else {
    Bibs(reader.ranges.values())
  }

  reader.check_replacements()
  reader.plan.find_pools()
  reader.plan
}

// Returns how many times a team passes a checkpoint, over all of its stages.
pub fn Plan.passes_per_team(self) -> Int {
  on_branches = @forks.sum(fork => {
    fork.branches.sum(branch => branch.size) * (fork.visits.size / fork.branches.size)
  })

  @stages.sum(steps => steps.size) - @visits.size + on_branches
}

fn Reader.read_line(edit self, line: Str) {
  proved require @is_consistent() and @tracks_replacements()
  claim if succeeds { @is_consistent() and @tracks_replacements() }

  words = line.words().list()
  keyword = words.first() else return
  match keyword {
    "teams" => @read_teams(words[1..])
    "bibs" => @read_bibs(words[1..])
    "replace" => @read_replace(words[1..])
    "checkpoints" => @read_checkpoints(words[1..])
    "fork" => @read_fork(line.trim().trim_prefix("fork"))
    "stage" => @read_stage(words[1..])
    else =>
      fail @error("expected teams, bibs, replace, checkpoints, fork or stage, but found {keyword}")
  }
}

const teams_and_bibs = "a plan can't have both teams and bibs"

fn Reader.read_teams(edit self, words: [Str]) {
  if not @ranges.is_empty() { fail @error(teams_and_bibs) }
  if @plan.teams != 0 { fail @error("the number of teams is given twice") }
  if words is [word] and word.to_int() is some(number) and Size.of(number) is some(teams) {
    @plan.teams = teams
  }

  if @plan.teams == 0 { fail @error("expected a number of teams, of 1 or more") }
}

fn Reader.read_bibs(edit self, words: [Str]) {
  if @plan.teams != 0 and @ranges.is_empty() { fail @error(teams_and_bibs) }
  if words.is_empty() { fail @error("expected bibs, such as 101-140 145") }
  for word in words {
    range = @read_range(word)
    if @first_repeat(range) is some(bib) { fail @error("bib {bib} is given twice") }
    _ = @ranges.put(range.last, range)
    @plan.teams += range.last - range.first + 1
  }
}

fn Reader.read_range(self, word: Str) -> Range {
  (from, to) = word.cut('-')
  (some(first), some(last)) = (parse_bib(from), parse_bib(to else from))
    else fail @error("expected a bib from 1 to {max_bib}, or a range of them, but found {word}")
  if first > last { fail @error("the range {word} goes backward") }
  Range { first, last }
}

// Returns the lowest bib in a range that an earlier word gave too.
fn Reader.first_repeat(self, range: Range) -> Bib? {
  var not_below = @ranges.iter().at_least(range.first)
  nearest = (try not_below.next()).value
  if nearest.first <= range.last { max(nearest.first, range.first) } else { none }
}

fn Reader.read_replace(edit self, words: [Str]) {
  [first, "with", second] = words else fail @error("expected replace BIB with BIB")
  (withdrawn, late) = (@read_bib(first), @read_bib(second))
  for bib in [withdrawn, late] {
    if @replace_line_numbers.has(bib) { fail @error("bib {bib} is in two replace lines") }
  }

  @replace_line_numbers[withdrawn] = @line
  @replace_line_numbers[late] = @line
  @plan.replacements[late] = Replacement { withdrawn, late }
}

fn Reader.read_bib(self, word: Str) -> Bib {
  parse_bib(word) else fail @error("expected a bib from 1 to {max_bib}, but found {word}")
}

// This has to wait for the whole plan, since a replace line may come before the bibs.
fn Reader.check_replacements(self) {
  proved require @plan.replaces_once()
  claim if succeeds { @plan.replaces_soundly() }

  for _, replacement in @plan.replacements {
    Replacement { withdrawn, late } = replacement
    line = @replace_line_numbers[late]
    if @plan.bibs.has(withdrawn) {
      fail PlanError { line, message: "team {withdrawn} is still entered, so it can't be replaced" }
    }

    if not @plan.bibs.has(late) {
      fail PlanError { line, message: "team {late} isn't entered" }
    }
  }
}

fn Reader.read_checkpoints(edit self, names: [Str]) {
  proved require @is_consistent()
  claim if succeeds { @is_consistent() }

  for name in names {
    invariant @is_consistent()

    checkpoint = Checkpoint.of(@plan.names.size) else fail @error("there are too many checkpoints")
    @declare(name, :checkpoint(checkpoint))
    @plan.names.push(name)
  }
}

fn Reader.read_fork(edit self, text: Str) {
  proved require @is_consistent()
  claim if succeeds { @is_consistent() }

  (name, some(list)) = text.cut(':') else fail @error("expected fork NAME: BRANCH | BRANCH")
  @declare(name.trim(), :fork(@plan.forks.size))
  branches = list.split('|').map(branch => @read_branch(branch.words().list()))
  if branches.size < 2 { fail @error("a fork needs at least two branches") }
  @plan.forks.push(Fork { name: name.trim(), branches, visits: [] })
  @fork_line_numbers.push(@line)
}

fn Reader.read_branch(self, names: [Str]) -> List<Checkpoint> {
  proved require @is_consistent()
  claim if succeeds {
    every checkpoint in result { checkpoint < @plan.names.size }
  }

  if names.is_empty() { fail @error("a branch is empty: write - for a direct leg") }
  if names is ["-"] { return [] }
  names.map(name => match @meaning_of(name) {
    :checkpoint(checkpoint) => checkpoint
    :fork(_) => fail @error("a branch can't contain the fork {name}")
  })
}

fn Reader.read_stage(edit self, names: [Str]) {
  proved require @is_consistent()
  claim if succeeds { @is_consistent() }

  if names.size < 2 { fail @error("a stage needs at least a start and a finish") }
  var steps = List<Step>()
  for step, name in names {
    invariant steps.size == step and @is_reading(steps, names.size)

    match @meaning_of(name) {
      :checkpoint(checkpoint) => {
        if steps.last() == :checkpoint(checkpoint) {
          fail @error("a leg goes from {name} to itself")
        }

        steps.push(:checkpoint(checkpoint))
      }
      :fork(fork) => {
        if step == 0 or step == names.size - 1 or steps[step - 1] is :visit(_) {
          fail @error("fork {name} needs a checkpoint on each side")
        }

        steps.push(:visit(@plan.add_visit(Visit { fork, stage: @plan.stages.size, step })))
      }
    }
  }

  @plan.stages.push(steps)
}

fn Reader.declare(edit self, name: Str, meaning: Meaning) {
  if not is_name(name) { fail @error("\"{name}\" can't be a name") }
  if @meanings.has(name) { fail @error("{name} is declared twice") }
  @meanings[name] = meaning
}

fn Reader.meaning_of(self, name: Str) -> Meaning {
  @meanings.get(name) else fail @error("{name} isn't a checkpoint or fork from an earlier line")
}

fn Reader.error(self, message: Str) -> PlanError { PlanError { line: @line, message } }

fn is_name(word: Str) -> Bool {
  not word.is_empty()
    and word != "-"
    and word.char_list().all(c => not (c is '|' | ':' or c.is_space() or c.is_unsafe_to_print()))
}

// Says why the fork's branches can't be shared out among its visits, if they can't.
fn Plan.unfairness(self, fork: Fork) -> Text? {
  claim if result is none { @can_share(fork) }

  first = fork.visits.first() else return "no stage visits fork {fork.name}"
  if fork.visits.size % fork.branches.size != 0 {
    visits = fork.visits.size.with_noun("visit", "visits")
    return "the {fork.branches.size} branches of fork {fork.name} can't be run equally in {visits}"
  }

  for visit in fork.visits {
    if @ends(visit) != @ends(first) {
      return "fork {fork.name} goes {@describe_ends(first)}, but {@describe_ends(visit)}"
    }
  }

  (from, to) = @ends(first)
  for branch in fork.branches {
    path = [from] + branch + [to]
    for i in 1..path.size {
      if path[i - 1] == path[i] {
        return "a leg of fork {fork.name} goes from {@names[path[i]]} to itself"
      }
    }
  }

  none
}

// Returns the checkpoints just before and just after a visit.
pub fn Plan.ends(self, visit: Int) -> (Checkpoint, Checkpoint) {
  claim result == @ends_of(visit)

  place = @visits[visit]
  steps = @stages[place.stage]
  (:checkpoint(from), :checkpoint(to)) = (steps[place.step - 1], steps[place.step + 1])
    else panic("a visit has a checkpoint on each side")
  (from, to)
}

fn Plan.describe_ends(self, visit: Int) -> Text {
  (from, to) = @ends(visit)
  "from {@names[from]} to {@names[to]} on stage {@visits[visit].stage + 1}"
}
