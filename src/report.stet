// What the command prints. Teams go by their bibs, and stages and branches are numbered from 1.
import parallel
import ./audit { Leg, Sharing, identical_pairs }
import ./draw { Draw, passed_on }
import ./plan { Checkpoint, Plan }
import ./sequences { Packing }
import ./tally { CourseCount, LegCount, Tally, is_count_of }

// The work is shared among the cores in jobs of about this many checkpoints.
const job_size = 1 << 13

// This many jobs' text is made before any of it is written.
const jobs_per_write = 8

// Every sequence that's run on a stage, with the largest overlap first.
pub type Counted = List<(u64, Sharing)>

// The overlaps are counted from the very draw that's printed.
pub type Report {
  plan: read Plan,
  draw: read Draw,
  packing: Packing,
  pub readonly stages: List<Counted>,
  // For each stage, the pairs of rivals on identical courses.
  pub readonly identical: List<Int>,
}
  claim @draw.has_equal_legs(@plan)
  claim @stages.size == @plan.stages.size
  claim every stage, counted in @stages {
    is_count_of(counted, @draw.courses_on(@plan, stage), @packing) and is_in_order(counted)
  }
  claim @identical.size == @plan.stages.size
  claim every stage, pairs in @identical {
    pairs == identical_pairs(@draw.courses_on(@plan, stage))
  }

spec fn is_in_order(counted: [(u64, Sharing)]) -> Bool {
  every j in 0..counted.size {
    every i in 0..j { counted[i].1.overlap >= counted[j].1.overlap }
  }
}

pub fn Report.new(plan: Plan, draw: Draw, packing: Packing) -> Report {
  proved require plan.stays_below(packing.limit())

  if not teams_run_same_legs(plan, draw) { panic("the teams run different legs") }

  var stages = List.filled(plan.stages.size, Counted())
  stages_per_job = job_size.ceil_div(plan.teams() * plan.longest_course())
  stages.parallel_chunks(stages_per_job, (first, edit chunk) => {
    for n, edit counted in chunk { counted = count_stage(plan, draw, packing, first + n) }
  })

  var identical = List.filled(plan.stages.size, 0)
  identical.parallel_chunks(stages_per_job, (first, edit chunk) => {
    for n, edit pairs in chunk { pairs = count_identical(plan, draw, first + n) }
  })

  Report { plan, draw, packing, stages, identical }
}

fn teams_per_job(plan: Plan) -> Size { job_size.ceil_div(plan.stages.size * plan.longest_course()) }

fn teams_run_same_legs(plan: Plan, draw: Draw) -> Bool {
  claim result == draw.has_equal_legs(plan)

  size = teams_per_job(plan)
  verdicts = parallel.filled_by(plan.teams().ceil_div(size), job => {
    run_first_teams_legs(plan, draw, job * size, min(job * size + size, plan.teams()))
  })

  prove every team in 0..plan.teams() {
    if verdicts[team / size] {
      is_permutation(draw.legs_of(plan, team), draw.legs_of(plan, 0))
    }
  }

  not verdicts.has(false)
}

fn run_first_teams_legs(plan: Plan, draw: Draw, first: Size, end: Size) -> Bool {
  claim result == every team in first..end {
    is_permutation(draw.legs_of(plan, team), draw.legs_of(plan, 0))
  }

  var course = List<Checkpoint>(), legs = List<Leg>()
  draw.find_legs(plan, 0, edit course, edit legs)
  var wanted = LegCount.new(legs)
  for team in first..end {
    draw.find_legs(plan, team, edit course, edit legs)
    if not wanted.matches(legs) { return false }
  }

  true
}

fn count_stage(plan: Plan, draw: Draw, packing: Packing, stage: Int) -> Counted {
  proved require plan.stays_below(packing.limit())
  claim is_count_of(result, draw.courses_on(plan, stage), packing) and is_in_order(result)

  var counts = Tally.new(packing), course = List<Checkpoint>()
  for team in 0..plan.teams() {
    invariant counts.packing == packing and counts.courses == draw.courses_on(plan, stage)[..team]

    draw.find_course(plan, team, stage, edit course)
    counts.add(course)
  }

  largest_first(counts.sequences())
}

fn count_identical(plan: Plan, draw: Draw, stage: Int) -> Int {
  claim result == identical_pairs(draw.courses_on(plan, stage))

  var counts = CourseCount.new(), course = List<Checkpoint>()
  for team in 0..plan.teams() {
    invariant counts.courses == draw.courses_on(plan, stage)[..team]

    draw.find_course(plan, team, stage, edit course)
    counts.add(course)
  }

  counts.pairs
}

fn largest_first(take counted: Counted) -> Counted {
  proved require every entry in counted { entry.1.overlap >= 0 }
  claim is_permutation(result, old counted) and is_in_order(result)

  counted.sort_by_int(entry => -entry.1.overlap)
  counted
}

pub fn Report.overlap(self) -> Int {
  @stages.sum(counted => counted.sum(((_, sharing)) => sharing.overlap))
}

pub fn Report.write<E>(self, add: fn([u8]) fails E) {
  words = Words.new(@plan)
  add("Courses\n")
  write_jobs(@plan.teams(), teams_per_job(@plan), add, (team, edit text) => {
    for stage in 0..@plan.stages.size { @spell_course(words, team, stage, edit text) }
  })

  add("\nShared sequences of {@packing.length} checkpoints\n")
  for stage, counted in @stages {
    shared = overlapping(counted)
    write_jobs(shared.size, job_size / 8, add, (n, edit text) => {
      @spell_shared(words, stage, shared[n], edit text)
    })
  }

  add("\nTotal overlap: {@overlap()}\n")
  by_stage = @identical.map(pairs => "{pairs}").join(" ")
  add("Pairs on identical courses, by stage: {by_stage}\n")
}

fn overlapping(counted: [(u64, Sharing)]) -> [(u64, Sharing)] {
  proved require is_in_order(counted)
  claim result == counted.filter(entry => entry.1.overlap > 0)

  counted[..counted.find_where(entry => entry.1.overlap <= 0) else counted.size]
}

// Writes the text of each item in order.
fn write_jobs<E>(
  items: Size,
  per_job: Size,
  add: fn([u8]) fails E,
  spell: pure fn(Int, edit Text),
) {
  var texts = List<Text>.filled(jobs_per_write, "")
  for start in 0..items by per_job * jobs_per_write {
    jobs = min((items - start).ceil_div(per_job), jobs_per_write)
    texts[..jobs].parallel_each((job, edit text) => {
      text.clear()
      first = start + job * per_job
      for item in first..min(first + per_job, items) { spell(item, edit text) }
    })

    for text in texts[..jobs] { add(text) }
  }
}

// The pieces of the lines. Each checkpoint's name has a space before it.
type Words {
  checkpoints: List<Text>,
  // For each fork and branch, its checkpoints and its label, such as "A.2".
  branches: List<List<Text>>,
  labels: List<List<Text>>,
}

spec fn Words.spells(self, plan: Plan) -> Bool {
  @checkpoints.size == plan.names.size
    and (every checkpoint, word in @checkpoints { word.bytes == name_of(plan, checkpoint) })
    and every fork, words in @branches {
      every pick, word in words { word.bytes == names_of(plan, plan.branch_of(fork, pick)) }
    }
}

spec fn names_of(plan: Plan, checkpoints: [Checkpoint]) -> [u8] {
  checkpoints.flat_map(checkpoint => name_of(plan, checkpoint))
}

spec fn name_of(plan: Plan, checkpoint: Int) -> [u8] {
  if plan.names.get(checkpoint) is some(name) { [' '] + name.bytes } else { [] }
}

fn Words.new(plan: Plan) -> Words {
  claim result.spells(plan)

  checkpoints = plan.names.map(name => " {name}")
  branches = plan.forks.map(fork => fork.branches.map(branch => spell_branch(plan, branch)))
  labels = plan.forks.map(fork => List.filled_by(fork.branches.size, n => fork.label(n)))
  Words { checkpoints, branches, labels }
}

fn spell_branch(plan: Plan, branch: [Checkpoint]) -> Text {
  claim result.bytes == names_of(plan, branch)

  var text = ""
  for checkpoint in branch { text.add(" {plan.names[checkpoint]}") }
  text
}

fn Report.spell_course(self, words: Words, team: Int, stage: Int, edit text: Text) {
  proved require words.spells(@plan)

  (steps, row) = (@plan.stages[stage][..], @draw.row(team))
  text.add("team {@plan.bibs.at(team)} stage {stage + 1} [")
  start = text.size
  for step in steps {
    :visit(visit) = step else continue
    if text.size > start { text.push(' ') }
    text.add(words.labels[@plan.visits[visit].fork][row[visit]])
  }

  text.add("]:")
  @name_course(words, team, stage, edit text)
  text.push('\n')
}

inline fn Report.name_course(self, words: Words, team: Int, stage: Int, edit text: Text) {
  proved require words.spells(@plan)

  // This is the course that the report counts.
  claim text.bytes == old text.bytes + names_of(@plan, @draw.course_of(@plan, team, stage))

  (steps, row) = (@plan.stages[stage][..], @draw.row(team))
  for at, step in steps {
    invariant text.bytes == old text.bytes + names_of(@plan, passed_on(@plan, row, steps[..at]))

    match step {
      :checkpoint(checkpoint) => text.add(words.checkpoints[checkpoint])
      :visit(visit) => text.add(words.branches[@plan.visits[visit].fork][row[visit]])
    }
  }
}

fn Report.spell_shared(self, words: Words, stage: Int, entry: (u64, Sharing), edit text: Text) {
  proved require words.spells(@plan)

  (sequence, Sharing { passes, overlap }) = entry
  text.add("stage {stage + 1}:")
  @name_sequence(words, sequence, edit text)
  text.add(": run {passes} times, overlap {overlap}\n")
}

inline fn Report.name_sequence(self, words: Words, sequence: u64, edit text: Text) {
  proved require words.spells(@plan)
  claim text.bytes == old text.bytes + names_of(@plan, @packing.unpacked(sequence))

  for at in 0..@packing.length {
    invariant text.bytes == old text.bytes + names_of(@plan, @packing.unpacked(sequence)[..at])

    text.add(words.checkpoints[@packing.checkpoint(sequence, @packing.length - 1 - at)])
  }
}
