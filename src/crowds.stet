// Counts the runners on each whole course, so that rivals who share one can be found.
//
// A course is known by a 64-bit hash of its checkpoints. If two ever had the same one, the search
// would only try to separate rivals who are already apart. The report compares the courses
// themselves.
import ./counts { Counts, Key }
import ./draw { Draw, Pick }
import ./plan { Checkpoint, Plan }

pub data Runner { team: Int, stage: Int }

pub type Crowds {
  plan: read Plan,
  draw: Draw,
  // Each team has a row, with the hash of its course on each stage.
  hashes: List<u64> = [],
  runners: Counts,
  // Room for a course while it's hashed.
  course: List<Checkpoint> = [],
}

pub fn Crowds.new(plan: Plan, take draw: Draw) -> Crowds {
  var crowds = Crowds { plan, draw, runners: Counts.new(1) }
  for team in 0..plan.teams() {
    for stage in 0..plan.stages.size {
      hash = crowds.hash_course(team, stage)
      crowds.hashes.push(hash)
      crowds.runners.exchange_and_keep(u32(stage), [], [hash])
    }
  }

  crowds
}

// Returns the pairs of rivals on identical courses, over all stages.
pub fn Crowds.pairs(self) -> Int { @runners.pairs }

// Whether a rival has this runner's course.
pub fn Crowds.is_crowded(self, runner: Runner) -> Bool {
  hash = @hashes[runner.team * @plan.stages.size + runner.stage]
  @runners.count_of(Key { group: u32(runner.stage), sequence: hash }) > 1
}

// Exchanges a team's branches at two visits. Doing it again puts every count back.
pub fn Crowds.swap(edit self, team: Int, first: Int, second: Int) {
  @draw.swap(team, first, second)
  for visit in [first, second] { @recount(team, @plan.visits[visit].stage) }
}

pub fn Crowds.set_row(edit self, team: Int, row: [Pick]) {
  @draw.set_row(team, row)
  for stage in 0..@plan.stages.size { @recount(team, stage) }
}

inline fn Crowds.recount(edit self, team: Int, stage: Int) {
  hash = @hash_course(team, stage)
  previous = replace(edit @hashes[team * @plan.stages.size + stage], hash)
  @runners.exchange_and_keep(u32(stage), [previous], [hash])
}

fn Crowds.hash_course(edit self, team: Int, stage: Int) -> u64 {
  @draw.find_course(@plan, team, stage, edit @course)
  var hash: u64 = 0
  for checkpoint in @course {
    hash = (hash.rotate_left(29) +% u64(checkpoint) +% 1) *% 0x9e37_79b9_7f4a_7c15
  }

  hash
}
