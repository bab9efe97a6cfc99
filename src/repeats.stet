// Works out where a runner might pass one sequence twice. A wrong "might" only costs time.
import ./plan { Checkpoint, Plan }
import ./sequences { Packing }

pub type Repeats {
  packing: Packing,
  // For each checkpoint, whether a runner might come to it twice.
  at_checkpoint: List<Bool>,
  owns: List<Bool>,
  // For each fork, whether a runner might repeat a sequence that goes through it.
  pub readonly at_fork: List<Bool>,
}

// It leaves out the sequences that end at a checkpoint that the caller doesn't own.
pub fn Repeats.new(plan: Plan, packing: Packing, owns: [Bool]) -> Repeats {
  var at_checkpoint = List.filled(plan.names.size, false)
  for steps in plan.stages {
    var seen = Set<Checkpoint>()
    for step in steps {
      choices: List<List<Checkpoint>> = match step {
        :checkpoint(checkpoint) => [[checkpoint]]
        :visit(visit) => plan.forks[plan.visits[visit].fork].branches
      }

      for choice in choices {
        var on_branch = Set<Checkpoint>()
        for checkpoint in choice {
          if seen.has(checkpoint) or on_branch.has(checkpoint) { at_checkpoint[checkpoint] = true }
          on_branch.add(checkpoint)
        }
      }

      seen.extend(choices.flatten())
    }
  }

  at_fork = plan.forks.map(fork => {
    (from, to) = plan.ends(fork.visits[0])
    fork.branches.any(branch => {
      if branch.is_empty() { return at_checkpoint[from] and at_checkpoint[to] }
      branch.any(checkpoint => at_checkpoint[checkpoint])
    })
  })

  Repeats { packing, at_checkpoint, owns, at_fork }
}

pub fn Repeats.are_possible(self) -> Bool { @at_checkpoint.has(true) }

// Replaces `found` with the sequences that might be repeated, out of some that follow each other
// along a course. A runner can only repeat one by coming to each of its checkpoints twice.
pub fn Repeats.find_among(self, sequences: [u64], edit found: List<u64>) {
  found.clear()
  first = sequences.first() else return
  var streak = 0
  for from_end in reverse 1..@packing.length {
    streak = if @at_checkpoint[@packing.checkpoint(first, from_end)] { streak + 1 } else { 0 }
  }

  for sequence in sequences {
    last = @packing.checkpoint(sequence, 0)
    streak = if @at_checkpoint[last] { streak + 1 } else { 0 }
    if streak >= @packing.length and @owns[last] { found.push(sequence) }
  }
}
