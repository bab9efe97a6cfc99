// Runs the rounds of a long search quickly, and gets the result of trying each swap in order.
//
// The dice are rolled a batch ahead, while each part of the plan works through the last batch. All
// of those run side by side.
import ./dice { Dice, Sides }
import ./draw { Draw, put_back_rearranges }
import ./outcome { Outcome }
import ./parts { Part }
import ./plan { Plan }
import ./sequences { Packing }
import ./start { Start }
import ./turn { Turns, spare_rolls }
import ./worker { Worker }

// These change how long a search takes, and never what it finds.
pub data Tuning {
  rolls_per_batch: Size where it > 0 = 1 << 17,
  max_parts: Size where it > 0 = 8,
  // A search with fewer trials isn't worth any preparation.
  min_trials: Size = 1 << 12,
  // A step of making a screen takes much less time than a trial in the table, so a screen is given
  // four for each trial, within these limits. The upper one is some tens of megabytes.
  min_screen_steps: Size = 0,
  max_screen_steps: Size = 1 << 20,
  // The table checks this share of a screen's trials. It's a prime, so that each of a turn's trials
  // comes up.
  trials_per_check: Size where it > 0 = 8191,
}

// Whether a search is long enough to be worth it, and a die can choose among each pool's visits.
pub fn suit(plan: Plan, movers: Size, rounds: Size, tuning: Tuning) -> Bool {
  trial_count(plan, movers, rounds) > tuning.min_trials
    and plan.pools.all(pool => pool.visits.size - 1 <= dice.max_sides)
}

fn trial_count(plan: Plan, movers: Size, rounds: Size) -> Int {
  rounds.saturating_mul(movers * plan.visits.size)
}

pub fn run(
  plan: Plan,
  packing: Packing,
  rounds: Size,
  take start: Start,
  tuning: Tuning,
) -> Outcome {
  proved require plan.lists_pools()
  claim result.overlap <= result.dealt_overlap and result.draw.rearranges((old start).draw, plan)

  (movers, dealt) = (start.movers, take start.draw)
  trials = trial_count(plan, movers, rounds)
  var sides = List<Sides>(), roll_starts = List<Size>()
  for pool in plan.pools {
    roll_starts.push(sides.size)
    sides.grow_by(pool.visits.size, Sides(pool.visits.size - 1))
  }

  pieces = parts.split(plan, packing.length, tuning.max_parts)

  // The prover can't yet follow `parallel.map` for a type that holds a Balancer.
  var jobs = pieces.map(_ => Job.unassigned)
  jobs.parallel_each((n, edit job) => {
    invariant jobs.size == pieces.size and every k in 0..n { jobs[k].is_for(pieces, k, dealt) }

    own_trials = min(trials / sides.size * pieces[n].visits.size, tuning.max_screen_steps)
    steps = min(max(4 * own_trials, tuning.min_screen_steps), tuning.max_screen_steps)
    job = :work(Worker.new(pieces[n], packing, dealt, roll_starts, steps, tuning.trials_per_check))
  })

  dealt_overlap = jobs.sum(job => job.overlap())
  roller = Dice.new(start.rng, sides, min(trials, tuning.rolls_per_batch))
  run_batches(edit jobs, roller, plan, movers, rounds)

  var outcome = Outcome { draw: dealt, tables: [], dealt_overlap, overlap: 0 }
  gather(edit outcome, plan, pieces, jobs)
  outcome
}

// Puts each part's draw back in the whole one, and adds its table and its overlap.
fn gather(edit outcome: Outcome, plan: Plan, pieces: [Part], take jobs: List<Job>) {
  proved require every part in pieces { part.is_part_of(plan) }
  proved require every n, job in jobs { job.is_for(pieces, n, outcome.draw) }
  claim outcome.draw.rearranges(old outcome.draw, plan)
  claim outcome.overlap == old outcome.overlap + total_of(old jobs)
    and outcome.dealt_overlap == old outcome.dealt_overlap

  for n, job in take jobs {
    :work(worker) = take job else continue
    spec before = outcome.draw
    outcome.draw.set_only(plan.teams(), pieces[n].visits, worker.balancer.draw)
    proof put_back_rearranges(
      plan,
      pieces[n],
      old outcome.draw,
      worker.balancer.dealt,
      worker.balancer.draw,
      before,
      outcome.draw,
    )
    outcome.overlap += worker.balancer.overlap()
    outcome.tables.push(worker.into_balancer().into_table())
  }
}

type Job = unassigned | work(Worker) | roll(Dice, List<u8>)

fn Job.overlap(self) -> Int {
  if self is :work(worker) { worker.balancer.overlap() } else { 0 }
}

// A worker is in the same position among the jobs as its part is among the pieces.
spec fn Job.is_for(self, pieces: [Part], n: Int, dealt: Draw) -> Bool {
  if self is :work(worker) {
    pieces.get(n) is some(part) and worker.works_on(part, dealt)
  } else {
    true
  }
}

// Every worker is still in its place, with the same task, and their total hasn't risen.
spec fn carry_on(jobs: [Job], earlier: [Job]) -> Bool {
  total_of(jobs) <= total_of(earlier) and every n, job in jobs {
    if job is :work(worker) {
      earlier.get(n) is some(:work(was))
        and worker.balancer.plan == was.balancer.plan
        and worker.balancer.dealt == was.balancer.dealt
    }
  }
}

spec fn total_of(jobs: [Job]) -> Int {
  jobs.sum(job => if job is :work(worker) { worker.balancer.total() } else { 0 })
}

fn run_batches(edit jobs: List<Job>, take dice: Dice, plan: Plan, movers: Size, rounds: Size) {
  claim carry_on(jobs, old jobs)

  (batch_size, turns_per_batch) = (dice.batch_size, dice.sets_per_batch)
  var rolls = List.filled(batch_size + spare_rolls, u8(0)), round = 0, team = 0
  dice.roll(edit rolls[..batch_size])
  jobs.push(:roll(dice, rolls))
  loop {
    invariant carry_on(jobs, old jobs)

    // A batch may end in the middle of a round, or hold many rounds.
    var batch = List<Turns>(), done = 0
    while done < turns_per_batch and round < rounds {
      end_team = min(team + turns_per_batch - done, movers)
      rolls_per_turn = plan.visits.size
      batch.push(Turns {
        first_team: team,
        end_team,
        rolls: rolls[done * rolls_per_turn..],
        rolls_per_turn,
      })

      done += end_team - team
      (round, team) = if end_team == movers { (round + 1, 0) } else { (round, end_team) }
    }

    is_last = round == rounds
    jobs.parallel_each((_, edit job) => match edit job {
      :unassigned => panic("every part has a worker")
      :work(worker) => worker.take_turns(batch)
      :roll(roller, next) => if not is_last { roller.roll(edit next[..batch_size]) }
    })

    if batch.is_empty() { return }
    if edit jobs[jobs.size - 1] is :roll(_, next) { swap(edit rolls, edit next) }
  }
}
