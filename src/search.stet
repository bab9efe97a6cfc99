// Searches for the draw with the lowest overlap, and then parts the rivals on identical courses.
//
// The search runs in rounds, in which every team that may move has a turn. The dice are rolled a
// batch ahead, while each part of the plan works through the last batch. All of those run side by
// side, and the result is that of trying each swap in order.
import random { Rng }
import ./balancer { Balancer, Scratch }
import ./counts { Counts, Key }
import ./crowds { Crowds }
import ./dice { Dice, Sides }
import ./draw {
  Draw, fair_draw_has_equal_legs, fair_pools_are_fair, pools_keep_loops, pools_share_evenly,
  put_back_rearranges, runs_every_loop,
}
import ./parting
import ./parts { Part }
import ./plan { Plan }
import ./report { Report }
import ./sequences { Packing }
import ./shaking
import ./turn { Turns, spare_rolls }
import ./worker { Worker }

// These change how long a search takes, and never what it finds.
pub data Tuning {
  rolls_per_batch: Size where it > 0 = 1 << 17,
  max_parts: Size where it > 0 = 8,
  // A search with fewer trials isn't worth any preparation.
  min_trials: Size = 1 << 12,
  // A step of making a screen takes much less time than a trial in the table, so a screen is given
  // four for each trial, within these limits. The upper one is some tens of megabytes.
  min_screen_steps: Size = 0,
  max_screen_steps: Size = 1 << 20,
  // The table checks this share of a screen's trials. It's a prime, so that each of a turn's trials
  // comes up.
  trials_per_check: Size where it > 0 = 8191,
}

// The first `movers` teams of the draw may move. The others are only counted.
pub data Start { draw: Draw, movers: Size, seed: Int, rng: Rng }

// Deals a draw in which every team may move.
pub fn Start.deal(plan: Plan, seed: Int) -> Start {
  proved require plan.is_fair() and plan.is_pooled()
  claim result.draw.is_fair(plan)
  claim every team in 0..plan.teams() { runs_every_loop(plan, result.draw.picks_of(team)) }

  var rng = random.new(seed)
  proof pools_share_evenly(plan)
  draw = Draw.deal(plan, edit rng)
  proof fair_pools_are_fair(plan, draw)
  Start { draw, movers: plan.teams(), seed, rng }
}

pub data Outcome {
  draw: Draw,
  // There's one for the whole plan, or one for each part of it.
  tables: List<Counts>,
  // The tables' running total, before the first swap and after the last.
  dealt_overlap: Int,
  overlap: Int,
}

// The balancer has to be for the whole plan.
pub fn Outcome.from_balancer(take balancer: Balancer, dealt_overlap: Int) -> Outcome {
  claim result.draw == (old balancer).draw and result.overlap == (old balancer).total()
  claim result.dealt_overlap == dealt_overlap

  (draw, overlap) = (balancer.draw, balancer.overlap())
  Outcome { draw, tables: [balancer.into_table()], dealt_overlap, overlap }
}

// Whether the tables have the fresh count's total, each of its counts, and no other count.
pub fn Outcome.agrees_with(self, fresh: Report) -> Bool {
  for stage, counted in fresh.stages {
    for (sequence, sharing) in counted {
      key = Key { group: u32(stage), sequence }
      if @tables.sum(table => table.count_of(key)) != sharing.passes { return false }
    }
  }

  @tables.sum(table => table.size) == fresh.stages.sum(counted => counted.size)
    and @overlap == fresh.overlap()
}

pub fn run(plan: Plan, packing: Packing, rounds: Size, take start: Start) -> Outcome {
  proved require plan.is_fair() and plan.is_pooled() and start.draw.is_fair(plan)
  claim result.overlap <= result.dealt_overlap
  claim result.draw.is_fair(plan)
  claim result.draw.has_equal_legs(plan) by { fair_draw_has_equal_legs(plan, result.draw) }
  claim every team in 0..plan.teams() {
    if runs_every_loop(plan, (old start).draw.picks_of(team)) {
      runs_every_loop(plan, result.draw.picks_of(team))
    }
  }

  (movers, seed) = (start.movers, start.seed)
  var outcome = if shaking.suits(plan, movers) {
    shaking.improve(plan, packing, run_rounds(plan, packing, rounds, start), rounds, start)
  } else {
    run_rounds(plan, packing, rounds, start)
  }

  if rounds > 0 { outcome.part_rivals(plan, packing, movers, rounds, seed) }
  proof pools_keep_loops(plan, (old start).draw, outcome.draw)
  outcome
}

fn Outcome.part_rivals(
  edit self,
  plan: Plan,
  packing: Packing,
  movers: Size,
  rounds: Size,
  seed: Int,
) {
  claim @draw.rearranges(old @draw, plan)
  claim @overlap <= old @overlap and @dealt_overlap == old @dealt_overlap

  var crowds = Crowds.new(plan, @draw)
  if crowds.pairs() == 0 { return }

  // A course runs through all of the parts, so one table takes over from theirs.
  var balancer = Balancer.new(plan, packing, @draw)
  if balancer.overlap() != @overlap or not balancer.has_counts_of(@tables) {
    panic("the search's tables disagree with a recount")
  }

  var rng = random.stream(seed, 1)
  parting.run(edit balancer, edit crowds, movers, rounds, edit rng)
  self = Outcome.from_balancer(balancer, @dealt_overlap)
}

fn run_rounds(
  plan: Plan,
  packing: Packing,
  rounds: Size,
  take start: Start,
  tuning: Tuning = Tuning {},
) -> Outcome {
  proved require plan.lists_pools()
  claim result.overlap <= result.dealt_overlap and result.draw.rearranges((old start).draw, plan)

  var rng = copy start.rng
  (movers, dealt) = (start.movers, take start.draw)
  trials = rounds.saturating_mul(movers * plan.visits.size)
  if trials <= tuning.min_trials or plan.pools.any(pool => pool.visits.size - 1 > dice.max_sides) {
    return run_one_by_one(plan, packing, dealt, movers, rounds, edit rng)
  }

  var sides = List<Sides>(), roll_starts = List<Size>()
  for pool in plan.pools {
    roll_starts.push(sides.size)
    sides.grow_by(pool.visits.size, Sides(pool.visits.size - 1))
  }

  pieces = parts.split(plan, packing.length, tuning.max_parts)

  // The prover can't yet follow `parallel.map` for a type that holds a Balancer.
  var jobs = pieces.map(_ => Job.unassigned)
  jobs.parallel_each((n, edit job) => {
    invariant jobs.size == pieces.size and every k in 0..n { jobs[k].is_for(pieces, k, dealt) }

    own_trials = min(trials / sides.size * pieces[n].visits.size, tuning.max_screen_steps)
    steps = min(max(4 * own_trials, tuning.min_screen_steps), tuning.max_screen_steps)
    job = :work(Worker.new(pieces[n], packing, dealt, roll_starts, steps, tuning.trials_per_check))
  })

  dealt_overlap = jobs.sum(job => job.overlap())
  roller = Dice.new(rng, sides, min(trials, tuning.rolls_per_batch))
  run_batches(edit jobs, roller, plan, movers, rounds)

  var outcome = Outcome { draw: dealt, tables: [], dealt_overlap, overlap: 0 }
  outcome.add_parts(plan, pieces, jobs)
  outcome
}

fn Outcome.add_parts(edit self, plan: Plan, pieces: [Part], take jobs: List<Job>) {
  proved require every part in pieces { part.is_part_of(plan) }
  proved require every n, job in jobs { job.is_for(pieces, n, @draw) }
  claim @draw.rearranges(old @draw, plan)
  claim @overlap == old @overlap + total_of(old jobs) and @dealt_overlap == old @dealt_overlap

  for n, job in take jobs {
    :work(worker) = take job else continue
    spec before = @draw
    @draw.set_only(plan.teams(), pieces[n].visits, worker.balancer.draw)
    proof put_back_rearranges(
      plan,
      pieces[n],
      old @draw,
      worker.balancer.dealt,
      worker.balancer.draw,
      before,
      @draw,
    )
    @overlap += worker.balancer.overlap()
    @tables.push(worker.into_balancer().into_table())
  }
}

type Job = unassigned | work(Worker) | roll(Dice, List<u8>)

fn Job.overlap(self) -> Int {
  if self is :work(worker) { worker.balancer.overlap() } else { 0 }
}

// A worker is in the same position among the jobs as its part is among the pieces.
spec fn Job.is_for(self, pieces: [Part], n: Int, dealt: Draw) -> Bool {
  if self is :work(worker) {
    pieces.get(n) is some(part) and worker.works_on(part, dealt)
  } else {
    true
  }
}

// Every worker is still in its place, with the same task, and their total hasn't risen.
spec fn carry_on(jobs: [Job], earlier: [Job]) -> Bool {
  total_of(jobs) <= total_of(earlier) and every n, job in jobs {
    if job is :work(worker) {
      earlier.get(n) is some(:work(was))
        and worker.balancer.plan == was.balancer.plan
        and worker.balancer.dealt == was.balancer.dealt
    }
  }
}

spec fn total_of(jobs: [Job]) -> Int {
  jobs.sum(job => if job is :work(worker) { worker.balancer.total() } else { 0 })
}

fn run_batches(edit jobs: List<Job>, take dice: Dice, plan: Plan, movers: Size, rounds: Size) {
  claim carry_on(jobs, old jobs)

  (batch_size, turns_per_batch) = (dice.batch_size, dice.sets_per_batch)
  var rolls = List.filled(batch_size + spare_rolls, u8(0)), round = 0, team = 0
  dice.roll(edit rolls[..batch_size])
  jobs.push(:roll(dice, rolls))
  loop {
    invariant carry_on(jobs, old jobs)

    // A batch may end in the middle of a round, or hold many rounds.
    var batch = List<Turns>(), done = 0
    while done < turns_per_batch and round < rounds {
      end_team = min(team + turns_per_batch - done, movers)
      rolls_per_turn = plan.visits.size
      batch.push(Turns {
        first_team: team,
        end_team,
        rolls: rolls[done * rolls_per_turn..],
        rolls_per_turn,
      })

      done += end_team - team
      (round, team) = if end_team == movers { (round + 1, 0) } else { (round, end_team) }
    }

    is_last = round == rounds
    jobs.parallel_each((_, edit job) => match edit job {
      :unassigned => panic("every part has a worker")
      :work(worker) => worker.take_turns(batch)
      :roll(roller, next) => if not is_last { roller.roll(edit next[..batch_size]) }
    })

    if batch.is_empty() { return }
    if edit jobs[jobs.size - 1] is :roll(_, next) { swap(edit rolls, edit next) }
  }
}

fn run_one_by_one(
  plan: Plan,
  packing: Packing,
  take dealt: Draw,
  movers: Size,
  rounds: Size,
  edit rng: Rng,
) -> Outcome {
  claim result.overlap <= result.dealt_overlap and result.draw.rearranges(old dealt, plan)

  var balancer = Balancer.new(plan, packing, dealt)
  var scratch = Scratch.new(plan)
  dealt_overlap = balancer.overlap()
  settle(edit balancer, movers, rounds, edit rng, edit scratch)
  Outcome.from_balancer(balancer, dealt_overlap)
}

// Runs some rounds in the table, with no screen.
pub fn settle(
  edit balancer: Balancer,
  movers: Size,
  rounds: Size,
  edit rng: Rng,
  edit scratch: Scratch,
) {
  claim balancer.total() <= (old balancer).total()
  claim balancer.plan == old balancer.plan and balancer.dealt == old balancer.dealt

  for _ in 0..rounds {
    for team in 0..movers {
      for pool in 0..balancer.plan.pools.size {
        for n in 0..balancer.plan.pools[pool].visits.size {
          visits = balancer.plan.pools[pool].visits[..]
          other = rng.below(visits.size - 1)
          (first, second) = (visits[n], visits[other + Int(other >= n)])
          _ = balancer.try_changing(team, first, second, edit scratch)
        }
      }
    }
  }
}
