// Takes the teams' turns at the pools of one part of a plan.
//
// The screen works a batch ahead of the table, so that they can use a core each. It lists the swaps
// that don't raise the overlap, and the table then makes those in the same order.
//
// The table would never see a good swap that the screen wrongly rejected. So it also prices a
// regular sample of all the trials, and has to agree with the screen about each.
import parallel
import ./balancer { Balancer, Scratch }
import ./draw { Draw }
import ./parts { Part }
import ./screen { Screen }
import ./sequences { Packing }
import ./turn { Cursor, Turn, Turns }
import ./variants { TooLarge }

// A team's swap of its picks at two visits.
type Swap { team: u32, first: u32, second: u32 }

// What the screen made of a trial, once it had listed some of its batch's swaps.
type SpotCheck { swap: Swap, swaps_before: Size, cost: Int, is_kept: Bool }

type Listing { swaps: List<Swap> = [], checks: List<SpotCheck> = [] }

// Chooses every nth trial. `next` counts from the start of the turns that are being screened.
type Sampler { interval: Size where it > 0, next: Size = 0 }

pub type Worker {
  pub readonly balancer: Balancer,
  scratch: Scratch,
  screen: Screen?,
  turn: Turn,
  sampler: Sampler,
  // What the table has yet to do, and room for the next batch's.
  waiting: Listing = Listing {},
  spare: Listing = Listing {},
}

// Each pool of the whole plan has its rolls at one of `roll_starts`.
pub fn Worker.new(
  part: Part,
  packing: Packing,
  whole_draw: Draw,
  roll_starts: [Size],
  screen_steps: Int,
  trials_per_check: Size,
) -> Worker {
  claim result.works_on(part, whole_draw)

  (balancer, (screen, turn)) = parallel.both_complete(
    () => Balancer.for_part(part, packing, whole_draw),
    () => {
      made = screen_for(part, packing, whole_draw, screen_steps)
      (made, Turn.new(part.plan, made, part.pools.map(pool => roll_starts[pool])))
    },
  )

  sampler = Sampler { interval: trials_per_check }
  Worker { balancer, scratch: Scratch.new(part.plan), screen, turn, sampler }
}

pub spec fn Worker.works_on(self, part: Part, whole_draw: Draw) -> Bool {
  @balancer.plan == part.plan
    and @balancer.dealt.is_cut_from(whole_draw, part.plan.teams(), part.visits)
}

pub fn Worker.into_balancer(take self) -> Balancer { take @balancer }

fn screen_for(part: Part, packing: Packing, whole_draw: Draw, steps: Int) -> Screen? {
  Screen.new(part.plan, packing, part.draw(whole_draw), steps) catch TooLarge {} { none }
}

// The table may not have made this batch's swaps until the next call, so end with an empty one.
pub fn Worker.take_turns(edit self, batch: [Turns]) {
  claim @balancer.total() <= (old self).balancer.total()
  claim @balancer.plan == old @balancer.plan and @balancer.dealt == old @balancer.dealt

  if edit @screen is some(screen) {
    _ = parallel.both_complete(
      () => list_swaps(edit screen, edit @turn, edit @sampler, batch, edit @spare),
      () => make_listed(edit @balancer, edit @scratch, @waiting),
    )

    swap(edit @waiting, edit @spare)
  } else {
    for turns in batch { try_all(edit @balancer, edit @scratch, @turn, turns) }
  }
}

fn list_swaps(
  edit screen: Screen,
  edit turn: Turn,
  edit sampler: Sampler,
  batch: [Turns],
  edit listing: Listing,
) {
  // Trials that are rejected leave no trace in the screen.
  claim if listing.swaps.is_empty() { identical((screen, turn), (old screen, old turn)) }

  listing.swaps.clear()
  listing.checks.clear()
  for turns in batch {
    var start = Cursor { team: turns.first_team, trial: 0 }
    while turn.scan(screen, turns, start) is some(Cursor { team, trial }) {
      (first, second) = (turn.trials[trial].visit, turn.partner(turns, team, trial))
      if turn.has_panel(trial) or screen.is_worth_trying(team, first, second) {
        kept = (team - turns.first_team) * turn.trials.size + trial
        while sampler.next <= kept {
          listing.add_check(screen, turn, turns, sampler.next, is_kept: sampler.next == kept)
          sampler.next += sampler.interval
        }

        screen.swap(team, first, second)
        turn.follow(screen, team, first)
        turn.follow(screen, team, second)
        listing.swaps.push(Swap { team: u32(team), first: u32(first), second: u32(second) })
      }

      start = Cursor { team, trial: trial + 1 }
    }

    end = (turns.end_team - turns.first_team) * turn.trials.size
    while sampler.next < end {
      listing.add_check(screen, turn, turns, sampler.next, is_kept: false)
      sampler.next += sampler.interval
    }

    sampler.next -= end
  }
}

// The screen mustn't have made any swap since that trial.
fn Listing.add_check(edit self, screen: Screen, turn: Turn, turns: Turns, at: Size, is_kept: Bool) {
  (team, trial) = (turns.first_team + at / turn.trials.size, at % turn.trials.size)
  (first, second) = (turn.trials[trial].visit, turn.partner(turns, team, trial))
  @checks.push(SpotCheck {
    swap: Swap { team: u32(team), first: u32(first), second: u32(second) },
    swaps_before: @swaps.size,
    cost: screen.cost(team, first, second),
    is_kept,
  })
}

fn make_listed(edit balancer: Balancer, edit scratch: Scratch, listing: Listing) {
  claim balancer.total() <= (old balancer).total()
  claim balancer.plan == old balancer.plan and balancer.dealt == old balancer.dealt

  var made: Size = 0
  for check in listing.checks {
    make_swaps(edit balancer, edit scratch, listing.swaps[made..check.swaps_before])
    made = check.swaps_before
    if not check.is_right(edit balancer, edit scratch) { panic("the screen misjudged a trial") }
  }

  make_swaps(edit balancer, edit scratch, listing.swaps[made..])
}

fn make_swaps(edit balancer: Balancer, edit scratch: Scratch, swaps: [Swap]) {
  for listed in swaps {
    balancer.make_swap(listed.team, listed.first, listed.second, edit scratch)
  }
}

fn SpotCheck.is_right(self, edit balancer: Balancer, edit scratch: Scratch) -> Bool {
  Swap { team, first, second } = @swap
  is_change = balancer.draw.row(team)[first] != balancer.draw.row(team)[second]
  cost = balancer.cost(team, first, second, edit scratch)
  @cost == cost and @is_kept == (is_change and cost <= 0)
}

fn try_all(edit balancer: Balancer, edit scratch: Scratch, turn: Turn, turns: Turns) {
  for team in turns.first_team..turns.end_team {
    for n, trial in turn.trials {
      _ = balancer.try_changing(team, trial.visit, turn.partner(turns, team, n), edit scratch)
    }
  }
}
