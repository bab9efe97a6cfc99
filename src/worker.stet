// Takes the teams' turns at the forks of one part of a plan.
//
// The screen works a batch ahead of the table, so that they can use a core each. It lists the swaps
// that don't raise the overlap, and the table then makes those in the same order.
import parallel
import ./balancer { Balancer, Scratch }
import ./draw { Draw }
import ./parts { Part }
import ./screen { Screen }
import ./sequences { Packing }
import ./turn { Cursor, Turn, Turns }
import ./variants { TooLarge }

// A team's swap of its picks at two visits.
type Swap { team: u32, first: u32, second: u32 }

pub type Worker {
  pub readonly balancer: Balancer,
  scratch: Scratch,
  screen: Screen?,
  turn: Turn,
  // The swaps that the table has yet to make, and a list for the next ones.
  waiting: List<Swap> = [],
  spare: List<Swap> = [],
}

// Each fork of the whole plan has its rolls at one of `roll_starts`.
pub fn Worker.new(
  part: Part,
  packing: Packing,
  whole_draw: Draw,
  roll_starts: [Size],
  screen_steps: Int,
) -> Worker {
  claim result.works_on(part, whole_draw)

  (balancer, (screen, turn)) = parallel.both_complete(
    () => Balancer.new(part.plan, packing, part.draw(whole_draw), part.owns),
    () => {
      made = screen_for(part, packing, whole_draw, screen_steps)
      (made, Turn.new(part.plan, made, part.forks.map(fork => roll_starts[fork])))
    },
  )

  Worker { balancer, scratch: Scratch.new(part.plan), screen, turn }
}

pub spec fn Worker.works_on(self, part: Part, whole_draw: Draw) -> Bool {
  @balancer.plan == part.plan
    and @balancer.dealt.is_cut_from(whole_draw, part.plan.teams, part.visits)
}

pub fn Worker.into_balancer(take self) -> Balancer { take @balancer }

fn screen_for(part: Part, packing: Packing, whole_draw: Draw, steps: Int) -> Screen? {
  Screen.new(part.plan, packing, part.draw(whole_draw), steps) catch TooLarge {} { none }
}

// The table may not have made this batch's swaps until the next call, so end with an empty one.
pub fn Worker.take_turns(edit self, batch: [Turns]) {
  claim @balancer.total() <= (old self).balancer.total()
  claim @balancer.plan == old @balancer.plan and @balancer.dealt == old @balancer.dealt

  if edit @screen is some(screen) {
    _ = parallel.both_complete(
      () => list_swaps(edit screen, edit @turn, batch, edit @spare),
      () => make_listed(edit @balancer, edit @scratch, @waiting),
    )

    swap(edit @waiting, edit @spare)
  } else {
    for turns in batch { try_all(edit @balancer, edit @scratch, @turn, turns) }
  }
}

fn list_swaps(edit screen: Screen, edit turn: Turn, batch: [Turns], edit swaps: List<Swap>) {
  swaps.clear()
  for turns in batch {
    var start = Cursor { team: turns.first_team, trial: 0 }
    while turn.scan(screen, turns, start) is some(Cursor { team, trial }) {
      (first, second) = (turn.trials[trial].visit, turn.partner(turns, team, trial))
      if turn.has_panel(trial) or screen.is_worth_trying(team, first, second) {
        screen.swap(team, first, second)
        turn.follow(screen, team, first)
        turn.follow(screen, team, second)
        swaps.push(Swap { team: u32(team), first: u32(first), second: u32(second) })
      }

      start = Cursor { team, trial: trial + 1 }
    }
  }
}

fn make_listed(edit balancer: Balancer, edit scratch: Scratch, swaps: [Swap]) {
  for listed in swaps {
    balancer.make_swap(listed.team, listed.first, listed.second, edit scratch)
  }
}

fn try_all(edit balancer: Balancer, edit scratch: Scratch, turn: Turn, turns: Turns) {
  for team in turns.first_team..turns.end_team {
    for n, trial in turn.trials {
      _ = balancer.try_changing(team, trial.visit, turn.partner(turns, team, n), edit scratch)
    }
  }
}
