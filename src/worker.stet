// Takes the teams' turns at the forks of one part of a plan.
import ./balancer { Balancer, Scratch }
import ./draw { Draw }
import ./parts { Part }
import ./screen { Screen }
import ./sequences { Packing }
import ./turn { Cursor, Trial, Turn, Turns }
import ./variants { TooLarge }

pub type Worker { pub readonly balancer: Balancer, scratch: Scratch, screen: Screen?, turn: Turn }

// Each fork of the whole plan has its rolls at one of `roll_starts`.
pub fn Worker.new(
  part: Part,
  packing: Packing,
  take draw: Draw,
  roll_starts: [Size],
  screen_steps: Int,
) -> Worker {
  screen: Screen? = Screen.new(part.plan, packing, draw, screen_steps) catch TooLarge {} { none }
  turn = Turn.new(part.plan, screen, part.forks.map(fork => roll_starts[fork]))
  Worker {
    balancer: Balancer.new(part.plan, packing, draw, part.owns),
    scratch: Scratch.new(part.plan),
    screen,
    turn,
  }
}

pub fn Worker.take_turns(edit self, turns: Turns) {
  tested claim @balancer.overlap() <= (old self).balancer.overlap()

  if edit @screen is some(screen) {
    var start = Cursor { team: turns.first_team, trial: 0 }
    while @turn.scan(screen, turns, start) is some(Cursor { team, trial }) {
      Trial { fork, visit, .. } = @turn.trials[trial]
      other = @turn.partner(turns, team, trial)
      is_worth_trying = @turn.has_panel(trial) or screen.is_worth_trying(team, visit, other)
      if is_worth_trying and try_swap(edit @balancer, edit @scratch, team, fork, visit, other) {
        screen.swap(team, visit, other)
      }

      start = Cursor { team, trial: trial + 1 }
    }
  } else {
    for team in turns.first_team..turns.end_team {
      for n, trial in @turn.trials {
        _ = try_swap(
          edit @balancer,
          edit @scratch,
          team,
          trial.fork,
          trial.visit,
          @turn.partner(turns, team, n),
        )
      }
    }
  }
}

// Returns whether the draw changed.
pub inline fn try_swap(
  edit balancer: Balancer,
  edit scratch: Scratch,
  team: Int,
  fork: Int,
  first: Int,
  second: Int,
) -> Bool {
  row = balancer.draw.row(team)
  if row[first] == row[second] { return false }
  balancer.prepare(team, fork)
  balancer.try_swap(team, first, second, edit scratch)
}
