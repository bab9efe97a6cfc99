// The trials of a team's turn, and the scan for the next one that gets through the screen.
//
// In a turn, a team tries swapping each of its visits with another to the same fork. A die chooses
// the other.
import ./panel { Panel }
import ./plan { Plan }
import ./prices { Place }
import ./screen { Screen }

// A scan may read this far past the last turn's rolls.
pub const spare_rolls = panel.lanes

pub data Trial {
  fork: Size,
  number: Size,  // among the visits to its fork
  visit: Size,
  lot: Size,
}

// Neighboring trials that are screened together, or else one by one if they have no panel.
type Lot { first: Size, end: Size, panel: Panel? }

pub type Turn { pub readonly trials: List<Trial> = [], lots: List<Lot> = [] }

pub fn Turn.new(plan: Plan, screen: Screen?) -> Turn {
  var turn = Turn {}
  for index, fork in plan.forks {
    places = screen.map(found => fork.visits.map(visit => found.places[visit]))
    turn.add_to_lot(fork.visits.size, places)
    for number, visit in fork.visits {
      turn.trials.push(Trial { fork: index, number, visit, lot: turn.lots.size - 1 })
    }
  }

  turn
}

fn Turn.add_to_lot(edit self, trials: Size, places: List<Place>?) {
  (first, end) = (@trials.size, @trials.size + trials)
  if places is not some(fork) or not Panel.new().has_room_for(fork) {
    return @lots.push(Lot { first, end, panel: none })
  }

  if not (@lots.last()?.panel is some(last) and last.has_room_for(fork)) {
    @lots.push(Lot { first, end, panel: Panel.new() })
  }

  edit lot = @lots[@lots.size - 1]
  lot.end = end
  if edit lot.panel is some(panel) { panel.add(fork) }
}

pub inline fn Turn.has_panel(self, trial: Size) -> Bool {
  @lots[@trials[trial].lot].panel is not none
}

// Returns the other visit of a trial. A roll numbers the fork's visits apart from the trial's own.
pub inline fn Turn.partner(self, trial: Size, roll: Int) -> Size {
  number = @trials[trial].number
  @trials[trial - number + roll + Int(roll >= number)].visit
}

// The turns of some teams in a row, which have a roll for each trial.
pub data Turns { first_team: Size, end_team: Size, rolls: [u8] }

pub inline fn Turn.rolls_of(self, turns: Turns, team: Size) -> [u8] {
  turns.rolls[(team - turns.first_team) * @trials.size..]
}

pub data Cursor { team: Size, trial: Size }

// Returns the first trial, from `start` on, that its panel lets through or that has no panel.
pub simd fn Turn.scan(self, screen: Screen, turns: Turns, start: Cursor) -> Cursor? {
  (cells, lots, rolls, rolls_per_turn) = (screen.cells[..], @lots[..], turns.rolls, @trials.size)
  var team = start.team, lot = lots.size, pending = ~u32(0)
  if @trials.get(start.trial) is some(trial) {
    lot = trial.lot
    if lots[lot].panel is none { return start }
    pending = pending <<% (start.trial - lots[lot].first)
  }

  var turn_start = (team - turns.first_team) * rolls_per_turn
  for variants in screen.variants[team..turns.end_team] {
    while lot < lots.size {
      first = lots[lot].first
      panel = lots[lot].panel else return Cursor { team, trial: first }
      worth = panel.worth_trying(cells, variants, rolls, turn_start + first) & pending
      if worth != 0 {
        return Cursor { team, trial: first + worth.trailing_zeros() }
      }

      (lot, pending) = (lot + 1, ~u32(0))
    }

    (team, lot, turn_start) = (team + 1, 0, turn_start + rolls_per_turn)
  }

  none
}
