// The trials of a team's turn, and the scan for the next one that gets through the screen.
//
// In a turn, a team tries swapping each of its visits with another to the same fork. A die chooses
// the other.
import hint
import ./panel { Panel }
import ./plan { Plan }
import ./prices { Place }
import ./screen { Screen }

// A scan may read this far past the last turn's rolls.
pub const spare_rolls = panel.lanes

pub data Trial {
  fork: Size,
  number: Size,  // among the visits to its fork
  visit: Size,
  lot: Size,
}

// Neighboring trials that are screened together, or else one by one if they have no panel.
type Lot { first: Size, end: Size, panel: Panel? }

pub type Turn { pub readonly trials: List<Trial> = [], lots: List<Lot> = [] }

pub fn Turn.new(plan: Plan, screen: Screen?) -> Turn {
  var turn = Turn {}
  for index, fork in plan.forks {
    places = screen.map(found => fork.visits.map(visit => found.places[visit]))
    turn.add_to_lot(fork.visits.size, places)
    for number, visit in fork.visits {
      turn.trials.push(Trial { fork: index, number, visit, lot: turn.lots.size - 1 })
    }
  }

  turn
}

fn Turn.add_to_lot(edit self, trials: Size, places: List<Place>?) {
  (first, end) = (@trials.size, @trials.size + trials)
  if places is not some(fork) or not Panel.new().has_room_for(fork) {
    return @lots.push(Lot { first, end, panel: none })
  }

  if not (@lots.last()?.panel is some(last) and last.has_room_for(fork)) {
    @lots.push(Lot { first, end, panel: Panel.new() })
  }

  edit lot = @lots[@lots.size - 1]
  lot.end = end
  if edit lot.panel is some(panel) { panel.add(fork) }
}

// Returns the other visit of a trial. A roll numbers the fork's visits apart from the trial's own.
pub inline fn Turn.partner(self, trial: Size, roll: Int) -> Size {
  number = @trials[trial].number
  @trials[trial - number + roll + Int(roll >= number)].visit
}

// The turns of some teams in a row, which have a roll for each trial.
pub data Turns { first_team: Size, end_team: Size, rolls: [u8] }

pub inline fn Turn.rolls_of(self, turns: Turns, team: Size) -> [u8] {
  turns.rolls[(team - turns.first_team) * @trials.size..]
}

pub data Cursor { team: Size, trial: Size }

// Returns the first trial, from `start` on, that would change the draw without raising the overlap.
pub simd fn Turn.scan(self, screen: Screen, turns: Turns, start: Cursor) -> Cursor? {
  var first_lot = @trials.get(start.trial)?.lot else @lots.size
  var first_trial = start.trial
  for team in start.team..turns.end_team {
    (rolls, variants) = (@rolls_of(turns, team), screen.variants_of(team)[..panel.lanes])
    for lot in @lots[first_lot..] {
      if lot.panel is some(all) {
        worth = all.worth_trying(screen.cells, variants, rolls[lot.first..])
        if worth == 0 { continue }
        skipped = max(first_trial - lot.first, 0)
        if worth >> skipped == 0 { continue }
        return Cursor { team, trial: lot.first + skipped + (worth >> skipped).trailing_zeros() }
      } else if @scan_one_by_one(screen, team, rolls, max(first_trial, lot.first), lot.end)
          is some(trial) {
        return Cursor { team, trial }
      }
    }

    (first_lot, first_trial) = (0, 0)
  }

  none
}

fn Turn.scan_one_by_one(
  self,
  screen: Screen,
  team: Size,
  rolls: [u8],
  first: Size,
  end: Size,
) -> Size? {
  hint.no_inline()
  for trial in first..end {
    if screen.is_worth_trying(team, @trials[trial].visit, @partner(trial, rolls[trial])) {
      return trial
    }
  }

  none
}
