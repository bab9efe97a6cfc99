// The trials of a team's turn, and the scan for the next one that gets through the screen.
//
// In a turn, a team tries swapping each of its visits with another to the same fork. A die chooses
// the other.
import ./panel { Panel }
import ./plan { Plan }
import ./prices { Place }
import ./screen { Screen }

// A scan may read this far past the last turn's rolls.
pub const spare_rolls = panel.lanes

pub data Trial {
  number: Size,  // among the visits to its fork
  visit: Size,
  roll: Size,  // its position among a turn's rolls
  lot: Size,
}

// Neighboring trials that are screened together, or else one by one if they have no panel.
type Lot { first: Size, first_roll: Size, panel: Panel? }

pub type Turn { pub readonly trials: List<Trial> = [], lots: List<Lot> = [] }

// Each fork has its rolls at one of `roll_starts`. Other parts' rolls may be between them.
pub fn Turn.new(plan: Plan, screen: Screen?, roll_starts: [Size]) -> Turn {
  var turn = Turn {}
  for index, fork in plan.forks {
    places = screen.map(found => fork.visits.map(visit => found.places[visit]))
    turn.add_to_lot(places, roll_starts[index])
    for number, visit in fork.visits {
      roll = roll_starts[index] + number
      turn.trials.push(Trial { number, visit, roll, lot: turn.lots.size - 1 })
    }
  }

  turn
}

fn Turn.add_to_lot(edit self, places: List<Place>?, first_roll: Size) {
  first = @trials.size
  if places is not some(fork) or not Panel.new().has_room_for(fork) {
    return @lots.push(Lot { first, first_roll, panel: none })
  }

  joins_last = @trials.last()?.roll == first_roll - 1
    and @lots.last()?.panel is some(last)
    and last.has_room_for(fork)
  if not joins_last { @lots.push(Lot { first, first_roll, panel: Panel.new() }) }
  if edit @lots[@lots.size - 1].panel is some(panel) { panel.add(fork) }
}

pub inline fn Turn.has_panel(self, trial: Size) -> Bool {
  @lots[@trials[trial].lot].panel is not none
}

// The turns of some teams in a row.
pub data Turns { first_team: Size, end_team: Size, rolls: [u8], rolls_per_turn: Size }

inline fn Turns.start_of(self, team: Size) -> Int { (team - @first_team) * @rolls_per_turn }

// Returns the other visit of a trial. A roll numbers the fork's visits apart from the trial's own.
pub inline fn Turn.partner(self, turns: Turns, team: Size, trial: Size) -> Size {
  number = @trials[trial].number
  roll = Int(turns.rolls[turns.start_of(team) + @trials[trial].roll])
  @trials[trial - number + roll + Int(roll >= number)].visit
}

pub data Cursor { team: Size, trial: Size }

// Returns the first trial, from `start` on, that its panel lets through or that has no panel.
pub simd fn Turn.scan(self, screen: Screen, turns: Turns, start: Cursor) -> Cursor? {
  (cells, lots) = (screen.cells[..], @lots[..])
  var team = start.team, lot = lots.size, pending = ~u32(0)
  if @trials.get(start.trial) is some(trial) {
    lot = trial.lot
    if lots[lot].panel is none { return start }
    pending = pending <<% (start.trial - lots[lot].first)
  }

  var turn_start = turns.start_of(team)
  for variants in screen.variants[team..turns.end_team] {
    while lot < lots.size {
      first = lots[lot].first
      panel = lots[lot].panel else return Cursor { team, trial: first }
      worth = panel.worth_trying(cells, variants, turns.rolls, turn_start + lots[lot].first_roll)
        & pending
      if worth != 0 {
        return Cursor { team, trial: first + worth.trailing_zeros() }
      }

      (lot, pending) = (lot + 1, ~u32(0))
    }

    (team, lot, turn_start) = (team + 1, 0, turn_start + turns.rolls_per_turn)
  }

  none
}
