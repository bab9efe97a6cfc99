// The trials of a team's turn, and the scan for the next one that gets through the screen.
//
// In a turn, a team tries swapping each of its visits with another in the same pool. A die chooses
// the other.
import ./panel { Lookup, Panel }
import ./plan { Plan }
import ./prices { Place, View }
import ./screen { Screen }
import ./variants { Variant }

// A scan may read this far past the last turn's rolls.
pub const spare_rolls = panel.lanes

pub data Trial {
  number: Size,  // among the visits in its pool
  visit: Size,
  roll: Size,  // its position among a turn's rolls
  lot: Size,
}

// Neighboring trials that are screened together, or else one by one if they have no panel.
type Lot { first: Size, first_roll: u32, panel: Panel?, first_lookup: u32 = 0 }

// How to work out a stage's lane of one of a team's lookups.
type Recipe { lookup: Size, view: View }

pub type Turn {
  pub readonly trials: List<Trial> = [],
  lots: List<Lot> = [],
  // Each team has a row, with the lookups of all the panels.
  lookups: List<Lookup> = [],
  row_size: Size = 0,
  // For each visit, the recipes that read its pick.
  recipes: List<List<Recipe>> = [],
}

// Each pool has its rolls at one of `roll_starts`. Other parts' rolls may be between them.
pub fn Turn.new(plan: Plan, screen: Screen?, roll_starts: [Size]) -> Turn {
  var turn = Turn {}
  for index, pool in plan.pools {
    places = screen.map(found => pool.visits.map(visit => found.places[visit]))
    turn.add_to_lot(places, roll_starts[index])
    for number, visit in pool.visits {
      roll = roll_starts[index] + number
      turn.trials.push(Trial { number, visit, roll, lot: turn.lots.size - 1 })
    }
  }

  if screen is some(found) { turn.add_lookups(plan, found) }
  turn
}

fn Turn.add_lookups(edit self, plan: Plan, screen: Screen) {
  var by_stage = List.filled(max(plan.stages.size, panel.lanes), List<Recipe>())
  for edit lot in @lots {
    found = lot.panel else continue
    for stage, views in found.recipes {
      for n, view in views { by_stage[stage].push(Recipe { lookup: @row_size + n, view }) }
    }

    count = found.lookup_count
    lot.first_lookup = u32(@row_size)
    @row_size += count
  }

  @lookups = List.filled(plan.teams() * @row_size, [0; panel.lanes])
  for team in 0..plan.teams() {
    edit row = @lookups.chunk(team, @row_size)
    for stage in 0..plan.stages.size {
      follow(edit row, by_stage[stage], stage, screen.variant(team, stage))
    }
  }

  @recipes = screen.places.map(place => {
    by_stage[place.stage].filter(recipe => {
      (recipe.view.below.bits() | recipe.view.above.bits()) & place.field.mask() != 0
    })
  })
}

// Brings the lookups up to date, after the screen has changed a team's pick at a visit.
pub inline fn Turn.follow(edit self, screen: Screen, team: Size, visit: Size) {
  stage = screen.places[visit].stage
  follow(edit @lookups.chunk(team, @row_size), @recipes[visit], stage, screen.variant(team, stage))
}

inline fn follow(edit row: [Lookup], recipes: [Recipe], stage: Size, variant: Variant) {
  for recipe in recipes { row[recipe.lookup][stage] = u16(recipe.view.row(variant)) }
}

fn Turn.add_to_lot(edit self, places: List<Place>?, first_roll: Size) {
  first = @trials.size
  if places is not some(pool) or not Panel.new().has_room_for(pool) {
    return @lots.push(Lot { first, first_roll: u32(first_roll), panel: none })
  }

  joins_last = @trials.last()?.roll == first_roll - 1
    and @lots.last()?.panel is some(last)
    and last.has_room_for(pool)
  if not joins_last {
    @lots.push(Lot { first, first_roll: u32(first_roll), panel: Panel.new() })
  }

  if edit @lots[@lots.size - 1].panel is some(panel) { panel.add(pool) }
}

pub inline fn Turn.has_panel(self, trial: Size) -> Bool {
  @lots[@trials[trial].lot].panel is not none
}

// The turns of some teams in a row.
pub data Turns { first_team: Size, end_team: Size, rolls: [u8], rolls_per_turn: Size }

inline fn Turns.start_of(self, team: Size) -> Int { (team - @first_team) * @rolls_per_turn }

// Returns the other visit of a trial. A roll numbers the pool's visits apart from the trial's own.
pub inline fn Turn.partner(self, turns: Turns, team: Size, trial: Size) -> Size {
  number = @trials[trial].number
  roll = Int(turns.rolls[turns.start_of(team) + @trials[trial].roll])
  @trials[trial - number + roll + Int(roll >= number)].visit
}

pub data Cursor { team: Size, trial: Size }

// Returns the first trial, from `start` on, that its panel lets through or that has no panel.
pub simd fn Turn.scan(self, screen: Screen, turns: Turns, start: Cursor) -> Cursor? {
  (cells, lots) = (screen.cells[..panel.min_cells], @lots[..])
  var ahead = lots[lots.size..]
  if @trials.get(start.trial) is some(trial) {
    ahead = lots[trial.lot..]
    if ahead[0].panel is none { return start }
  }

  var rolls = turns.rolls[turns.start_of(start.team)..]
  var lookups = @lookups[start.team * @row_size..]
  for team in start.team..turns.end_team {
    for lot in ahead {
      found = lot.panel else return Cursor { team, trial: lot.first }
      own = lookups[lot.first_lookup..Int(lot.first_lookup) + found.lookup_count]
      var worth = found.worth_trying(cells, own, rolls, lot.first_roll)
      if worth == 0 { continue }

      if team == start.team { worth &= ~u32(0) <<% max(start.trial - lot.first, 0) }
      if worth != 0 {
        return Cursor { team, trial: lot.first + worth.trailing_zeros() }
      }
    }

    (ahead, rolls, lookups) = (lots, rolls[turns.rolls_per_turn..], lookups[@row_size..])
  }

  none
}
