// Prices several of a team's trials at once, with a lane of a vector for each stage.
import ./prices { Cell, Place, Slice, View, max_cell }

pub const lanes = 8

// A row of cells fills half of the widest vector, so a station can have this many states.
const max_states = 8

// A sum of this many cells, and the differences between such sums, fit in an i32.
const max_views = 8

// A station has at most 3 visits, so there are fewer trials than this.
const max_trials = 32

// A number for each stage, which is worked out from a team's variants ahead of time. A panel's
// first has the states. Each of the rest has the rows of one view, counted in pairs of cells. A
// stage with no such view has 0, where the cells begin with a row of zeros.
pub type Lookup = [u16; lanes]

// With this many cells, no lookup can point outside them.
pub const min_cells = 2 * (1 << 16) + max_states

type Row = [u32; lanes]
type State = u32 where it < max_states

// Where a pick is: its stage, plus 8 times its position in the station's state.
type Position = u32 where it < max_trials

// The visits of up to 8 trials.
type Block {
  position: [Position; lanes] = [0; lanes],
  mask: [State; lanes] = [0; lanes],
  number: [Position; lanes] = [0; lanes],      // among the visits in its pool
  pool_start: [Position; lanes] = [0; lanes],  // the first trial in its pool
}

type LookupCount = Int where 1 <= it <= 1 + max_views

// The trials in one pool, or in several that have no stage in common.
pub type Panel {
  // For each stage, how to work out its lane of each lookup.
  pub readonly recipes: List<List<View>> = List.filled(lanes, []),
  pub readonly lookup_count: LookupCount = 1,
  blocks: List<Block> = [],
  positions: [Position; max_trials] = [0; max_trials],
  size: Position = 0,
  all_trials: u32 = 0,  // a bit for each
  // There's one pool, and its nth visit is on the nth stage.
  is_simple: Bool = true,
}

pub fn Panel.new() -> Panel { Panel {} }

pub fn Panel.has_room_for(self, pool: [Place]) -> Bool {
  pool.all(place => {
    place.stage < lanes
      and @recipes[place.stage].is_empty()
      and 1 << place.station.width() <= max_states
      and place.views.size <= max_views
      and place.views.all(view => view.last_row() + max_states < min_cells)
  })
}

// Adds a pool that it has room for.
pub fn Panel.add(edit self, pool: [Place]) {
  pool_start = @size
  for number, place in pool {
    @recipes[place.stage] = recipes(place)
    @lookup_count = max(@lookup_count, 1 + place.views.size)
    position = Position(place.stage + lanes * (place.field.low - place.station.low))
    @blocks.grow_to(@size / lanes + 1, Block {})
    edit block = @blocks[@size / lanes]
    lane = @size % lanes
    block.position[lane] = position
    block.mask[lane] = State(place.field.mask() >> place.field.low)
    (block.number[lane], block.pool_start[lane]) = (Position(number), pool_start)
    @positions[@size] = position
    @is_simple = @is_simple and pool_start == 0 and position == @size
    @all_trials |= u32(1) << @size
    @size += 1
  }
}

fn recipes(place: Place) -> List<View> {
  state = Slice.of_span(place.station)
  var all = [View { first: 0, below: state, above: Slice { shift: 0, mask: 0 } }].list()
  for view in place.views {
    all.push(View { first: view.first / 2, below: halved(view.below), above: halved(view.above) })
  }

  all
}

fn halved(slice: Slice) -> Slice { Slice { shift: slice.shift + 1, mask: slice.mask / 2 } }

// Returns a bit for each trial that would change the draw without raising the overlap. The rolls
// are read in whole blocks, and what the spare lanes make of the extra ones is dropped.
pub inline fn Panel.worth_trying(
  self,
  cells: [Cell],
  lookups: [Lookup],
  rolls: [u8],
  start: u32,
) -> u32 {
  require cells.size >= min_cells, lookups.size == @lookup_count

  var states = [u32(0); lanes]
  for k in 0..lanes { states[k] = lookups[0][k] }

  prices = prices_of(cells, lookups[1..])
  var worth: u32 = 0
  if @is_simple {
    worth = judge(prices, simple_swaps(states, rolls[start..Int(start) + lanes]))
  } else {
    for n, block in @blocks {
      worth |= judge(prices, @swaps(block, states, rolls[Int(start) + n * lanes..][..lanes]))
        << (n * lanes)
    }
  }

  worth & @all_trials
}

type Price = i32 where -max_views * max_cell <= it <= max_views * max_cell
type Rise = i32 where -2 * max_views * max_cell <= it <= 2 * max_views * max_cell

// The prices of two stages.
type Pair = [Price; 2 * max_states]
type Prices = [Pair; lanes / 2]

inline fn prices_of(cells: [Cell], views: [Lookup]) -> Prices {
  require cells.size >= min_cells, views.size <= max_views

  var sums: Prices = [[0; 2 * max_states]; lanes / 2]
  for n in 0..views.size {
    invariant is_sum_of(sums[0], n) and is_sum_of(sums[1], n)
    invariant is_sum_of(sums[2], n) and is_sum_of(sums[3], n)

    sums = [
      plus_rows(sums[0], cells, views[n][0], views[n][1]),
      plus_rows(sums[1], cells, views[n][2], views[n][3]),
      plus_rows(sums[2], cells, views[n][4], views[n][5]),
      plus_rows(sums[3], cells, views[n][6], views[n][7]),
    ]
  }

  sums
}

spec fn is_sum_of(sums: [Price], cells: Int) -> Bool {
  every k in 0..sums.size { -cells * max_cell <= sums[k] <= cells * max_cell }
}

inline fn plus_rows(sums: Pair, cells: [Cell], even: u16, odd: u16) -> Pair {
  require cells.size >= min_cells
  proved require is_sum_of(sums, max_views - 1)
  claim every k in 0..2 * max_states { -max_cell <= Int(result[k]) - sums[k] <= max_cell }

  var both: [Cell; 2 * max_states] = [0; 2 * max_states], total: Pair = [0; 2 * max_states]
  for k in 0..max_states { both[k] = cells[2 * Int(even) + k] }
  for k in 0..max_states { both[max_states + k] = cells[2 * Int(odd) + k] }
  for k in 0..2 * max_states { total[k] = sums[k] + both[k] }
  total
}

// One side of each of 8 trials: a runner's stage, and their states before and after.
type Moves { stage: Row, from: Row, to: Row }

inline fn simple_swaps(states: Row, rolls: [u8]) -> (Moves, Moves) {
  require rolls.size == lanes

  var stage = [u32(0); lanes], other = [u32(0); lanes], others_state = [u32(0); lanes]
  for k in 0..lanes {
    stage[k] = u32(k)
    other[k] = u32(rolls[k]) + u32(u32(rolls[k]) >= u32(k))
  }

  for k in 0..lanes { others_state[k] = states[other[k] % lanes] }
  (
    Moves { stage, from: states, to: others_state },
    Moves { stage: other, from: others_state, to: states },
  )
}

// If a trial's visits are on the same stage, its first move makes both changes.
inline fn Panel.swaps(self, block: Block, states: Row, rolls: [u8]) -> (Moves, Moves) {
  require rolls.size == lanes

  positions = @positions
  var other = [u32(0); lanes]
  for k in 0..lanes {
    other[k] = block.pool_start[k] + u32(rolls[k]) + u32(u32(rolls[k]) >= block.number[k])
  }

  for k in 0..lanes { other[k] = positions[other[k] % max_trials] }

  var stage = [u32(0); lanes], from = [u32(0); lanes], to = [u32(0); lanes]
  var other_stage = [u32(0); lanes], other_from = [u32(0); lanes], other_to = [u32(0); lanes]
  for k in 0..lanes {
    (stage[k], other_stage[k]) = (block.position[k] % lanes, other[k] % lanes)
  }

  for k in 0..lanes { from[k] = states[block.position[k] % lanes] }
  for k in 0..lanes { other_from[k] = states[other[k] % lanes] }
  for k in 0..lanes {
    (shift, other_shift) = (block.position[k] / lanes, other[k] % max_trials / lanes)
    differences = ((from[k] >> shift) ^ (other_from[k] >> other_shift)) & block.mask[k]
    flips = differences << other_shift
    to[k] = from[k] ^ (differences << shift) ^ (if stage[k] == other_stage[k] { flips } else { 0 })
    other_to[k] = other_from[k] ^ (if stage[k] == other_stage[k] { 0 } else { flips })
  }

  (Moves { stage, from, to }, Moves { stage: other_stage, from: other_from, to: other_to })
}

inline fn judge(prices: Prices, swaps: (Moves, Moves)) -> u32 {
  claim result < 1 << lanes

  (one, other) = swaps
  stage = joined(one.stage, other.stage)
  before = prices_at(prices, stage, joined(one.from, other.from))
  after = prices_at(prices, stage, joined(one.to, other.to))
  var rises: [Rise; 2 * lanes] = [0; 2 * lanes]
  for k in 0..2 * lanes { rises[k] = after[k] - before[k] }

  var worth: u8 = 0
  for k in 0..lanes {
    is_worth = (rises[k] + rises[lanes + k] <= 0) & (one.from[k] != one.to[k])
    worth |= if is_worth { u8(1) << k } else { 0 }
  }

  worth
}

inline fn prices_at(
  prices: Prices,
  stage: [u32; 2 * lanes],
  state: [u32; 2 * lanes],
) -> [Price; 2 * lanes] {
  var found: [Price; 2 * lanes] = [0; 2 * lanes]
  for pair in 0..lanes / 2 {
    row = prices[pair]
    var in_row: [Price; 2 * lanes] = [0; 2 * lanes]
    for k in 0..2 * lanes {
      in_row[k] = row[((stage[k] <<% 3) | state[k]) % (2 * max_states)]
    }

    for k in 0..2 * lanes {
      found[k] = if pair == 0 or stage[k] >= u32(2 * pair) { in_row[k] } else { found[k] }
    }
  }

  found
}

inline fn joined(low: Row, high: Row) -> [u32; 2 * lanes] {
  var both = [u32(0); 2 * lanes]
  for k in 0..lanes { both[k] = low[k] }
  for k in 0..lanes { both[lanes + k] = high[k] }
  both
}
