// Prices several of a team's trials at once, with a lane of a vector for each stage.
import ./prices { Cell, Place, Slice, max_cell }
import ./variants { Bit, Variant }

pub const lanes = 8

// A row of cells fills half of the widest vector, so a station can have this many states.
const max_states = 8

// A sum of this many cells, and the differences between such sums, fit in an i32.
const max_views = 8

// The lanes work on this many bits of each variant.
const near_bits = 32

// A station has at most 3 visits, so there are fewer trials than this.
const max_trials = 32

type Row = [u32; lanes]
type Shift = u32 where it < near_bits
type Offset = u32 where it < 1 << 30
type State = u32 where it < max_states

// One view for each stage. A stage that has none reads the zeros at the start of the cells.
type Views {
  first: [Offset; lanes] = [0; lanes],
  below_shift: [Shift; lanes] = [0; lanes],
  below_mask: [Offset; lanes] = [0; lanes],
  above_shift: [Shift; lanes] = [0; lanes],
  above_mask: [Offset; lanes] = [0; lanes],
}

// Where a pick is: its stage, plus 8 times its position in the station's state.
type Position = u32 where it < max_trials

// The visits of up to 8 trials.
type Block {
  position: [Position; lanes] = [0; lanes],
  mask: [State; lanes] = [0; lanes],
  number: [Position; lanes] = [0; lanes],      // among the visits to its fork
  fork_start: [Position; lanes] = [0; lanes],  // the first trial at its fork
}

// The trials at one fork, or at several that have no stage in common.
pub type Panel {
  near_shift: [Bit; lanes] = [0; lanes],
  state_shift: [Shift; lanes] = [0; lanes],
  state_mask: [State; lanes] = [0; lanes],
  views: List<Views> where it.size <= max_views = [],
  blocks: List<Block> = [],
  positions: [Position; max_trials] = [0; max_trials],
  size: Position = 0,
  // There's one fork, and its nth visit is on the nth stage.
  is_simple: Bool = true,
}

pub fn Panel.new() -> Panel { Panel {} }

pub fn Panel.has_room_for(self, fork: [Place]) -> Bool {
  fork.all(place => {
    place.stage < lanes
      and @state_mask[place.stage] == 0
      and 1 << place.station.width() <= max_states
      and place.views.size <= max_views
      and place.bits_read().width() <= near_bits
  })
}

pub fn Panel.add(edit self, fork: [Place]) {
  require @has_room_for(fork)

  fork_start = @size
  for number, place in fork {
    @set_stage(place)
    position = Position(place.stage + lanes * (place.field.low - place.station.low))
    @blocks.grow_to(@size / lanes + 1, Block {})
    edit block = @blocks[@size / lanes]
    lane = @size % lanes
    block.position[lane] = position
    block.mask[lane] = State(place.field.mask() >> place.field.low)
    (block.number[lane], block.fork_start[lane]) = (Position(number), fork_start)
    @positions[@size] = position
    @is_simple = @is_simple and fork_start == 0 and position == @size
    @size += 1
  }
}

fn Panel.set_stage(edit self, place: Place) {
  (stage, near) = (place.stage, place.bits_read().low)
  @near_shift[stage] = near
  @state_shift[stage] = Shift(place.station.low - near)
  @state_mask[stage] = State(place.station.mask() >> place.station.low)
  @views.grow_to(place.views.size, Views {})
  for n, view in place.views {
    edit views = @views[n]
    views.first[stage] = Offset(view.first)
    (views.below_shift[stage], views.below_mask[stage]) = narrowed(view.below, near)
    (views.above_shift[stage], views.above_mask[stage]) = narrowed(view.above, near)
  }
}

fn narrowed(slice: Slice, near: Int) -> (Shift, Offset) {
  if slice.mask == 0 { (0, 0) } else { (Shift(slice.shift - near), Offset(slice.mask)) }
}

// Returns a bit for each trial that would change the draw without raising the overlap. The rolls
// are read in whole blocks, and what the spare lanes make of the extra ones is dropped.
pub inline fn Panel.worth_trying(
  self,
  cells: [Cell],
  variants: [Variant; lanes],
  rolls: [u8],
  start: Size,
) -> u32 {
  require cells.size >= max_states

  var near = [u32(0); lanes], states = [u32(0); lanes]
  for k in 0..lanes { near[k] = u32.wrap(variants[k] >> @near_shift[k]) }
  for k in 0..lanes { states[k] = (near[k] >> @state_shift[k]) & @state_mask[k] }

  prices = @prices(cells, near)
  var worth: u32 = 0
  if @is_simple {
    worth = judge(prices, simple_swaps(states, rolls[start..start + lanes]))
  } else {
    for n, block in @blocks {
      worth |= judge(prices, @swaps(block, states, rolls[start + n * lanes..][..lanes]))
        << (n * lanes)
    }
  }

  worth & ((u32(1) << @size) - 1)
}

type Price = i32 where -max_views * max_cell <= it <= max_views * max_cell
type Rise = i32 where -2 * max_views * max_cell <= it <= 2 * max_views * max_cell

// The prices of two stages.
type Pair = [Price; 2 * max_states]
type Prices = [Pair; lanes / 2]

inline fn Panel.prices(self, cells: [Cell], near: Row) -> Prices {
  require cells.size >= max_states

  var sums: Prices = [[0; 2 * max_states]; lanes / 2]
  for n, views in @views {
    invariant every pair in 0..lanes / 2 { is_sum_of(sums[pair], n) }

    var rows = [u32(0); lanes]
    for k in 0..lanes {
      below = (near[k] >> views.below_shift[k]) & views.below_mask[k]
      above = (near[k] >> views.above_shift[k]) & views.above_mask[k]
      rows[k] = views.first[k] + (below | above)
    }

    sums = [
      plus_rows(sums[0], cells, rows[0], rows[1]),
      plus_rows(sums[1], cells, rows[2], rows[3]),
      plus_rows(sums[2], cells, rows[4], rows[5]),
      plus_rows(sums[3], cells, rows[6], rows[7]),
    ]
  }

  sums
}

spec fn is_sum_of(sums: [Price], cells: Int) -> Bool {
  every k in 0..sums.size { -cells * max_cell <= sums[k] <= cells * max_cell }
}

inline fn plus_rows(sums: Pair, cells: [Cell], even: u32, odd: u32) -> Pair {
  require cells.size >= max_states
  proved require is_sum_of(sums, max_views - 1)
  claim every k in 0..2 * max_states { -max_cell <= Int(result[k]) - sums[k] <= max_cell }

  last_row = cells.size - max_states
  if even > last_row or odd > last_row { panic("a view's rows are among the cells") }
  var both: [Cell; 2 * max_states] = [0; 2 * max_states], total: Pair = [0; 2 * max_states]
  for k in 0..max_states { both[k] = cells[Int(even) + k] }
  for k in 0..max_states { both[max_states + k] = cells[Int(odd) + k] }
  for k in 0..2 * max_states { total[k] = sums[k] + both[k] }
  total
}

// One side of each of 8 trials: a runner's stage, and their states before and after.
type Moves { stage: Row, from: Row, to: Row }

inline fn simple_swaps(states: Row, rolls: [u8]) -> (Moves, Moves) {
  require rolls.size == lanes

  var stage = [u32(0); lanes], other = [u32(0); lanes], others_state = [u32(0); lanes]
  for k in 0..lanes {
    stage[k] = u32(k)
    other[k] = u32(rolls[k]) + u32(u32(rolls[k]) >= u32(k))
  }

  for k in 0..lanes { others_state[k] = states[other[k] % lanes] }
  (
    Moves { stage, from: states, to: others_state },
    Moves { stage: other, from: others_state, to: states },
  )
}

// If a trial's visits are on the same stage, its first move makes both changes.
inline fn Panel.swaps(self, block: Block, states: Row, rolls: [u8]) -> (Moves, Moves) {
  require rolls.size == lanes

  positions = @positions
  var other = [u32(0); lanes]
  for k in 0..lanes {
    other[k] = block.fork_start[k] + u32(rolls[k]) + u32(u32(rolls[k]) >= block.number[k])
  }

  for k in 0..lanes { other[k] = positions[other[k] % max_trials] }

  var stage = [u32(0); lanes], from = [u32(0); lanes], to = [u32(0); lanes]
  var other_stage = [u32(0); lanes], other_from = [u32(0); lanes], other_to = [u32(0); lanes]
  for k in 0..lanes {
    (stage[k], other_stage[k]) = (block.position[k] % lanes, other[k] % lanes)
  }

  for k in 0..lanes { from[k] = states[block.position[k] % lanes] }
  for k in 0..lanes { other_from[k] = states[other[k] % lanes] }
  for k in 0..lanes {
    (shift, other_shift) = (block.position[k] / lanes, other[k] % max_trials / lanes)
    differences = ((from[k] >> shift) ^ (other_from[k] >> other_shift)) & block.mask[k]
    flips = differences << other_shift
    to[k] = from[k] ^ (differences << shift) ^ (if stage[k] == other_stage[k] { flips } else { 0 })
    other_to[k] = other_from[k] ^ (if stage[k] == other_stage[k] { 0 } else { flips })
  }

  (Moves { stage, from, to }, Moves { stage: other_stage, from: other_from, to: other_to })
}

inline fn judge(prices: Prices, swaps: (Moves, Moves)) -> u32 {
  claim result < 1 << lanes

  (one, other) = swaps
  stage = joined(one.stage, other.stage)
  before = prices_at(prices, stage, joined(one.from, other.from))
  after = prices_at(prices, stage, joined(one.to, other.to))
  var rises: [Rise; 2 * lanes] = [0; 2 * lanes]
  for k in 0..2 * lanes { rises[k] = after[k] - before[k] }

  var worth: u8 = 0
  for k in 0..lanes {
    is_worth = (rises[k] + rises[lanes + k] <= 0) & (one.from[k] != one.to[k])
    worth |= if is_worth { u8(1) << k } else { 0 }
  }

  worth
}

inline fn prices_at(
  prices: Prices,
  stage: [u32; 2 * lanes],
  state: [u32; 2 * lanes],
) -> [Price; 2 * lanes] {
  var found: [Price; 2 * lanes] = [0; 2 * lanes]
  for pair in 0..lanes / 2 {
    row = prices[pair]
    var in_row: [Price; 2 * lanes] = [0; 2 * lanes]
    for k in 0..2 * lanes {
      in_row[k] = row[((stage[k] <<% 3) | state[k]) % (2 * max_states)]
    }

    for k in 0..2 * lanes {
      found[k] = if pair == 0 or stage[k] >= u32(2 * pair) { in_row[k] } else { found[k] }
    }
  }

  found
}

inline fn joined(low: Row, high: Row) -> [u32; 2 * lanes] {
  var both = [u32(0); 2 * lanes]
  for k in 0..lanes { both[k] = low[k] }
  for k in 0..lanes { both[lanes + k] = high[k] }
  both
}
