// Packs all of one runner's picks into a word, and lists the sequences that a stage can have.
import ./draw { Pick }
import ./plan { Checkpoint, Plan }
import ./sequences { Packing }

// A runner's picks, with a field of bits for each visit on the stage.
pub type Variant = u64

// The top bit is left free, for `is_valid` to carry into.
const variant_bits = 63

// The fields start this far up, so that a right shift can turn any of them into a row's number.
pub const spare_bits = 8

pub type Bit = Int where 0 <= it <= variant_bits

// Some neighboring bits of a variant, from `low` up to but not including `high`.
pub data Span { low: Bit, high: Bit } where low <= high

pub inline fn Span.width(self) -> Bit { @high - @low }
pub inline fn Span.mask(self) -> u64 { (u64(1) << @high) - (u64(1) << @low) }
pub inline fn Span.get(self, variant: Variant) -> Int { Int((variant & @mask()) >> @low) }
pub fn Span.covers(self, other: Span) -> Bool { @low <= other.low and other.high <= @high }

pub inline fn Span.set(self, variant: Variant, value: Int) -> Variant {
  (variant & ~@mask()) | (u64(value) << @low)
}

// The work would take more time or memory than it could save.
pub data TooLarge {}

// How much more work may be done, in steps of roughly one small item stored.
pub data Budget { left: Int }

const cells_per_step = 4

pub inline fn Budget.spend(edit self, steps: Int) {
  if steps > @left { fail TooLarge {} }
  @left -= steps
}

pub fn Budget.spend_on_cells(edit self, cells: Int) { @spend(cells / cells_per_step) }

// Pays for a table with this many bits in its index, and returns its size.
pub fn Budget.spend_on_table(edit self, bits: Int) -> Int {
  if bits > 32 { fail TooLarge {} }
  @spend_on_cells(1 << bits)
  1 << bits
}

// All of a stage's visits to one fork, whose fields are side by side. Their value is its state.
pub data Station { fork: Int, span: Span }

pub type Layout {
  // They're in the order that the stage first comes to them, from the lowest bits up.
  pub readonly stations: List<Station>,
  // There's one for each step, and a checkpoint's is empty.
  pub readonly fields: List<Span>,
  // What each field's last branch is short of a full field, and the bits just above the fields.
  headroom: u64,
  carries: u64,
}

pub fn Layout.new(plan: Plan, stage: Int) -> Layout {
  var steps_at = Map<Int, List<Int>>()
  for at, step in plan.stages[stage] {
    if step is :visit(visit) { steps_at.get_or_insert(plan.visits[visit].fork, []).push(at) }
  }

  fields = List.filled(plan.stages[stage].size, Span { low: 0, high: 0 })
  var layout = Layout { stations: [], fields, headroom: 0, carries: 0 }, high = spare_bits
  for fork, steps in steps_at {
    branches = plan.forks[fork].branches.size
    width = u64(branches - 1).bit_width()
    low = high
    if width * steps.size > min(spare_bits, variant_bits - low) { fail TooLarge {} }
    for at in steps {
      layout.fields[at] = Span { low: high, high: high + width }
      layout.headroom |= u64((1 << width) - branches) << high
      high += width
      layout.carries |= u64(1) << high
    }

    layout.stations.push(Station { fork, span: Span { low, high } })
  }

  layout
}

// Packs the picks that a team's row has for this layout's stage.
pub fn Layout.variant(self, plan: Plan, stage: Int, row: [Pick]) -> Variant {
  var variant: Variant = 0
  for at, step in plan.stages[stage] {
    if step is :visit(visit) { variant |= u64(row[visit]) << @fields[at].low }
  }

  variant
}

// Whether every field names a branch. One that doesn't overflows when its headroom is added.
inline fn Layout.is_valid(self, variant: Variant) -> Bool {
  ((variant + @headroom) ^ variant ^ @headroom) & @carries == 0
}

// Returns the shortest run of whole stations that has all of these bits.
pub fn Layout.span_of(self, bits: u64) -> Span {
  first = @stations.first_where(station => station.span.mask() & bits != 0)
  last = @stations.last_where(station => station.span.mask() & bits != 0)
  Span { low: first?.span.low else 0, high: last?.span.high else 0 }
}

// The variants whose bits under `mask` are `value`.
pub data Condition { mask: u64 = 0, value: u64 = 0 }

pub inline fn Condition.holds(self, variant: Variant) -> Bool { variant & @mask == @value }

// Finds each valid variant that meets the condition, and has no other bits outside `bits`.
pub inline fn Layout.each_variant<E>(
  self,
  bits: u64,
  given: Condition,
  found: fn(Variant) fails E,
) {
  free = bits & ~given.mask
  var subset: u64 = 0
  loop {
    if @is_valid(given.value | subset) { found(given.value | subset) }
    if subset == free { break }
    subset = (subset -% free) & free  // the next larger one
  }
}

// One place on a stage where a sequence is run, and the picks that it takes to run it there.
pub data Window { sequence: u64, given: Condition }

// One way through a step, which is its checkpoint or one of its branches.
type Way { checkpoints: List<Checkpoint>, given: Condition }

// It has the ways through each step of a stage.
type Walk { packing: Packing, ways: List<List<Way>> }

// Returns every window of every variant of a stage.
pub fn Layout.windows(
  self,
  plan: Plan,
  packing: Packing,
  stage: Int,
  edit budget: Budget,
) -> List<Window> {
  ways = List.filled_by(@fields.size, at => @ways_through(plan, stage, at))
  walk = Walk { packing, ways }
  var found = List<Window>()
  for at, choices in walk.ways {
    for way in choices {
      for start in 0..way.checkpoints.size {
        window = Window { sequence: 0, given: way.given }
        walk.complete(
          window,
          packing.length,
          way.checkpoints[start..],
          at + 1,
          edit found,
          edit budget,
        )
      }
    }
  }

  found
}

fn Layout.ways_through(self, plan: Plan, stage: Int, at: Int) -> List<Way> {
  match plan.stages[stage][at] {
    :checkpoint(checkpoint) => [Way { checkpoints: [checkpoint], given: Condition {} }]
    :visit(visit) => {
      branches = plan.forks[plan.visits[visit].fork].branches
      List.filled_by(branches.size, pick => Way {
        checkpoints: branches[pick],
        given: Condition { mask: @fields[at].mask(), value: @fields[at].set(0, pick) },
      })
    }
  }
}

// Adds the `missing` checkpoints to a window, from `ahead` and then from every way onward.
fn Walk.complete(
  self,
  window: Window,
  missing: Size,
  ahead: [Checkpoint],
  next_step: Int,
  edit found: List<Window>,
  edit budget: Budget,
) {
  budget.spend(1)
  var sequence = window.sequence
  for checkpoint in ahead.first_items(missing) {
    sequence = @packing.followed_by(sequence, checkpoint)
  }

  if ahead.size >= missing {
    found.push(Window { sequence, given: window.given })
  } else if @ways.get(next_step) is some(ways) {
    for way in ways {
      given = Condition {
        mask: window.given.mask | way.given.mask,
        value: window.given.value | way.given.value,
      }

      longer = Window { sequence, given }
      @complete(
        longer,
        missing - ahead.size,
        way.checkpoints,
        next_step + 1,
        edit found,
        edit budget,
      )
    }
  }
}
