// Lays out a stage's prices, which are sums of its counts that say what a swap would cost.
//
// The price of a station's state, for one runner, is how many rivals' passes they would share in
// the sequences through that station. So going from one state to another changes the overlap by
// exactly the difference between their prices.
//
// A price depends on the runner's picks at the stations nearby. It's kept as the sum of a few
// views, each of which depends on just one span of the variant, and has a row of cells for each
// value of that span. A row has a cell for each state.
import ./plan { Plan }
import ./sequences { Packing }
import ./variants { Bit, Budget, Condition, Layout, Span, TooLarge, Variant, Window }

pub const max_cell = 1 << 25

pub type Cell = i32 where -max_cell <= it <= max_cell

// Every row has at least this many cells, so that it can be read as one vector.
pub const min_row_bits = 3

// Some bits of a variant, moved down to where they belong in a position.
pub data Slice { shift: Bit, mask: u32 }

pub fn Slice.of_span(span: Span) -> Slice {
  Slice { shift: span.low, mask: u32(span.mask() >> span.low) }
}

pub inline fn Slice.of(self, variant: Variant) -> Int { Int((variant >> @shift) & @mask) }

pub fn Slice.bits(self) -> u64 { u64(@mask) << @shift }

// The rows are numbered by the bits below the station's own, and then by those above it.
pub data View { first: u32, below: Slice, above: Slice }

// Returns the position of the first cell in a variant's row.
pub inline fn View.row(self, variant: Variant) -> Int {
  Int(@first) + @below.of(variant) + @above.of(variant)
}

pub fn View.last_row(self) -> Int { @row(~u64(0)) }

// Each runner with a certain value in some span adds `weight` to a cell.
pub data Effect { cell: u32, weight: Cell }

// The effects of each value of a span are a run, and these runs are numbered from `first_run`.
pub data Source { value: Slice, first_run: u32 }

pub inline fn Source.run(self, variant: Variant) -> Int { Int(@first_run) + @value.of(variant) }

// Where a visit's pick is, and which cells depend on it.
pub data Place {
  stage: Size,
  field: Span,
  station: Span,
  route: Size,       // which of the screen's `Prices` the stage has
  first_cell: Size,  // where the stage's cells begin
  views: List<View>,
  sources: List<Source>,
}

pub type Prices {
  pub readonly layout: Layout,
  // For each station. The first also takes the runner's own passes off the price.
  pub readonly views: List<List<View>> = [],
  // The cells as they are before any runner's effects are added.
  pub readonly cells: List<Cell> = [],
  pub readonly sources: List<Source> = [],
  run_starts: List<u32> = [],
  effects: List<Effect> = [],
}

pub fn Prices.run_count(self) -> Int { @run_starts.size - 1 }

pub inline fn Prices.run(self, run: Int) -> [Effect] {
  @effects[@run_starts[run]..@run_starts[run + 1]]
}

// Moves a runner from one variant to another, which differ only in these sources.
pub fn Prices.change(self, edit cells: [Cell], sources: [Source], from: Variant, to: Variant) {
  for source in sources {
    for effect in @run(source.run(from)) { cells[effect.cell] -= effect.weight }
    for effect in @run(source.run(to)) { cells[effect.cell] += effect.weight }
  }
}

// All the windows of one sequence, and the stations that decide whether any of them is run.
type Group { windows: [Window], span: Span }

// A cell whose sum includes a group's count.
type Use { group: u32, cell: u32 }

pub fn Prices.new(plan: Plan, packing: Packing, stage: Int, edit budget: Budget) -> Prices {
  var prices = Prices { layout: Layout.new(plan, stage) }
  var windows = prices.layout.windows(plan, packing, stage, edit budget)
  windows.sort_by_int(window => Int.wrap(window.sequence))

  longest = plan.longest_course()
  var groups = List<Group>()
  for same in windows.chunks_by(window => window.sequence) {
    var bits: u64 = 0
    for window in same { bits |= window.given.mask }
    if bits == 0 { continue }

    // A cell adds up at most one count for each checkpoint on a course.
    if longest * same.size > max_cell / plan.teams() { fail TooLarge {} }
    groups.push(Group { windows: same, span: prices.layout.span_of(bits) })
  }

  var uses = List<Use>()
  for station in copy prices.layout.stations {
    prices.add_views(station.span, groups, edit uses, edit budget)
  }

  prices.add_effects(groups, uses, edit budget)
  prices
}

fn Prices.add_views(
  edit self,
  own: Span,
  groups: [Group],
  edit uses: List<Use>,
  edit budget: Budget,
) {
  budget.spend(groups.size)
  spans = widest_spans(groups, own)
  members = List
    .filled_by(groups.size, n => n)
    .filter(n => groups[n].span.covers(own))
    .group_by(n => covering(spans, groups[n].span, own))

  var own_passes = List<OwnPasses>(), own_bits = own.mask()
  for span, numbers in members {
    passes = OwnPasses.new(@layout, own, span, numbers.map(n => groups[n]), edit budget)
    own_bits |= passes.bits_that_matter(@layout)
    own_passes.push(passes)
  }

  // The first view is also numbered by the station's own state, so it leaves out no bits.
  first_span = @layout.span_of(own_bits)
  nothing = Span { low: first_span.high, high: first_span.high }
  var views = [@add_view(first_span, nothing, own, edit budget)].list()
  @layout.each_variant(first_span.mask(), Condition {}, variant => {
    for passes in own_passes {
      for state, count in passes.row(variant) { @cells[views[0].row(variant) + state] -= count }
    }
  })

  for span, numbers in members {
    // Sharing the first view saves reading a row, but each count goes in a cell of all its rows. A
    // station that depends on no other has so many ties, and so updates, that it doesn't pay.
    shares_first = span == own and not spans.is_empty()
    if not shares_first { views.push(@add_view(span, own, own, edit budget)) }
    (view, numbered_by) = if shares_first {
      (views[0], first_span.mask())
    } else {
      (views[views.size - 1], span.mask() & ~own.mask())
    }

    for n in numbers {
      each_cell(@layout, groups[n], own, numbered_by, (variant, state) => {
        budget.spend(1)
        uses.push(Use { group: u32(n), cell: u32(view.row(variant) + state) })
      })
    }
  }

  @views.push(views)
}

// Returns the spans that reach beyond a station, apart from those that lie inside another.
fn widest_spans(groups: [Group], own: Span) -> List<Span> {
  var spans = List<Span>()
  for group in groups {
    if group.span != own and group.span.covers(own) { spans.push_unique(group.span) }
  }

  spans.filter(span => not spans.any(other => other != span and other.covers(span)))
}

// Chooses the view for a group. Keeping to the same side of the station usually gives each view a
// fixed number of a runner's own passes, which keeps the first view small.
fn covering(spans: [Span], span: Span, own: Span) -> Span {
  if span == own { return own }
  found = spans.min_by(other => {
    (not other.covers(span), if span.low == own.low { -other.low } else { other.low })
  })

  found else panic("every span lies inside a widest one")
}

fn Prices.add_view(edit self, span: Span, left_out: Span, own: Span, edit budget: Budget) -> View {
  row_bits = max(own.width(), min_row_bits)
  (below, above) = (left_out.low - span.low, span.high - left_out.high)
  size = budget.spend_on_table(row_bits + below + above)
  first = u32(@cells.size)
  @cells.grow_by(size, 0)
  View {
    first,
    below: Slice { shift: span.low - row_bits, mask: u32(((1 << below) - 1) << row_bits) },
    above: Slice {
      shift: left_out.high - row_bits - below,
      mask: u32(((1 << above) - 1) << (row_bits + below)),
    },
  }
}

// Finds each cell that a group's sequence is counted in, as a variant that chooses its row and the
// state that chooses its place there. The rows are numbered by the bits in `numbered_by`.
inline fn each_cell<E>(
  layout: Layout,
  group: Group,
  own: Span,
  numbered_by: u64,
  found: fn(Variant, Int) fails E,
) {
  for window in group.windows {
    Condition { mask, value } = window.given
    if mask & own.mask() == 0 { continue }
    at_own = Condition { mask: mask & own.mask(), value: value & own.mask() }
    nearby = Condition { mask: mask & ~own.mask(), value: value & ~own.mask() }
    layout.each_variant(own.mask(), at_own, state => {
      layout.each_variant(numbered_by, nearby, variant => found(variant, own.get(state)))
    })
  }
}

// For each variant of a span, how much of each state's sum is the runner's own passes.
type OwnPasses { span: Span, own: Span, counts: List<Cell> }

fn OwnPasses.new(
  layout: Layout,
  own: Span,
  span: Span,
  groups: [Group],
  edit budget: Budget,
) -> OwnPasses {
  var counts = List<Cell>.filled(budget.spend_on_table(span.width() + own.width()), 0)
  for group in groups {
    each_cell(layout, group, own, span.mask(), (variant, state) => {
      budget.spend(group.windows.size)
      passes = group.windows.count(window => window.given.holds(variant))
      counts[(span.get(variant) << own.width()) + state] += i32(passes)
    })
  }

  OwnPasses { span, own, counts }
}

inline fn OwnPasses.row(self, variant: Variant) -> [Cell] {
  @counts.chunk(@span.get(variant), 1 << @own.width())
}

// Returns the bits of the stations whose state makes any difference to a row.
fn OwnPasses.bits_that_matter(self, layout: Layout) -> u64 {
  var bits: u64 = 0
  layout.each_variant(@span.mask(), Condition {}, variant => {
    for station in layout.stations {
      mask = station.span.mask()
      if variant & mask & ~bits != 0 and @row(variant) != @row(variant & ~mask) { bits |= mask }
    }
  })

  bits
}

// A runner who runs any of a group's windows adds one to each cell that uses the group.
fn Prices.add_effects(edit self, groups: [Group], uses: [Use], edit budget: Budget) {
  var first_runs = Map<Span, Int>(), run_count = 0
  runs_of_group = groups.map(group => {
    var runs = List<u32>()
    for window in group.windows {
      span = @layout.span_of(window.given.mask)
      if not first_runs.has(span) {
        first_runs[span] = run_count
        run_count += budget.spend_on_table(span.width())
      }

      @layout.each_variant(span.mask(), window.given, variant => {
        budget.spend(1)
        runs.push(u32(first_runs[span] + span.get(variant)))
      })
    }

    runs
  })

  var pairs = List<(u32, u32)>()
  for used in uses {
    budget.spend(runs_of_group[used.group].size)
    for run in runs_of_group[used.group] { pairs.push((run, used.cell)) }
  }

  pairs.sort_by_int(((run, cell)) => Int(run) * @cells.size + cell)
  for same in pairs.chunks_by(pair => pair) {
    (run, cell) = same[0]
    @run_starts.grow_to(Int(run) + 1, u32(@effects.size))
    @effects.push(Effect { cell, weight: i32(same.size) })
  }

  @run_starts.grow_to(run_count + 1, u32(@effects.size))
  @sources = first_runs.map((span, first_run) => Source {
    value: Slice.of_span(span),
    first_run: u32(first_run),
  })
}
