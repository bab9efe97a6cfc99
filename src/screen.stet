// Screens out the swaps that would raise the overlap, so that the table never sees them.
//
// Soon after the search starts, over 9 swaps in 10 are rejected. The screen sees that from a few
// prices, which it updates for each swap that it lets through.
import ./draw { Draw }
import ./panel { min_cells }
import ./plan { Checkpoint, Plan, Step }
import ./prices { Cell, Place, Prices, View, min_row_bits }
import ./sequences { Packing }
import ./variants { Budget, Variant }

// A list of zeros that's a megabyte long gets fresh pages, so it only takes memory where it's used.
// A shorter one is cleared, and takes more.
const lazy_cells = 2 * min_cells

pub type Screen {
  // Stages with the same route share one of these, but each has its own cells.
  routes: List<Prices>,
  pub readonly places: List<Place> = [],
  // A panel needs them to begin with a row of zeros.
  pub readonly cells: List<Cell> where it.size >= min_cells,
  // Each team has a row, with a variant for each stage.
  variants: List<Variant>,
  stage_count: Size,
}

pub fn Screen.new(plan: Plan, packing: Packing, draw: Draw, max_steps: Int) -> Screen {
  var budget = Budget { left: max_steps }
  var routes = List<Prices>()
  var known = Map<List<Waypoint>, Int>()
  var stages = List<(Int, Int, Int)>(), cell_count = 1 << min_row_bits
  for stage, steps in plan.stages {
    if not steps.any(step => step is :visit(_)) { continue }
    route = known.get_or_insert(route_of(plan, steps), routes.size)
    if route == routes.size { routes.push(Prices.new(plan, packing, stage, edit budget)) }
    budget.spend_on_cells(routes[route].cells.size)
    stages.push((stage, route, cell_count))
    cell_count += routes[route].cells.size
  }

  var screen = Screen {
    routes,
    cells: List.filled(max(cell_count, lazy_cells), 0),
    variants: List.filled(plan.teams() * plan.stages.size, 0),
    stage_count: plan.stages.size,
  }

  for (stage, route, first_cell) in stages {
    screen.add_stage(plan, draw, stage, route, first_cell)
  }

  screen
}

// A step of a route, which names a visit's fork and not the visit itself.
type Waypoint = checkpoint(Checkpoint) | fork(Int)

fn route_of(plan: Plan, steps: [Step]) -> List<Waypoint> {
  steps.map(step => match step {
    :checkpoint(checkpoint) => Waypoint.checkpoint(checkpoint)
    :visit(visit) => :fork(plan.visits[visit].fork)
  })
}

fn Screen.add_stage(edit self, plan: Plan, draw: Draw, stage: Size, route: Size, first_cell: Size) {
  prices = @routes[route]
  @cells[first_cell..first_cell + prices.cells.size].copy_from(prices.cells)

  var runners = List.filled(prices.run_count(), i32(0))
  for team in 0..plan.teams() {
    variant = prices.layout.variant(plan, stage, draw.row(team))
    @variants[team * @stage_count + stage] = variant
    for source in prices.sources { runners[source.run(variant)] += 1 }
  }

  for run, count in runners {
    for effect in prices.run(run) { @cells[first_cell + effect.cell] += effect.weight * count }
  }

  for at, step in plan.stages[stage] {
    if step is not :visit(_) { continue }
    field = prices.layout.fields[at]
    n = prices.layout.stations.find_where(station => station.span.covers(field))
      else panic("every visit has a station")
    @places.push(Place {
      stage,
      field,
      station: prices.layout.stations[n].span,
      route,
      first_cell,
      views: prices.views[n].map(view => View { ..view, first: u32(first_cell + view.first) }),
      sources: prices.sources.filter(source => source.value.bits() & field.mask() != 0),
    })
  }
}

pub inline fn Screen.variant(self, team: Size, stage: Size) -> Variant {
  @variants[team * @stage_count + stage]
}

// Whether a swap would change the draw without raising the overlap.
pub inline fn Screen.is_worth_trying(self, team: Size, first: Size, second: Size) -> Bool {
  @pick(team, first) != @pick(team, second) and @cost(team, first, second) <= 0
}

inline fn Screen.pick(self, team: Size, visit: Size) -> Int {
  @places[visit].field.get(@variant(team, @places[visit].stage))
}

// Returns how much the overlap would rise if a team's picks at two visits were swapped.
pub inline fn Screen.cost(self, team: Int, first: Int, second: Int) -> Int {
  var cost = 0
  @each_change(team, first, second, (place, from, to) => {
    for view in place.views {
      row = view.row(from)
      cost += Int(@cells[row + place.station.get(to)]) - @cells[row + place.station.get(from)]
    }
  })

  cost
}

// Makes a swap that the table is going to make too.
pub fn Screen.swap(edit self, team: Int, first: Int, second: Int) {
  (a, b) = (@pick(team, first), @pick(team, second))
  @set_pick(team, first, b)
  @set_pick(team, second, a)
}

inline fn Screen.set_pick(edit self, team: Size, visit: Size, pick: Int) {
  place = @places[visit]
  edit variant = @variants[team * @stage_count + place.stage]
  changed = place.field.set(variant, pick)
  @routes[place.route].change(edit @cells[place.first_cell..], place.sources, variant, changed)
  variant = changed
}

// Finds the one or two runners whose variants a swap changes.
inline fn Screen.each_change(
  self,
  team: Int,
  first: Int,
  second: Int,
  found: fn(Place, Variant, Variant),
) {
  (one, other) = (@places[first], @places[second])
  (x, y) = (@variant(team, one.stage), @variant(team, other.stage))
  (a, b) = (one.field.get(x), other.field.get(y))
  if one.stage == other.stage {
    found(one, x, other.field.set(one.field.set(x, b), a))
  } else {
    found(one, x, one.field.set(x, b))
    found(other, y, other.field.set(y, a))
  }
}
