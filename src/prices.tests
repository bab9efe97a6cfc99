import ./plain
import ./samples
import ./setups { Dealt }

test "a change of branch changes the overlap by the difference of two prices" (seed: u32) {
  length = each(2, 3, 5)
  Dealt { relay, packing, dealt, .. } = setups.deal(samples.sample(seed).text, seed, length)
  var budget = Budget { left: 100_000 }
  for stage in 0..relay.stages.size {
    prices = Prices.new(relay, packing, stage, edit budget) catch TooLarge {} { continue }
    layout = prices.layout
    var cells = copy prices.cells
    for team in 0..relay.teams() {
      variant = layout.variant(relay, stage, dealt.row(team))
      for source in prices.sources {
        for effect in prices.run(source.run(variant)) { cells[effect.cell] += effect.weight }
      }
    }

    var courses = plain.courses(relay, dealt, stage)
    before = plain.stage_overlap(courses, length)
    variant = layout.variant(relay, stage, dealt.row(0))
    for n, station in layout.stations {
      visits = relay.forks[station.fork].visits
      for first in visits.filter(visit => relay.visits[visit].stage == stage) {
        for second in visits {
          var swapped = copy dealt
          swapped.swap(0, first, second)
          courses[0] = swapped.course(relay, 0, stage)
          from = station.span.get(variant)
          to = station.span.get(layout.variant(relay, stage, swapped.row(0)))
          change = prices.views[n].sum(view => {
            Int(cells[view.row(variant) + to]) - cells[view.row(variant) + from]
          })

          expect change == plain.stage_overlap(courses, length) - before
        }
      }
    }
  }
}

fn prices_of(teams: Int, length: Size) -> Prices {
  forks = "fork A: a | b c\nfork B: d | e f\nfork C: g | h i\n"
  names = "checkpoints S M N F a b c d e f g h i\n"
  relay = plan.parse("teams {teams}\n{names}{forks}" + "stage S A M B N C F\n".repeat(2))
  var budget = Budget { left: 10_000 }
  Prices.new(relay, Packing.new(relay.names.size, length), 0, edit budget)
}

fn view_counts(length: Size) -> List<Int> { prices_of(9, length).views.map(views => views.size) }

test view_counts {
  2 => [2, 2, 2]
  3 => [2, 3, 2]
  5 => [2, 2, 2]
}

test "a relay whose sums could overflow a cell isn't priced" {
  expect prices_of(max_cell / 10, 3).run_count() > 0
  expect prices_of(max_cell / 10 + 1, 3) fails TooLarge {}
}
