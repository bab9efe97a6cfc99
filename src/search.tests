import ./batches { Tuning }
import ./draw { Draw, Pick }
import ./plain
import ./report { Report }
import ./samples
import ./setups { Started }

// Returns each way that swaps can arrange a team's picks, as the swaps that lead to it.
fn arrangements(relay: Plan, dealt: Draw, team: Int) -> List<List<(Int, Int)>> {
  var known = Set<List<Pick>>(), ways = List.filled(1, List<(Int, Int)>()), next = 0
  known.add(dealt.row(team))
  while next < ways.size {
    for visits in plain.partner_sets(relay) {
      for n in 1..visits.size {
        swaps = ways[next] + [(visits[n - 1], visits[n])]
        row = swapped(dealt, team, swaps).row(team).list()
        if not known.has(row) { ways.push(swaps) }
        known.add(row)
      }
    }

    next += 1
  }

  ways
}

fn swapped(take dealt: Draw, team: Int, swaps: [(Int, Int)]) -> Draw {
  for (first, second) in swaps { dealt.swap(team, first, second) }
  dealt
}

// Tries every arrangement for this team and each later one.
fn best_score(relay: Plan, dealt: Draw, length: Size, team: Int) -> (Int, Int) {
  if team == relay.teams() { return plain.score(relay, dealt, length) }
  scores = arrangements(relay, dealt, team).map(swaps => {
    best_score(relay, swapped(dealt, team, swaps), length, team + 1)
  })

  scores.min() else panic("the deal is one arrangement")
}

fn can_be_improved(relay: Plan, dealt: Draw, length: Size) -> Bool {
  now = plain.overlap(relay, dealt, length)
  for team in 0..relay.teams() {
    for visits in plain.partner_sets(relay) {
      for n, first in visits {
        for second in visits[..n] {
          after = plain.overlap(relay, swapped(dealt, team, [(first, second)]), length)
          if after < now { return true }
        }
      }
    }
  }

  false
}

// Returns plans that have at most 1,000 draws, each with a length. They're fixed, since some other
// one could need more seeds or rounds.
fn tiny_relays() -> List<(Plan, Size)> {
  var relays = List<(Plan, Size)>()
  for number in 0..1000 {
    text = if number % 2 == 0 { samples.sample(number).text } else { samples.spread_out(number) }
    (relay, length) = (plan.parse(text), 2 + number % 3)
    if relay.teams() < 2 or relay.visits.size < 2 or relay.teams() * relay.visits.size > 16 {
      continue
    }

    dealt = plain.search(relay, length, 0, 1)
    if arrangements(relay, dealt, 0).size.pow(relay.teams()) <= 1000 {
      relays.push((relay, length))
    }
  }

  expect relays.size >= 150
  relays
}

// The rounds alone may stop where only several swaps together would help, as on sample 950.
test "on tiny relays, the rounds leave no swap that helps, and one of ten seeds finds the best" {
  relays = tiny_relays()
  var at_first_try = 0
  for (relay, length) in relays {
    packing = Packing.new(relay.names.size, length)
    outcomes = List.filled_by(10, n => settling.run(relay, packing, 200, Start.deal(relay, n + 1)))
    (lowest, _) = best_score(relay, outcomes[0].draw, length, 0)
    for outcome in outcomes { expect not can_be_improved(relay, outcome.draw, length) }
    expect outcomes.map(outcome => outcome.overlap).min() == lowest
    at_first_try += Int(outcomes[0].overlap == lowest)
  }

  expect 100 * at_first_try >= 95 * relays.size
}

test "on tiny relays, each seed finds the lowest overlap, and then the fewest identical pairs" {
  set_time_limit(120s)
  seed = each(1, 2, 3)
  for (relay, length) in tiny_relays() {
    outcome = run(relay, Packing.new(relay.names.size, length), 200, Start.deal(relay, seed))
    expect plain.score(relay, outcome.draw, length) == best_score(relay, outcome.draw, length, 0)
  }
}

test "no rivals get identical courses if there's room to separate them for free" (seed: u32) {
  set_time_limit(120s)
  Started { relay, packing, start } = setups.start_search(samples.roomy(seed), seed, length: 3)
  outcome = run(relay, packing, 20, start)
  expect plain.identical_pairs(relay, outcome.draw) == List.filled(relay.stages.size, 0)
}

test "at least 95 seeds in 100 reach the lowest overlap on samples 388 and 950" {
  (number, lowest) = each((388, 3), (950, 0))
  relay = plan.parse(samples.sample(number).text)
  expect best_score(relay, plain.deal(relay, 1).draw, 3, 0).0 == lowest
  packing = Packing.new(relay.names.size, 3)
  overlaps = List.filled_by(100, n => run(relay, packing, 200, Start.deal(relay, n + 1)).overlap)
  expect overlaps.count(overlap => overlap == lowest) >= 95
}

test "if only the first teams may move, every step finds what the plain version does" (seed: u32) {
  (length, rounds) = (2 + Int(seed) % 4, 1 + Int(seed) % 3)
  Started { relay, packing, start: dealt } =
    setups.start_search(samples.each_small(seed), seed, length)
  movers = Int(seed) % relay.teams()
  start = Start { ..dealt, movers }
  outset = plain.Outset { ..plain.deal(relay, seed), movers: List.filled_by(movers, team => team) }

  screened = Tuning { rolls_per_batch: 1, min_trials: 0, min_screen_steps: 50_000 }
  expect settling.run(relay, packing, rounds, start, screened).draw
    == plain.search_from(relay, outset, length, rounds)

  outcome = run(relay, packing, rounds, start)
  expect outcome.draw == plain.best_draw(relay, outset, length, rounds)
  expect outcome.agrees_with(Report.new(relay, outcome.draw, packing))
  for team in movers..relay.teams() { expect outcome.draw.row(team) == start.draw.row(team) }
}
