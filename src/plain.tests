// The plainest version of the search and the report, for tests to compare the real ones with. It
// has no table, and counts a stage afresh whenever it needs an overlap.
import random
import ./audit { Course, Sharing }
import ./draw { Draw, Pick }
import ./plan { Checkpoint, Plan }

pub fn courses(relay: Plan, dealt: Draw, stage: Int) -> List<Course> {
  List.filled_by(relay.teams(), team => dealt.course(relay, team, stage))
}

pub fn stage_overlap(runners: [Course], length: Size) -> Int {
  audit.count_sharing(runners, length).values().sum(sharing => sharing.overlap)
}

pub fn overlap(relay: Plan, dealt: Draw, length: Size) -> Int {
  var total = 0
  for stage in 0..relay.stages.size { total += stage_overlap(courses(relay, dealt, stage), length) }
  total
}

// It has a number for each stage.
pub fn identical_pairs(relay: Plan, dealt: Draw) -> List<Int> {
  List.filled_by(relay.stages.size, stage => {
    runners = courses(relay, dealt, stage)
    var pairs = 0
    for team, course in runners { pairs += runners[..team].count(rival => rival == course) }
    pairs
  })
}

// The lower the better, with the overlap first.
pub fn score(relay: Plan, dealt: Draw, length: Size) -> (Int, Int) {
  (overlap(relay, dealt, length), identical_pairs(relay, dealt).sum())
}

pub fn search(relay: Plan, length: Size, rounds: Size, seed: Int) -> Draw {
  search_from(relay, deal(relay, seed), length, rounds)
}

// A draw, the teams in it that may move, and the random numbers that are left after the deal.
pub data Outset { draw: Draw, movers: List<Int>, seed: Int, rng: random.Rng }

// Returns the visits whose branches may be exchanged with this one's, itself included. A stage
// keeps to itself if it visits the fork a whole multiple of its branches, and the others share.
pub fn partners(relay: Plan, visit: Int) -> List<Int> {
  fork = relay.forks[relay.visits[visit].fork]
  by_stage = fork.visits.group_by(other => relay.visits[other].stage)
  own = by_stage[relay.visits[visit].stage]
  if own.size % fork.branches.size == 0 { return own }
  by_stage.values().filter(visits => visits.size % fork.branches.size != 0).flatten()
}

// Returns each set of partners once, fork by fork.
pub fn partner_sets(relay: Plan) -> List<List<Int>> {
  Set.of(relay.forks.flat_map(fork => fork.visits).map(visit => partners(relay, visit))).keys()
}

pub fn deal(relay: Plan, seed: Int) -> Outset {
  var rng = random.new(seed)
  var rows = List.filled(relay.teams(), List.filled(relay.visits.size, Pick(0)))
  for visits in partner_sets(relay) {
    branches = relay.forks[relay.visits[visits[0]].fork].branches.size
    var deck = List.filled_by(visits.size, n => Pick(n % branches))
    for edit row in rows {
      rng.shuffle(edit deck)
      for n, visit in visits { row[visit] = deck[n] }
    }
  }

  // Only its module can make a draw, so this overwrites one.
  var unused = random.new(0), dealt = Draw.deal(relay, edit unused)
  for team, row in rows { dealt.set_row(team, row) }
  Outset { draw: dealt, movers: List.filled_by(relay.teams(), team => team), seed, rng }
}

pub fn search_from(relay: Plan, outset: Outset, length: Size, rounds: Size) -> Draw {
  var rng = copy outset.rng
  settled(relay, outset.draw, outset.movers, length, rounds, edit rng)
}

// All that the command does for a small relay.
pub fn best_draw(relay: Plan, outset: Outset, length: Size, rounds: Size) -> Draw {
  if outset.movers.is_empty() { return outset.draw }
  found = [search_from(relay, outset, length, rounds), shaken(relay, outset, length, rounds)]
  better = Int(score(relay, found[1], length) < score(relay, found[0], length))
  separated(relay, found[better], outset.movers, length, rounds, outset.seed)
}

fn shaken(relay: Plan, outset: Outset, length: Size, rounds: Size) -> Draw {
  movers = outset.movers
  var rng = copy outset.rng, best = copy outset.draw
  for _ in 0..rounds {
    if relay.forks.is_empty() or score(relay, best, length) == (0, 0) { break }
    var next = copy best
    for _ in 0..6 {
      (team, first) = (movers[rng.below(movers.size)], rng.below(relay.visits.size))
      others = partners(relay, first)
      next.swap(team, first, others[rng.below(others.size)])
    }

    next = settled(relay, next, movers, length, 8, edit rng)
    if score(relay, next, length) <= score(relay, best, length) { best = next }
  }

  best
}

fn settled(
  relay: Plan,
  take dealt: Draw,
  movers: [Int],
  length: Size,
  rounds: Size,
  edit rng: random.Rng,
) -> Draw {
  var lowest = overlap(relay, dealt, length)
  sets = partner_sets(relay)
  for _ in 0..rounds {
    for team in movers {
      for visits in sets {
        for n, first in visits {
          other = rng.below(visits.size - 1)
          second = visits[other + Int(other >= n)]
          dealt.swap(team, first, second)
          swapped = overlap(relay, dealt, length)
          if swapped <= lowest { lowest = swapped } else { dealt.swap(team, first, second) }
        }
      }
    }
  }

  dealt
}

// The limit on the trials is the one for relays of under 128 runners.
pub fn separated(
  relay: Plan,
  take dealt: Draw,
  movers: [Int],
  length: Size,
  rounds: Size,
  seed: Int,
) -> Draw {
  var rng = random.stream(seed, 1), trials_left = rounds * (2000 / (length * length) + 1)
  for _ in 0..rounds {
    var crowded = List<(Int, Int)>()
    for stage in 0..relay.stages.size {
      for team in movers {
        is_forked = not visits_on(relay, stage).is_empty()
        if is_forked and is_crowded(relay, dealt, team, stage) { crowded.push((team, stage)) }
      }
    }

    for _ in 0..min(16 * crowded.size, trials_left) {
      trials_left -= 1
      (team, stage) = crowded[rng.below(crowded.size)]
      if not is_crowded(relay, dealt, team, stage) { continue }
      own = visits_on(relay, stage)
      first = own[rng.below(own.size)]
      others = partners(relay, first)
      second = others[rng.below(others.size)]
      dealt = moved(relay, dealt, movers, length, team, (first, second), edit rng)
    }
  }

  dealt
}

fn moved(
  relay: Plan,
  dealt: Draw,
  movers: [Int],
  length: Size,
  team: Int,
  visits: (Int, Int),
  edit rng: random.Rng,
) -> Draw {
  (first, second) = visits
  (a, b) = (dealt.row(team)[first], dealt.row(team)[second])
  if a == b { return dealt }

  var changed = copy dealt
  changed.swap(team, first, second)
  if is_free_move(relay, dealt, changed, length) { return changed }

  start = rng.below(movers.size)
  rival = List
      .filled_by(movers.size, n => movers[(start + n) % movers.size])
      .first_where(other => (dealt.row(other)[first], dealt.row(other)[second]) == (b, a))
    else return dealt
  changed.swap(rival, first, second)
  if is_free_move(relay, dealt, changed, length) { changed } else { dealt }
}

fn is_free_move(relay: Plan, before: Draw, after: Draw, length: Size) -> Bool {
  identical_pairs(relay, after).sum() <= identical_pairs(relay, before).sum()
    and overlap(relay, after, length) == overlap(relay, before, length)
}

fn is_crowded(relay: Plan, dealt: Draw, team: Int, stage: Int) -> Bool {
  runners = courses(relay, dealt, stage)
  runners.count(course => course == runners[team]) > 1
}

fn visits_on(relay: Plan, stage: Int) -> List<Int> {
  List.filled_by(relay.visits.size, n => n).filter(n => relay.visits[n].stage == stage)
}

pub fn report(relay: Plan, dealt: Draw, length: Size) -> Text {
  var text = "Courses\n"
  for team in 0..relay.teams() {
    for stage in 0..relay.stages.size {
      branches = variant(relay, dealt, team, stage)
      course = spelled(relay, dealt.course(relay, team, stage))
      text.add("team {relay.bibs.at(team)} stage {stage + 1} [{branches}]: {course}\n")
    }
  }

  text.add("\nShared sequences of {length} checkpoints\n")
  for stage in 0..relay.stages.size {
    found = audit.count_sharing(courses(relay, dealt, stage), length).entry_list()
    for entry in found.sorted_by(entry => -entry.value.overlap) {
      Sharing { passes, overlap: pairs } = entry.value
      sequence = spelled(relay, entry.key)
      if pairs > 0 {
        text.add("stage {stage + 1}: {sequence}: run {passes} times, overlap {pairs}\n")
      }
    }
  }

  text.add("\nTotal overlap: {overlap(relay, dealt, length)}\n")
  by_stage = identical_pairs(relay, dealt).map(pairs => "{pairs}").join(" ")
  text + "Pairs on identical courses, by stage: {by_stage}\n"
}

pub data Takeover { withdrawn: Int, late: Int }

// The end of a report that keeps an earlier one. Both lists of bibs rise.
pub fn entries(was: [Int], now: [Int], takeovers: [Takeover]) -> Text {
  new = now.filter(bib => not was.has(bib) and takeovers.all(pair => pair.late != bib))
  gone = was.filter(bib => not now.has(bib) and takeovers.all(pair => pair.withdrawn != bib))
  var text = "\nKept: {as_ranges(now.filter(bib => was.has(bib)))}\n"
    + "New: {as_ranges(new)}\nWithdrawn: {as_ranges(gone)}\n"
  for pair in takeovers.sorted_by(pair => pair.withdrawn) {
    text.add("Replaced: {pair.withdrawn} with {pair.late}\n")
  }

  text
}

fn as_ranges(bibs: [Int]) -> Text {
  var text = ""
  for bib in bibs {
    if not bibs.has(bib - 1) {
      text.add(" {bib}")
    } else if not bibs.has(bib + 1) {
      text.add("-{bib}")
    }
  }

  if bibs.is_empty() { "none" } else { text.trim() }
}

fn variant(relay: Plan, dealt: Draw, team: Int, stage: Int) -> Text {
  var branches = List<Text>()
  for step in relay.stages[stage] {
    :visit(visit) = step else continue
    fork = relay.forks[relay.visits[visit].fork]
    branches.push("{fork.name}.{Int(dealt.row(team)[visit]) + 1}")
  }

  branches.join(" ")
}

fn spelled(relay: Plan, checkpoints: [Checkpoint]) -> Text {
  checkpoints.map(checkpoint => relay.names[checkpoint]).join(" ")
}
