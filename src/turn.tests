import ./plain
import ./samples
import ./setups { Dealt }
import ./variants { TooLarge }

// Returns how many of the lots had a panel.
fn expect_scan_is_exact(text: Str, length: Size, seed: Int) -> Int {
  var Dealt { relay, packing, dealt, rng } = setups.deal(text, seed, length)
  screen = Screen.new(relay, packing, dealt, 1 << 20) catch TooLarge {} { return 0 }

  var roll_starts = List<Size>(), rolls_per_turn: Size = 0
  for pool in relay.pools {
    roll_starts.push(rolls_per_turn)
    rolls_per_turn += pool.visits.size
  }

  turn = Turn.new(relay, screen, roll_starts)
  var rolls = List<u8>()
  for trial in turn.trials.repeat(relay.teams()) {
    rolls.push(u8(rng.below(relay.partners(trial.visit).size - 1)))
  }

  rolls.extend(rng.bytes(spare_rolls))
  turns = Turns { first_team: 0, end_team: relay.teams(), rolls, rolls_per_turn }
  before = plain.overlap(relay, dealt, length)
  var expected = List<Cursor>()
  for team in 0..relay.teams() {
    for n, trial in turn.trials {
      var swapped = copy dealt
      swapped.swap(team, trial.visit, turn.partner(turns, team, n))
      if swapped != dealt and plain.overlap(relay, swapped, length) <= before {
        expected.push(Cursor { team, trial: n })
      }
    }
  }

  var found = List<Cursor>(), start = Cursor { team: 0, trial: 0 }
  while turn.scan(screen, turns, start) is some(next) {
    other = turn.partner(turns, next.team, next.trial)
    if turn.has_panel(next.trial)
        or screen.is_worth_trying(next.team, turn.trials[next.trial].visit, other) {
      found.push(next)
    }

    start = Cursor { ..next, trial: next.trial + 1 }
  }

  expect found == expected
  turn.lots.count(lot => lot.panel is not none)
}

test "a scan finds just the swaps that change the draw and don't raise the overlap" (seed: u32) {
  _ = expect_scan_is_exact(samples.sample(seed).text, 2 + Int(seed) % 5, seed)
}

const forks = """
  teams 3
  checkpoints S M F a b c d e f g
  fork X: a | b c | - | d | e f | g a | c b a | f
  fork L: a b | c

  """

fn panels(stage: Str, stages: Int) -> Int {
  expect_scan_is_exact(forks + "stage {stage}\n".repeat(stages), each(2, 3, 6), 1)
}

test panels {
  // Every lane is used, with one visit to a fork on each stage, or with two or three.
  "S X M L F", 8               => 2
  "S X M L M L M F", 8         => 2
  "S X M L M L M L M F", 8     => 2

  // A station has too many states, or there are too many stages.
  "S X M L M L M L M L M F", 8 => 1
  "S X M L F", 16              => 0
}

test "forks on different stages share a panel" {
  loops = List.filled_by(3, n => "fork L{n}: a | b c\nstage S L{n} S L{n} S F\n").join("")
  expect expect_scan_is_exact("teams 4\ncheckpoints S F a b c\n{loops}", each(2, 4), each(1..5))
    == 1
}
