import sim
import tasks
import ./parts
import ./setups { Dealt }
import ./turn { spare_rolls }

const teams = 12

// It has two visits, so every roll is 0.
fn new_worker(seed: Int, trials_per_check: Size) -> Worker {
  text = "teams {teams}\ncheckpoints S F a b\nfork X: a | b\nstage S X F\nstage S X F"
  Dealt { relay, packing, dealt, .. } = setups.deal(text, seed, length: 3)
  Worker.new(parts.split(relay, 3, 1)[0], packing, dealt, [0], 1000, trials_per_check)
}

fn Worker.take_round(edit self) {
  rolls = List.filled(2 * teams + spare_rolls, u8(0))
  @take_turns([Turns { first_team: 0, end_team: teams, rolls, rolls_per_turn: 2 }])
}

test "the sample of trials carries on from one batch to the next" {
  interval = each(1, 5, 24, 50)
  var worker = new_worker(1, interval), sampled = List<Int>()
  for round in 0..5 {
    worker.take_round()
    for check in worker.waiting.checks {
      sampled.push(2 * (round * teams + check.swap.team) + check.swap.first)
    }
  }

  expect sampled == List.filled_by((5 * 2 * teams).ceil_div(interval), n => n * interval)
}

test "a wrong verdict or a wrong cost is noticed" {
  var worker = new_worker(each(1..=5), 1)
  worker.take_round()
  check = worker.waiting.checks[0]
  wrong = [
    SpotCheck { ..check, is_kept: not check.is_kept },
    SpotCheck { ..check, cost: check.cost + 1 },
    SpotCheck { ..check, cost: check.cost - 1 },
  ]

  expect check.is_right(edit worker.balancer, edit worker.scratch)
  for other in wrong {
    expect not other.is_right(edit worker.balancer, edit worker.scratch)
  }
}

test "the search stops if the screen has rejected good swaps" {
  var worker = new_worker(1, 1)
  worker.take_round()
  expect not worker.waiting.swaps.is_empty()

  // This is what a screen that rejected everything would have listed.
  worker.waiting.swaps.clear()
  for edit check in worker.waiting.checks { (check.swaps_before, check.is_kept) = (0, false) }

  sim.allow_panics(1)
  expect tasks.isolated(() => {
    var last = copy worker
    last.take_turns([])
    last.balancer.overlap()
  }) fails tasks.StopReport { .. }
}
