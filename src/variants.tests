import ./samples
import ./setups { Dealt }

test "a variant's windows are just the sequences of its course" (seed: u32) {
  Dealt { relay, packing, dealt, .. } = setups.deal(samples.sample(seed).text, seed, each(2, 3, 5))
  var budget = Budget { left: 1_000_000 }
  for stage in 0..relay.stages.size {
    layout = Layout.new(relay, stage) catch TooLarge {} { continue }
    variant = layout.variant(relay, stage, dealt.row(0))
    windows = layout.windows(relay, packing, stage, edit budget)
    found = windows.filter(window => window.given.holds(variant)).map(window => window.sequence)

    var expected = List<u64>()
    packing.find_in_course(dealt.course(relay, 0, stage), edit expected)
    expect found.sorted() == expected.sorted()
  }
}

// X is visited twice, and has 3 branches. Y is visited between those, and has 2.
fn two_stations() -> Plan {
  forks = "fork X: a | b | -\nfork Y: a | b\n"
  plan.parse("teams 1\ncheckpoints S F a b\n{forks}" + "stage S X F Y S X F\n".repeat(6))
}

test "a fork's visits are side by side" {
  layout = Layout.new(two_stations(), 0)
  expect layout.stations == [
    Station { fork: 0, span: Span { low: 8, high: 12 } },
    Station { fork: 1, span: Span { low: 12, high: 13 } },
  ]

  expect layout.span_of(1 << 10) == Span { low: 8, high: 12 }
  expect layout.span_of(5 << 10) == Span { low: 8, high: 13 }
  expect layout.span_of(0).width() == 0
}

test "only variants whose fields all name a branch are listed" {
  var found = List<u64>()
  given = Condition { mask: 3 << 10, value: 2 << 10 }
  Layout.new(two_stations(), 0)
    .each_variant(0x1f00, given, variant => { found.push(variant >> spare_bits) })

  expect found == [0b0_10_00, 0b0_10_01, 0b0_10_10, 0b1_10_00, 0b1_10_01, 0b1_10_10]
}

test "listing the windows stops when the budget runs out" {
  relay = two_stations()
  var budget = Budget { left: 10 }
  expect Layout.new(relay, 0).windows(relay, Packing.new(4, 3), 0, edit budget) fails TooLarge {}
}

fn chain(forks: Int) -> Plan {
  declared = List.filled_by(forks, n => "fork X{n}: a | b\n").join("")
  route = List.filled_by(forks, n => "X{n} S").join(" ")
  plan.parse("teams 1\ncheckpoints S a b\n{declared}" + "stage S {route}\n".repeat(2))
}

test "a stage's picks have to fit in a word" {
  expect Layout.new(chain(55), 0).is_valid(((u64(1) << 55) - 1) << spare_bits)
  expect Layout.new(chain(56), 0) fails TooLarge {}
}
