// Random plans for the tests.
import random

pub data Sample {
  text: Text,
  teams: Int,
  stages: Int,
  // The legs that it asks of every team, sorted.
  legs: List<Text>,
  // For each stage that has a fork, its size if every visit takes the shortest branch.
  shortest: List<Int?>,
}

// Returns this length, or else the longest that the plan's courses allow.
pub fn Sample.allowed(self, length: Int) -> Int {
  min(length, @shortest.filter_map(size => size).min() else length)
}

const names: List<Text> = ["a", "b", "c", "d", "e"]

// There are few checkpoints, so that sequences repeat, even within one course. The forks have
// direct legs, loops and equal branches, and a stage may visit a fork several times or visit none.
pub fn sample(seed: Int) -> Sample {
  var rng = random.new(seed), legs = List<Text>()
  teams = rng.between(1, 5)
  var text = "teams {teams}\ncheckpoints S F {names.join(" ")}\n"
  var stages = List.filled(rng.between(1, 3), List<Text>.filled(1, "S"))
  var fewest = Map<Text, Int>()
  for fork in 0..rng.between(0, 3) {
    (from, to) = (names[rng.below(names.size)], names[rng.below(names.size)])
    branches = List.filled_by(rng.between(2, 3), _ => random_branch(edit rng, from, to))
    spelled = branches.map(branch => if branch.is_empty() { "-" } else { branch.join(" ") })
    text.add("fork X{fork}: {spelled.join(" | ")}\n")
    fewest["X{fork}"] = branches.map(branch => branch.size).sorted()[0]
    for branch in branches.repeat(rng.between(1, 2)) {
      edit steps = stages[rng.below(stages.size)]
      go_to(edit steps, from, edit legs)
      steps.extend(["X{fork}", to])
      legs.extend(legs_of([from] + branch + [to]))
    }
  }

  for edit steps in stages {
    go_to(edit steps, "F", edit legs)
    text.add("stage {steps.join(" ")}\n")
  }

  var shortest = List<Int?>()
  for steps in stages {
    size = steps.sum(name => fewest.get(name) else 1)
    shortest.push(if steps.any(name => fewest.has(name)) { size } else { none })
  }

  Sample { text, teams, stages: stages.size, legs: legs.sorted(), shortest }
}

pub fn legs_of(course: [Text]) -> List<Text> {
  List.filled_by(course.size - 1, i => "{course[i]} {course[i + 1]}")
}

fn go_to(edit steps: List<Text>, name: Str, edit legs: List<Text>) {
  if steps[steps.size - 1] == name { return }
  legs.push("{steps[steps.size - 1]} {name}")
  steps.push(name)
}

fn random_branch(edit rng: random.Rng, from: Str, to: Str) -> List<Text> {
  loop {
    branch = List<Text>.filled_by(rng.below(4), _ => names[rng.below(names.size)])
    path = List<Text>.filled(1, from) + branch + List<Text>.filled(1, to)
    if path.chunks_by(name => name[..]).size == path.size { return branch }
  }
}

// A plan that's more like a real one. Its forks mostly have checkpoints of their own, and lie far
// enough apart that it often splits into parts. Some stages leave a fork out, or run it as loops.
pub fn spread_out(seed: Int) -> Text {
  var rng = random.new(seed), forks = "", count = 0
  var stages = List.filled(rng.between(2, 4), List<Text>.filled(1, "S"))
  for fork in 0..rng.between(1, 4) {
    branch_count = rng.between(2, stages.size)
    is_loop = rng.below(4) == 0
    branches = List.filled_by(branch_count, _ => {
      size = rng.between(Int(is_loop), 2)
      if size == 0 { "-" } else { new_names(edit count, size).join(" ") }
    })

    forks.add("fork X{fork}: {branches.join(" | ")}\n")
    lead_in = new_names(edit count, rng.between(1, 3))
    after = if is_loop {
      lead_in[lead_in.size - 1]
    } else {
      ["F", "S", "e{fork}"][min(rng.below(9), 2)]
    }

    for edit steps in stages { steps.extend(lead_in) }
    for stage in rng.sample(List.filled_by(stages.size, n => n), branch_count) {
      for _ in 0..1 + Int(is_loop) { stages[stage].extend(["X{fork}", after]) }
    }
  }

  declared = List.filled_by(count, n => "{n}").join(" ")
  routes = stages.map(steps => "stage {steps.join(" ")} Z\n").join("")
  "teams {rng.between(1, 5)}\ncheckpoints S F Z e0 e1 e2 e3 {declared}\n{forks}{routes}"
}

// The test runs with both kinds of small plan.
pub fn each_small(seed: Int) -> Text { each(sample(seed).text, spread_out(seed)) }

// A relay with as many stages and branches as a real one, which fills a panel or overflows it.
// Every stage has the same route, and some have a butterfly.
pub fn full_size(seed: Int) -> Text {
  var rng = random.new(seed), forks = "", count = 0, route = List<Text>.filled(1, "S")
  stages = rng.between(5, 9)
  for fork in 0..rng.between(2, 3) {
    laps = [1, 1, 2, 3][rng.below(4)]
    branches = List.filled_by(if laps == 1 { stages } else { laps }, _ => {
      new_names(edit count, rng.between(1, 3)).join(" ")
    })

    forks.add("fork X{fork}: {branches.join(" | ")}\n")
    hub = route[route.size - 1]
    for _ in 1..laps { route.extend(["X{fork}", hub]) }
    route.push("X{fork}")
    route.extend(if laps == 1 { new_names(edit count, rng.between(1, 2)) } else { [hub] })
  }

  declared = List.filled_by(count, n => "{n}").join(" ")
  "teams {rng.between(10, 30)}\ncheckpoints S F {declared}\n{forks}"
    + "stage {route.join(" ")} F\n".repeat(stages)
}

// A plan whose forks are too far apart for a sequence of 3 to reach from one to the next. So the
// overlap doesn't depend on how they're combined. There are at least two courses for each team.
pub fn roomy(seed: Int) -> Text {
  var rng = random.new(seed), forks = "", count = 0, route = "S"
  (stages, fork_count) = (rng.between(2, 4), rng.between(3, 5))
  for fork in 0..fork_count {
    branches = List.filled_by(stages, _ => new_names(edit count, rng.between(1, 2)).join(" "))
    forks.add("fork X{fork}: {branches.join(" | ")}\n")
    route.add(" X{fork} {new_names(edit count, 2).join(" ")}")
  }

  teams = rng.between(2, min(stages.pow(fork_count) / 2, 40))
  declared = List.filled_by(count, n => "{n}").join(" ")
  "teams {teams}\ncheckpoints S {declared}\n{forks}" + "stage {route}\n".repeat(stages)
}

fn new_names(edit count: Int, size: Int) -> List<Text> {
  count += size
  List.filled_by(size, n => "{count - size + n}")
}
