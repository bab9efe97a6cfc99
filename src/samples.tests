// Random plans for the tests.
import random

// A plan's text, and the legs that it asks of every team, sorted.
pub data Sample { text: Text, teams: Int, stages: Int, legs: List<Text> }

const names: List<Text> = ["a", "b", "c", "d", "e"]

// There are few checkpoints, so that sequences repeat, even within one course. The forks have
// direct legs, loops and equal branches, and a stage may visit a fork several times or visit none.
pub fn sample(seed: Int) -> Sample {
  var rng = random.new(seed), legs = List<Text>()
  teams = rng.between(1, 5)
  var text = "teams {teams}\ncheckpoints S F {names.join(" ")}\n"
  var stages = List.filled(rng.between(1, 3), List<Text>.filled(1, "S"))
  for fork in 0..rng.between(0, 3) {
    (from, to) = (names[rng.below(names.size)], names[rng.below(names.size)])
    branches = List.filled_by(rng.between(2, 3), _ => random_branch(edit rng, from, to))
    spelled = branches.map(branch => if branch.is_empty() { "-" } else { branch.join(" ") })
    text.add("fork X{fork}: {spelled.join(" | ")}\n")
    for branch in branches.repeat(rng.between(1, 2)) {
      edit steps = stages[rng.below(stages.size)]
      go_to(edit steps, from, edit legs)
      steps.extend(["X{fork}", to])
      legs.extend(legs_of([from] + branch + [to]))
    }
  }

  for edit steps in stages {
    go_to(edit steps, "F", edit legs)
    text.add("stage {steps.join(" ")}\n")
  }

  Sample { text, teams, stages: stages.size, legs: legs.sorted() }
}

pub fn legs_of(course: [Text]) -> List<Text> {
  List.filled_by(course.size - 1, i => "{course[i]} {course[i + 1]}")
}

fn go_to(edit steps: List<Text>, name: Str, edit legs: List<Text>) {
  if steps[steps.size - 1] == name { return }
  legs.push("{steps[steps.size - 1]} {name}")
  steps.push(name)
}

fn random_branch(edit rng: random.Rng, from: Str, to: Str) -> List<Text> {
  loop {
    branch = List<Text>.filled_by(rng.below(4), _ => names[rng.below(names.size)])
    path = List<Text>.filled(1, from) + branch + List<Text>.filled(1, to)
    if path.chunks_by(name => name[..]).size == path.size { return branch }
  }
}
