import ./plain
import ./setups { Dealt }

// Its teams need several jobs, and its text several writes.
test "a report that's made in pieces is the plain one" {
  route = "S X " + "M N ".repeat(400) + "F"
  forks = "checkpoints S M N F a b\n"
  plan_text = "teams 50\n{forks}fork X: a | b a\n" + "stage {route}\n".repeat(2)
  Dealt { relay, packing, dealt, .. } = setups.deal(plan_text, seed: 1, length: 3)
  expect relay.teams() > teams_per_job(relay) * jobs_per_write

  var text = List<u8>()
  Report.new(relay, dealt, packing).write(piece => text.extend(piece))
  expect text.utf8() == plain.report(relay, dealt, 3)
}

test "a team with other legs is noticed, whichever job it's in" {
  route = "S X " + "M N ".repeat(400) + "Y F"
  forks = "checkpoints S M N F a b c d\nfork X: a | b\nfork Y: c | d\n"
  text = "teams 12\n{forks}" + "stage {route}\n".repeat(2)
  var Dealt { relay, dealt, .. } = setups.deal(text, seed: 1)
  expect relay.teams() > teams_per_job(relay)
  expect teams_run_same_legs(relay, dealt)

  // Swapping between two forks makes the team run one branch of each twice.
  team = each(0..12)
  dealt.swap(team, 0, if dealt.row(team)[0] == dealt.row(team)[1] { 3 } else { 1 })
  expect not teams_run_same_legs(relay, dealt)
}
