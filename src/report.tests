import random
import ./plain

// Its teams need several jobs, and its text several writes.
test "a report that's made in pieces is the plain one" {
  route = "S X " + "M N ".repeat(400) + "F"
  forks = "checkpoints S M N F a b\n"
  relay = plan.parse("teams 50\n{forks}fork X: a | b a\n" + "stage {route}\n".repeat(2))
  expect relay.teams > teams_per_job(relay) * jobs_per_write

  var rng = random.new(1), text = List<u8>()
  dealt = Draw.deal(relay, edit rng)
  Report.new(relay, dealt, Packing.new(relay.names.size, 3)).write(piece => text.extend(piece))
  expect text.utf8() == plain.report(relay, dealt, 3)
}
