import ./search
import ./setups { Started }

test "a wrong count is noticed, even if the total is right" {
  text = "teams 3\ncheckpoints S F a b\nfork X: a | b\nstage S X F\nstage S X F"
  Started { relay, packing, start } = setups.start_search(text, seed: 1, length: 3)
  right = search.run(relay, packing, 5, start)
  fresh = Report.new(relay, right.draw, packing)
  expect right.agrees_with(fresh)
  expect not Outcome { ..right, overlap: right.overlap + 1 }.agrees_with(fresh)

  // Two teams take one branch on the first stage, and one takes the other.
  [(twice, _), (once, _)] = fresh.stages[0] else panic("there's a sequence for each branch")
  changes: List<(List<u64>, List<u64>)> = [
    ([twice], [once]),
    ([once], []),
    ([], [0]),
    ([once], [0]),
  ]
  (removed, added) = changes[each(0..changes.size)]
  var wrong = copy right
  wrong.tables[0].exchange_and_keep(0, removed, added)
  expect wrong.tables[0].pairs == right.tables[0].pairs
  expect not wrong.agrees_with(fresh)
  expect right.tables[0].is_sum_of(right.tables) and not right.tables[0].is_sum_of(wrong.tables)
}
