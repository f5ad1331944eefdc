import ./samples { described, small_tally }

// Whether the next best is in doubt when level in the last end, where a certain one is best.
// With no minimum, only striking out an end can put it in doubt.
fn is_doubted_below_a_certain_one(tally: Tally, others: [Call]) -> Bool {
  var choices: List<Call> = [described("C", [(1, 100)])]
  choices.extend(others)
  evidence = Evidence.new(WinTable.new(tally, 0), min_ends: 0)
  doubts_next_best(evidence, Situation { ends_left: 1, lead: 0 }, choices)
}

test "a cost that one end moves by exactly 5 is steady, and by any more is in doubt" {
  // Without the one steal, a blank would win 100 times in 100, and not 80.
  expect not is_doubted_below_a_certain_one(small_tally(), [described("H", [(0, 25), (-1, 75)])])
  expect is_doubted_below_a_certain_one(small_tally(), [described("H", [(0, 26), (-1, 74)])])
}

test "a next best is in doubt if one end changes its keys, however little its cost moves" {
  // Without the one steal, the hit would tie with the certain one, or else pass the draw.
  hit = described("H", [(1, 90), (0, 10)])
  expect is_doubted_below_a_certain_one(small_tally(), [hit])

  draw = described("D", [(1, 89), (-1, 11)])
  risky_hit = described("H", [(1, 80), (0, 10), (-1, 10)])
  expect is_doubted_below_a_certain_one(small_tally(), [draw, risky_hit])
}

test "a next best that the scoreboard settles isn't in doubt, even without the only steal" {
  // The hit would only catch up with the draw if an extra end were certain.
  draw = described("D", [(1, 90), (-1, 10)])
  hit = described("H", [(1, 80), (0, 10), (-1, 10)])
  expect not is_doubted_below_a_certain_one(small_tally(), [draw, hit])
}
