import ./samples { described, small_tally, tally_of }

fn best(tally: Tally, ends_left: Size, lead: i32, shot: Percent = 50) -> List<Call> {
  best_calls(WinTable.new(tally, ends_left), Situation { ends_left, lead }, all_three(shot))
}

test "each call's chance, worked out by hand" {
  chances = WinTable.new(small_tally(), 1)
  level = Situation { ends_left: 2, lead: 0 }
  expect call_chance(chances, level, :take_one).fraction() == "3/5"
  expect call_chance(chances, level, :blank).fraction() == "4/5"

  // 1/4 * 14/15 + 3/4 * 2/5
  expect call_chance(chances, level, :go_for_two(25)).fraction() == "8/15"
}

test "level with two ends left, keep the last stone unless the two is nearly sure" {
  expect best(small_tally(), 2, 0) == [:blank]
  expect best(small_tally(), 2, 0, shot: 75) == [:blank, :go_for_two(75)]
  expect best(small_tally(), 2, 0, shot: 76) == [:go_for_two(76)]
}

test "one down in the last end, the shot has to beat stealing an extra end" {
  expect best(small_tally(), 1, -1, shot: 19) == [:take_one]
  expect best(small_tally(), 1, -1, shot: 20) == [:take_one, :go_for_two(20)]
  expect best(small_tally(), 1, -1, shot: 21) == [:go_for_two(21)]
}

test "the shot that's needed is the first to beat both safe calls" {
  chances = WinTable.new(small_tally(), 1)
  expect shot_needed(chances, Situation { ends_left: 2, lead: 0 }) == 76
  expect shot_needed(chances, Situation { ends_left: 1, lead: -1 }) == 21
  expect shot_needed(chances, Situation { ends_left: 1, lead: -2 }) == 1
  expect shot_needed(chances, Situation { ends_left: 1, lead: 0 }) is none
}

test "a difference too small for a float still decides" {
  huge = 1 << 55
  expect best(tally_of([(1, huge), (-1, huge + 1)]), 1, -1) == [:take_one]
  expect best(tally_of([(1, huge + 1), (-1, huge)]), 1, -1) == [:go_for_two(50)]
}

test "every call ties when the game is already won or lost" {
  expect best(small_tally(), 1, each(i32.min_value(), -3, 2, i32.max_value())) == all_three(50)
}

test "a described shot's chance is the average over its results" {
  chances = WinTable.new(small_tally(), 1)
  shot = described("S", [(2, 10), (1, 20), (0, 30), (-1, 40)])

  // 1/10 * 14/15 + 2/10 * 3/5 + 3/10 * 4/5 + 4/10 * 2/5
  expect call_chance(chances, Situation { ends_left: 2, lead: 0 }, shot).fraction() == "46/75"
}

test "a shot that ties the game keeps the last stone only if it gave up the points" {
  chances = WinTable.new(small_tally(), 0)
  shot = described("S", [(8, 50), (-8, 50)])
  expect call_chance(chances, Situation { ends_left: 1, lead: -8 }, shot).fraction() == "1/10"
  expect call_chance(chances, Situation { ends_left: 1, lead: 8 }, shot).fraction() == "9/10"
}
