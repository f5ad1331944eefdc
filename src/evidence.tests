import ./calls { three_calls }
import ./samples { described, small_tally, tally_of }
import ./shots { Percent }

fn doubt_about(tally: Tally, ends_left: Size, lead: i32, min_ends: Size = 100) -> Doubt? {
  adviser = Adviser.new(WinTable.new(tally, ends_left - 1), min_ends)
  adviser.advise(Situation { ends_left, lead }, three_calls(50)).doubt
}

// 100 ends, of which 80 are decisive.
fn club_tally() -> Tally { tally_of([(3, 1), (2, 29), (1, 30), (0, 20), (-1, 20)]) }

test "advice is marked below the minimum, and not at it" {
  expect doubt_about(club_tally(), 2, 0, min_ends: 101) == :few_ends(100)
  expect doubt_about(club_tally(), 2, 0, min_ends: 100) is none
}

test "blanks are no evidence about an extra end" {
  expect doubt_about(club_tally(), 1, -1, min_ends: 81) == :few_ends(80)
  expect doubt_about(club_tally(), 1, -1, min_ends: 80) is none
}

test "advice that hangs on one freak end is marked, however many there are" {
  // Seven down with two to play, the only hope is a two and then the club's one steal of five.
  tally = tally_of([(2, 3000), (1, 3000), (-1, 2000), (-5, 1)])
  expect doubt_about(tally, 2, -7) == :one_end(-5)
  expect doubt_about(tally, 2, -2) is none
}

test "the only decisive end can't be trusted, even with no minimum" {
  expect doubt_about(tally_of([(1, 1), (0, 9)]), 3, 0, min_ends: 0) == :one_end(1)
}

test "advice that the scoreboard settles needs no records" {
  expect doubt_about(small_tally(), 1, each(-3, -2, 0, 1, 2)) is none
}

test "with no steal on record, even a level last end is in doubt" {
  expect doubt_about(tally_of([(1, 5)]), 1, 0) == :few_ends(5)
}

fn last_end_doubt(tally: Tally, lead: i32, choices: [Call]) -> Doubt? {
  Adviser.new(WinTable.new(tally, 0), 100).advise(Situation { ends_left: 1, lead }, choices).doubt
}

fn draw_or_hit(hit_scores: Percent) -> List<Call> {
  [described("D", [(1, 80), (-1, 20)]), described("H", [(1, hit_scores), (0, 100 - hit_scores)])]
}

test "described shots aren't settled if the best turns on the extra end" {
  expect last_end_doubt(small_tally(), 0, draw_or_hit(each(0, 70, 79))) == :few_ends(5)
}

test "described shots are settled if they only tie when an extra end is certain" {
  expect last_end_doubt(small_tally(), 0, draw_or_hit(80)) is none
  expect last_end_doubt(tally_of([(each(1, -1), 5)]), 0, draw_or_hit(80)) == :few_ends(5)
}

test "one down can be settled for described shots, and never for the three calls" {
  certain = [described("1", [(1, 100)]), described("B", [(0, 100)]), described("2", [(2, 100)])]
  expect last_end_doubt(small_tally(), -1, certain) is none
  expect last_end_doubt(small_tally(), -1, three_calls(100)) == :few_ends(5)
}

// Whether the next best is shaky when level in the last end, where a certain one is best.
fn is_shaky_below_a_certain_one(tally: Tally, others: [Call]) -> Bool {
  var choices: List<Call> = [described("C", [(1, 100)])]
  choices.extend(others)
  adviser = Adviser.new(WinTable.new(tally, 0), 100)
  adviser.is_next_best_shaky(Situation { ends_left: 1, lead: 0 }, choices)
}

test "a cost that one end moves by exactly 5 is steady, and by any more is shaky" {
  // Without the one steal, a blank would win 100 times in 100, and not 80.
  expect not is_shaky_below_a_certain_one(small_tally(), [described("H", [(0, 25), (-1, 75)])])
  expect is_shaky_below_a_certain_one(small_tally(), [described("H", [(0, 26), (-1, 74)])])
}

test "a next best is shaky if one end changes its keys, however little its cost moves" {
  // Without the one steal, the hit would tie with the certain one, or else pass the draw.
  hit = described("H", [(1, 90), (0, 10)])
  expect is_shaky_below_a_certain_one(small_tally(), [hit])

  draw = described("D", [(1, 89), (-1, 11)])
  risky_hit = described("H", [(1, 80), (0, 10), (-1, 10)])
  expect is_shaky_below_a_certain_one(small_tally(), [draw, risky_hit])
}

test "a next best that the scoreboard settles isn't shaky, even without the only steal" {
  // The hit would only catch up with the draw if an extra end were certain.
  draw = described("D", [(1, 90), (-1, 10)])
  hit = described("H", [(1, 80), (0, 10), (-1, 10)])
  expect not is_shaky_below_a_certain_one(small_tally(), [draw, hit])
}
