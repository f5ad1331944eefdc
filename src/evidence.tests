import ./advice { three_calls }
import ./samples { small_tally, tally_of }

fn doubt_about(tally: Tally, ends_left: Size, lead: i32, min_ends: Size = 100) -> Doubt? {
  adviser = Adviser.new(WinTable.new(tally, ends_left - 1), min_ends)
  adviser.advise(Situation { ends_left, lead }, three_calls(50)).doubt
}

// 100 ends, of which 80 are decisive.
fn club_tally() -> Tally { tally_of([(3, 1), (2, 29), (1, 30), (0, 20), (-1, 20)]) }

test "advice is marked below the minimum, and not at it" {
  expect doubt_about(club_tally(), 2, 0, min_ends: 101) == :few_ends(100)
  expect doubt_about(club_tally(), 2, 0, min_ends: 100) is none
}

test "blanks are no evidence about an extra end" {
  expect doubt_about(club_tally(), 1, -1, min_ends: 81) == :few_ends(80)
  expect doubt_about(club_tally(), 1, -1, min_ends: 80) is none
}

test "advice that hangs on one freak end is marked, however many there are" {
  // Seven down with two to play, the only hope is a two and then the club's one steal of five.
  tally = tally_of([(2, 3000), (1, 3000), (-1, 2000), (-5, 1)])
  expect doubt_about(tally, 2, -7) == :one_end(-5)
  expect doubt_about(tally, 2, -2) is none
}

test "the only decisive end can't be trusted, even with no minimum" {
  expect doubt_about(tally_of([(1, 1), (0, 9)]), 3, 0, min_ends: 0) == :one_end(1)
}

test "advice that the scoreboard settles needs no records" {
  expect doubt_about(small_tally(), 1, each(-3, -2, 0, 1, 2)) is none
}

test "with no steal on record, even a level last end is in doubt" {
  expect doubt_about(tally_of([(1, 5)]), 1, 0) == :few_ends(5)
}
