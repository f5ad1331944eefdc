import ./samples { shot_of, small_tally, tally_of }
import ./shots { Percent, Shot }

fn doubt_about(tally: Tally, ends_left: Size, lead: i32, min_ends: Size = 100) -> Doubt? {
  evidence = Evidence.new(WinTable.new(tally, ends_left - 1), min_ends)
  Advice.of(evidence, Situation { ends_left, lead }, :three_calls(50, :give_all)).doubt
}

// 100 ends, of which 80 are decisive.
fn club_tally() -> Tally { tally_of([(3, 1), (2, 29), (1, 30), (0, 20), (-1, 20)]) }

test "advice is marked below the minimum, and not at it" {
  expect doubt_about(club_tally(), 2, 0, min_ends: 101) == :few_ends(100)
  expect doubt_about(club_tally(), 2, 0, min_ends: 100) is none
}

test "blanks are no evidence about an extra end" {
  expect doubt_about(club_tally(), 1, -1, min_ends: 81) == :few_ends(80)
  expect doubt_about(club_tally(), 1, -1, min_ends: 80) is none
}

test "advice that hangs on one freak end is marked, however many there are" {
  // Seven down with two to play, the only hope is a two and then the club's one steal of five.
  tally = tally_of([(2, 3000), (1, 3000), (-1, 2000), (-5, 1)])
  expect doubt_about(tally, 2, -7) == :overturned_by(-5)
  expect doubt_about(tally, 2, -2) is none
}

test "the only decisive end can't be trusted, even with no minimum" {
  expect doubt_about(tally_of([(1, 1), (0, 9)]), 3, 0, min_ends: 0) == :overturned_by(1)
}

test "advice that the scoreboard settles needs no records" {
  expect doubt_about(small_tally(), 1, each(-3, -2, 0, 1, 2)) is none
}

test "with no steal on record, even a level last end is in doubt" {
  expect doubt_about(tally_of([(1, 5)]), 1, 0) == :few_ends(5)
}

fn last_end_doubt(tally: Tally, lead: i32, repertoire: Repertoire) -> Doubt? {
  evidence = Evidence.new(WinTable.new(tally, 0), 100)
  Advice.of(evidence, Situation { ends_left: 1, lead }, repertoire).doubt
}

fn own_shots(shots: [Shot]) -> Repertoire { :from_file(shots.map(shot => Frozen.of(shot))) }

fn draw_or_hit(hit_scores: Percent) -> Repertoire {
  own_shots([
    shot_of("D", "draw", [(1, 80), (-1, 20)]),
    shot_of("H", "hit", [(1, hit_scores), (0, 100 - hit_scores)]),
  ])
}

test "described shots aren't settled if the best turns on the extra end" {
  expect last_end_doubt(small_tally(), 0, draw_or_hit(each(0, 70, 79))) == :few_ends(5)
}

test "described shots are settled if they only tie when an extra end is certain" {
  expect last_end_doubt(small_tally(), 0, draw_or_hit(80)) is none
  expect last_end_doubt(tally_of([(each(1, -1), 5)]), 0, draw_or_hit(80)) == :few_ends(5)
}

test "one down can be settled for described shots, and never for the three calls" {
  certain = own_shots([
    shot_of("1", "take one", [(1, 100)]),
    shot_of("B", "blank", [(0, 100)]),
    shot_of("2", "go for two", [(2, 100)]),
  ])
  expect last_end_doubt(small_tally(), -1, certain) is none
  expect last_end_doubt(small_tally(), -1, :three_calls(100, :give_all)) == :few_ends(5)
}

fn one_call(tally: Tally, ends_left: Size, lead: i32, shot: Percent = 50) -> List<Call> {
  evidence = Evidence.new(WinTable.new(tally, ends_left), 100)
  Advice.of(evidence, Situation { ends_left, lead }, :three_calls(shot, :give_simplest)).calls
}

test "take one is simplest, then blank, then go for two" {
  expect one_call(small_tally(), 1, each(1, 2, i32.max_value())) == [:take_one]
  expect one_call(small_tally(), 1, -1, shot: 20) == [:take_one]
  expect one_call(small_tally(), 2, 0, shot: 75) == [:blank]
  expect one_call(small_tally(), 2, 0, shot: 76) == [:go_for_two(76)]
}

test "there's no one call when the scoreboard or the records leave no hope" {
  expect one_call(small_tally(), 1, each(-3, i32.min_value())) == all_three(50)
  expect one_call(small_tally(), 1, -2, shot: 0) == all_three(0)

  // With no steal on record, tying the game only loses the extra end.
  expect one_call(tally_of([(1, 5)]), 1, -2) == all_three(50)
}

test "the slightest hope earns one call" {
  expect one_call(tally_of([(1, 1 << 55), (-1, 1)]), 1, -1, shot: 0) == [:take_one]
}
