import ./game { Points }
import ./samples { small_tally, tally_of }

fn WinTable.fraction(self, ends_left: Size, lead: Int, has_hammer: Bool = true) -> Text {
  @chance(Position { ends_left, lead, has_hammer }).fraction()
}

test "chances that were worked out by hand" {
  chances = WinTable.new(small_tally(), 2)
  expect chances.fraction(0, 0) == "4/5"
  expect chances.fraction(0, 0, has_hammer: false) == "1/5"
  expect chances.fraction(1, 1) == "29/30"  // Only a steal, and then a lost extra end, loses.
  expect chances.fraction(1, -1) == "2/5"   // 2/6 + 2/6 * 1/5
  expect chances.fraction(1, -2) == "1/15"  // 2/6 * 1/5
  expect chances.fraction(1, -3) == "0/1"
  expect chances.fraction(2, 0) == "32/45"  // 2/6 * 14/15 + 2/6 * 3/5 + 1/6 * 4/5 + 1/6 * 2/5
}

test "blanks don't change who wins the extra ends" {
  chances = WinTable.new(tally_of([(1, 3), (-2, 1), (0, each(0, 1, 1_000_000))]), 1)
  expect chances.fraction(0, 0) == "3/4"
  expect chances.fraction(1, 0) == "3/4"
}

test "there's no table without a decisive end" {
  expect WinTable.new(tally_of([(0, each(0, 5))]), 8) fails NoDecisiveEnd {}
}

test "the widest gap that steals of eight can close" {
  chances = WinTable.new(tally_of([(-8, 1), (1, 1)]), 2)
  expect chances.fraction(2, 16) == "7/8"
  expect chances.fraction(2, 17) == "1/1"
  expect chances.fraction(2, Int.min_value(), has_hammer: false) == "0/1"
}

test "a long game stays exact" {
  // The trailing team has to steal one in all 30 ends, and then the extra end.
  chances = WinTable.new(tally_of([(-1, 1), (8, 9)]), 30)
  expect chances.fraction(30, -30, has_hammer: false) == "1/1{"0".repeat(31)}"
}

// Plays out every sequence of the recorded ends between red and yellow. Returns how many of them
// red wins, and how many there are. Extra ends are one more draw, from the ends that weren't blank.
fn play_out(recorded: [Points], ends: Int, red: Int, yellow: Int, red_last: Bool) -> (Int, Int) {
  var wins = 0, games = 0
  for points in recorded {
    if ends == 0 and points == 0 { continue }
    red_scores = if red_last { points > 0 } else { points < 0 }
    yellow_scores = points != 0 and not red_scores
    (won, played) = if ends == 0 {
      (if red > yellow or (red == yellow and red_scores) { 1 } else { 0 }, 1)
    } else if red_scores {
      play_out(recorded, ends - 1, red + points.abs(), yellow, false)
    } else if yellow_scores {
      play_out(recorded, ends - 1, red, yellow + points.abs(), true)
    } else {
      play_out(recorded, ends - 1, red, yellow, red_last)
    }

    wins += won
    games += played
  }

  (wins, games)
}

type FewEnds = Int where 0 <= it <= 3
type Score = Int where 0 <= it <= 26

test "the table agrees with playing out every game" (
  recorded: [Points; 5],
  ends_left: FewEnds,
  red: Score,
  yellow: Score,
  has_hammer: Bool,
) {
  tally = tally_of(recorded.map(points => (points, 1)))
  (wins, games) = play_out(recorded, ends_left, red, yellow, has_hammer)
  if games == 0 {
    expect WinTable.new(tally, 3) fails NoDecisiveEnd {}
    return
  }

  found = WinTable.new(tally, 3).chance(Position { ends_left, lead: red - yellow, has_hammer })
  expect found.part.mul_int(games) == found.whole.mul_int(wins)
}
