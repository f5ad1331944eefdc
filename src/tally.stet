// How often each result of an end was recorded, from the side of the team with the last stone.
import ./game { Game, Points, stones_per_team }

pub const result_count = 2 * stones_per_team + 1

// The counts run from a steal of eight, through a blank, to a score of eight.
pub data Tally { counts: [Size; result_count] = [0; result_count] }

pub fn Tally.of(games: [Game]) -> Tally {
  claim every points: Points {
    result.count(points) == games.sum(game => game.results().count_of(points))
  }

  claim result.ends() == games.sum(game => game.ends.size)

  var tally = Tally {}
  for done, game in games {
    for at, points in game.results() {
      invariant tally.counts.sum() == games[..done].sum(earlier => earlier.ends.size) + at

      tally.counts[points + stones_per_team] += 1
    }
  }

  tally
}

pub fn Tally.count(self, points: Points) -> Size { @counts[points + stones_per_team] }

// The recorded ends whose result was from `low` to `high`.
spec fn Tally.count_between(self, low: Points, high: Points) -> Int {
  decreases max(high - low, 0)

  if low > high { return 0 }
  if low == high { @count(high) } else { @count_between(low, high - 1) + @count(high) }
}

// What a chance means is stated in terms of these totals, so each has a claim of its own.
pub fn Tally.ends(self) -> Int {
  claim result == @count_between(-stones_per_team, stones_per_team)

  @counts.sum()
}

pub fn Tally.stolen_ends(self) -> Int {
  claim result == @count_between(-stones_per_team, -1)

  @counts[..stones_per_team].sum()
}

pub fn Tally.scored_ends(self) -> Int {
  claim result == @count_between(1, stones_per_team)

  @counts[stones_per_team + 1..].sum()
}

// The ends that weren't blank, which are the ones that could settle a tie.
pub fn Tally.decisive_ends(self) -> Int {
  claim result == @ends() - @count(0)

  @scored_ends() + @stolen_ends()
}

pub fn Tally.without_one(self, struck: Points) -> Tally {
  require @count(struck) > 0
  claim every points: Points {
    result.count(points) == @count(points) - if points == struck { 1 } else { 0 }
  }

  var rest = self
  rest.counts[struck + stones_per_team] -= 1
  rest
}

test "each game starts again from its own first hammer" {
  tally = Tally.of([
    Game { first_hammer: :top, ends: [:scored(:top, 2), :blank, :scored(:top, 8)] },
    Game { first_hammer: :top, ends: [:scored(:top, 2), :scored(:bottom, 8)] },
  ])
  expect tally.counts == [1, 0, 0, 0, 0, 0, 0, 0, 1, 0, 2, 0, 0, 0, 0, 0, 1]
  expect (tally.ends(), tally.scored_ends(), tally.stolen_ends()) == (5, 3, 1)
}
