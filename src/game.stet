// A game of curling as its scoresheet records it, and the rule for who throws last.

pub const stones_per_team = 8

// The two teams, by their rows on the scoresheet.
pub type Team = top | bottom

pub type Stones = Int where 1 <= it <= stones_per_team
pub type End = blank | scored(Team, Stones)
pub data Game { first_hammer: Team, ends: List<End> }

// The result of an end for the team with the last stone, which curlers call the hammer. It's
// negative if the other team stole.
pub type Points = Int where -stones_per_team <= it <= stones_per_team

pub table opponent(team: Team) -> Team {
  :top    => :bottom
  :bottom => :top
}

fn hammer_after(hammer: Team, end: End) -> Team {
  claim match end {
    :blank => result == hammer
    :scored(scorer, _) => result != scorer
  }

  match end {
    :blank => hammer
    :scored(scorer, _) => opponent(scorer)
  }
}

// Returns what `team` scored in this end, less what it conceded.
pub fn End.points_for(self, team: Team) -> Points {
  claim self is not :blank or result == 0
  claim if self is :scored(scorer, stones) {
    result == if scorer == team { stones } else { -stones }
  }

  match self {
    :blank => 0
    :scored(scorer, stones) => if scorer == team { stones } else { -stones }
  }
}

// Who throws last once `played` ends are over: the team that conceded most recently, or the one
// that began with the hammer if nobody has scored.
pub spec fn hammer_in(game: Game, played: Int) -> Team {
  if played <= 0 or played > game.ends.size { return game.first_hammer }
  match game.ends[played - 1] {
    :blank => hammer_in(game, played - 1)
    :scored(:top, _) => :bottom
    :scored(:bottom, _) => :top
  }
}

// Returns the result of each end, from the side of the team that threw last in it.
pub fn Game.results(self) -> List<Points> {
  claim result.size == @ends.size
  claim every at, end in @ends { result[at] == end.points_for(hammer_in(self, at)) }

  var results = List<Points>(), hammer = @first_hammer
  for at, end in @ends {
    invariant hammer == hammer_in(self, at)

    results.push(end.points_for(hammer))
    hammer = hammer_after(hammer, end)
  }

  results
}

test "the last stone passes on a score, and stays after a blank or a steal" {
  ends: List<End> = [
    :blank,
    :scored(:top, 2),
    :scored(:top, 1),
    :blank,
    :scored(:bottom, 3),
    :scored(:top, 1),
  ]
  expect Game { first_hammer: :top, ends }.results() == [0, 2, -1, 0, 3, 1]
  expect Game { first_hammer: :bottom, ends }.results() == [0, -2, -1, 0, 3, 1]
}
