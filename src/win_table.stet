// Exact win chances for every score, worked backward from the end of the game.
//
// Each end is taken to be a fresh draw from the recorded ends. So a chance is a count of the ways
// to win out of all the ways that the game can go, and chances with the same number of ends left
// share a denominator.
import big { Integer }
import ./chance { Chance }
import ./game { stones_per_team }
import ./tally { Tally }

// Where one team stands before an end. With no ends left, a level game goes to extra ends.
pub data Position { ends_left: Size, lead: Int, has_hammer: Bool }

// The chances of the team with the hammer, with one number of ends left. `wins` has an entry for
// each lead from -reach to reach. Any wider gap is more than the ends that are left can close.
type Row { reach: Int, ways: Integer, wins: List<Integer> }

// The index of a row is its number of ends left.
pub type WinTable { pub readonly tally: Tally, rows: List<Row> }

// If every recorded end was blank, extra ends would go on forever.
pub type NoDecisiveEnd {}

pub fn WinTable.new(tally: Tally, ends: Size) -> WinTable {
  if tally.decisive_ends() == 0 { fail NoDecisiveEnd {} }

  var rows: List<Row> = [last_row(tally)]
  for ends_left in 1..=ends { rows.push(row_before(rows[ends_left - 1], tally)) }

  WinTable { tally, rows }
}

// The most ends left that the table covers.
pub fn WinTable.ends(self) -> Int { @rows.size - 1 }

pub fn WinTable.chance(self, position: Position) -> Chance {
  require position.ends_left <= @ends()

  row = @rows[position.ends_left]
  Chance.new(row.wins_for(position.lead, position.has_hammer), row.ways)
}

// A blank extra end leads to another with the same hammer, so the first decisive end settles it.
fn last_row(tally: Tally) -> Row {
  Row {
    reach: 0,
    ways: Integer.from_int(tally.decisive_ends()),
    wins: [Integer.from_int(tally.scored_ends())],
  }
}

fn row_before(next: Row, tally: Tally) -> Row {
  reach = next.reach + stones_per_team
  var wins = List<Integer>()
  for lead in -reach..=reach { wins.push(wins_before(next, tally, lead)) }

  Row { reach, ways: next.ways.mul_int(tally.ends()), wins }
}

// Adds up the ways to win with the hammer and this lead, over each result that the end can have.
fn wins_before(next: Row, tally: Tally, lead: Int) -> Integer {
  var wins = Integer.from_int(0)
  for at, count in tally.counts {
    if count == 0 { continue }
    points = at - stones_per_team
    wins = wins.add(next.wins_for(lead + points, has_hammer: points <= 0).mul_int(count))
  }

  wins
}

fn Row.wins_for(self, lead: Int, has_hammer: Bool) -> Integer {
  if lead > @reach { return @ways }
  if lead < -@reach { return Integer.from_int(0) }
  if has_hammer { @wins[@reach + lead] } else { @ways.sub(@wins[@reach - lead]) }
}
