// Exact win chances for every score, worked backward from the end of the game.
//
// Each end is taken to be a fresh draw from the recorded ends. So a chance is a count of the ways
// to win out of all the ways that the game can go, and chances with the same number of ends left
// share a denominator.
import big { Integer }
import ./chance { Chance }
import ./game { stones_per_team }
import ./tally { Tally, result_count }

part proofs/win_table

// Where one team stands before an end. With no ends left, a level game goes to extra ends.
pub data Position { ends_left: Size, lead: Int, has_hammer: Bool }

// ## What a chance means

// The number of equally likely ways that the rest of the game can go.
pub spec fn all_ways(tally: Tally, ends_left: Int) -> Int {
  if ends_left <= 0 { tally.decisive_ends() } else { all_ways(tally, ends_left - 1) * tally.ends() }
}

// How many of those ways a team wins. This follows that one team through the game, and doesn't
// assume that it wins whatever the other team doesn't.
pub spec fn winning_ways(tally: Tally, ends_left: Int, lead: Int, has_hammer: Bool) -> Int {
  decreases (max(ends_left, 0), result_count + 1)

  if ends_left > 0 {
    return ways_through(tally, ends_left, lead, has_hammer, result_count)
  }

  if lead > 0 { return tally.decisive_ends() }
  if lead < 0 { return 0 }
  if has_hammer { tally.scored_ends() } else { tally.stolen_ends() }
}

// The winning ways in which the next end has one of the first `results` results of the tally.
pub spec fn ways_through(
  tally: Tally,
  ends_left: Int,
  lead: Int,
  has_hammer: Bool,
  results: Int,
) -> Int {
  decreases (max(ends_left, 0), max(results, 0))

  if ends_left <= 0 or results <= 0 or results > result_count { return 0 }
  hammer_points = results - 1 - stones_per_team
  gain = if has_hammer { hammer_points } else { -hammer_points }
  has_next_hammer = if gain == 0 { has_hammer } else { gain < 0 }
  ways_through(tally, ends_left, lead, has_hammer, results - 1)
    + winning_ways(tally, ends_left - 1, lead + gain, has_next_hammer) * tally.count(hammer_points)
}

// ## The table

// The chances of the team with the hammer, with one number of ends left. `wins` has an entry for
// each lead from -reach to reach. Any wider gap is more than the ends that are left can close.
type Row { ends_left: Size, ways: Integer, wins: List<Integer> }

fn reach(ends_left: Size) -> Int { stones_per_team * ends_left }

spec fn Row.is_exact(self, tally: Tally, ends_left: Int) -> Bool {
  @ends_left == ends_left
    and @wins.size == 2 * reach(@ends_left) + 1
    and @ways.value() == all_ways(tally, ends_left)
    and every at, wins in @wins {
      wins.value() == winning_ways(tally, ends_left, at - reach(@ends_left), true)
    }
}

// The index of a row is its number of ends left.
pub type WinTable { pub readonly tally: Tally, rows: List<Row> }
  claim @tally.decisive_ends() > 0 and @rows.size > 0
  claim every ends_left, row in @rows { row.is_exact(@tally, ends_left) }

// If every recorded end was blank, extra ends would go on forever.
pub type NoDecisiveEnd {}

pub fn WinTable.new(tally: Tally, ends: Size) -> WinTable {
  claim fails == (tally.decisive_ends() == 0)
  claim if succeeds { result.tally == tally and result.ends() == ends }

  if tally.decisive_ends() == 0 { fail NoDecisiveEnd {} }

  var rows: List<Row> = [last_row(tally)]
  for latest in 0..ends {
    invariant rows.size == latest + 1

    rows.push(row_before(rows[latest], tally))
  }

  WinTable { tally, rows }
}

// The most ends left that the table covers.
pub fn WinTable.ends(self) -> Size { @rows.size - 1 }

pub fn WinTable.chance(self, position: Position) -> Chance {
  require position.ends_left <= @ends()
  claim result.whole.value() == all_ways(@tally, position.ends_left)
  claim result.part.value()
    == winning_ways(@tally, position.ends_left, position.lead, position.has_hammer)

  proof ways_total(@tally, position.ends_left, position.lead, position.has_hammer)
  proof some_way_exists(@tally, position.ends_left)
  row = @rows[position.ends_left]
  Chance.new(row.wins_for(position.lead, position.has_hammer), row.ways)
}

// A blank extra end leads to another with the same hammer, so the first decisive end settles it.
fn last_row(tally: Tally) -> Row {
  claim result.is_exact(tally, 0)

  Row {
    ends_left: 0,
    ways: Integer.from_int(tally.decisive_ends()),
    wins: [Integer.from_int(tally.scored_ends())],
  }
}

fn row_before(next: Row, tally: Tally) -> Row {
  proved require next.is_exact(tally, next.ends_left)
  claim result.is_exact(tally, next.ends_left + 1)

  ends_left = next.ends_left + 1
  widest = reach(ends_left)
  var wins = List<Integer>()
  for lead in -widest..widest + 1 {
    invariant wins.size == lead + widest

    wins.push(wins_before(next, tally, lead))
  }

  Row { ends_left, ways: next.ways.mul_int(tally.ends()), wins }
}

// Adds up the ways to win with the hammer and this lead, over each result that the end can have.
fn wins_before(next: Row, tally: Tally, lead: Int) -> Integer {
  proved require next.is_exact(tally, next.ends_left)
  claim result.value() == winning_ways(tally, next.ends_left + 1, lead, true)

  var wins = Integer.from_int(0)
  for at, count in tally.counts {
    invariant wins.value() == ways_through(tally, next.ends_left + 1, lead, true, at)

    if count == 0 { continue }
    points = at - stones_per_team
    wins = wins.add(next.wins_for(lead + points, has_hammer: points <= 0).mul_int(count))
  }

  wins
}

fn Row.wins_for(self, lead: Int, has_hammer: Bool) -> Integer {
  claim every tally: Tally {
    if @is_exact(tally, @ends_left) {
      result.value() == winning_ways(tally, @ends_left, lead, has_hammer)
    }
  } by {
    ways_total(tally, @ends_left, lead, has_hammer)
    out_of_reach(tally, @ends_left, -lead, not has_hammer)
  }

  widest = reach(@ends_left)
  if lead > widest { return @ways }
  if lead < -widest { return Integer.from_int(0) }
  if has_hammer { @wins[widest + lead] } else { @ways.sub(@wins[widest - lead]) }
}

// ## What a user can rely on

pub proof fn chances_total_one(chances: WinTable, ours: Position, theirs: Position) {
  require ours.ends_left <= chances.ends(), theirs.ends_left == ours.ends_left
  require theirs.lead == -ours.lead, theirs.has_hammer != ours.has_hammer
  claim chances.chance(ours).whole.value() == chances.chance(theirs).whole.value()
  claim chances.chance(ours).part.value() + chances.chance(theirs).part.value()
    == chances.chance(ours).whole.value()

  // Each way that the game can go is won by exactly one team.
  ways_total(chances.tally, ours.ends_left, ours.lead, ours.has_hammer)
}

pub proof fn bigger_lead_never_hurts(chances: WinTable, position: Position, bigger: Int) {
  require position.ends_left <= chances.ends(), position.lead <= bigger
  claim chances.chance(position).part.value()
    <= chances.chance(Position { ..position, lead: bigger }).part.value()

  ways_grow(chances.tally, position.ends_left, position.lead, bigger, position.has_hammer)
}

// Playing one more end from level, and another tiebreak if that's blank, gives the same chance as
// the tiebreak. So the tiebreak's chance allows for any number of extra ends.
pub proof fn extra_ends_repeat(tally: Tally, has_hammer: Bool) {
  claim all_ways(tally, 1) == all_ways(tally, 0) * tally.ends()
  claim winning_ways(tally, 1, 0, has_hammer)
    == winning_ways(tally, 0, 0, has_hammer) * tally.ends()

  // The hammer wins by scoring now, or by a blank and then the tiebreak.
  level_last_end(tally, result_count)
  prove winning_ways(tally, 1, 0, true) == tally.scored_ends() * tally.ends()
  ways_total(tally, 1, 0, true)
}
