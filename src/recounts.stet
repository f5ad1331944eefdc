// The win table worked out again with one end struck out, once for each result that's on record.
import ./game { Points, stones_per_team }
import ./win_table { WinTable }

// The table as it would be without one recorded end, or none if that was the only decisive one.
type Recount { struck: Points, chances: WinTable? }

spec fn Recount.is_of(self, full: WinTable) -> Bool {
  full.tally.count(@struck) > 0 and match @chances {
    some(chances) =>
      chances.ends() == full.ends() and chances.tally == full.tally.without_one(@struck)
    none => full.tally.without_one(@struck).decisive_ends() == 0
  }
}

pub type Recounts { lowest_first: List<Recount> }
  claim every at, recount in @lowest_first {
    every earlier in 0..at { @lowest_first[earlier].struck < recount.struck }
  }

pub spec fn Recounts.are_of(self, full: WinTable) -> Bool {
  (every recount in @lowest_first { recount.is_of(full) }) and every struck: Points {
    full.tally.count(struck) == 0 or any recount in @lowest_first { recount.struck == struck }
  }
}

pub fn Recounts.of(full: WinTable) -> Recounts {
  claim result.are_of(full)

  var lowest_first = List<Recount>()
  for struck in -stones_per_team..=stones_per_team {
    if full.tally.count(struck) > 0 { lowest_first.push(recount_without(full, struck)) }
  }

  Recounts { lowest_first }
}

fn recount_without(full: WinTable, struck: Points) -> Recount {
  require full.tally.count(struck) > 0
  claim result.struck == struck and result.is_of(full)

  rest = full.tally.without_one(struck)
  chances = WinTable.new(rest, full.ends()) catch win_table.NoDecisiveEnd(_) {
    return Recount { struck, chances: none }
  }

  Recount { struck, chances }
}

// Returns the lowest result of which one fewer would change an answer, or leave no table at all.
// `is_changed` says whether a recounted table has another answer.
pub fn Recounts.lowest_to_change(self, is_changed: fn(WinTable) -> Bool) -> Points? {
  for recount in @lowest_first {
    chances = recount.chances else return recount.struck
    if is_changed(chances) { return recount.struck }
  }

  none
}
