// What the reader knows between a game's cells and its ends, and why the two agree.
part of scoresheet

spec fn Entry.score(self) -> Int {
  if self is :stones(stones) { stones } else { 0 }
}

spec fn Entry.is_unplayed(self) -> Bool { self is :empty | :crossed_out }

spec fn has_entries(row: Row, layout: Layout, entries: [Entry]) -> Bool {
  total = 3 + layout.ends
  row.cells.size == total + (if layout.has_total { 1 } else { 0 })
    and (row.cells[2] == "*" or row.cells[2] == "")
    and entries.size == layout.ends
    and (every at, entry in entries { read_entry(row.cells[3 + at]) == entry })
    and if layout.has_total and row.cells[total] != "" {
      row.cells[total].to_int() is some(n) and n == entries.sum(entry => entry.score())
    }
}

spec fn is_end_of(top: Entry, bottom: Entry, end: End) -> Bool {
  top != :crossed_out
    and bottom != :crossed_out
    and (top != :empty or bottom != :empty)
    and top.score() == stones_for(end, :top)
    and bottom.score() == stones_for(end, :bottom)
}

spec fn joins_to(top: LineScore, bottom: LineScore, game: Game) -> Bool {
  top.has_hammer == (game.first_hammer == :top)
    and bottom.has_hammer == (game.first_hammer == :bottom)
    and game.ends.size <= top.entries.size
    and bottom.entries.size == top.entries.size
    and (every at, end in game.ends { is_end_of(top.entries[at], bottom.entries[at], end) })
    and every at in game.ends.size..top.entries.size {
      top.entries[at].is_unplayed() and bottom.entries[at].is_unplayed()
    }
}

// Whether one team's entries have its score for each end of the game, and nothing after that.
spec fn has_scores(entries: [Entry], game: Game, team: Team) -> Bool {
  game.ends.size <= entries.size
    and (every at, end in game.ends {
      entries[at] != :crossed_out and entries[at].score() == stones_for(end, team)
    })
    and every at in game.ends.size..entries.size { entries[at].is_unplayed() }
}

proof fn totals_agree(entries: [Entry], game: Game, team: Team, count: Int) {
  require has_scores(entries, game, team), 0 <= count <= entries.size
  claim entries[..count].sum(entry => entry.score())
    == game.ends[..min(count, game.ends.size)].sum(end => stones_for(end, team))

  if count > 0 { totals_agree(entries, game, team, count - 1) }
}

proof fn row_by_entries(row: Row, layout: Layout, entries: [Entry], game: Game, team: Team) {
  require has_entries(row, layout, entries)
  claim shows(row, layout, game, team)
    == (has_scores(entries, game, team) and (row.cells[2] == "*") == (team == game.first_hammer))

  if has_scores(entries, game, team) { totals_agree(entries, game, team, entries.size) }
}

proof fn record_by_entries(
  top: Row,
  bottom: Row,
  layout: Layout,
  upper: LineScore,
  lower: LineScore,
  game: Game,
) {
  require has_entries(top, layout, upper.entries), upper.has_hammer == (top.cells[2] == "*")
  require has_entries(bottom, layout, lower.entries), lower.has_hammer == (bottom.cells[2] == "*")
  require is_filled_in(top) or not lower.has_played_end()
  require is_filled_in(bottom) or not upper.has_played_end()
  claim is_record_of(top, bottom, layout, game) == joins_to(upper, lower, game)

  row_by_entries(top, layout, upper.entries, game, :top)

  // The other team's row goes the same way.
  row_by_entries(bottom, layout, lower.entries, game, :bottom)
}
