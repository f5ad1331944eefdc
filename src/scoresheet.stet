// Reads scoresheets from CSV, with a row for each team and two rows for each game:
//
//     game,team,hammer,1,2,3,4,total
//     Final,Aitken,*,2,0,0,X,2
//     Final,Brodie,,0,0,1,X,1
import ./csv_rows { Explained, Mistake, Row, RowProblem, read_rows }
import ./game { End, Game, Points, Stones, Team, opponent }
import ./names { has_line_break, is_one_line, name_key }

part proofs/scoresheet

pub type Problem =
  | bad_header
  | unnamed_game
  | broken_name
  | repeated_game(first_line: Int)
  | no_opponent
  | unclear_hammer
  | unfilled_row
  | bad_score(end: Int)
  | both_scored(end: Int)
  | half_played(end: Int)
  | after_gap(end: Int)
  | wrong_total(sum: Int)

// A game, and the line of the scoresheet that it begins on.
pub data Record { line: Int, game: Game, key: GameKey }

// What every record of one game agrees on, whichever team is on top. The name alone won't do, since
// each year's bonspiel has its own final.
pub data GameKey { name: Text, first_hammer: Text, opponent: Text, results: List<Points> }

pub Problem is Explained {
  fn message(self) -> Text {
    match self {
      :bad_header => "the header has to be game,team,hammer,1,2,3 and so on, and may end with total"
      :unnamed_game => "this game has no name"
      :broken_name => "a name can't have a line break in it (look for a stray quote)"
      :repeated_game(first_line) => "there's already a game of this name, at line {first_line}"
      :no_opponent => "the next row has to be the other team in this game"
      :unclear_hammer => "exactly one of this game's teams needs a * in the hammer column"
      :unfilled_row => "this team's scores aren't filled in (write a 0 if it never scored)"
      :bad_score(end) => "end {end} has to be a score from 0 to 8, or X if it wasn't played"
      :both_scored(end) => "both teams scored in end {end}"
      :half_played(end) => "end {end} has a score for one team and X for the other"
      :after_gap(end) => "end {end} comes after one that wasn't played (write 0 for a blank end)"
      :wrong_total(sum) => "the total should be {sum}, which is what the ends add up to"
    }
  }
}

// The game, the team and the hammer come before the first end.
const leading_columns = 3

type Layout { ends: Size, has_total: Bool }

// What's written for one team in one end.
type Entry = empty | crossed_out | zero | stones(Stones)

type LineScore { line: Int, has_hammer: Bool, entries: List<Entry> }

// ## What it means for rows to be games

// Whether a cell says that its team scored this many in an end.
spec fn shows_score(cell: Text, stones: Int) -> Bool {
  if stones == 0 {
    cell == "0" or cell == ""
  } else {
    cell.parse_digits(10) is some(n) and n == stones
  }
}

spec fn shows_unplayed(cell: Text) -> Bool { cell == "" or cell == "X" or cell == "x" }

spec fn stones_for(end: End, team: Team) -> Int {
  if end is :scored(scorer, stones) and scorer == team { stones } else { 0 }
}

spec fn shows(row: Row, layout: Layout, game: Game, team: Team) -> Bool {
  total = 3 + layout.ends
  row.cells.size == total + (if layout.has_total { 1 } else { 0 })
    and row.cells[2] == (if team == game.first_hammer { "*" } else { "" })
    and game.ends.size <= layout.ends
    and (every at, end in game.ends { shows_score(row.cells[3 + at], stones_for(end, team)) })
    and (every at in game.ends.size..layout.ends { shows_unplayed(row.cells[3 + at]) })
    and if layout.has_total and row.cells[total] != "" {
      row.cells[total].to_int() is some(n) and n == game.ends.sum(end => stones_for(end, team))
    }
}

// A row with nothing after its hammer column may just not have been typed yet.
spec fn is_filled_in(row: Row) -> Bool {
  any at in 3..row.cells.size { row.cells[at] != "" }
}

spec fn is_record_of(top: Row, bottom: Row, layout: Layout, game: Game) -> Bool {
  shows(top, layout, game, :top)
    and shows(bottom, layout, game, :bottom)
    and (game.ends.size == 0 or (is_filled_in(top) and is_filled_in(bottom)))
    and every at in 0..game.ends.size { top.cells[3 + at] != "" or bottom.cells[3 + at] != "" }
}

// Whether the rows below the header are these games, with two rows each and a name of their own.
spec fn is_sheet_of(rows: [Row], layout: Layout, games: [Game]) -> Bool {
  rows.size == 2 * games.size
    and (every row in rows { has_one_line_names(row) })
    and every at, game in games {
      is_record_of(rows[2 * at], rows[2 * at + 1], layout, game) and has_own_name(rows, at)
    }
}

// Rows that stray quotes have run together can only pass for one if the join is inside a name.
spec fn has_one_line_names(row: Row) -> Bool {
  is_one_line(row.cells[0]) and (row.cells.size < 2 or is_one_line(row.cells[1]))
}

spec fn has_own_name(rows: [Row], game: Int) -> Bool {
  if not 0 <= 2 * game < rows.size - 1 { return false }
  name = game_name(rows[2 * game])
  name != ""
    and game_name(rows[2 * game + 1]) == name
    and every earlier in 0..game { game_name(rows[2 * earlier]) != name }
}

// ## Reading

pub fn read_records(text: Str) -> List<Record> {
  claim if succeeds {
    any read_rows(from) returned rows {
      from == text
        and rows.size > 0
        and is_sheet_of(rows[1..], read_layout(rows[0]), result.map(record => record.game))
    }
  }

  rows = read_rows(text)
  header = rows.first() else fail Mistake.at(1, Problem.bad_header)
  games = pair_up(rows[1..], read_layout(header))
  List.filled_by(games.size, at => record_of(games[at], rows[2 * at + 1], rows[2 * at + 2]))
}

fn record_of(game: Game, top: Row, bottom: Row) -> Record {
  (with_hammer, without) = if game.first_hammer == :top { (top, bottom) } else { (bottom, top) }
  key = GameKey {
    name: game_name(top),
    first_hammer: team_name(with_hammer),
    opponent: team_name(without),
    results: game.results(),
  }

  Record { line: top.line, game, key }
}

fn pair_up(rows: [Row], layout: Layout) -> List<Game> {
  claim if succeeds { is_sheet_of(rows, layout, result) }
  claim every games: List<Game> {
    if is_sheet_of(rows, layout, games) { succeeds }
  }

  var games = List<Game>(), first_lines = Map<Text, Int>()
  for at in 0..rows.size.ceil_div(2) {
    invariant every done, game in games {
      is_record_of(rows[2 * done], rows[2 * done + 1], layout, game)
    }

    invariant every row in rows[..2 * at] { has_one_line_names(row) }
    invariant every done in 0..at { has_own_name(rows, done) }
    invariant every done in 0..at { first_lines.has(game_name(rows[2 * done])) }
    invariant every name, _ in first_lines {
      any done in 0..at { game_name(rows[2 * done]) == name }
    }

    top = rows[2 * at]
    if has_broken_name(top) { fail top.mistake(Problem.broken_name) }
    name = game_name(top)
    if name.is_empty() { fail top.mistake(Problem.unnamed_game) }
    if first_lines.get(name) is some(line) { fail top.mistake(Problem.repeated_game(line)) }
    first_lines[name] = top.line

    bottom = rows.get(2 * at + 1) else fail top.mistake(Problem.no_opponent)
    if has_broken_name(bottom) { fail bottom.mistake(Problem.broken_name) }
    if game_name(bottom) != name { fail top.mistake(Problem.no_opponent) }
    games.push(read_game(top, bottom, layout))
  }

  games
}

fn has_broken_name(row: Row) -> Bool { row.cells.first_items(2).any(name => has_line_break(name)) }

fn game_name(row: Row) -> Text { name_key(row.cells[0]) }

fn team_name(row: Row) -> Text { name_key(row.cells[1]) }

// An unknown column is refused and not skipped, since it might hold an extra end.
fn read_layout(header: Row) -> Layout {
  names = header.cells.map(cell => cell.lower_ascii())
  has_total = names.last() is some(last) and last == "total"
  ends = names.size - leading_columns - if has_total { 1 } else { 0 }

  var expected: List<Text> = ["game", "team", "hammer"]
  for end in 1..=ends { expected.push("{end}") }
  if has_total { expected.push("total") }
  if ends < 1 or names != expected { fail header.mistake(Problem.bad_header) }

  Layout { ends, has_total }
}

// Two rows are read as the game that they show, and are only refused if they show none.
fn read_game(top: Row, bottom: Row, layout: Layout) -> Game {
  claim if succeeds { is_record_of(top, bottom, layout, result) }
  claim every game: Game {
    if is_record_of(top, bottom, layout, game) { succeeds }
  }

  upper = read_line_score(top, layout)
  lower = read_line_score(bottom, layout)
  if is_unfilled(top) and lower.has_played_end() { fail top.mistake(Problem.unfilled_row) }
  if is_unfilled(bottom) and upper.has_played_end() { fail bottom.mistake(Problem.unfilled_row) }

  prove every game: Game {
    is_record_of(top, bottom, layout, game) == joins_to(upper, lower, game)
  } by {
    record_by_entries(top, bottom, layout, upper, lower, game)
  }

  join_line_scores(upper, lower)
}

fn is_unfilled(row: Row) -> Bool { row.cells[leading_columns..].all(cell => cell.is_empty()) }

fn LineScore.has_played_end(self) -> Bool { @entries.any(entry => entry is :zero | :stones(_)) }

fn read_line_score(row: Row, layout: Layout) -> LineScore {
  claim if succeeds {
    has_entries(row, layout, result.entries) and result.has_hammer == (row.cells[2] == "*")
  }

  claim every game: Game, team: Team {
    if shows(row, layout, game, team) { succeeds }
  }

  total_column = leading_columns + layout.ends
  columns = total_column + if layout.has_total { 1 } else { 0 }
  if row.cells.size != columns { fail row.mistake(RowProblem.wrong_length) }

  hammer = row.cells[2]
  if hammer != "*" and hammer != "" { fail row.mistake(Problem.unclear_hammer) }

  var entries = List<Entry>()
  for at, cell in row.cells[leading_columns..total_column] {
    invariant entries.size == at
    invariant every done, entry in entries { read_entry(row.cells[3 + done]) == entry }

    entries.push(read_entry(cell) else fail row.mistake(Problem.bad_score(at + 1)))
  }

  if layout.has_total and row.cells[total_column] != "" {
    sum = entries.sum(entry => if entry is :stones(stones) { Int(stones) } else { 0 })
    prove every game: Game, team: Team {
      if shows(row, layout, game, team) { sum == game.ends.sum(end => stones_for(end, team)) }
    } by {
      prove has_scores(entries, game, team)
      totals_agree(entries, game, team, entries.size)
    }

    if row.cells[total_column].to_int() != sum { fail row.mistake(Problem.wrong_total(sum)) }
  }

  LineScore { line: row.line, has_hammer: hammer == "*", entries }
}

fn read_entry(cell: Str) -> Entry? {
  match cell {
    "" => :empty
    "X" | "x" => :crossed_out
    "0" => :zero
    else => :stones(try Stones.of(try cell.parse_digits(10)))
  }
}

fn join_line_scores(top: LineScore, bottom: LineScore) -> Game {
  require bottom.entries.size == top.entries.size
  claim if succeeds { joins_to(top, bottom, result) }
  claim every game: Game {
    if joins_to(top, bottom, game) { succeeds }
  }

  line = top.line
  if top.has_hammer == bottom.has_hammer { fail Mistake.at(line, Problem.unclear_hammer) }

  var ends = List<End>()
  for at, entry in top.entries {
    // The ends that were played come first.
    invariant every done, end in ends { is_end_of(top.entries[done], bottom.entries[done], end) }

    // Every column since was unplayed.
    invariant every done in ends.size..at {
      top.entries[done].is_unplayed() and bottom.entries[done].is_unplayed()
    }

    number = at + 1
    end: End = match (entry, bottom.entries[at]) {
      (:empty | :crossed_out, :empty | :crossed_out) => continue
      (:crossed_out, _) | (_, :crossed_out) => fail Mistake.at(line, Problem.half_played(number))
      (:stones(_), :stones(_)) => fail Mistake.at(line, Problem.both_scored(number))
      (:stones(stones), _) => :scored(:top, stones)
      (_, :stones(stones)) => :scored(:bottom, stones)
      (:zero, _) | (_, :zero) => :blank
    }

    if ends.size < at { fail Mistake.at(line, Problem.after_gap(number)) }
    ends.push(end)
  }

  Game { first_hammer: if top.has_hammer { Team.top } else { Team.bottom }, ends }
}
