import csv
import ./samples { Spacing, line_breaks, respaced }

const header = "game,team,hammer,1,2,3\n"

fn read_games(text: Str) -> List<Game> { read_records(text).map(record => record.game) }

fn mistake_in(text: Str) -> Mistake? {
  _ = read_games(text) catch e { return e }
  none
}

fn at_line(line: Int, problem: Problem) -> Mistake { Mistake { line, message: problem.message() } }

test "a game is read from its two rows" {
  expect read_games(header + "Final,Aitken,,2,0,0\nFinal,Brodie,*,0,0,8\n")
    == [Game { first_hammer: :bottom, ends: [:scored(:top, 2), :blank, :scored(:bottom, 8)] }]
}

test "ends that weren't played aren't blanks" {
  unplayed = each("X,X", "x,", ",")
  expect read_games(header + "1,Aitken,*,1,{unplayed}\n1,Brodie,,0,X,\n")
    == [Game { first_hammer: :top, ends: [:scored(:top, 1)] }]
}

test "an empty cell beside a score is a zero" {
  expect read_games(header + "1,Aitken,*,1,,0\n1,Brodie,,,2,\n")
    == [Game { first_hammer: :top, ends: [:scored(:top, 1), :scored(:bottom, 2), :blank] }]
}

test "an unfilled row is refused at its own line, just when the other row has a played end" {
  cells = [each("", "0", "2", "X"), each("", "0", "2", "X"), each("", "0", "2", "X")]
  unfilled_at = each(0, 1)
  var rows: List<Text> = ["1,A,*,{cells.join(",")}"]
  rows.insert(unfilled_at, "1,B,,, ,\"\"")
  text = if each(false, true) {
    header + rows.join("\n")
  } else {
    "game,team,hammer,1,2,3,total\n{rows[0]},\n{rows[1]},"
  }

  if cells.any(cell => cell is "0" | "2") {
    expect mistake_in(text) == at_line(2 + unfilled_at, :unfilled_row)
  } else {
    expect read_games(text)[0].ends == []
  }
}

test "a spreadsheet's habits are accepted" {
  text = "\u{feff}Game,Team,Hammer,1,Total\r\n,,,,\r\nA 1,\"Muir, J\", * ,3,3\r\na 1,Òrd,,0,\r\n"
  expect read_games(text) == [Game { first_hammer: :top, ends: [:scored(:top, 3)] }]
}

test "a header has to name every column in order" {
  text = each(
    "",
    "game,team,hammer",
    "game,team,hammer,total",
    "game,team,1,2",
    "game,team,hammer,1,3",
    "game,team,hammer,1,extra",
  )
  expect mistake_in(text) == at_line(1, :bad_header)
}

test "a score has to be one that eight stones can make" {
  score = each("9", "-1", "+1", "1.5", "two", "99999999999999999999")
  expect mistake_in(header + "1,A,*,1,0,0\n1,B,,0,{score},0") == at_line(3, :bad_score(2))
}

test "a game that can't have happened is refused" {
  expect mistake_in(header + "1,A,*,1,1,0\n1,B,,0,2,0") == at_line(2, :both_scored(2))
  expect mistake_in(header + "1,A,*,1,1,X\n1,B,,0,0,0") == at_line(2, :half_played(3))
  expect mistake_in(header + "1,A,*,1,,0\n1,B,,0,,2") == at_line(2, :after_gap(3))
  expect mistake_in(header + "1,A,*,1,0,0\n1,B,*,0,0,0") == at_line(2, :unclear_hammer)
  expect mistake_in(header + "1,A,,1,0,0\n1,B,,0,0,0") == at_line(2, :unclear_hammer)
  expect mistake_in(header + "1,A,*,1,0,0\n1,B,no,0,0,0") == at_line(3, :unclear_hammer)
  expect mistake_in("game,team,hammer,1,2,total\n1,A,*,2,0,2\n1,B,,0,1,2")
    == at_line(3, :wrong_total(1))
}

test "rows that don't pair up into different games are refused" {
  first = "1,A,*,1,0,0\n1,B,,0,0,0\n"
  expect mistake_in(header + first + first) == at_line(4, :repeated_game(2))
  expect mistake_in(header + first + "2,A,*,1,0,0\n") == at_line(4, :no_opponent)
  expect mistake_in(header + "2,A,*,1,0,0\n" + first) == at_line(2, :no_opponent)
  expect mistake_in(header + ",A,*,1,0,0\n,B,,0,0,0") == at_line(2, :unnamed_game)
  expect mistake_in(header + "1,A,*,1,0\n1,B,,0,0,0") == Mistake.at(2, RowProblem.wrong_length)
  expect mistake_in(header + "1,A,*,1,0,0\n1,B,,0,0,0,1") == Mistake.at(3, RowProblem.wrong_length)
  expect mistake_in(header + "1,\"A,*,1,0,0") == Mistake.at(2, RowProblem.not_csv(:unclosed_quote))
}

fn write_games(games: [Game]) -> Text {
  columns = (games.map(played => played.ends.size).max() else 0) + 1
  var text = "game,team,hammer"
  for end in 1..=columns { text.add(",{end}") }
  for number, played in games {
    for team in Team.all {
      text.add("\n{number},{team},{if team == played.first_hammer { "*" } else { "" }}")
      for end in played.ends {
        text.add(if end is :scored(scorer, n) and scorer == team { ",{n}" } else { ",0" })
      }

      text.add(",X".repeat(columns - played.ends.size))
    }
  }

  text
}

test "any games read back as they were written" (games: List<Game>) {
  expect read_games(write_games(games)) == games
}

test "a damaged sheet is read or refused, with no panic" (position: u8, new_byte: u8?) {
  var sheet = copy "game,team,hammer,1,2,3,total\n1,\"A\",*,2,0,X,2\n1,B,,,0,X,0\n".bytes
  at = Int(position) % sheet.size
  if new_byte is some(byte) { sheet[at] = byte } else { sheet.truncate(at) }
  if mistake_in(sheet.utf8_lossy()) is some(Mistake { line, .. }) { expect 1 <= line <= 4 }
}

test "a mistake is reported at its own line, after empty rows and a cell of two lines" {
  first = "1,\"A\n\",*,1,0,0\n\n,,,,,\n1,B,,0,0,0\n"
  expect mistake_in(header + first + "2,A,*,1,0,0\n2,B,,0,9,0") == at_line(8, :bad_score(2))
}

// Either game's top row would fit the other's bottom row.
fn two_games() -> List<List<Text>> {
  csv.rows(header + "F 1,A A,*,1,0,\nF 1,B B,,0,1,\nG 1,C C,*,2,0,\nG 1,D D,,0,3,", ',')
}

fn write_rows(rows: [List<Text>]) -> Text { rows.map(row => row.join(",")).join("\n") }

test "rows that two quotes run together are refused where they begin, whatever the cells" {
  first = each(0..4)
  last = each(first + 1..5)
  var rows = two_games()
  rows[first][each(0..6)].insert(0, "\"")
  rows[last][each(0..6)].add("\"")
  expect mistake_in(write_rows(rows)) is some(Mistake { line, .. }) and line == first + 1
}

test "any line break is refused inside any name, and ignored around it" {
  line_break = each(line_breaks)
  row = each(1..5)
  column = each(0, 1)
  var rows = two_games()
  name = rows[row][column]
  rows[row][column] = "\"{name.replace(" ", "{line_break}")}\""
  expect mistake_in(write_rows(rows)) == at_line(row + 1, :broken_name)

  rows[row][column] = "\"{line_break}{name}{line_break}\""
  expect read_records(write_rows(rows)).map(record => record.key)
    == read_records(write_rows(two_games())).map(record => record.key)
}

test "a row isn't skipped if anything is written in it" {
  row = each("1,,,,,", ",A,,,,", ",,*,,,", ",,,0,,", ",,,,,X", "Draw 2")
  expect mistake_in(header + "0,A,*,1,0,0\n0,B,,0,0,0\n{row}") is some(Mistake { line: 4, .. })
}

test "a name can't come back in another case, however many games later" {
  var text = header + "Òban,A,*,1,0,0\nÒban,B,,0,0,0\n"
  for number in 0..300 { text.add("{number},A,*,1,0,0\n{number},B,,0,0,0\n") }
  expect read_games(text).size == 301
  expect mistake_in(text + "òBAN,A,*,1,0,0\nòBAN,B,,0,0,0") == at_line(604, :repeated_game(2))
}

// One game, with each of its four names spaced in its own way.
fn spaced_game(spacings: [Spacing; 4]) -> Text {
  "{respaced("Draw 1 A", spacings[0])},{respaced("Loch Leven", spacings[1])},*,1,0,2\n"
    + "{respaced(" Draw 1 A ", spacings[2])},{respaced("St Ann", spacings[3])},,0,1,0\n"
}

test "a game is the same game, whatever spaces are in its names" (
  first: [Spacing; 4],
  again: [Spacing; 4],
) {
  expect read_records(header + spaced_game(first)) == read_records(header + spaced_game(again))
  expect mistake_in(header + spaced_game(first) + spaced_game(again))
    == at_line(4, :repeated_game(2))
}

test "a missing space or another unseen character makes a different name" {
  other = each("AB", "A\u{200b}B", "A \u{200b}B", "A\u{2060} B", "A \u{feff}B", "A\u{180e}B")
  keys = [("A B", "A B"), (other, "A B"), ("A B", other)].map(((title, team)) => {
    read_records(header + "{title},{team},*,1,0,2\n{title},C,,0,1,0")[0].key
  })

  expect Set.of(keys).size == 3
}

test "a total is only allowed in the last column, and only once" {
  text =
    each("game,team,hammer,total,1", "game,team,hammer,1,total,2", "game,team,hammer,1,total,total")
  expect mistake_in(text) == at_line(1, :bad_header)
}

fn message_of(problem: Problem) -> Text { problem.message() }

test message_of {
  :bad_header       => "the header has to be game,team,hammer,1,2,3 and so on, and may end with total"
  :unnamed_game     => "this game has no name"
  :repeated_game(4) => "there's already a game of this name, at line 4"
  :no_opponent      => "the next row has to be the other team in this game"
  :unclear_hammer   => "exactly one of this game's teams needs a * in the hammer column"
  :bad_score(3)     => "end 3 has to be a score from 0 to 8, or X if it wasn't played"
  :half_played(3)   => "end 3 has a score for one team and X for the other"
  :after_gap(3)     => "end 3 comes after one that wasn't played (write 0 for a blank end)"
  :wrong_total(7)   => "the total should be 7, which is what the ends add up to"
}
