// Reads a skip's shots from CSV, with a row for each shot and a column for each result:
//
//     key,shot,1,0,-1
//     D,draw for one,80,,20
//     B,hit to blank,15,75,10
import ./csv_rows { Explained, Mistake, Row, RowProblem, read_rows }
import ./game { Points, stones_per_team }
import ./names { has_control, has_line_break, is_free_of_controls, name_key }
import ./repeats { all_differ, first_repeat }
import ./shots { Percent, Shot, is_key }
import ./tally { result_count }

const min_shots = 2
const max_shots = 9

pub type Problem =
  | bad_header
  | repeated_result(Points)
  | bad_key
  | bad_name
  | control_in_name
  | bad_percent(Points)
  | wrong_total(sum: Int)
  | repeated_key(first_line: Int)
  | repeated_name(first_line: Int)
  | wrong_count

pub Problem is Explained {
  fn message(self) -> Text {
    match self {
      :bad_header => "the header has to be key,shot and then results from -8 to 8"
      :repeated_result(points) => "there's already a column for {points}"
      :bad_key => "a key has to be one of A to Z or 0 to 9"
      :bad_name => "this shot needs a name, on one line"
      :control_in_name => "a shot's name can't have a tab or other control character"
      :bad_percent(points) => "the cell under {points} has to be a whole percentage from 0 to 100"
      :wrong_total(sum) => "these percentages have to total 100, and not {sum}"
      :repeated_key(first_line) => "there's already a shot with this key, at line {first_line}"
      :repeated_name(first_line) => "there's already a shot of this name, at line {first_line}"
      :wrong_count => "there have to be {min_shots} to {max_shots} shots"
    }
  }
}

// Whether the row has this shot's key and name, and its percentage for each column's result. A
// result with no column never happens. The name is printed as it is, so it can't have controls.
spec fn shows(row: Row, columns: [Points], shot: Shot) -> Bool {
  row.cells.size == 2 + columns.size
    and row.cells[0] == shot.key
    and row.cells[1] == shot.name
    and is_free_of_controls(shot.name)
    and (every points: Points { columns.has(points) or shot.percent(points) == 0 })
    and every at, points in columns { shows_percent(row.cells[2 + at], shot.percent(points)) }
}

spec fn shows_percent(cell: Text, percent: Int) -> Bool {
  if cell == "" { percent == 0 } else { cell.parse_digits(10) is some(n) and n == percent }
}

spec fn is_list_of(rows: [Row], columns: [Points], shots: [Shot]) -> Bool {
  rows.size == shots.size and every at, shot in shots { shows(rows[at], columns, shot) }
}

pub fn read_shots(text: Str) -> List<Shot> {
  claim if succeeds {
    any read_rows(from) returned rows {
      from == text
        and rows.size > 0
        and read_columns(rows[0]) returns columns
        and is_list_of(rows[1..], columns, result)
    }
  }

  // A key on the card can only mean one shot.
  claim if succeeds {
    2 <= result.size <= 9 and all_differ(result.map(shot => shot.key))
  }

  rows = read_rows(text)
  header = rows.first() else fail Mistake.at(1, Problem.bad_header)
  shots = read_shot_rows(rows[1..], read_columns(header))
  if shots.size < min_shots { fail rows[rows.size - 1].mistake(Problem.wrong_count) }

  shots
}

// Returns the result that each column of percentages is for.
fn read_columns(header: Row) -> List<Points> {
  claim if succeeds {
    all_differ(result)
      and header.cells.size == 2 + result.size
      and every at, points in result { header.cells[2 + at].to_int() is some(n) and n == points }
  }

  names = header.cells.map(cell => cell.lower_ascii())
  if names is not ["key", "shot", _, ..] { fail header.mistake(Problem.bad_header) }

  var columns = List<Points>()
  for cell in header.cells[2..] {
    number = cell.to_int() else fail header.mistake(Problem.bad_header)
    columns.push(Points.of(number) else fail header.mistake(Problem.bad_header))
  }

  if first_repeat(columns) is some(repeat) {
    fail header.mistake(Problem.repeated_result(columns[repeat.again]))
  }

  columns
}

fn read_shot_rows(rows: [Row], columns: [Points]) -> List<Shot> {
  proved require all_differ(columns)
  claim if succeeds { is_list_of(rows, columns, result) }
  claim if succeeds {
    result.size <= 9 and all_differ(result.map(shot => shot.key))
  }

  var shots = List<Shot>()
  for row in rows {
    if shots.size == max_shots { fail row.mistake(Problem.wrong_count) }

    next = read_shot(row, columns)
    for at, earlier in shots {
      if earlier.key == next.key { fail row.mistake(Problem.repeated_key(rows[at].line)) }
      if name_key(earlier.name) == name_key(next.name) {
        fail row.mistake(Problem.repeated_name(rows[at].line))
      }
    }

    shots.push(next)
  }

  shots
}

fn read_shot(row: Row, columns: [Points]) -> Shot {
  proved require all_differ(columns)
  claim if succeeds { shows(row, columns, result) }

  if row.cells.size != 2 + columns.size { fail row.mistake(RowProblem.wrong_length) }

  key = row.cells[0]
  name = row.cells[1]
  if not is_key(key) { fail row.mistake(Problem.bad_key) }
  if name.is_empty() or has_line_break(name) { fail row.mistake(Problem.bad_name) }
  if has_control(name) { fail row.mistake(Problem.control_in_name) }

  var percents: [Percent; result_count] = [0; result_count]
  for at, points in columns {
    percent = read_percent(row.cells[2 + at]) else fail row.mistake(Problem.bad_percent(points))
    percents[points + stones_per_team] = percent
  }

  if percents.sum() != 100 { fail row.mistake(Problem.wrong_total(percents.sum())) }

  Shot { key, name, percents }
}

fn read_percent(cell: Str) -> Percent? {
  if cell.is_empty() { 0 } else { Percent.of(try cell.parse_digits(10)) }
}
