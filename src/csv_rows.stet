// The rows of a CSV file, and the mistakes in them, for both scoresheets and shot files.
import csv
import unicode

pub data Row { line: Int, cells: List<Text> } where cells.size > 0

// Each kind of file has its own problems, which it words for the user.
pub trait Explained { message(self) -> Text }

// What can be wrong with a row in any kind of file.
pub type RowProblem = not_csv(csv.ErrorKind) | wrong_length

pub RowProblem is Explained {
  fn message(self) -> Text {
    match self {
      :not_csv(kind) => "{kind.message()}"
      :wrong_length => "this row doesn't have one cell for each column of the header"
    }
  }
}

pub data Mistake { line: Int, message: Text }

pub fn Mistake.at<P: Explained>(line: Int, problem: P) -> Mistake {
  Mistake { line, message: problem.message() }
}

pub fn Row.mistake<P: Explained>(self, problem: P) -> Mistake { Mistake.at(@line, problem) }

// Leaves out rows with nothing in them, which a spreadsheet may have between games.
pub fn read_rows(text: Str) -> List<Row> {
  var reader = csv.reader(text, ','), rows = List<Row>()
  loop {
    has_row = reader.next() catch e { fail Mistake.at(e.line, RowProblem.not_csv(e.kind)) }
    if not has_row { return rows }

    cells: List<Text> = reader.row.map(cell => copy unicode.trim(cell))
    if cells.any(cell => not cell.is_empty()) { rows.push(Row { line: reader.line, cells }) }
  }
}
