// Lays out a game's scores, with a column for each end and a row for each lead.
import unicode

pub const max_gap = 240

pub type Gap = Int where 0 <= it <= max_gap
pub type Grid = List<List<Text>>

// Whether each cell is what `cell` gives for the end above it and the lead beside it. `cell` is
// given the ends left, counting the one being played. An extra end is only played when the score is
// level, and is just like a last end.
pub spec fn is_grid_of(
  grid: Grid,
  ends: Size,
  widest_gap: Gap,
  cell: fn(Size, i32) -> Text,
) -> Bool {
  grid.size == 2 * widest_gap + 2
    and is_header(grid[0], ends)
    and every at in 1..grid.size { is_row_of(grid[at], ends, i32(widest_gap + 1 - at), cell) }
}

spec fn is_header(row: [Text], ends: Size) -> Bool {
  row.size == ends + 2
    and row[0] == "End"
    and row[ends + 1] == "Extra"
    and every end in 1..ends + 1 { row[end] == signed_decimal(end) }
}

spec fn is_row_of(row: [Text], ends: Size, lead: i32, cell: fn(Size, i32) -> Text) -> Bool {
  row.size == ends + (if lead == 0 { 2 } else { 1 })
    and row[0] == lead_name(lead)
    and (lead != 0 or row[ends + 1] == cell(1, 0))
    and every end in 1..ends + 1 { row[end] == cell(ends - end + 1, lead) }
}

pub fn score_grid(ends: Size, widest_gap: Gap, cell: fn(Size, i32) -> Text) -> Grid {
  claim is_grid_of(result, ends, widest_gap, cell)

  var rows: Grid = [header_row(ends)]
  for at in 1..2 * widest_gap + 2 {
    invariant rows.size == at and is_header(rows[0], ends)

    rows.push(score_row(ends, i32(widest_gap + 1 - at), cell))
  }

  rows
}

fn header_row(ends: Size) -> List<Text> {
  claim is_header(result, ends)

  var row: List<Text> = ["End"]
  for end in 1..ends + 1 { row.push("{end}") }

  row.push("Extra")
  row
}

fn score_row(ends: Size, lead: i32, cell: fn(Size, i32) -> Text) -> List<Text> {
  claim is_row_of(result, ends, lead, cell)

  var row: List<Text> = [lead_name(lead)]
  for end in 1..ends + 1 {
    invariant row.size == end and row[0] == lead_name(lead)

    row.push(cell(ends - end + 1, lead))
  }

  if lead == 0 { row.push(cell(1, 0)) }
  row
}

pub fn format_grid(grid: Grid, align: unicode.Align) -> Text {
  var alignments = List.filled(grid[0].size, align)
  alignments[0] = :left
  unicode.format_table(grid, alignments)
}

pub fn lead_name(lead: Int) -> Text {
  claim lead != 0 or result == "level"
  claim lead == 0 or result == (if lead > 0 { "up " } else { "down " }) + signed_decimal(lead.abs())

  if lead > 0 { "up {lead}" } else if lead < 0 { "down {-lead}" } else { "level" }
}
