// Lays out a game's scores, with a column for each end and a row for each lead.
import unicode

// `cell` is given the ends left, counting the one being played, and the lead. An extra end is only
// played when the score is level, and is just like a last end.
pub fn score_grid(
  ends: Size,
  widest_gap: Size,
  align: unicode.Align,
  cell: fn(Size, Int) -> Text,
) -> Text {
  var header: List<Text> = ["End"]
  for end in 1..=ends { header.push("{end}") }
  header.push("Extra")

  var rows: List<List<Text>> = [header]
  for lead in reverse -widest_gap..=widest_gap {
    var row: List<Text> = [lead_name(lead)]
    for ends_left in reverse 1..=ends { row.push(cell(ends_left, lead)) }
    if lead == 0 { row.push(cell(1, 0)) }
    rows.push(row)
  }

  var alignments = List.filled(ends + 2, align)
  alignments[0] = :left
  unicode.format_table(rows, alignments)
}

pub fn lead_name(lead: Int) -> Text {
  if lead > 0 { "up {lead}" } else if lead < 0 { "down {-lead}" } else { "level" }
}
