// What the commands print.
import unicode
import ./game { Points, stones_per_team }
import ./tally { Tally }

pub fn tally_report(tally: Tally, games: Int) -> Text {
  var rows: List<List<Text>> = [["With the last stone", "Ends"]]
  for points in reverse -stones_per_team..=stones_per_team {
    count = tally.count(points)
    if count > 0 { rows.push([result_name(points), count.with_commas()]) }
  }

  "{tally.ends().with_noun("end", "ends")} in {games.with_noun("game", "games")}\n\n"
    + unicode.format_table(rows, [:left, :right])
}

fn result_name(points: Points) -> Text {
  if points > 0 { "scored {points}" } else if points < 0 { "gave up {-points}" } else { "blanked" }
}
