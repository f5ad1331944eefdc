// No file and no game is counted twice.
import unicode
import server/scenarios { run_command, write_file }
import ../game { Points }
import ../main { all_commands, one_final, refused, small_sheet, with_tool }
import ../samples { Spacing, respaced }

test "a file can't be named twice, whatever comes between" with scenarios {
  between = each("steal.csv", "steal.csv blanks.csv")
  command = each(all_commands)
  with_tool(() => {
    expect run_command("{command} small.csv {between} ./small.csv")
      == refused(1, "./small.csv: this file was already named")
    expect run_command("{command} {between} small.csv steal.csv")
      == refused(1, "steal.csv: this file was already named")
  })
}

test "a copy of a scoresheet can't pass for more evidence" with scenarios {
  command = each("tally", "table", "card --min-ends 10", "advise --end 7 --lead 0 --min-ends 10")
  with_tool(() => {
    write_file("copy.csv", small_sheet)
    expect run_command("{command} small.csv steal.csv copy.csv")
      == refused(1, "copy.csv: line 2: this game is also in small.csv, at line 2")
  })
}

test "a game in two files is refused with each file's own line" with scenarios {
  with_tool(() => {
    write_file(
      "a.csv",
      """
        game,team,hammer,1,2,3
        Semi,Aitken,*,1,0,0
        Semi,Cowan,,0,0,0
        Final,Aitken,*,2,1,0
        Final,Brodie,,0,0,1
        """,
    )
    write_file("b.csv", one_final)
    expect run_command("tally a.csv b.csv")
      == refused(1, "b.csv: line 2: this game is also in a.csv, at line 4")
    expect run_command("tally small.csv b.csv steal.csv a.csv blanks.csv")
      == refused(1, "a.csv: line 4: this game is also in b.csv, at line 2")
  })
}

test "a game in two files is refused, whatever the case of an accented name" with scenarios {
  with_tool(() => {
    write_file("a.csv", one_final.replace("Aitken", "Mòrag"))
    write_file("b.csv", one_final.replace("Aitken", "MÒRAG"))
    expect run_command("tally a.csv b.csv")
      == refused(1, "b.csv: line 2: this game is also in a.csv, at line 2")
  })
}

test "a copy is refused even if its names have other spaces" with scenarios {
  with_tool(() => {
    header = "game,team,hammer,1,2,3\n"
    write_file("a.csv", header + "Draw 1A,Loch Leven,*,1,0,2\nDraw 1A,Brodie,,0,1,0\n")
    write_file("b.csv", header + "Draw\u{a0}1A,Loch  Leven,*,1,0,2\nDraw\u{a0}1A,Brodie,,0,1,0\n")
    expect run_command("tally a.csv b.csv")
      == refused(1, "b.csv: line 2: this game is also in a.csv, at line 2")
  })
}

// Games that mostly differ in just one thing. No two of them are the same game.
table Fixture  | title: Str | hammer: Str  | other: Str | last_ends: List<Points> {
  final        | "Final"    | "Aitken"     | "Brodie"   | [1]
  semi         | "Semi"     | "Aitken"     | "Brodie"   | [1]
  other_hammer | "Final"    | "Cowan"      | "Brodie"   | [1]
  other_rival  | "Final"    | "Aitken"     | "Cowan"    | [1]
  other_toss   | "Final"    | "Brodie"     | "Aitken"   | [1]
  other_score  | "Final"    | "Aitken"     | "Brodie"   | [2]
  other_scorer | "Final"    | "Aitken"     | "Brodie"   | [-1]
  longer       | "Final"    | "Aitken"     | "Brodie"   | [1, 0]
  accented     | "Òban"     | "Mòrag"      | "Sìne"     | [1]
  spaced       | "Draw 1 A" | "Loch Leven" | "St Ann"   | [1]
  unspaced     | "Draw 1A"  | "Loch Leven" | "St Ann"   | [1]
}

// A game, and one of the ways that someone might write it down.
data Listing {
  fixture: Fixture,
  is_hammer_on_top: Bool,
  is_in_capitals: Bool,
  is_padded: Bool,
  hammer_spacing: Spacing,
  other_spacing: Spacing,
}

type Listings = List<Listing> where 1 <= it.size <= 5
type FirstEnds = List<Points> where it.size <= 10

// Returns a sheet with a game of its own, and then the listed one. `ends` has the points of the
// team that began with the hammer.
fn sheet_with(listing: Listing, ends: [Points], own_game: Int) -> Text {
  columns = ends.size + if listing.is_padded { 2 } else { 0 }
  unplayed = ",X".repeat(columns - ends.size)
  var header = "game,team,hammer"
  for end in 1..=columns { header.add(",{end}") }

  fixture = listing.fixture
  var rows: List<Text> = [
    "{fixture.title},{fixture.hammer},*{ends.map(points => ",{max(points, 0)}").join("")}",
    "{fixture.title},{fixture.other},{ends.map(points => ",{max(-points, 0)}").join("")}",
  ]
  rows = [respaced(rows[0], listing.hammer_spacing), respaced(rows[1], listing.other_spacing)]
  if not listing.is_hammer_on_top { rows.reverse() }

  rest = ",X".repeat(columns - 1)
  sheet = "{header}\n{own_game},A,*,1{rest}\n{own_game},B,,0{rest}\n"
    + rows.map(row => "{row}{unplayed}\n").join("")
  if listing.is_in_capitals { unicode.upper(sheet) } else { sheet }
}

test "no game is counted twice, however it's written, and no other is refused" (
  listings: Listings,
  first_ends: FirstEnds,
) with scenarios {
  with_tool(() => {
    var command = "tally", ends = 0
    for at, listing in listings {
      played = first_ends + listing.fixture.last_ends
      write_file("{at}.csv", sheet_with(listing, played, own_game: at))
      command.add(" {at}.csv")
      ends += 1 + played.size
    }

    answer = run_command(command)
    if Set.of(listings.map(listing => listing.fixture)).size == listings.size {
      expect answer.stdout.starts_with("{ends} ends in {2 * listings.size} games\n")
    } else {
      expect (answer.exit_code, answer.stdout) == (1, "")
      expect answer.stderr.contains(".csv: line 4: this game is also in ")
    }
  })
}
