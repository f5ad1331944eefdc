// These tests run the real main on a simulated machine.
import unicode
import server/scenarios { CommandResult, run_command, start_command, write_file }
import ./game { Points }
import ./samples { Spacing, respaced }

// With the last stone: two twos, two ones, a blank and a steal of one.
const small_sheet = """
  game,team,hammer,1,2,3,4
  Semi,Aitken,*,0,2,1,0
  Semi,Brodie,,0,0,0,1
  Final,Aitken,,0,1,X,X
  Final,Cowan,*,2,0,X,X
  """

const one_final = "game,team,hammer,1,2,3\nFinal,Aitken,*,2,1,0\nFinal,Brodie,,0,0,1\n"
const one_steal = "game,team,hammer,1\nFinal,Aitken,*,0\nFinal,Brodie,,3\n"
const only_blanks = "game,team,hammer,1\nFinal,Aitken,*,0\nFinal,Brodie,,0\n"
const both_score = "game,team,hammer,1\nFinal,Aitken,*,1\nFinal,Brodie,,3\n"

const two_games = """
  game,team,hammer,1,2,3,4,5,6,7,8
  G1,A,*,2,0,0,1,1,0,0,1
  G1,B,,0,1,0,0,0,2,1,0
  G2,A,,0,2,0,0,1,2,0,1
  G2,B,*,1,0,0,1,0,0,3,0
  """

// 48 ends, of which 40 aren't blank.
const six_games = """
  game,team,hammer,1,2,3,4,5,6,7,8
  G1,A,,1,0,0,2,0,0,3,0
  G1,B,*,0,1,2,0,2,0,0,1
  G2,A,*,1,0,0,2,1,0,2,1
  G2,B,,0,0,0,0,0,1,0,0
  G3,A,*,0,2,0,1,0,1,0,0
  G3,B,,0,0,1,0,1,0,1,0
  G4,A,,0,2,0,0,1,0,0,0
  G4,B,*,2,0,1,1,0,1,2,1
  G5,A,*,3,0,0,3,1,0,2,0
  G5,B,,0,1,1,0,0,2,0,1
  G6,A,,0,0,0,2,0,2,0,0
  G6,B,*,0,1,0,0,1,0,0,2
  """

// With the last stone: four threes and four steals of one. Calls often tie on these records.
const threes_and_steals = """
  game,team,hammer,1,2,3,4,5,6,7,8
  G1,A,*,3,0,3,0,0,0,0,0
  G1,B,,0,3,0,3,1,1,1,1
  """

const example_bonspiel: [u8] = embed "../examples/bonspiel.csv"
const example_shots: [u8] = embed "../examples/shots.csv"
const draw_or_hit = "key,shot,1,0,-1\nD,draw,80,,20\nH,hit,70,30,\n"

// Each command, with the options that it can't do without.
const advice_commands: List<Text> = ["card", "advise --end 1 --lead 0"]
const all_commands: List<Text> = ["tally", "table"] + advice_commands

fn with_tool(scene: fn()) {
  scenarios.run(
    main,
    autostart: false,
    files: [
      ("small.csv", small_sheet),
      ("steal.csv", one_steal),
      ("blanks.csv", only_blanks),
      ("wrong.csv", both_score),
    ],
    scene,
  )
}

fn printed(text: Str) -> CommandResult { CommandResult { stdout: "{text}\n" } }

fn refused(exit_code: u8, message: Str) -> CommandResult {
  CommandResult { exit_code, stderr: "take-one: {message}\n" }
}

fn front_of(output: Str) -> Text { output.split_text("\n\n").list()[1] }

fn back_of(output: Str) -> Text { output.split_text("\n\n").list()[4] }

test "tally counts the ends of every file" with scenarios {
  with_tool(() => {
    expect run_command("tally small.csv steal.csv") == printed("""
      7 ends in 3 games

      With the last stone  Ends
      scored 2                2
      scored 1                2
      blanked                 1
      gave up 1               1
      gave up 3               1
      """)
  })
}

test "a game that wasn't played counts as a game, with no ends" with scenarios {
  with_tool(() => {
    write_file("forfeit.csv", "game,team,hammer,1,2\nSemi,Aitken,*,X,X\nSemi,Brodie,,X,X\n")
    expect run_command("tally small.csv forfeit.csv").stdout.starts_with("6 ends in 3 games\n")
    expect run_command("card forfeit.csv")
      == refused(1, "nobody scores in these scoresheets, so a tie could never be settled")
  })
}

test "a half-entered game is refused at its unfilled row" with scenarios {
  command = each(all_commands)
  with_tool(() => {
    write_file("club.csv", "game,team,hammer,1,2,3,4\nF,A,*,2,0,1,0\nF,B,,,,,\n")
    expect run_command("{command} club.csv") == refused(
      1,
      "club.csv: line 3: this team's scores aren't filled in (write a 0 if it never scored)",
    )
  })
}

test "one 0, X or total fills a row, and an unplayed game needs none" with scenarios {
  with_tool(() => {
    write_file(
      "club.csv",
      """
        game,team,hammer,1,2,3,total
        Draw 1,Aitken,*,2,0,1,3
        Draw \u{a0}1,Brodie,,,0,,
        Draw1,Cowan,*,,,,0
        Draw1,Dunlop,,1,2,0,3
        Draw 2,Aitken,,1,1,X,
        Draw 2,"Cowan
        ",*,,,X,
        Final,Aitken,*,,,,
        Final,Dunlop,,,,,
        """,
    )
    expect run_command("tally club.csv") == printed("""
      8 ends in 4 games

      With the last stone  Ends
      scored 2                1
      blanked                 2
      gave up 1               4
      gave up 2               1
      """)
  })
}

test "two stray quotes can't join two games" with scenarios {
  command = each(all_commands)
  with_tool(() => {
    write_file(
      "club.csv",
      """
        game,team,hammer,1,2,3
        F,A,*,1,0,2
        F,"B,,0,1,0
        G,C,*,2,0,1
        G,D",,0,3,0
        """,
    )
    expect run_command("{command} club.csv") == refused(
      1,
      "club.csv: line 3: a name can't have a line break in it (look for a stray quote)",
    )
  })
}

test "one bad file stops the command, and is named" with scenarios {
  with_tool(() => {
    expect run_command("tally small.csv wrong.csv")
      == refused(1, "wrong.csv: line 2: both teams scored in end 1")
    expect run_command("tally small.csv ./small.csv")
      == refused(1, "./small.csv: this file was already named")
    expect run_command("tally small.csv lost.csv") == refused(2, "lost.csv: no such file or folder")
    expect run_command("tally").exit_code == 2
  })
}

test "a file can't be named twice, whatever comes between" with scenarios {
  between = each("steal.csv", "steal.csv blanks.csv")
  command = each(all_commands)
  with_tool(() => {
    expect run_command("{command} small.csv {between} ./small.csv")
      == refused(1, "./small.csv: this file was already named")
    expect run_command("{command} {between} small.csv steal.csv")
      == refused(1, "steal.csv: this file was already named")
  })
}

test "a copy of a scoresheet can't pass for more evidence" with scenarios {
  command = each("tally", "table", "card --min-ends 10", "advise --end 7 --lead 0 --min-ends 10")
  with_tool(() => {
    write_file("copy.csv", small_sheet)
    expect run_command("{command} small.csv steal.csv copy.csv")
      == refused(1, "copy.csv: line 2: this game is also in small.csv, at line 2")
  })
}

test "a game in two files is refused, whatever the case of an accented name" with scenarios {
  with_tool(() => {
    write_file("a.csv", one_final.replace("Aitken", "Mòrag"))
    write_file("b.csv", one_final.replace("Aitken", "MÒRAG"))
    expect run_command("tally a.csv b.csv")
      == refused(1, "b.csv: line 2: this game is also in a.csv, at line 2")
  })
}

test "a copy is refused even if its names have other spaces" with scenarios {
  with_tool(() => {
    header = "game,team,hammer,1,2,3\n"
    write_file("a.csv", header + "Draw 1A,Loch Leven,*,1,0,2\nDraw 1A,Brodie,,0,1,0\n")
    write_file("b.csv", header + "Draw\u{a0}1A,Loch  Leven,*,1,0,2\nDraw\u{a0}1A,Brodie,,0,1,0\n")
    expect run_command("tally a.csv b.csv")
      == refused(1, "b.csv: line 2: this game is also in a.csv, at line 2")
  })
}

test "a game in two files is refused with each file's own line" with scenarios {
  with_tool(() => {
    write_file(
      "a.csv",
      """
        game,team,hammer,1,2,3
        Semi,Aitken,*,1,0,0
        Semi,Cowan,,0,0,0
        Final,Aitken,*,2,1,0
        Final,Brodie,,0,0,1
        """,
    )
    write_file("b.csv", one_final)
    expect run_command("tally a.csv b.csv")
      == refused(1, "b.csv: line 2: this game is also in a.csv, at line 4")
    expect run_command("tally small.csv b.csv steal.csv a.csv blanks.csv")
      == refused(1, "a.csv: line 4: this game is also in b.csv, at line 2")
  })
}

// Games that mostly differ in just one thing. No two of them are the same game.
table Fixture  | title: Str | hammer: Str  | other: Str | last_ends: List<Points> {
  final        | "Final"    | "Aitken"     | "Brodie"   | [1]
  semi         | "Semi"     | "Aitken"     | "Brodie"   | [1]
  other_hammer | "Final"    | "Cowan"      | "Brodie"   | [1]
  other_rival  | "Final"    | "Aitken"     | "Cowan"    | [1]
  other_toss   | "Final"    | "Brodie"     | "Aitken"   | [1]
  other_score  | "Final"    | "Aitken"     | "Brodie"   | [2]
  other_scorer | "Final"    | "Aitken"     | "Brodie"   | [-1]
  longer       | "Final"    | "Aitken"     | "Brodie"   | [1, 0]
  accented     | "Òban"     | "Mòrag"      | "Sìne"     | [1]
  spaced       | "Draw 1 A" | "Loch Leven" | "St Ann"   | [1]
  unspaced     | "Draw 1A"  | "Loch Leven" | "St Ann"   | [1]
}

// A game, and one of the ways that someone might write it down.
data Listing {
  fixture: Fixture,
  is_hammer_on_top: Bool,
  is_in_capitals: Bool,
  is_padded: Bool,
  hammer_spacing: Spacing,
  other_spacing: Spacing,
}

type Listings = List<Listing> where 1 <= it.size <= 5
type FirstEnds = List<Points> where it.size <= 10

// Returns a sheet with a game of its own, and then the listed one. `ends` has the points of the
// team that began with the hammer.
fn sheet_with(listing: Listing, ends: [Points], own_game: Int) -> Text {
  columns = ends.size + if listing.is_padded { 2 } else { 0 }
  unplayed = ",X".repeat(columns - ends.size)
  var header = "game,team,hammer"
  for end in 1..=columns { header.add(",{end}") }

  fixture = listing.fixture
  var rows: List<Text> = [
    "{fixture.title},{fixture.hammer},*{ends.map(points => ",{max(points, 0)}").join("")}",
    "{fixture.title},{fixture.other},{ends.map(points => ",{max(-points, 0)}").join("")}",
  ]
  rows = [respaced(rows[0], listing.hammer_spacing), respaced(rows[1], listing.other_spacing)]
  if not listing.is_hammer_on_top { rows.reverse() }

  rest = ",X".repeat(columns - 1)
  sheet = "{header}\n{own_game},A,*,1{rest}\n{own_game},B,,0{rest}\n"
    + rows.map(row => "{row}{unplayed}\n").join("")
  if listing.is_in_capitals { unicode.upper(sheet) } else { sheet }
}

test "no game is counted twice, however it's written, and no other is refused" (
  listings: Listings,
  first_ends: FirstEnds,
) with scenarios {
  with_tool(() => {
    var command = "tally", ends = 0
    for at, listing in listings {
      played = first_ends + listing.fixture.last_ends
      write_file("{at}.csv", sheet_with(listing, played, own_game: at))
      command.add(" {at}.csv")
      ends += 1 + played.size
    }

    answer = run_command(command)
    if Set.of(listings.map(listing => listing.fixture)).size == listings.size {
      expect answer.stdout.starts_with("{ends} ends in {2 * listings.size} games\n")
    } else {
      expect (answer.exit_code, answer.stdout) == (1, "")
      expect answer.stderr.contains(".csv: line 4: this game is also in ")
    }
  })
}

test "every command uses all of its files, in any order" with scenarios {
  command = each(all_commands)
  with_tool(() => {
    write_file("all.csv", small_sheet + "\nA,A,*,0,,,\nA,B,,3,,,\nB,A,*,0,,,\nB,B,,0,,,\n")
    together = run_command("{command} all.csv")
    expect together.exit_code == 0
    expect run_command("{command} small.csv steal.csv blanks.csv") == together
    expect run_command("{command} blanks.csv steal.csv small.csv") == together
  })
}

test "options that are left out have the README's defaults" with scenarios {
  (command, defaults) = each(
    ("card", "--ends 8 --gap 4 --shot 50 --min-ends 100"),
    ("table", "--ends 8 --gap 8"),
    ("advise --end 3 --lead 1", "--ends 8 --shot 50 --min-ends 100"),
  )
  with_tool(() => {
    plain = run_command("{command} small.csv")
    expect plain.exit_code == 0 and plain == run_command("{command} small.csv {defaults}")
  })
}

test "--gap gives a row to every lead that's no wider" with scenarios {
  command = each("card", "table")
  gap = each(0, 5, 20)
  with_tool(() => {
    lines = run_command("{command} small.csv --ends 2 --gap {gap}").stdout.lines()
    expect lines.count(line => line.starts_with("up ")) == 2 * gap
    expect lines.count(line => line.starts_with("level ")) == 2
    expect lines.count(line => line.starts_with("down ")) == 2 * gap
  })
}

test "table prints each team's chances" with scenarios {
  with_tool(() => {
    expect run_command("table small.csv --ends 2 --gap 1") == printed("""
      Win chances in percent before each end, from 6 recorded ends

      With the last stone
      End        1     2  Extra
      up 1    93.9  96.7
      level   71.1  80.0   80.0
      down 1  34.4  40.0

      Without the last stone
      End        1     2  Extra
      up 1    65.6  60.0
      level   28.9  20.0   20.0
      down 1   6.1   3.3
      """)
  })
}

test "table --exact prints a fraction for every score that can be caught" with scenarios {
  with_tool(() => {
    output = run_command("table small.csv --ends 2 --exact").stdout
    lines = output.lines()
    expect lines.size == 1 + 33 + 17 + 1
    expect lines[..2] == ["end,hammer_lead,hammer_wins,other_wins", "1,16,1/1,0/1"]
    expect lines.has("1,0,32/45,13/45") and lines.has("2,-1,2/5,3/5")
    expect lines[lines.size - 2..] == ["2,-8,0/1,1/1", "extra,0,4/5,1/5"]
  })
}

test "a table needs a score on record, and a game with ends" with scenarios {
  with_tool(() => {
    expect run_command("table blanks.csv")
      == refused(1, "nobody scores in these scoresheets, so a tie could never be settled")
    expect run_command("table small.csv --ends 0").exit_code == 2
    expect run_command("table small.csv --gap -1").exit_code == 2
  })
}

test "--ends and --gap stop at their limits, in every command" with scenarios {
  (command, option, lowest, limit) = each(
    ("card", "--ends", 1, 30),
    ("table", "--ends", 1, 30),
    ("table --exact", "--ends", 1, 30),
    ("advise --end 1 --lead 0", "--ends", 1, 30),
    ("card", "--gap", 0, 240),
    ("table", "--gap", 0, 240),
    ("table --exact", "--gap", 0, 240),
  )
  with_tool(() => {
    write_file("club.csv", one_final)
    expect run_command("{command} club.csv {option} {limit}").exit_code == 0
    for value in ["{limit + 1}", "888", "2147483647", "2147483648", "8".repeat(25)] {
      expect run_command("{command} club.csv {option} {value}")
        == refused(2, "{option} must be {lowest} to {limit} (see --help)")
    }
  })
}

test "--end and --lead aren't held to those limits" with scenarios {
  options = each(
    "--end 31 --lead 0",
    "--end 2147483647 --lead 0",
    "--end 1 --lead 2147483647",
    "--end 1 --lead -2147483648",
  )
  with_tool(() => {
    expect run_command("advise small.csv {options}").exit_code == 0
  })
}

test "advise shows the exact chance of each call" with scenarios {
  with_tool(() => {
    expect run_command("advise small.csv --end 7 --lead 0 --shot 25") == printed("""
      End 7 of 8, level, with the last stone
      The shot for two is made 25% of the time, and a miss gives up one.

      Call        Win %  Exactly
      take one     60.0  3/5
      blank        80.0  4/5
      go for two   53.3  8/15

      Advice: blank
      ? Too few recorded ends: this rests on 6, and needs 100.
      """)
    expect run_command("advise small.csv --ends 6 --end 6 --lead -1 --shot 20").stdout
      .contains("Advice: take one or go for two")
  })
}

test "advise counts every end that's left" with scenarios {
  // Only steals of one are on record. So a blank keeps the last stone, and each later end then
  // costs a point, as does an extra end. It wins just when the lead is more than the later ends.
  ends = each(8, 10)
  end = each(1..=8)
  with_tool(() => {
    write_file("steals.csv", "game,team,hammer,1\nFinal,Aitken,*,0\nFinal,Brodie,,1\n")
    command = "advise steals.csv --ends {ends} --end {end}"
    expect run_command("{command} --lead {ends - end + 1}").stdout
      .contains("blank       100.0  1/1")
    expect run_command("{command} --lead {ends - end}").stdout.contains("blank         0.0  0/1")
  })
}

test "advise says which one end its advice hangs on" with scenarios {
  with_tool(() => {
    expect run_command("advise small.csv --end 7 --lead 0 --shot 76 --min-ends 6").stdout
      .ends_with("""
        Advice: go for two
        ? Too few recorded ends: this wouldn't stand with one fewer "gave up 1".

        """)
    expect run_command("advise small.csv --end 8 --lead -1 --min-ends 5").stdout
      .ends_with("Advice: go for two\n")
  })
}

test "any end after the last is an extra end, which has to be level" with scenarios {
  with_tool(() => {
    first = run_command("advise small.csv --end 9 --lead 0")
    expect first.stdout.starts_with("An extra end, level")
    expect first.stdout.ends_with("Advice: take one\n")
    expect run_command("advise small.csv --end 12 --lead 0") == first

    not_level = run_command("advise small.csv --end 9 --lead 1")
    expect not_level.exit_code == 2 and not_level.stderr.contains("when the score is level")
    expect run_command("advise small.csv --end 0 --lead 0").exit_code == 2
    expect run_command("advise small.csv --end 1 --lead 0 --shot 101").exit_code == 2
  })
}

test "the card has the best call on its front, and the safe call on its back" with scenarios {
  with_tool(() => {
    expect run_command("card small.csv --ends 2 --gap 1") == printed("""
      TAKE ONE OR BLANK
      Your call with the last stone, from 6 recorded ends

      End     1   2   Extra
      up 1    B?  1B
      level   B?  1   1
      down 1  B?  2?

      1 take one   B blank   2 go for two   = all the same
      Two together are equally good.
      The shot for two is made 50% of the time, and a miss gives up one.

      HOW SURE OF THE TWO?
      "B 55" means blank, unless you'd make the two 55 times in 100 or more.

      End     1      2      Extra
      up 1    B? 84  =
      level   B? 76  1      1
      down 1  B? 63  1? 21

      ? Too few recorded ends: the call rests on fewer than 100,
        or would change if one of them were struck out.
        On the back, it also marks a number that would then move by more than 5.
      """)
  })
}

test "the card follows --shot and --min-ends" with scenarios {
  with_tool(() => {
    output = run_command("card small.csv --ends 1 --gap 1 --shot 0 --min-ends 5").stdout
    expect output.contains("down 1  1?\n")  // Without the one steal, an extra end is lost too.
    expect run_command("card small.csv --ends 1 --gap 1 --min-ends 5").stdout
      .contains("down 1  2\n")
  })
}

test "the back of the card marks a safe call that hangs on one end" with scenarios {
  with_tool(() => {
    // With no minimum, only striking out an end can mark a call.
    output = run_command("card small.csv --ends 2 --gap 2 --min-ends 0").stdout
    expect output.contains("""
      End     1      2      Extra
      up 2    =      =
      up 1    B? 84  =
      level   B? 76  1      1
      down 1  B? 63  1? 21
      down 2  B? 34  =   1
      """)

    // Here the 41 stays from 37 to 46, so its mark is for the safe call alone.
    write_file(
      "club.csv",
      """
        game,team,hammer,1,2,3,4,5,6,7
        Final,Aitken,*,2,0,1,0,1,1,1
        Final,Brodie,,0,1,0,1,0,0,0
        """,
    )
    expect run_command("card club.csv --ends 2 --min-ends 0").stdout.contains("down 1  B? 41  ")
  })
}

test "the back of the card marks a number that one end would move far" with scenarios {
  with_tool(() => {
    // The example's first 14 games. Without the steal of four, the 40 for four down would be 31.
    write_file("club.csv", example_bonspiel.utf8_lossy().lines()[..1 + 2 * 14].join("\n"))
    expect run_command("card club.csv") == printed("""
      TAKE ONE OR BLANK
      Your call with the last stone, from 108 recorded ends

      End     1   2   3  4   5  6  7   8   Extra
      up 4    1   1   1  1   1  1  1?  =
      up 3    1   1   1  1   1  1  1   =
      up 2    1   1   1  1   1  1  1   =
      up 1    1   1   1  1   1  1  1   1B
      level   1   1   1  1   1  1  B   1   1
      down 1  1   1   1  1?  2  2  2   2?
      down 2  1?  2?  2  2   2  2  2   2
      down 3  2   2   2  2   2  2  2?  =
      down 4  2   2   2  2   2  2  2   =

      1 take one   B blank   2 go for two   = all the same
      Two together are equally good.
      The shot for two is made 50% of the time, and a miss gives up one.

      HOW SURE OF THE TWO?
      "B 55" means blank, unless you'd make the two 55 times in 100 or more.

      End     1      2      3      4      5      6      7      8      Extra
      up 4    1  65  1  67  1  69  1  71  1  75  1  78  1? 92  =
      up 3    1  63  1  65  1  66  1  68  1  72  1  72  1? 92  =
      up 2    1  61  1  62  1  64  1  66  1  69  1  74  1  89  =
      up 1    1  59  1  60  1  61  1  62  1  65  1  70  1  68  =
      level   1  56  1  56  1  56  1  57  1  58  1  62  B  66  1      1
      down 1  1  53  1  53  1  52  1  51  1  48  1  45  B  41  1? 31
      down 2  1  51  1  50  1  49  1  47  1  45  1  40  1  46  =   1
      down 3  1  49  1  48  1  47  1  46  1  45  1  41  1  49  =
      down 4  1  48  1  47  1  46  1  45  1  44  1  43  1? 40  =

      ? Too few recorded ends: the call rests on fewer than 100,
        or would change if one of them were struck out.
        On the back, it also marks a number that would then move by more than 5.
      """)
  })
}

test "a move of 6 is marked, and a move of 5 isn't" with scenarios {
  with_tool(() => {
    // With one steal fewer, the 62 would be 56, and the 47 would be 42.
    write_file(
      "club.csv",
      """
        game,team,hammer,1,2,3,4,5,6,7,8
        G1,A,*,1,0,1,0,1,0,1,3
        G1,B,,0,1,0,1,0,1,0,0
        G2,A,*,0,0,0,0,0,X,X,X
        G2,B,,3,3,3,3,3,X,X,X
        """,
    )
    output = run_command("card club.csv --ends 2 --gap 1 --min-ends 0").stdout
    expect front_of(output) == """
      End     1  2   Extra
      up 1    1  1B
      level   1  1   1
      down 1  1  2?
      """
    expect back_of(output) == """
      End     1      2      Extra
      up 1    1      =
      level   1  67  1      1
      down 1  1? 62  1  47
      """
  })
}

test "a cell with no number is marked if one end fewer would give it one" with scenarios {
  with_tool(() => {
    // With one three fewer, one up in the first end would have a 76.
    write_file("club.csv", threes_and_steals)
    output = run_command("card club.csv --ends 2 --gap 1 --min-ends 0").stdout
    expect front_of(output) == """
      End     1   2    Extra
      up 1    B   1B
      level   =?  1    1
      down 1  =?  12?
      """
    expect back_of(output) == """
      End     1   2      Extra
      up 1    B?  =
      level   =?  1      1
      down 1  =?  1? 51
      """
  })
}

test "the back stays unmarked where the scoreboard settles the advice" with scenarios {
  with_tool(() => {
    // Without the one steal, two down would have no hope in an extra end, and so no number.
    expect back_of(run_command("card small.csv --ends 1 --gap 2").stdout) == """
      End     1      Extra
      up 2    =
      up 1    =
      level   1      1
      down 1  1? 21
      down 2  =   1
      """
  })
}

test "a marked 100 has a space before it, in a wider column" with scenarios {
  with_tool(() => {
    write_file(
      "club.csv",
      """
        game,team,hammer,1,2,3,4,5,6,7,8
        G1,A,*,1,2,2,2,2,2,2,2
        G1,B,,0,0,0,0,0,0,0,0
        G2,A,*,0,0,0,0,0,0,X,X
        G2,B,,2,3,3,3,3,3,X,X
        """,
    )
    expect back_of(run_command("card club.csv --ends 2 --gap 1 --min-ends 100").stdout) == """
      End     1       2      Extra
      up 1    1?      =
      level   1? 93   1      1
      down 1  1? 100  1? 93
      """
  })
}

test "a reader that goes away ends the tool with 141" with scenarios {
  with_tool(() => {
    process = start_command("tally small.csv")
    process.close_output()
    expect process.wait_for_exit(1m) == 141
  })
}

// ## A skip's own shots

test "advise finds a shot for three, which the scoreboard settles" with scenarios {
  with_tool(() => {
    write_file("club.csv", two_games)
    write_file("shots.csv", example_shots)
    expect run_command("advise club.csv --shots shots.csv --end 8 --lead -3") == printed("""
      End 8 of 8, down 3, with the last stone
      D draw for one: 80% scored 1, 20% gave up 1
      B hit to blank: 15% scored 1, 75% blanked, 10% gave up 1
      T double for three: 25% scored 3, 15% scored 1, 35% gave up 1, 25% gave up 2

      Call              Win %  Exactly
      draw for one        0.0  0/1
      hit to blank        0.0  0/1
      double for three    5.4  3/56

      Advice: double for three
      """)
  })
}

test "advise marks a level last end that turns on the extra end" with scenarios {
  with_tool(() => {
    write_file("club.csv", two_games)
    write_file("shots.csv", draw_or_hit)
    expect run_command("advise club.csv --shots shots.csv --end 8 --lead 0") == printed("""
      End 8 of 8, level, with the last stone
      D draw: 80% scored 1, 20% gave up 1
      H hit: 70% scored 1, 30% blanked

      Call  Win %  Exactly
      draw   80.0  4/5
      hit    93.6  131/140

      Advice: hit
      ? Too few recorded ends: this rests on 14, and needs 100.
      """)
  })
}

test "advise keeps the file's order, and names every shot that ties" with scenarios {
  with_tool(() => {
    write_file("club.csv", two_games)
    write_file(
      "shots.csv",
      """
        Key,Shot,-1,2,1
        O,out-turn,55,45,0
        ,,,,
        1,"draw, wide",,, 100
        I, in-turn ,55,45,
        """,
    )
    expect run_command("advise club.csv --shots shots.csv --end 7 --lead -2 --min-ends 0")
      == printed("""
        End 7 of 8, down 2, with the last stone
        O out-turn: 45% scored 2, 55% gave up 1
        1 draw, wide: 100% scored 1
        I in-turn: 45% scored 2, 55% gave up 1

        Call        Win %  Exactly
        out-turn     10.4  93/896
        draw, wide    8.9  5/56
        in-turn      10.4  93/896

        Advice: out-turn or in-turn
        ? Too few recorded ends: this wouldn't stand with one fewer "gave up 1".
        """)
  })
}

test "a shot file that's wrong or can't be read gives no answer" with scenarios {
  command = each(advice_commands)
  with_tool(() => {
    write_file("club.csv", two_games)
    write_file("shots.csv", "key,shot,2,1,-1\nD,draw,,80,20\nR,raise,33,33,33\n")
    expect run_command("{command} club.csv --shots shots.csv")
      == refused(1, "shots.csv: line 3: these percentages have to total 100, and not 99")

    write_file("shots.csv", "key,shot,1,0\nD,draw,100,\nB,blank,,100\nE,DRAW,90,10\n")
    expect run_command("{command} club.csv --shots shots.csv")
      == refused(1, "shots.csv: line 4: there's already a shot of this name, at line 2")
    expect run_command("{command} club.csv --shots lost.csv")
      == refused(2, "lost.csv: no such file or folder")
  })
}

test "a shot's name can't tell the terminal to hide the ?" with scenarios {
  command = each("card", "advise --end 6 --lead 3")
  with_tool(() => {
    write_file("shots.csv", "key,shot,1,0\nD,draw\u{1b}[8m,100,\nB,blank,,100\n")
    expect run_command("{command} small.csv --shots shots.csv")
      == refused(1, "shots.csv: line 2: a shot's name can't have a tab or other control character")
  })
}

test "--shots can't be used with any --shot, even the default" with scenarios {
  command = each(advice_commands)
  shot = each(0, 50, 100)
  with_tool(() => {
    write_file("shots.csv", draw_or_hit)
    expect run_command("{command} small.csv --shots shots.csv --shot {shot}")
      == refused(2, "--shot can't be used with --shots (see --help)")
  })
}

test "tally and table don't take --shots" with scenarios {
  command = each("tally", "table")
  with_tool(() => {
    write_file("shots.csv", draw_or_hit)
    expect run_command("{command} small.csv --shots shots.csv")
      == refused(2, "unknown option --shots (see --help)")
  })
}

test "the card has the best shots on its front, and the next best on its back" with scenarios {
  with_tool(() => {
    write_file("club.csv", example_bonspiel)
    write_file("shots.csv", example_shots)
    expect run_command("card club.csv --shots shots.csv") == printed("""
      TAKE ONE OR BLANK
      Your call with the last stone, from 320 recorded ends

      End     1  2  3  4  5  6  7   8   Extra
      up 4    B  B  B  B  B  B  B   =
      up 3    B  B  B  B  B  B  B?  =
      up 2    B  B  B  B  B  B  B   DB
      up 1    B  B  B  B  B  B  B   B
      level   B  B  B  B  B  B  B   D   D
      down 1  B  B  B  B  B  B  B   T
      down 2  B  B  B  T  T  T  T   T
      down 3  B  T  T  T  T  T  T   T
      down 4  T  T  T  T  T  T  T   =

      D draw for one: 80% scored 1, 20% gave up 1
      B hit to blank: 15% scored 1, 75% blanked, 10% gave up 1
      T double for three: 25% scored 3, 15% scored 1, 35% gave up 1, 25% gave up 2
      = all the same. Keys together are equally good.

      IF THAT SHOT ISN'T THERE
      The next best, and how many wins in 100 it costs.

      End     1       2      3      4      5      6      7       8        Extra
      up 4    D 0.6   D 0.6  D 0.5  D 0.4  D 0.3  D 0.2  D 0.1   =
      up 3    D 0.9   D 0.8  D 0.8  D 0.8  D 0.7  D 0.5  D? 0.2  =
      up 2    D 1.1   D 1.1  D 1.2  D 1.2  D 1.1  D 1.1  D 0.3   T 7.7
      up 1    D 1.3   D 1.4  D 1.5  D 1.7  D 1.8  D 2.0  D 1.4   D 3.1
      level   D 1.4   D 1.6  D 1.7  D 2.0  D 2.5  D 2.4  D 8.3   B 13.1   B 13.1
      down 1  D 1.4   D 1.5  D 1.6  D 1.8  D 2.3  T 1.2  T 2.8   D 5.0
      down 2  T? 1.1  T 0.9  T 0.5  B 0.1  B 1.2  B 3.9  B 5.9   DB 25.0
      down 3  T 0.1   B 0.2  B 0.7  B 1.4  B 2.3  B 3.5  D 4.1   DB 7.7
      down 4  B 0.5   B 0.8  B 1.2  B 1.6  B 2.0  B 2.3  D? 2.4  =

      ? Too few recorded ends: the call rests on fewer than 100,
        or would change if one of them were struck out.
        On the back, it also marks a number that would then move by more than 5.
      """)
  })
}

test "the back can be marked where the scoreboard settles only the front" with scenarios {
  with_tool(() => {
    write_file(
      "club.csv",
      """
        game,team,hammer,1,2,3,4,5,6,7,8
        G1,A,*,2,0,0,1,1,0,0,0
        G1,B,,0,1,0,0,0,2,1,0
        """,
    )
    write_file(
      "shots.csv",
      """
        key,shot,2,1,0,-1,-2
        D,draw,,80,,20,
        H,hit,,70,30,,
        R,raise,40,,,,60
        """,
    )
    expect run_command("card club.csv --shots shots.csv --ends 2 --gap 3 --min-ends 0")
      == printed("""
        TAKE ONE OR BLANK
        Your call with the last stone, from 8 recorded ends

        End     1   2   Extra
        up 3    DH  =
        up 2    H   DH
        up 1    H   H
        level   H   H   H
        down 1  H?  R
        down 2  R   R
        down 3  R   =

        D draw: 80% scored 1, 20% gave up 1
        H hit: 70% scored 1, 30% blanked
        R raise: 40% scored 2, 60% gave up 2
        = all the same. Keys together are equally good.

        IF THAT SHOT ISN'T THERE
        The next best, and how many wins in 100 it costs.

        End     1       2         Extra
        up 3    R 5.0   =
        up 2    D 1.7   R? 20.0
        up 1    D 5.0   D 6.7
        level   D 6.7   D 10.0    D 10.0
        down 1  D? 5.0  D? 13.3
        down 2  H 5.0   DH? 13.3
        down 3  DH 3.3  =

        ? Too few recorded ends: the call rests on fewer than 0,
          or would change if one of them were struck out.
          On the back, it also marks a number that would then move by more than 5.
        """)
  })
}

test "a tiny cost isn't printed as nothing, and a tie can be marked" with scenarios {
  with_tool(() => {
    write_file("shots.csv", "key,shot,2,1\nA,better,1,99\nB,worse,,100\n")
    expect back_of(run_command("card small.csv --shots shots.csv --ends 3 --gap 2").stdout) == """
      End     1        2       3       Extra
      up 2    B? <0.1  =?      =
      up 1    B? 0.1   B? 0.1  =
      level   B? 0.3   B? 0.3  =       =
      down 1  B? 0.4   B? 0.4  B? 0.8
      down 2  B? 0.2   B? 0.2  B? 0.2
      """
  })
}

test "--min-ends marks a back that isn't settled, even if its front is" with scenarios {
  with_tool(() => {
    write_file("club.csv", six_games)
    write_file(
      "shots.csv",
      """
        key,shot,3,1,0,-1,-2
        D,draw for one,,80,,20,
        B,hit to blank,,15,75,9,1
        T,double for three,25,15,,35,25
        """,
    )
    command = "card club.csv --shots shots.csv --ends 1 --gap 4"
    expect run_command("{command} --min-ends 41") == printed("""
      TAKE ONE OR BLANK
      Your call with the last stone, from 48 recorded ends

      End     1   Extra
      up 4    =
      up 3    =
      up 2    D
      up 1    B?
      level   D?  D?
      down 1  T?
      down 2  T
      down 3  T
      down 4  =

      D draw for one: 80% scored 1, 20% gave up 1
      B hit to blank: 15% scored 1, 75% blanked, 9% gave up 1, 1% gave up 2
      T double for three: 25% scored 3, 15% scored 1, 35% gave up 1, 25% gave up 2
      = all the same. Keys together are equally good.

      IF THAT SHOT ISN'T THERE
      The next best, and how many wins in 100 it costs.

      End     1        Extra
      up 4    =
      up 3    =
      up 2    B? 0.2
      up 1    D? 1.8
      level   B? 8.8   B? 8.8
      down 1  D? 8.8
      down 2  DB 25.0
      down 3  DB? 6.2
      down 4  =

      ? Too few recorded ends: the call rests on fewer than 41,
        or would change if one of them were struck out.
        On the back, it also marks a number that would then move by more than 5.
      """)
    expect run_command("{command} --min-ends 40") == printed("""
      TAKE ONE OR BLANK
      Your call with the last stone, from 48 recorded ends

      End     1  Extra
      up 4    =
      up 3    =
      up 2    D
      up 1    B
      level   D  D
      down 1  T
      down 2  T
      down 3  T
      down 4  =

      D draw for one: 80% scored 1, 20% gave up 1
      B hit to blank: 15% scored 1, 75% blanked, 9% gave up 1, 1% gave up 2
      T double for three: 25% scored 3, 15% scored 1, 35% gave up 1, 25% gave up 2
      = all the same. Keys together are equally good.

      IF THAT SHOT ISN'T THERE
      The next best, and how many wins in 100 it costs.

      End     1        Extra
      up 4    =
      up 3    =
      up 2    B 0.2
      up 1    D 1.8
      level   B 8.8    B 8.8
      down 1  D 8.8
      down 2  DB 25.0
      down 3  DB 6.2
      down 4  =

      ? Too few recorded ends: the call rests on fewer than 40,
        or would change if one of them were struck out.
        On the back, it also marks a number that would then move by more than 5.
      """)
  })
}

// ## One call

test "advise gives the simplest of the calls that tie" with scenarios {
  with_tool(() => {
    write_file("club.csv", six_games)
    expect run_command("advise club.csv --one-call --end 8 --lead 1") == printed("""
      End 8 of 8, up 1, with the last stone
      The shot for two is made 50% of the time, and a miss gives up one.

      Call        Win %  Exactly
      take one    100.0  1/1
      blank       100.0  1/1
      go for two   87.5  7/8

      Advice: take one
      """)
  })
}

test "advise still names all three calls if they're all certain to lose" with scenarios {
  with_tool(() => {
    write_file("club.csv", six_games)
    expect run_command("advise club.csv --one-call --end 8 --lead -3") == printed("""
      End 8 of 8, down 3, with the last stone
      The shot for two is made 50% of the time, and a miss gives up one.

      Call        Win %  Exactly
      take one      0.0  0/1
      blank         0.0  0/1
      go for two    0.0  0/1

      Advice: take one or blank or go for two
      """)
  })
}

test "one call keeps the mark of a tie that one end fewer would break against it" with scenarios {
  with_tool(() => {
    write_file("club.csv", six_games)
    expect run_command("advise club.csv --one-call --end 8 --lead -1 --shot 25 --min-ends 40")
      == printed("""
        End 8 of 8, down 1, with the last stone
        The shot for two is made 25% of the time, and a miss gives up one.

        Call        Win %  Exactly
        take one     25.0  1/4
        blank         0.0  0/1
        go for two   25.0  1/4

        Advice: take one
        ? Too few recorded ends: this wouldn't stand with one fewer "gave up 2".
        """)
  })
}

test "one call that would stand is marked for a tie" with scenarios {
  with_tool(() => {
    write_file("club.csv", example_bonspiel)
    expect run_command("advise club.csv --one-call --end 7 --lead 3") == printed("""
      End 7 of 8, up 3, with the last stone
      The shot for two is made 50% of the time, and a miss gives up one.

      Call        Win %  Exactly
      take one     98.2  9427/9600
      blank        97.9  9397/9600
      go for two   96.9  167381/172800

      Advice: take one
      ? Too few recorded ends: a tie would be made or broken with one fewer "gave up 4".
      """)
    expect run_command("advise club.csv --end 7 --lead 3").stdout
      .ends_with("this wouldn't stand with one fewer \"gave up 4\".\n")
  })
}

test "one call's reason passes over a lower result that would only make a tie" with scenarios {
  with_tool(() => {
    write_file(
      "club.csv",
      """
        game,team,hammer,1,2,3,4,5,6,7,8
        G1,A,*,1,0,2,1,0,1,1,2
        G1,B,,0,1,0,0,2,0,0,0
        G2,A,*,2,0,0,0,1,0,2,0
        G2,B,,0,1,1,2,0,2,0,0
        """,
    )
    expect run_command("advise club.csv --one-call --end 7 --lead 0 --min-ends 0") == printed("""
      End 7 of 8, level, with the last stone
      The shot for two is made 50% of the time, and a miss gives up one.

      Call        Win %  Exactly
      take one     58.3  7/12
      blank        66.7  2/3
      go for two   65.6  21/32

      Advice: blank
      ? Too few recorded ends: this wouldn't stand with one fewer "scored 1".
      """)

    write_file("club.csv", example_bonspiel)
    expect run_command("advise club.csv --one-call --end 5 --lead 2") == printed("""
      End 5 of 8, up 2, with the last stone
      The shot for two is made 50% of the time, and a miss gives up one.

      Call        Win %  Exactly
      take one     86.3  1909178453/2211840000
      blank        86.3  1273240621/1474560000
      go for two   84.3  4972601621/5898240000

      Advice: blank
      ? Too few recorded ends: this wouldn't stand with one fewer "scored 2".
      """)
  })
}

test "one call is still the best, and not just the simplest" with scenarios {
  with_tool(() => {
    write_file("club.csv", six_games)
    expect run_command("advise club.csv --one-call --end 7 --lead 0") == printed("""
      End 7 of 8, level, with the last stone
      The shot for two is made 50% of the time, and a miss gives up one.

      Call        Win %  Exactly
      take one     62.5  5/8
      blank        75.0  3/4
      go for two   62.8  241/384

      Advice: blank
      ? Too few recorded ends: this rests on 48, and needs 100.
      """)
  })
}

test "a simpler call that only shares the top Win % after rounding isn't given" with scenarios {
  with_tool(() => {
    write_file("club.csv", six_games)
    expect run_command("advise club.csv --one-call --end 6 --lead 0 --shot 61").stdout.contains("""
      take one     63.7  5875/9216
      blank        65.9  6071/9216
      go for two   65.9  303629/460800

      Advice: go for two
      """)
  })
}

test "the card's front has one call, and its back is as usual" with scenarios {
  with_tool(() => {
    write_file("club.csv", six_games)
    expect run_command("card club.csv --one-call --ends 3 --gap 3 --min-ends 40") == printed("""
      TAKE ONE OR BLANK
      Your call with the last stone, from 48 recorded ends

      End     1   2   3  Extra
      up 3    B?  1   1
      up 2    B   1?  1
      up 1    B   B   1
      level   B   B   1  1
      down 1  2   B?  2
      down 2  2   2   2
      down 3  2   2   =

      1 take one   B blank   2 go for two   = all the same
      Of calls that are as good, the front has the simplest.
      The shot for two is made 50% of the time, and a miss gives up one.

      HOW SURE OF THE TWO?
      "B 55" means blank, unless you'd make the two 55 times in 100 or more.

      End     1      2      3      Extra
      up 3    B? 80  =      =
      up 2    B  78  =? 85  =
      up 1    B  70  B? 65  =
      level   B  61  B  75  1      1
      down 1  B  44  B  51  1  26
      down 2  B  36  B? 45  =   1
      down 3  B  29  =? 16  =

      ? Too few recorded ends: the call rests on fewer than 40,
        or would change if one of them were struck out.
        On the back, it also marks a number that would then move by more than 5.
        A tie that's made or broken counts as a change.
      """)
  })
}

test "a front with one call keeps the marks of its ties" with scenarios {
  with_tool(() => {
    write_file("club.csv", threes_and_steals)

    // Without the option, level in end 1 is =?, and one down is =? and then 12?.
    expect front_of(run_command("card club.csv --one-call --ends 2 --gap 1 --min-ends 0").stdout)
      == """
        End     1   2   Extra
        up 1    B   1
        level   1?  1   1
        down 1  1?  1?
        """
  })
}

test "--one-call can't be used with --shots" with scenarios {
  command = each(advice_commands)
  shot = each("", " --shot 50")
  with_tool(() => {
    write_file("shots.csv", draw_or_hit)
    expect run_command("{command} small.csv --one-call --shots shots.csv{shot}")
      == refused(2, "--one-call can't be used with --shots (see --help)")
  })
}

test "tally and table don't take --one-call" with scenarios {
  command = each("tally", "table")
  with_tool(() => {
    expect run_command("{command} small.csv --one-call")
      == refused(2, "unknown option --one-call (see --help)")
  })
}
