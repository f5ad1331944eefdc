// Which scoresheets the commands accept, and what they count in them.
import server/scenarios { run_command, write_file }
import ../main { all_commands, printed, refused, small_sheet, with_tool }

test "tally counts the ends of every file" with scenarios {
  with_tool(() => {
    expect run_command("tally small.csv steal.csv") == printed("""
      7 ends in 3 games

      With the last stone  Ends
      scored 2                2
      scored 1                2
      blanked                 1
      gave up 1               1
      gave up 3               1
      """)
  })
}

test "a game that wasn't played counts as a game, with no ends" with scenarios {
  with_tool(() => {
    write_file("forfeit.csv", "game,team,hammer,1,2\nSemi,Aitken,*,X,X\nSemi,Brodie,,X,X\n")
    expect run_command("tally small.csv forfeit.csv").stdout.starts_with("6 ends in 3 games\n")
    expect run_command("card forfeit.csv")
      == refused(1, "nobody scores in these scoresheets, so a tie could never be settled")
  })
}

test "every command uses all of its files, in any order" with scenarios {
  command = each(all_commands)
  with_tool(() => {
    write_file("all.csv", small_sheet + "\nA,A,*,0,,,\nA,B,,3,,,\nB,A,*,0,,,\nB,B,,0,,,\n")
    together = run_command("{command} all.csv")
    expect together.exit_code == 0
    expect run_command("{command} small.csv steal.csv blanks.csv") == together
    expect run_command("{command} blanks.csv steal.csv small.csv") == together
  })
}

test "one bad file stops the command, and is named" with scenarios {
  with_tool(() => {
    expect run_command("tally small.csv wrong.csv")
      == refused(1, "wrong.csv: line 2: both teams scored in end 1")
    expect run_command("tally small.csv ./small.csv")
      == refused(1, "./small.csv: this file was already named")
    expect run_command("tally small.csv lost.csv") == refused(2, "lost.csv: no such file or folder")
    expect run_command("tally").exit_code == 2
  })
}

test "a half-entered game is refused at its unfilled row" with scenarios {
  command = each(all_commands)
  with_tool(() => {
    write_file("club.csv", "game,team,hammer,1,2,3,4\nF,A,*,2,0,1,0\nF,B,,,,,\n")
    expect run_command("{command} club.csv") == refused(
      1,
      "club.csv: line 3: this team's scores aren't filled in (write a 0 if it never scored)",
    )
  })
}

test "one 0, X or total fills a row, and an unplayed game needs none" with scenarios {
  with_tool(() => {
    write_file(
      "club.csv",
      """
        game,team,hammer,1,2,3,total
        Draw 1,Aitken,*,2,0,1,3
        Draw \u{a0}1,Brodie,,,0,,
        Draw1,Cowan,*,,,,0
        Draw1,Dunlop,,1,2,0,3
        Draw 2,Aitken,,1,1,X,
        Draw 2,"Cowan
        ",*,,,X,
        Final,Aitken,*,,,,
        Final,Dunlop,,,,,
        """,
    )
    expect run_command("tally club.csv") == printed("""
      8 ends in 4 games

      With the last stone  Ends
      scored 2                1
      blanked                 2
      gave up 1               4
      gave up 2               1
      """)
  })
}

test "two stray quotes can't join two games" with scenarios {
  command = each(all_commands)
  with_tool(() => {
    write_file(
      "club.csv",
      """
        game,team,hammer,1,2,3
        F,A,*,1,0,2
        F,"B,,0,1,0
        G,C,*,2,0,1
        G,D",,0,3,0
        """,
    )
    expect run_command("{command} club.csv") == refused(
      1,
      "club.csv: line 3: a name can't have a line break in it (look for a stray quote)",
    )
  })
}
