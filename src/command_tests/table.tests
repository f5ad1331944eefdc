// The table command.
import server/scenarios { run_command, write_file }
import ../main { printed, refused, two_games, with_tool }

test "table prints each team's chances" with scenarios {
  with_tool(() => {
    expect run_command("table small.csv --ends 2 --gap 1") == printed("""
      Win chances in percent before each end, from 6 recorded ends

      With the last stone
      End        1     2  Extra
      up 1    93.9  96.7
      level   71.1  80.0   80.0
      down 1  34.4  40.0

      Without the last stone
      End        1     2  Extra
      up 1    65.6  60.0
      level   28.9  20.0   20.0
      down 1   6.1   3.3
      """)
  })
}

test "table mixes games of different lengths" with scenarios {
  with_tool(() => {
    write_file("a.csv", two_games)
    write_file(
      "b.csv",
      """
        game,team,hammer,1,2,3,4,5,6,7,8,9,total
        H1,A,*,0,3,0,0,2,0,1,0,0,6
        H1,B,,0,0,1,1,0,2,0,0,1,5
        """,
    )
    expect run_command("table a.csv b.csv --ends 3 --gap 2") == printed("""
      Win chances in percent before each end, from 25 recorded ends

      With the last stone
      End        1     2     3  Extra
      up 2    95.6  97.8  99.2
      up 1    85.8  89.1  93.7
      level   66.9  69.0  81.0   81.0
      down 1  39.7  34.7  35.6
      down 2  18.4  13.5  11.8

      Without the last stone
      End        1     2     3  Extra
      up 2    81.6  86.5  88.2
      up 1    60.3  65.3  64.4
      level   33.1  31.0  19.0   19.0
      down 1  14.2  10.9   6.3
      down 2   4.4   2.2   0.8
      """)
  })
}

test "table --exact prints a fraction for every score that can be caught" with scenarios {
  with_tool(() => {
    output = run_command("table small.csv --ends 2 --exact").stdout
    lines = output.lines()
    expect lines.size == 1 + 33 + 17 + 1
    expect lines[..2] == ["end,hammer_lead,hammer_wins,other_wins", "1,16,1/1,0/1"]
    expect lines.has("1,0,32/45,13/45") and lines.has("2,-1,2/5,3/5")
    expect lines[lines.size - 2..] == ["2,-8,0/1,1/1", "extra,0,4/5,1/5"]
  })
}

test "table --exact covers eight points each way for one end, and then the extra end"
    with scenarios {
  with_tool(() => {
    write_file("club.csv", two_games)
    expect run_command("table club.csv --exact --ends 1") == printed("""
      end,hammer_lead,hammer_wins,other_wins
      1,8,1/1,0/1
      1,7,1/1,0/1
      1,6,1/1,0/1
      1,5,1/1,0/1
      1,4,1/1,0/1
      1,3,1/1,0/1
      1,2,221/224,3/224
      1,1,51/56,5/56
      1,0,11/14,3/14
      1,-1,11/32,21/32
      1,-2,23/224,201/224
      1,-3,3/224,221/224
      1,-4,0/1,1/1
      1,-5,0/1,1/1
      1,-6,0/1,1/1
      1,-7,0/1,1/1
      1,-8,0/1,1/1
      extra,0,11/14,3/14
      """)
  })
}

test "a table needs a score on record, and a game with ends" with scenarios {
  with_tool(() => {
    expect run_command("table blanks.csv")
      == refused(1, "nobody scores in these scoresheets, so a tie could never be settled")
    expect run_command("table small.csv --ends 0").exit_code == 2
    expect run_command("table small.csv --gap -1").exit_code == 2
  })
}
