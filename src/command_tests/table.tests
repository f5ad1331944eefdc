// The table command.
import server/scenarios { run_command }
import ../main { printed, refused, with_tool }

test "table prints each team's chances" with scenarios {
  with_tool(() => {
    expect run_command("table small.csv --ends 2 --gap 1") == printed("""
      Win chances in percent before each end, from 6 recorded ends

      With the last stone
      End        1     2  Extra
      up 1    93.9  96.7
      level   71.1  80.0   80.0
      down 1  34.4  40.0

      Without the last stone
      End        1     2  Extra
      up 1    65.6  60.0
      level   28.9  20.0   20.0
      down 1   6.1   3.3
      """)
  })
}

test "table --exact prints a fraction for every score that can be caught" with scenarios {
  with_tool(() => {
    output = run_command("table small.csv --ends 2 --exact").stdout
    lines = output.lines()
    expect lines.size == 1 + 33 + 17 + 1
    expect lines[..2] == ["end,hammer_lead,hammer_wins,other_wins", "1,16,1/1,0/1"]
    expect lines.has("1,0,32/45,13/45") and lines.has("2,-1,2/5,3/5")
    expect lines[lines.size - 2..] == ["2,-8,0/1,1/1", "extra,0,4/5,1/5"]
  })
}

test "a table needs a score on record, and a game with ends" with scenarios {
  with_tool(() => {
    expect run_command("table blanks.csv")
      == refused(1, "nobody scores in these scoresheets, so a tie could never be settled")
    expect run_command("table small.csv --ends 0").exit_code == 2
    expect run_command("table small.csv --gap -1").exit_code == 2
  })
}
