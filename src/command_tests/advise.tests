// The advise command, with the three calls.
import server/scenarios { run_command, write_file }
import ../main { printed, refused, two_games, with_tool }

test "advise shows the exact chance of each call" with scenarios {
  with_tool(() => {
    expect run_command("advise small.csv --end 7 --lead 0 --shot 25") == printed("""
      End 7 of 8, level, with the last stone
      The shot for two is made 25% of the time, and a miss gives up one.

      Call        Win %  Exactly
      take one     60.0  3/5
      blank        80.0  4/5
      go for two   53.3  8/15

      Advice: blank
      ? Too few recorded ends: this rests on 6, and needs 100.
      """)
    expect run_command("advise small.csv --ends 6 --end 6 --lead -1 --shot 20").stdout
      .contains("Advice: take one or go for two")
  })
}

test "advise counts every end that's left" with scenarios {
  // Only steals of one are on record. So a blank keeps the last stone, and each later end then
  // costs a point, as does an extra end. It wins just when the lead is more than the later ends.
  ends = each(8, 10)
  end = each(1..=8)
  with_tool(() => {
    write_file("steals.csv", "game,team,hammer,1\nFinal,Aitken,*,0\nFinal,Brodie,,1\n")
    command = "advise steals.csv --ends {ends} --end {end}"
    expect run_command("{command} --lead {ends - end + 1}").stdout
      .contains("blank       100.0  1/1")
    expect run_command("{command} --lead {ends - end}").stdout.contains("blank         0.0  0/1")
  })
}

test "advise says which one end its advice hangs on" with scenarios {
  with_tool(() => {
    expect run_command("advise small.csv --end 7 --lead 0 --shot 76 --min-ends 6").stdout
      .ends_with("""
        Advice: go for two
        ? Too few recorded ends: this wouldn't stand with one fewer "gave up 1".

        """)
    expect run_command("advise small.csv --end 8 --lead -1 --min-ends 5").stdout
      .ends_with("Advice: go for two\n")
  })
}

test "any end after the last is an extra end, which has to be level" with scenarios {
  with_tool(() => {
    first = run_command("advise small.csv --end 9 --lead 0")
    expect first.stdout.starts_with("An extra end, level")
    expect first.stdout.ends_with("Advice: take one\n")
    expect run_command("advise small.csv --end 12 --lead 0") == first

    not_level = run_command("advise small.csv --end 9 --lead 1")
    expect not_level.exit_code == 2 and not_level.stderr.contains("when the score is level")
    expect run_command("advise small.csv --end 0 --lead 0").exit_code == 2
    expect run_command("advise small.csv --end 1 --lead 0 --shot 101").exit_code == 2
  })
}

test "an extra end with a lead gets no answer" with scenarios {
  with_tool(() => {
    write_file("club.csv", two_games)
    expect run_command("advise club.csv --end 9 --lead 1")
      == refused(2, "an extra end is only played when the score is level (see --help)")
  })
}

test "an extra end is marked if no steal is on record" with scenarios {
  with_tool(() => {
    write_file("club.csv", "game,team,hammer,1,2,3,4,5\nG1,A,*,1,0,0,1,0\nG1,B,,0,2,0,0,1\n")
    expect run_command("advise club.csv --end 11 --lead 0") == printed("""
      An extra end, level, with the last stone
      The shot for two is made 50% of the time, and a miss gives up one.

      Call        Win %  Exactly
      take one    100.0  1/1
      blank       100.0  1/1
      go for two   50.0  1/2

      Advice: take one or blank
      ? Too few recorded ends: this rests on 4, and needs 100.
      """)
  })
}

test "one down in the last end, even a certain two isn't settled" with scenarios {
  with_tool(() => {
    write_file("club.csv", two_games)
    expect run_command("advise club.csv --end 8 --lead -1 --shot 100") == printed("""
      End 8 of 8, down 1, with the last stone
      The shot for two is made 100% of the time, and a miss gives up one.

      Call        Win %  Exactly
      take one     21.4  3/14
      blank         0.0  0/1
      go for two  100.0  1/1

      Advice: go for two
      ? Too few recorded ends: this rests on 14, and needs 100.
      """)
  })
}
