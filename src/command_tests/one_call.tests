// The advise and card commands, with --one-call.
import server/scenarios { run_command, write_file }
import ../main { example_bonspiel, front_of, printed, six_games, threes_and_steals, with_tool }

test "advise gives the simplest of the calls that tie" with scenarios {
  with_tool(() => {
    write_file("club.csv", six_games)
    expect run_command("advise club.csv --one-call --end 8 --lead 1") == printed("""
      End 8 of 8, up 1, with the last stone
      The shot for two is made 50% of the time, and a miss gives up one.

      Call        Win %  Exactly
      take one    100.0  1/1
      blank       100.0  1/1
      go for two   87.5  7/8

      Advice: take one
      """)
  })
}

test "advise still names all three calls if they're all certain to lose" with scenarios {
  with_tool(() => {
    write_file("club.csv", six_games)
    expect run_command("advise club.csv --one-call --end 8 --lead -3") == printed("""
      End 8 of 8, down 3, with the last stone
      The shot for two is made 50% of the time, and a miss gives up one.

      Call        Win %  Exactly
      take one      0.0  0/1
      blank         0.0  0/1
      go for two    0.0  0/1

      Advice: take one or blank or go for two
      """)
  })
}

test "one call is still the best, and not just the simplest" with scenarios {
  with_tool(() => {
    write_file("club.csv", six_games)
    expect run_command("advise club.csv --one-call --end 7 --lead 0") == printed("""
      End 7 of 8, level, with the last stone
      The shot for two is made 50% of the time, and a miss gives up one.

      Call        Win %  Exactly
      take one     62.5  5/8
      blank        75.0  3/4
      go for two   62.8  241/384

      Advice: blank
      ? Too few recorded ends: this rests on 48, and needs 100.
      """)
  })
}

test "a simpler call that only shares the top Win % after rounding isn't given" with scenarios {
  with_tool(() => {
    write_file("club.csv", six_games)
    expect run_command("advise club.csv --one-call --end 6 --lead 0 --shot 61").stdout.contains("""
      take one     63.7  5875/9216
      blank        65.9  6071/9216
      go for two   65.9  303629/460800

      Advice: go for two
      """)
  })
}

test "one call keeps the mark of a tie that one end fewer would break against it" with scenarios {
  with_tool(() => {
    write_file("club.csv", six_games)
    expect run_command("advise club.csv --one-call --end 8 --lead -1 --shot 25 --min-ends 40")
      == printed("""
        End 8 of 8, down 1, with the last stone
        The shot for two is made 25% of the time, and a miss gives up one.

        Call        Win %  Exactly
        take one     25.0  1/4
        blank         0.0  0/1
        go for two   25.0  1/4

        Advice: take one
        ? Too few recorded ends: this wouldn't stand with one fewer "gave up 2".
        """)
  })
}

test "one call that would stand is marked for a tie" with scenarios {
  with_tool(() => {
    write_file("club.csv", example_bonspiel)
    expect run_command("advise club.csv --one-call --end 7 --lead 3") == printed("""
      End 7 of 8, up 3, with the last stone
      The shot for two is made 50% of the time, and a miss gives up one.

      Call        Win %  Exactly
      take one     98.2  9427/9600
      blank        97.9  9397/9600
      go for two   96.9  167381/172800

      Advice: take one
      ? Too few recorded ends: a tie would be made or broken with one fewer "gave up 4".
      """)
    expect run_command("advise club.csv --end 7 --lead 3").stdout
      .ends_with("this wouldn't stand with one fewer \"gave up 4\".\n")
  })
}

test "one call's reason passes over a lower result that would only make a tie" with scenarios {
  with_tool(() => {
    write_file(
      "club.csv",
      """
        game,team,hammer,1,2,3,4,5,6,7,8
        G1,A,*,1,0,2,1,0,1,1,2
        G1,B,,0,1,0,0,2,0,0,0
        G2,A,*,2,0,0,0,1,0,2,0
        G2,B,,0,1,1,2,0,2,0,0
        """,
    )
    expect run_command("advise club.csv --one-call --end 7 --lead 0 --min-ends 0") == printed("""
      End 7 of 8, level, with the last stone
      The shot for two is made 50% of the time, and a miss gives up one.

      Call        Win %  Exactly
      take one     58.3  7/12
      blank        66.7  2/3
      go for two   65.6  21/32

      Advice: blank
      ? Too few recorded ends: this wouldn't stand with one fewer "scored 1".
      """)

    write_file("club.csv", example_bonspiel)
    expect run_command("advise club.csv --one-call --end 5 --lead 2") == printed("""
      End 5 of 8, up 2, with the last stone
      The shot for two is made 50% of the time, and a miss gives up one.

      Call        Win %  Exactly
      take one     86.3  1909178453/2211840000
      blank        86.3  1273240621/1474560000
      go for two   84.3  4972601621/5898240000

      Advice: blank
      ? Too few recorded ends: this wouldn't stand with one fewer "scored 2".
      """)
  })
}

test "a tie of all three isn't marked just because one end fewer would leave no hope"
    with scenarios {
  with_tool(() => {
    write_file("club.csv", "game,team,hammer,1,2,3\nG1,A,*,7,0,5\nG1,B,,0,7,0\n")
    expect run_command("advise club.csv --one-call --end 6 --lead -2 --shot 100 --min-ends 0")
      == printed("""
        End 6 of 8, down 2, with the last stone
        The shot for two is made 100% of the time, and a miss gives up one.

        Call        Win %  Exactly
        take one     22.2  2/9
        blank        22.2  2/9
        go for two   22.2  2/9

        Advice: take one
        """)
  })
}

test "the card's front has one call, and its back is as usual" with scenarios {
  with_tool(() => {
    write_file("club.csv", six_games)
    expect run_command("card club.csv --one-call --ends 3 --gap 3 --min-ends 40") == printed("""
      TAKE ONE OR BLANK
      Your call with the last stone, from 48 recorded ends

      End     1   2   3  Extra
      up 3    B?  1   1
      up 2    B   1?  1
      up 1    B   B   1
      level   B   B   1  1
      down 1  2   B?  2
      down 2  2   2   2
      down 3  2   2   =

      1 take one   B blank   2 go for two   = all the same
      Of calls that are as good, the front has the simplest.
      The shot for two is made 50% of the time, and a miss gives up one.

      HOW SURE OF THE TWO?
      "B 55" means blank, unless you'd make the two 55 times in 100 or more.

      End     1      2      3      Extra
      up 3    B? 80  =      =
      up 2    B  78  =? 85  =
      up 1    B  70  B? 65  =
      level   B  61  B  75  1      1
      down 1  B  44  B  51  1  26
      down 2  B  36  B? 45  =   1
      down 3  B  29  =? 16  =

      ? Too few recorded ends: the call rests on fewer than 40,
        or would change if one of them were struck out.
        On the back, it also marks a number that would then move by more than 5.
        A tie that's made or broken counts as a change.
      """)
  })
}

test "a front with one call keeps the marks of its ties" with scenarios {
  with_tool(() => {
    write_file("club.csv", threes_and_steals)

    // Without the option, level in end 1 is =?, and one down is =? and then 12?.
    expect front_of(run_command("card club.csv --one-call --ends 2 --gap 1 --min-ends 0").stdout)
      == """
        End     1   2   Extra
        up 1    B   1
        level   1?  1   1
        down 1  1?  1?
        """
  })
}
