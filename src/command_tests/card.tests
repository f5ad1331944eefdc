// The card command, with the three calls.
import server/scenarios { run_command, write_file }
import ../main { back_of, example_bonspiel, front_of, printed, threes_and_steals, with_tool }

test "the card has the best call on its front, and the safe call on its back" with scenarios {
  with_tool(() => {
    expect run_command("card small.csv --ends 2 --gap 1") == printed("""
      TAKE ONE OR BLANK
      Your call with the last stone, from 6 recorded ends

      End     1   2   Extra
      up 1    B?  1B
      level   B?  1   1
      down 1  B?  2?

      1 take one   B blank   2 go for two   = all the same
      Two together are equally good.
      The shot for two is made 50% of the time, and a miss gives up one.

      HOW SURE OF THE TWO?
      "B 55" means blank, unless you'd make the two 55 times in 100 or more.

      End     1      2      Extra
      up 1    B? 84  =
      level   B? 76  1      1
      down 1  B? 63  1? 21

      ? Too few recorded ends: the call rests on fewer than 100,
        or would change if one of them were struck out.
        On the back, it also marks a number that would then move by more than 5.
      """)
  })
}

test "the card follows --shot and --min-ends" with scenarios {
  with_tool(() => {
    output = run_command("card small.csv --ends 1 --gap 1 --shot 0 --min-ends 5").stdout
    expect output.contains("down 1  1?\n")  // Without the one steal, an extra end is lost too.
    expect run_command("card small.csv --ends 1 --gap 1 --min-ends 5").stdout
      .contains("down 1  2\n")
  })
}

test "the back of the card marks a safe call that hangs on one end" with scenarios {
  with_tool(() => {
    // With no minimum, only striking out an end can mark a call.
    output = run_command("card small.csv --ends 2 --gap 2 --min-ends 0").stdout
    expect output.contains("""
      End     1      2      Extra
      up 2    =      =
      up 1    B? 84  =
      level   B? 76  1      1
      down 1  B? 63  1? 21
      down 2  B? 34  =   1
      """)

    // Here the 41 stays from 37 to 46, so its mark is for the safe call alone.
    write_file(
      "club.csv",
      """
        game,team,hammer,1,2,3,4,5,6,7
        Final,Aitken,*,2,0,1,0,1,1,1
        Final,Brodie,,0,1,0,1,0,0,0
        """,
    )
    expect run_command("card club.csv --ends 2 --min-ends 0").stdout.contains("down 1  B? 41  ")
  })
}

test "the back of the card marks a number that one end would move far" with scenarios {
  with_tool(() => {
    // The example's first 14 games. Without the steal of four, the 40 for four down would be 31.
    write_file("club.csv", example_bonspiel.utf8_lossy().lines()[..1 + 2 * 14].join("\n"))
    expect run_command("card club.csv") == printed("""
      TAKE ONE OR BLANK
      Your call with the last stone, from 108 recorded ends

      End     1   2   3  4   5  6  7   8   Extra
      up 4    1   1   1  1   1  1  1?  =
      up 3    1   1   1  1   1  1  1   =
      up 2    1   1   1  1   1  1  1   =
      up 1    1   1   1  1   1  1  1   1B
      level   1   1   1  1   1  1  B   1   1
      down 1  1   1   1  1?  2  2  2   2?
      down 2  1?  2?  2  2   2  2  2   2
      down 3  2   2   2  2   2  2  2?  =
      down 4  2   2   2  2   2  2  2   =

      1 take one   B blank   2 go for two   = all the same
      Two together are equally good.
      The shot for two is made 50% of the time, and a miss gives up one.

      HOW SURE OF THE TWO?
      "B 55" means blank, unless you'd make the two 55 times in 100 or more.

      End     1      2      3      4      5      6      7      8      Extra
      up 4    1  65  1  67  1  69  1  71  1  75  1  78  1? 92  =
      up 3    1  63  1  65  1  66  1  68  1  72  1  72  1? 92  =
      up 2    1  61  1  62  1  64  1  66  1  69  1  74  1  89  =
      up 1    1  59  1  60  1  61  1  62  1  65  1  70  1  68  =
      level   1  56  1  56  1  56  1  57  1  58  1  62  B  66  1      1
      down 1  1  53  1  53  1  52  1  51  1  48  1  45  B  41  1? 31
      down 2  1  51  1  50  1  49  1  47  1  45  1  40  1  46  =   1
      down 3  1  49  1  48  1  47  1  46  1  45  1  41  1  49  =
      down 4  1  48  1  47  1  46  1  45  1  44  1  43  1? 40  =

      ? Too few recorded ends: the call rests on fewer than 100,
        or would change if one of them were struck out.
        On the back, it also marks a number that would then move by more than 5.
      """)
  })
}

test "a move of 6 is marked, and a move of 5 isn't" with scenarios {
  with_tool(() => {
    // With one steal fewer, the 62 would be 56, and the 47 would be 42.
    write_file(
      "club.csv",
      """
        game,team,hammer,1,2,3,4,5,6,7,8
        G1,A,*,1,0,1,0,1,0,1,3
        G1,B,,0,1,0,1,0,1,0,0
        G2,A,*,0,0,0,0,0,X,X,X
        G2,B,,3,3,3,3,3,X,X,X
        """,
    )
    output = run_command("card club.csv --ends 2 --gap 1 --min-ends 0").stdout
    expect front_of(output) == """
      End     1  2   Extra
      up 1    1  1B
      level   1  1   1
      down 1  1  2?
      """
    expect back_of(output) == """
      End     1      2      Extra
      up 1    1      =
      level   1  67  1      1
      down 1  1? 62  1  47
      """
  })
}

test "a cell with no number is marked if one end fewer would give it one" with scenarios {
  with_tool(() => {
    // With one three fewer, one up in the first end would have a 76.
    write_file("club.csv", threes_and_steals)
    output = run_command("card club.csv --ends 2 --gap 1 --min-ends 0").stdout
    expect front_of(output) == """
      End     1   2    Extra
      up 1    B   1B
      level   =?  1    1
      down 1  =?  12?
      """
    expect back_of(output) == """
      End     1   2      Extra
      up 1    B?  =
      level   =?  1      1
      down 1  =?  1? 51
      """
  })
}

test "the back stays unmarked where the scoreboard settles the advice" with scenarios {
  with_tool(() => {
    // Without the one steal, two down would have no hope in an extra end, and so no number.
    expect back_of(run_command("card small.csv --ends 1 --gap 2").stdout) == """
      End     1      Extra
      up 2    =
      up 1    =
      level   1      1
      down 1  1? 21
      down 2  =   1
      """
  })
}

test "one down in the last end, the safe call is settled though the number isn't" with scenarios {
  with_tool(() => {
    // Without the one steal in these 20 ends, a blank would tie with the one, and the 6 would be 1.
    write_file(
      "club.csv",
      """
        game,team,hammer,1,2,3,4,5,6,7,8,9,10
        G1,A,*,1,0,1,0,1,0,1,0,1,0
        G1,B,,0,1,0,1,0,1,0,1,0,2
        G2,A,*,1,0,1,0,1,0,1,0,1,1
        G2,B,,0,1,0,1,0,1,0,1,0,0
        """,
    )
    output = run_command("card club.csv --ends 1 --gap 1 --min-ends 0").stdout
    expect back_of(output).ends_with("down 1  1   6")
  })
}

test "a marked 100 has a space before it, in a wider column" with scenarios {
  with_tool(() => {
    write_file(
      "club.csv",
      """
        game,team,hammer,1,2,3,4,5,6,7,8
        G1,A,*,1,2,2,2,2,2,2,2
        G1,B,,0,0,0,0,0,0,0,0
        G2,A,*,0,0,0,0,0,0,X,X
        G2,B,,2,3,3,3,3,3,X,X
        """,
    )
    expect back_of(run_command("card club.csv --ends 2 --gap 1 --min-ends 100").stdout) == """
      End     1       2      Extra
      up 1    1?      =
      level   1? 93   1      1
      down 1  1? 100  1? 93
      """
  })
}
