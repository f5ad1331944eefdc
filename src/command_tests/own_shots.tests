// The advise and card commands, with a skip's own shots.
import server/scenarios { run_command, write_file }
import ../main {
  advice_commands, back_of, draw_or_hit, example_bonspiel, example_shots, printed, refused,
  six_games, two_games, with_tool,
}

test "a shot file that's wrong or can't be read gives no answer" with scenarios {
  command = each(advice_commands)
  with_tool(() => {
    write_file("club.csv", two_games)
    write_file("shots.csv", "key,shot,2,1,-1\nD,draw,,80,20\nR,raise,33,33,33\n")
    expect run_command("{command} club.csv --shots shots.csv")
      == refused(1, "shots.csv: line 3: these percentages have to total 100, and not 99")

    write_file("shots.csv", "key,shot,1,0\nD,draw,100,\nB,blank,,100\nE,DRAW,90,10\n")
    expect run_command("{command} club.csv --shots shots.csv")
      == refused(1, "shots.csv: line 4: there's already a shot of this name, at line 2")
    expect run_command("{command} club.csv --shots lost.csv")
      == refused(2, "lost.csv: no such file or folder")
  })
}

test "scoresheets that give no table are reported before a wrong shot file" with scenarios {
  with_tool(() => {
    write_file("club.csv", "game,team,hammer,1,2\nG1,A,*,0,0\nG1,B,,0,0\n")
    write_file("shots.csv", "key,shot,1\nD,draw,99\n")
    expect run_command("card club.csv --shots shots.csv")
      == refused(1, "nobody scores in these scoresheets, so a tie could never be settled")
  })
}

test "a shot's name can't tell the terminal to hide the ?" with scenarios {
  command = each("card", "advise --end 6 --lead 3")
  with_tool(() => {
    write_file("shots.csv", "key,shot,1,0\nD,draw\u{1b}[8m,100,\nB,blank,,100\n")
    expect run_command("{command} small.csv --shots shots.csv")
      == refused(1, "shots.csv: line 2: a shot's name can't have a tab or other control character")
  })
}

test "advise finds a shot for three, which the scoreboard settles" with scenarios {
  with_tool(() => {
    write_file("club.csv", two_games)
    write_file("shots.csv", example_shots)
    expect run_command("advise club.csv --shots shots.csv --end 8 --lead -3") == printed("""
      End 8 of 8, down 3, with the last stone
      D draw for one: 80% scored 1, 20% gave up 1
      B hit to blank: 15% scored 1, 75% blanked, 10% gave up 1
      T double for three: 25% scored 3, 15% scored 1, 35% gave up 1, 25% gave up 2

      Call              Win %  Exactly
      draw for one        0.0  0/1
      hit to blank        0.0  0/1
      double for three    5.4  3/56

      Advice: double for three
      """)
  })
}

test "one down in the last end, a certain two from a file is settled" with scenarios {
  with_tool(() => {
    write_file("club.csv", two_games)
    write_file("shots.csv", "key,shot,2,1,0\n1,take one,,100,\nB,blank,,,100\n2,go for two,100,,\n")
    expect run_command("advise club.csv --end 8 --lead -1 --shots shots.csv") == printed("""
      End 8 of 8, down 1, with the last stone
      1 take one: 100% scored 1
      B blank: 100% blanked
      2 go for two: 100% scored 2

      Call        Win %  Exactly
      take one     21.4  3/14
      blank         0.0  0/1
      go for two  100.0  1/1

      Advice: go for two
      """)
  })
}

test "advise marks a level last end that turns on the extra end" with scenarios {
  with_tool(() => {
    write_file("club.csv", two_games)
    write_file("shots.csv", draw_or_hit)
    expect run_command("advise club.csv --shots shots.csv --end 8 --lead 0") == printed("""
      End 8 of 8, level, with the last stone
      D draw: 80% scored 1, 20% gave up 1
      H hit: 70% scored 1, 30% blanked

      Call  Win %  Exactly
      draw   80.0  4/5
      hit    93.6  131/140

      Advice: hit
      ? Too few recorded ends: this rests on 14, and needs 100.
      """)
  })
}

test "advise keeps the file's order, and names every shot that ties" with scenarios {
  with_tool(() => {
    write_file("club.csv", two_games)
    write_file(
      "shots.csv",
      """
        Key,Shot,-1,2,1
        O,out-turn,55,45,0
        ,,,,
        1,"draw, wide",,, 100
        I, in-turn ,55,45,
        """,
    )
    expect run_command("advise club.csv --shots shots.csv --end 7 --lead -2 --min-ends 0")
      == printed("""
        End 7 of 8, down 2, with the last stone
        O out-turn: 45% scored 2, 55% gave up 1
        1 draw, wide: 100% scored 1
        I in-turn: 45% scored 2, 55% gave up 1

        Call        Win %  Exactly
        out-turn     10.4  93/896
        draw, wide    8.9  5/56
        in-turn      10.4  93/896

        Advice: out-turn or in-turn
        ? Too few recorded ends: this wouldn't stand with one fewer "gave up 1".
        """)
  })
}

test "the card has the best shots on its front, and the next best on its back" with scenarios {
  with_tool(() => {
    write_file("club.csv", example_bonspiel)
    write_file("shots.csv", example_shots)
    expect run_command("card club.csv --shots shots.csv") == printed("""
      TAKE ONE OR BLANK
      Your call with the last stone, from 320 recorded ends

      End     1  2  3  4  5  6  7   8   Extra
      up 4    B  B  B  B  B  B  B   =
      up 3    B  B  B  B  B  B  B?  =
      up 2    B  B  B  B  B  B  B   DB
      up 1    B  B  B  B  B  B  B   B
      level   B  B  B  B  B  B  B   D   D
      down 1  B  B  B  B  B  B  B   T
      down 2  B  B  B  T  T  T  T   T
      down 3  B  T  T  T  T  T  T   T
      down 4  T  T  T  T  T  T  T   =

      D draw for one: 80% scored 1, 20% gave up 1
      B hit to blank: 15% scored 1, 75% blanked, 10% gave up 1
      T double for three: 25% scored 3, 15% scored 1, 35% gave up 1, 25% gave up 2
      = all the same. Keys together are equally good.

      IF THAT SHOT ISN'T THERE
      The next best, and how many wins in 100 it costs.

      End     1       2      3      4      5      6      7       8        Extra
      up 4    D 0.6   D 0.6  D 0.5  D 0.4  D 0.3  D 0.2  D 0.1   =
      up 3    D 0.9   D 0.8  D 0.8  D 0.8  D 0.7  D 0.5  D? 0.2  =
      up 2    D 1.1   D 1.1  D 1.2  D 1.2  D 1.1  D 1.1  D 0.3   T 7.7
      up 1    D 1.3   D 1.4  D 1.5  D 1.7  D 1.8  D 2.0  D 1.4   D 3.1
      level   D 1.4   D 1.6  D 1.7  D 2.0  D 2.5  D 2.4  D 8.3   B 13.1   B 13.1
      down 1  D 1.4   D 1.5  D 1.6  D 1.8  D 2.3  T 1.2  T 2.8   D 5.0
      down 2  T? 1.1  T 0.9  T 0.5  B 0.1  B 1.2  B 3.9  B 5.9   DB 25.0
      down 3  T 0.1   B 0.2  B 0.7  B 1.4  B 2.3  B 3.5  D 4.1   DB 7.7
      down 4  B 0.5   B 0.8  B 1.2  B 1.6  B 2.0  B 2.3  D? 2.4  =

      ? Too few recorded ends: the call rests on fewer than 100,
        or would change if one of them were struck out.
        On the back, it also marks a number that would then move by more than 5.
      """)
  })
}

test "the back can be marked where the scoreboard settles only the front" with scenarios {
  with_tool(() => {
    write_file(
      "club.csv",
      """
        game,team,hammer,1,2,3,4,5,6,7,8
        G1,A,*,2,0,0,1,1,0,0,0
        G1,B,,0,1,0,0,0,2,1,0
        """,
    )
    write_file(
      "shots.csv",
      """
        key,shot,2,1,0,-1,-2
        D,draw,,80,,20,
        H,hit,,70,30,,
        R,raise,40,,,,60
        """,
    )
    expect run_command("card club.csv --shots shots.csv --ends 2 --gap 3 --min-ends 0")
      == printed("""
        TAKE ONE OR BLANK
        Your call with the last stone, from 8 recorded ends

        End     1   2   Extra
        up 3    DH  =
        up 2    H   DH
        up 1    H   H
        level   H   H   H
        down 1  H?  R
        down 2  R   R
        down 3  R   =

        D draw: 80% scored 1, 20% gave up 1
        H hit: 70% scored 1, 30% blanked
        R raise: 40% scored 2, 60% gave up 2
        = all the same. Keys together are equally good.

        IF THAT SHOT ISN'T THERE
        The next best, and how many wins in 100 it costs.

        End     1       2         Extra
        up 3    R 5.0   =
        up 2    D 1.7   R? 20.0
        up 1    D 5.0   D 6.7
        level   D 6.7   D 10.0    D 10.0
        down 1  D? 5.0  D? 13.3
        down 2  H 5.0   DH? 13.3
        down 3  DH 3.3  =

        ? Too few recorded ends: the call rests on fewer than 0,
          or would change if one of them were struck out.
          On the back, it also marks a number that would then move by more than 5.
        """)
  })
}

test "a tiny cost isn't printed as nothing, and a tie can be marked" with scenarios {
  with_tool(() => {
    write_file("shots.csv", "key,shot,2,1\nA,better,1,99\nB,worse,,100\n")
    expect back_of(run_command("card small.csv --shots shots.csv --ends 3 --gap 2").stdout) == """
      End     1        2       3       Extra
      up 2    B? <0.1  =?      =
      up 1    B? 0.1   B? 0.1  =
      level   B? 0.3   B? 0.3  =       =
      down 1  B? 0.4   B? 0.4  B? 0.8
      down 2  B? 0.2   B? 0.2  B? 0.2
      """
  })
}

test "--min-ends marks a back that isn't settled, even if its front is" with scenarios {
  with_tool(() => {
    write_file("club.csv", six_games)
    write_file(
      "shots.csv",
      """
        key,shot,3,1,0,-1,-2
        D,draw for one,,80,,20,
        B,hit to blank,,15,75,9,1
        T,double for three,25,15,,35,25
        """,
    )
    command = "card club.csv --shots shots.csv --ends 1 --gap 4"
    expect run_command("{command} --min-ends 41") == printed("""
      TAKE ONE OR BLANK
      Your call with the last stone, from 48 recorded ends

      End     1   Extra
      up 4    =
      up 3    =
      up 2    D
      up 1    B?
      level   D?  D?
      down 1  T?
      down 2  T
      down 3  T
      down 4  =

      D draw for one: 80% scored 1, 20% gave up 1
      B hit to blank: 15% scored 1, 75% blanked, 9% gave up 1, 1% gave up 2
      T double for three: 25% scored 3, 15% scored 1, 35% gave up 1, 25% gave up 2
      = all the same. Keys together are equally good.

      IF THAT SHOT ISN'T THERE
      The next best, and how many wins in 100 it costs.

      End     1        Extra
      up 4    =
      up 3    =
      up 2    B? 0.2
      up 1    D? 1.8
      level   B? 8.8   B? 8.8
      down 1  D? 8.8
      down 2  DB 25.0
      down 3  DB? 6.2
      down 4  =

      ? Too few recorded ends: the call rests on fewer than 41,
        or would change if one of them were struck out.
        On the back, it also marks a number that would then move by more than 5.
      """)
    expect run_command("{command} --min-ends 40") == printed("""
      TAKE ONE OR BLANK
      Your call with the last stone, from 48 recorded ends

      End     1  Extra
      up 4    =
      up 3    =
      up 2    D
      up 1    B
      level   D  D
      down 1  T
      down 2  T
      down 3  T
      down 4  =

      D draw for one: 80% scored 1, 20% gave up 1
      B hit to blank: 15% scored 1, 75% blanked, 9% gave up 1, 1% gave up 2
      T double for three: 25% scored 3, 15% scored 1, 35% gave up 1, 25% gave up 2
      = all the same. Keys together are equally good.

      IF THAT SHOT ISN'T THERE
      The next best, and how many wins in 100 it costs.

      End     1        Extra
      up 4    =
      up 3    =
      up 2    B 0.2
      up 1    D 1.8
      level   B 8.8    B 8.8
      down 1  D 8.8
      down 2  DB 25.0
      down 3  DB 6.2
      down 4  =

      ? Too few recorded ends: the call rests on fewer than 40,
        or would change if one of them were struck out.
        On the back, it also marks a number that would then move by more than 5.
      """)
  })
}
