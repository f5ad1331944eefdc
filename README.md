# Take One or Blank

`take-one` builds exact curling win tables from a club's own scoresheets. It prints a pocket card that
says what to do with the last stone (the hammer): take one, blank the end, or go for two.

## Running it

Build it with `stet release -o out/take-one`, and try it on the made-up bonspiel in examples/:

    out/take-one card examples/bonspiel.csv                       # the pocket card
    out/take-one advise examples/bonspiel.csv --end 7 --lead -1   # each call's chance, for one stone
    out/take-one table examples/bonspiel.csv                      # win chances, in percent
    out/take-one table examples/bonspiel.csv --exact              # every score, as CSV of fractions
    out/take-one tally examples/bonspiel.csv                      # how the recorded ends went

The front of the card looks like this. 1 is take one, B is blank, 2 is go for two, = means that it
makes no difference, and ? marks a call that rests on too few recorded ends.

    End     1   2   3   4   5   6   7   8   Extra
    up 2    B   B   B   B?  B?  B?  1   =
    up 1    B   B   B   B   B   B?  1?  1B
    level   B   B   B   B   B   B?  B   1   1
    down 1  2?  2   2   2   2   2   B   2
    down 2  2   2   2   2   2   2   2   2

Its back has the better of the two safe calls, and how sure of the two you need to be to risk it.

| Option | For | Meaning | Default |
|-|-|-|-|
| `--ends N` | card, advise, table | The length of a game | 8 |
| `--shot N` | card, advise | How often you make the shot for two, in percent. A miss gives up one | 50 |
| `--min-ends N` | card, advise | Mark advice that rests on fewer recorded ends than this | 100 |
| `--gap N` | card, table | The widest gap in the score to show | 4, and 8 for table |

Advice is also marked if striking out one recorded end would change it.

It exits with 1 for a mistake in the scoresheets, 2 for a wrong option or a file that can't be read,
and 3 if the output couldn't be written.

## Scoresheets

Each command takes one or more CSV files in UTF-8, with two rows for each game:

    game,team,hammer,1,2,3,4,5,6,7,8,9,total
    Semi,Aitken,*,2,0,0,3,0,2,X,X,,7
    Semi,Brodie,,0,1,0,0,1,0,X,X,,2
    Final,Aitken,,0,1,0,0,2,0,1,0,1,5
    Final,Cowan,*,1,0,0,2,0,0,0,1,0,4

A `*` marks the team with the last stone in the first end. A blank end is 0 for both teams, and one
that wasn't played is X or empty. Number as many ends as the longest game needs. The total is optional.

## What's proved, and what's tested

The chances are exact for a game in which every end goes like one drawn at random from the club's
records. These are proved, for any games once they've been read:

- The last stone goes to the team that conceded, and stays put after a scoreless end.
- Every end is tallied once, from the side of the team that had the last stone.
- The table has each team's exact chance at every score, allowing for any number of extra ends.
- The two teams' chances total exactly one, and a bigger lead never lowers a team's chance.
- The advice is the call with the highest exact chance, or all those that tie for it. So it takes the
  winning point when level in the last end, and never blanks that end from behind if there's any hope.
- The number on the back of the card is the lowest whole percentage from which the two is best.
- Advice is marked if fewer ends were recorded than `--min-ends`, and unmarked advice stands if any
  one end is struck out. The exception is last-end advice that the scoreboard settles, which is the
  same for all records in which both the hammer and the other team have scored.

These are only tested: reading and refusing scoresheets, the options, reducing fractions, and all the
printing, including putting each chance, call and mark in the right cell. So is the rule that blanks
don't count toward `--min-ends` in the last end, and that the one-end mark isn't given needlessly.
The tests play out short games in full, and compare the exact table and the front of the card with a
separate model, on up to 100,000 games.
