# Take One or Blank

`take-one` is a command that tells a curling team what to do with its last stone. It works out exact
win chances from a club's own scoresheets, and prints the best choice at each score on a pocket card.

Curling is played in rounds called *ends*, and at most one team scores in each. A game that's level
after its last end goes to *extra ends* until someone scores. Throwing the last stone of an end is an
advantage, which is called the *hammer*. If the team without it scores, that's a *steal*. The hammer
goes to the team that conceded, and stays put after a scoreless end, which is called a *blank*.

So scoring a single point isn't always worth it. The *skip*, who is the team's captain, has three
*calls* to choose from:

- **Take one** scores a point, and hands over the hammer.
- **Blank** scores nothing, and keeps the hammer.
- **Go for two** risks a harder shot, which gives up a steal of one if it misses.

The first two are the *safe* calls. Which call is best depends on the score, the ends that are left,
and how ends tend to go at your club.

## From a scoresheet to a card

1. Build the command with `stet release -o out/take-one`.
2. Type your games into a spreadsheet, as [Scoresheets](#scoresheets) shows, and save it as CSV. To try
   the command first, use examples/bonspiel.csv, which has a made-up *bonspiel*, or tournament.
3. Give the file to `card`:

```
$ out/take-one card examples/bonspiel.csv
TAKE ONE OR BLANK
Your call with the last stone, from 320 recorded ends

End     1   2   3   4   5   6   7   8   Extra
up 4    B?  B?  B?  1?  1?  1?  1?  =
up 3    B?  B?  B?  B?  1?  1?  1?  =
up 2    B   B   B   B?  B?  B?  1   =
up 1    B   B   B   B   B   B?  1?  1B
level   B   B   B   B   B   B?  B   1   1
down 1  2?  2   2   2   2   2   B   2
down 2  2   2   2   2   2   2   2   2
down 3  2   2   2   2   2   2   2   =
down 4  2   2   2   2   2   2   2   =

1 take one   B blank   2 go for two   = all the same
Two together are equally good.
The shot for two is made 50% of the time, and a miss gives up one.

HOW SURE OF THE TWO?
"B 55" means blank, unless you'd make the two 55 times in 100 or more.

End     1      2      3      4      5      6      7      8      Extra
up 4    B? 60  B? 61  B? 63  1? 65  1? 68  1? 72  1? 87  =
up 3    B? 58  B? 59  B? 61  B? 62  1? 65  1? 67  1? 74  =
up 2    B  57  B  58  B  59  B? 60  B? 62  B? 65  1  76  =
up 1    B  55  B  55  B  56  B  58  B  60  B? 65  1? 62  =
level   B  52  B  53  B  53  B  54  B  55  B? 57  B  66  1      1
down 1  B  50  B  50  B  50  B  49  B  49  B? 44  B  52  1  31
down 2  B  48  B  47  B  46  B  45  B  43  B? 37  1? 40  =   1
down 3  B  46  B  45  B  43  B? 42  B? 39  B? 36  1  32  =
down 4  B? 44  B? 42  B? 41  B? 39  1? 37  1? 35  1? 33  =

? Too few recorded ends: the call rests on fewer than 100,
  or would change if one of them were struck out.
  On the back, it also marks a number that would then move by more than 5.
```

### Reading the front

The first grid is the front. Find the column for the end that you're playing, and the row for the score
before that end. If you're one down in end 7, the cell has B, so you blank. In end 8 it has 2, so you
go for two.

Two calls together, such as 1B, are equally good, and = means that all of them are. A [?](#the--mark)
warns you that the call rests on too few recorded ends.

### Reading the back

The front assumes that you make the shot for two half of the time, or as often as `--shot` says. The
second grid is the back, which is for when today's shot is easier or harder than that, or isn't there.

Each cell has the better safe call, and how sure of the two you need to be to risk it. One down in
end 7, `B  52` tells you to blank, unless you'd make the two at least 52 times in 100. If there's no
number, even a certain two is no better. On this side, = means that the two safe calls are equally good.

### Seeing the chances

`advise` shows the chances behind one cell of the front:

```
$ out/take-one advise examples/bonspiel.csv --end 7 --lead -1
End 7 of 8, down 1, with the last stone
The shot for two is made 50% of the time, and a miss gives up one.

Call        Win %  Exactly
take one     30.7  83/270
blank        38.7  33473/86400
go for two   38.1  21919/57600

Advice: blank
```

## Commands and options

Each command takes one or more scoresheets.

- `card` prints the pocket card.
- `advise` compares the calls for one last stone, and needs `--end` and `--lead`.
- `table` prints each team's chance of winning before each end, in percent.
- `tally` counts how the recorded ends went for the team with the hammer.

| Option | For | Meaning | Range | Default |
|-|-|-|-|-|
| `--ends N` | card, advise, table | The length of a game | 1 to 30 | 8 |
| `--shot N` | card, advise | How often you make the shot for two, in percent. A miss gives up one | 0 to 100 | 50 |
| `--shots FILE` | card, advise | [Your own shots](#your-own-shots), in place of the three calls. Not with `--shot` | | |
| `--one-call` | card, advise | Of calls that are as good, give [only the simplest](#one-call). Not with `--shots` | | |
| `--min-ends N` | card, advise | [Mark advice](#the--mark) that rests on fewer recorded ends than this | 0 to 2^56 | 100 |
| `--gap N` | card, table | The widest gap in the score to show | 0 to 240 | 4, and 8 for table |
| `--end N` | advise | The end that's being played. Any after the last is an extra end, and has to be level | 1 to 2^31 - 1 | |
| `--lead N` | advise | Your score less theirs, before this end | -2^31 to 2^31 - 1 | |
| `--exact` | table | Print every score, as CSV with exact fractions | | |

A command exits with 1 for a mistake in the scoresheets or the shot file, 2 for a wrong option or a
file that can't be read, and 3 if the output couldn't be written.

## Scoresheets

A scoresheet is a CSV file in UTF-8, with two rows for each game:

    game,team,hammer,1,2,3,4,5,6,7,8,9,total
    Semi,Aitken,*,2,0,0,3,0,2,X,X,,7
    Semi,Brodie,,0,1,0,0,1,0,X,X,,2
    Final,Aitken,,0,1,0,0,2,0,1,0,1,5
    Final,Cowan,*,1,0,0,2,0,0,0,1,0,4

A `*` marks the team with the last stone in the first end. A blank end is 0 for both teams, and one
that wasn't played is X or empty. Number as many ends as the longest game needs. The total is optional.

An empty cell beside the other team's number is 0. But once a game has a played end, a row with nothing
after its hammer column is refused as unfilled. One 0, X or total is enough to fill it.

A game that's in two files is refused, so that a stray copy of a sheet can't pass for more evidence.
So is a file that's named twice. If two different games really do share their name, teams and every
score, rename one.

When names are compared, case is ignored, and so is white space around a name. Any run of it inside
one counts as one ordinary space, but "Draw1A" differs from "Draw 1A". A name can't have any of
Unicode's line breaks inside it, since that's how two stray quotes would join two games.

## One call

With `--one-call`, calls that tie leave no choice to make. You get the simplest of them: take one, then
blank, then go for two.

    out/take-one card examples/bonspiel.csv --one-call
    out/take-one advise examples/bonspiel.csv --one-call --end 8 --lead 1

- Only an exact tie counts. If two calls just round to the same Win %, you get the better one.
- Where every call is certain to lose on your records, the front keeps its =, and `advise` names all three.
- The card's back and the chances are the same as without the option.

## Your own shots

A skip can replace the three calls with the shots that are really there. A shot file says how often
each shot has each result. This one is examples/shots.csv:

    key,shot,3,1,0,-1,-2
    D,draw for one,,80,,20,
    B,hit to blank,,15,75,10,
    T,double for three,25,15,,35,25

- After `key,shot`, each column is a different result from -8 to 8, in any order. Negative means
  points given up.
- Cells are whole percentages, and an empty one is 0. Each row totals exactly 100.
- There are 2 to 9 shots. Each has its own key, from A to Z or 0 to 9, and its own name, on one line.
  Names are compared as in a scoresheet, and printed as they were typed.
- A name can't have a control character in it: U+0000 to U+001F, which includes the tab, or U+007F to
  U+009F.

Give the file to `card` or `advise`:

    out/take-one card examples/bonspiel.csv --shots examples/shots.csv
    out/take-one advise examples/bonspiel.csv --shots examples/shots.csv --end 8 --lead -3

The front of the card then has the best keys. The back has the next best, and how many wins in 100
that costs: `DB? 2.4` means that D and B tie, 2.4 behind the best. Both show = if all the shots tie.

## The ? mark

An answer gets a ? for either of two reasons, unless the scoreboard settles it.

- **It rests on few ends,** which means fewer than `--min-ends`. In the last end or an extra end, blanks
  don't count, since they have no bearing on who wins the extra ends.
- **It hangs on one end,** which means that striking out one recorded end would change it, or leave
  nobody scoring. Striking out an end takes one from that result's count in the tally. Later ends keep
  the hammer that they were played with.

The scoreboard can only settle an answer in the last end or an extra end, and only if your records have
both a steal and a score by the hammer. One of each is enough, so striking out your only steal could
still change an unmarked answer.

| The answer | It has changed if | It's then settled by the scoreboard |
|-|-|-|
| The advice or the front, with the three calls | The best calls differ | Unless you're one down |
| The safe call on the back | The better safe calls differ | At any score |
| The number on the back | It moves by more than 5, up or down | Unless you're one down |
| The advice or the front, with `--shots` | The best shots differ | If they'd be the same on any such records |
| The back, with `--shots` | Its keys differ, or its exact cost moves by more than 5 | If the front is, and its keys and exact cost would be the same too |

A cell on the back is marked if its safe call or its number is. No number counts as 101, so a cell
without one can be marked too. With `--shots`, a cell on the back is also marked if its front is.

A tie that's made or broken counts as a change. That's so even with `--one-call`, which never adds or
removes a ?.

When its advice is marked, `advise` gives the first of these reasons that's true:

1. The advice rests on fewer ends than `--min-ends`.
2. It "wouldn't stand", because one end fewer would change the calls that you're given, or leave nobody
   scoring.
3. "A tie would be made or broken", though you'd get the same call. This only happens with `--one-call`.

The last two name the lowest result that they're true of, where "gave up 8" is the lowest of all.

## Limits

- All ends are tallied together, whatever the end and the score. So the chances assume that both
  teams play every later end as the club does on average.
- A result that was never recorded has no chance, and that alone earns no mark. So 100.0 only means
  certain on these records. On the example, six up in end 7, every call shows an unmarked 100.0.
- Before the last end, too few recorded ends earn a mark even with a lead that can't be lost.
- Without `--shots`, taking one and blanking never miss, and a missed two always gives up one. Nor is
  there a call for three, so three down in the last end, every call loses, and the card shows =.
- Scoresheets in which nobody scores give no table, card or advice.
- Only the format above is read. Any other column, or a score above 8 in one end, is refused.
- A game that's entered again with a changed name, spelling, hammer or score counts again.
- An unseen character that isn't white space, such as a zero-width space, makes a different name. So a
  copy of a game with one in its name, or in a team's, counts again.
- A file that's cut short may go unnoticed, if the cut is between games or just before a row's last
  cell. Without totals, that can turn a score into a blank.
- A shot file that's cut between rows is accepted without its last shots, so long as two are left.
- A scoresheet that's cut to a shorter header, such as `game,team,hammer,1,2`, is accepted as no games.
- Both rows of a game may name the same team, and an unplayed game counts as a game. Neither changes
  a chance.
- With `--one-call`, if all three calls tie, and one end fewer would leave them tied but certain to
  lose, that alone earns no ?, since take one is still as good as any.
- A shot's name may have marks that change the direction of text, such as U+202E. They're printed as
  they are, except that the table in `advise` replaces or drops them.

## What's proved

The chances are exact for a game in which every end goes like one drawn at random from the club's
records. The proofs say what's true when the command finishes. They don't rule out a panic, or
running out of memory.

**The files.** Of the files that a command accepts, it's proved that:

- Every scoresheet that's named is read once, and the games are those of all the sheets. No two of
  them are the same file, as far as the system can tell.
- No game that's recognized as a repeat is counted twice. One that's entered again with a changed
  name, spelling, hammer or score isn't recognized.
- Each pair of rows below the header is read as the game that its cells show. Each game has a name of
  its own, one first hammer, at most one scorer in an end, no gap before a played end, and totals that
  add up.
- No game with a played end has an unfilled row, and no game's or team's name has a line break in it.
- The shots that are weighed are the rows of the named shot file, in order, with each percentage going
  to its column's result. There are 2 to 9, no key repeats, and no name has a control character.

**The chances and the advice.** It's proved that:

- The last stone goes to the team that conceded, and stays put after a scoreless end.
- Every end is tallied once, from the side of the team that had the last stone.
- The table has each team's exact chance at every score, allowing for any number of extra ends.
  Accepted scoresheets always give a table, unless nobody scores in them.
- The two teams' chances total exactly one, and a bigger lead never lowers a team's chance.
- The advice is the call with the highest exact chance, or all those that tie for it. So of the three calls,
  it takes the winning point when level in the last end, and never blanks that end from behind if
  there's any hope.
- With `--one-call`, you're given just one call, which is the simplest of those with the highest exact
  chance. The one exception is where every call's chance is 0, and then you're given all three.
- The chance of a shot from a file is the average of the table's chances after its results, weighted
  by its percentages. The other shots have no bearing on it.
- No shot lies between the best and the next best, and the cost is their exact difference. There's
  always a next best, unless all the shots tie.
- Going for two beats both safe calls at every whole percentage from the number on the back of the
  card, and at none below it. Where there's no number, it never does.

**The ? mark.** It's proved that:

- The advice and each cell of the card are marked just when [the rules above](#the--mark) say.
- Unless the reason is `--min-ends`, `advise` prints the reason and the result that those rules give.
  If it says that a tie would be made or broken, one really would.
- Settled advice, a settled safe call and a settled next best would be the same on any records with
  both a steal and a score by the hammer.

**What's printed.** It's proved that:

- Each command answers from all of its files, with its options as they were parsed. `advise` counts
  the ends that are left from `--end` and `--ends`. An answer only ends with exit code 0 if it was
  printed in full, and a refusal prints no answer.
- No command works out a table for more than 30 ends, or lays out a gap of more than 240.
- Each cell on either side of the card has the calls, the ? and the number for its end and its lead.
  A number always has a space before it.
- Each cell of `table` has the chance for its end and its lead, rounded to a tenth of a percent, and
  only what's certain on the records is 0.0 or 100.0.
- `advise` gives each call its own Win % and names the best, or the one call, with a ? just when the
  advice is marked.

## What's only tested

No proof covers these jobs:

- **Reading files.** Tests check that a good file is accepted, that CSV is split into rows with the empty
  ones skipped, and that a scoresheet's header is read. They check that a repeated name or game is
  recognized whatever its case and spaces, and that stray quotes outside a name are refused. They also
  check the rules for a shot's name, other than the proved one about control characters.
- **Reading options.** Tests check how options are parsed, their defaults, and that wrong ones are
  refused, such as `--one-call` with `--shots`.
- **Printing.** The proofs stop at the cells. Tests check that those line up in columns, and check the
  exact fractions, `tally` and `table --exact`. They also check the card's legend and footnote, the lines
  that describe the shots, the names of results, the reason about `--min-ends` and the other wording.
- **Refusing.** Tests check a refusal's line, its wording and its exit code.

The tests play out short games in full, and run the real command on a simulated machine.
test/cross_check.py compares the numbers, calls and marks of all four commands with a separate model,
on the example, on about 100,000 games, and on 100 small random bonspiels with random options and shots.

Some rules are checked as the command runs. An option is checked against its range, a shot's key and
its total of 100 are checked as it's read, and a `require` that the compiler can't prove is checked on
each call.

## Finding your way in the code

A change has to pass `stet prove --thorough`, and then `stet test --thorough --scripts`.

| The job | Its main modules in src/ |
|-|-|
| Parsing a command, loading its files and answering it | command_line, loading, main |
| Reading the two kinds of file | csv_rows, scoresheet, shot_file |
| Counting the ends, and working out the chances | tally, win_table |
| Comparing the calls | calls, next_best |
| Deciding whether there are too few ends | evidence, recounts |
| Deciding what the scoreboard settles | scoreboard |
| Deciding what's advised, and why it's marked | advice |
| Putting the answers into words, and marking the card's back | report, card, grid |

The lemmas are in src/proofs/. The tests of the whole command are in src/command_tests/, and what they
share is in src/main.tests.
