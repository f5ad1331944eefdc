# Take One or Blank

`take-one` builds exact curling win tables from a club's own scoresheets. It prints a pocket card that
says what to do with the last stone (the hammer): take one, blank the end, or go for two. A skip
can also describe the shots that are really there.

## Running it

Build it with `stet release -o out/take-one`, and try it on the made-up bonspiel in examples/:

    out/take-one card examples/bonspiel.csv                       # the pocket card
    out/take-one advise examples/bonspiel.csv --end 7 --lead -1   # each call's chance, for one stone
    out/take-one table examples/bonspiel.csv                      # win chances, in percent
    out/take-one table examples/bonspiel.csv --exact              # every score, as CSV of fractions
    out/take-one tally examples/bonspiel.csv                      # how the recorded ends went

The front of the card looks like this. 1 is take one, B is blank, 2 is go for two, = means that it
makes no difference, and ? marks a call that rests on too few recorded ends.

    End     1   2   3   4   5   6   7   8   Extra
    up 2    B   B   B   B?  B?  B?  1   =
    up 1    B   B   B   B   B   B?  1?  1B
    level   B   B   B   B   B   B?  B   1   1
    down 1  2?  2   2   2   2   2   B   2
    down 2  2   2   2   2   2   2   2   2

Its back has the better of the two safe calls, and how sure of the two you need to be to risk it.

| Option | For | Meaning | Range | Default |
|-|-|-|-|-|
| `--ends N` | card, advise, table | The length of a game | 1 to 30 | 8 |
| `--shot N` | card, advise | How often you make the shot for two, in percent. A miss gives up one | 0 to 100 | 50 |
| `--shots FILE` | card, advise | [Your own shots](#your-own-shots), in place of the three calls. Not with `--shot` | | |
| `--one-call` | card, advise | Of calls that are as good, give [only the simplest](#one-call). Not with `--shots` | | |
| `--min-ends N` | card, advise | Mark advice that rests on fewer recorded ends than this | 0 to 2^56 | 100 |
| `--gap N` | card, table | The widest gap in the score to show | 0 to 240 | 4, and 8 for table |
| `--end N` | advise | The end that's being played. Any after the last is an extra end, and has to be level | 1 to 2^31 - 1 | |
| `--lead N` | advise | Your score less theirs, before this end | -2^31 to 2^31 - 1 | |

Advice is marked if it rests on fewer ends than `--min-ends`, or if striking out one recorded end
would change the call. A cell on the back is also marked if that would move its number by more than
5, up or down. No number counts as 101, so a cell without one can be marked too. Most advice for the
last end or an extra end is settled by the scoreboard, and then neither side is marked.

It exits with 1 for a mistake in the scoresheets or the shot file, 2 for a wrong option or a file that
can't be read, and 3 if the output couldn't be written.

## Scoresheets

Each command takes one or more CSV files in UTF-8, with two rows for each game:

    game,team,hammer,1,2,3,4,5,6,7,8,9,total
    Semi,Aitken,*,2,0,0,3,0,2,X,X,,7
    Semi,Brodie,,0,1,0,0,1,0,X,X,,2
    Final,Aitken,,0,1,0,0,2,0,1,0,1,5
    Final,Cowan,*,1,0,0,2,0,0,0,1,0,4

A `*` marks the team with the last stone in the first end. A blank end is 0 for both teams, and one
that wasn't played is X or empty. Number as many ends as the longest game needs. The total is optional.

An empty cell beside the other team's number is 0. But once a game has a played end, a row with nothing
after its hammer column is refused as unfilled. One 0, X or total is enough to fill it.

A game that's in two files is refused, so that a stray copy of a sheet can't pass for more evidence.
If two different games really do share their name, teams and every score, rename one.

When names are compared, case is ignored, and so is white space around a name. Any run of it inside
one counts as one ordinary space, but "Draw1A" differs from "Draw 1A". A name can't have any of
Unicode's line breaks inside it, since that's how two stray quotes would join two games.

## One call

With `--one-call`, calls that tie leave no choice to make. You get the simplest of them: take one, then
blank, then go for two.

    out/take-one card examples/bonspiel.csv --one-call
    out/take-one advise examples/bonspiel.csv --one-call --end 8 --lead 1

- Only an exact tie counts. If two calls just round to the same Win %, you get the better one.
- Where every call is certain to lose on your records, the front keeps its =, and `advise` names all three.
- Every ?, the card's back and the chances are as without the option. So a tie that's made or broken
  counts as a change, as the card's last line says.
- `advise` only says that its call "wouldn't stand" if one end fewer would change that call, or leave
  nobody scoring. It names the lowest such result, where "gave up 8" is the lowest of all. If there's
  none, it says that "a tie would be made or broken". The reason about `--min-ends` comes before both.

## Your own shots

A shot file says how often each shot has each result. This one is examples/shots.csv:

    key,shot,3,1,0,-1,-2
    D,draw for one,,80,,20,
    B,hit to blank,,15,75,10,
    T,double for three,25,15,,35,25

Give it to `card` or `advise`:

    out/take-one card examples/bonspiel.csv --shots examples/shots.csv
    out/take-one advise examples/bonspiel.csv --shots examples/shots.csv --end 8 --lead -3

- After `key,shot`, each column is a different result from -8 to 8, in any order. Negative means
  points given up.
- Cells are whole percentages, and an empty one is 0. Each row totals exactly 100.
- There are 2 to 9 shots. Each has its own key, from A to Z or 0 to 9, and its own name, on one line.
  Names are compared as in a scoresheet, and printed as they were typed.
- A name can't have a control character in it: U+0000 to U+001F, which includes the tab, or U+007F to
  U+009F.

The front of the card then has the best keys. The back has the next best, and how many wins in 100
that costs: `DB? 2.4` means that D and B tie, 2.4 behind the best. Both show = if all the shots tie.

A cell on the back is marked if its front is, if it rests on fewer ends than `--min-ends`, or if
striking out one recorded end would change its keys or move its exact cost by more than 5. In the last
end or an extra end, an answer that would be the same on any records with a steal and a score by the
hammer isn't marked, if yours have both. That can let off a front and not its back.

## Limits

- All ends are tallied together, whatever the end and the score. So the chances assume that both
  teams play every later end as the club does on average.
- A result that was never recorded has no chance, and that alone earns no mark. So 100.0 only means
  certain on these records. On the example, six up in end 7, every call shows an unmarked 100.0.
- Before the last end, too few recorded ends earn a mark even with a lead that can't be lost.
- Without `--shots`, taking one and blanking never miss, and a missed two always gives up one. Nor is
  there a call for three, so three down in the last end, every call loses, and the card shows =.
- Scoresheets in which nobody scores give no table, card or advice.
- Only the format above is read. Any other column, or a score above 8 in one end, is refused.
- A game that's entered again with a changed name, spelling, hammer or score counts again.
- An unseen character that isn't white space, such as a zero-width space, makes a different name. So a
  copy of a game with one in its name, or in a team's, counts again.
- A file that's cut short may go unnoticed, if the cut is between games or just before a row's last
  cell. Without totals, that can turn a score into a blank.
- A shot file that's cut between rows is accepted without its last shots, so long as two are left.
- A scoresheet that's cut to a shorter header, such as `game,team,hammer,1,2`, is accepted as no games.
- Both rows of a game may name the same team, and an unplayed game counts as a game. Neither changes
  a chance.
- With `--one-call`, if all three calls tie, and one end fewer would leave them tied but certain to
  lose, that alone earns no ?, since take one is still as good as any.
- A shot's name may have marks that change the direction of text, such as U+202E. They're printed as
  they are, except that the table in `advise` replaces or drops them.

## What's proved, and what's tested

The chances are exact for a game in which every end goes like one drawn at random from the club's
records. The proofs say what's true when the command finishes. They don't rule out a panic, or
running out of memory.

**Reading the files.** It's proved that:

- Every scoresheet that's named is read once, and the games are those of all the sheets. No two of
  them are the same file, as far as the system can tell.
- No game that's recognized as a repeat is counted twice. One that's entered again with a changed
  name, spelling, hammer or score isn't recognized.
- Each pair of rows below the header is read as the game that its cells show. Each game has a name of
  its own, one first hammer, at most one scorer in an end, no gap before a played end, and totals that
  add up.
- No game with a played end has an unfilled row, and no game's or team's name has a line break in it.
- The shots that are weighed are the rows of the named shot file, in order, with each percentage going
  to its column's result. There are 2 to 9, no key repeats, and no name has a control character.

Those rules are about files that are accepted. That a good file is accepted is only tested. So are
splitting the CSV into rows, skipping empty ones, reading a scoresheet's header, recognizing a repeated
name or game whatever its case and spaces, refusing stray quotes outside a name, the other rules for a
shot's name, and the line and the wording of a refusal.

**The chances and the advice.** It's proved that:

- The last stone goes to the team that conceded, and stays put after a scoreless end.
- Every end is tallied once, from the side of the team that had the last stone.
- The table has each team's exact chance at every score, allowing for any number of extra ends.
  Accepted scoresheets always give a table, unless nobody scores in them.
- The two teams' chances total exactly one, and a bigger lead never lowers a team's chance.
- The advice is the call with the highest exact chance, or all those that tie for it. So of the three calls,
  it takes the winning point when level in the last end, and never blanks that end from behind if
  there's any hope.
- With `--one-call`, you're given just one call, which is the simplest of those with the highest exact
  chance. The one exception is where every call's chance is 0, and then you're given all three.
- The chance of a shot from a file is the average of the table's chances after its results, weighted
  by its percentages. The other shots have no bearing on it.
- No shot lies between the best and the next best, and the cost is their exact difference. There's
  always a next best, unless all the shots tie.
- Going for two beats both safe calls at every whole percentage from the number on the back of the
  card, and at none below it. Where there's no number, it never does.

**The ? marks.** It's proved that, unless the scoreboard settles an answer, it's marked for these
reasons and no others:

- Advice and the card's front are marked if they rest on fewer ends than `--min-ends`, or if striking
  out one end would change the best calls or leave no table. Blanks don't count toward `--min-ends`
  for the last end or an extra end. `--one-call` never adds or removes a mark.
- Without `--shots`, the back is marked if it rests on too few ends, or if striking out one end would
  change its safe call, move its number by more than 5 or leave no table.
- With `--shots`, the back is marked if its front is, if it rests on too few ends, or if striking out
  one end would change its keys or move its cost by more than 5.

**What the scoreboard settles** is never marked. That takes the last end or an extra end, and records
with both a steal and a score by the hammer. One of each is enough, so striking out your only steal
could still change an unmarked answer. It's proved that:

- Settled advice would be the same on any such records.
- Without `--shots`, both sides of the card are settled there, unless you're one down.
- With `--shots`, advice and the front are settled there just when their shots would be the same on
  any such records. The back is settled just when its keys and exact cost would be the same too.

**What's printed.** It's proved that:

- Each command answers from all of its files, with its options as they were parsed. `advise` counts
  the ends that are left from `--end` and `--ends`. An answer only ends with exit code 0 if it was
  printed in full, and a refusal prints no answer.
- No command works out a table for more than 30 ends, or lays out a gap of more than 240.
- Each cell on either side of the card has the calls, the ? and the number for its end and its lead.
  A number always has a space before it.
- Each cell of `table` has the chance for its end and its lead, rounded to a tenth of a percent, and
  only what's certain on the records is 0.0 or 100.0.
- `advise` gives each call its own Win % and names the best, or the one call, with a ? just when the
  advice is marked.
- Unless the reason for that ? is `--min-ends`, it says "wouldn't stand" just when one end fewer would
  change the calls that are given or leave no table. Otherwise it says that a tie would be made or
  broken, which is true, and only happens with `--one-call`. Either names the lowest such result.

Those proofs stop at the cells, so lining them up in columns is only tested. So are:

- Parsing the options, their defaults, and refusing wrong ones, such as `--one-call` with `--shots`.
- Writing out the exact fractions, and printing `tally` and `table --exact`.
- The card's legend and footnote, the lines that describe the shots, the names of results, the reason
  about `--min-ends` and the other wording.
- Which exit code a failure gets.

**The tests** play out short games in full, and run the real command on a simulated machine.
test/cross_check.py compares the numbers, calls and marks of all four commands with a separate model,
on the example, on about 100,000 games, and on 100 small random bonspiels with random options and shots.

**At run time,** an option is checked against its range, a shot's key and its total of 100 are checked
as it's read, and a `require` that the compiler can't prove is checked on each call.
