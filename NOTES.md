# Notes

## Rules that must always hold
1. The last stone goes to the team that conceded, and stays put after a scoreless end.
2. Every end that was played is counted once, from the side of the team that had the last stone, however its game's names are spaced. A scoresheet that can't be right, such as one with an unfilled row in a played game or with rows run together, is refused and never guessed at.
3. Every win chance is exact, however many extra ends it takes to find a winner, and the two teams' chances total exactly one.
4. A bigger lead never makes my chance worse.
5. A shot's chance is exactly the average of my chances after its results, weighted by its percentages, whatever else is in the file and in whatever order.
6. I'm never advised to play a shot when another has a higher exact chance, and no shot lies between the advised one and the next best.
7. With `--one-call`, the front and the advice give me just one call, unless every call is certain to lose. The option never adds or removes a ?.
8. Advice, or a cell on either side of the card, is marked just when it rests on too few recorded ends and the scoreboard doesn't settle it, as README.md defines those. So unless it's settled, an unmarked number moves by 5 at most, whichever recorded end is struck out.
9. Advice that's let off its mark as settled is right on any records with a steal and a score by the hammer.
10. What the reason for a ? says about striking out an end is true when I try it.

## Other rules
These are the ones that neither SPEC.md nor README.md gives.

- One mistake stops the command, and names its file and line. The scoresheets are read before the shot file, so their mistakes are reported first.
- Empty rows are skipped, in both kinds of file.
- An unfilled row is reported before a missing * or a gap between ends, which it may have caused.
- Team names are only used to tell games apart, so they may be empty.
- A game's name can't repeat within a file, but it may across files. Two records are of the same game whichever team is on top.
- Recorded extra ends are tallied like any others, and games of different lengths can be mixed. `--ends` only sets the game that's advised on.
- In a shot file, a result may have a plus sign, so +1 and 1 are the same column. A percentage is only digits, and a key in lower case is refused.
- White space around a shot's name is ignored, even a tab. Any of Unicode's line breaks inside it is refused.
- A shot file with too many shots is refused at the tenth, and one with too few at its last row.
- Shots are always listed in their file's order.
- Every score is covered, even a lead in the first end, since a bonspiel may have handicaps. `table --exact` leaves out gaps of more than eight points for each end left, which can't be closed.
- Percentages are rounded half to even, so the two teams' total 100.0. A chance that isn't certain on the records is never shown as 0.0 or 100.0, but as <0.1 or >99.9.
