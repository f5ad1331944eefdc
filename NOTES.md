# Notes

## Open questions about the spec
- Should one call be marked if all three calls tie, and one end fewer would make them all certain to lose? The advice would go from take one to all three, but the tie is the same, so rule 14 gives it no ?. For example, with the hammer scoring 7, 7 and 5 on record: `advise --one-call --end 6 --lead -2 --shot 100 --min-ends 0`.

## Rules that must always hold
1. The last stone goes to the team that conceded, and stays put after a scoreless end.
2. Every end that was played is counted once, from the side of the team that had the last stone. A scoresheet that can't be right is refused, and never guessed at.
3. Every win chance is exact, however many extra ends it takes to find a winner.
4. The two teams' chances total exactly one.
5. A bigger lead never makes our chance worse.
6. I'm never advised to play a shot when another has a higher exact chance.
7. Advice that rests on too few recorded ends is marked.
8. Unless the scoreboard settles it, an unmarked number on the back of the card moves by 5 at most, whichever recorded end is struck out.
9. No cell is marked without one of the reasons below.
10. A shot's chance is exactly the average of my chances after its results, weighted by its percentages, whatever else is in the file and in whatever order.
11. No shot lies between the advised one and the next best.
12. Advice that's let off its mark as settled is right on any records with a steal and a score by the hammer.
13. With `--one-call`, the front and the advice give me just one call, unless every call is certain to lose.
14. `--one-call` never adds or removes a ?.
15. With `--shots`, a cell on the back that rests on too few ends is marked, unless the scoreboard settles that cell.
16. A game is never counted again because the spaces in its names are of another kind or number.
17. A scoresheet with an unfilled row in a played game, or with rows run together, never gives me an answer.
18. What the reason for a ? says about striking out an end is true when I try it.

## Other rules
- "Too few" means that fewer ends than `--min-ends` are behind the advice, or that striking out one recorded end would change the call or leave nobody scoring. That goes even for a lead that can't be lost.
- Striking out an end takes one from that result's count in the tally. Later ends keep the hammer that they were played with.
- Without `--shots`, a cell on the back is marked if its safe call is in doubt in that way, if its number rests on fewer ends than `--min-ends`, or if striking out one end would move the number by more than 5. No number counts as 101, before or after.
- With `--shots`, a cell on the back is marked if its front is, if it rests on fewer ends than `--min-ends`, or if striking out one end would change its keys or move its exact cost by more than 5. Going to or from = is a change of keys.
- What the scoreboard settles stays unmarked. That takes the last end or an extra end, and records with both a steal and a score by the hammer. Without `--shots`, both sides are then settled unless you're one down.
- With `--shots`, advice and the front are then settled just when their shots would be the same on any such records. The back is settled just when the front is, and its own keys and exact cost would be the same too.
- A result that was never recorded has no chance, and that alone earns no mark.
- All ends are tallied together, whatever the end and the score.
- Without `--shots` there are three calls, and none for three points. Taking one and blanking are certain. The two is made as often as `--shot` says, and a miss gives up one.
- Of the calls that tie for the highest exact chance, `--one-call` gives the simplest: take one, then blank, then go for two. Rounding to the same Win % isn't a tie. Where every call is certain to lose, it gives all three. Certain means a chance of exactly 0 on the records, even if the scoreboard leaves some hope.
- With `--one-call`, a ? is still about all the calls that tie. So a call is marked if striking out one end would make or break a tie, even if it would still be the one that's given.
- `--one-call` can't be used with `--shots`, and only `card` and `advise` take it.
- `--shots` replaces the three calls with a file's shots, which are always listed in the file's order. Later ends still go by the club's records.
- In a shot file, a result may have a plus sign, so +1 and 1 are the same column. A percentage is only digits, and a key in lower case is refused.
- A shot's name can't have any of Unicode's line breaks inside it. White space around it is ignored, even a tab. Marks that change the direction of text are printed as they are, except that the table in `advise` replaces or drops them.
- A shot file with too many shots is refused at the tenth, and one with too few at its last row. The scoresheets are read first, so their mistakes are reported first.
- A scoresheet is a CSV file with a row for each team, as README.md shows.
- Recorded extra ends are tallied like any others, and games of different lengths can be mixed. `--ends` only sets the game that's advised on.
- Scoresheets in which nobody scores give no table, since a tie could never be settled.
- One mistake stops the command, and names its file and line. That includes an unknown column, a total that doesn't add up, and a played end after an unplayed one.
- A game with no played ends counts as a game. Team names are only used to tell games apart, so they may be empty, or the same on both rows.
- An empty cell is 0 if the other team has a number in that end, unless its whole row is unfilled. That's reported before a missing * or a gap between ends, which it may have caused. Empty rows are skipped. So a file that's cut short isn't noticed if the cut falls between games or just before a row's last cell.
- A game's name can't repeat within a file, whatever its case, and a file can't be named twice. Names may repeat across files, but a game may not.
- Two games are the same if they have the same name, teams, first hammer and score in every end, whichever team is on top and whatever the case or spacing. A game that's entered again with any of those changed is counted again.
- Every score is covered, even a lead in the first end, since a bonspiel may have handicaps. `table --exact` leaves out gaps of more than eight points for each end left, which can't be closed.
- For `advise`, any end after the last is an extra end, and needs a lead of 0.
- Percentages are rounded half to even, so the two teams' total 100.0. A chance that isn't certain on the records is never shown as 0.0 or 100.0, but as <0.1 or >99.9.
- Only extra ends can follow the last end, so its advice and both sides of the card count only the ends that weren't blank toward `--min-ends`.
