# Notes

## Open questions about the spec
- **How likely is the shot for two, and what does a miss cost?** A scoresheet doesn't record shots. The user gives the chance (`--shot`, 50% unless told), and a miss gives up a steal of one. Taking one and blanking are taken to be certain.
- **Which ends are tallied together?** All of them, whatever the end and the score, because one bonspiel has too few to split up. So the tables assume that both teams play every later end as the club does on average.
- **How few ends are "too few"?** Advice is marked if fewer than 100 ends are behind it (`--min-ends`), or if striking out one recorded end would change it. Last-end advice isn't marked, since the scoreboard settles it, unless you're one down and weighing the two, or the records have no steal or no score by the hammer. Earlier ends get no such exception, even with a lead that can't be lost.
- **Should advice be marked when it rests on something never having happened?** A result that isn't on record has no chance at all. So on the example, six up in end 7, every call shows 100.0 and going for two is called as good as the others, with no mark.
- **Should there be a call for three or more?** The spec names three calls. So three down in the last end, they all lose, and the card says that they're all the same.
- **What does a scoresheet look like?** The spec gives no format. It's a CSV file with a row for each team, laid out like a line score.

## Rules that must always hold
1. The last stone goes to the team that conceded, and stays put after a scoreless end.
2. Every end that was played is counted once, from the side of the team that had the last stone. A scoresheet that can't be right is refused, and never guessed at.
3. Every win chance is exact, however many extra ends it takes to find a winner.
4. The two teams' chances total exactly one.
5. A bigger lead never makes our chance worse.
6. I'm never advised to play a shot when another has a higher exact chance.
7. Advice that rests on too few recorded ends is marked.
8. Unless the scoreboard settles it, an unmarked number on the back of the card moves by 5 at most, whichever recorded end is struck out.
9. No cell is marked without one of the reasons that README.md states.

## Other rules
- Recorded extra ends are tallied like any others, and games of different lengths can be mixed. `--ends` only sets the game that's advised on.
- Scoresheets in which nobody scores give no table, since a tie could never be settled.
- One mistake stops the command, and names its file and line. That includes an unknown column, a total that doesn't add up, and a played end after an unplayed one.
- A game with no played ends counts as a game. Team names are only used to tell games apart, so they may be empty, or the same on both rows.
- An empty cell is 0 if the other team has a number in that end. Empty rows are skipped. So a file that's cut short isn't noticed if the cut falls between games or just before a row's last cell.
- A game's name can't repeat within a file, whatever its case, and a file can't be named twice. Names may repeat across files, but a game may not.
- Two games are the same if they have the same name, teams, first hammer and score in every end, whichever team is on top and whatever the case. A game that's entered again with any of those changed is counted again.
- Every score is covered, even a lead in the first end, since a bonspiel may have handicaps. `table --exact` leaves out gaps of more than eight points for each end left, which can't be closed.
- For `advise`, any end after the last is an extra end, and needs a lead of 0.
- Percentages are rounded half to even, so the two teams' total 100.0. A chance that isn't certain on the records is never shown as 0.0 or 100.0, but as <0.1 or >99.9.
- Only extra ends can follow the last end, so its advice counts only the ends that weren't blank toward `--min-ends`.
