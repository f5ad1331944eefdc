# Notes

## Open questions about the spec
- **How likely is the shot for two, and what does a miss cost?** A scoresheet doesn't record shots. The user gives the chance (`--shot`, 50% unless told), and a miss gives up a steal of one. Taking one and blanking are taken to be certain.
- **Which ends are tallied together?** All of them, whatever the end and the score, because one bonspiel has too few to split up. So the tables assume that both teams play every later end as the club does on average.
- **How few ends are "too few"?** Advice is marked if fewer than 100 ends are behind it (`--min-ends`), or if striking out one recorded end would change it. Advice that the scoreboard alone settles is never marked.
- **What does a scoresheet look like?** The spec gives no format. It's a CSV file with a row for each team, laid out like a line score.

## Rules that must always hold
1. The last stone goes to the team that conceded, and stays put after a scoreless end.
2. Every end that was played is counted once, from the side of the team that had the last stone. A scoresheet that can't be right is refused, and never guessed at.
3. Every win chance is exact, however many extra ends it takes to find a winner.
4. The two teams' chances total exactly one.
5. A bigger lead never makes our chance worse.
6. I'm never advised to play a shot when another has a higher exact chance.
7. Advice that rests on too few recorded ends is marked.
