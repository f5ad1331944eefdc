# Reviews

## 2027-01-08, at 6785728

No bug was found.

### What was tried
- The 24 given cases, on the built program. All match.
- A fresh model in exact fractions, on 1,500 random sets of records: both sides of the card (227,010
  cells) and `advise`, each plain, with `--one-call` and with `--shots`, and `table --exact`. The draws
  favored ties, one-sided or tiny records, `--shot` 0 and 100, and `--min-ends` at its edges. All agree.
- Odd text: byte-order marks, CR LF, lone CRs, quotes, line breaks in names, accents typed two ways,
  names that look like a header or a comment, and a sheet pasted inside another.
- Odd files: the same one by a link or a pipe, the wrong kind, the program's own output, and two
  scoresheets and a shot file cut at every byte. Also a full or closed output.
- Options at and past their limits, repeated, and in the pairs that are refused.
- 100,000 games at 30 ends and a gap of 240. A card takes 4 s, or 11 s with nine shots, in 175 MB.

### For the owner to decide
club.csv is the scoresheet in the first case of the `--one-call` ticket.

1. **Should `--one-call` go by the Win % as it's printed?** `advise club.csv --end 6 --lead 0 --shot 61
   --one-call` shows 65.9 for both blank and go for two, and advises the two. The ticket's "share the
   top Win %" could mean blank. But the two is 0.017 points better, and SPEC.md says to follow the
   higher exact chance. This is NOTES.md's open question.
2. **Is a game "certain to lose" if only the records say so?** `advise examples/bonspiel.csv --end 7
   --lead -7 --one-call` names all three calls, each at 0.0 and with no ?. A two and then a steal of
   five would tie, but no such steal is on record. If the ticket meant lost on the scoreboard, the
   skip is owed one call there.
3. **Should a team's name be allowed a line break?** Two stray quotes can then join two games into one
   that was never played, with no warning. `tally` reads this as "3 ends in 1 game", A's row against
   D's. It's valid CSV, and the two rows have to fit together, so it should be rare.

       game,team,hammer,1,2,3
       F,A,*,1,0,2
       F,"B,,0,1,0
       G,C,*,2,0,1
       G,D",,0,3,0

4. **Do two more ways to be cut short matter?** README.md's limits name neither. A shot file that's cut
   between rows loses its last shots: without the last row of examples/shots.csv, two down in end 8
   goes from "double for three" at 25.0 to no hope. And a scoresheet that's cut in its header, as in
   `game,team,hammer,1,2`, counts as no games, and goes unnoticed among other files.

The gaps that the owner has already accepted are as README.md describes them. club.csv with two copies
that respell one team passes for three times the evidence, which takes the ? off level in end 2. With
its last two bytes cut off, a two becomes a blank. Six up in end 7 on the example shows an unmarked 100.0.

## 2027-01-08, a second review, at 29baa7e

No bug was found. This one looked where the review above didn't.

### What was tried
- A separate reader, on 20,000 random sets of one to three scoresheets, with rows dropped, doubled or
  swapped, cells shifted or spoiled, and names in mixed case (Gaelic, German and Greek). It agrees on
  10,886 tallies, on the file and line of 7,878 mistakes, and on both places of 1,236 repeated games.
- What's printed beyond the proofs, on 1,000 random sets of records and shots: the rounded `table`, each
  cell standing under its own end, the lines that describe the shots, and the fractions in `advise`.
  Shots had digits for keys, and names that look like the program's own words. In 4,000 cells, `advise`
  agrees with the card's front, and each of the 1,151 reasons for a ? is true when it's worked out afresh.
- Odd shapes: a million empty rows, 16,381 ends to a game, names of a megabyte or so, and 50,000 files
  that all hold a game of the same name, with 64 open files allowed. Each takes under a second.
- A scoresheet replaced over and over during 1,000 runs: always one version's count or the other's.
  The largest exact table reaches a stalled pipe or terminal whole. An output that fills up partway exits with 3.
- File names that look like options or commands, or aren't UTF-8, are read. Near misses (`card --end 6`,
  `--shot 50%`, `--one-call=false`), UTF-16, semicolons and trailing zero bytes are refused.

### For the owner to decide
Each of these is a gap that README.md or NOTES.md names, and the program does as they say.

1. **Should the reason for a ? be reworded with `--one-call`?** `advise examples/bonspiel.csv --end 7
   --lead 3 --one-call` advises take one, and says `this wouldn't stand with one fewer "gave up 4"`.
   Strike out such an end, and the same command still advises take one, since only a tie has changed.
   The ticket asks for the same reasons as without the option, but a skip may doubt a sound call.
2. **Should two names be the same if only their spaces differ?** Copy the example's header and rows with
   the space in each "Draw 1A" made a no-break space, as a web page might give it. The two files look
   the same, but together they pass for "640 ends in 84 games", and the marks on the card's front fall
   from 21 to 8. A doubled space is counted again too. That a changed spelling counts again is already
   accepted, but the no-break space can't be seen.
3. **Should control characters in a shot's name be refused?** A name of `draw`, an escape character and
   `[8m` is printed as it is, above the table and after "Advice:". That sequence tells a terminal to
   hide what follows. It should only matter for a shot file from someone else.

README.md's gap about striking out the only steal did no harm. With just a one and a steal of one on
record, level in end 8 is an unmarked take one, and two down is an unmarked go for two. Both are right.
It's the answers without the steal that are worse, and those are marked.
