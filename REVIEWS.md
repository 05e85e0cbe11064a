# Reviews

## 2027-01-07, at 6f4a9d9

### What was tried
- 1,200 random weekends of 45 steps against the built program, with every kind of line, later sittings and
  kills. A separate model checked the rules at each step, and the outbox and the report at the end. Nothing
  broke the conflict, travel, rest, grade or hours rules, and nothing panicked.
- Odd dates, names and JSON, a 50 MB line, and wrong or repeated `teams` lines.
- Signals to a pipeline in the middle of a line, idle and busy. Files cut short, links, a blocked outbox,
  two runs at once, a folder replaced while in use, the program piped into itself, and large weekends.

### Bugs, worst first
**1. If the folder is replaced while a run is listening, that run overwrites the new folder's log.** The
assignor sets the folder aside to start afresh, and an earlier run is still open:

    sleep 2 | tmp/main example/weekend.json w &
    sleep 0.5; mv w w.old
    echo 'accept 1 Bo' | tmp/main example/weekend.json w     # SLATE (1 of 4 matches)
    wait; tmp/main example/weekend.json w < /dev/null

- Right: Bo keeps Y1, or one of the runs is refused. NOTES.md says that a folder belongs to one run at a
  time, and README.md that acceptances are kept.
- Seen: no run complains, and the first exits with 0. It replaces the new `offers.json` and `report.txt`.
  The last run prints `SLATE (0 of 4 matches)`, with offer 1 as "withdrawn: no reply came before the slate
  closed". Bo's acceptance is gone.

**2. A rematch takes an official from matches that could still be covered.** All at one venue on one day,
with `rest_minutes` 20. Everyone is available all day, and lives at the venue but for Di.

| Match | Time | Clubs | Referee's grade | Assistants' |
|-|-|-|-|-|
| B | 09:00 to 12:00 | C v D | 3 | [1] |
| A1 | 09:30 to 10:00 | A v B | 3 | [1] |
| A2 | 11:00 to 11:30 | A v B | 3 | [1] |

The officials, with their grades and conflicts, are Ann (3, none), Bo (3, A), Cy (1, C and E), Di (1, C) and
Ed (1, A). Bo and Ed are offered B, and Ann and Cy both A1 and A2. Then:

    accept 2 Ed
    decline 1 Bo
    withdraw Cy

- Right: Di, who is free, is offered Cy's two slots, and Ann keeps her offers, so two matches are covered.
  NOTES.md lets a rematch take someone for another match only "when their own no longer can" be covered.
- Seen: both of Ann's offers are withdrawn, and she is offered B. Di is never asked. One match is covered,
  and A1 and A2 are reported as unfilled.
- A `teams` line does it too. Leave out A2, and end with `teams {"name": "A1", "away": "E1"}`, a team of
  club E. Ann has no conflict, and Di could replace Cy, yet Ann loses her offer and A1 its whole crew.

**3. A large weekend with few kickoffs takes minutes.** There are 1,200 matches of an hour at two venues
11 km apart. Match `i` starts at 09:00, 12:00 or 15:00 by `i % 3`, has a referee of grade `1 + i / 3 % 3`,
and two assistants of grade 1. There are 700 officials, of grade `1 + i % 4`, free all day with no conflicts.
Answer the 2,097 first offers in a shuffled order, declining every tenth number.
- Right: README.md gives 0.4 s for a rematch of 1,200 matches with three kickoffs.
- Seen: a decline takes 3.1 s at first, and the sitting 404 s. (test/large.py took 20 s on the same machine.)
  With 600 matches and 350 officials it's 0.46 s and 26 s. With 600 and four kickoffs, the 5 seconds after
  Ctrl-C got through only 20 to 30 declines, and the rest were reported as skipped.

### For the owner to decide
Each of these was seen, and could hurt someone. Most are named in README.md or NOTES.md.
1. **Input that's cut short is obeyed, unless a signal came.** If the writer dies partway through
   `cancel Y12`, then `cancel Y1` calls off Y1 for good, with exit code 0. Should a last line with no line
   ending always be skipped?
2. **A kill loses the latest replies, and the next run can't say which.** It logs such an acceptance as "no
   reply". Giving all the lines again isn't safe either: after `withdraw Ann`, her `signup` and an `accept`,
   a repeat gives up that acceptance and ignores the `accept`, with exit code 0.
3. **A slip in a `teams` line can cost an acceptance.** If the wrong team is one that Ann has a conflict
   with, her slot is offered to someone else at once, and correcting the line doesn't bring her back. This
   is the open question in NOTES.md.
4. **The crew never hears of new teams,** as the ticket asks. So someone with a conflict that they didn't
   list has no chance to say so.
5. **A conflict or new hours can't be added without withdrawing.** A second `signup` is skipped, so the
   official stays on that match. Withdrawing first gives up all of their acceptances.
6. **One person can be booked twice under names that look the same:** `Ann Lee`, the same with two spaces,
   and the same with a no-break space after it got three matches at one time. So did `Işık` and `IŞIK`, with two.
7. **Someone who accepted a match that ends up unfilled isn't told,** and stays booked for it, even if a
   clashing match that they could work alone stays unfilled too.
8. **A match can stay unfilled though a swap would cover it.** Ann holds offers for two youth matches that Bo
   could take, and an adult match that only she can work is reported as "nobody is free".
9. **A change of the clocks can cut into the rest.** One official got matches that end at 00:50 and start at
   02:00 on 2027-03-28. In Britain that's 10 minutes, where 20 were asked for.

## 2027-01-07, at d63e081

This one looked where the review above didn't. The program hasn't changed since, so those findings stand.

### What was tried
- A real terminal, with pasted lines and then Ctrl-C or a hang-up. Saves that start to fail partway through a
  sitting, and then doing as exit code 3 says. Standard streams that are closed or full.
- The search: 300 weekends at one kickoff, each built from a full slate and all fully covered, and 3,000 small,
  crowded ones, to see whether an acceptance changes what a rematch finds.
- 100 weekends of six kills each, with a mailer deleting files and folders meanwhile. No message was lost, and no
  offer was left open after one more run.
- Folders made by three earlier versions, a 31st sitting, and extreme names, grades and places through a restart.
  Each opened with its slate.
- 600 matches given wholly by `add` or staffed wholly by `signup`, all moved, all called off, or with everyone
  withdrawing. Also 600 venues, 300 regions, and 3,000 matches with 6,000 officials. None took over 28 s.

### Bugs, worst first
**1. At a terminal, Ctrl-C loses lines that were already entered, with no warning.** Take the weekend of bug 3
above, with 600 matches and 350 officials, and run it with a terminal as its input. Once the offers are out, paste
100 whole lines that answer offers picked at random, with every tenth a decline. Press Ctrl-C a second later.
- Right: all 90 acceptances count, or the lines that don't are reported as skipped, with exit code 1. README.md
  offers Ctrl-C as a way to stop, and says that "lines that came before the signal still count".
- Seen: 18 to 27 acceptances are logged, and 36 after two seconds. The others' offers are withdrawn as "no reply
  came before the slate closed". Standard error is empty, and the exit code is 0. Closing the terminal does the
  same. With `kill -INT` in place of the key, all 90 count.
- The example weekend does it too, while a region is down. Make `w/outbox/north` a plain file, and start it. Wait
  two seconds, paste example/replies.txt, press Ctrl-C half a second later, and remove that file. Only the first
  line counts, so it prints `SLATE (1 of 4 matches)`, where 3 is right, and exits with 0.

**2. Doing what exit code 3 asks can still lose acceptances.** All at one venue on one day, with `rest_minutes`
20. Each match needs just a referee of grade 1. The file has the first three.

| Match | Time | Clubs |
|-|-|-|
| S1 | 09:30 to 11:30 | C v B |
| S2 | 09:30 to 11:30 | D v B |
| L | 11:00 to 12:00 | E v B |
| T | 09:00 to 10:00 | F v B |

The officials are of grade 1 and free all day. Nearest first, with their conflicts, they are Ann (D and E), Bo (C)
and Cy (F). They're offered S1, S2 and L. Give it `add` for T, and `accept 1 Ann`. Once that's saved, make saves
fail, as by `prlimit --fsize=0 --pid PID` with its output in a pipe. Give it these, and end the input:

    accept 2 Bo
    accept 3 Cy

It prints `SLATE (3 of 4 matches)`, says "the saved log may lack line 3 and any after it, so give those to the next
run", and exits with 3. Give those two lines to the next run.
- Right: Bo keeps S2 and Cy keeps L. README.md says to do just this, and SPEC.md that accepted slots stay fixed.
- Seen: both offers are withdrawn as "the slate was rearranged", and both lines are "ignored, as offer … was
  already withdrawn". It prints `SLATE (1 of 4 matches)`, and exits with 0.

**3. A match that's one official short is left unfilled, though moving two would cover it.** Use the weekend of
bug 2, with no failure. Give it `add` for T and `accept 1 Ann`, and end the input.
- Right: Cy is offered S2, and Bo both T and L, which covers all four. Each leaves one covered match. README.md
  says that a path is found "whenever a match is one official short and moving up to three, each out of at most
  one covered match, would cover it". NOTES.md allows for missed chains, so if this is one, README.md is wrong.
- Seen: T is reported as "nobody is free", with or without Ann's acceptance. Yet once she has accepted, the program
  does find that chain at its next rematch, as in the second run of bug 2. In 6 of the 3,000 crowded weekends too,
  after some acceptances, signing up someone who could work nothing brought new offers.

### For the owner to decide
Each of these was seen. The numbers go on from the list above.

10. **A reply that comes between sittings never counts.** Bo answers `accept 1 Bo` after the first has closed. The
    next ignores it with a note and exit code 0, and sends him the same match as offer 6.
11. **No run just shows the slate.** On the example, each run with no input mails five more offers and their five
    withdrawals. So does the run that exit code 3 asks for. Should there be a way to only finish the sending?
12. **Starting afresh uses the same offer numbers again.** After `offers.json` is deleted, as to get a corrected
    weekend file accepted, Bo's old `accept 1 Bo` for 09:00 books him for 08:15. Message ids start again too, so a
    mailer that skips repeats would drop the new offers, and files still waiting in the outbox were overwritten.
13. **A club that's listed under two spellings hides a conflict.** With `Rovers` and `rovers` both in `clubs`,
    someone who named `Rovers` is placed with the other one's team. Officials' names are checked for this.
14. **Any `report.txt` in the folder is replaced,** with no warning, even if the folder has no log and the file is
    the assignor's own.
