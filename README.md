# slate

slate helps a regional assignor to staff a weekend of matches with referees and assistants. You give it the
matches and the officials. It works out who can take each slot, writes an offer to each of them, and finds someone
else whenever one declines or withdraws. At the end it prints the slate, the reason that each unfilled match failed,
and a log of every offer.

It never gives anyone a match with a team or club that they have a conflict with, above their grade or outside
their hours. It also leaves them time to travel and rest between matches.

## An example
[example/weekend.json](example/weekend.json) has four matches and three officials, and
[example/replies.txt](example/replies.txt) has their answers. Cy declines, and Di signs up and takes that slot.
Run this from the top of the project:

    stet build
    tmp/main example/weekend.json tmp/weekend < example/replies.txt

It prints this report, with the times of your own run, in UTC:

    SLATE (3 of 4 matches)
    Y1, Town U12 v Celtic U12, Sat 2027-01-09 09:00 to 10:00, Mill Park
      referee: Bo
    Y2, Rovers U12 v Albion U12, Sat 2027-01-09 09:30 to 10:30, Canal Road
      referee: Ann
    A1, Albion Women v Town Women, Sat 2027-01-09 14:00 to 15:45, Canal Road
      referee: Bo
      assistant 1: Di
      assistant 2: Ann

    UNFILLED (1)
    A2, Rovers Men v Albion Men, Sun 2027-01-10 11:00 to 12:45, Mill Park
      referee: open, as nobody is free (1 with a conflict, 3 below the grade)
      assistant 1: open, as a whole crew couldn't be found (1 free for this slot)

    OFFERS (6)
    #  official  match  role         offered               ended                 outcome
    1  Bo        Y1     referee      2027-01-07T19:07:13Z  2027-01-07T19:07:13Z  accepted
    2  Ann       Y2     referee      2027-01-07T19:07:13Z  2027-01-07T19:07:13Z  accepted
    3  Bo        A1     referee      2027-01-07T19:07:13Z  2027-01-07T19:07:13Z  accepted
    4  Cy        A1     assistant 1  2027-01-07T19:07:13Z  2027-01-07T19:07:13Z  declined
    5  Ann       A1     assistant 2  2027-01-07T19:07:13Z  2027-01-07T19:07:13Z  accepted
    6  Di        A1     assistant 1  2027-01-07T19:07:13Z  2027-01-07T19:07:13Z  accepted

The folder tmp/weekend remembers those answers, so remove it before you run the example again.

## Staffing a weekend

### 1. Write the weekend file
Start from [example/weekend.json](example/weekend.json), which has every field.
- Times are local, as in `2027-01-09 14:30`.
- A match gives the lowest grade for its referee, and one for each assistant that it needs. A higher grade is
  more senior. Two teams of one club may play each other, but a team that plays itself is refused.
- An official's `conflicts` names teams and clubs. They have to be listed in `clubs`, so a typo is refused.
- A trip is the straight line between two venues at `travel_kmh`, so pick a speed that allows for the
  roads. The gap between two matches has to hold that trip plus `rest_minutes`.
- A region's name is also its folder's in the outbox, so it may have up to 255 letters, digits, `-` and `_`.
- **List any spare venues and teams now,** since a folder only opens with the file that it started with.

### 2. Start the program, and leave it running
Give it the weekend file, and a folder to keep for that weekend. One such run is a *sitting*.

    tmp/main weekend.json my-weekend

It writes the first offers at once, and then waits for lines on standard input. It keeps the log in the folder's
`offers.json`.

### 3. Send the offers
The program sends no mail itself. It writes each official's messages to `outbox/REGION/*.jsonl` in the folder, one
on each line. This is the example's first:

    {"id":1,"region":"south","to":"Bo","kind":"offer","offer":1,"text":"Can you be referee for Y1, Town U12 v Celtic U12, Sat 2027-01-09 09:00 to 10:00, Mill Park? Reply 'accept 1 Bo' or 'decline 1 Bo'."}

Have your mailer take each region's files in order of name, send each `text` to the official in `to`, and delete
the files. A message whose `kind` is `withdrawal` takes back an offer or an acceptance, and needs no answer.

### 4. Pass on the replies
A reply line is `accept` or `decline`, then the message's `offer`, and then its `to`. So when Bo says yes to the
offer above, you or your mailer give the program the line `accept 1 Bo`. Officials can also leave and join.

| Line | What it does |
|-|-|
| `accept OFFER NAME` | It fixes that slot with that official. |
| `decline OFFER NAME` | It reopens the slot, and the program asks someone else. |
| `withdraw NAME` | It takes the official out of the weekend, and reopens all their slots. |
| `signup JSON` | It adds an official, written as in the weekend file, but on one line. |

To cover one more match, the program may withdraw offers that have no answer yet and make others, so keep sending
the outbox. It never moves someone who has accepted.

### 5. Finish
End the input, or stop the program with Ctrl-C, SIGTERM or SIGHUP. It withdraws the offers that have no answer,
prints the report, and saves a copy as `report.txt` in the folder.

To carry on later, run it again with the same file and folder. It keeps the acceptances, the declines, the roster
and the changes to the matches, and offers the slots that are still empty again.

## Changing the matches
Leave the weekend file as it is, and give the program one of these lines. `add` takes a match as in the weekend
file. `move` takes a `start`, a `venue` or both, and `teams` takes a `home`, an `away` or both.

    add {"name": "Y3", "start": "2027-01-10 09:00", "end": "2027-01-10 10:00", "venue": "Mill Park", "home": "Town U12", "away": "Albion U12", "referee_grade": 1}
    move {"name": "Y1", "start": "2027-01-09 11:00", "venue": "Canal Road"}
    teams {"name": "Y1", "away": "Albion U12"}
    cancel Y2

- An added match is checked as one in the file is. Its name has to be new, even among those called off.
- A moved match keeps its length, teams and grades. Its open offers are withdrawn, its acceptances are
  released, and its declines no longer count. It's tried before any other match, unless that would break up
  a crew that can be refilled, and whoever had accepted a slot is asked for it first, whenever they're free.
  They have to accept again.
- `teams` changes one side or both, and swapping them is a change. The match keeps its time, venue, grades,
  place in the report, crew and declines. The report and later offers give the new teams, but the crew
  isn't told. **Anyone in the crew who has a conflict with a new team loses their offer or acceptance,**
  and the program tries to fill that slot.
- A `teams` line is skipped if it has an unknown match, team or field, a `null`, or neither side, if a team
  would play itself, or if the match is called off.
- A match that's called off loses its offers and acceptances too, and can't be moved or offered again.
  The report lists it under `CALLED OFF`.
- Each offer or acceptance that's lost sends its official a `withdrawal`, which says what happened.
- These are ignored with a note: a move to where and when the match already is, the teams that it already
  has, calling it off again, and a reply to an offer that was lost to a change.

## When something goes wrong

| Exit code | What it means |
|-|-|
| 0 | The sitting finished, even if some matches are unfilled. |
| 1 | It had to skip a line, or may have missed one. Standard error says which. |
| 2 | It couldn't start. A run that's refused leaves the folder's log as it was. |
| 3 | The log, a message or the report couldn't be written. Run it again to finish. |

### A crash, or a save that fails
Run it again with the same file and folder, even after a crash. Any offers that the last run left open stay open,
and nobody who holds one is moved to make room. A message may then come twice, with the same `id`.

If the program says that the saved log may lack some lines, give those to the next run. Otherwise that run will
withdraw their offers as unanswered.

A run writes only to the folder that it opened. While that's moved, removed or replaced, its saves fail, and it
says so and keeps trying. If the folder isn't back 30 seconds after it begins to stop, it prints the report and
exits with 3. Your mailer may still delete files and regions' folders from the outbox.

### Input that's cut short
**A `cancel` or `withdraw` line needs its line ending.** If the input ends without one, that line is skipped
as cut short, even if it looks whole, since `cancel Y1` may be the start of `cancel Y12`. Any other last line
counts without an ending, unless a signal came.

Whole lines that came before a signal still count. At a terminal, so do those that were entered before Ctrl-C or
a hang-up, however busy the program was. If it was still busy at a hang-up, it can't know that it got them all. It
then names the first line that it didn't get, and exits with 1. While it listens, it sets the terminal's `noflsh`
mode, so that Ctrl-C drops nothing.

### Officials' names
Two names are alike if they differ only in case, or in whether an accented letter is typed as one
character or two. Accents count, so `Zoë` and `Zoe` are two people.
- A weekend file with two officials whose names are alike is refused.
- A sign-up under a new name that's like a known one is skipped, even if that official has withdrawn, or
  signed up in an earlier sitting. Replies, withdrawals and signing up again need the exact name.

## Limits

**Replies and sittings**
- A reply that comes between sittings doesn't count, since its offer was withdrawn when the last one closed.
  Each run offers the empty slots again, so no run just shows the slate.
- A line that's given twice is judged afresh. A repeated reply is harmless. But repeating `withdraw` and `signup`,
  or a `move` there and back, releases the acceptances that followed, with only a note that their replies were
  ignored. After a kill, or a save that failed only in its last sync, the log may already have lines that you
  give again.
- A kill or a power cut can lose the lines that were heard since the last save. Those have to be given again.
- A hang-up that finds the program idle gets no warning, so a line that's entered in that instant can be lost.
- Someone who accepted a match that ends up unfilled keeps their slot, and gets no message. It's for you to tell
  them.

**The folder**
- Starting afresh, with a new folder or without `offers.json`, uses offer numbers and message ids again. So an
  old reply can book someone for a new time, and a mailer that skips repeated ids can drop the new offers.
- Any `report.txt` in the folder is replaced, even if it's your own.

**Names and times**
- The program can't tell that `Bo` and `Robert` are one person. Nor can it if the names differ in their spaces,
  or as the Turkish `Işık` and `IŞIK` do. Someone who signs up under both can be booked twice at once, or with a
  club that they named only once.
- A club that's listed under two spellings is two clubs, since the names of clubs and teams are compared exactly.
  Someone who has a conflict with `Rovers` can be placed with a team of `rovers`.
- Times have no zone, so if the clocks change between two matches, the gap is off by that hour. In spring it's an
  hour shorter than it looks, which can cut into the trip or the rest.

**The search**
- It doesn't promise the most matches possible, which is NP-hard when officials work several. Nor does it spread
  the work evenly.
- It follows chains of reassignments, and a chain never forks. So it doesn't take someone off two covered matches
  to cover one. If Ann holds offers for two youth matches and is the only one with the grade for an adult match,
  that stays unfilled, though Bo is free to take both of hers.
- It can also miss a chain, even a short one, as it fills a crew's slots one at a time, and tries only the
  shortest way to reopen a slot. In all, about 1 in 13 small, crowded weekends has, at some point, a match that
  a rearrangement could cover.
- Every line that counts, other than an acceptance, costs one more search. That takes about 30 ms with 600 matches
  and too few officials, and about 0.1 s with 1,000. It grows fastest when many matches share a kickoff. With just
  three kickoffs and crews of three, it can take 0.4 s with 600 matches and 4 s with 1,200.

## What is proved, and what is only tested
Here the *slate* is the command's working record of who is offered, or has accepted, each slot. A match is
*covered* when all its slots are offered or accepted. A *path* is a chain of reassignments that covers one more
match, and a *rematch* applies paths until it finds no more.

The proofs stop short of three jobs.
- Reading JSON, dates and lines of input is only tested. So is deciding which lines are skipped or ignored, as
  when one is cut short.
- Keeping the slate and the log in step is only tested, as in a reply fixing the very slot that its offer named.
- **Writing the report is only tested,** as are the wording of messages, and reading and writing the folder's files.

**Proved of the slate**
- Nobody is in a match with a team or club that they conflict with, above their grade, outside their hours,
  or that's called off. Nor is such an offer ever made.
- Nobody is in a match that they declined since it last moved, or in any while they're withdrawn.
- Any two of an official's matches leave time for the trip and the rest, going by the times as written.
  Working out a trip's length is only tested.
- An accepted slot changes only if its official withdraws, or its match moves, is called off or gets a team
  that they have a conflict with. A move or a call-off always releases it.
- A rematch leaves every covered match covered. That doesn't protect a match that has just lost an official,
  whose other open offers may then be withdrawn too. That it's refilled first, if it can be, is only tested.
- A line that's skipped or ignored changes nothing, logs nothing and queues no message.

**Proved of the matches and the officials**
- The matches, their teams and clubs, and each official's grade, conflicts and hours are as the weekend file
  or the sign-up gave them. An official's details change only if they withdraw and sign up again.
- Only `add`, `move`, `teams` and `cancel` change a match, and each changes just the one that it names, as it
  says. `teams` changes no time, venue, grades, place in the list or decline.
- No team plays itself, and no region's name has over 255 characters. Refusing a region, venue, club, team or
  match that's listed twice is only tested.
- No weekend file or new sign-up adds an official whose name is the same as another's, or like it. Which
  names count as alike, and that others aren't refused, are only tested.

**Proved of the log and the messages**
- A reply counts only if the log has that offer as open, and as made to its sender. Nothing but a reply logs
  an answer.
- During a sitting, the log never loses an offer, or changes its official, match or role, or how it ended. An
  acceptance is marked as given up when its own official withdraws while it stands, and at no other time.
- Each offer, and each withdrawal of one, queues one message to that official. A message goes out only after
  the log that has it is saved, and stays queued until it has been sent.
- After a move or a call-off, no earlier offer or answer for that match counts, and a withdrawal is queued for
  each acceptance that's lost. Logging the change touches no other match's offers.
- Logging a change of teams releases only that match's acceptances, queues a withdrawal for each one that it
  releases, and queues nothing else. That these are just the officials who conflict with the *new* teams, and
  that the rest keep their open offers unless the rematch takes them, are only tested.
- A sitting ends with code 3 unless the latest log has been saved and no message is queued. Which lines it
  then asks for again is only tested.
- A later sitting starts with all the log's open offers, and the declines and acceptances that still stand,
  or it refuses the log. That it takes a good log, adds nothing to it, and rebuilds the roster and the changed
  matches is only tested.
- Starting a sitting ends none of the open offers that it takes over, and leaves each in its slot. That the
  lines which the log lacked then do just what they did before is only tested.

**Checked by the compiler**
- Every offer is accepted, declined or withdrawn before the command returns. A kill, a power cut or a panic
  skips that, and after exit code 3 the saved log or the officials may not know of it. The next run then takes
  those offers over.
- Once its folder is open, a run changes files only through that open folder, and never by a path. Noticing
  that the folder has gone, and waiting for it, are only tested.

**Checked as it runs**
- Each path covers exactly one more match and uncovers none. It's proved that a path which doesn't is never
  applied.
- The open offers that a change to a match undoes are withdrawn before the change is logged.

**Only tested**
- The open offers are just the slate's, so nobody holds two that clash. In generated sittings, and in some where
  saves and sends fail, the rules are checked on the log at each step, and on the messages in the order that they
  arrive. At the end, what officials were told has to match the slate and the report, down to the time and venue
  that each accepted.
- A valid line is applied, even just before a signal, Ctrl-C or a hang-up, and a run after a crash finishes the job.
- Officials are asked in the order that NOTES.md gives, a moved match is tried first, and withdrawals come before
  the new offers.
- The report gives the right reasons, and a wrong command line is refused. A refused weekend file leaves the folder
  alone, and any refused run leaves its log as it was.
- The search finds paths, within the limits above. In generated weekends it's compared with a model that tries
  every chain.

## Working on it
[SPEC.md](SPEC.md) is the owner's brief, and [NOTES.md](NOTES.md) has the rules that must always hold and the finer
ones. A change has to pass `stet prove --thorough`, and then `stet test --thorough --scripts`. The tests of the
whole command are in src/command/, by subject, and the scripts in test/ try the built program.
