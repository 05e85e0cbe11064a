# Notes

## Rules that must always hold
1. Every offer ends as accepted, declined or withdrawn. None is left dangling when the command stops.
2. Nobody is placed in a match with a team or a club that they have a conflict with, above their grade or outside
   their hours. Nor are they placed in one that they declined since it last moved, in one that's called off, or
   after they have withdrawn.
3. The gap between any two of an official's matches holds the trip between the venues, plus the minimum rest.
4. One augmenting path covers exactly one more match, and changes no accepted slot.
5. No message goes out before the saved log has it, so a crash never leaves an offer that we don't know of.
6. No weekend file or new sign-up adds an official whose name is like another's.
7. A line that's skipped or ignored leaves the matches, the roster, the slate, the log and the outbox as they were.
8. Nobody is on the final slate for a time or venue that they didn't accept.
9. Everyone who loses an offer or an acceptance to a move, a call-off or a change of teams is told.
10. A change to one match never changes an acceptance for another, and new teams never change any match's time,
    venue or grades.
11. No acceptance that was entered is lost without a warning, short of a kill, a power cut, or a hang-up in the
    very instant that it's entered.
12. Starting a run withdraws none of the open offers that it takes over.
13. A run writes only to the folder that it opened.
14. A line that may be cut short never calls off a match or withdraws an official.

## Other rules

### Who is asked
- A match is covered if every slot is offered or accepted. Nobody is offered a match unless its whole crew can
  be found.
- A match that has just moved is tried first, then those that have part of a crew, and then the rest by kickoff.
  Youth and adult matches have the same priority. A moved match comes first only in the rematch after its move,
  so in any other, as when a later sitting starts, an earlier match may ask its old crew first.
- That order gives way to one rule: a match that's short of an official, however that came about, is refilled
  before anyone is taken from it, if the search finds a way. That holds even if it leaves fewer matches covered.
  If two crews can be refilled only from each other, the order decides. If both need the same official, the
  first gets them, unless the second would then be broken up.
- The last official whose acceptance of a slot a move released is asked for it, if they're free when it's
  filled. They get that slot, and not another in the crew, unless a chain needs them elsewhere. Someone
  who holds an offer that clashes isn't free, and nobody's offer is withdrawn just to bring them back.
  Only a move gives a match or an official that priority, and a change of teams doesn't.
- Otherwise, of those who are free, the one who lives nearest the venue is asked.
- An official may work any slot at or below their grade.
- Available hours have to cover kickoff to the final whistle, and not the trip from home. Hours that touch or
  overlap count as one stretch.
- A conflict with a club covers all its teams, but one with a team doesn't cover its club.
- Rematching may withdraw an unanswered offer, to move that official or to use them in a match that can
  be covered when their own no longer can.

### Replies and changes
- Offers don't expire while the command runs, and an acceptance gets no confirmation.
- A reply to a withdrawn offer, or a repeated reply or withdrawal, is ignored with a note on standard
  error. It doesn't count as a skipped line.
- A decline rules that official out of every role in that match until it moves, even if they withdraw and sign
  up again.
- An acceptance can't be changed to a decline. The official has to withdraw, which releases all their
  slots. Those offers stay in the log as accepted, marked as given up.
- A match is on the final slate only if its whole crew has accepted. Otherwise it's listed as unfilled.
- Undoing a move or a change of teams is one more change, and brings back no acceptance or decline that was
  lost. The same official may be asked again.
- A `teams` line for a match that's called off is skipped, even if it gives the teams that the match has.
- Venues and matches are told apart by their exact names, so a move between two pitches at one location
  is a move. A `start` or a `venue` of `null` is a wrong line.
- Case in officials' names follows Unicode's default rules, so `Strauß` is like `STRAUSS` and `Strauss`.
- If a folder's log already has two names that are alike, they stay two officials. Both still get offers,
  and each may withdraw and sign up again.

### The folder and stopping
- A region's messages come in order, so an offer is withdrawn before one that clashes with it is made.
- Messages needn't come in order across regions, so a region that's down holds up no other. Someone who
  withdraws and signs up in another region may get an old offer after a new one. Its withdrawal follows,
  and a reply to it is ignored.
- The log's times are in UTC.
- A folder belongs to one weekend file, byte for byte, and to one run at a time. A copy that's put in its place
  is another folder. A link inside it is followed only if it leads to something that's in it.
- After a signal, the lines that are already waiting are applied, for up to 5 seconds. Any that are left
  then, and a last line with no line ending, are reported as skipped.
- At a terminal, what was typed but not entered is dropped at a signal, with no warning. If the command was
  started in the background, or a shell has reset the terminal's modes after Ctrl-Z, a signal while it's busy
  gets the same warning as a hang-up.
- A failed save or send is retried each second, and for 30 seconds once the command is stopping. The report
  is tried again only while its folder is away.
