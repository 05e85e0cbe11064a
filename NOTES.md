# Notes

## Open questions about the spec
- **Should every hang-up get a warning?** One that finds the command waiting for input exits with 0. But a line
  that's entered in the very instant of the hang-up can be dropped before it's read, and nothing can tell. That's
  a gap in rule 15, which only a warning at every hang-up would close.
- **Should a line that's given twice do nothing?** After a kill, or a save that failed only in its last sync, the
  log may already have lines that are given again. A repeated reply is harmless. But repeating `withdraw` and
  `signup`, or a `move` there and back, releases the acceptances that followed, with only a note that their
  replies were ignored.

## Rules that must always hold
1. Every offer ends as accepted, declined or withdrawn. None is left dangling when the command stops.
2. Nobody is placed in a match with a team or a club that they have a conflict with.
3. Nobody has two matches that overlap, counting the travel between the venues.
4. Everybody gets at least the minimum rest between matches.
5. One augmenting path covers exactly one more match, and changes no accepted slot.
6. Nobody is placed above their grade, outside their hours, in a match that they declined since it last
   moved, in one that's called off, or after they have withdrawn.
7. No message goes out before the saved log has it, so a crash never leaves an offer that we don't
   know of.
8. No weekend file or new sign-up adds an official whose name is like another's.
9. A sign-up that's refused leaves the roster, the slate, the log and the outbox as they were.
10. Nobody is on the final slate for a time or venue that they didn't accept.
11. Everyone who loses an offer or an acceptance to a move, a call-off or a change of teams is told.
12. Adding, moving or calling off a match never changes an acceptance for another match.
13. Changing a match's teams never changes any match's time, venue or grades, or an acceptance for another
    match.
14. A `teams` line that's skipped or ignored changes nothing.
15. Short of a kill or a power cut, no acceptance that was entered is lost without a warning.
16. Starting a run withdraws none of the open offers that it takes over.
17. A run writes only to the folder that it opened.
18. A line that may be cut short never calls off a match or withdraws an official.

## Other rules
- A match is covered if every slot, the referee's and each assistant's, is offered or accepted. So nobody
  is offered a match unless its whole crew can be found.
- An official may work any slot at or below their grade.
- Available hours have to cover kickoff to the final whistle, and not the trip from home. The home
  location only decides who is asked first.
- Driving isn't rest, so the gap between two matches has to hold the travel time *plus* the minimum rest.
- Match times have no zone, and the clocks are taken not to change between two matches.
- A match that has just moved is tried first, then those that have part of a crew, and then the rest by
  kickoff. Youth and adult matches differ only in their grades and crews, and neither has priority.
- That order gives way to one rule: a match that's short of an official, however that came about, is refilled
  before anyone is taken from it, if the search finds a way. That holds even if it leaves fewer matches covered.
  If two crews can be refilled only from each other, the order decides. If both need the same official, the
  first gets them, unless the second would then be broken up.
- Nobody is held back for a moved match. It's tried first only in the rematch after its move. In any other,
  as when a later sitting starts, a match with an earlier kickoff may ask its old crew first.
- The last official whose acceptance of a slot a move released is asked for it, if they're free when it's
  filled. They get that slot, and not another in the crew, unless a chain needs them elsewhere. Someone
  who holds an offer that clashes isn't free, and nobody's offer is withdrawn just to bring them back.
- Otherwise, of those who are free, the one who lives nearest the venue is asked. Work isn't spread evenly.
- Rematching may withdraw an unanswered offer, to move that official or to use them in a match that can
  be covered when their own no longer can.
- A chain never forks: the search doesn't take someone off two covered matches to cover one. So if Ann
  holds offers for two youth matches and is the only one with the grade for an adult match, that stays
  unfilled, though Bo is free to take both of hers.
- The search can also miss a chain, as it fills a crew's slots one at a time, and tries only the shortest
  way to reopen a slot. In all, about 1 in 13 small, crowded weekends has, at some point, a match that a
  rearrangement could cover.
- A region's messages come in order, so an offer is withdrawn before one that clashes with it is made.
- Messages needn't come in order across regions, so a region that's down holds up no other. Someone who
  withdraws and signs up in another region may get an old offer after a new one. Its withdrawal follows,
  and a reply to it is ignored.
- A decline rules that official out of every role in that match, even if they withdraw and sign up again.
  It counts until the match moves.
- An acceptance can't be changed to a decline. The official has to withdraw, which releases all their
  slots. Those offers stay in the log as accepted, marked as given up. Nothing else frees an accepted slot,
  except that its own match moves, is called off, or gets a team that its official has a conflict with.
- Moving a match back is one more move, and brings back no acceptance or decline.
- A `teams` line is carried out even if someone in the crew has a conflict with a new team. That official alone
  is released, and is told.
- A change of teams isn't a move: the match isn't tried first, and nor is anyone whom it released. Changing
  the teams back brings back no acceptance, though that official may be asked again.
- A `teams` line for a match that's called off is skipped, even if it gives the teams that the match has.
- Venues and matches are told apart by their exact names, so a move between two pitches at one location
  is a move. A `start` or a `venue` of `null` is a wrong line.
- A reply to a withdrawn offer, or a repeated reply or withdrawal, is ignored with a note on standard
  error. It doesn't count as a skipped line.
- Offers don't expire while the command runs, and an acceptance gets no confirmation.
- A match is on the final slate only if its whole crew has accepted. Otherwise it's listed as unfilled,
  and those who did accept keep their slots. They get no message, as it's for the assignor to tell them.
- A conflict with a club covers all its teams, but one with a team doesn't cover its club. Their names
  are compared exactly. Hours that touch or overlap count as one stretch.
- Case in officials' names follows Unicode's default rules. So `Strauß` is like `STRAUSS` and `Strauss`,
  but the Turkish `Işık` isn't like `IŞIK`. Any difference in spaces makes another name.
- If a folder's log already has two names that are alike, they stay two officials. Both still get offers,
  and each may withdraw and sign up again.
- The log's times are in UTC.
- A folder belongs to one weekend file, byte for byte, and to one run at a time. A copy that's put in its place
  is another folder. A link inside it is followed only if it leads to something that's in it.
- After a signal, the lines that are already waiting are applied, for up to 5 seconds. Any that are left
  then, and a last line with no line ending, are reported as skipped.
- At a terminal, what was typed but not entered is dropped at a signal, with no warning. If it was started in
  the background, or a shell has reset the terminal's modes after Ctrl-Z, a signal while it's busy gets the
  same warning as a hang-up.
- A failed save or send is retried each second, and for 30 seconds once the command is stopping. The report
  is tried again only while its folder is away.
- A kill or a power cut can lose the lines that were heard since the last save. Those have to be given again.
