# Notes

## Open questions about the spec
- **Is driving rest?** We say no. The gap between two matches has to hold the travel time *plus* the
  minimum rest, which satisfies both readings, but may leave a match unfilled that the other would staff.
- **Does an official who withdraws keep their accepted slots?** "Accepted slots stay fixed" could say so.
  We release them, since that person isn't coming. Nothing else moves an accepted slot.
- **Which way do grades run?** A higher number is more senior, and may work any lower slot.
- **Do available hours have to cover the trip from home?** We say no: they cover kickoff to the final
  whistle. The home location only decides who is asked first.
- **What is a covered match?** One in which every slot, the referee's and each assistant's, is offered
  or accepted. So nobody is offered a match unless its whole crew can be found.

## Rules that must always hold
1. Every offer ends as accepted, declined or withdrawn. None is left dangling when the command stops.
2. Nobody is placed in a match with a team or a club that they have a conflict with.
3. Nobody has two matches that overlap, counting the travel between the venues.
4. Everybody gets at least the minimum rest between matches.
5. One augmenting path covers exactly one more match, and changes no accepted slot.
6. Nobody is placed above their grade, outside their hours, in a match that they declined, or after
   they have withdrawn.
7. No message goes out before the saved log has it, so a crash never leaves an offer that we don't
   know of.
