# Notes

## Open questions
- **Should older plans lose the children who have already left?** A plan changes only when a child's leaving is saved. So if an earlier release saved that, the plan still stands with them, until its planner or the caseworker calls it off. If another of its children leaves, the first isn't counted among the two who must remain.

## Rules that must always hold
**Who may see and do what**
- Nobody gets an account without an invitation. Caseworkers invite caregivers, and admins invite anyone.
- A disabled account stays shut out until an admin enables it, whoever disabled it.
- Nobody joins by an invitation whose sender is disabled, or could no longer send it.
- A caregiver sees only the sibling groups of children who live in their home now. There they log visits and plan gatherings.
- A caseworker sees the groups that are theirs. An admin sees every group, and may do all that its caseworker may.
- Only a group's caseworker changes its children, its homes, how often they meet and who is kept apart, or hands it over or deletes it. Its visits and plans are deleted with it.
- Nobody can tell anything about a group that they may not see.
- Nobody logs a visit in someone else's name. Only whoever logged it, or the caseworker, corrects or removes it, and only the caseworker once it has been flagged.
- Nobody plans a gathering in someone else's name. Only whoever planned it, or the caseworker, calls it off.

**Groups**
- A group's time zone is known, and every home that a child has lived in is listed.
- A child is never deleted, and a move is never dated in the future.
- A pair stays kept apart until the caseworker decides otherwise about that pair.

**Clocks**
- Every pair of siblings has a clock of its own.
- A visit resets the clock only for pairs who both attended.
- Siblings who share a home are never overdue, and nor is a pair who must be kept apart.

**Visits**
- A visit has at least two of the group's children, and is never dated in the future.
- A visit is flagged by who is kept apart when it's logged, or when its day or children are corrected. Only the caseworker marks it reviewed, and such a correction undoes that.
- The same visit is never counted twice: no two in a group have the same day and the same children.

**Gatherings**
- No day counts as two gatherings, and a child who was at a visit never counts as missing that day.
- A proposed gathering is built around the most overdue pair.
- A proposed gathering never includes a pair who must be kept apart, and leaves a child out for no other reason.
- No planned gathering stands with a pair who must be kept apart, even if it was planned first.
- A child who leaves the group is then in no standing plan for a day after today.

## Other rules that a user would notice
- Any caseworker may disable a caregiver, and withdraw or rename an invited one. Only an admin deletes an invitation that's disabled, since that frees its address. The list of people says who is disabled.
- An invitation's sender is whoever last sent it or changed its role. Disabling someone withdraws all of their invitations that haven't been accepted, and lowering their role withdraws those that they could no longer send. Whoever made the change is told the addresses, and undoing it brings none back. Someone whose invitation is withdrawn is taken off their homes, and their address can be invited again. An invitation from before senders were recorded is left alone, until someone sends it again or changes its role.
- A clock counts from the pair's last visit, or from the move that separated them if that's later. With neither, it counts from the later of the days that the two were first listed as living somewhere.
- A pair is "due soon" for three days, due when its days have run out, and overdue from the next day. Days end in the group's time zone. A new zone changes no saved date, so it's refused until the day of the latest visit or move has begun there.
- A child who leaves the group has no clocks and gives no caregiver access, but stays in old visits, and is still kept apart if they return.
- A home can be removed only if no child has lived there. A group has up to 20 children, counting those who left.
- One person can log up to 5,000 visits in a group.
- A gathering is a day with at least one logged visit, however long ago it was. A child came if any of that day's visits has them, and otherwise missed it if they were in the group that day. That absence is of the kept-apart kind only if every visit that day had a sibling whom they're kept apart from. All who tie for the most missed are named, unless that's everyone.
- The counts, the dots and every tie that absences settle go by gatherings. The log, the clocks and the flags go by each visit.
- The most overdue pair is the one that has been due for the most days, and a tie goes to the pair who have missed more. If nobody is overdue, the proposal is built around the pair who are due next.
- If two siblings could each join a proposal but are kept apart from each other, the one who has missed more gets the place.
- A proposal suggests the last Saturday on which its pair would be on time, or else their due day, or the coming Saturday if they're overdue.
- A plan is for a day within the next year, resets no clock and doesn't change the proposal. A group has up to 60 that stand, and one of those can't be planned again. One person has up to 180 in a group, counting those that are off or were logged in the last 30 days.
- A plan goes once a visit on its day is logged with exactly its children, and a visit that's in the log can't be planned. Another visit on its day that has two of them, and was logged after the plan was made, ends it only from the next day. Until then the plan stays, and says whose visit is already logged. It names ten of those, and counts any more.
- With no such visit, a plan goes 30 days after its day. It comes back if its visit is removed or corrected. One that's called off is shown as off until its day has passed. Nobody is mailed about a plan.
- A child who leaves the group, by a move or a correction, is taken out of every standing plan for a day after today. It keeps its day, place and planner, even if it now matches another plan. If fewer than two would remain, it's called off instead, keeps its names, and says that a child has left. Plans for today or earlier stay as they are, and coming back restores nothing.

**Settled by the owner**
- A child who was kept away, because a sibling they're kept apart from was there, has missed the gathering. The app says how many of their absences were of that kind.
- A visit at which a kept-apart pair met can be logged. Whoever logs it must confirm it, and it's flagged until the caseworker has reviewed it.
- A kept-apart pair who are listed in one home are saved, and the group shows a warning until one of them moves.
- A caregiver sees all of their group: every code name and home, the other caregivers' names, who is kept apart, the visits with their notes, and the plans. The app has no field for why a pair is kept apart.
- An order to keep a pair apart has no dates. So a visit from before the order is flagged if it's logged after it, and a flag is lost if its visit's day is corrected after the order is lifted.
- Staff have no limits on groups, homes or moves, though enough of those would take down an admin's first screen.
