# Notes
Each subject starts with the rules that must always hold. Its other rules are those that a user would notice, and that neither SPEC.md nor README.md gives.

## Accounts and invitations
**Must always hold**
- Nobody gets an account without an invitation. Caseworkers invite caregivers, and admins invite anyone.
- A disabled account stays shut out until an admin enables it, whoever disabled it.
- Nobody joins by an invitation whose sender is disabled, or could no longer send it.

**Other rules**
- Any caseworker may disable a caregiver, and withdraw or rename an invited one. The list of people says who is disabled.
- An invitation's sender is whoever last sent it or changed its role. One from before senders were recorded has none until then.
- Disabling someone withdraws their open invitations, and lowering their role withdraws those that they could no longer send. Whoever made the change is told the addresses, and undoing it brings none back.
- Someone whose invitation is withdrawn is taken off their homes, and their address can be invited again.
- A disabled invitation is never withdrawn with its sender's others, or named among them. It holds its address until an admin enables it or deletes it. Its old link never works again, so once it's enabled it has to be sent again. An admin who enables one that its sender could no longer send becomes its sender.

## Who may see and change a group
**Must always hold**
- A caregiver sees only the sibling groups of children who live in their home now. There they log visits and plan gatherings.
- A caseworker sees the groups that are theirs. An admin sees every group, and may do all that its caseworker may.
- Only a group's caseworker changes its children, its homes, how often they meet and who is kept apart, or hands it over or deletes it. Its visits and plans are deleted with it.
- Nobody can tell anything about a group that they may not see, even by a warning's line or count.

**Other rules**
- A caregiver sees all of their group: every code name and home, the other caregivers' names, who is kept apart, the visits with their notes, the plans and the report. The app has no field for why a pair is kept apart.

## Children and homes
**Must always hold**
- A child is never deleted, and only Move takes one out of the group.
- A move is never dated in the future.
- Every home that a child has lived in is listed, so only one that none has lived in can be removed.

**Other rules**
- A child who leaves the group stays in old visits, and is still kept apart if they return. Edit offers "No home" only for such a child.
- A group has up to 20 children, counting those who left. Staff have no limits on groups, homes or moves, though enough of those would take down an admin's first screen.

## Settings and their changes
**Must always hold**
- A group's time zone is known.
- A pair stays kept apart until the caseworker decides otherwise about that pair.
- A change to the group's interval, a pair's own interval or a pair's keep-apart order has the day that it took effect. That's never in the future, or before that setting's previous change.

**Other rules**
- Days end in the group's time zone. A new zone changes no saved date, so it's refused until the day of the latest visit, move or change has begun there.
- A change takes effect today unless the caseworker gives another day, and of several to one setting on one day, the last counts. A setting's first value counts for all days before its first change. A save that leaves a setting as it was is no change to it, whatever day is given.
- The Family tab lists the changes, the latest day first. The caseworker can correct the day of a setting's latest change, even if one of its pair has left.
- A kept-apart pair can be listed in one home, and the group then shows a warning until one of them moves.

## Clocks
**Must always hold**
- Every pair of siblings has a clock of its own, and a visit resets it only if both attended.
- Siblings who share a home are never overdue, and nor is a pair who must be kept apart.

**Other rules**
- A pair is "due soon" for three days, due when its days have run out, and overdue from the next day.
- A clock goes on counting while its pair is kept apart or one of them is out of the group, so they may be overdue as soon as that ends.
- The drawing of a group is a ring for up to five children, and a grid with a square for each pair from six. No two of its circles have the same letters.

## Visits
**Must always hold**
- A visit has at least two of the group's children, and is never dated in the future.
- The same visit is never counted twice: no two in a group have the same day and the same children.
- Nobody logs a visit in someone else's name. Only whoever logged it, or the caseworker, corrects or removes it.

## Flags
**Must always hold**
- A visit is flagged by who is kept apart when it's logged, or when its day or children are corrected, whatever the orders' days. So a visit from before an order is flagged if it's logged after it, and a flag is lost if its visit's day is corrected after the order is lifted.
- Only the caseworker corrects or removes a flagged visit, or marks it reviewed. A correction of its day or children undoes the review.
- If a form says that a visit will be flagged, saving it with that tick flags it. If it wouldn't be, as when the order has just been lifted, the save is refused, and can then be made without the tick.

**Other rules**
- A visit at which a kept-apart pair met is saved only if whoever logs it confirms that with the tick. The form that corrects a visit shows the tick only while its day or children differ from what's saved.

## Who's left out
**Must always hold**
- No day counts as two gatherings, and a child who was at a visit never counts as missing that day.

**Other rules**
- Every gathering counts, however long ago it was. The counts, the dots and every tie that absences settle go by gatherings, and not by visits.
- A child has missed a gathering even if they were kept away, which means that every visit that day had a sibling whom they were kept apart from on that day. The app says how many of their absences were of that kind.
- If more than three children tie for the most missed, the overview's card names them all, gives figures for the first three, and says how many more are under "Who came".

## The proposal
**Must always hold**
- A proposed gathering is built around the most overdue pair.
- It never includes a pair who must be kept apart, and leaves a child out for no other reason.
- Meeting on its suggested day would move its pair's clock.

**Other rules**
- The Saturday that it suggests may be today.

## Plans
**Must always hold**
- Nobody plans a gathering in someone else's name. Only whoever planned it, or the caseworker, calls it off.
- No plan stands with a pair who must be kept apart, even if it was planned first.
- A child who leaves the group is then in no standing plan for a day after today.

**Other rules**
- A plan is for a day within the next year, resets no clock and doesn't change the proposal. Nobody is mailed about it.
- A gathering can't be planned if a plan for it stands, or if its visit is in the log. A group has up to 60 plans that stand. One person has up to 180 in a group, counting those that are off or were logged in the last 30 days.
- A standing plan is shown until 30 days after its day, and one that's off until its day has passed. A day ends in the plan's own group's time zone.
- A visit on a plan's day with exactly its children ends it at once, whichever came first, and it's then not shown. Another visit on its day that has two of them, and was logged after the plan was made, ends a standing plan from the next day, and never one that's off. Until then the plan names ten such visits, and counts any more. If the visit is removed or corrected, the plan comes back as it would otherwise be.
- A plan that a leaving child is taken out of keeps its day, place and planner, even if it now matches another plan. If fewer than two who are still in the group would remain, it's called off instead, keeps its names, and says that a child has left. Plans for today or earlier keep the child, and coming back restores nothing.

## Warnings that a caregiver is booked twice
**Must always hold**
- A warning never stops a plan from being saved, and never changes one.
- No warning rests on a plan that's off, ended by a visit or past.

**Other rules**
- A caregiver is expected at a plan even if their account is disabled, or they haven't accepted their invitation yet. Two plans are on one day if their dates are the same as written, in one group or in two.
- A plan has a line for each caregiver and other plan. Lines go alphabetically by the caregiver's name, then by the group's, and then in the order that the plans were made. Those after the fifth are counted.
- The plan form shows the same lines for the day and children that are chosen, even if saving them would be refused for another reason. It says so if it couldn't check.

## The report
**Must always hold**
- Each day of a period counts exactly once for each listed pair, and never as overdue if they shared a home, were kept apart or weren't both in the group.
- The report counts today as overdue for exactly the pairs whose clocks are overdue.
- No visit, move or change that's dated after a period alters its figures.

**Other rules**
- A period includes its first and last days, and is at first the 180 days that end today. One that's backwards, ends after today or is over 731 days is refused.
- A day is judged as it stood at its end, by the clock's rules, with that day's interval and the visits and moves dated up to it.
- Pairs with as many overdue days go by the order that the children were added. A pair's longest run of overdue days is within the period, and the earliest wins a tie.
- A pair's meetings and changes of interval are listed even on days when they shared a home, were kept apart or weren't both in the group. A meeting is marked late if its day would otherwise have been overdue, and marked if they were kept apart then, whether or not its visit is flagged.
- For each child who was in the group during the period, the report counts the period's gatherings as the overview counts all of them. Who missed most is judged among those children, even if they've since left.
- A printout has the group's name, the period, today's date and each pair's intervals, and no menus or buttons.
