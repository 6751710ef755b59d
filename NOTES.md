# Notes

## Open questions
There are none.

## Rules that must always hold
**Who may see and do what**
- Nobody gets an account without an invitation. Caseworkers invite caregivers, and admins invite anyone.
- A disabled account stays shut out until an admin enables it, whoever disabled it.
- Nobody joins by an invitation whose sender is disabled, or could no longer send it.
- A caregiver sees only the sibling groups of children who live in their home now. There they log visits and plan gatherings.
- A caseworker sees the groups that are theirs. An admin sees every group, and may do all that its caseworker may.
- Only a group's caseworker changes its children, its homes, how often they meet and who is kept apart, or hands it over or deletes it. Its visits and plans are deleted with it.
- Nobody can tell anything about a group that they may not see.
- Nobody logs a visit in someone else's name. Only whoever logged it, or the caseworker, corrects or removes it, and only the caseworker once it has been flagged.
- Nobody plans a gathering in someone else's name. Only whoever planned it, or the caseworker, calls it off.

**Groups**
- A group's time zone is known, and every home that a child has lived in is listed.
- A child is never deleted, and a move is never dated in the future.
- Only Move takes a child out of the group.
- A pair stays kept apart until the caseworker decides otherwise about that pair.
- A change to the group's interval, a pair's own interval or a pair's keep-apart order has the day that it took effect. That's never in the future, or before that setting's previous change.

**Clocks**
- Every pair of siblings has a clock of its own.
- A visit resets the clock only for pairs who both attended.
- Siblings who share a home are never overdue, and nor is a pair who must be kept apart.

**Visits**
- A visit has at least two of the group's children, and is never dated in the future.
- A visit is flagged by who is kept apart when it's logged, or when its day or children are corrected. Only the caseworker marks it reviewed, and such a correction undoes that.
- If a form says that a visit will be flagged, saving it with that tick flags it.
- The same visit is never counted twice: no two in a group have the same day and the same children.

**Gatherings**
- No day counts as two gatherings, and a child who was at a visit never counts as missing that day.
- A proposed gathering is built around the most overdue pair.
- A proposed gathering never includes a pair who must be kept apart, and leaves a child out for no other reason.
- Meeting on a proposal's suggested day would move its pair's clock.
- No planned gathering stands with a pair who must be kept apart, even if it was planned first.
- A child who leaves the group is then in no standing plan for a day after today.
- A warning that a caregiver is booked twice never stops a plan from being saved, and never changes one.
- No warning rests on a plan that's off, ended by a visit or past.

**The report**
- Each day of a period counts exactly once for each listed pair, and never as overdue if they shared a home, were kept apart or weren't both in the group.
- The report counts today as overdue for exactly the pairs whose clocks are overdue.
- No visit, move or change that's dated after a period alters its figures.

## Other rules that a user would notice
- Any caseworker may disable a caregiver, and withdraw or rename an invited one. Only an admin deletes an invitation that's disabled, since that frees its address. The list of people says who is disabled.
- An invitation's sender is whoever last sent it or changed its role. Disabling someone withdraws all of their invitations that haven't been accepted or disabled, and lowering their role withdraws those that they could no longer send. Whoever made the change is told the addresses, and undoing it brings none back. Someone whose invitation is withdrawn is taken off their homes, and their address can be invited again. An invitation from before senders were recorded is left alone, until someone sends it again or changes its role.
- A disabled invitation stays, listed as disabled, when its sender's others are withdrawn, and isn't named among them. Its address can't be invited until an admin enables it or deletes it. Its old link never works again, so once it's enabled it has to be sent again. An admin who enables one that its sender could no longer send becomes its sender.
- A clock counts from the pair's last visit, or from the move that separated them if that's later. With neither, it counts from the later of the days that the two were first listed as living somewhere.
- A pair is "due soon" for three days, due when its days have run out, and overdue from the next day. Days end in the group's time zone. A new zone changes no saved date, so it's refused until the day of the latest visit, move or change has begun there.
- A change takes effect today unless the caseworker gives another day, and of several to one setting on one day, the last counts. A group's first interval, and a setting from before changes had dates, count for all days before their first change. A save that leaves a setting as it was is no change to it, whatever day is given.
- The Family tab lists the changes, the latest day first. The caseworker can correct the day of a setting's latest change, even if one of its pair has left.
- Today's clocks, proposals, plans and the flagging of visits go by the present settings.
- A child who leaves the group has no clocks and gives no caregiver access, but stays in old visits, and is still kept apart if they return.
- Edit doesn't offer or accept "No home" for a child who has a home. It also refuses a different home and a later day in one save, even for a child who has left. Each refusal says to use Move.
- A home can be removed only if no child has lived there. A group has up to 20 children, counting those who left.
- The form that corrects a visit shows the tick for a kept-apart pair only while its day or children differ from what's saved. A save with the tick is refused if the visit wouldn't be flagged, as when the order has just been lifted. It can then be saved without the tick.
- One person can log up to 5,000 visits in a group.
- A gathering is a day with at least one logged visit, however long ago it was. A child came if any of that day's visits has them, and otherwise missed it if they were in the group that day. That absence is of the kept-apart kind only if every visit that day had a sibling whom they were kept apart from on that day. All who tie for the most missed are named, unless that's everyone.
- The counts, the dots and every tie that absences settle go by gatherings. The log, the clocks and the flags go by each visit.
- The most overdue pair is the one that has been due for the most days, and a tie goes to the pair who have missed more. If nobody is overdue, the proposal is built around the pair who are due next.
- If two siblings could each join a proposal but are kept apart from each other, the one who has missed more gets the place.
- For a pair who aren't overdue, a proposal suggests the last Saturday that's after the day their clock counts from, isn't past, and keeps them on time. With none, it suggests their due day. For an overdue pair it suggests the coming Saturday, which may be today.
- A plan is for a day within the next year, resets no clock and doesn't change the proposal. A group has up to 60 that stand, and one of those can't be planned again. One person has up to 180 in a group, counting those that are off or were logged in the last 30 days.
- No plan, standing or off, is shown while the log has a visit on its day with exactly its children, whichever came first. A visit that's in the log can't be planned. Another visit on its day that has two of them, and was logged after the plan was made, ends a standing plan only from the next day, and never hides one that's off. Until then the plan stays, and says whose visit is already logged. It names ten of those, and counts any more.
- With no such visit, a plan goes 30 days after its day. If its visit is removed or corrected, it comes back as it would otherwise be, standing or off. One that's called off is otherwise shown as off until its day has passed. Nobody is mailed about a plan.
- A child who leaves the group is taken out of every standing plan for a day after today. It keeps its day, place and planner, even if it now matches another plan. If fewer than two would remain, it's called off instead, keeps its names, and says that a child has left. Plans for today or earlier stay as they are, and coming back restores nothing.
- A caregiver is expected at a plan if one of its children lives in their home now, even if their account is disabled or they haven't accepted their invitation yet. They're booked twice if they're expected at two standing plans with the same date as written, in one group or in two. A plan is past once its day has ended in its own group's time zone.
- On the overview, such a plan has a line for each such caregiver and other plan, with that plan's group and any time and place. Only plans in groups that the reader may see are shown or counted. Lines go alphabetically by the caregiver's name, then by the group's, and then in the order that the plans were made. Five are shown, and the rest are counted.
- The plan form shows the same lines for the day and children that are chosen, even if saving them would be refused for another reason. It shows none for a day that's past, and says so if it couldn't check.
- If more than three children tie for the most missed, the overview's card names them all, gives figures for the first three, and says how many more are under "Who came".
- The drawing of a group is a ring for up to five children, and a grid with a square for each pair from six. No two of its circles have the same letters.
- Everyone who sees a group can see its report. A period includes its first and last days, and is at first the 180 days that end today. One that's backwards, ends after today or is over 731 days is refused. A printout has the group's name, the period and today's date, and no menus or buttons.
- The report lists every two children who were in the group together on any day of the period, even if they've since left. Most overdue days come first, and ties go by the order that the children were added.
- Each of a pair's days, as it stood at its end, is the first of these that fits: not both in the group, kept apart, sharing a home, overdue, on time. It's overdue by the clock's rules, with that day's interval and the visits and moves dated up to it. So a clock runs on while a pair is kept apart or one of them is out of the group. Their longest run of overdue days is within the period, and the earliest wins a tie.
- The report and its printout give each pair's interval on the period's first day, and then each day of the period on which it differed from the day before. That includes a return to an earlier interval, and days when the two shared a home, were kept apart or weren't both in the group.
- Each day of the period on which a pair met is listed once, even if they shared a home or weren't both in the group. It's marked late if it would otherwise have been an overdue day, and marked if they were kept apart then, whether or not its visit is flagged.
- For each child who was in the group during the period, the report counts the period's gatherings as the overview counts all of them. Who missed most is judged among those children, even if they've since left.

**Settled by the owner**
- A child who was kept away, because a sibling they're kept apart from was there, has missed the gathering. The app says how many of their absences were of that kind.
- A visit at which a kept-apart pair met can be logged. Whoever logs it must confirm it, and it's flagged until the caseworker has reviewed it.
- A kept-apart pair who are listed in one home are saved, and the group shows a warning until one of them moves.
- A caregiver sees all of their group: every code name and home, the other caregivers' names, who is kept apart, the visits with their notes, and the plans. The app has no field for why a pair is kept apart.
- A flag goes by the orders in force when its visit is saved, whatever their days. So a visit from before an order is flagged if it's logged after it, and a flag is lost if its visit's day is corrected after the order is lifted.
- Nobody is warned of a plan in a group that they may not see: no line, count or hint.
- Older plans stay as they are. If an earlier release saved a child's leaving, a plan still stands with them until it's called off. If another of its children leaves, the first isn't counted among the two who must remain.
- Staff have no limits on groups, homes or moves, though enough of those would take down an admin's first screen.
