# Notes

## Open questions
The brief leaves these open. Each says what the app does today. The first two should be settled before a release.

- **May any caseworker disable or enable any caregiver?** Yes. So one can let a caregiver back in whom an admin has shut out, and that caregiver then sees their old groups again, unless they were also taken off each home. Any caseworker can also withdraw or rename an invited caregiver. The alternative is that only an admin enables an account.
- **Does an invitation outlast whoever sent it?** Yes, for its week. So an admin who is disabled can still accept one that they sent to a second address, and be an admin again. Until that's settled, delete the invitations that nobody can account for when someone is disabled. The alternative is to withdraw theirs automatically.
- **Does a child miss a gathering that they couldn't join, because a sibling they're kept apart from was there?** Yes. That child is the likeliest to be left out for good, so it counts, and the app says how many of their absences were of that kind.
- **Can a visit be logged at which a kept-apart pair met?** Yes, since the log has to say what happened. Whoever logs it must confirm it, and it's flagged until the caseworker has reviewed it.
- **What if a kept-apart pair is listed in one home?** It's saved, since keeping children apart must never wait for a move. The group shows a warning until one of them moves.
- **How much of a group may a caregiver see?** All of it: every code name and home, the other caregivers' names, who is kept apart, the visits with their notes, and when and where a gathering is planned. The app has no field for why a pair is kept apart.
- **Does a plan stand after one of its children has left the group?** Yes, and it still names them, though a new plan with them is refused. The alternative is to call it off, or to take them out of it.
- **Should a small visit end a larger plan for the same day?** It does. If two of its children meet that morning and that's logged, the afternoon's plan is no longer shown. The alternative is to show it until its day ends, which invites a second home to log it again.
- **Are two entries for one day, with different children, two gatherings?** Yes, even if two homes ticked the same afternoon differently. A child who came can then count as having missed one, and a child who didn't, two. The alternative is to count each day once.
- **Should an order to keep a pair apart have dates?** It has none. So a visit from before the order is flagged if it's logged after it, and a flag is lost if its visit's day is corrected after the order is lifted.
- **Should staff have limits?** They can add any number of groups, homes and moves, and enough of those would take down an admin's first screen. With 1,000 groups it takes a tenth of a second.

## Rules that must always hold
**Who may see and do what**
- Nobody gets an account without an invitation. Caseworkers invite caregivers, and admins invite anyone.
- A caregiver sees only the sibling groups of children who live in their home now. There they log visits and plan gatherings.
- A caseworker sees the groups that are theirs. An admin sees every group, and may do all that its caseworker may.
- Only a group's caseworker changes its children, its homes, how often they meet and who is kept apart, or hands it over or deletes it. Its visits and plans are deleted with it.
- Nobody can tell anything about a group that they may not see.
- Nobody logs a visit in someone else's name. Only whoever logged it, or the caseworker, corrects or removes it, and only the caseworker once it has been flagged.
- Nobody plans a gathering in someone else's name. Only whoever planned it, or the caseworker, calls it off.

**Groups**
- A group's time zone is known, and every home that a child has lived in is listed.
- A child is never deleted, and a move is never dated in the future.
- A pair stays kept apart until the caseworker decides otherwise about that pair.

**Clocks**
- Every pair of siblings has a clock of its own.
- A visit resets the clock only for pairs who both attended.
- Siblings who share a home are never overdue, and nor is a pair who must be kept apart.

**Visits**
- A visit has at least two of the group's children, and is never dated in the future.
- A visit is flagged by who is kept apart when it's logged, or when its day or children are corrected. Only the caseworker marks it reviewed, and such a correction undoes that.
- The same visit is never counted twice: no two in a group have the same day and the same children.

**Gatherings**
- A proposed gathering is built around the most overdue pair.
- A proposed gathering never includes a pair who must be kept apart, and leaves a child out for no other reason.
- No planned gathering stands with a pair who must be kept apart, even if it was planned first.

## Other rules that a user would notice
- A clock counts from the pair's last visit, or from the move that separated them if that's later. With neither, it counts from the later of the days that the two were first listed as living somewhere.
- A pair is "due soon" for three days, due when its days have run out, and overdue from the next day. Days end in the group's time zone. A new zone changes no saved date, so it's refused until the day of the latest visit or move has begun there.
- A child who leaves the group has no clocks and gives no caregiver access, but stays in old visits, and is still kept apart if they return.
- A home can be removed only if no child has lived there. A group has up to 20 children, counting those who left.
- One person can log up to 5,000 visits in a group.
- Every logged visit counts as a gathering, however long ago it was. A child has missed one if they were in the group that day and didn't come. All who tie for the most are named, unless that's everyone.
- The most overdue pair is the one that has been due for the most days, and a tie goes to the pair who have missed more. If nobody is overdue, the proposal is built around the pair who are due next.
- If two siblings could each join a proposal but are kept apart from each other, the one who has missed more gets the place.
- A proposal suggests the last Saturday on which its pair would be on time, or else their due day, or the coming Saturday if they're overdue.
- A plan is for a day within the next year, resets no clock and doesn't change the proposal. A group has up to 60 that stand, and one of those can't be planned again. One person has up to 180 in a group, counting those that are off or were logged in the last 30 days.
- A plan goes once a visit on its day is logged with two of its children, or else 30 days later, and comes back if that visit is removed or corrected. A visit that was logged before the plan was made doesn't count, and a visit that's in the log can't be planned. One that's called off is shown as off until its day has passed. Nobody is mailed about a plan.
