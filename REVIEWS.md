# Reviews

These describe the code as it was at each commit. Their three bugs have since been fixed, as have the first review's cases 1 and 4. The owner has kept today's answers to the other cases.

## January 9, 2027, at ab5084e

Two bugs were found. Neither makes a clock, a proposal or a report wrong, or shows a group to an outsider.

The cases use the family in src/woodland.tests, on March 1, 2027. Cass is the caseworker, Ann has Fox and Wren, Bo has Otter, and Hare is in a third home. All have been listed since January 1.

### Bugs, worst first
Each was seen on the page, and again through the built server.

**1. The form says that a kept-apart pair's visit will be flagged, and it isn't.**
- Input: Ann logs Fox and Hare's visit of February 20. Cass then keeps them apart from February 1. Under Visits, Ann presses Correct on that visit. The form says "Fox and Hare must be kept apart. Tick this if they did meet, and the visit will be flagged for the caseworker." She ticks it and saves, with or without a new note.
- Right answer: the visit is flagged, or else the form doesn't offer to flag it. NOTES.md flags a corrected visit only if its day or children change, but no owner would want a caregiver to be told that such a meeting has been reported when it hasn't.
- What it did: the form closed as for any save. The visit has no flag, and Cass has none awaiting review.

**2. A gathering that took place and was logged comes back as "Called off".**
- Input: Ann plans Fox and Otter for today, presses "Log who came" and saves. The plan goes. Later that day, Cass keeps Fox and Otter apart.
- Right answer: the plan stays gone. NOTES.md says that a plan goes once a visit on its day is logged with exactly its children, and comes back if that visit is removed or corrected. The visit is still in the log.
- What it did: for the rest of the day, the overview shows "Fox and Otter, Monday, Mar 1 · 2 pm at the park. Called off, since two of them must be kept apart". So the homes are told that the two didn't meet, on the very day that they did and were then kept apart.
- It also comes back, as "Called off", if Bo logs the visit just before Ann confirms calling the plan off.

### For the owner to decide
Each of these follows the rules as they're written, and could still hurt someone.

1. **Recording a leaving under Edit wipes the child's stay from the report.** Cass edits Hare, and chooses "No home: left the group", since February 28. The Family tab then reads just as it would after Move. But Hare's three pairs, each with 45 overdue days, vanish from the report, and the day that Hare was listed is lost. The only warning is the hint that Edit "is for a mistake". Should it ask first?
2. **Two caseworkers aren't warned of each other's plans.** This is the open question in NOTES.md. With Riverside handed to Dee, neither Cass nor Dee gets a line for Ann's two plans on March 6. Ann does.
3. **A meeting during an order can go unflagged.** Fox and Hare are kept apart from February 1, and that's lifted from February 25. Their visit of February 22 is logged afterwards, with no question and no flag. Only the report marks it. This follows from the settled rule on flags, which doesn't name this case.
4. **A lock-out can end without an admin enabling anyone.** Dee invites Xan, and an admin disables Xan before they accept. Later the admin disables Dee, and is told only that Xan's invitation was withdrawn. Cass invites the same address, and Xan signs in, though to no home. Here "a disabled account stays shut out" gives way to "disabling someone withdraws all of their invitations".
5. **A new order removes the reminder to log an earlier gathering.** Yesterday's plan for Fox, Otter and Hare still says "Log who came". Cass keeps Fox and Otter apart from today, and it vanishes, so that visit may never be logged.
6. **An order can't be set or lifted on the page once one of its pair has left.** Their pairs leave the Family tab, though they stay in the report. So an order that was recorded late can't be entered until the child is back.
7. **Only a child's latest stay can be corrected.** After a move, a wrong day or home in the stay before it stays in every report.
8. **A plan's day has no year.** One for February 26, 2028 reads "They meet on Saturday, Feb 26", in green, under a pair who are 45 days overdue.

### What was tried, and held
- **An independent model,** against the built server: 150 random groups with moves, leavings, corrections, visits and dated changes. The clocks, the proposals and 694 pairs' reports all agreed with it.
- **The server:** a stranger and another caseworker, a repeated request, twelve callers logging one visit or making one plan, a kill and restart, and data from the release before dated changes. Also odd names, addresses, time zones and lists of children, and the edges of a report's period.
- **Size:** 20 children with 760 changes and about 15,000 visits. No query took over 1.2 s, though the log's reply was 99 MB with the longest notes. An admin's first screen took 0.07 s with 500 groups of 100 visits.
- **The page:** forms left open over midnight or during someone else's change, a lost reply, losing access or being disabled with a screen open, a browser west of UTC, a long link as a plan's place on a phone, the printout, and random clicks.
- **The proofs:** six slips in a scratch copy left every claim proved. A move forgot the earlier stays, a new interval wasn't dated, two changes to the interval weren't seen as one setting's, a plan took a child who had left, a double-booked plan was refused, and the count of someone's visits was wrong. The program has none of these slips.

## January 9, 2027, a second review, at f04cad1

This looked where the review above didn't, and found one more bug. The code is the same, so the two above are still open. The cases use the same family.

### Bug
It was seen in a scene, and again in Chromium with the built server.

**1. Siblings who meet more often than weekly, and have met on a Saturday, are told to meet that same day.**
- Input: Woodland should meet every 3 days. On Saturday, March 6, Ann logs that day's visit of all four children, and looks at the overview. Every running clock is due on March 9.
- Right answer: a day after the visit, such as their due day, March 9. NOTES.md's "last Saturday on which its pair would be on time" can be read to allow today. But a second meeting on March 6 moves no clock, so it keeps nobody on time, and no owner would want a proposal that the app itself refuses.
- What it did: the card says "Bring Fox and Otter together. Nobody is overdue, and they're due next. Meeting on Saturday, Mar 6 would keep them on time." That's the visit that has just been logged, so it reads as if nothing more were needed. "Plan this gathering" starts with March 6, and saving it is refused: "Those children's visit on that day is already in the log."
- Every interval from 1 to 6 days gives March 6, and 7 rightly gives March 13.

### For the owner to decide
Each of these was seen, and breaks no written rule.

1. **The page says that a clock stops, but it runs on.** The form for an order says "Their clock stops". Fox and Hare meet on January 10, and are kept apart from January 11 until March 1. On the day that the order is lifted they're "36 days overdue", though the report gives them 1 overdue day. The same goes for a child who comes back, of whom the Family tab said "Their clocks have stopped." NOTES.md wants the clock to run on, so should those words change?
2. **Giving an order its right day under Change does nothing, and doesn't say so.** Cass keeps Fox and Hare apart, and leaves the day as today. She opens Change again, sets "Took effect on" four weeks earlier, and saves. The form closes as for any save, but the order keeps its day, so the report isn't mended. Only "Correct day", further down, does that.
3. **Nobody is told that a group has lost its caseworker.** An admin disables Cass, and isn't asked to hand Woodland over. It still says "Caseworker: Cass", to Ann and on the admin's first screen, though only an admin can now review its flagged visits. A disabled caregiver is likewise listed at their home with no mark.
4. **An invitation that never arrived looks like any other.** The mail relay refuses a mistyped address for good, and People goes on listing that person as invited.
5. **An order that's lifted leaves a false reason on a plan.** Cass keeps the wrong pair apart, and lifts that at once. Their plan stays off, and until its day it tells every home "Called off, since two of them must be kept apart".
6. **Calling off yesterday's plan leaves no trace.** The question says "The other homes will see that here", but the plan just goes, as it would if it had been logged.
7. **A group whose name has two spaces in a row can't be deleted by the name that's shown.** The page shows one space, and typing that gets "That isn't this group's code name."

### What was tried, and held
- **Chromium with the built server:** double clicks on Mark reviewed and on People's buttons, repeated clicks on a slow network, Escape and Enter in the caregiver picker, Back with a form open and after signing out, and another person signing in under an open form. Also odd periods and page numbers in the address, accepting an invitation, a handover, and printing from dark mode.
- **Two people on one record:** a child moved during an Edit or a Move, a home removed or its caregivers changed while it was in a form, and a visit corrected while its removal was being confirmed. Each save was refused, with a reason. A plan form that has been typed in keeps its day and ticks when the proposal changes.
- **Accounts and mail:** two admins disabling or demoting each other at once, twelve times, always left one. A caseworker couldn't take over an admin's invitation. Refused and delayed addresses held up no other mail. An invitation that was sent while the relay was down arrived after a kill and restart.
- **Privacy:** Bo's open screen received nothing when a group that he may not see was changed.
- **The store:** a second server on the same data was refused, and so was a missing file under DATA_THERE. With its log cut short, the server started without the lost visits, and logged that the file was torn.
- **Size:** a report of 20 children over 731 days, with 260 visits, was on screen in 2 s. Printing it to a PDF took 138 s and 102 MB, against 5 s for 12 children with weekly visits. No real family is likely to come near the first, so it isn't counted as a bug.
