# Notes

## Rules that always hold
1. Only I can add, change or delete my hours, or mark or unmark a kind of work as one that I'd like to learn. A planner or an admin can't.
2. Work is marked fragile exactly when one person did more than half of its hours in the last three months. Exactly half isn't fragile, and nor is work that nobody did.
3. Trying out an absence never changes a saved record, or which work is marked fragile.
4. Nobody else can open my reports, not even a planner. They see my totals, and never my notes. No reply tells them a report's day, beyond which bar it's in and whether it counts toward a running apprenticeship of mine. Comparing totals can tell more, as README.md warns and the owner has accepted.
5. Nobody reports hours for a day that hasn't come, or more than 24 hours for one day.
6. Nobody saves more than 50 reports for one day, so that one member can't fill the server's memory. A day that already has more can be corrected, but gains none.
7. Only planners and admins can change the kinds of work or the community's settings. A kind is never deleted, so its hours are never lost.
8. Nobody joins without an invitation, and someone who isn't signed in sees nothing of the community.
9. No apprenticeship runs unless its learner and its teacher each agreed themselves, the learner still has the work marked, neither has left, and the kind isn't retired.
10. Nobody becomes trained except by their own teacher's sign-off, with the goal reached.
11. Apprenticeships never change anyone's hours or wishes, a bar, or which work is fragile.
12. Copying the week before never changes or removes a saved report, and each copy has the kind and hours of one of my own reports from seven days earlier.
13. Copying the same week twice, even from two tabs at once, adds no more than copying it once.
14. Blanks never turn a name that's taken into a free one, or make a name out of nothing.
15. "Retire" and "Bring back" never drop what I typed without telling me.
16. The steps in README.md give a server that can be shipped, and a backup that can be restored.

| Who | May |
|-|-|
| A visitor | Sign in, accept an invitation, or ask for a new password |
| A member | See the bars, the learners, the apprenticeships and who is trained, try out absences†, keep their own hours, wishes and name, and remove their own trained mark |
| A learner or their teacher | Also agree to their apprenticeship, decline it or end it. Only the teacher can sign it off |
| A planner | Also add, edit and retire kinds of work, set the community's name and time zone, invite members, mark them as having left, propose or end any apprenticeship, and remove any trained mark |
| An admin | Also give out roles |

A † follows each thing that the owner was asked about, and decided.

## Other rules

### Days and hours
- Today is the date in the community's time zone, which is UTC until a planner sets it. Under Settings, a zone is listed with spaces, and found by any part of its name, with underscores or spaces.
- A change of zone moves the chart at once, and so can turn a fragile mark on or off.† If it puts today back, the later day's hours stay saved, but are off the chart until that day comes, and an apprenticeship that started on it has no progress.
- Hours have up to two decimal places. A report can't be given a day that's a year or more ago, but an old one can still be corrected or deleted.

### The chart
- A share is a whole percentage. One that would be rounded onto 0, 50 or 100 reads "over 50%", "under 1%" or the like.
- Ticked absences are kept only in the page's address, so a link shows someone else the same plan.
- "Who might be away?" includes trained members and the teachers of open apprenticeships, even with no hours. It has a search box while it has over 15 people, or while anything is typed in the box.
- Beside a bar, those under "Can cover" are in the order of their names. Whoever is ticked as away is struck through, there and among the learners.
- A learner has "h so far" beside the bar. While their apprenticeship is running, they instead have their teacher, their progress, any "Overdue", and "teacher away" while the teacher is ticked.
- An apprentice drops off that list once the work rests on them, as any learner does, but the apprenticeship goes on.†
- "Fragile, with no learner" counts just the fragile rows that say "Needs a learner", and so follows the ticks.
- The hours of someone who has left still count until they're over three months old, and nobody can correct them unless the member is welcomed back.†
- A kind's earlier bars show who did it then, so nobody is drawn as away in those, even if they've left.

### Kinds of work
- A planner can rename work that's in use. Its hours, wishes, apprenticeships and trained marks go with it.†
- A retired kind takes no new reports or wishes, and can be brought back. It's listed for planners, and for anyone who has it marked or is trained in it, so that they can take that back.
- If the edit that's sent with "Retire" or "Bring back" is refused, nothing changes, and the dialog stays open with the reason. Enter only saves.
- "Retire" asks no further question, since its dialog says what will end.†

### The names of members and kinds
- Capitals, extra spaces and invisible characters don't make a name different. A character that's drawn as a blank counts as a space, and so does a tab or a line break.† If a name has one that some fonts draw as nothing, such as a Hangul filler, it's compared with no spaces at all.
- Letters of two alphabets that look alike are different, so a member can copy the name Ann with a Cyrillic A.† Işık and IŞIK are different too, since the small form of a capital I depends on the language.†
- A name needs something visible, and can't have a character that reverses text, or a control character other than a tab or a line break.
- A saved name that breaks these rules stays. Such a kind can be retired or brought back, but any other edit has to rename it.
- An admin who is added at a start is called Admin, or Admin 2 and so on if that's taken.

### Copying the week before
- "Copy the week before" asks me to confirm, and copies onto the week that's shown. It's disabled if I have no reports in the week before that.
- A report is left out if its work is retired, its new day had one of that kind before this copying began, that day hasn't come or is a year or more ago, or the day would have too many reports or too many hours. The first of those that applies is the reason given. The other reports are still copied.†
- Reports are tried in the sheet's order, so a short one can still be copied after a longer one didn't fit. If a day has room for only one of two reports of a kind, the other has to be reported by hand.†
- I'm told just once† how many reports and hours were copied, and how many were left out for each reason. The notice stays for 20 seconds if any were.
- A copy is an ordinary report, and nothing records that a week was copied. So copying again fills the days that have come since, and brings back a copy that I deleted or moved to another day,† unless its day still has that kind.

### Apprenticeships
- A proposal has a learner, a teacher, a goal of over 0 and at most 500 hours, and a length of 1 to 52 whole weeks.
- It's accepted if it meets rule 9, apart from the agreements, and the learner isn't trained in the work and has no open (proposed or running) apprenticeship for it. The teacher has to be someone else, who has hours on its current bar or is trained in it. A refusal says why.
- A teacher's hours or trained mark only matter at the proposal, so one who has since lost both can still agree and sign off.†
- Even a planner who proposed their own has to agree to it. Before agreeing, the learner is told that every member will see their progress.
- It's due its length in weeks after it starts. Hours count toward the goal however old they get, and after the due day too.
- Once signed off, the learner stays trained until the mark is removed, whatever happens to hours, wishes or the teacher.
- One that's declined or ended, or no longer meets rule 9, disappears and never resumes. A late answer to it does nothing to a new one, even with the same terms.
- While I'm the learner in an open one, unticking "I'd like to learn this" first says that it will end, and lets me cancel. If my screen hadn't heard of it yet, the untick is refused, and I'm told why.
- A kind's screen lists its open apprenticeships, and who is trained, by whom and when, including those who have left. My hours lists my open ones.
