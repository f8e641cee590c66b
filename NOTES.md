# Notes

## Open questions
Each says what the app does today.

- **Will the project's own backup program and Dockerfile do, in place of `stet deploy docker`?** That command needs tools that the copy of Stet used here doesn't have, so README.md no longer uses it. The release builds out/copy_data, which backs up and restores. Nobody has built the Dockerfile yet, since there's no Docker engine here.

## Rules that always hold
1. Only I can add, change or delete my hours. A planner or an admin can't.
2. Only I can mark or unmark a kind of work as one that I'd like to learn.
3. Work is marked fragile exactly when one person did more than half of its hours in the last three months. Exactly half isn't fragile, and nor is work that nobody did.
4. Trying out an absence never changes a saved record, or which work is marked fragile.
5. Nobody else can open my reports. They see my totals, and never my notes. No reply tells them a report's day, beyond which bar it's in and whether it counts toward a running apprenticeship of mine. Comparing totals can tell more, as the owner has accepted below.
6. Nobody reports hours for a day that hasn't come, or more than 24 hours for one day. Nobody saves more than 50 reports for one day.
7. Only planners and admins can change the kinds of work or the community's settings. A kind is never deleted, so its hours are never lost.
8. Someone who isn't signed in sees nothing of the community.
9. No apprenticeship runs unless its learner and its teacher each agreed themselves, the learner still has the work marked, neither has left, and the kind isn't retired.
10. Nobody becomes trained except by their own teacher's sign-off, with the goal reached.
11. Apprenticeships never change anyone's hours or wishes, a bar, or which work is fragile.
12. Copying the week before never changes or removes a saved report.
13. Each copy has the kind and hours of one of my own reports from seven days earlier.
14. Copying the same week twice, even from two tabs at once, adds no more than copying it once.
15. Blanks never turn a name that's taken into a free one, or make a name out of nothing.
16. "Retire" and "Bring back" never drop what I typed without telling me.
17. The steps in README.md give a server that can be shipped, and a backup that can be restored.

| Who | May |
|-|-|
| A visitor | Sign in, accept an invitation, or ask for a new password |
| A member | See the bars, the learners, the apprenticeships and who is trained, try out absences, keep their own hours, wishes and name, and remove their own trained mark |
| A learner or their teacher | Also agree to their apprenticeship, decline it or end it. Only the teacher can sign it off |
| A planner | Also add, edit and retire kinds of work, set the community's name and time zone, invite members, mark them as having left, propose or end any apprenticeship, and remove any trained mark |
| An admin | Also give out roles |

## Other rules
- The last three months end today, and begin on the day after the same date three months ago. On March 15 they're December 16 to March 15. If that month has no such date, they begin on the 1st of the next, so on May 31 they begin on March 1.
- Today is the date in the community's time zone, which is UTC until a planner sets it. If a change of zone puts today back, hours that were reported for the later day stay saved, and are off the chart until it comes.
- Under Settings, a time zone is found by any part of its name, with underscores or spaces. It's listed with spaces.
- Hours have up to two decimal places. A report can't be given a day that's a year or more ago, but an old one can still be corrected or deleted.
- A share is rounded to a whole percentage, but never onto 0, 50 or 100. It reads "over 50%" or "under 1%" instead.
- The chart has fragile work first. While anyone is ticked, the work that would lose the largest share comes first. Next comes the work of which one person did the largest share, and ties go by name.
- Ticked absences are kept only in the page's address, so a link shows someone else the same plan.
- "Who might be away?" has a search box while it has over 15 people, or while anything is typed in the box.
- Beside a bar, trained members are under "Can cover" in the order of their names, and aren't listed as learners. Neither list has the person on whom the work rests, or anyone who has left. Whoever is ticked as away is struck through.
- Work "needs a learner" when it's fragile or would lose over half its hours, and nobody in either list would be there. "Fragile, with no learner" counts just the fragile rows that say so, and so follows the ticks.
- A kind's earlier bars show who did it then, so nobody is drawn as away in those, even if they've left.
- A retired kind leaves the chart and takes no new reports or wishes. It keeps its hours, wishes and trained marks, and can be brought back. It's listed for planners, and for anyone who has it marked or is trained in it, so that they can take that back.
- "Retire" and "Bring back" also save any edit in their dialog. If the edit is refused, nothing changes, and the dialog stays open with the typing and the reason. Enter only saves.
- Two kinds of work can't have the same name, and a member can't be given or take another's name. Capitals, extra spaces and invisible characters make no difference. A character that's drawn as a blank counts as a space. If a name has one that some fonts draw as nothing, such as a Hangul filler, it's compared with no spaces at all. An admin who is added at a start is called Admin, or Admin 2 and so on if that's taken.
- A member's or a kind's name needs something visible, and can't have a character that reverses text, or a control character other than a tab or a line break. A saved name that breaks either rule on names stays. Such a kind can be retired or brought back, but any other edit has to rename it.
- Nobody joins without an invitation.

### Copying the week before
- On My hours, "Copy the week before" asks me to confirm, and copies my reports from that week to the same weekdays of the one that's shown. It's disabled if I have none there.
- A copy is an ordinary report of mine, with no note. Nothing records that a week was copied, so copying again brings back a deleted copy, unless its day still has that kind.
- A report is left out if its work is retired, its new day had one of that kind before this copying began, that day hasn't come or is a year or more ago, or the day would go over 50 reports or 24 hours. The first of those that applies is the reason given.
- Reports are tried in the sheet's order, so a short one can still be copied after a longer one didn't fit.
- I'm then told how many reports and hours were copied, and how many were left out for each reason. The notice stays for 20 seconds if any were.

### Apprenticeships
- A proposal has a learner, a teacher, a goal of over 0 and at most 500 hours, and a length of 1 to 52 whole weeks. These can't be edited.
- The kind isn't retired, and neither person has left. The learner has it marked, isn't trained in it, and has no open (proposed or running) apprenticeship for it. The teacher is someone else, who has hours on its current bar or is trained in it. A refusal says why.
- Each of the pair agrees for themselves, even one who proposed it. It starts on the community's date of the second agreement, and is due that many weeks later.
- Progress is the learner's saved hours of that kind from the starting day through today, however old. It's 0 while a change of time zone has put today before the starting day. After the due day it's "Overdue" while short of the goal, and hours still count.
- While it runs, every member sees that total, and the learner is told so before agreeing.
- The teacher can sign it off while progress is at or over the goal. That closes it, and the learner stays trained until the mark is removed, whatever happens to hours, wishes or the teacher.
- It ends when it's declined or ended, the learner unmarks the work, either of them leaves, or the kind is retired. An ended one disappears and never resumes. A late answer to it does nothing to a new one, even with the same terms.
- While I'm the learner in an open one, unticking "I'd like to learn this" first says that it will end, and lets me cancel. If my screen hadn't heard of it yet, the untick is refused, and I'm told why.
- A kind's screen lists its open apprenticeships, and who is trained, by whom and when, including those who have left. My hours lists my open ones.
- Beside a bar, a learner whose apprenticeship is running has their teacher, their progress, any "Overdue", and "teacher away" while the teacher is ticked. Their progress takes the place of the "h so far" that other learners have.
- The teachers of open apprenticeships and trained members can be ticked even with no hours.

### Decided by the owner
- **Every member may try out absences,** and not only planners.
- **A planner can't see someone's single reports.** Someone who watches a member's totals from day to day can work out when the hours were done, but never read a note.
- **A change of time zone moves the chart at once.** So a planner can move the period's ends by a day or a few, and see whose hours leave a bar or join it, which tells their day. It can also turn a fragile mark on or off.
- **A planner can rename work that's in use.** Everyone's hours and wishes go with it, and so do its apprenticeships and trained marks.
- **The hours of someone who has left still count,** until they're over three months old. They're always drawn as away. Nobody can correct those hours unless the member is welcomed back.
- **A day takes 50 reports at most,** so that one member can't fill the server's memory. A day that already has more can be corrected, but gains none.
- **Letters of two alphabets that look alike don't count as the same.** So a member can copy the name Ann with a Cyrillic A. A planner can tell the two apart by their addresses under People.
- **An apprentice drops off the list beside the bar once the work rests on them,** as any such learner does. The apprenticeship goes on, and is still on the kind's screen and on My hours.
- **A teacher's hours or trained mark only matter at the proposal.** So a teacher who has since lost both can still agree and sign off.
- **A copy that would break a limit is left out alone,** and I'm told why just that once. So in the present week only the days through today are filled, and copying again later fills the days that have come since. If a day has room for only one of two reports of a kind, the other has to be reported by hand.
- **Copying again brings back a copy that I moved to another day,** as it does a deleted one.
- **"Retire" asks no further question,** since its dialog says what will end.
- **A tab or a line break in a name is allowed,** and counts as a space.
- **Işık and IŞIK are different names,** since the small form of a capital I depends on the language.
- **A second invitation to an address replaces the first,** and only the log tells of one that bounced.
- **An invitation outlasts whoever sent it.** So when an admin leaves, another should look through People for invitations and admins that they don't know.
