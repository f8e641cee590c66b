# Notes

## Open questions
The brief is silent on these. Each says what the app does today.

- **Should only planners try out absences?** Every member may. It needs nothing but the bars, which they all see, and "what if I go away?" is a fair thing to ask.
- **May a planner see someone's single reports?** No. Others see only a member's three-month totals for each kind of work. Someone who watched those totals from day to day could work out when the hours were done, but never read a note.
- **Should a change of time zone move the chart at once?** It does. So a planner can move the period's ends by a day or a few, and see whose hours leave a bar or join it, which tells their day. It can also turn a fragile mark on or off. Watching the totals would tell the same within three months. If days have to be secret, the chart would need coarser periods, such as whole months.
- **Should a planner be able to rename work that already has hours or wishes?** They can, to mend its wording. But if Cooking is renamed Latrines, everyone's hours and wishes go with it, though only members may change those. The other choice is to fix a name once it's in use, so that a planner retires the kind and adds another.
- **Do the hours of someone who has left still count?** Yes, until they're over three months old, since that person did the work. They're always drawn as away. They can't sign in, so nobody can correct a mistake in those hours unless they're welcomed back.
- **Are 50 reports a day enough for anyone?** That's the limit. With none, one member could fill the server's memory and stop the chart for everyone. A day that already has more can be corrected, but gains none.
- **Should letters of two alphabets that look alike count as the same?** They don't, so a member can copy the name Ann by spelling it with a Cyrillic A. A planner can tell the two apart by their addresses under People.

## Rules that always hold
1. Only I can add, change or delete my hours. A planner or an admin can't.
2. Only I can mark or unmark a kind of work as one that I'd like to learn.
3. Work is marked fragile exactly when one person did more than half of its hours in the last three months. Exactly half isn't fragile, and nor is work that nobody did.
4. Trying out an absence never changes a saved record, or which work is marked fragile.
5. Nobody else can open my reports. They see my totals, and never my notes. No reply tells them a report's day, beyond which bar it's in, though comparing totals can, as the open questions say.
6. Nobody reports hours for a day that hasn't come, or more than 24 hours for one day. Nobody saves more than 50 reports for one day.
7. Only planners and admins can change the kinds of work or the community's settings. A kind is never deleted, so its hours are never lost.
8. Someone who isn't signed in sees nothing of the community.

| Who | May |
|-|-|
| A visitor | Sign in, accept an invitation, or ask for a new password |
| A member | See the bars and the learners, try out absences, and keep their own hours, wishes and name |
| A planner | Also add, edit and retire kinds of work, set the community's name and time zone, invite members, and mark them as having left |
| An admin | Also give out roles |

## Other rules
- The last three months end today, and begin on the day after the same date three months ago. On March 15 they're December 16 to March 15. If that month has no such date, they begin on the 1st of the next, so on May 31 they begin on March 1.
- Today is the date in the community's time zone, which is UTC until a planner sets it. If a change of zone puts today back, hours that were reported for the later day stay saved, and are off the chart until it comes.
- Hours have up to two decimal places. A report can't be given a day that's a year or more ago, but an old one can still be corrected or deleted.
- A share is rounded to a whole percentage, but never onto 0, 50 or 100. It reads "over 50%" or "under 1%" instead.
- The chart has fragile work first. While anyone is ticked, the work that would lose the largest share comes first. Next comes the work of which one person did the largest share, and ties go by name.
- Ticked absences are kept only in the page's address, so a link shows someone else the same plan.
- The person on whom work rests isn't listed beside its bar as a learner, and nor is someone who has left. A learner who is ticked as away is struck through.
- Work "needs a learner" when it's fragile or would lose over half its hours, and no learner would be there.
- A kind's earlier bars show who did it then, so nobody is drawn as away in those, even if they've left.
- A retired kind leaves the chart and takes no new reports or wishes. It keeps its hours and wishes, and can be brought back. It's listed for planners, and for anyone who has it marked, so that they can unmark it.
- Two kinds of work can't have the same name, and a member can't be given or take another's name. Capitals, extra spaces and invisible characters make no difference. An admin who is added at a start is called Admin, or Admin 2 and so on if that's taken.
- A member's or a kind's name needs something visible, and can't have a control character or one that reverses text. A saved name that breaks either rule on names stays. Such a kind can be retired, but any other edit has to rename it.
- Nobody joins without an invitation.
