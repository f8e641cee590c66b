# Notes

## Open questions
The brief is silent on these. Each says what the app does today.

- **Should only planners try out absences?** Every member may. It needs nothing but the bars, which they all see, and "what if I go away?" is a fair thing to ask.
- **May a planner see someone's single reports?** No. Others see only a member's totals for each kind of work, and never the days or the notes.
- **Do the hours of someone who has left still count?** Yes, until they're over three months old, since that person did the work. They're always drawn as away.

## Rules that always hold
1. Only I can add, change or delete my hours. A planner or an admin can't.
2. Only I can mark or unmark a kind of work as one that I'd like to learn.
3. Work is marked fragile exactly when one person did more than half of its hours in the last three months. Exactly half isn't fragile, and nor is work that nobody did.
4. Trying out an absence never changes a saved record, or which work is marked fragile.
5. Nobody else can read the days or the notes of my reports.
6. Nobody reports hours for a day that hasn't come, or more than 24 hours for one day.
7. Only planners and admins can change the kinds of work or the community's settings. A kind is never deleted, so its hours are never lost.
8. Someone who isn't signed in sees nothing of the community.

| Who | May |
|-|-|
| A visitor | Sign in, accept an invitation, or ask for a new password |
| A member | See the bars and the learners, try out absences, and keep their own hours, wishes and name |
| A planner | Also add, edit and retire kinds of work, set the community's name and time zone, invite members, and mark them as having left |
| An admin | Also give out roles |
