# Reviews

## January 9, 2027, at 77e5a8b
Two bugs, both about names. I found none in hours, bars, absences, copying or apprenticeships.

### Bugs
1. **A blank character lets a member take another's name, or have none.**
   - Input: there's a member called Ann. Under Your account, Bo pastes `Ann` followed by U+2800, the blank braille pattern, and presses "Change name". Then he tries U+2800 alone.
   - Right answer: both are refused. NOTES.md says that a member can't take another's name, that extra spaces and invisible characters make no difference, and that a name needs something visible. The owner's exception is only for letters of two alphabets.
   - What it did: saved both. With the first, Chromium drew two boxes called "Ann" under "Who might be away?", and two pieces called "Ann" in one bar, so a planner can tick the wrong person. An invitation takes that name too. So does "Add a kind of work": the chart then had two rows called "Cooking", and one with no name, whose link couldn't be seen.
2. **Two smaller rules on names aren't kept as NOTES.md words them.**
   - Input: Bo pastes `A`, a tab and `B` as his name. By `kinds/add`, a planner sends names with a line feed, U+000B, U+000C, a carriage return or U+0085 in the middle. Right answer: refused, since a name "can't have a control character". What it did: saved each one, though it refuses U+001B. I saw no harm from it.
   - Input: a planner invites `Işık` and then `IŞIK`, which is the same Turkish name in capitals. Right answer: the second is refused, since capitals make no difference. What it did: accepted both, and the same pair as kinds of work.

### For the owner to decide
- **Should an invitation outlast the admin who sent it?** Eve, an admin, invited a second address of hers as an admin. Another admin then marked her as having left. She used the link afterwards, and was an admin again. People lists an invitation, but not who sent it.
- **Should "Retire" ask first?** One press ended a running apprenticeship for good. The dialog has a sentence about that, but ending one directly, or by an untick, asks first.
- **Is it enough to be told once that a copy didn't fit?** This is the open question in NOTES.md. Ann had 3 and 2 hours of Cooking on a Monday, and 20 of Garden on the next. Copying added the 3, and left out the 2 for lack of room. Copying again said of both that the day already had that work, so nothing then shows that 2 hours are missing.

### What I tried
- **The built server:** calls from someone who has left, a planner against an admin's invitation, odd hours, dates, zones and names, a used address as ADMIN_EMAIL, and data from before apprenticeships. A second server on the same data won't start. With its data file cut short, it starts with the earlier reports and says so in its log.
- **Size:** 120 members, 40 kinds, 1,000 invitations and a year of about 105,000 reports. The chart matched my own count before and after a kill, and took 42 ms. In Chromium, with nearly everyone on every bar, a tick took about a second.
- **The page in Chromium:** double presses, Back and Escape during a question, copying across New Year, decimal commas, odd addresses, a phone's width, and whether a half-typed note reaches the next person to sign in.
- **Scenes:** copying through a lost reply and a restart, while offline, and across Sunday midnight. Also a late tick, a session that ends, and a report, a kind or a proposal that changes under an open dialog.
- **A gap that the owner has accepted:** a change of time zone did tell a report's day, as NOTES.md says.

Not counted as bugs: kinds are sorted by character code, so "Église" comes after "Zoo". A retired kind's screen still offers "Try it with Ann away", though the chart doesn't have that kind.
