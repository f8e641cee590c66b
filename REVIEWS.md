# Reviews

## January 9, 2027, at 77e5a8b
Two bugs, both about names. I found none in hours, bars, absences, copying or apprenticeships.

### Bugs
1. **A blank character lets a member take another's name, or have none.**
   - Input: there's a member called Ann. Under Your account, Bo pastes `Ann` followed by U+2800, the blank braille pattern, and presses "Change name". Then he tries U+2800 alone.
   - Right answer: both are refused. NOTES.md says that a member can't take another's name, that extra spaces and invisible characters make no difference, and that a name needs something visible. The owner's exception is only for letters of two alphabets.
   - What it did: saved both. With the first, Chromium drew two boxes called "Ann" under "Who might be away?", and two pieces called "Ann" in one bar, so a planner can tick the wrong person. An invitation takes that name too. So does "Add a kind of work": the chart then had two rows called "Cooking", and one with no name, whose link couldn't be seen.
2. **Two smaller rules on names aren't kept as NOTES.md words them.**
   - Input: Bo pastes `A`, a tab and `B` as his name. By `kinds/add`, a planner sends names with a line feed, U+000B, U+000C, a carriage return or U+0085 in the middle. Right answer: refused, since a name "can't have a control character". What it did: saved each one, though it refuses U+001B. I saw no harm from it.
   - Input: a planner invites `Işık` and then `IŞIK`, which is the same Turkish name in capitals. Right answer: the second is refused, since capitals make no difference. What it did: accepted both, and the same pair as kinds of work.

### For the owner to decide
- **Should an invitation outlast the admin who sent it?** Eve, an admin, invited a second address of hers as an admin. Another admin then marked her as having left. She used the link afterwards, and was an admin again. People lists an invitation, but not who sent it.
- **Should "Retire" ask first?** One press ended a running apprenticeship for good. The dialog has a sentence about that, but ending one directly, or by an untick, asks first.
- **Is it enough to be told once that a copy didn't fit?** This is the open question in NOTES.md. Ann had 3 and 2 hours of Cooking on a Monday, and 20 of Garden on the next. Copying added the 3, and left out the 2 for lack of room. Copying again said of both that the day already had that work, so nothing then shows that 2 hours are missing.

### What I tried
- **The built server:** calls from someone who has left, a planner against an admin's invitation, odd hours, dates, zones and names, a used address as ADMIN_EMAIL, and data from before apprenticeships. A second server on the same data won't start. With its data file cut short, it starts with the earlier reports and says so in its log.
- **Size:** 120 members, 40 kinds, 1,000 invitations and a year of about 105,000 reports. The chart matched my own count before and after a kill, and took 42 ms. In Chromium, with nearly everyone on every bar, a tick took about a second.
- **The page in Chromium:** double presses, Back and Escape during a question, copying across New Year, decimal commas, odd addresses, a phone's width, and whether a half-typed note reaches the next person to sign in.
- **Scenes:** copying through a lost reply and a restart, while offline, and across Sunday midnight. Also a late tick, a session that ends, and a report, a kind or a proposal that changes under an open dialog.
- **A gap that the owner has accepted:** a change of time zone did tell a report's day, as NOTES.md says.

Not counted as bugs: kinds are sorted by character code, so "Église" comes after "Zoo". A retired kind's screen still offers "Try it with Ann away", though the chart doesn't have that kind.

## January 9, 2027, a second review, at 09560b1
Four bugs. The first keeps the app from being put online as README.md says, and the others are small ones on the page. I found no wrong figure, no lost report and no way into another's records. The first review's two bugs are still open.

### Bugs
1. **The app can't be released, so it can't be deployed or backed up as README.md says.**
   - Input: in a fresh clone, follow "Putting it online": `stet release --verify --target x86_64-linux-gnu`, and then `stet deploy docker`.
   - Right answer: out/ has the server and out/backup, and there's a Dockerfile, as README.md says.
   - What it did: "FAILED: 10 errors. Nothing was built." Each is an unproved guard, in site/src/chart_screen.stet (line 48), kind_apprenticeships.stet (14, 31), work_row.stet (32, 34) or work_screen.stet (25, 53, 61, 62, 93). `stet deploy docker` and `stet deploy backup` then refuse, since there's no release. So there's no out/backup, which is the only way to back up that README.md allows.
   - `stet release --no-tests` shows it too, even just after `stet prove` has passed. The gate makes no release, so it doesn't notice. That command passes on the commit before 9f176bb, and fails on 9f176bb.
2. **"Who might be away?" can be left filtered, with no search box to clear.**
   - Input: the chart has 16 people, M0 to M15, and M15 is there only as a learner. A planner types `M3` in "Find someone". M15 then unticks their wish.
   - Right answer: the planner can still tick any of the 15, as SPEC.md has them do. Either the box stays, or its filter goes with it.
   - What it did: the box vanished, and the list had only M3, with nothing to say that 14 were hidden. Neither "Clear" nor the "Chart" link brought them back.
3. **"Bring back" and "Retire" drop what was typed in their dialog, and don't say so.**
   - Input: a planner edits the retired kind Cooking, changes its name to `Cooking dinner`, and presses "Bring back". Or they type under "What it involves", and press "Retire".
   - Right answer: the edit is saved too, or they're told that it wasn't. They didn't press Cancel, and the dialog closes just as it does after a save.
   - What it did: changed only whether the kind is retired. The typing was gone, with no notice.
4. **A time zone isn't found by its real name if that has an underscore.**
   - Input: under Settings, type or paste `America/New_York`, or `America/Los_Angeles`.
   - Right answer: it's offered, as `Europe/Berlin` is. That's the zone's standard name, and the one that the server lists.
   - What it did: "No matches", and Save was refused with "Choose one of the options." Typing `new york` finds it. Of the 598 zones, 71 have an underscore.

### For the owner to decide
- **Should copying again bring back a copy that I moved?** NOTES.md suggests copying again later in the week. Ann copied 3 hours of Cooking onto Monday, and corrected its day to Tuesday. Copying again put it back on Monday, so she had 6 hours for 3 of work, and was told only "Copied 1 report (3 hours)". The ticket asks for this with a deleted copy, and doesn't mention a moved one.
- **Should a second invitation to one address warn that it replaces the first?** A planner invited Rosa and then Sam at a shared family address, and was told both times that they'd get an email. People then had only Sam, and the first link no longer works.
- **Should a planner hear that an invitation bounced?** The relay refused an address for good. The invitation had been accepted like any other, and only the server's log told of the refusal.

### What I tried
- **Accounts, on the built server:** odd and repeated addresses, old links and sessions after leaving, returning or a new password, two admins removing each other at once, an invited address as ADMIN_EMAIL, and requests marked as from another site or for another host.
- **Mail, through a relay of my own:** refused, deferred and hanging addresses among good ones, and an outage with a kill in it. The good ones all arrived, and a withdrawn invitation wasn't sent.
- **The page in Chromium:** typing and Escape during a slow save, a reload or Back under a dialog, another account's cookie under an open form, Back after signing out, fast ticks on a slow network, two planners editing one kind, ten tabs, and a demotion with People open. Also sorting and searching the tables, other browser languages and zones, Hebrew and Arabic names, print, and widths from 320 to 1,200.
- **Time, in scenes:** a correction that's open across Sunday midnight, and a tab that's hidden for five days.
- **Size:** one member's fullest year, 18,200 reports with the longest notes. No query that I timed took over 21 ms.
- **Not tried:** a backup and its restore, because of bug 1.

Not counted as bugs:
- At 834 pixels wide, a planner called Marisol Fernández has to scroll sideways for "Sign out", and a three-line community name spills out of the header.
- A name of one letter and 96 combining marks pushed the other learners beside its bar off the screen, with this machine's fonts.
- "Correct a report", if left by Back, opens again by itself on returning to that week.
