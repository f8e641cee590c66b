# Many Hands

Many Hands is a web app that shows an income-sharing community which of its work rests on one person. Members report their hours, and mark the work that they'd like to learn. The app draws each kind of work as a bar, divided among the people who did it in the last three months. Work is *fragile* when one person did more than half of it. Tick someone as away, and their part of every bar disappears, with willing learners listed beside it.

## A first chart
This goes from an empty app to a fragile bar, in about five minutes. Run this in the project's folder, and leave it running. It saves in a folder called data.

    ADMIN_EMAIL=you@example.com ADMIN_PASSWORD='a long password' stet run

1. Once it says that it's ready, open http://127.0.0.1:8080, and sign in with that address and password. Your name there is Admin.
2. Under Work, press "Add a kind of work". Name it Bookkeeping, and press "Add".
3. Under My hours, press "Report hours". Choose Bookkeeping, enter 6 hours, and press "Save".
4. Under People, press "Invite someone". Enter Priya and priya@example.com, and press "Invite". No mail relay is set yet, so her link is printed in your terminal.
5. Open that link in a private window, so that you stay signed in as Admin in the first. Enter a password for her, and press "Set password" and then "Sign in with it". Sign in as priya@example.com.
6. As Priya, report 2 hours of Bookkeeping, as in step 3. Then under Work, tick "I'd like to learn this".
7. Back in the first window, open Chart. Bookkeeping is marked "Fragile", and says "Rests on Admin, who did 75% of it." Priya is beside the bar, under "Would like to learn".
8. Under "Who might be away?", tick Admin. Three quarters of the bar empties, and it says "75% uncovered" and "There would be 6 hours to cover, and the rest would lean on Priya." The tick isn't saved, and "Clear" takes it back.

## Using it in your community
Set the time zone under Settings, list the kinds of work under Work, and invite everyone under People. A *planner* can do all of those, and an *admin* can also give out roles. Any admin can demote or shut out another. NOTES.md says who may do what, and has the rules that aren't here.

Each member then keeps a weekly sheet under My hours, where "Copy the week before" fills in a week from the last one.

To spread fragile work, a planner can pair a learner with a teacher, on that kind's own screen. The two agree to this *apprenticeship* under My hours, and the learner's hours then count toward a goal. Once the teacher signs them off, they're *trained*, and the chart lists them under "Can cover".

Take care with invitations. The owner has accepted both of these risks.
- **A second invitation to an address replaces the first,** with no warning, so each person needs an address of their own. Only the server's log tells of one that bounced.
- **An invitation outlasts whoever sent it.** So when an admin leaves, another should look through People for invitations and admins that they don't know.

## What's proved, and what's only tested
Stet's compiler proves some of the app's rules for every possible input. The main ones are these:
- Only members themselves can change their hours, or their wish to learn.
- Each bar that the server sends has exactly the hours that were saved, and work is fragile exactly when one person did over half of them.
- Trying out an absence never changes a saved record.
- The chart learns only totals from members' reports, and never a note. Someone who compares totals can still work out a report's day.
- Copying a week never changes or removes a saved report.
- An apprenticeship runs only once both people have agreed, and only the teacher's sign-off makes someone trained.

The screens, today's date, accounts, the comparing of names, and backups are only tested. The Docker image is untried.

`stet prove` checks the proofs. `stet test` runs the tests, which need Node 22.15 or later and Chromium. `stet test --scripts` also builds a release and runs the built server, and needs Python 3. src/first_chart.tests follows the eight steps above, and slow/put_online.py follows those under "Putting it online" in a fresh clone.

## Putting it online
Stet's pages are experimental. This proves and tests the app, and then builds the server, out/main, and the backup program, out/copy_data:

    stet release --verify --target x86_64-linux-gnu

If its last line says "passed, but not verified", the release is built, but your copy of Stet lacks the extra tool that verifies one. Such a copy can't run `stet deploy` either, so these steps don't use that, though the server's log suggests it.

Ship everything in out/, and run out/main. Or for a hosting service, make an image with `docker build -f Dockerfile -t many-hands out`, and give it a lasting disk at /data. The image sets HOST, PORT and DATA, which is /data/store. No test builds the image, so try it before you rely on it.

Give the server these settings.
- HOST=0.0.0.0 serves other machines, and PORT is 8080 by default. HOSTS lists the names that people call it by, separated by commas, such as notes.example.com or a router's nas.lan or nas.fritz.box. The server refuses any other, apart from an address or a local name such as localhost.
- STET_BEHIND_PROXY=https says that a proxy in front of it handles TLS. With no proxy, as on a local network, set it to `none`. Passwords and cookies then travel unencrypted.
- DATA is the folder that it saves in, which has to be on a disk that lasts. After the first start, set DATA_THERE=1, so that it won't start empty if that disk is missing.
- Data from before apprenticeships opens as it is. An older release won't start on data that has one, or a trained mark (`stet doc STORE-MIGRATIONS.back`).
- ADMIN_EMAIL and ADMIN_PASSWORD add an admin. Use an address that's yours, since its mail can reset the password. If no admin can sign in, a new address adds another.
- SMTP is the mail relay's HOST:PORT, and SMTP_LOGIN is user:password@HOST if it needs a login. MAIL_FROM is the sender's address, and SITE_URL is where a mail's links lead.

### Backing up
Leave the server running. Don't use cp, which can catch a save halfway.

    out/copy_data --from FOLDER --to BACKUP

FOLDER is the server's DATA, and BACKUP is a folder that isn't there yet. It has worked only if it ends with "The copy is complete." The backup then has everything that was saved before it began, including everyone's private notes. Keep it somewhere private, on another machine.

### Restoring a backup
1. Copy the backup into a folder that isn't there yet. One that's unfinished or damaged is refused. If this step fails, delete NEW_FOLDER.

       out/copy_data --from BACKUP --to NEW_FOLDER

2. Stop the server, and start it with DATA=NEW_FOLDER and DATA_THERE=1. Use the release that saved the data, or a later one.
3. Whatever happened after the backup is undone. That includes sign-outs, new passwords, changes of role, departures and withdrawn invitations. So look through People, and ask members to repeat what they did.

Backing up and restoring are only tested, with kills, power cuts and a failing disk, and on the built server.

## The proofs in detail
The proofs rely on Stet's store and its sign-in, and on its experimental model of a page. Whatever isn't called proved or checked below is only tested, mostly by scenes that open the real page for several people. That includes three things on which many of the rules depend:
- **The screens:** that each draws what was worked out, offers the right buttons, warnings and notices, and sends what you chose.
- **Today's date,** as it's worked out from the time zone.
- **Accounts:** that only an admin gives out roles, that joining takes an invitation, and that someone who has left can't sign in.

### What's saved
These are proved for every action that saves, including any that's added later, and are also checked on each save. They say nothing of what an older release saved.
- Only members themselves can add, change or delete their hours, or change their wish to learn. Not even an admin can do it for them.
- Only planners and admins can change the kinds of work or the settings, say who has left, or set someone else's name. No kind is ever deleted.
- No member gets another's name, and nor does a kind of work. Which spellings count as the same name is only tested, so two names may still look alike.
- Nobody reports a day that hasn't come, or over 24 hours for one day, or saves over 50 reports for one. Counting a day's reports is only tested.

That a new name can be read isn't proved. It's checked on each save, by looking for certain invisible characters.

**Fonts differ, so no list of blank characters is complete.** The app knows Unicode's spaces and invisible characters, and the other blanks that src/naming.stet lists, such as U+2800, the blank braille pattern. If your font draws any other character as a blank, it can still make a name look like another, or look empty. People shows each member's address, which tells two apart.

A server that refused everything would keep those rules too. So it's also proved that:
- A new report or a wish is accepted exactly when it's valid. That a valid correction or deletion is accepted is only tested.
- Retiring a kind or bringing it back, if it's accepted, also saves the edit that was sent with it. That the dialog sends your typing, and keeps it after a refusal, is only tested.
- A report, a correction or a deletion saves what was asked for, and changes no other report. The same goes for a wish, and other wishes.

### Copying the week before
The rules above cover copies too. It's also proved that:
- Copying never changes or removes a saved report, and saves nothing but copies.
- Each copy is yours, in the week that was asked for, with no note, and has the kind and hours of one of your own reports from seven days earlier. Its work isn't retired, its day is within the past year, and that day had none of that kind before.
- Copying a week again adds nothing, unless something has changed in between, such as a deleted report or a new day. For two tabs at once, this relies on the store making one change at a time.
- Only a week that hasn't come is refused. Otherwise each day ends up with every kind of work that it had a week earlier, unless a report of that work would now be refused by hand too.
- The server gives the true number and hours of the copies.

**That each report gets just one copy is only tested.** The proofs wouldn't notice if one press copied a report twice, or copied only one of a day's two reports of a kind. How many were left out, and why, is only tested too.

### Apprenticeships
These too are proved for every action that saves, and checked on each save.
- Only planners and admins propose one, and its terms never change. It runs only once the learner and the teacher have each agreed themselves, and starts on that day.
- One is open only while the learner has the work marked, neither of the pair has left, and the kind isn't retired. This is also checked on all that's saved when a new release starts.
- Nobody becomes trained except by their own teacher's sign-off, with the goal reached, and that closes the apprenticeship.
- Only the pair, a planner or an admin can end one. Only the trained member, a planner or an admin can remove a trained mark.

It's also proved, of the actions that the app has today, that:
- A proposal is accepted exactly when NOTES.md says, and saves the terms that were asked for. An agreement, a sign-off or an ending takes effect whenever the right person may make it.
- Those, and removing a trained mark, change nothing but apprenticeships and trained marks. So they change no hours, wish or bar, nor which work is fragile.
- Retiring a kind, or marking someone as having left, changes nobody's hours, wishes or trained marks.
- Unticking "I'd like to learn this" can't end an apprenticeship if the screen tells the server that it gave no warning. That each screen either warns you or tells the server so is only tested.

It's only tested that a trained mark can be removed, that a refusal gives the right reason, and that an untick, a sign-off, leaving or retiring ends no apprenticeship that it shouldn't.

### Signing in
All those rules go by who is signed in. The compiler checks that the app never uses the calls with which a planner or an admin could set a member's address or password, or see the code that's mailed to them. Whoever can read a member's mail can still sign in as them, as can whoever reads the log if SMTP is `log`.

### What the chart shows
| Proved | Only tested |
|-|-|
| The last three months begin on the day after the same date three months ago, or on the 1st if that month was too short. A kind's earlier bars follow on, with no gap or overlap | |
| The chart has just the kinds that aren't retired. Each bar has exactly each member's saved hours for that kind and period | That no kind comes twice |
| Work is fragile exactly when one person did over half of those hours | |
| The people who are away are those who are ticked, and those who have left. Just their hours are uncovered, and one more absence never uncovers less | Reading the ticks from the address, and the figures above the chart |
| While anyone is ticked, the work that would lose the largest share comes first. Next comes fragile work, and then the work of which one person did the largest share. Shares are compared to a millionth | That ties go by name |
| The learners are those who marked the work, apart from anyone who is trained or has left, and the person on whom it rests. Those who have done the most come first | The day on which each marked it |
| Those who can cover are those who are trained, apart from anyone who has left and the person on whom it rests. A kind's screen is sent every trained mark, with its teacher and day | Their order |
| Work needs a learner exactly when it's fragile or would lose over half, and neither a learner nor anyone who can cover would be there | |
| Each kind comes with just its open apprenticeships, their terms and who has yet to agree. Progress is exactly the learner's saved hours from the starting day through today. It's overdue exactly when the due day has passed and the goal isn't reached | Which of them each screen lists, and "teacher away" |
| A share reads 0%, 50% or 100% only when it's exactly that, and is otherwise within half a point | That it's a share of the right hours |
| Everyone on the chart has the name that's saved for them, or a blank if there's none | That everyone who has hours still has a name |

Trying out an absence never changes a saved record. The compiler checks that the chart screen can call nothing that saves, and nor can the frame around it, apart from "Sign out" and the dialog for signing in again.

### What others can learn of your reports
It's proved that the chart and a kind's own screen learn just two things from anyone's reports: each member's total for each kind and period, and the progress of each running apprenticeship. Not even the order of a reply, or a refusal, tells more. So a note makes no difference to them, and nor does a day that stays within its bar's period, and on the same side of an apprenticeship's start.

It's also proved that your weekly sheet is only given reports that are yours. That it gets all of them is only tested.

The compiler checks that only the few functions that src/main.stet lists can open a report, search by its day, or ask for a total. That the server's other replies tell nothing of a report is only tested, and so is what a visitor can see. Nothing covers how long a reply takes.

**A report's day isn't safe from someone who compares totals,** though its note is.
- Any member can watch a total rise when hours are reported, and fall when they pass out of the three months. The fall tells their day.
- Progress tells which hours were done since the starting day. On that day it's one day's hours, and later a rise in it can be watched too.
- A planner needn't wait. Changing the time zone can move today by a day or two, and so move each end of each bar's period, by a few days near a month's end. Hours that then leave a bar or join it have told their day.

## Reading the code
- src/state.stet has the saved data. src/state/ has the rules on names, hours and apprenticeships, and the searches of reports. src/access.stet says who may see a report.
- The files that src/routes.stet lists export what the screens call.
- src/report_limits.stet has the limits on a new report, whether it's made by hand or copied. Its numbers are in share/hours.stet.
- src/apprenticeships.stet proposes, agrees, signs off and ends. An open apprenticeship is saved as a `Pairing`, and a trained mark as a `Training`.
- src/copying.stet copies a week, and src/copy_rules.stet says what its claims mean.
- src/naming.stet says when two names look the same, and when one can be read.
- share/bar.stet has the arithmetic of a bar, and share/chart.stet has what a planner reads off it, each with its proofs. Both the server and the page use share/.
- src/tally.stet says what the saved reports add up to, src/chart_specs.stet says what the chart has to be sent, and src/privacy.stet proves that it tells no more. Only proofs use those three.
- src/copy_data/ is a second program, which takes and restores backups. It copies only the store's log, so it would miss uploads or a table on disk, if the app ever had any.
- site/src/ has the screens, starting from app.stet and chart_screen.stet.
- Tests start a server with `play`, from src/main.tests, and get members with `joined`, from src/account.tests. src/alder_creek.tests builds a sample community, which is handy for screenshots.

While you edit, `stet run --watch` serves the app at http://127.0.0.1:8081. A link that it prints for a mail still has port 8080, where the page is then blank, so change that to 8081.

The page uses Stet's look, data_table, dialog, toasts, tooltips, combobox, avatar and icons. It leaves out these parts that might fit:
- **combobox's MultiSelect,** for absences, since a planner needs to see everyone and what they carry before choosing.
- **data_table,** for the week's sheet and the bars, which are a calendar and a drawing, and for open apprenticeships, each of which is a few sentences and a decision.
- **combobox's SelectField,** for a learner and a teacher, since a kind has few enough of each for a plain select.
- **menus,** on the People screen. With mutations in its menu items, the compiler could no longer tell that the chart screen calls none, so People uses a dialog.
