# Many Hands

A web app that shows an income-sharing community which of its work rests on one person. Members report their hours and mark what they'd like to learn. Each kind of work is drawn as a bar, divided among the people who did it in the last three months. Tick someone as away, and their part of every bar disappears, with willing learners listed beside it.

## Starting it
    ADMIN_EMAIL=you@example.com ADMIN_PASSWORD='a long password' stet run --watch

Open http://127.0.0.1:8081 and sign in with those. Set the time zone under Settings, list the kinds under Work, and invite everyone under People. Until a mail relay is set, `stet run` prints each invitation's link. Any admin can demote or shut out another.

`stet test` runs the tests, which need Node 22.15 or later and Chromium. `stet test --scripts` also runs the built server, and needs Python 3. NOTES.md has the rules and who may do what.

## What's proved, and what's only tested
| Rule | How we know |
|-|-|
| Only members themselves can add, change or delete their hours, or change their wish to learn | Proved for every mutation, whatever the caller's role |
| Only planners and admins can change the kinds of work or the settings, and no kind is ever deleted | Proved for every mutation |
| A bar has each person's true total, and is fragile exactly when one person did more than half. Work that one person did alone is always fragile | Proved for any list of reports. Finding the reports of the last three months, and drawing the bar and its mark, are only tested |
| Absences uncover just the hours that those people reported, and one more absence never uncovers less | Proved for any list of reports. Reading the ticks, and the percentages that are shown, are only tested |
| Trying out an absence never changes a saved record | The compiler checks that the chart screen can't call any mutation |
| Nobody reports a day that hasn't come, or over 24 hours in a day | Checked on every save, and tested |
| Nobody else is sent the day or the note of your report | The compiler checks that only three functions can get a reader for a report. What they give out is only tested, and so is the use of the indexes, which hold each report's day |

Everything else is only tested, mostly by scenes that open the real page for several people.

## Reading the code
- src/state.stet has the saved data and its rules, and src/access.stet says who may see a report. The other files in src/ export what the screens call.
- share/bar.stet has the arithmetic of a bar, with its proofs. Both the server and the page use share/.
- site/src/ has the screens, starting from app.stet and chart_screen.stet.
- src/alder_creek.tests builds a sample community, which is handy for screenshots.

The page uses Stet's look, data_table, dialog, toasts, tooltips, combobox, avatar and icons. It leaves out three parts that might fit:
- **combobox's MultiSelect,** for absences, since a planner needs to see everyone and what they carry before choosing.
- **data_table,** for the week's sheet and the bars, which are a calendar and a drawing.
- **menus,** on the People screen. With mutations in its menu items, the compiler could no longer tell that the chart screen calls none, so People uses a dialog.

## Putting it online
Stet's pages are experimental, and `stet doc KNOWN.pages` lists their known bugs.

For a hosting service, run `stet release --verify --target x86_64-linux-gnu` and then `stet deploy docker`, which adds a Dockerfile and out/backup. Ship everything in out/, and give it these settings. `stet doc DEPLOY BACKUPS` has the rest.
- HOST=0.0.0.0 serves other machines, and PORT is 8080 by default. HOSTS lists the names that people call it by, separated by commas, such as notes.example.com or a router's nas.lan or nas.fritz.box. The server refuses any other, apart from an address or a local name such as localhost.
- STET_BEHIND_PROXY=https says that a proxy in front of it handles TLS. With no proxy, as on a local network, set it to `none`. Passwords and cookies then travel unencrypted.
- DATA is the folder that it saves in, which has to be on a disk that lasts. After the first start, set DATA_THERE=1, so that it won't start empty if that disk is missing. Back it up with `out/backup --from FOLDER --to NEW_FOLDER`, and never with cp.
- ADMIN_EMAIL and ADMIN_PASSWORD add an admin. Use an address that's yours, since its mail can reset the password. If no admin can sign in, a new address adds another.
- SMTP is the mail relay's HOST:PORT, and SMTP_LOGIN is user:password@HOST if it needs a login. MAIL_FROM is the sender's address, and SITE_URL is where a mail's links lead.
