import calls { Edit, Seen }
import server/access_test { Customer }
import server/scenarios { TestClient, anonymous, wait }
import server/two_worlds
import ../share/apprenticeship { Terms }
import ../share/hours { Hours }
import ../share/period { date, days_after }
import ../share/work { KindDetails, Remark }
import ./account { joined, signed_in }
import ./community { Settings, move_to }
import ./kinds { add_kind, retire }
import ./main { play }
import ./people { id_of }
import ./reports { Entry, this_weeks, correct, entry_of, report }
import ./wishes { wish_for }
import ./account
import ./apprenticeships
import ./coverage

// This fails if a user can see or change what's another's, or use what's only for staff. It finds
// each export by itself, so only what the app is meant to share is listed here.
test "each route keeps users apart" with scenarios {
  set_time_limit(5m)
  access_test.run(play, set_up_users, [
    :shared("/_calls/account/join"),
    :shared("/_calls/reset/*"),
    :shared("/_calls/coverage/*"),
    :shared("/_calls/kinds/list"),
    :shared("/_calls/apprenticeships/my_marks"),  // Any member can see who is trained.
    :shared_input("/_calls/reports/*", "kind_id"),
    :shared_input("/_calls/wishes/set", "kind_id"),
  ])
}

// The test above lets a `:shared` route send anything. This one plays a scene twice, changing only
// a secret, and fails if any route then sends an outsider something different.
test "only planners can tell what a member's email address is" with scenarios {
  set_time_limit(5m)
  two_worlds.run(play, worlds => {
    (admin, bo) = (signed_in("admin"), joined("bo"))
    _ = worlds.secretly_either(
      owner: admin,
      outsiders: [bo, anonymous()],
      () => admin.post_call(Server.people.invite("Ann", "ann@example.com", :member)),
      () => admin.post_call(Server.people.invite("Ann", "amy@example.com", :member)),
    )
    cooking = add_kind(admin, "Cooking")
    for member in [admin, bo] { keep_hours(member, cooking, "soup") }
    keep_apprenticeships(admin, bo, admin, cooking)
    retire(admin, add_kind(admin, "Tofu"))
  })
}

test "nobody else can tell the day or the note of a report, even an admin" with scenarios {
  set_time_limit(5m)
  two_worlds.run(play, worlds => {
    (admin, ann, bo) = (signed_in("admin"), joined("ann"), joined("bo"))
    care = add_kind(admin, "Elder care")
    _ = worlds.secretly_either(
      owner: ann,
      outsiders: [copy admin, copy bo, anonymous()],
      () => ann.post_call(Server.reports.add(Entry { ..entry_of(care, 2), note: "clinic" })),
      () => ann.post_call(Server.reports.add(entry_of(care, 2, "2027-02-20"))),
    )
    admin.send(Server.people.invite("Cy", "cy@example.com", :member))
    admin.send(Server.people.withdraw(id_of(admin, "cy")))
    for outsider in [admin, bo] { keep_hours(outsider, care, "a walk") }
  })
}

test "an apprenticeship tells no day or note, beyond what its total does" with scenarios {
  set_time_limit(5m)
  is_running = each(true, false)
  two_worlds.run(play, worlds => {
    (admin, ann, bo) = (signed_in("admin"), joined("ann"), joined("bo"))
    (learner_id, teacher_id) = (id_of(admin, "ann"), id_of(admin, "bo"))
    care = add_kind(admin, "Elder care")
    for member in [admin, ann, bo] { keep_hours(member, care, "a walk") }
    keep_apprenticeships(admin, admin, bo, care)
    terms = Terms { learner_id, teacher_id, goal: 10, weeks: 4 }
    id = admin.send(Server.apprenticeships.propose(care, terms))
    bo.send(Server.apprenticeships.agree(id))
    if is_running { ann.send(Server.apprenticeships.agree(id)) }
    wait(24h * 10)

    // Until she agrees, nobody can tell whether a report would have counted.
    other_day = if is_running { "2027-03-03" } else { "2027-02-20" }
    clinic = Entry { ..entry_of(care, 2, "2027-03-06"), note: "clinic" }
    _ = worlds.secretly_either(
      owner: ann,
      outsiders: [copy admin, copy bo, anonymous()],
      () => ann.post_call(Server.reports.add(clinic)),
      () => ann.post_call(Server.reports.add(entry_of(care, 2, other_day))),
    )
    expect bo.send(Server.apprenticeships.sign_off(id)) fails e and e.kind is :invalid
    admin.send(Server.people.invite("Cy", "cy@example.com", :member))
    admin.send(Server.people.withdraw(id_of(admin, "cy")))
    retire(admin, add_kind(admin, "Tofu"))
  })
}

// This covers the routes that the first test lists as `:shared`, and any that's added later.
test "a visitor can't tell the community's name, or what work it does" with scenarios {
  set_time_limit(5m)
  two_worlds.run(play, worlds => {
    (admin, _) = (signed_in("admin"), joined("ann"))
    before = admin.send(Server.community.settings())
    moved = Settings { name: "Alder Creek", time_zone: "Asia/Tokyo" }
    _ = worlds.secretly_either(
      owner: admin,
      outsiders: [anonymous()],
      () => admin.post_call(Server.kinds.add(KindDetails { name: "Tofu" })),
      () => admin.post_call(Server.community.update(Edit.of(before, moved))),
    )
  })
}

// A bar once listed its workers by their first days. Bo could move a report of his own back and
// forth, and see when it passed Ann's.
test "nobody can tell whether another's report is before or after their own" with scenarios {
  set_time_limit(5m)
  two_worlds.run(play, worlds => {
    (admin, ann, bo) = (signed_in("admin"), joined("ann"), joined("bo"))
    care = add_kind(admin, "Elder care")
    _ = report(bo, care, 1, "2027-02-15")
    _ = worlds.secretly_either(
      owner: ann,
      outsiders: [copy bo],
      () => ann.post_call(Server.reports.add(entry_of(care, 2, "2027-02-14"))),
      () => ann.post_call(Server.reports.add(entry_of(care, 2, "2027-02-16"))),
    )
    keep_hours(bo, care, "a walk")
  })
}

// A scene starts on March 1, 2027. Each of a kind's four bars has at least 90 days.
const last_days_of_bars: [Str] = ["2027-03-01", "2026-12-01", "2026-09-01", "2026-06-01"]

type BarNumber = Int where 0 <= it <= 3
type DaysBack = Int where 0 <= it <= 89
type Worker = admin | ann | bo
data Move { worker: Worker, bar: BarNumber, from: DaysBack, to: DaysBack, note: Remark }

fn day_in(bar: BarNumber, days_back: DaysBack) -> Text {
  "{days_after(date(last_days_of_bars[bar]), -days_back)}"
}

// This compares the bytes, since `==` ignores the order of a Map.
fn replies_to(outsider: TestClient, kind_id: Str) -> List<Text> {
  [
    copy outsider.post_call(Server.coverage.chart()).body,
    copy outsider.post_call(Server.coverage.detail(kind_id)).body,
    copy outsider.post_call(Server.reports.week(none)).body,
  ]
}

test "nobody can tell when reports get other notes, and other days in their bars" (moves: [Move; 8])
    with scenarios {
  set_time_limit(2m)
  play(() => {
    (workers, pat) = ([signed_in("admin"), joined("ann"), joined("bo")], joined("pat", :planner))
    care = add_kind(pat, "Elder care")
    saved =
      moves.map(move => report(workers[Int(move.worker)], care, 2, day_in(move.bar, move.from)))
    before = replies_to(pat, care)
    expect before[1].contains("Elder care")
    for i, move in moves {
      moved = Entry { ..entry_of(care, 2, day_in(move.bar, move.to)), note: move.note }
      correct(workers[Int(move.worker)], saved[i], moved)
      expect replies_to(pat, care) == before
    }
  })
}

// This is the limit that README.md gives. It's still February 28 in Honolulu.
test "a change of time zone tells of the reports at a period's ends, and of no others"
    with scenarios {
  play(() => {
    (admin, ann) = (signed_in("admin"), joined("ann"))
    care = add_kind(admin, "Elder care")
    for (hours, day) in [
      (1, "2027-03-01"), (2, "2027-02-28"), (4, "2026-12-02"), (8, "2026-11-29"),
      (16, "2026-11-28"),
    ] {
      _ = report(ann, care, Hours.units(hours * 100), day)
    }

    for (zone, shown) in [("UTC", 1 + 2 + 4), ("Pacific/Honolulu", 2 + 4 + 8), ("UTC", 1 + 2 + 4)] {
      move_to(admin, zone)
      expect admin.send(Server.coverage.chart()).total().units == shown * 100
    }
  })
}

// Makes each call about reports and wishes once, which shows the tests above how to make it.
fn keep_hours(member: TestClient, kind_id: Str, note: Str) {
  member.send(Server.reports.delete(Seen.of(report(member, kind_id, 1))))
  correct(member, report(member, kind_id, 1), Entry { ..entry_of(kind_id, 2), note })
  wish_for(member, kind_id)
  expect this_weeks(member).size == 1
}

// The same for apprenticeships. The pair have each called `keep_hours`.
fn keep_apprenticeships(
  planner: TestClient,
  learner: TestClient,
  teacher: TestClient,
  kind_id: Str,
) {
  (learner_id, teacher_id) =
    (learner.send(Server.account.my_id()), teacher.send(Server.account.my_id()))
  proposing =
    Server.apprenticeships.propose(kind_id, Terms { learner_id, teacher_id, goal: 1, weeks: 1 })
  learner.send(Server.apprenticeships.end(planner.send(proposing)))

  id = planner.send(proposing)
  for member in [learner, teacher] { member.send(Server.apprenticeships.agree(id)) }
  teacher.send(Server.apprenticeships.sign_off(id))
  mark = learner.send(Server.coverage.detail(kind_id)).trained[0]
  learner.send(Server.apprenticeships.remove_mark(kind_id, Seen.of(mark)))
}

// List what a lower role may use after `except`, so that a route that's added later is refused too.
const only_for_admins = """
  /_calls/people/* except /_calls/people/list /_calls/people/invite /_calls/people/withdraw
  /_calls/people/set_disabled
  """

// This is called for each of two users, on one server. If the test can't make an export work, it
// prints a line to add here, and a release waits for that.
fn set_up_users(name: Str) -> Customer {
  (user, signed_out, admin) = (joined(name), joined("old-{name}"), signed_in("admin"))
  expect signed_out.post("/_calls/sign_out", "").status() == 204
  (planner, leaver) = (joined("planner-{name}", :planner), joined("left-{name}", :planner))
  leaver_id = id_of(admin, "left-{name}")
  kind_id = add_kind(admin, "Work {admin.send(Server.kinds.list()).size}")
  keep_hours(user, kind_id, "a note by {name}")
  keep_hours(leaver, kind_id, "a note by left-{name}")
  colleague = joined("with-{name}")
  keep_hours(colleague, kind_id, "a note by with-{name}")
  keep_apprenticeships(admin, user, colleague, kind_id)
  Customer {
    people: [user, colleague],
    staff: [copy admin, copy planner],  // They may see every user's data.
    staff_only: [
      "/_calls/people/*",
      "/_calls/apprenticeships/propose",
      "/_calls/community/update",
      "/_calls/community/time_zones",
      "/_calls/kinds/* except /_calls/kinds/list",
    ],
    refused: [(signed_out, "/_calls/account/my_name"), (planner, only_for_admins)],
    leavers: [(leaver, admin.new_call(Server.people.set_disabled(leaver_id, true)))],
  }
}
