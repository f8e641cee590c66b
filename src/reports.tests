// These call the server directly, as anyone could. A scene starts on Monday, March 1, 2027.
import tasks
import server/scenarios { TestClient, anonymous, kill, start }
import ../share/period { date }
import ./account { joined, signed_in }
import ./community { move_to }
import ./kinds { add_kind, retire }
import ./main { play }
import ./people { invited }

with scenarios

pub fn entry_of(kind_id: Str, hours: ReportedHours, day: Str = "2027-03-01") -> Entry {
  Entry { kind_id, hours, day: date(day) }
}

// Returns the report as the page would show it.
pub fn report(
  member: TestClient,
  kind_id: Str,
  hours: ReportedHours,
  day: Str = "2027-03-01",
) -> OwnReport {
  entry = entry_of(kind_id, hours, day)
  OwnReport { id: member.send(Server.reports.add(entry)), entry }
}

pub fn all_reports(member: TestClient) -> List<OwnReport> {
  member.send(Server.reports.mine(date("2020-01-01"), date("2030-01-01")))
}

pub fn correct(member: TestClient, seen: OwnReport, entry: Entry) {
  _ = member.send(Server.reports.update(seen.id, Edit.of(seen.entry, entry)))
}

test "nobody else can read, change or delete a member's report, whatever their role" {
  play(() => {
    (admin, ann) = (signed_in("admin"), joined("ann"))
    cooking = add_kind(admin, "Cooking")
    anns = report(ann, cooking, 3)
    for other in [joined("bo"), invited("pat", :planner).0, admin] {
      expect all_reports(other).is_empty()
      expect correct(other, anns, entry_of(cooking, 1)) fails e and e.kind is :not_found
      expect other.send(Server.reports.delete(Seen.of(anns))) fails e and e.kind is :not_found
    }

    expect report(anonymous(), cooking, 1) fails e and e.kind is :signed_out
    expect all_reports(ann) == [anns]
  })
}

test "hours are for a day in the past year, by the community's calendar" {
  play(() => {
    admin = signed_in("admin")
    cooking = add_kind(admin, "Cooking")
    oldest = report(admin, cooking, 1, "2026-03-02")
    for day in ["2026-03-01", "0000-01-01"] {
      expect report(admin, cooking, 1, day) fails e and e.message.contains("a year or more ago")
    }

    for day in ["2027-03-02", "9999-12-31"] {
      expect report(admin, cooking, 1, day) fails e and e.message.contains("hasn't come yet")
      expect correct(admin, oldest, entry_of(cooking, 1, day)) fails e
        and e.message.contains("hasn't come yet")
    }

    first_of_march = report(admin, cooking, 1)
    move_to(admin, "Pacific/Honolulu")
    expect report(admin, cooking, 1) fails e and e.message.contains("hasn't come yet")
    correct(admin, first_of_march, entry_of(cooking, 2))
  })
}

test "a member's day holds 24 hours, whatever kinds they're for" {
  play(() => {
    (admin, ann) = (signed_in("admin"), joined("ann"))
    (cooking, tofu) = (add_kind(admin, "Cooking"), add_kind(admin, "Tofu"))
    (_, _) = (report(admin, cooking, 24), report(ann, cooking, 20))
    (short, sundays) = (report(ann, tofu, 1), report(ann, tofu, 1, "2027-02-28"))
    expect report(ann, tofu, 3.01) fails e
      and e.message == "You've already reported 21 hours for that day, and a day has only 24."

    correct(ann, short, entry_of(tofu, 4))
    expect correct(ann, sundays, entry_of(tofu, 1)) fails e and e.message.contains("only 24")
  })
}

test "of five reports of 10 hours that race for one day, two are saved" {
  play(() => {
    simulate(only: [], () => {
      admin = signed_in("admin")
      adding = Server.reports.add(entry_of(add_kind(admin, "Cooking"), 10))
      replies = tasks.map_index(5, _ => admin.post_call(adding))
      expect replies.count(reply => reply.status() == 200) == 2 and all_reports(admin).size == 2
    })
  })
}

test "retired work takes no new reports, but the old ones can be corrected" {
  play(() => {
    admin = signed_in("admin")
    (cooking, tofu) = (add_kind(admin, "Cooking"), add_kind(admin, "Tofu"))
    (cooked, pressed) = (report(admin, cooking, 1), report(admin, tofu, 1))
    retire(admin, tofu)
    expect report(admin, tofu, 1) fails e and e.message.contains("Tofu has been retired")
    expect correct(admin, cooked, entry_of(tofu, 1)) fails e and e.message.contains("retired")
    expect report(admin, "no-such-kind", 1) fails e and e.message == "Choose a kind of work."
    correct(admin, pressed, entry_of(tofu, 2))
  })
}

test "a report isn't changed or deleted from a screen that's behind" {
  play(() => {
    admin = signed_in("admin")
    cooking = add_kind(admin, "Cooking")
    seen = report(admin, cooking, 1)
    correct(admin, seen, entry_of(cooking, 5))
    expect correct(admin, seen, entry_of(cooking, 2)) fails e and e.code == "changed_elsewhere"
    expect admin.send(Server.reports.delete(Seen.of(seen))) fails e
      and e.code == "changed_elsewhere"
    expect all_reports(admin)[0].entry.hours == 5
  })
}

test "a report is saved once, even if the server crashes or its disk fails" {
  play(() => {
    admin = signed_in("admin")
    adding = Server.reports.add(entry_of(add_kind(admin, "Cooking"), 2))
    same_call = admin.with_header("idempotency-key", "first-report")
    _ = simulate(() => same_call.post_call(adding))
    _ = same_call.send(adding)
    kill()
    start([])
    _ = same_call.send(adding)
    expect all_reports(admin).size == 1
  })
}
