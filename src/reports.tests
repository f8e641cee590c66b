// A scene starts on Monday, March 1, 2027.
import tasks
import test_tabs { BrowserTab, css }
import server/scenarios { TestClient, anonymous, kill, start, wait }
import ../share/period { date }
import ./account { joined, signed_in }
import ./community { move_to }
import ./kinds { add_kind, retire }
import ./main { play }

with scenarios

pub fn entry_of(kind_id: Str, hours: ReportedHours, day: Str = "2027-03-01") -> Entry {
  Entry { kind_id, hours, day: date(day) }
}

// Returns the report as the page would show it.
pub fn report(
  member: TestClient,
  kind_id: Str,
  hours: ReportedHours,
  day: Str = "2027-03-01",
) -> OwnReport {
  entry = entry_of(kind_id, hours, day)
  OwnReport { id: member.send(Server.reports.add(entry)), entry }
}

pub fn this_weeks(member: TestClient) -> List<OwnReport> {
  member.send(Server.reports.week(none)).reports
}

pub fn correct(member: TestClient, seen: OwnReport, entry: Entry) {
  _ = member.send(Server.reports.update(seen.id, Edit.of(seen.entry, entry)))
}

// ## Without the page

test "nobody else can read, change or delete a member's report, whatever their role" {
  play(() => {
    (admin, ann) = (signed_in("admin"), joined("ann"))
    cooking = add_kind(admin, "Cooking")
    anns = report(ann, cooking, 3)
    for other in [joined("bo"), joined("pat", :planner), admin] {
      expect this_weeks(other).is_empty()
      expect correct(other, anns, entry_of(cooking, 1)) fails e and e.kind is :not_found
      expect other.send(Server.reports.delete(Seen.of(anns))) fails e and e.kind is :not_found
    }

    expect report(anonymous(), cooking, 1) fails e and e.kind is :signed_out
    expect this_weeks(ann) == [anns]
  })
}

test "hours are for a day in the past year, by the community's calendar" {
  play(() => {
    admin = signed_in("admin")
    cooking = add_kind(admin, "Cooking")
    oldest = report(admin, cooking, 1, "2026-03-02")
    for day in ["2026-03-01", "0000-01-01"] {
      expect report(admin, cooking, 1, day) fails e and e.message.contains("a year or more ago")
    }

    for day in ["2027-03-02", "9999-12-31"] {
      expect report(admin, cooking, 1, day) fails e and e.message.contains("hasn't come yet")
      expect correct(admin, oldest, entry_of(cooking, 1, day)) fails e
        and e.message.contains("hasn't come yet")
    }

    first_of_march = report(admin, cooking, 1)
    move_to(admin, "Pacific/Honolulu")
    expect report(admin, cooking, 1) fails e and e.message.contains("hasn't come yet")
    correct(admin, first_of_march, entry_of(cooking, 2))
  })
}

test "a report that's now over a year old can be corrected or deleted, but not moved to such a day" {
  play(() => {
    (cooking, ann) = (add_kind(signed_in("admin"), "Cooking"), joined("ann"))
    oldest = report(ann, cooking, 1, "2026-03-02")
    wait(48h)
    expect correct(ann, oldest, entry_of(cooking, 1, "2026-03-03")) fails e
      and e.message == "That's a year or more ago. Check the date."

    longer = OwnReport { ..oldest, entry: entry_of(cooking, 2, "2026-03-02") }
    correct(ann, oldest, longer.entry)
    that_week = Server.reports.week(date("2026-03-02"))
    expect ann.send(that_week).reports == [longer]
    ann.send(Server.reports.delete(Seen.of(longer)))
    expect ann.send(that_week).reports.is_empty()
  })
}

test "a member's day holds 24 hours, whatever kinds they're for" {
  play(() => {
    (admin, ann) = (signed_in("admin"), joined("ann"))
    (cooking, tofu) = (add_kind(admin, "Cooking"), add_kind(admin, "Tofu"))
    (_, _) = (report(admin, cooking, 24), report(ann, cooking, 20))
    (short, sundays) = (report(ann, tofu, 1), report(ann, tofu, 1, "2027-02-28"))
    expect report(ann, tofu, 3.01) fails e
      and e.message == "You've already reported 21 hours for that day, and a day has only 24."

    correct(ann, short, entry_of(tofu, 4))
    expect correct(ann, sundays, entry_of(tofu, 1)) fails e and e.message.contains("only 24")
  })
}

test "a member's day holds 50 reports, however short they are" {
  play(() => {
    (admin, ann) = (signed_in("admin"), joined("ann"))
    cooking = add_kind(admin, "Cooking")
    saved = List.filled_by(50, _ => report(ann, cooking, 0.25))
    expect report(ann, cooking, 0.01) fails e and e.message.contains("already have 50 reports")

    (sundays, _) = (report(ann, cooking, 1, "2027-02-28"), report(admin, cooking, 1))
    expect correct(ann, sundays, entry_of(cooking, 1)) fails e
      and e.message.contains("already have 50 reports")

    // A full day can still be tidied up.
    correct(ann, saved[0], entry_of(cooking, 0.5))
    ann.send(Server.reports.delete(Seen.of(saved[1])))
    correct(ann, sundays, entry_of(cooking, 1))
    expect this_weeks(ann).size == 50
  })
}

test "of five reports of 10 hours that race for one day, two are saved" {
  play(() => {
    simulate(only: [], () => {
      admin = signed_in("admin")
      adding = Server.reports.add(entry_of(add_kind(admin, "Cooking"), 10))
      replies = tasks.map_index(5, _ => admin.post_call(adding))
      expect replies.count(reply => reply.status() == 200) == 2 and this_weeks(admin).size == 2
    })
  })
}

test "retired work takes no new reports, but the old ones can be corrected" {
  play(() => {
    admin = signed_in("admin")
    (cooking, tofu) = (add_kind(admin, "Cooking"), add_kind(admin, "Tofu"))
    (cooked, pressed) = (report(admin, cooking, 1), report(admin, tofu, 1))
    retire(admin, tofu)
    expect report(admin, tofu, 1) fails e and e.message.contains("Tofu has been retired")
    expect correct(admin, cooked, entry_of(tofu, 1)) fails e and e.message.contains("retired")
    expect report(admin, "no-such-kind", 1) fails e and e.message == "Choose a kind of work."
    correct(admin, pressed, entry_of(tofu, 2))
  })
}

test "a report isn't changed or deleted from a screen that's behind" {
  play(() => {
    admin = signed_in("admin")
    cooking = add_kind(admin, "Cooking")
    seen = report(admin, cooking, 1)
    correct(admin, seen, entry_of(cooking, 5))
    expect correct(admin, seen, entry_of(cooking, 2)) fails e and e.code == "changed_elsewhere"
    expect admin.send(Server.reports.delete(Seen.of(seen))) fails e
      and e.code == "changed_elsewhere"
    expect this_weeks(admin)[0].entry.hours == 5
  })
}

test "a report is saved once, even if the server crashes or its disk fails" {
  play(() => {
    admin = signed_in("admin")
    adding = Server.reports.add(entry_of(add_kind(admin, "Cooking"), 2))
    same_call = admin.with_header("idempotency-key", "first-report")
    _ = simulate(() => same_call.post_call(adding))
    _ = same_call.send(adding)
    kill()
    start([])
    _ = same_call.send(adding)
    expect this_weeks(admin).size == 1
  })
}

// ## Through the page

fn fill_in(tab: BrowserTab, kind: Str, hours: Str) {
  tab.type("Kind of work", kind)
  tab.type("Hours", hours)
}

test "a member reports hours, corrects them and deletes them" with test_tabs {
  play(() => {
    _ = add_kind(signed_in("admin"), "Cooking")
    tab = joined("ann").open_tab("/hours")
    tab.click("Report hours")
    expect tab.value("Day") == "2027-03-01"
    fill_in(tab, "Cooking", "2.5")
    tab.type("Private note", "Lentil soup")
    tab.click("Save")
    expect tab.texts(css(".today .amount")) == ["2.5 h"] and tab.is_visible("Lentil soup")

    tab.click("Edit Cooking on Monday")
    tab.type("Hours", "1")
    tab.click("Save")
    expect tab.texts(css(".week-total")) == ["1 hour"]

    tab.click("Edit Cooking on Monday")
    tab.click("Delete")
    tab.click("Delete it")
    expect tab.texts(css(".week-total")) == ["0 hours"] and tab.count(css("dialog")) == 0
  })
}

test "a mistake in a report is explained, and what was typed stays" with test_tabs {
  play(() => {
    admin = signed_in("admin")
    _ = add_kind(admin, "Cooking")
    tab = admin.open_tab("/hours")
    tab.click("Report hours")
    fill_in(tab, "Cooking", each("0", "-1", "24.01"))
    tab.click("Save")
    expect tab.is_visible("Enter more than 0 hours and at most 24, such as 1.5.")

    tab.type("Hours", "3")
    tab.type("Day", "2027-03-02")
    tab.click("Save")
    expect tab.has_text(css("dialog"), "That day hasn't come yet.") and tab.value("Hours") == "3"

    tab.type("Day", "2027-02-10")
    tab.click("Save")
    expect tab.address() == "/hours?week=2027-02-08" and tab.is_visible("Edit Cooking on Wednesday")
  })
}

test "each week shows just its own reports, and the chart has each week's total" with test_tabs {
  play(() => {
    (admin, ann) = (signed_in("admin"), joined("ann"))
    cooking = add_kind(admin, "Cooking")
    _ = report(admin, cooking, 9, "2027-02-24")
    _ = report(ann, cooking, 2)
    _ = report(ann, cooking, 6.5, "2027-02-28")
    _ = report(ann, cooking, 1.5, "2027-02-22")
    _ = report(ann, cooking, 4, "2027-02-21")
    tab = ann.open_tab("/hours?week=9999-12-31")
    expect tab.texts(css(".amount")) == ["2 h"] and tab.is_disabled("Next week")
    expect not tab.is_visible("Report hours for Tuesday")

    tab.click("Week of Feb 22: 8 hours")
    expect tab.is_visible("Feb 22 – Feb 28, 2027") and tab.texts(css(".week-total")) == ["8 hours"]
    expect tab.texts(css(".amount")) == ["1.5 h", "6.5 h"]
    expect tab.count(css(".column")) == 13
    expect tab.attribute(css(".weeks a:last-child .column"), "style") == "height: 25%;"

    tab.click("Previous week")
    expect tab.texts(css(".amount")) == ["4 h"]
    tab.click("Next week")
    tab.click("Report hours for Tuesday")
    expect tab.value("Day") == "2027-02-23"
    tab.visit("/hours?week=0000-01-01")
    expect tab.texts(css(".week-total")) == ["0 hours"]
  })
}

test "hours are reported once, whatever the network does" with test_tabs {
  play(() => {
    admin = signed_in("admin")
    _ = add_kind(admin, "Cooking")
    tab = admin.open_tab("/hours")
    tab.click("Report hours")
    fill_in(tab, "Cooking", "2")
    tab.set_network(each(:lost_request(1), :lost_reply(1), :repeat(5s)))
    tab.click("Save")
    wait(45s)
    expect this_weeks(admin).size == 1 and tab.texts(css(".amount")) == ["2 h"]
  })
}

test "the sheet follows a report that's moved to another week" with test_tabs {
  play(() => {
    admin = signed_in("admin")
    _ = report(admin, add_kind(admin, "Cooking"), 2)
    tab = admin.open_tab("/hours")
    tab.click("Edit Cooking on Monday")
    tab.type("Day", "2027-02-23")
    tab.click("Save")
    expect tab.is_visible("Edit Cooking on Tuesday") and tab.count(css("dialog")) == 0
  })
}

test "a sheet that was left open overnight offers the new day" with test_tabs {
  set_time_limit(2m)
  play(() => {
    tab = signed_in("admin").open_tab("/hours")
    wait(16h)
    tab.click("Report hours")
    expect tab.value("Day") == "2027-03-02"
  })
}
