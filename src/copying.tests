// A scene starts on Monday, March 1, 2027.
import calls { Seen }
import tasks
import test_tabs { BrowserTab, css }
import server/scenarios { TestClient, anonymous, becomes_true, kill, start, wait }
import ../share/bar { Bar }
import ../share/hours { ReportedHours }
import ../share/period { date, days_after }
import ./account { joined, signed_in }
import ./community { move_to }
import ./kinds { add_kind, retire }
import ./main { play }
import ./reports { correct, Entry, entry_of, OwnReport, report }
import ./coverage

with scenarios

pub data Kitchen { admin: TestClient, ann: TestClient, cooking: Text, garden: Text }

// Ann has four reports in the week of February 15.
pub fn new_kitchen() -> Kitchen {
  (admin, ann) = (signed_in("admin"), joined("ann"))
  (cooking, garden) = (add_kind(admin, "Cooking"), add_kind(admin, "Garden"))
  _ = ann.send(Server.reports.add(Entry { ..entry_of(cooking, 3, "2027-02-15"), note: "Soup" }))
  _ = report(ann, cooking, 2, "2027-02-17")
  _ = report(ann, cooking, 1.5, "2027-02-17")
  _ = report(ann, garden, 4, "2027-02-21")
  Kitchen { admin, ann, cooking, garden }
}

pub fn copy_onto(member: TestClient, day: Str = "2027-02-22") -> Outcome {
  member.send(Server.copying.copy_week_before(date(day)))
}

fn sheet(member: TestClient, day: Str = "2027-02-22") -> List<OwnReport> {
  member.send(Server.reports.week(date(day))).reports
}

fn entries(member: TestClient, day: Str = "2027-02-22") -> List<Entry> {
  sheet(member, day).map(it => copy it.entry)
}

fn Kitchen.all_four_copies(self) -> List<Entry> {
  [
    entry_of(@cooking, 3, "2027-02-22"),
    entry_of(@cooking, 2, "2027-02-24"),
    entry_of(@cooking, 1.5, "2027-02-24"),
    entry_of(@garden, 4, "2027-02-28"),
  ]
}

// ## Without the page

test "any day of a week copies onto all of it, and only the caller's own reports are copied" {
  day = each("2027-02-22", "2027-02-25", "2027-02-28")
  play(() => {
    kitchen = new_kitchen()
    _ = report(kitchen.ann, kitchen.garden, 1, "2027-02-14")
    before = sheet(kitchen.ann, "2027-02-15")
    expect copy_onto(anonymous(), day) fails e and e.kind is :signed_out
    expect copy_onto(kitchen.admin, day) == Outcome {} and entries(kitchen.ann).is_empty()

    _ = report(kitchen.admin, kitchen.cooking, 24, "2027-02-22")
    expect copy_onto(kitchen.ann, day) == Outcome { copied: 4, hours: 10.5 }
    expect entries(kitchen.ann) == kitchen.all_four_copies()
    expect sheet(kitchen.ann, "2027-02-15") == before
  })
}

test "days that haven't come are left out, and are copied once they have" {
  play(() => {
    Kitchen { admin, ann, cooking, .. } = new_kitchen()
    _ = copy_onto(ann)
    expect copy_onto(ann, "2027-03-01")
      == Outcome { copied: 1, hours: 3, left_out: [:not_yet, :not_yet, :not_yet] }
    expect entries(ann, "2027-03-01") == [entry_of(cooking, 3)]

    // It's already Wednesday in Kiritimati.
    wait(26h)
    move_to(admin, "Pacific/Kiritimati")
    expect copy_onto(ann, "2027-03-01")
      == Outcome { copied: 2, hours: 3.5, left_out: [:already_there, :not_yet] }
  })
}

test "a week that hasn't come is refused, and the first ever has nothing to copy" {
  play(() => {
    ann = new_kitchen().ann
    for day in ["2027-03-08", "9999-12-31"] {
      expect copy_onto(ann, day) fails e and e.message == "That week hasn't come yet."
    }

    for day in ["0000-01-01", "0000-01-03", "0000-01-10"] {
      expect copy_onto(ann, day) == Outcome {}
    }
  })
}

test "days that are a year or more ago are left out" {
  play(() => {
    admin = signed_in("admin")
    cooking = add_kind(admin, "Cooking")
    for day in ["2026-03-03", "2026-03-04"] { _ = report(admin, cooking, 1, day) }
    wait(24h * 9)
    expect copy_onto(admin, "2026-03-09") == Outcome { copied: 1, hours: 1, left_out: [:too_old] }
    expect entries(admin, "2026-03-09") == [entry_of(cooking, 1, "2026-03-11")]
  })
}

test "a day is filled up to 24 hours and no further, however often it's copied" {
  play(() => {
    Kitchen { ann, cooking, garden, .. } = new_kitchen()
    _ = report(ann, garden, 21, "2027-02-22")
    _ = report(ann, garden, 22.01, "2027-02-24")
    expect copy_onto(ann) == Outcome { copied: 3, hours: 8.5, left_out: [:too_many_hours] }
    once = sheet(ann)
    expect once.filter(it => it.entry.kind_id == cooking).map(it => copy it.entry)
      == [entry_of(cooking, 3, "2027-02-22"), entry_of(cooking, 1.5, "2027-02-24")]
    expect copy_onto(ann).copied == 0 and sheet(ann) == once
  })
}

test "a day is filled up to 50 reports and no further" {
  play(() => {
    Kitchen { ann, garden, .. } = new_kitchen()
    for _ in 0..49 { _ = report(ann, garden, 0.25, "2027-02-24") }
    expect copy_onto(ann) == Outcome { copied: 3, hours: 9, left_out: [:too_many_reports] }
    expect entries(ann).count(it => it.day == date("2027-02-24")) == 50
  })
}

// A few days and long shifts, so that reports often meet and days often fill.
table Weekday | offset: Int {
  monday      | 0
  tuesday     | 1
  sunday      | 6
}

table Length | hours: ReportedHours {
  short      | 0.5
  middling   | 8
  long       | 16
}

type Job = cooking | garden | tofu
data Shift { is_week_before: Bool, weekday: Weekday, job: Job, length: Length }

fn hours_on(saved: [Entry], day: Date) -> Hours {
  saved.filter(it => it.day == day).sum(it => Hours(it.hours))
}

test "copying agrees with a plain model, and copying again adds nothing" (
  shifts: [Shift; 16],
  is_present_week: Bool,
) {
  set_time_limit(2m)
  play(() => {
    (admin, ann) = (signed_in("admin"), joined("ann"))
    kind_ids = Job.all.map(job => add_kind(admin, job.name))
    monday = date(if is_present_week { "2027-03-01" } else { "2027-02-22" })
    var reported = List<Entry>()
    for shift in shifts {
      day = days_after(monday, shift.weekday.offset - if shift.is_week_before { 7 } else { 0 })
      entry = Entry {
        kind_id: kind_ids[Int(shift.job)],
        day,
        hours: shift.length.hours,
        note: "Soup",
      }

      if day <= date("2027-03-01") and hours_on(reported, day) + entry.hours <= 24 {
        _ = ann.send(Server.reports.add(entry))
        reported.push(entry)
      }
    }

    tofu = kind_ids[Int(Job.tofu)]
    retire(admin, tofu)
    (earlier, had) = (sheet(ann, "{days_after(monday, -7)}"), entries(ann, "{monday}"))
    var expected = copy had, told = Outcome {}
    for original in earlier {
      Entry { kind_id, hours, .. } = original.entry
      day = days_after(original.entry.day, 7)
      if kind_id == tofu {
        told.left_out.push(:retired)
      } else if had.any(it => it.kind_id == kind_id and it.day == day) {
        told.left_out.push(:already_there)
      } else if day > date("2027-03-01") {
        told.left_out.push(:not_yet)
      } else if hours_on(expected, day) + hours > 24 {
        told.left_out.push(:too_many_hours)
      } else {
        expected.push(Entry { kind_id, day, hours })
        told.copied += 1
        told.hours += hours
      }
    }

    expect copy_onto(ann, "{monday}") == told
    expect copy_onto(ann, "{monday}").left_out.size == earlier.size
    expect entries(ann, "{monday}") == expected.sorted_by(it => it.day)
    expect sheet(ann, "{days_after(monday, -7)}") == earlier
  })
}

test "of five copyings that race, one saves the reports" {
  play(() => {
    simulate(only: [], () => {
      kitchen = new_kitchen()
      outcomes = tasks.map_index(5, _ => copy_onto(kitchen.ann))
      expect outcomes.map(it => it.copied).sorted() == [0, 0, 0, 0, 4]
      expect entries(kitchen.ann) == kitchen.all_four_copies()
    })
  })
}

test "a week is copied whole or not at all, even if the server crashes or its disk fails" {
  play(() => {
    kitchen = new_kitchen()
    _ = simulate(() => kitchen.ann.post_call(Server.copying.copy_week_before(date("2027-02-22"))))
    kill()
    start([])
    expect copy_onto(kitchen.ann).copied is 0 | 4
    expect entries(kitchen.ann) == kitchen.all_four_copies()
  })
}

// ## Through the page

const button = "Copy the week before"

// Returns what she's then told.
fn copy_in(tab: BrowserTab) -> Text {
  tab.click(button)
  tab.click("Copy them")
  latest_notice(tab)
}

fn latest_notice(tab: BrowserTab) -> Text {
  tab.texts(css(".toast > :not(button)")).first() else ""
}

fn Kitchen.open_sheet(self) -> BrowserTab { @ann.open_tab("/hours?week=2027-02-22") }

// Cooking comes first.
fn Kitchen.bars(self) -> List<Bar> {
  @admin.send(Server.coverage.chart()).work.map(it => copy it.bar)
}

test "the button asks first, and then copies each report without its note" with test_tabs {
  play(() => {
    kitchen = new_kitchen()
    (tab, before) = (kitchen.open_sheet(), sheet(kitchen.ann, "2027-02-15"))
    tab.click(button)
    expect tab.has_text(css("dialog"), "the same weekdays of Feb 22 – Feb 28, 2027")
    tab.click("Cancel")
    expect entries(kitchen.ann).is_empty()

    expect copy_in(tab) == "Copied 4 reports (10.5 hours)."
    expect tab.texts(css(".amount")) == ["3 h", "2 h", "1.5 h", "4 h"]
      and not tab.is_visible("Soup")
    expect entries(kitchen.ann) == kitchen.all_four_copies()
    expect sheet(kitchen.ann, "2027-02-15") == before
    expect kitchen.bars().map(bar => bar.total()) == [13, 8]
  })
}

test "copying again adds only what's missing, and each copy stands alone" with test_tabs {
  play(() => {
    kitchen = new_kitchen()
    (tab, before) = (kitchen.open_sheet(), sheet(kitchen.ann, "2027-02-15"))
    _ = copy_in(tab)
    once = sheet(kitchen.ann)
    expect copy_in(tab)
      == "Nothing was copied. 4 were left out because their days already had that work."
    expect sheet(kitchen.ann) == once

    tab.click("Edit Cooking on Monday")
    tab.type("Hours", "5")
    tab.click("Save")
    tab.click("Edit Garden on Sunday")
    tab.click("Delete")
    tab.click("Delete it")
    expect copy_in(tab)
      == "Copied 1 report (4 hours). 3 were left out because their days already had that work."
    expect tab.texts(css(".amount")) == ["5 h", "2 h", "1.5 h", "4 h"]
    expect sheet(kitchen.ann, "2027-02-15") == before
  })
}

test "a report is left out just if its day already had that kind" with test_tabs {
  play(() => {
    kitchen = new_kitchen()
    Kitchen { ann, cooking, garden, .. } = kitchen
    (_, _) = (report(ann, garden, 2, "2027-02-22"), report(ann, cooking, 1, "2027-02-24"))
    tab = kitchen.open_sheet()
    expect copy_in(tab)
      == "Copied 2 reports (7 hours). 2 were left out because their days already had that work."
    expect tab.texts(css(".week-total")) == ["10 hours"]
    expect entries(ann) == [
      entry_of(garden, 2, "2027-02-22"),
      entry_of(cooking, 3, "2027-02-22"),
      entry_of(cooking, 1, "2027-02-24"),
      entry_of(garden, 4, "2027-02-28"),
    ]
  })
}

test "retired work is left out, and each reason is counted apart" with test_tabs {
  play(() => {
    kitchen = new_kitchen()
    retire(kitchen.admin, kitchen.garden)
    tab = kitchen.open_sheet()
    expect copy_in(tab)
      == "Copied 3 reports (6.5 hours). 1 was left out because its work is retired."
    expect entries(kitchen.ann) == kitchen.all_four_copies()[..3]
    expect copy_in(tab)
      == "Nothing was copied. 4 were left out: 1 because its work is retired and 3 because their days already had that work."

    tab.click("Next week")
    expect copy_in(tab)
      == "Copied 1 report (3 hours). 2 were left out because their days haven't come yet."
  })
}

test "a report that breaks several limits gets the first reason, by hand or as a copy"
    with test_tabs {
  play(() => {
    kitchen = new_kitchen()
    Kitchen { admin, ann, cooking, garden } = kitchen
    for _ in 0..50 { _ = report(ann, garden, 0.48, "2027-02-22") }
    expect report(ann, cooking, 1, "2027-02-22") fails e
      and e.message == "You already have 50 reports for that day. Add these hours to one of those."
    expect copy_in(kitchen.open_sheet())
      == "Copied 3 reports (7.5 hours). 1 was left out because a day takes only 50 reports."

    tofu = add_kind(admin, "Tofu")
    retire(admin, tofu)
    expect report(ann, tofu, 1, "2027-03-02") fails e
      and e.message == "Tofu has been retired, so it takes no new hours."
  })
}

test "copying again brings back a copy that was moved to another day" with test_tabs {
  play(() => {
    tab = new_kitchen().open_sheet()
    _ = copy_in(tab)
    tab.click("Edit Cooking on Monday")
    tab.type("Day", "2027-02-23")
    tab.click("Save")
    expect copy_in(tab)
      == "Copied 1 report (3 hours). 3 were left out because their days already had that work."
    expect tab.texts(css(".week-total")) == ["13.5 hours"]
  })
}

test "two tabs that copy at once gain four reports in all" with test_tabs {
  play(() => {
    (kitchen, bo) = (new_kitchen(), joined("bo"))
    bos = report(bo, kitchen.cooking, 10, "2027-02-16")
    chart = bo.open_tab("/")
    expect chart.is_visible("Rests on bo, who did 61% of it.")

    tabs = [kitchen.open_sheet(), kitchen.ann.open_tab("/hours?week=2027-02-22", browser: "phone")]
    for tab in tabs {
      tab.click(button)
      tab.set_network(:late_request(5s))
    }

    for tab in tabs { tab.click("Copy them") }
    expect entries(kitchen.ann).is_empty()
    wait(20s)
    expect entries(kitchen.ann) == kitchen.all_four_copies()
    expect chart.is_visible("Rests on ann, who did 57% of it.")
    expect sheet(bo, "2027-02-15") == [bos] and sheet(bo).is_empty()
    expect kitchen.ann.open_tab("/hours?week=2027-02-15").is_disabled(button)
  })
}

test "the button is disabled unless I have a report in just the week before" with test_tabs {
  play(() => {
    Kitchen { admin, cooking, .. } = new_kitchen()
    for day in ["2027-02-14", "2027-02-22"] { _ = report(admin, cooking, 1, day) }
    tab = admin.open_tab("/hours")
    for (week, is_disabled) in [
      ("2027-03-01", false), ("2027-02-22", true), ("2027-02-15", false), ("2027-02-08", true),
      ("0000-01-01", true),
    ] {
      tab.visit("/hours?week={week}")
      expect tab.is_disabled(button) == is_disabled
    }
  })
}

test "she's told what was copied, whatever the network does" with test_tabs {
  play(() => {
    kitchen = new_kitchen()
    tab = kitchen.open_sheet()
    tab.click(button)
    tab.set_network(each(:lost_request(1), :lost_reply(1), :repeat(5s)))
    tab.click("Copy them")
    expect becomes_true(45s, () => latest_notice(tab) == "Copied 4 reports (10.5 hours).")
    wait(45s)
    expect entries(kitchen.ann) == kitchen.all_four_copies()
  })
}
