// A scene starts on Monday, March 1, 2027. The numbers of the cases are those of the ticket that
// asked for copying.
import calls { Seen }
import tasks
import server/scenarios { TestClient, anonymous, kill, start, wait }
import ../share/period { date }
import ./account { joined, signed_in }
import ./community { move_to }
import ./kinds { add_kind, retire }
import ./main { play }
import ./reports { correct, Entry, entry_of, OwnReport, report }

with scenarios

pub data Kitchen { admin: TestClient, ann: TestClient, cooking: Text, garden: Text }

// Ann has four reports in the week of February 15.
pub fn new_kitchen() -> Kitchen {
  (admin, ann) = (signed_in("admin"), joined("ann"))
  (cooking, garden) = (add_kind(admin, "Cooking"), add_kind(admin, "Garden"))
  _ = ann.send(Server.reports.add(Entry { ..entry_of(cooking, 3, "2027-02-15"), note: "Soup" }))
  _ = report(ann, cooking, 2, "2027-02-17")
  _ = report(ann, cooking, 1.5, "2027-02-17")
  _ = report(ann, garden, 4, "2027-02-21")
  Kitchen { admin, ann, cooking, garden }
}

pub fn copy_onto(member: TestClient, day: Str = "2027-02-22") -> Outcome {
  member.send(Server.copying.copy_week_before(date(day)))
}

fn sheet(member: TestClient, day: Str = "2027-02-22") -> List<OwnReport> {
  member.send(Server.reports.week(date(day))).reports
}

fn entries(member: TestClient, day: Str = "2027-02-22") -> List<Entry> {
  sheet(member, day).map(it => copy it.entry)
}

fn Kitchen.all_four_copies(self) -> List<Entry> {
  [
    entry_of(@cooking, 3, "2027-02-22"),
    entry_of(@cooking, 2, "2027-02-24"),
    entry_of(@cooking, 1.5, "2027-02-24"),
    entry_of(@garden, 4, "2027-02-28"),
  ]
}

// ## Without the page

test "any day of a week copies onto all of it, and only the caller's own reports are copied" {
  day = each("2027-02-22", "2027-02-25", "2027-02-28")
  play(() => {
    kitchen = new_kitchen()
    _ = report(kitchen.ann, kitchen.garden, 1, "2027-02-14")
    before = sheet(kitchen.ann, "2027-02-15")
    expect copy_onto(anonymous(), day) fails e and e.kind is :signed_out
    expect copy_onto(kitchen.admin, day) == Outcome {} and entries(kitchen.ann).is_empty()

    _ = report(kitchen.admin, kitchen.cooking, 24, "2027-02-22")
    expect copy_onto(kitchen.ann, day) == Outcome { copied: 4, hours: 10.5 }
    expect entries(kitchen.ann) == kitchen.all_four_copies()
    expect sheet(kitchen.ann, "2027-02-15") == before
  })
}

test "days that haven't come are left out, and are copied once they have" {
  play(() => {
    Kitchen { admin, ann, cooking, .. } = new_kitchen()
    _ = copy_onto(ann)
    expect copy_onto(ann, "2027-03-01")
      == Outcome { copied: 1, hours: 3, left_out: [:not_yet, :not_yet, :not_yet] }
    expect entries(ann, "2027-03-01") == [entry_of(cooking, 3)]

    // It's already Wednesday in Kiritimati.
    wait(26h)
    move_to(admin, "Pacific/Kiritimati")
    expect copy_onto(ann, "2027-03-01")
      == Outcome { copied: 2, hours: 3.5, left_out: [:already_there, :not_yet] }
  })
}

test "a week that hasn't come is refused, and the first ever has nothing to copy" {
  play(() => {
    ann = new_kitchen().ann
    for day in ["2027-03-08", "9999-12-31"] {
      expect copy_onto(ann, day) fails e and e.message == "That week hasn't come yet."
    }

    for day in ["0000-01-01", "0000-01-03", "0000-01-10"] {
      expect copy_onto(ann, day) == Outcome {}
    }
  })
}

test "days that are a year or more ago are left out" {
  play(() => {
    admin = signed_in("admin")
    cooking = add_kind(admin, "Cooking")
    for day in ["2026-03-03", "2026-03-04"] { _ = report(admin, cooking, 1, day) }
    wait(24h * 9)
    expect copy_onto(admin, "2026-03-09") == Outcome { copied: 1, hours: 1, left_out: [:too_old] }
    expect entries(admin, "2026-03-09") == [entry_of(cooking, 1, "2026-03-11")]
  })
}

test "a day is filled up to 24 hours and no further, however often it's copied" {
  play(() => {
    Kitchen { ann, cooking, garden, .. } = new_kitchen()
    _ = report(ann, garden, 21, "2027-02-22")
    _ = report(ann, garden, 22.01, "2027-02-24")
    expect copy_onto(ann) == Outcome { copied: 3, hours: 8.5, left_out: [:too_many_hours] }
    once = sheet(ann)
    expect once.filter(it => it.entry.kind_id == cooking).map(it => copy it.entry)
      == [entry_of(cooking, 3, "2027-02-22"), entry_of(cooking, 1.5, "2027-02-24")]
    expect copy_onto(ann).copied == 0 and sheet(ann) == once
  })
}

test "a day is filled up to 50 reports and no further" {
  play(() => {
    Kitchen { ann, garden, .. } = new_kitchen()
    for _ in 0..49 { _ = report(ann, garden, 0.25, "2027-02-24") }
    expect copy_onto(ann) == Outcome { copied: 3, hours: 9, left_out: [:too_many_reports] }
    expect entries(ann).count(it => it.day == date("2027-02-24")) == 50
  })
}

test "of five copyings that race, one saves the reports" {
  play(() => {
    simulate(only: [], () => {
      kitchen = new_kitchen()
      outcomes = tasks.map_index(5, _ => copy_onto(kitchen.ann))
      expect outcomes.map(it => it.copied).sorted() == [0, 0, 0, 0, 4]
      expect entries(kitchen.ann) == kitchen.all_four_copies()
    })
  })
}

test "a week is copied whole or not at all, even if the server crashes or its disk fails" {
  play(() => {
    kitchen = new_kitchen()
    _ = simulate(() => kitchen.ann.post_call(Server.copying.copy_week_before(date("2027-02-22"))))
    kill()
    start([])
    expect copy_onto(kitchen.ann).copied is 0 | 4
    expect entries(kitchen.ann) == kitchen.all_four_copies()
  })
}
