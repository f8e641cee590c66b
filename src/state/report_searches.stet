// Every search of the reports. A search by day could tell when someone worked, so the claims in
// main.stet limit who may call each.
part of state

// A member's reports for one day, with their ids.
pub fn State.reports_on(self, member_id: Str, day: Date) -> List<ReportRow> {
  claim every it in result { it.1.owner == member_id }
  claim result.sum(it => inside(it.1).hours.units) == tally.day_total(self, member_id, day)

  found = @reports.all_with_key(it => it.member_and_day, (member_id, day)).to_list()
  proof tally.found_rows_add_up(
    @reports.contents(),
    found,
    row => tally.on_day(row, member_id, day),
  )
  prove found.sum(it => tally.on_day(it.1, member_id, day)) == tally.day_total(self, member_id, day)
  prove every it in found {
    tally.on_day(it.1, member_id, day) == inside(it.1).hours.units
  }

  found
}

pub spec fn State.day_count(self, member_id: Text, day: Date) -> Int {
  @reports.rows_with(it => it.member_and_day, (member_id, day)).size()
}

pub fn State.report_count_on(self, member_id: Str, day: Date) -> Int {
  claim result == min(@day_count(member_id, day), 1 << 50)

  @reports.count_by(it => it.member_and_day, (member_id, day))
}

// A member's reports for a period, in the order of their days. Like `reports_in_weeks`, this looks
// up exact keys so that a proof can follow it.
pub fn State.reports_during(self, member_id: Str, period: Period) -> List<ReportRow> {
  require period.first <= period.last
  claim are_members_reports_on_days(
    self,
    result,
    member_id,
    period.first.day_number(),
    period.last.day_number() + 1,
  )

  var found = List<ReportRow>()
  for number in period.first.day_number()..=period.last.day_number() {
    found.append(@reports_of_day(member_id, Date.from_day_number(number)))
  }

  found
}

fn State.reports_of_day(self, member_id: Str, day: Date) -> List<ReportRow> {
  claim are_members_reports_on_days(self, result, member_id, day.day_number(), day.day_number() + 1)

  found = @reports.all_with_key(it => it.member_and_day, (member_id, day)).to_list()
  prove every id: Text {
    if @reports.row(id) is some(row) and row.owner == member_id and inside(row).day == day {
      any it in found { it.0 == id }
    }
  }

  found
}

// A kind's reports for a run of weeks, with their ids. This looks up one week at a time, since a
// proof follows an exact index key far more easily than a range of them.
pub fn State.reports_in_weeks(self, kind_id: Str, first: Int, last: Int) -> List<ReportRow> {
  require first <= last
  claim are_kinds_reports_in_weeks(self, result, kind_id, first, last + 1)

  var found = List<ReportRow>()
  for week in first..=last { found.append(@reports_in_week(kind_id, week)) }

  found
}

fn State.reports_in_week(self, kind_id: Str, week: Int) -> List<ReportRow> {
  claim are_kinds_reports_in_weeks(self, result, kind_id, week, week + 1)

  found = @reports.all_with_key(it => it.kind_and_week, (kind_id, week)).to_list()
  prove every id: Text {
    if @reports.row(id) is some(row)
        and inside(row).kind_id == kind_id
        and week_number(inside(row).day) == week {
      any it in found { it.0 == id }
    }
  }

  found
}

// ## Looking inside reports

// This opens anyone's reports, so only the rules may call it.
fn State.hours_on(self, member_id: Str, day: Date) -> Hours {
  claim result.units == tally.day_total(self, member_id, day)

  Hours.units(@reports_on(member_id, day).sum(it => opened(it.1).hours.units))
}

// A member's hours at one kind of work. This opens anyone's reports, so main.stet limits who calls
// it.
pub fn State.hours_at(self, kind_id: Str, member_id: Str, period: Period) -> Hours {
  claim result.units == tally.member_total(self, kind_id, period, member_id)

  found = @reports.all_with_key(it => it.kind_and_member, (kind_id, member_id)).to_list()
  proof tally.found_rows_add_up(
    @reports.contents(),
    found,
    row => tally.by_member(row, kind_id, period, member_id),
  )
  prove found.sum(it => tally.by_member(it.1, kind_id, period, member_id))
    == tally.member_total(self, kind_id, period, member_id)
  prove every it in found {
    tally.by_member(it.1, kind_id, period, member_id)
      == if period.has(inside(it.1).day) { inside(it.1).hours.units } else { 0 }
  }

  Hours.units(found.sum(it => {
    report = opened(it.1)
    if period.has(report.day) { report.hours.units } else { 0 }
  }))
}

// What a report says, for claims. It's never built, so no code can read a report with it.
pub spec fn inside(stored: Private<Report>) -> Report { opened(stored) }

// This opens anyone's report, so only the rules and `hours_at` may call it.
fn opened(stored: Private<Report>) -> read Report {
  from stored

  stored.read(private_rows.read_as(stored.owner)) else panic("its owner can read it")
}

// ## What the searches have to find

// Whether these are just a kind's reports from one week until before another, with none twice.
spec fn are_kinds_reports_in_weeks(
  db: State,
  found: [ReportRow],
  kind_id: Str,
  from: Int,
  until: Int,
) -> Bool {
  found.all_distinct(it => it.0)
    and every (id, row) in found {
      identical(db.reports.row(id), some(row)) and is_of_kind_in_weeks(row, kind_id, from, until)
    }
    and every id: Text {
      if db.reports.row(id) is some(row) and is_of_kind_in_weeks(row, kind_id, from, until) {
        any it in found { it.0 == id }
      }
    }
}

spec fn is_of_kind_in_weeks(row: Private<Report>, kind_id: Str, from: Int, until: Int) -> Bool {
  inside(row).kind_id == kind_id and from <= week_number(inside(row).day) < until
}

// Whether these are just a member's reports from one day until before another, by day number.
spec fn are_members_reports_on_days(
  db: State,
  found: [ReportRow],
  member_id: Str,
  from: Int,
  until: Int,
) -> Bool {
  every (id, row) in found {
    identical(db.reports.row(id), some(row)) and is_by_member_on_days(row, member_id, from, until)
  }
    and every id: Text {
      if db.reports.row(id) is some(row) and is_by_member_on_days(row, member_id, from, until) {
        any it in found { it.0 == id }
      }
    }
}

spec fn is_by_member_on_days(row: Private<Report>, member_id: Str, from: Int, until: Int) -> Bool {
  row.owner == member_id and from <= inside(row).day.day_number() < until
}
