// A member's own reports of their hours. Nothing here takes a member's id, so nobody can ask for
// another's.
import calls { Edit, Seen }
import time { Date }
import server/backend { Now, Tx, User }
import server/private_rows { Private }
import ../share/hours { figure, Hours, hours_in_a_day, in_words, ReportedHours }
import ../share/period { days_after, Period, week_of }
import ../share/work { Remark }
import ./access
import ./report_limits { Breach, breach_for_day, breach_for_hours, breach_for_kind }
import ./state { inside, Report, State }
import ./tally

// What a member fills in.
pub data Entry { kind_id: Text, day: Date, hours: ReportedHours, note: Remark = "" }
pub data OwnReport { key id: Text, entry: Entry }

fn Entry.new(report: Report) -> Entry {
  Entry { kind_id: report.kind_id, day: report.day, hours: report.hours, note: report.note }
}

fn Entry.to_row(self, member_id: Str) -> Private<Report> {
  claim result.owner == member_id and Entry(inside(result)) == self

  Private(member_id, Report { kind_id: @kind_id, day: @day, hours: @hours, note: @note })
}

pub data WeekTotal { monday: Date, hours: Hours }

// `recent_weeks` always ends with the present week, whichever one `days` is.
pub data Week {
  today: Date,
  days: Period,
  reports: List<OwnReport>,
  has_reports_the_week_before: Bool,
  recent_weeks: List<WeekTotal>,
}

const weeks_in_three_months = 13

// Gives the week that has this day, or the present one if there's no day or it hasn't come.
export query week(user: User, db: State, now: Now, day: Date?) -> Week {
  today = db.today(now)
  days = week_of(min(day else today, today))
  own = access.own_reports(db, user, days)
  reports = own.map(((id, report)) => OwnReport { id, entry: Entry(report) })
  has_reports_the_week_before = not reports_of_week_before(db, user, days).is_empty()
  Week {
    today,
    days,
    reports,
    has_reports_the_week_before,
    recent_weeks: recent_weeks(db, user, today),
  }
}

// The user's reports for the seven days before this week, with their ids.
pub fn reports_of_week_before(db: State, user: User, days: Period) -> List<(Text, Report)> {
  last = days.first.plus_days(-1) else return []  // The calendar begins in the year 0.
  access.own_reports(db, user, Period { first: last.monday(), last })
}

fn recent_weeks(db: State, user: User, today: Date) -> List<WeekTotal> {
  var totals = List<WeekTotal>()
  for weeks_ago in reverse 0..weeks_in_three_months {
    days = week_of(days_after(today, -7 * weeks_ago))
    hours = access.own_reports(db, user, days).sum(row => Hours(row.1.hours))
    totals.push(WeekTotal { monday: days.first, hours })
  }

  totals
}

spec fn is_saved(db: State, id: Str, member_id: Str, entry: Entry) -> Bool {
  db.reports.row(id) is some(row) and row.owner == member_id and Entry(inside(row)) == entry
}

pub spec fn is_within_a_year(day: Date, today: Date) -> Bool {
  (day.year + 1, day.month, day.day) > (today.year, today.month, today.day)
}

export mutation add(user: User, edit db: State, edit tx: Tx, entry: Entry) -> Text {
  // The rules would all hold if every report were refused, so this says just which are accepted.
  spec today = (old db).today(old tx.now)
  claim succeeds
    == ((old db).kinds.row(entry.kind_id)?.is_retired == false
      and entry.day <= today
      and is_within_a_year(entry.day, today)
      and tally.day_total(old db, user.id, entry.day) + entry.hours.units <= 2400
      and (old db).report_count_on(user.id, entry.day) < 50)
  claim if succeeds {
    is_saved(db, result, tx.user_id, entry) and db.reports.differs_only_at(old db.reports, result)
  }

  refuse_any(breach_for_kind(db, entry.kind_id))
  refuse_any(breach_for_day(db, user, entry.day, entry.hours, db.today(tx.now)))
  id = tx.new_id()
  db.reports.insert(id, entry.to_row(tx.user_id))
  id
}

// A report can still be corrected once its kind is retired, or its day is long past.
export mutation update(
  user: User,
  edit db: State,
  edit tx: Tx,
  id: Text,
  change: Edit<Entry>,
) -> Entry {
  claim if succeeds {
    is_saved(db, id, tx.user_id, result) and db.reports.differs_only_at(old db.reports, id)
  }

  // Its kind and its day are tested as a new report's are, but only if they've changed.
  claim if succeeds and (old db).reports.row(id) is some(row) {
    was = Entry(inside(row))
    result == change.over(was)
      and (result.kind_id == was.kind_id or db.kinds.row(result.kind_id)?.is_retired == false)
      and (result.day == was.day or is_within_a_year(result.day, db.today(tx.now)))
  }

  saved = Entry(access.own_report(db, user, id))
  entry = change.over(saved)
  if entry.kind_id != saved.kind_id { refuse_any(breach_for_kind(db, entry.kind_id)) }
  if entry.day != saved.day {
    refuse_any(breach_for_day(db, user, entry.day, entry.hours, db.today(tx.now)))
  } else {
    others = access.own_hours_on(db, user, entry.day) - saved.hours
    refuse_any(breach_for_hours(others, entry.hours))
  }

  db.reports.put(id, entry.to_row(tx.user_id))
  entry
}

export mutation delete(user: User, edit db: State, seen: Seen<OwnReport>) {
  claim if succeeds {
    db.reports.row(seen.value.id) is none
      and db.reports.differs_only_at(old db.reports, seen.value.id)
  }

  id = seen.value.id
  seen.check_unchanged(OwnReport { id, entry: Entry(access.own_report(db, user, id)) })
  db.reports.remove(id)
}

fn refuse_any(breach: Breach?) {
  broken = breach else return
  (field, message): (Str, Text) = match broken {
    :no_such_kind => ("kind_id", "Choose a kind of work.")
    :retired(name) => ("kind_id", "{name} has been retired, so it takes no new hours.")
    :not_yet => ("day", "That day hasn't come yet. Report the hours once you've worked them.")
    :too_old => ("day", "That's a year or more ago. Check the date.")
    :too_many_reports(count) =>
      ("day", "You already have {count} reports for that day. Add these hours to one of those.")
    :too_many_hours(others) => (
      "hours",
      "You've already reported {in_words(others)} for that day, and a day has only {figure(hours_in_a_day)}.",
    )
  }

  fail calls.invalid(message, field: field)
}
