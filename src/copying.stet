// Copies a member's reports from one week to the next. Nothing here takes a member's id, so nobody
// can copy another's.
import calls
import time { Date }
import server/backend { Tx, User }
import server/private_rows { Private }
import ../share/hours { Hours, hours_in_a_day }
import ../share/period { days_after, week_of }
import ./access
import ./reports { is_too_old, reports_of_week_before }
import ./state { max_reports_a_day, Report, State }

// Why a report isn't copied. The last four would be refused if they were reported by hand too.
pub type Reason = retired | already_there | not_yet | too_old | too_many_reports | too_many_hours

// `left_out` has a reason for each report that wasn't copied.
pub data Outcome { copied: Int = 0, hours: Hours = 0, left_out: List<Reason> = [] }

// Copies onto the week that has this day, from the one before it.
export mutation copy_week_before(user: User, edit db: State, edit tx: Tx, day: Date) -> Outcome {
  today = db.today(tx.now)
  if day.monday() > today { fail calls.invalid("That week hasn't come yet.") }

  // This is read before any copy is saved, so one copy never keeps out another of its kind.
  days = week_of(day)
  taken = Set.of(access.own_reports(db, user, days).map(row => (copy row.1.kind_id, row.1.day)))
  var outcome = Outcome {}
  for (_, original) in reports_of_week_before(db, user, days) {
    report = Report { ..original, day: days_after(original.day, 7), note: "" }
    if reason_to_leave_out(db, user, report, taken, today) is some(reason) {
      outcome.left_out.push(reason)
    } else {
      db.reports.insert(tx.new_id(), Private(tx.user_id, report))
      outcome.copied += 1
      outcome.hours += report.hours
    }
  }

  outcome
}

// `taken` has the kind and day of each report that was in the week before this copying began.
fn reason_to_leave_out(
  db: State,
  user: User,
  report: Report,
  taken: Set<(Text, Date)>,
  today: Date,
) -> Reason? {
  Report { kind_id, day, hours, .. } = report
  if db.kinds.get(kind_id)?.is_retired != false { return :retired }
  if taken.has((kind_id, day)) { return :already_there }
  if day > today { return :not_yet }
  if is_too_old(day, today) { return :too_old }
  if access.own_report_count_on(db, user, day) >= max_reports_a_day { return :too_many_reports }
  if access.own_hours_on(db, user, day) + hours > hours_in_a_day { return :too_many_hours }
  none
}
