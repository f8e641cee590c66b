// The limits on a new report, whether it's made by hand or by copying. Each function gives the
// first limit that the report would break, or none.
//
// The claim on `reports.add`, `copy_rules.is_valid` and the rules on hours check this code. So they
// say the same in their own words, and never call it.
import time { Date }
import server/backend { User }
import ../share/hours { Hours, hours_in_a_day, max_reports_a_day }
import ./access
import ./state { State }

// `count` and `others` are the number and the hours of the member's other reports for that day.
pub type Breach =
  | no_such_kind
  | retired(name: Text)
  | not_yet
  | too_old
  | too_many_reports(count: Int)
  | too_many_hours(others: Hours)

pub fn breach_for_kind(db: State, kind_id: Str) -> Breach? {
  kind = db.kinds.get(kind_id) else return :no_such_kind
  if kind.is_retired { return :retired(kind.details.name) }
  none
}

// For a report that would be added to this day, or moved to it.
pub fn breach_for_day(db: State, user: User, day: Date, hours: Hours, today: Date) -> Breach? {
  if day > today { return :not_yet }

  // A mistyped year would otherwise put the hours where nobody would look for them.
  if day.months_until(today) >= 12 { return :too_old }

  count = access.own_report_count_on(db, user, day)
  if count >= max_reports_a_day { return :too_many_reports(count) }
  breach_for_hours(access.own_hours_on(db, user, day), hours)
}

pub fn breach_for_hours(others: Hours, hours: Hours) -> Breach? {
  if others + hours > hours_in_a_day { return :too_many_hours(others) }
  none
}
