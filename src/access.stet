// Who may see and do what. What only planners may do is marked by `Staff` in each export.
//
// As the claims in main.stet say, only `open_own` and `bar` here can look inside a report, along
// with `State.hours_at`, which gives one total, `State.rules` and the reports' indexes.
import calls
import time { Date }
import server/backend { User }
import server/private_rows { Private }
import ../share/apprenticeship { Progress }
import ../share/bar { Bar, hours_by, hours_in, Stint }
import ../share/hours { Hours }
import ../share/period { Period, three_months_to }
import ./chart_specs
import ./roles { Role }
import ./state { inside, Pairing, PairingKey, Report, State, week_number }
import ./tally

// Returns none if the report is someone else's. No role makes a difference.
pub fn open_own(user: User, stored: Private<Report>) -> read Report? {
  from stored

  claim (result is not none) == (stored.owner == user.id)

  stored.read(private_rows.read_as(user.id))
}

// Someone else's report is refused just as a missing one is, so nobody can tell that it exists.
pub fn own_report(db: State, user: User, id: Str) -> Report {
  claim succeeds == (db.reports.row(id)?.owner == user.id)
  claim if succeeds {
    db.reports.row(id) is some(stored) and result == inside(stored)
  }

  if db.reports.get(id) is some(stored) and open_own(user, stored) is some(report) { return report }
  fail calls.not_found("That report isn't among yours. It may have been deleted.")
}

// The user's reports with their ids, in the order of their days.
pub fn own_reports(db: State, user: User, period: Period) -> List<(Text, Report)> {
  require period.first <= period.last
  claim every (id, report) in result {
    db.reports.row(id) is some(stored) and stored.owner == user.id and report == inside(stored)
  }

  claim every (_, report) in result { period.has(report.day) }
  claim every id: Text {
    if db.reports.row(id) is some(stored)
        and stored.owner == user.id
        and period.has(inside(stored).day) {
      any it in result { it.0 == id }
    }
  }

  rows = db.reports_during(user.id, period)
  rows.filter_map(((id, stored)) => (copy id, copy (try open_own(user, stored))))
}

// The hours that the user has reported for this day.
pub fn own_hours_on(db: State, user: User, day: Date) -> Hours {
  claim result.units == tally.day_total(db, user.id, day)

  found = db.reports_on(user.id, day)
  Hours.units(found.sum(it => (open_own(user, it.1) else panic("it's theirs")).hours.units))
}

pub fn own_report_count_on(db: State, user: User, day: Date) -> Int {
  db.report_count_on(user.id, day)
}

// Any member may see how a kind's hours are divided. This opens everyone's reports, but gives out
// only their totals. Never let a caller choose the period, or they could ask for one day at a time.
pub fn bar(db: State, kind_id: Str, period: Period) -> Bar {
  require period.first <= period.last
  claim tally.is_true_bar(db, kind_id, period, result)

  found = db.reports_in_weeks(kind_id, week_number(period.first), week_number(period.last))
  var stints = List<Stint>()
  for done, (_, stored) in found {
    invariant hours_in(stints) == found[..done].sum(it => tally.in_period(it.1, kind_id, period))
    invariant every member_id: Text {
      hours_by(stints, member_id)
        == found[..done].sum(it => tally.by_member(it.1, kind_id, period, member_id))
    }

    report = stored.read(private_rows.read_as(stored.owner)) else panic("its owner can read it")
    if period.has(report.day) {
      stints.push(Stint { member_id: stored.owner, hours: report.hours })
    }
  }

  proof tally.found_rows_add_up(
    db.reports.contents(),
    found,
    row => tally.in_period(row, kind_id, period),
  )
  prove every member_id: Text {
    hours_by(stints, member_id) == tally.member_total(db, kind_id, period, member_id)
  } by {
    tally.found_rows_add_up(
      db.reports.contents(),
      found,
      row => tally.by_member(row, kind_id, period, member_id),
    )
  }

  Bar.of(stints)
}

// Whether a member has hours on a kind's current bar, which any member can see.
pub fn is_on_bar(db: State, kind_id: Str, member_id: Str, today: Date) -> Bool {
  claim result == (tally.member_total(db, kind_id, three_months_to(today), member_id) > 0)

  db.hours_at(kind_id, member_id, three_months_to(today)) > 0
}

// ## Apprenticeships

pub type Side = learner | teacher

// Nobody can agree for another, whatever their role.
pub fn side_of(user: User, key: PairingKey, pairing: Pairing) -> Side {
  if user.id == key.1 { return :learner }
  if user.id == pairing.teacher_id { return :teacher }
  fail calls.forbidden("Only the learner and the teacher can agree, each for themselves.")
}

pub fn check_may_sign_off(user: User, pairing: Pairing) {
  if user.id != pairing.teacher_id { fail calls.forbidden("Only the teacher can sign this off.") }
}

pub fn check_may_remove_mark(user: User, member_id: Str) {
  if user.id != member_id and user.role < Role.planner.rank() {
    fail calls.forbidden("Only the trained member or a planner can remove this mark.")
  }
}

pub fn check_may_end(user: User, key: PairingKey, pairing: Pairing) {
  if not state.is_in_pair(user.id, key, pairing) and user.role < Role.planner.rank() {
    fail calls.forbidden("Only the learner, the teacher or a planner can end this.")
  }
}

// Any member may see this one total of a learner's, once they and their teacher have agreed. It's
// none until then.
pub fn progress(db: State, key: PairingKey, pairing: Pairing, today: Date) -> Progress? {
  claim chart_specs.is_true_progress(db, key, pairing, today, result)

  :running(started) = pairing.stage else return none
  hours = db.hours_at(key.0, key.1, Period { first: started, last: today })
  Progress.of(pairing.terms(key), started, today, hours)
}
