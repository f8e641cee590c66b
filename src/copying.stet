// Copies a member's reports from one week to the next. Nothing here takes a member's id, so nobody
// can copy another's.
import calls
import time { Date }
import server/backend { Tx, User }
import server/private_rows { Private }
import ../share/hours { Hours }
import ../share/period { days_after, Period, week_of }
import ./access
import ./copy_rules {
  adds_only_copies, are_the_originals, can_be_copied, frees_no_room, has_nothing_to_copy, has_work,
  is_valid, keeps_every_report, more_reports_allow_no_more, overfills_no_day,
}
import ./report_limits { Breach, breach_for_day, breach_for_kind }
import ./reports { reports_of_week_before }
import ./state { inside, Report, State }
import ./tally

// Why a report isn't copied. Apart from `already_there`, it would be refused by hand too.
pub type Reason = retired | already_there | not_yet | too_old | too_many_reports | too_many_hours

// `left_out` has a reason for each report that wasn't copied.
pub data Outcome { copied: Int = 0, hours: Hours = 0, left_out: List<Reason> = [] }

spec fn is_true_count(before: State, after: State, outcome: Outcome) -> Bool {
  outcome.copied == after.reports.sum_change(before.reports, _ => 1)
    and outcome.hours.units
      == after.reports.sum_change(before.reports, row => inside(row).hours.units)
}

// Copies onto the week that has this day, from the one before it.
export mutation copy_week_before(user: User, edit db: State, edit tx: Tx, day: Date) -> Outcome {
  spec now = (old db).today(old tx.now)
  claim succeeds == (day.monday() <= now)
  claim keeps_every_report(old db, db)
  claim adds_only_copies(old db, db, user.id, day.monday(), now)
  claim overfills_no_day(old db, db, user.id, now)
  claim if succeeds { is_true_count(old db, db, result) }

  // Changes are saved one at a time, so these two say that a second copying adds nothing.
  claim if succeeds { has_nothing_to_copy(db, user.id, day.monday(), now) }
  claim if has_nothing_to_copy(old db, user.id, day.monday(), now) {
    every id: Text { identical(db.reports.row(id), (old db).reports.row(id)) }
  }

  today = db.today(tx.now)
  if day.monday() > today { fail calls.invalid("That week hasn't come yet.") }

  // This is read before any copy is saved, so one copy never keeps out another of its kind.
  days = week_of(day)
  taken = work_during(db, user, days)
  originals = reports_of_week_before(db, user, days)
  prove are_the_originals(db, originals, user.id, day.monday())

  var outcome = Outcome {}
  for done, (_, original) in originals {
    invariant keeps_every_report(old db, db)
    invariant frees_no_room(old db, db, user.id)
    invariant overfills_no_day(old db, db, user.id, today)
    invariant adds_only_copies(old db, db, user.id, day.monday(), today)
    invariant is_true_count(old db, db, outcome)
    invariant every (_, tried) in originals[..done] { not can_be_copied(db, user.id, tried, today) }

    spec before = db
    report = Report { ..original, day: days_after(original.day, 7), note: "" }
    if reason_to_leave_out(db, user, report, taken, today) is some(reason) {
      outcome.left_out.push(reason)
    } else {
      save(edit db, tx.new_id(), user.id, report)
      outcome.copied += 1
      outcome.hours += report.hours
    }

    prove not can_be_copied(db, user.id, original, today) by {
      more_reports_allow_no_more(old db, db, user.id, original, today)
    }

    prove every (_, tried) in originals[..done] {
      not can_be_copied(db, user.id, tried, today)
    } by {
      more_reports_allow_no_more(before, db, user.id, tried, today)
    }
  }

  outcome
}

// This stands apart from the loop so that the proof can take one copy at a time.
fn save(edit db: State, id: Text, member_id: Text, report: Report) {
  claim keeps_every_report(old db, db) and db.reports.differs_only_at(old db.reports, id)
  claim (old db).reports.row(id) is none
    and db.reports.row(id) is some(row)
    and row.owner == member_id
    and inside(row) == report
  claim every day: Date {
    added = if day == report.day { report.hours.units } else { 0 }
    tally.day_total(db, member_id, day) == tally.day_total(old db, member_id, day) + added
  }

  claim every day: Date {
    0
      <= db.day_count(member_id, day) - (old db).day_count(member_id, day)
      <= if day == report.day { 1 } else { 0 }
  }

  claim is_true_count(old db, db, Outcome { copied: 1, hours: report.hours })

  db.reports.insert(id, Private(member_id, report))
}

// The kind and day of each of the user's reports.
fn work_during(db: State, user: User, days: Period) -> Set<(Text, Date)> {
  claim every kind_id: Text {
    every day: Date {
      result.has((kind_id, day)) == (days.has(day) and has_work(db, user.id, kind_id, day))
    }
  }

  Set.of(access.own_reports(db, user, days).map(row => (copy row.1.kind_id, row.1.day)))
}

// `taken` has the kind and day of each report that was in the week before this copying began.
fn reason_to_leave_out(
  db: State,
  user: User,
  report: Report,
  taken: Set<(Text, Date)>,
  today: Date,
) -> Reason? {
  claim (result is none)
    == (is_valid(db, user.id, report.kind_id, report.hours, report.day, today)
      and not taken.has((report.kind_id, report.day)))

  Report { kind_id, day, hours, .. } = report
  if breach_for_kind(db, kind_id) is some(breach) { return reason_for(breach) }
  if taken.has((kind_id, day)) { return :already_there }
  reason_for(try breach_for_day(db, user, day, hours, today))
}

table reason_for(breach: Breach) -> Reason {
  :no_such_kind or :retired(_) => :retired
  :not_yet                     => :not_yet
  :too_old                     => :too_old
  :too_many_reports(_)         => :too_many_reports
  :too_many_hours(_)           => :too_many_hours
}
