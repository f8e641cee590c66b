// What the saved reports add up to. Claims use these, which look at every report and at no index,
// to say what the code has to find. None of it is built.
import time { Date }
import server/private_rows { Private }
import ../share/apprenticeship { Apprenticeship, Progress, Terms }
import ../share/bar { Bar, is_in_order_of_ids, units_in }
import ../share/period { Period }
import ./state { inside, Pairing, PairingKey, Report, ReportRow, State, week_number }

// The hours in a report, as hundredths, if it's this member's and for this day.
pub spec fn on_day(row: Private<Report>, member_id: Str, day: Date) -> Int {
  if row.owner == member_id and inside(row).day == day { inside(row).hours.units } else { 0 }
}

pub spec fn day_total(db: State, member_id: Str, day: Date) -> Int {
  db.reports.sum(row => on_day(row, member_id, day))
}

pub spec fn is_for(row: Private<Report>, kind_id: Str, period: Period) -> Bool {
  inside(row).kind_id == kind_id and period.first <= inside(row).day <= period.last
}

pub spec fn in_period(row: Private<Report>, kind_id: Str, period: Period) -> Int {
  if is_for(row, kind_id, period) { inside(row).hours.units } else { 0 }
}

pub spec fn by_member(row: Private<Report>, kind_id: Str, period: Period, member_id: Str) -> Int {
  if row.owner == member_id { in_period(row, kind_id, period) } else { 0 }
}

// Everyone's hours at one kind of work.
pub spec fn kind_total(db: State, kind_id: Str, period: Period) -> Int {
  db.reports.sum(row => in_period(row, kind_id, period))
}

// One member's part of that.
pub spec fn member_total(db: State, kind_id: Str, period: Period, member_id: Str) -> Int {
  db.reports.sum(row => by_member(row, kind_id, period, member_id))
}

// Whether the bar has each member's saved hours, and nothing else that could tell of their reports.
pub spec fn is_true_bar(db: State, kind_id: Str, period: Period, bar: Bar) -> Bool {
  units_in(bar) == kind_total(db, kind_id, period)
    and every member_id: Text {
      bar.hours_of(member_id).units == member_total(db, kind_id, period, member_id)
    }
    and every _, hours in bar.hours { hours > 0 }
    and is_in_order_of_ids(bar.hours)
}

// A learner's hours toward their goal.
pub spec fn learned(db: State, key: PairingKey, started: Date, today: Date) -> Int {
  member_total(db, key.0, Period { first: started, last: today }, key.1)
}

pub spec fn is_true_progress(
  db: State,
  key: PairingKey,
  pairing: Pairing,
  today: Date,
  shown: Progress?,
) -> Bool {
  :running(started) = pairing.stage else return shown is none
  (hours, due) = (learned(db, key, started, today), started.day_number() + 7 * pairing.weeks)
  shown is some(progress)
    and progress.hours.units == hours
    and progress.due.day_number() == due
    and progress.is_overdue == (today.day_number() > due and hours < pairing.goal.units)
}

// Whether these are just a kind's open apprenticeships, in the order of their learners' ids.
pub spec fn are_true_apprenticeships(
  db: State,
  kind_id: Text,
  today: Date,
  listed: [Apprenticeship],
) -> Bool {
  learner_ids = listed.map(it => it.terms.learner_id)
  every it in listed { is_true_apprenticeship(db, kind_id, today, it) }
    and every id: Text {
      learner_ids.has(id) == (db.pairings.row((kind_id, id)) is not none)
    }
    and learner_ids.strictly_sorted((a, b) => a < b)
}

pub spec fn is_true_apprenticeship(
  db: State,
  kind_id: Text,
  today: Date,
  it: Apprenticeship,
) -> Bool {
  Terms { learner_id, teacher_id, goal, weeks } = it.terms
  saved = db.pairings.row((kind_id, learner_id)) else return false
  awaits_learner = saved.stage is :proposed | :teacher_agreed
  awaits_teacher = saved.stage is :proposed | :learner_agreed
  saved == Pairing { id: it.id, teacher_id, goal, weeks, stage: saved.stage }
    and it.waiting_for
      == (if awaits_learner { [learner_id] } else { [] })
        + (if awaits_teacher { [teacher_id] } else { [] })
    and is_true_progress(db, (kind_id, learner_id), saved, today, it.progress)
}

// This is the brief's rule, in terms of what's saved.
pub proof fn fragile_exactly_when_one_saved_over_half(
  db: State,
  kind_id: Text,
  period: Period,
  bar: Bar,
) {
  require is_true_bar(db, kind_id, period, bar)

  spec all_hours = kind_total(db, kind_id, period)
  claim bar.is_fragile()
    == any member_id: Text { 2 * member_total(db, kind_id, period, member_id) > all_hours }
  claim if bar.rests_on() is some(member_id) {
    2 * member_total(db, kind_id, period, member_id) > all_hours
  }
}

// ## For the proofs

// Adding up the rows that a search found gives the whole table's sum, if it found each row that
// adds anything, and found none twice.
pub proof fn found_rows_add_up(
  rows: SpecMap<Text, Private<Report>>,
  found: [ReportRow],
  amount: fn(Private<Report>) -> Int,
) {
  require found.all_distinct(it => it.0)
  require every (id, row) in found { identical(rows.get(id), some(row)) }
  require every id: Text {
    if rows.get(id) is some(row) and amount(row) != 0 {
      any it in found { it.0 == id }
    }
  }

  claim found.sum(it => amount(it.1)) == rows.entry_list().sum(entry => amount(entry.value))

  if found.last() is some((id, row)) {
    (rest, others) = (found[..found.size - 1], rows.without(id))
    found_rows_add_up(others, rest, amount)
    prove found.sum(it => amount(it.1)) == rest.sum(it => amount(it.1)) + amount(row)
    map_sum_without(rows.entry_list(), id, entry => amount(entry.value))
  }
}

// Whether these are just a kind's reports from one week until before another, with none twice.
pub spec fn are_just_those(
  db: State,
  found: [ReportRow],
  kind_id: Str,
  from: Int,
  until: Int,
) -> Bool {
  found.all_distinct(it => it.0)
    and every (id, row) in found {
      identical(db.reports.row(id), some(row)) and is_among(row, kind_id, from, until)
    }
    and every id: Text {
      if db.reports.row(id) is some(row) and is_among(row, kind_id, from, until) {
        any it in found { it.0 == id }
      }
    }
}

pub spec fn is_among(row: Private<Report>, kind_id: Str, from: Int, until: Int) -> Bool {
  inside(row).kind_id == kind_id and from <= week_number(inside(row).day) < until
}

// Whether these are just a member's reports from one day until before another, by day number.
pub spec fn are_just_theirs(
  db: State,
  found: [ReportRow],
  member_id: Str,
  from: Int,
  until: Int,
) -> Bool {
  every (id, row) in found {
    identical(db.reports.row(id), some(row)) and is_theirs(row, member_id, from, until)
  }
    and every id: Text {
      if db.reports.row(id) is some(row) and is_theirs(row, member_id, from, until) {
        any it in found { it.0 == id }
      }
    }
}

pub spec fn is_theirs(row: Private<Report>, member_id: Str, from: Int, until: Int) -> Bool {
  row.owner == member_id and from <= inside(row).day.day_number() < until
}
