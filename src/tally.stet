// What the saved reports add up to. Claims use these, which look at every report and at no index,
// to say what the code has to find. None of it is built.
import time { Date }
import server/private_rows { Private }
import ../share/bar { Bar, is_in_order_of_ids, units_in }
import ../share/period { Period }
import ./state { inside, PairingKey, Report, ReportRow, State }

// The hours in a report, as hundredths, if it's this member's and for this day.
pub spec fn on_day(row: Private<Report>, member_id: Str, day: Date) -> Int {
  if row.owner == member_id and inside(row).day == day { inside(row).hours.units } else { 0 }
}

pub spec fn day_total(db: State, member_id: Str, day: Date) -> Int {
  db.reports.sum(row => on_day(row, member_id, day))
}

pub spec fn is_of_kind_in_period(row: Private<Report>, kind_id: Str, period: Period) -> Bool {
  inside(row).kind_id == kind_id and period.first <= inside(row).day <= period.last
}

pub spec fn in_period(row: Private<Report>, kind_id: Str, period: Period) -> Int {
  if is_of_kind_in_period(row, kind_id, period) { inside(row).hours.units } else { 0 }
}

pub spec fn by_member(row: Private<Report>, kind_id: Str, period: Period, member_id: Str) -> Int {
  if row.owner == member_id { in_period(row, kind_id, period) } else { 0 }
}

// Everyone's hours at one kind of work.
pub spec fn kind_total(db: State, kind_id: Str, period: Period) -> Int {
  db.reports.sum(row => in_period(row, kind_id, period))
}

// One member's part of that.
pub spec fn member_total(db: State, kind_id: Str, period: Period, member_id: Str) -> Int {
  db.reports.sum(row => by_member(row, kind_id, period, member_id))
}

// Whether the bar has each member's saved hours, and nothing else that could tell of their reports.
pub spec fn is_true_bar(db: State, kind_id: Str, period: Period, bar: Bar) -> Bool {
  units_in(bar) == kind_total(db, kind_id, period)
    and every member_id: Text {
      bar.hours_of(member_id).units == member_total(db, kind_id, period, member_id)
    }
    and every _, hours in bar.hours { hours > 0 }
    and is_in_order_of_ids(bar.hours)
}

// A learner's hours toward their goal.
pub spec fn learned(db: State, key: PairingKey, started: Date, today: Date) -> Int {
  member_total(db, key.0, Period { first: started, last: today }, key.1)
}

// This is the brief's rule. It adds the tie to the saved reports, and so covers each bar that the
// server sends, whereas the lemma in share/bar.stet only knows of the stints that it's given.
pub proof fn fragile_exactly_when_one_saved_over_half(
  db: State,
  kind_id: Text,
  period: Period,
  bar: Bar,
) {
  require is_true_bar(db, kind_id, period, bar)

  spec all_hours = kind_total(db, kind_id, period)
  claim bar.is_fragile()
    == any member_id: Text { 2 * member_total(db, kind_id, period, member_id) > all_hours }
  claim if bar.rests_on() is some(member_id) {
    2 * member_total(db, kind_id, period, member_id) > all_hours
  }
}

// ## For the proofs

// Adding up the rows that a search found gives the whole table's sum, if it found each row that
// adds anything, and found none twice.
pub proof fn found_rows_add_up(
  rows: SpecMap<Text, Private<Report>>,
  found: [ReportRow],
  amount: fn(Private<Report>) -> Int,
) {
  require found.all_distinct(it => it.0)
  require every (id, row) in found { identical(rows.get(id), some(row)) }
  require every id: Text {
    if rows.get(id) is some(row) and amount(row) != 0 {
      any it in found { it.0 == id }
    }
  }

  claim found.sum(it => amount(it.1)) == rows.entry_list().sum(entry => amount(entry.value))

  if found.last() is some((id, row)) {
    (rest, others) = (found[..found.size - 1], rows.without(id))
    found_rows_add_up(others, rest, amount)
    prove found.sum(it => amount(it.1)) == rest.sum(it => amount(it.1)) + amount(row)
    map_sum_without(rows.entry_list(), id, entry => amount(entry.value))
  }
}
