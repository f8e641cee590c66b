// What the saved reports add up to. Claims use these, which look at every report and at no index,
// to say what the code has to find. None of it is built.
import time { Date }
import server/private_rows { Private }
import ./state { inside, Report, State }

// The hours in a report, as hundredths, if it's this member's and for this day.
pub spec fn on_day(row: Private<Report>, member_id: Str, day: Date) -> Int {
  if row.owner == member_id and inside(row).day == day { inside(row).hours.units } else { 0 }
}

pub spec fn day_total(db: State, member_id: Str, day: Date) -> Int {
  db.reports.sum(row => on_day(row, member_id, day))
}

// Adding up the rows that a search found gives the whole table's sum, if it found each row that
// adds anything, and found none twice.
pub proof fn found_rows_add_up(
  rows: SpecMap<Text, Private<Report>>,
  found: [(Text, Private<Report>)],
  amount: fn(Private<Report>) -> Int,
) {
  require found.all_distinct(it => it.0)
  require every (id, row) in found { identical(rows.get(id), some(row)) }
  require every id: Text {
    if rows.get(id) is some(row) and amount(row) != 0 {
      any it in found { it.0 == id }
    }
  }

  claim found.sum(it => amount(it.1)) == rows.entry_list().sum(entry => amount(entry.value))

  if found.last() is some((id, _)) {
    found_rows_add_up(rows.without(id), found[..found.size - 1], amount)
  }
}
