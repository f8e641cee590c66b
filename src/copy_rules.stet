// What copying a week has to do, in terms of the saved reports. The claims in copying.stet use
// these. None of it is built.
import time { Date }
import server/private_rows { Private }
import ../share/hours { Hours }
import ./reports { is_within_a_year }
import ./state { inside, Report, State }
import ./tally

spec fn is_a_week_later(day: Date, earlier: Date) -> Bool {
  day.day_number() == earlier.day_number() + 7
}

// Whether this is the member's, and for one of the seven days before this Monday.
spec fn is_original(row: Private<Report>, member_id: Text, monday: Date) -> Bool {
  row.owner == member_id and 1 <= monday.day_number() - inside(row).day.day_number() <= 7
}

pub spec fn are_the_originals(
  db: State,
  found: [(Text, Report)],
  member_id: Text,
  monday: Date,
) -> Bool {
  every (id, report) in found {
    db.reports.row(id) is some(row)
      and is_original(row, member_id, monday)
      and inside(row) == report
  }
    and every id: Text {
      if db.reports.row(id) is some(row) and is_original(row, member_id, monday) {
        any it in found { it.0 == id }
      }
    }
}

spec fn is_copy_of(row: Private<Report>, original: Private<Report>) -> Bool {
  (new, was) = (inside(row), inside(original))
  row.owner == original.owner
    and new.kind_id == was.kind_id
    and new.hours == was.hours
    and is_a_week_later(new.day, was.day)
    and new.note == ""
}

pub spec fn has_work(db: State, member_id: Text, kind_id: Text, day: Date) -> Bool {
  any id: Text {
    db.reports.row(id) is some(row)
      and row.owner == member_id
      and inside(row).kind_id == kind_id
      and inside(row).day == day
  }
}

// Whether this could be reported by hand.
pub spec fn is_valid(
  db: State,
  member_id: Text,
  kind_id: Text,
  hours: Hours,
  day: Date,
  today: Date,
) -> Bool {
  db.kinds.row(kind_id)?.is_retired == false
    and day <= today
    and is_within_a_year(day, today)
    and tally.day_total(db, member_id, day) + hours.units <= 2400
    and db.day_count(member_id, day) < 50
}

pub spec fn can_be_copied(db: State, member_id: Text, original: Report, today: Date) -> Bool {
  Report { kind_id, hours, .. } = original
  day = original.day.plus_days(7) else return false
  is_valid(db, member_id, kind_id, hours, day, today) and not has_work(db, member_id, kind_id, day)
}

pub spec fn has_nothing_to_copy(db: State, member_id: Text, monday: Date, today: Date) -> Bool {
  every id: Text {
    if db.reports.row(id) is some(row) and is_original(row, member_id, monday) {
      not can_be_copied(db, member_id, inside(row), today)
    }
  }
}

pub spec fn keeps_every_report(before: State, after: State) -> Bool {
  identical(after, State { ..before, reports: after.reports }) and every id: Text {
    if before.reports.row(id) is some(row) { identical(after.reports.row(id), some(row)) }
  }
}

pub spec fn adds_only_copies(
  before: State,
  after: State,
  member_id: Text,
  monday: Date,
  today: Date,
) -> Bool {
  every id: Text {
    if after.reports.row(id) is some(row) and before.reports.row(id) is none {
      any original_id: Text {
        before.reports.row(original_id) is some(original)
          and is_original(original, member_id, monday)
          and is_copy_of(row, original)
          and can_be_copied(before, member_id, inside(original), today)
      }
    }
  }
}

// The rules in state.stet ask for this.
pub spec fn overfills_no_day(before: State, after: State, member_id: Text, today: Date) -> Bool {
  every id: Text {
    if after.reports.row(id) is some(row) and before.reports.row(id) is none {
      row.owner == member_id
        and inside(row).day <= today
        and tally.day_total(after, member_id, inside(row).day) <= 2400
        and after.day_count(member_id, inside(row).day) <= 50
    }
  }
}

pub spec fn frees_no_room(before: State, after: State, member_id: Text) -> Bool {
  every day: Date {
    tally.day_total(after, member_id, day) >= tally.day_total(before, member_id, day)
      and after.day_count(member_id, day) >= before.day_count(member_id, day)
  }
}

pub proof fn more_reports_allow_no_more(
  before: State,
  after: State,
  member_id: Text,
  original: Report,
  today: Date,
) {
  require keeps_every_report(before, after) and frees_no_room(before, after, member_id)
  claim if can_be_copied(after, member_id, original, today) {
    can_be_copied(before, member_id, original, today)
  }
}
