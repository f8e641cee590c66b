// Proves that the queries which read everyone's reports tell nothing of them but their totals,
// which are those of the bars and of running apprenticeships. The last two functions each run a
// query on two sets of reports. Nothing calls this code.
import time { Date }
import server/backend { Now, User }
import server/private_rows { Private }
import ../share/apprenticeship { Apprenticeship }
import ../share/bar { Bar }
import ../share/period { Period }
import ./chart_specs { are_true_apprenticeships }
import ./coverage
import ./state { inside, PairingKey, Report, State }
import ./tally { is_true_bar, learned, member_total }

spec fn differ_only_in_reports(db: State, other: State) -> Bool {
  identical(other, State { ..db, reports: other.reports })
}

// Each member has as many hours at each kind of work in both.
spec fn have_same_totals(db: State, other: State, period: Period) -> Bool {
  every kind_id: Text {
    every member_id: Text {
      member_total(db, kind_id, period, member_id)
        == member_total(other, kind_id, period, member_id)
    }
  }
}

// Each learner whose apprenticeship is running has as many hours toward it in both.
spec fn have_same_progress(db: State, other: State, today: Date) -> Bool {
  every key: PairingKey {
    if db.pairings.row(key)?.stage is some(:running(started)) {
      learned(db, key, started, today) == learned(other, key, started, today)
    }
  }
}

// A report's note makes no difference to a period's totals. Nor does its day, unless that moves
// into the period or out of it.
pub fn totals_ignore_day_and_note(
  edit db: State,
  id: Text,
  take changed: Private<Report>,
  period: Period,
) -> ProofOnly<Bool> {
  claim result

  saved = db.reports.get(id) else return proof_only(true)
  spec (was, now) = (inside(saved), inside(changed))
  spec is_alike = changed.owner == saved.owner
    and now.kind_id == was.kind_id
    and now.hours == was.hours
    and period.has(now.day) == period.has(was.day)
  spec before = db
  db.reports.put(id, changed)
  proof_only(not is_alike or have_same_totals(before, db, period))
}

// `identical` compares the order of a bar's workers too, which `==` wouldn't.
proof fn same_totals_give_one_bar(
  db: State,
  other: State,
  kind_id: Text,
  period: Period,
  bar: Bar,
  other_bar: Bar,
) {
  require have_same_totals(db, other, period)
  require is_true_bar(db, kind_id, period, bar) and is_true_bar(other, kind_id, period, other_bar)
  claim identical(bar, other_bar)

  maps_go_by_entries()
  prove every id: Text { bar.hours_of(id).units == other_bar.hours_of(id).units } by {
    prove member_total(db, kind_id, period, id) == member_total(other, kind_id, period, id)
  }

  prove every id: Text { bar.hours.get(id) == other_bar.hours.get(id) } by {
    prove bar.hours_of(id).units == other_bar.hours_of(id).units
  }

  prove every id: Text { bar.hours.has(id) == other_bar.hours.has(id) }
  same_members_sorted(bar.hours.keys(), other_bar.hours.keys(), (a, b) => a < b)
  prove identical(bar.hours.entry_list(), other_bar.hours.entry_list())
}

proof fn same_progress_gives_one_list(
  db: State,
  other: State,
  kind_id: Text,
  today: Date,
  listed: List<Apprenticeship>,
  other_listed: List<Apprenticeship>,
) {
  require differ_only_in_reports(db, other) and have_same_progress(db, other, today)
  require are_true_apprenticeships(db, kind_id, today, listed)
  require are_true_apprenticeships(other, kind_id, today, other_listed)
  claim identical(listed, other_listed)

  (ids, other_ids) =
    (listed.map(it => it.terms.learner_id), other_listed.map(it => it.terms.learner_id))
  same_members_sorted(ids, other_ids, (a, b) => a < b)
}

pub fn chart_tells_only_totals(user: User, db: State, other: State, now: Now) -> ProofOnly<Bool>
    fails nothing {
  claim result

  first = coverage.chart(user, db, now) catch _ { return proof_only(false) }
  second = coverage.chart(user, other, now) catch _ { return proof_only(false) }
  spec is_alike = differ_only_in_reports(db, other)
    and have_same_totals(db, other, first.period)
    and have_same_progress(db, other, first.period.last)
  prove if is_alike { identical(first, second) } by {
    prove first.period == second.period
    prove first.work.size == second.work.size
    prove every i in 0..first.work.size { first.work[i].id == second.work[i].id }
    prove every i, work in first.work { identical(work.bar, second.work[i].bar) } by {
      same_totals_give_one_bar(db, other, work.id, first.period, work.bar, second.work[i].bar)
    }

    prove every i, work in first.work { identical(work.learner_ids, second.work[i].learner_ids) }
    prove every i, work in first.work { identical(work.trained_ids, second.work[i].trained_ids) }
    prove every i, work in first.work {
      identical(work.apprenticeships, second.work[i].apprenticeships)
    } by {
      same_progress_gives_one_list(
        db,
        other,
        work.id,
        first.period.last,
        work.apprenticeships,
        second.work[i].apprenticeships,
      )
    }

    prove identical(first.work, second.work)
  }

  proof_only(not is_alike or identical(first, second))
}

// A refusal could tell something too, so it's compared as a reply is.
type Outcome<T, E> = replied(T) | refused(E)

inline fn outcome<T, E>(query: fn() -> T fails E) -> Outcome<T, E> {
  :replied(query() catch refusal { return :refused(refusal) })
}

pub fn detail_tells_only_totals(
  user: User,
  db: State,
  other: State,
  now: Now,
  id: Text,
) -> ProofOnly<Bool> fails nothing {
  claim result

  first = outcome(() => coverage.detail(user, db, now, id))
  second = outcome(() => coverage.detail(user, other, now, id))
  (:replied(a), :replied(b)) = (first, second)
    else return proof_only(not differ_only_in_reports(db, other) or identical(first, second))

  spec is_alike = differ_only_in_reports(db, other)
    and have_same_totals(db, other, a.chart.period)
    and have_same_progress(db, other, a.chart.period.last)
    and every quarter in a.earlier { have_same_totals(db, other, quarter.period) }
  prove if is_alike { identical(a, b) } by {
    prove a.chart.period == b.chart.period
    same_totals_give_one_bar(
      db,
      other,
      id,
      a.chart.period,
      a.chart.work[0].bar,
      b.chart.work[0].bar,
    )
    prove identical(a.chart.work[0].learner_ids, b.chart.work[0].learner_ids)
    prove identical(a.chart.work[0].trained_ids, b.chart.work[0].trained_ids)
    same_progress_gives_one_list(
      db,
      other,
      id,
      a.chart.period.last,
      a.chart.work[0].apprenticeships,
      b.chart.work[0].apprenticeships,
    )
    prove identical(a.chart.work, b.chart.work)
    prove a.earlier[0].period == b.earlier[0].period
    prove a.earlier[1].period == b.earlier[1].period
    prove a.earlier[2].period == b.earlier[2].period
    prove every i, quarter in a.earlier { identical(quarter.bar, b.earlier[i].bar) } by {
      same_totals_give_one_bar(db, other, id, quarter.period, quarter.bar, b.earlier[i].bar)
    }

    prove identical(a.earlier, b.earlier)
    prove identical(a.trained, b.trained)
    prove identical(a.chart.members, b.chart.members)
    prove identical(a.wished_since, b.wished_since)
  }

  proof_only(not is_alike or identical(first, second))
}
