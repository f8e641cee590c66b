// Who has been doing each kind of work, and who would like to learn it. These are only queries, so
// looking at the chart can't change anything.
import time { Date }
import server/backend { Now, User }
import ../share/bar { Bar }
import ../share/chart { Chart, Member, Work }
import ../share/period { days_after, Period, three_months_to }
import ./access
import ./account
import ./kinds
import ./state { Kind, State }

// Has each kind of work that isn't retired, in the order of their names.
export query chart(_: User, db: State, now: Now) -> Chart {
  period = three_months_to(db.today(now))
  in_use = db.kinds.all_by(it => it.name).to_list().filter(row => not row.1.is_retired)
  work = in_use.map(((id, kind)) => work_for(db, id, kind, period))
  member_ids = work.flat_map(each_work => each_work.bar.hours.keys() + each_work.learner_ids)
  Chart { period, members: members_for(db, member_ids), work }
}

pub data Quarter { period: Period, bar: Bar }

// The chart has just this kind of work. `earlier` has the rest of the year, with the latest first.
pub data Detail {
  chart: Chart,
  is_retired: Bool,
  wished_since: Map<Text, Date>,
  earlier: List<Quarter>,
}

export query detail(_: User, db: State, now: Now, id: Text) -> Detail {
  (kind, period) = (kinds.find(db, id), three_months_to(db.today(now)))
  (work, earlier) = (work_for(db, id, kind, period), quarters_before(db, id, period))
  earlier_ids = earlier.flat_map(quarter => quarter.bar.hours.keys())
  members = members_for(db, work.bar.hours.keys() + work.learner_ids + earlier_ids)
  Detail {
    chart: Chart { period, members, work: [work] },
    is_retired: kind.is_retired,
    wished_since: wishes_for(db, id),
    earlier,
  }
}

fn quarters_before(db: State, kind_id: Str, latest: Period) -> List<Quarter> {
  var quarters = List<Quarter>(), period = latest
  for _ in 0..3 {
    period = three_months_to(days_after(period.first, -1))
    quarters.push(Quarter { period, bar: access.bar(db, kind_id, period) })
  }

  quarters
}

fn work_for(db: State, id: Str, kind: Kind, period: Period) -> Work {
  learner_ids = wishes_for(db, id).keys()
  Work { id, details: kind.details, bar: access.bar(db, id, period), learner_ids }
}

// Gives the day on which each learner marked this kind, and leaves out those who have left.
fn wishes_for(db: State, kind_id: Str) -> Map<Text, Date> {
  var since = Map<Text, Date>()
  for row in db.wishes.all().under(kind_id) {
    (_, member_id) = row.key()
    if not db.departures.has(member_id) { since[member_id] = row.value().since }
  }

  since
}

fn members_for(db: State, ids: [Text]) -> Map<Text, Member> {
  Map.of(ids, id => {
    (copy id, Member { id, name: account.name_of(db, id), has_left: db.departures.has(id) })
  })
}
