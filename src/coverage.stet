// Who has been doing each kind of work, and who would like to learn it. These are only queries, so
// looking at the chart can't change anything.
import server/backend { Now, User }
import ../share/chart { Chart, Member, Work }
import ../share/period { Period, three_months_to }
import ./access
import ./account
import ./state { Kind, State }

// Has each kind of work that isn't retired, in the order of their names.
export query chart(_: User, db: State, now: Now) -> Chart {
  period = three_months_to(db.today(now))
  in_use = db.kinds.all_by(it => it.name).to_list().filter(row => not row.1.is_retired)
  work = in_use.map(((id, kind)) => work_for(db, id, kind, period))
  Chart { period, members: members_in(db, work), work }
}

fn work_for(db: State, id: Str, kind: Kind, period: Period) -> Work {
  wishing_ids = db.wishes.all().under(id).keys().map(key => copy key.1)
  learner_ids = wishing_ids.filter(member_id => not db.departures.has(member_id))
  Work { id, details: kind.details, bar: access.bar(db, id, period), learner_ids }
}

fn members_in(db: State, all_work: [Work]) -> Map<Text, Member> {
  var members = Map<Text, Member>()
  for work in all_work {
    for id in work.bar.hours.keys() + work.learner_ids {
      members[id] = Member { id, name: account.name_of(db, id), has_left: db.departures.has(id) }
    }
  }

  members
}
