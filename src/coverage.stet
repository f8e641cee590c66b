// Who has been doing each kind of work, and who would like to learn it. These are only queries, so
// looking at the chart can't change anything.
import time { Date }
import server/backend { Now, User }
import ../share/apprenticeship { Apprenticeship, Trained }
import ../share/chart { are_all_named, are_workers_named, Chart, Member, Work }
import ../share/detail { Detail, Quarter }
import ../share/period { days_after, Period, three_months_to }
import ./access
import ./account
import ./chart_specs {
  are_true_apprenticeships, are_true_marks, are_true_members, are_true_quarters, is_learner,
  is_true_chart, is_true_work,
}
import ./kinds
import ./state { Kind, Pairing, PairingKey, State }

// Has each kind of work that isn't retired, in the order of their names.
export query chart(_: User, db: State, now: Now) -> Chart {
  claim succeeds and is_true_chart(db, now, result)
  claim succeeds and every work in result.work { db.kinds.row(work.id)?.is_retired == false }
  claim succeeds and every id: Text {
    if db.kinds.row(id)?.is_retired == false {
      any work in result.work { work.id == id }
    }
  }

  period = three_months_to(db.today(now))
  in_use = db.kinds.all_by(it => it.name).to_list().filter(row => not row.1.is_retired)
  work = in_use.map(((id, kind)) => work_for(db, id, kind, period))
  member_ids = work.flat_map(each_work => each_work.member_ids())
  members = members_for(db, member_ids)
  prove every each_work in work {
    every id in each_work.member_ids() { member_ids.has(id) }
  }

  prove every each_work in work { are_all_named(each_work, members) }
  Chart(period, members, work)
}

export query detail(_: User, db: State, now: Now, id: Text) -> Detail {
  claim succeeds == (db.kinds.row(id) is not none)
  claim if succeeds {
    is_true_chart(db, now, result.chart) and result.chart.work.map(work => work.id) == [id]
  }

  claim if succeeds {
    are_true_quarters(db, id, result.chart.period, result.earlier)
  }

  claim if succeeds { db.kinds.row(id)?.is_retired == result.is_retired }
  claim if succeeds { are_true_marks(db, id, result.trained) }

  detail_for(db, id, kinds.find(db, id), three_months_to(db.today(now)))
}

// This is inline so that the proof in privacy.stet can look inside it.
inline fn detail_for(db: State, id: Str, kind: Kind, period: Period) -> Detail {
  (work, earlier) = (work_for(db, id, kind, period), quarters_before(db, id, period))
  trained = trained_for(db, id)
  member_ids = work.member_ids()
    + earlier.flat_map(quarter => quarter.bar.hours.keys())
    + trained.map(it => copy it.member_id)
    + trained.map(it => copy it.teacher_id)
  members = members_for(db, member_ids)
  prove every quarter in earlier {
    every member_id in quarter.bar.hours.keys() { member_ids.has(member_id) }
  }

  prove every quarter in earlier { are_workers_named(quarter.bar, members) }
  Detail(Chart(period, members, [work]), kind.is_retired, wishes_for(db, id), earlier, trained)
}

fn quarters_before(db: State, kind_id: Str, latest: Period) -> List<Quarter> {
  claim are_true_quarters(db, kind_id, latest, result)

  var quarters = List<Quarter>(), period = latest
  for _ in 0..3 {
    period = three_months_to(days_after(period.first, -1))
    quarters.push(Quarter { period, bar: access.bar(db, kind_id, period) })
  }

  quarters
}

fn work_for(db: State, id: Str, kind: Kind, period: Period) -> Work {
  require period.first <= period.last
  claim result.id == id
    and if identical(db.kinds.row(id), some(kind)) { is_true_work(db, period, result) }

  Work {
    id,
    details: kind.details,
    bar: access.bar(db, id, period),
    learner_ids: wishes_for(db, id).keys(),
    trained_ids: trained_for(db, id)
      .map(it => copy it.member_id)
      .filter(it => not db.departures.has(it)),
    apprenticeships: apprenticeships_for(db, id, period.last),
  }
}

fn apprenticeships_for(db: State, kind_id: Str, today: Date) -> List<Apprenticeship> {
  claim are_true_apprenticeships(db, kind_id, today, result)

  db.pairings.all().under(kind_id).to_list().map(((key, pairing)) => shown(db, key, pairing, today))
}

fn shown(db: State, key: PairingKey, pairing: Pairing, today: Date) -> Apprenticeship {
  waiting_for: List<Text> = match pairing.stage {
    :proposed => [key.1, pairing.teacher_id]
    :learner_agreed => [pairing.teacher_id]
    :teacher_agreed => [key.1]
    :running(_) => []
  }

  progress = access.progress(db, key, pairing, today)
  Apprenticeship { id: pairing.id, terms: pairing.terms(key), waiting_for, progress }
}

fn trained_for(db: State, kind_id: Str) -> List<Trained> {
  claim are_true_marks(db, kind_id, result)

  db.trainings.all().under(kind_id).to_list().map(((key, training)) => {
    Trained { member_id: key.1, teacher_id: training.teacher_id, day: training.day }
  })
}

// Gives the day on which each learner marked this kind, and leaves out those who have left.
fn wishes_for(db: State, kind_id: Str) -> Map<Text, Date> {
  claim every member_id: Text { result.has(member_id) == is_learner(db, kind_id, member_id) }

  var since = Map<Text, Date>()
  for row in db.wishes.all().under(kind_id) {
    invariant every id: Text {
      since.has(id) == (is_learner(db, kind_id, id) and not _rest.rows_left().has((kind_id, id)))
    }

    (_, member_id) = row.key()
    if not db.departures.has(member_id) { since[member_id] = row.value().since }
  }

  since
}

fn members_for(db: State, ids: [Text]) -> Map<Text, Member> {
  claim are_true_members(db, result)
  claim every id in ids { result.has(id) }

  Map.of(ids, id => {
    (copy id, Member { id, name: account.name_of(db, id), has_left: db.departures.has(id) })
  })
}
