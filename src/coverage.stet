// Who has been doing each kind of work, and who would like to learn it. These are only queries, so
// looking at the chart can't change anything.
import time { Date }
import server/backend { Now, User }
import ../share/apprenticeship { Apprenticeship, Trained }
import ../share/bar { Bar }
import ../share/chart { are_all_named, are_workers_named, Chart, Member, Work }
import ../share/detail { Detail, Quarter }
import ../share/period { days_after, is_in_three_months_to, Period, three_months_to }
import ./access
import ./account
import ./kinds
import ./state { Kind, Pairing, PairingKey, State, Training }
import ./tally

spec fn is_true_chart(db: State, now: Moment, chart: Chart) -> Bool {
  is_three_months_to(db.today(now), chart.period)
    and every work in chart.work { is_true_work(db, chart.period, work) }
    and are_true_members(db, chart.members)
}

spec fn is_three_months_to(last: Date, period: Period) -> Bool {
  period.last == last and every day: Date { period.has(day) == is_in_three_months_to(last, day) }
}

spec fn is_true_work(db: State, period: Period, work: Work) -> Bool {
  db.kinds.row(work.id)?.details == work.details
    and tally.is_true_bar(db, work.id, period, work.bar)
    and every member_id: Text {
      work.learner_ids.has(member_id) == is_learner(db, work.id, member_id)
    }
    and work.learner_ids.all_distinct(id => id)
    and are_true_trained_ids(db, work.id, work.trained_ids)
    and tally.are_true_apprenticeships(db, work.id, period.last, work.apprenticeships)
}

spec fn are_true_trained_ids(db: State, kind_id: Text, ids: [Text]) -> Bool {
  every id: Text {
    ids.has(id) == (db.trainings.row((kind_id, id)) is not none and db.departures.row(id) is none)
  }
}

spec fn are_true_marks(db: State, kind_id: Text, marks: [Trained]) -> Bool {
  every it in marks {
    db.trainings.row((kind_id, it.member_id)) == Training { teacher_id: it.teacher_id, day: it.day }
  }
    and every id: Text {
      if db.trainings.row((kind_id, id)) is not none {
        any it in marks { it.member_id == id }
      }
    }
}

// No day is in two bars, or between them.
spec fn are_true_quarters(db: State, kind_id: Str, latest: Period, earlier: [Quarter]) -> Bool {
  earlier.size == 3 and every i, quarter in earlier {
    next = if i == 0 { latest } else { earlier[i - 1].period }
    quarter.period.last.day_number() + 1 == next.first.day_number()
      and is_three_months_to(quarter.period.last, quarter.period)
      and tally.is_true_bar(db, kind_id, quarter.period, quarter.bar)
  }
}

spec fn is_learner(db: State, kind_id: Text, member_id: Text) -> Bool {
  db.wishes.row((kind_id, member_id)) is not none and db.departures.row(member_id) is none
}

spec fn are_true_members(db: State, members: Map<Text, Member>) -> Bool {
  every id, member in members {
    member.id == id
      and member.name == (db.names.row(id) else "")
      and member.has_left == (db.departures.row(id) is not none)
  }
}

// Has each kind of work that isn't retired, in the order of their names.
export query chart(_: User, db: State, now: Now) -> Chart {
  claim succeeds and is_true_chart(db, now, result)
  claim succeeds and every work in result.work { db.kinds.row(work.id)?.is_retired == false }
  claim succeeds and every id: Text {
    if db.kinds.row(id)?.is_retired == false {
      any work in result.work { work.id == id }
    }
  }

  period = three_months_to(db.today(now))
  in_use = db.kinds.all_by(it => it.name).to_list().filter(row => not row.1.is_retired)
  work = in_use.map(((id, kind)) => work_for(db, id, kind, period))
  member_ids = work.flat_map(each_work => each_work.member_ids())
  members = members_for(db, member_ids)
  prove every each_work in work {
    every id in each_work.member_ids() { member_ids.has(id) }
  }

  prove every each_work in work { are_all_named(each_work, members) }
  Chart(period, members, work)
}

export query detail(_: User, db: State, now: Now, id: Text) -> Detail {
  claim succeeds == (db.kinds.row(id) is not none)
  claim if succeeds {
    is_true_chart(db, now, result.chart) and result.chart.work.map(work => work.id) == [id]
  }

  claim if succeeds {
    are_true_quarters(db, id, result.chart.period, result.earlier)
  }

  claim if succeeds { db.kinds.row(id)?.is_retired == result.is_retired }
  claim if succeeds { are_true_marks(db, id, result.trained) }

  detail_for(db, id, kinds.find(db, id), three_months_to(db.today(now)))
}

// This is inline so that the proof in privacy.stet can look inside it.
inline fn detail_for(db: State, id: Str, kind: Kind, period: Period) -> Detail {
  (work, earlier) = (work_for(db, id, kind, period), quarters_before(db, id, period))
  trained = trained_for(db, id)
  member_ids = work.member_ids()
    + earlier.flat_map(quarter => quarter.bar.hours.keys())
    + trained.map(it => copy it.member_id)
    + trained.map(it => copy it.teacher_id)
  members = members_for(db, member_ids)
  prove every quarter in earlier {
    every member_id in quarter.bar.hours.keys() { member_ids.has(member_id) }
  }

  prove every quarter in earlier { are_workers_named(quarter.bar, members) }
  Detail(Chart(period, members, [work]), kind.is_retired, wishes_for(db, id), earlier, trained)
}

fn quarters_before(db: State, kind_id: Str, latest: Period) -> List<Quarter> {
  claim are_true_quarters(db, kind_id, latest, result)

  var quarters = List<Quarter>(), period = latest
  for _ in 0..3 {
    period = three_months_to(days_after(period.first, -1))
    quarters.push(Quarter { period, bar: access.bar(db, kind_id, period) })
  }

  quarters
}

fn work_for(db: State, id: Str, kind: Kind, period: Period) -> Work {
  require period.first <= period.last
  claim result.id == id
    and if identical(db.kinds.row(id), some(kind)) { is_true_work(db, period, result) }

  Work {
    id,
    details: kind.details,
    bar: access.bar(db, id, period),
    learner_ids: wishes_for(db, id).keys(),
    trained_ids: trained_for(db, id)
      .map(it => copy it.member_id)
      .filter(it => not db.departures.has(it)),
    apprenticeships: apprenticeships_for(db, id, period.last),
  }
}

fn apprenticeships_for(db: State, kind_id: Str, today: Date) -> List<Apprenticeship> {
  claim tally.are_true_apprenticeships(db, kind_id, today, result)

  db.pairings.all().under(kind_id).to_list().map(((key, pairing)) => shown(db, key, pairing, today))
}

fn shown(db: State, key: PairingKey, pairing: Pairing, today: Date) -> Apprenticeship {
  waiting_for: List<Text> = match pairing.stage {
    :proposed => [key.1, pairing.teacher_id]
    :learner_agreed => [pairing.teacher_id]
    :teacher_agreed => [key.1]
    :running(_) => []
  }

  progress = access.progress(db, key, pairing, today)
  Apprenticeship { id: pairing.id, terms: pairing.terms(key), waiting_for, progress }
}

fn trained_for(db: State, kind_id: Str) -> List<Trained> {
  claim are_true_marks(db, kind_id, result)

  db.trainings.all().under(kind_id).to_list().map(((key, training)) => {
    Trained { member_id: key.1, teacher_id: training.teacher_id, day: training.day }
  })
}

// Gives the day on which each learner marked this kind, and leaves out those who have left.
fn wishes_for(db: State, kind_id: Str) -> Map<Text, Date> {
  claim every member_id: Text { result.has(member_id) == is_learner(db, kind_id, member_id) }

  var since = Map<Text, Date>()
  for row in db.wishes.all().under(kind_id) {
    invariant every id: Text {
      since.has(id) == (is_learner(db, kind_id, id) and not _rest.rows_left().has((kind_id, id)))
    }

    (_, member_id) = row.key()
    if not db.departures.has(member_id) { since[member_id] = row.value().since }
  }

  since
}

fn members_for(db: State, ids: [Text]) -> Map<Text, Member> {
  claim are_true_members(db, result)
  claim every id in ids { result.has(id) }

  Map.of(ids, id => {
    (copy id, Member { id, name: account.name_of(db, id), has_left: db.departures.has(id) })
  })
}
