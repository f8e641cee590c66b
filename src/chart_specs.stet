// What the chart and a kind's screen have to be sent, in terms of what's saved. The claims in
// coverage.stet, access.stet and privacy.stet use these. None of it is built.
import time { Date }
import ../share/apprenticeship { Apprenticeship, Progress, Terms, Trained }
import ../share/chart { Chart, Member, Work }
import ../share/detail { Quarter }
import ../share/period { is_in_three_months_to, Period }
import ./state { Pairing, PairingKey, State, Training }
import ./tally

pub spec fn is_true_chart(db: State, now: Moment, chart: Chart) -> Bool {
  is_three_months_to(db.today(now), chart.period)
    and every work in chart.work { is_true_work(db, chart.period, work) }
    and are_true_members(db, chart.members)
}

spec fn is_three_months_to(last: Date, period: Period) -> Bool {
  period.last == last and every day: Date { period.has(day) == is_in_three_months_to(last, day) }
}

pub spec fn is_true_work(db: State, period: Period, work: Work) -> Bool {
  db.kinds.row(work.id)?.details == work.details
    and tally.is_true_bar(db, work.id, period, work.bar)
    and every member_id: Text {
      work.learner_ids.has(member_id) == is_learner(db, work.id, member_id)
    }
    and work.learner_ids.all_distinct(id => id)
    and are_true_trained_ids(db, work.id, work.trained_ids)
    and are_true_apprenticeships(db, work.id, period.last, work.apprenticeships)
}

spec fn are_true_trained_ids(db: State, kind_id: Text, ids: [Text]) -> Bool {
  every id: Text {
    ids.has(id) == (db.trainings.row((kind_id, id)) is not none and db.departures.row(id) is none)
  }
}

pub spec fn are_true_marks(db: State, kind_id: Text, marks: [Trained]) -> Bool {
  every it in marks {
    db.trainings.row((kind_id, it.member_id)) == Training { teacher_id: it.teacher_id, day: it.day }
  }
    and every id: Text {
      if db.trainings.row((kind_id, id)) is not none {
        any it in marks { it.member_id == id }
      }
    }
}

// Whether these are just a kind's open apprenticeships, in the order of their learners' ids.
pub spec fn are_true_apprenticeships(
  db: State,
  kind_id: Text,
  today: Date,
  listed: [Apprenticeship],
) -> Bool {
  learner_ids = listed.map(it => it.terms.learner_id)
  every it in listed { is_true_apprenticeship(db, kind_id, today, it) }
    and every id: Text {
      learner_ids.has(id) == (db.pairings.row((kind_id, id)) is not none)
    }
    and learner_ids.strictly_sorted((a, b) => a < b)
}

spec fn is_true_apprenticeship(db: State, kind_id: Text, today: Date, it: Apprenticeship) -> Bool {
  Terms { learner_id, teacher_id, goal, weeks } = it.terms
  saved = db.pairings.row((kind_id, learner_id)) else return false
  awaits_learner = saved.stage is :proposed | :teacher_agreed
  awaits_teacher = saved.stage is :proposed | :learner_agreed
  saved == Pairing { id: it.id, teacher_id, goal, weeks, stage: saved.stage }
    and it.waiting_for
      == (if awaits_learner { [learner_id] } else { [] })
        + (if awaits_teacher { [teacher_id] } else { [] })
    and is_true_progress(db, (kind_id, learner_id), saved, today, it.progress)
}

pub spec fn is_true_progress(
  db: State,
  key: PairingKey,
  pairing: Pairing,
  today: Date,
  shown: Progress?,
) -> Bool {
  :running(started) = pairing.stage else return shown is none
  (hours, due) = (tally.learned(db, key, started, today), started.day_number() + 7 * pairing.weeks)
  shown is some(progress)
    and progress.hours.units == hours
    and progress.due.day_number() == due
    and progress.is_overdue == (today.day_number() > due and hours < pairing.goal.units)
}

// No day is in two bars, or between them.
pub spec fn are_true_quarters(db: State, kind_id: Str, latest: Period, earlier: [Quarter]) -> Bool {
  earlier.size == 3 and every i, quarter in earlier {
    next = if i == 0 { latest } else { earlier[i - 1].period }
    quarter.period.last.day_number() + 1 == next.first.day_number()
      and is_three_months_to(quarter.period.last, quarter.period)
      and tally.is_true_bar(db, kind_id, quarter.period, quarter.bar)
  }
}

pub spec fn is_learner(db: State, kind_id: Text, member_id: Text) -> Bool {
  db.wishes.row((kind_id, member_id)) is not none and db.departures.row(member_id) is none
}

pub spec fn are_true_members(db: State, members: Map<Text, Member>) -> Bool {
  every id, member in members {
    member.id == id
      and member.name == (db.names.row(id) else "")
      and member.has_left == (db.departures.row(id) is not none)
  }
}
