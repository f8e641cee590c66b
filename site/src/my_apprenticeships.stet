// The open apprenticeships in which a member learns or teaches.
import ../../share/chart { Chart }
import ./apprenticeship_row { ApprenticeshipRow }

pub view MyApprenticeships(chart: Chart, my_id: Text) {
  if not chart.work.any(work => work.apprenticeships.any(it => it.terms.involves(my_id))) { return }
  <div class="card stack">
    <h2>"Your apprenticeships"</h2>
    <ul class="list">
      for work in chart.work {
        for mine in work.apprenticeships if mine.terms.involves(my_id) {
          <ApprenticeshipRow
            apprenticeship={mine}
            work={work}
            learner={chart.name_of(mine.terms.learner_id)}
            teacher={chart.name_of(mine.terms.teacher_id)}
            my_id={my_id}
          />
        }
      }
    </ul>
  </div>
}
