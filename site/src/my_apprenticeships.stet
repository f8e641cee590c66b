// The open apprenticeships in which a member learns or teaches.
import ../../share/chart { Chart, NamedWork }
import ./apprenticeship_rows { ApprenticeshipRows }

pub view MyApprenticeships(chart: Chart, my_id: Text) {
  if not chart.work.any(work => work.apprenticeships.any(it => it.terms.involves(my_id))) { return }
  <div class="card stack">
    <h2>"Your apprenticeships"</h2>
    <ul class="list">
      for work in chart.work {
        <ApprenticeshipRows named={NamedWork(work, chart)} my_id={my_id} is_just_mine/>
      }
    </ul>
  </div>
}
