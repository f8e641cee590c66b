// Who is being taught one kind of work.
must only panic explicitly

import ../../share/detail { Detail }
import ./apprenticeship_row { ApprenticeshipRow }

pub view KindApprenticeships(detail: Detail, my_id: Text, is_planner: Bool) {
  if detail.is_retired { return }

  (chart, work) = (detail.chart, detail.chart.work[0])

  <div class="card stack">
    <h2>"Apprenticeships"</h2>
    if work.apprenticeships.is_empty() {
      <p class="muted">"Nobody is being taught this."</p>
    } else {
      <ul class="list">
        for each_one in work.apprenticeships {
          <ApprenticeshipRow
            apprenticeship={each_one}
            work={work}
            chart={chart}
            my_id={my_id}
            is_planner={is_planner}
          />
        }
      </ul>
    }
  </div>
}
