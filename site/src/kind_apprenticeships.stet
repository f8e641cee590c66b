// Who is being taught one kind of work.
must only panic explicitly

import icons { Icon }
import ../../share/detail { Detail }
import ./apprenticeship_rows { ApprenticeshipRows }
import ./propose_dialog { ProposeDialog }

pub view KindApprenticeships(detail: Detail, my_id: Text, is_planner: Bool) {
  var is_proposing = false

  if detail.is_retired { return }

  (chart, work) = (detail.chart, detail.work())

  <div class="card stack">
    <div class="row">
      <h2 style.margin="0">"Apprenticeships"</h2>
      if is_planner {
        <button class="end" on.click={@is_proposing = true}>
          <Icon name={icons.plus}/>
          "Propose one"
        </button>
      }
    </div>
    if work.apprenticeships.is_empty() {
      <p class="muted">"Nobody is being taught this."</p>
    } else {
      <ul class="list">
        <ApprenticeshipRows named={detail.named()} my_id={my_id} is_planner={is_planner}/>
      </ul>
    }
  </div>
  if @is_proposing {
    <ProposeDialog work={work} chart={chart} on.close={@is_proposing = false}/>
  }
}
