// A member's own part in each kind of work, over the same three months as the chart.
import ../../share/chart { Chart }
import ../../share/hours { figure }
import ../../share/percent { percent }

pub view MyPart(chart: Chart, my_id: Text) {
  live done = chart.work.filter(work => work.bar.hours.has(my_id))

  <div class="card stack">
    <h2>"Your last three months"</h2>
    if @done.is_empty() {
      <p class="muted">"Once you report hours, you'll see your part in each kind of work here."</p>
    } else {
      <ul class="list my-part">
        for work in @done.sorted_by(work => -work.bar.hours_of(my_id).units) {
          mine = work.bar.hours_of(my_id)
          <li>
            <div>
              <a href="/work/{work.id}">{work.details.name}</a>
              <small>"{percent(mine, work.bar.total())} of everyone's hours"</small>
            </div>
            if work.bar.rests_on() == my_id { <span class="badge fragile">"Rests on you"</span> }
            <strong class="number">"{figure(mine)} h"</strong>
          </li>
        }
      </ul>
    }
  </div>
}
