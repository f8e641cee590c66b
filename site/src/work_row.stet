// One kind of work on the chart: its bar, and beside that the people who would like to learn it.
import icons { Icon }
import ../../share/chart { Chart, Work }
import ../../share/hours { figure, in_words }
import ../../share/percent { percent }
import ./area_icon { AreaIcon }
import ./bar_drawing { BarDrawing }

pub view WorkRow(work: Work, chart: Chart) {
  live name = work.details.name

  <li class="work" data-work="{@name}">
    <div class="main">
      <div class="heading">
        <AreaIcon area={work.details.area}/>
        <h3>{@name}</h3>
        if work.bar.is_fragile() { <span class="badge fragile">"Fragile"</span> }
        <span class="total muted">{in_words(work.bar.total())}</span>
      </div>
      <BarDrawing bar={work.bar} chart={chart} label="Who did {@name}"/>
      <Verdict work={work} chart={chart}/>
    </div>
    <Learners work={work} chart={chart}/>
  </li>
}

view Verdict(work: Work, chart: Chart) {
  <p class="verdict muted">
    if work.bar.rests_on() is some(member_id) {
      "Rests on {chart.name_of(member_id)}, who did {percent(work.bar.hours_of(member_id), work.bar.total())} of it."
    } else if not work.bar.hours.is_empty() {
      "Shared among {work.bar.hours.size} people."
    }
  </p>
}

view Learners(work: Work, chart: Chart) {
  live learner_ids = work.learners()

  <div class="learners">
    if not @learner_ids.is_empty() {
      <h4>"Would like to learn"</h4>
      <ul>
        for id in @learner_ids key id {
          so_far = work.bar.hours_of(id)
          <li class="learner">
            <span class="name">{chart.name_of(id)}</span>
            if so_far > 0 { <small>"{figure(so_far)} h so far"</small> }
          </li>
        }
      </ul>
    } else if work.bar.is_fragile() {
      <p class="wanted"><Icon name={icons.triangle_alert}/>"Needs a learner"</p>
    }
  </div>
}
