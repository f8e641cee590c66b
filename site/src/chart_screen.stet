// The first screen, which draws every kind of work, and what would be left of it if some people
// were away.
must only panic explicitly

import ../../share/chart { Chart, NamedWork }
import ../../share/hours { figure }
import ../../share/percent { percent }
import ../../src/coverage
import ./absence_picker { AbsencePicker, ticked_in }
import ./layout { Shell }
import ./words
import ./work_row { WorkRow }

// The absences are kept only in the address, so a planner can bookmark a plan or send it to
// someone.
view ChartScreen(edit away: Text = "") at "/" in Shell {
  // Nothing on this screen can change a saved record, so trying out an absence never does.
  claim never uses Server.mutations

  live chart = await Server.coverage.chart()
  live ticked = ticked_in(@away, @chart)
  live absent = @chart.absent(@ticked)

  <title>"Who does the work"</title>
  <header>
    <hgroup>
      <h1>"Who does the work"</h1>
      <p>
        "{words.span(@chart.period)}. Work is fragile when one person did more than half of it."
      </p>
    </hgroup>
  </header>
  if @chart.work.is_empty() {
    <NothingYet/>
    return
  }

  <Figures chart={@chart} absent={@absent}/>
  <div class="planner">
    <AbsencePicker chart={@chart} away={edit @away}/>
    <Rows chart={@chart} ticked={@ticked} absent={@absent}/>
  </div>
}

view Rows(chart: Chart, ticked: Set<Text>, absent: Set<Text>) {
  <ul class="card chart">
    for work in chart.by_concern(ticked) {
      <WorkRow named={NamedWork(work, chart)} absent={absent}/>
    }
  </ul>
}

view NothingYet() {
  <div class="empty">
    <p>
      "There's nothing to draw yet. A planner lists the kinds of work, and then everyone reports their hours."
    </p>
    <a class="button" href="/work">"Go to the kinds of work"</a>
  </div>
}

view Figures(chart: Chart, absent: Set<Text>) {
  live fragile = chart.work.filter(work => work.bar.is_fragile())
  live uncovered = chart.uncovered(absent)

  <dl class="stats">
    <div>
      <dt>"Fragile work"</dt>
      <dd>"{@fragile.size}"</dd>
      <dd>"of {chart.work.size.with_noun("kind", "kinds")}"</dd>
    </div>
    <div>
      <dt>"Fragile, with no learner"</dt>
      <dd>"{@fragile.count(work => work.needs_a_learner(absent))}"</dd>
      <dd>"of {@fragile.size.with_noun("kind", "kinds")}"</dd>
    </div>
    <div>
      <dt>"Hours reported"</dt>
      <dd>{figure(chart.total())}</dd>
      <dd>"by {chart.workers().size.with_noun("person", "people")}"</dd>
    </div>
    <div class="all-uncovered" class.alarming={@uncovered > 0} aria-live="polite">
      <dt>"Hours uncovered"</dt>
      <dd>{figure(@uncovered)}</dd>
      <dd>
        if absent.is_empty() {
          "with nobody away"
        } else {
          "{percent(@uncovered, chart.total())}, with {absent.size} away"
        }
      </dd>
    </div>
  </dl>
}
