// The first screen, which draws every kind of work with the most fragile at the top.
import ../../share/chart { Chart }
import ../../share/hours { figure }
import ../../src/coverage
import ./layout { Shell }
import ./words
import ./work_row { WorkRow }

view ChartScreen() at "/" in Shell {
  live chart = await Server.coverage.chart()

  <title>"Who does the work"</title>
  <header>
    <hgroup>
      <h1>"Who does the work"</h1>
      <p>
        "{words.span(@chart.period)}. Work is fragile when one person did more than half of its hours."
      </p>
    </hgroup>
  </header>
  if @chart.work.is_empty() {
    <div class="empty">
      <p>
        "There's nothing to draw yet. A planner lists the kinds of work, and then everyone reports their hours."
      </p>
      <a class="button" href="/work">"Go to the kinds of work"</a>
    </div>
  } else {
    <Figures chart={@chart}/>
    <ul class="card chart">
      for work in @chart.by_concern() { <WorkRow work={work} chart={@chart}/> }
    </ul>
  }
}

view Figures(chart: Chart) {
  live fragile = chart.work.filter(work => work.bar.is_fragile())

  <dl class="stats">
    <div>
      <dt>"Fragile work"</dt>
      <dd>"{@fragile.size}"</dd>
      <dd>"of {chart.work.size.with_noun("kind", "kinds")}"</dd>
    </div>
    <div>
      <dt>"Needing a learner"</dt>
      <dd>"{@fragile.count(work => work.learners().is_empty())}"</dd>
      <dd>"of the fragile kinds"</dd>
    </div>
    <div>
      <dt>"Hours reported"</dt>
      <dd>{figure(chart.total())}</dd>
      <dd>"by {chart.workers().size.with_noun("person", "people")}"</dd>
    </div>
  </dl>
}
