// One kind of work: who does it, who would like to, and how that has changed over a year.
must only panic explicitly

import icons { Icon }
import ../../share/chart { NamedWork }
import ../../share/detail { Detail }
import ../../share/hours { in_words }
import ../../src/account
import ../../src/coverage
import ../../src/wishes
import ./area_icon { AreaIcon }
import ./bar_drawing { BarDrawing, pieces_of }
import ./kind_apprenticeships { KindApprenticeships }
import ./layout { Shell }
import ./trained_table { TrainedTable }
import ./wish_box { WishBox }
import ./words
import ./worker_table { WorkerTable }

view WorkScreen(id: Text) at "/work/{id}" in Shell {
  live detail = await Server.coverage.detail(id)
  live wished = await Server.wishes.mine()
  live my_id = await Server.account.my_id()
  live is_planner = await Server.account.is_planner()
  live about = @detail.work().details

  <title>{@about.name}</title>
  <header>
    <hgroup>
      <p class="area"><AreaIcon area={@about.area}/>{@about.area.label}</p>
      <h1>{@about.name}</h1>
      <p>{@about.about}</p>
    </hgroup>
    if @detail.is_retired { <span class="badge">"Retired"</span> }
    if not @detail.is_retired or @wished.has(id) {
      <div class="card wishing">
        <WishBox
          kind_id={id}
          name={@about.name}
          is_wished={@wished.has(id)}
          is_apprentice={@detail.work().has_apprentice(@my_id)}
        />
      </div>
    }
  </header>
  <Latest detail={@detail}/>
  <KindApprenticeships detail={@detail} my_id={@my_id} is_planner={@is_planner}/>
  <TrainedTable kind_id={id} detail={@detail} my_id={@my_id} is_planner={@is_planner}/>
  <Earlier detail={@detail}/>
}

view Latest(detail: Detail) {
  (chart, work) = (detail.chart, detail.work())

  <div class="card stack">
    <div class="row">
      <h2>"The last three months"</h2>
      if work.bar.is_fragile() { <span class="badge fragile">"Fragile"</span> }
      <span class="total end muted">{in_words(work.bar.total())}</span>
    </div>
    <BarDrawing pieces={pieces_of(work.bar, chart, chart.absent(Set()))} label="Who did it"/>
    <Handover named={detail.named()}/>
    <WorkerTable named={detail.named()} wished_since={detail.wished_since}/>
  </div>
}

// Says what it would take for fragile work to be shared.
view Handover(named: NamedWork) {
  (work, chart) = (named.work, named.chart)
  member_id = work.bar.rests_on() else return
  name = chart.member(member_id).name

  <div class="handover">
    <Icon name={icons.handshake}/>
    <p>
      "This rests on {name}. If others had done {in_words(work.bar.hours_over_half(member_id))} of that work instead, {name} would be down to half."
    </p>
    if not chart.absent(Set()).has(member_id) {
      <a href="/?away={member_id}">"Try it with {name} away"</a>
    }
  </div>
}

view Earlier(detail: Detail) {
  if detail.earlier.all(quarter => quarter.bar.hours.is_empty()) { return }
  <div class="card stack">
    <h2>"Before that"</h2>
    for quarter in detail.earlier key quarter.period.first {
      span = words.span(quarter.period)
      <div class="quarter">
        <p><span>{span}</span> <span class="muted">{in_words(quarter.bar.total())}</span></p>
        <BarDrawing
          pieces={pieces_of(quarter.bar, detail.chart, Set())}
          label="Who did it, {span}"
          has_tab_stops
        />
      </div>
    }
  </div>
}
