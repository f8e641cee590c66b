// One kind of work on the chart: its bar, and beside that who can cover it or would like to learn
// it.
must only panic explicitly

import icons { Icon }
import ../../share/apprenticeship { Apprenticeship }
import ../../share/chart { NamedWork }
import ../../share/hours { figure, in_words }
import ../../share/percent { percent }
import ./area_icon { AreaIcon }
import ./bar_drawing { BarDrawing, pieces_of }
import ./words { by_name }

pub view WorkRow(named: NamedWork, absent: Set<Text>) {
  live name = named.work.details.name
  live uncovered = named.work.bar.uncovered(absent)

  (work, chart) = (named.work, named.chart)

  <li class="work" data-work="{@name}">
    <div class="main">
      <div class="heading">
        <AreaIcon area={work.details.area}/>
        <h3><a href="/work/{work.id}">{@name}</a></h3>
        if work.bar.is_fragile() { <span class="badge fragile">"Fragile"</span> }
        <span class="total muted">{in_words(work.bar.total())}</span>
        if @uncovered > 0 {
          <strong class="uncovered">"{percent(@uncovered, work.bar.total())} uncovered"</strong>
        }
      </div>
      <BarDrawing pieces={pieces_of(work.bar, chart, absent)} label="Who did {@name}"/>
      <p class="muted">
        <Verdict named={named}/>
        if @uncovered > 0 {
          " " <Outlook named={named} absent={absent}/>
        }
      </p>
    </div>
    <Learners named={named} absent={absent}/>
  </li>
}

view Verdict(named: NamedWork) {
  (work, chart) = (named.work, named.chart)

  <span class="verdict">
    if work.bar.rests_on() is some(member_id) {
      "Rests on {chart.member(member_id).name}, who did {percent(work.bar.hours_of(member_id), work.bar.total())} of it."
    } else if not work.bar.hours.is_empty() {
      "Shared among {work.bar.hours.size} people."
    }
  </span>
}

// Says what the absences would mean. It doesn't use the word "fragile", which is kept for what has
// really happened.
view Outlook(named: NamedWork, absent: Set<Text>) {
  (bar, chart) = (named.work.bar, named.chart)
  left = bar.without(absent)

  <span class="outlook">
    "There would be {in_words(bar.uncovered(absent))} to cover"
    if left.hours.is_empty() {
      ", and nobody who has done it lately."
    } else if left.rests_on() is some(member_id) and bar.rests_on() != member_id {
      ", and the rest would lean on {chart.member(member_id).name}."
    } else {
      "."
    }
  </span>
}

view Learners(named: NamedWork, absent: Set<Text>) {
  (work, chart) = (named.work, named.chart)
  learner_ids = work.learners()

  <div class="learners">
    <CanCover named={named} absent={absent}/>
    if not learner_ids.is_empty() {
      <h4>"Would like to learn"</h4>
      <ul>
        for id in learner_ids key id {
          so_far = work.bar.hours_of(id)
          apprenticeship: read Apprenticeship? =
            work.apprenticeships.first_where(it => it.terms.learner_id == id)
          <li class="learner" class.away={absent.has(id)}>
            <span class="name">{chart.member(id).name}</span>
            if absent.has(id) {
              <small>"away"</small>
            } else if so_far > 0 and apprenticeship?.progress is none {
              <small>"{figure(so_far)} h so far"</small>
            }
            if apprenticeship is some(theirs) and theirs.progress is some(progress) {
              terms = theirs.terms
              <div class="teaching">
                <small>"with {chart.member(terms.teacher_id).name}"</small>
                if absent.has(terms.teacher_id) { <small class="setback">"teacher away"</small> }
                <small>{progress.toward(terms.goal)}</small>
                if progress.is_overdue { <small class="setback">"Overdue"</small> }
              </div>
            }
          </li>
        }
      </ul>
    }
    if work.needs_a_learner(absent) {
      <p class="wanted">
        <Icon name={icons.triangle_alert}/><a href="/work/{work.id}">"Needs a learner"</a>
      </p>
    }
  </div>
}

view CanCover(named: NamedWork, absent: Set<Text>) {
  (work, chart) = (named.work, named.chart)

  // Names that sort alike, such as Ann 1 and Ann 01, keep the order that the picker has them in.
  member_ids =
    work.can_cover().sorted_by(id => chart.members.position(id) else panic("the chart names them"))

  if member_ids.is_empty() { return }
  <h4>"Can cover"</h4>
  <ul>
    for member in by_name(member_ids.map(id => copy chart.member(id))) {
      <li class="cover" class.away={absent.has(member.id)}>
        <span class="name">{member.name}</span>
        if absent.has(member.id) { <small>"away"</small> }
      </li>
    }
  </ul>
}
