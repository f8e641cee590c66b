// A kind's open apprenticeships, each with what this member may do about it.
must only panic explicitly

import locale
import widgets/dialog
import ../../share/apprenticeship { Apprenticeship }
import ../../share/chart { NamedWork }
import ../../share/hours { in_words }
import ../../src/apprenticeships

// With `is_just_mine`, it draws only those in which this member learns or teaches.
pub view ApprenticeshipRows(
  named: NamedWork,
  my_id: Text,
  is_planner: Bool = false,
  is_just_mine: Bool = false,
) {
  (work, chart) = (named.work, named.chart)

  for apprenticeship in work.apprenticeships
      if not is_just_mine or apprenticeship.terms.involves(my_id) {
    (terms, waiting_for) = (apprenticeship.terms, apprenticeship.waiting_for)
    (learner, teacher) = (chart.member(terms.learner_id).name, chart.member(terms.teacher_id).name)
    <li class="apprenticeship">
      <div class="about">
        <p class="pair">
          "{learner} learns " <a href="/work/{work.id}">{work.details.name}</a> " from {teacher}"
        </p>
        <p class="muted">"{in_words(terms.goal)} in {terms.weeks.with_noun("week", "weeks")}"</p>
        if apprenticeship.progress is some(progress) {
          <p class="standing">
            <span>"{progress.toward(terms.goal)}, due {locale.date(progress.due)}"</span>
            if progress.is_overdue { " " <span class="badge danger">"Overdue"</span> }
          </p>
        } else {
          names =
            waiting_for.map(id => if id == terms.learner_id { copy learner } else { copy teacher })
          <p class="standing">"Waiting for {locale.list(names)} to agree"</p>
        }
        if my_id == terms.learner_id and waiting_for.has(my_id) {
          <p class="alert">
            "While this runs, every member will see your total hours of {work.details.name} from the day it starts. Your reports and notes stay private."
          </p>
        }
      </div>
      <Answers
        apprenticeship={apprenticeship}
        title="{learner}'s apprenticeship in {work.details.name}"
        my_id={my_id}
        is_planner={is_planner}
      />
    </li>
  }
}

// Each call sends just the id, since that proposal's terms can't change.
view Answers(apprenticeship: Apprenticeship, title: Str, my_id: Text, is_planner: Bool) {
  live terms = apprenticeship.terms
  live is_asked = apprenticeship.waiting_for.has(my_id)
  live ending = if @is_asked { "Decline" } else { "End" }

  if not is_planner and not @terms.involves(my_id) { return }
  <div class="answers">
    if @is_asked {
      <button
        class="small"
        aria-label="Agree to {title}"
        on.click={await Server.apprenticeships.agree(apprenticeship.id)}
      >
        "Agree"
      </button>
    }
    if my_id == @terms.teacher_id and apprenticeship.progress is some(progress) {
      <button
        class="small"
        aria-label="Sign off {title}"
        disabled={progress.hours < @terms.goal}
        on.click={
          if await dialog.confirm(
            "Sign off {title}? They'll be listed as trained.",
            accept: "Sign it off",
          ) {
            await Server.apprenticeships.sign_off(apprenticeship.id)
          }
        }
      >
        "Sign off"
      </button>
    }
    <button
      class="ghost small"
      aria-label="{@ending} {title}"
      on.click={
        if await dialog.confirm(
          "{@ending} {title}? It can't be resumed.",
          accept: "{@ending} it",
          is_destructive: true,
        ) {
          await Server.apprenticeships.end(apprenticeship.id)
        }
      }
    >
      {@ending}
    </button>
  </div>
}
