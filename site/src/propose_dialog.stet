// The dialog in which a planner proposes an apprenticeship.
import editing { Draft }
import widgets/dialog { Dialog }
import ../../share/apprenticeship { Terms }
import ../../share/chart { Chart, Member, Work }
import ../../src/apprenticeships
import ./layout { Field }
import ./words { by_name }

// Unlike the learners beside a bar, this may be the person on whom the work rests.
fn could_learn(member: Member, work: Work) -> Bool {
  work.learner_ids.has(member.id)
    and not work.trained_ids.has(member.id)
    and not work.has_apprentice(member.id)
}

fn could_teach(member: Member, work: Work) -> Bool {
  not member.has_left and (work.bar.hours.has(member.id) or work.trained_ids.has(member.id))
}

pub view ProposeDialog(work: Work, chart: Chart, on.close) {
  var draft = Draft<Terms>.blank()
  live members = by_name(chart.members.values())

  <Dialog aria-label="New apprenticeship" on.close={on.close()}>
    <h2>"New apprenticeship"</h2>
    <form
      edits={edit @draft}
      key={work.id}
      on.submit={
        _ = await Server.apprenticeships.propose(work.id, form)
        on.close()
      }
    >
      <MemberField
        label="Learner"
        hint="Someone who has marked this work, isn't trained, and has no apprenticeship for it."
        offered={@members.filter(member => could_learn(member, work))}
        chosen={edit @draft.learner_id}
      />
      <MemberField
        label="Teacher"
        hint="Someone else, who did it in the last three months or is trained."
        offered={@members.filter(member => could_teach(member, work))}
        chosen={edit @draft.teacher_id}
      />
      <div class="columns" style.--column-width="9rem">
        <Field
          label="Goal in hours"
          inputmode="decimal"
          autocomplete="off"
          value={edit @draft.goal}
          required
        />
        <Field
          label="Length in weeks"
          inputmode="numeric"
          autocomplete="off"
          value={edit @draft.weeks}
          required
        />
      </div>
      <p class="muted">
        "It starts once both have agreed, under My hours. These terms can't be edited."
      </p>
      <footer>
        <button type="button" on.click={on.close()}>"Cancel"</button>
        <button class="primary">"Propose"</button>
      </footer>
    </form>
  </Dialog>
}

view MemberField(label: Str, hint: Str, offered: [Member], edit chosen: Draft<Text>) {
  <div>
    <label>
      {label}
      <select aria-label={label} value={edit @chosen} required>
        <option value="">
          if offered.is_empty() { "There's nobody yet" } else { "Choose…" }
        </option>
        for member in offered { <option value={member.id}>{member.name}</option> }
      </select>
      <small>{hint}</small>
    </label>
  </div>
}
