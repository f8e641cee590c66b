// The dialogs in which a member reports hours, and corrects or deletes a report.
import calls
import editing { Draft }
import time { Date }
import widgets/dialog { Dialog }
import ../../share/work { Area }
import ../../src/kinds { Kind }
import ../../src/reports { Entry, OwnReport }
import ./layout { Field }

// `on.save` is given the day that was reported, which may not be the one that was offered.
pub view NewReport(day: Date, all_kinds: [Kind], on.close, on.save: Date) {
  var draft = Draft<Entry>.blank().preset((edit new) => new.day.set(day))

  <Dialog aria-label="Report hours" on.close={on.close()}>
    <h2>"Report hours"</h2>
    <form
      edits={edit @draft}
      key={1}
      on.submit={
        reported_day = @draft.day.value() else day
        _ = await Server.reports.add(form)
        await on.save(reported_day)
      }
    >
      <EntryFields draft={edit @draft} all_kinds={all_kinds}/>
      <footer>
        <button type="button" on.click={on.close()}>"Cancel"</button>
        <button class="primary">"Save"</button>
      </footer>
    </form>
  </Dialog>
}

pub view EditReport(report: OwnReport, all_kinds: [Kind], on.close, on.save: Date) {
  var draft = Draft.of(report.entry)
  live decision = calls.deciding_on(report)

  <Dialog aria-label="Correct a report" on.close={on.close()}>
    <h2>"Correct a report"</h2>
    <form
      edits={edit @draft}
      key={report.id}
      on.submit={
        reported_day = @draft.day.value() else report.entry.day
        await Server.reports.update(report.id, form)
        await on.save(reported_day)
      }
    >
      <EntryFields draft={edit @draft} all_kinds={all_kinds}/>
      <footer>
        <button
          type="button"
          style.margin-inline-end="auto"
          on.click={
            if await dialog.confirm(
              "Delete this report?",
              accept: "Delete it",
              is_destructive: true,
            ) {
              await Server.reports.delete(@decision.seen)
            }
          }
        >
          "Delete"
        </button>
        <button type="button" on.click={on.close()}>"Cancel"</button>
        <button class="primary">"Save"</button>
      </footer>
    </form>
  </Dialog>
}

view EntryFields(edit draft: Draft<Entry>, all_kinds: [Kind]) {
  // A retired kind is only listed while it's the one that's chosen.
  live offered = all_kinds.filter(kind => not kind.is_retired or kind.id == @draft.kind_id.text())

  <div>
    <label>
      "Kind of work"
      <select value={edit @draft.kind_id} required autofocus>
        <option value="">
          if @offered.is_empty() { "A planner has to add some first" } else { "Choose…" }
        </option>
        for area in Area.all if @offered.any(kind => kind.details.area == area) key area {
          <optgroup label={area.label}>
            for kind in @offered if kind.details.area == area {
              <option value={kind.id}>{kind.details.name}</option>
            }
          </optgroup>
        }
      </select>
    </label>
  </div>
  <div class="columns" style.--column-width="9rem">
    <Field label="Day" type="date" value={edit @draft.day} required/>
    <Field
      label="Hours"
      inputmode="decimal"
      placeholder="Such as 1.5"
      autocomplete="off"
      value={edit @draft.hours}
      required
    />
  </div>
  <Field label="Private note" placeholder="Optional" autocomplete="off" value={edit @draft.note}/>
}
