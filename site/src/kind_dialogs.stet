// The dialogs in which a planner adds, edits or retires a kind of work.
import calls { Edit }
import editing { Draft }
import widgets/dialog { Dialog }
import ../../share/work { Area, KindDetails }
import ../../src/kinds { Kind }
import ./layout { Field }

pub view NewKind(on.close) {
  var draft = Draft<KindDetails>.blank()

  <Dialog aria-label="New kind of work" on.close={on.close()}>
    <h2>"New kind of work"</h2>
    <form
      edits={edit @draft}
      key={1}
      on.submit={
        _ = await Server.kinds.add(form)
        on.close()
      }
    >
      <KindFields draft={edit @draft}/>
      <footer>
        <button type="button" on.click={on.close()}>"Cancel"</button>
        <button class="primary">"Add"</button>
      </footer>
    </form>
  </Dialog>
}

pub view EditKind(kind: Kind, on.close) {
  var draft = Draft.of(kind.details)
  live decision = calls.deciding_on(kind)

  // Only "Retire" and "Bring back" give `is_retired`.
  fn save(change: Edit<KindDetails>, is_retired: Bool?) {
    if is_retired is some(wanted) {
      await Server.kinds.set_retired(@decision.seen, wanted, change)
    } else {
      await Server.kinds.update(kind.id, change)
    }
  }

  <Dialog aria-label="Edit a kind of work" on.close={on.close()}>
    <h2>"Edit a kind of work"</h2>
    <form
      edits={edit @draft}
      key={kind.id}
      on.submit={
        await save(form)
        on.close()
      }
    >
      <KindFields draft={edit @draft}/>
      <p class="muted">
        "Retired work leaves the chart and takes no new hours, and its apprenticeships end for good. Its hours are kept, and you can bring it back."
      </p>
      // Enter presses the first button, so that has to be Save, though it's drawn last.
      <footer style.flex-direction="row-reverse">
        <button class="primary">"Save"</button>
        <button type="button" on.click={on.close()}>"Cancel"</button>
        <button name="is_retired" value="{not kind.is_retired}" style.margin-inline-end="auto">
          if kind.is_retired { "Bring back" } else { "Retire" }
        </button>
      </footer>
    </form>
  </Dialog>
}

view KindFields(edit draft: Draft<KindDetails>) {
  <Field label="Name" value={edit @draft.name} required autofocus autocomplete="off"/>
  <label>
    "Area"
    <select value={edit @draft.area}>
      for area in Area.all key area { <option value={area}>{area.label}</option> }
    </select>
  </label>
  <div><label>"What it involves" <textarea value={edit @draft.about}></textarea></label></div>
}
