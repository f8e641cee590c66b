// The settings that planners keep for the whole community.
import editing { Draft }
import locale
import text_search
import widgets/combobox { Option, SelectField }
import widgets/toasts
import ../../src/community
import ./layout { Field, Shell }

view CommunityScreen() at "/community" in Shell {
  live settings = await Server.community.settings()
  live today = await Server.community.today()
  live zones = await Server.community.time_zones()
  var draft = Draft.of(@settings)
  var search = ""

  <title>"Settings"</title>
  <h1>"Settings"</h1>
  <form
    class="card short"
    edits={edit @draft}
    key={1}
    on.submit={
      await Server.community.update(form)
      toasts.show("The settings are saved.", kind: :success)
    }
  >
    <Field label="Community name" value={edit @draft.name} required/>
    <div class="stack" style.--gap="0.4rem">
      <label for="time-zone">"Time zone"</label>
      <SelectField
        id="time-zone"
        placeholder="UTC"
        value={edit @draft.time_zone}
        options={matching(@zones, @search)}
        saved={@settings.time_zone.map(zone => option_for(zone))}
        on.search={@search = value}
      />
    </div>
    <p class="muted">
      "The time zone says when a new day begins. By the one that's saved, today is "
      <strong>{locale.date(@today, :full)}</strong>
      "."
    </p>
    <footer><button class="primary">"Save"</button></footer>
  </form>
}

fn spaced(zone: Str) -> Text { zone.replace("_", " ") }

fn option_for(zone: Str) -> Option { Option { value: zone, label: spaced(zone) } }

fn matching(zones: [Text], search: Str) -> List<Option> {
  var options = zones.map(zone => option_for(zone))
  options.retain(option => text_search.contains(option.label, spaced(search)))
  options.truncate(50)
  options
}
