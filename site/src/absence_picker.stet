// The list in which possible absences are ticked.
import locale
import text_search
import ../../share/chart { Chart, Member }
import ./bar_drawing
import ./words { by_name }

// With more people than this, the list gets a search field. That stays while it has any text.
const long_list = 15

// The ticks are kept as one text for the address, which has the members' ids with dots between
// them. An id that isn't on the chart is ignored.
pub fn ticked_in(away: Str, chart: Chart) -> Set<Text> {
  ids = away.split('.').list().map(id => Text(id))
  Set.of(ids.filter(id => chart.members.has(id)))
}

pub view AbsencePicker(chart: Chart, edit away: Text) {
  live members = by_name(chart.members.values())
  live ticked = ticked_in(@away, chart)
  var search = ""

  fn tick(member_id: Str, is_away: Bool) {
    var ids = chart.members.keys().filter(id => id != member_id and @ticked.has(id))
    if is_away { ids.push(member_id) }
    @away = ids.join(".")
  }

  <aside class="card picker" aria-label="Possible absences">
    <div class="title">
      <h2>"Who might be away?"</h2>
      if not @ticked.is_empty() {
        <button class="link" on.click={@away = ""}>"Clear"</button>
      }
    </div>
    <p class="muted">"Tick people to try it out. Nothing is saved, and nobody is told."</p>
    if @members.is_empty() {
      <p class="muted">"People appear here once they report hours."</p>
    }
    if @members.size > long_list or not @search.is_empty() {
      <input
        type="search"
        aria-label="Find someone"
        placeholder="Find someone"
        value={edit @search}
      />
    }
    <div class="people">
      for member in @members if text_search.contains(member.name, @search) {
        <Person
          member={member}
          carries={chart.resting_on(member.id).map(work => Text(work.details.name))}
          is_ticked={@ticked.has(member.id)}
          on.change={tick(member.id, checked)}
        />
      }
    </div>
  </aside>
}

// `carries` names the kinds of work that rest on them.
view Person(member: Member, carries: [Text], is_ticked: Bool, ...input) {
  <label
    class="person"
    on.pointerenter={bar_drawing.point_at(member.id)}
    on.pointerleave={bar_drawing.point_at(none)}
  >
    <input
      type="checkbox"
      aria-label="{member.name} is away"
      checked={is_ticked or member.has_left}
      disabled={member.has_left}
      ...
    />
    <span class="name">{member.name}</span>
    if member.has_left {
      <small class="muted">"has left"</small>
    } else if not carries.is_empty() {
      <small class="badge fragile" data-tip="{locale.list(carries)}">
        "carries {carries.size}"
      </small>
    }
  </label>
}
