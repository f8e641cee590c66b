// The kinds of work, by area. Planners add and edit them here.
import icons { Icon }
import ../../share/chart { Chart }
import ../../share/work { Area }
import ../../src/account
import ../../src/apprenticeships
import ../../src/coverage
import ../../src/kinds { Kind }
import ../../src/wishes
import ./area_icon { AreaIcon }
import ./kind_dialogs { EditKind, NewKind }
import ./layout { Shell }
import ./wish_box { WishBox }

view KindsScreen() at "/work" in Shell {
  live all_kinds = await Server.kinds.list()
  live is_planner = await Server.account.is_planner()
  live wished = await Server.wishes.mine()
  live trained_in = await Server.apprenticeships.my_marks()
  live chart = await Server.coverage.chart()
  live my_id = await Server.account.my_id()
  live shown = @all_kinds.filter(
    kind => not kind.is_retired or @is_planner or @wished.has(kind.id) or @trained_in.has(kind.id)
  )
  var is_adding = false
  var editing_id: Text? = none

  <title>"Kinds of work"</title>
  <header>
    <hgroup>
      <h1>"Kinds of work"</h1>
      <p>
        "Everything that counts as labor here. Mark what you'd like to learn, and everyone will see it on the chart."
      </p>
    </hgroup>
    if @is_planner {
      <button class="primary" on.click={@is_adding = true}>
        <Icon name={icons.plus}/>
        "Add a kind of work"
      </button>
    }
  </header>
  if @all_kinds.is_empty() {
    <p class="empty">
      "There are no kinds of work yet. A planner adds them, from cooking and child care to the bookkeeping."
    </p>
  }
  for (area, listed) in shelves(@shown) key area {
    <section class.retired={area is none}>
      <h2>
        if area is some(named) {
          <AreaIcon area={named}/>
          {named.label}
        } else {
          <Icon name={icons.archive}/>
          "Retired"
        }
      </h2>
      <ul class="kinds">
        for kind in listed {
          <KindCard
            kind={kind}
            chart={@chart}
            my_id={@my_id}
            is_wished={@wished.has(kind.id)}
            may_edit={@is_planner}
            on.edit={@editing_id = kind.id}
          />
        }
      </ul>
    </section>
  }
  if @is_adding { <NewKind on.close={@is_adding = false}/> }
  if @all_kinds.first_where(kind => @editing_id == kind.id) is some(kind) {
    <EditKind kind={kind} on.close={@editing_id = none}/>
  }
}

// Groups the kinds by area. The retired ones come last, under no area.
fn shelves(all_kinds: [Kind]) -> List<(Area?, List<Kind>)> {
  var groups = Area.all.map(area => {
    (some(area), all_kinds.filter(kind => kind.details.area == area and not kind.is_retired))
  })

  groups.push((none, all_kinds.filter(kind => kind.is_retired)))
  groups.filter(group => not group.1.is_empty())
}

view KindCard(kind: Kind, chart: Chart, my_id: Text, is_wished: Bool, may_edit: Bool, on.edit) {
  live name = kind.details.name
  live is_apprentice = chart.work.any(work => work.id == kind.id and work.has_apprentice(my_id))

  <li class="card">
    <div class="title">
      <h3><a href="/work/{kind.id}">{@name}</a></h3>
      if chart.work.first_where(it => it.id == kind.id) is some(work)
          and work.bar.rests_on() is some(member_id) {
        <span class="badge fragile" data-tip="Rests on {chart.member(member_id).name}">
          "Fragile"
        </span>
      }
      if may_edit {
        <button class="ghost icon small" aria-label="Edit {@name}" on.click={on.edit()}>
          <Icon name={icons.pencil}/>
        </button>
      }
    </div>
    <p class="about muted">{kind.details.about}</p>
    if not kind.is_retired or is_wished {
      <WishBox kind_id={kind.id} name={@name} is_wished={is_wished} is_apprentice={@is_apprentice}/>
    }
  </li>
}
