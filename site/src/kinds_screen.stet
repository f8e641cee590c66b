// The kinds of work, by area. Planners add and edit them here.
import icons { Icon }
import ../../share/work { Area }
import ../../src/account
import ../../src/kinds { Kind }
import ../../src/wishes
import ./area_icon { AreaIcon }
import ./kind_dialogs { EditKind, NewKind }
import ./layout { Shell }
import ./wish_box { WishBox }

view KindsScreen() at "/work" in Shell {
  live all_kinds = await Server.kinds.list()
  live is_planner = await Server.account.is_planner()
  live wished = await Server.wishes.mine()
  live retired = @all_kinds.filter(kind => kind.is_retired)
  var is_adding = false
  var editing_id: Text? = none

  <title>"Kinds of work"</title>
  <header>
    <hgroup>
      <h1>"Kinds of work"</h1>
      <p>
        "Everything that counts as labor here. Mark what you'd like to learn, and everyone will see it on the chart."
      </p>
    </hgroup>
    if @is_planner {
      <button class="primary" on.click={@is_adding = true}>
        <Icon name={icons.plus}/>
        "Add a kind of work"
      </button>
    }
  </header>
  if @all_kinds.is_empty() {
    <p class="empty">
      "There are no kinds of work yet. A planner adds them, from cooking and child care to the bookkeeping."
    </p>
  }
  for area in Area.all key area {
    in_area = @all_kinds.filter(kind => kind.details.area == area and not kind.is_retired)
    if in_area.is_empty() { continue }
    <section>
      <h2><AreaIcon area={area}/>{area.label}</h2>
      <Cards
        listed={in_area}
        wished={@wished}
        may_edit={@is_planner}
        on.edit={@editing_id = value}
      />
    </section>
  }
  if @is_planner and not @retired.is_empty() {
    <section class="retired">
      <h2><Icon name={icons.archive}/>"Retired"</h2>
      <Cards listed={@retired} wished={@wished} may_edit={true} on.edit={@editing_id = value}/>
    </section>
  }
  if @is_adding { <NewKind on.close={@is_adding = false}/> }
  if @all_kinds.first_where(kind => @editing_id == kind.id) is some(kind) {
    <EditKind kind={kind} on.close={@editing_id = none}/>
  }
}

view Cards(listed: [Kind], wished: [Text], may_edit: Bool, on.edit: Text) {
  <ul class="kinds">
    for kind in listed {
      <KindCard
        kind={kind}
        is_wished={wished.has(kind.id)}
        may_edit={may_edit}
        on.edit={on.edit(kind.id)}
      />
    }
  </ul>
}

view KindCard(kind: Kind, is_wished: Bool, may_edit: Bool, on.edit) {
  <li class="card">
    <div class="title">
      <h3><a href="/work/{kind.id}">{kind.details.name}</a></h3>
      if may_edit {
        <button class="ghost icon small" aria-label="Edit {kind.details.name}" on.click={on.edit()}>
          <Icon name={icons.pencil}/>
        </button>
      }
    </div>
    <p class="about muted">{kind.details.about}</p>
    if not kind.is_retired {
      <WishBox kind_id={kind.id} name={kind.details.name} is_wished={is_wished}/>
    }
  </li>
}
