// The kinds of work. Every member can list them, and planners keep the list.
import calls { Edit, Seen }
import server/backend { Staff, Tx, User }
import ../share/work { KindDetails }
import ./naming
import ./state { State }

pub data Kind { key id: Text, details: KindDetails, is_retired: Bool }

// Gives them in the order of their names, including those that are retired.
export query list(_: User, db: State) -> List<Kind> {
  db.kinds.all_by(it => it.name).map(row => shown(row.key(), row.value()))
}

fn shown(id: Str, saved: state.Kind) -> Kind {
  Kind { id, details: saved.details, is_retired: saved.is_retired }
}

export mutation add(_: Staff, edit db: State, edit tx: Tx, details: KindDetails) -> Text {
  id = tx.new_id()
  check_name(db, id, details.name)
  db.kinds.insert(id, state.Kind { details })
  id
}

export mutation update(
  _: Staff,
  edit db: State,
  id: Text,
  change: Edit<KindDetails>,
) -> KindDetails {
  var kind = find(db, id)
  kind.details = change.over(kind.details)
  check_name(db, id, kind.details.name)
  db.kinds.put(id, kind)
  kind.details
}

// Retiring a kind ends its apprenticeships. This takes the edit too, so both happen or neither.
export mutation set_retired(
  _: Staff,
  edit db: State,
  seen: Seen<Kind>,
  is_retired: Bool,
  change: Edit<KindDetails>,
) -> KindDetails {
  claim identical(db, State { ..old db, kinds: db.kinds, pairings: db.pairings })
  claim if succeeds {
    db.kinds.row(seen.value.id) == state.Kind { details: result, is_retired }
  }

  claim if succeeds {
    change.over(seen.value.details) returns typed and result == typed
  }

  id = seen.value.id
  kind = find(db, id)
  seen.check_unchanged(shown(id, kind))
  details = change.over(kind.details)

  // With no edit, a name that an older release let in may stay.
  if details != kind.details { check_name(db, id, details.name) }
  db.kinds.put(id, state.Kind { details, is_retired })
  if is_retired { _ = db.pairings.remove_range(:under(id)) }
  details
}

pub fn find(db: State, id: Str) -> state.Kind {
  db.kinds.get(id) else fail calls.not_found("There's no such kind of work.")
}

// Two kinds with one name would split a bar, and could hide that the work is fragile.
fn check_name(db: State, id: Str, name: Str) {
  naming.check_is_legible(name)
  other = db.other_kind_called(id, name) else return
  which = if other.is_retired { "a retired kind" } else { "a kind" }
  fail calls.invalid("There's already {which} of work called {other.details.name}.", field: "name")
}
