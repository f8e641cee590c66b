// The rules on the names of members and of kinds of work. naming.stet says how names are compared.
part of state

fn keep_name_rules(before: State, after: State, edit tx: saved_state.Tx) {
  State { names, kinds, .. } = after
  is_planner = is_by_planner(tx)

  only_own_name = names.all_changes(before.names, (member_id, _, _) => member_id == tx.user_id)
  kept_names =
    tx.keeps_rule("only a planner can set someone else's name", only_own_name or is_planner)
  proved require kept_names

  are_names_free = names.all_changes(before.names, (member_id, _, new_name) => {
    name = new_name else return true
    not after.is_name_taken(member_id, name)
  })

  kept_names_apart = tx.keeps_rule("nobody gets a name that someone else has", are_names_free)
  proved require kept_names_apart

  // A kind may keep its name, so one of a pair that an older release let in can still be retired.
  are_kinds_apart = kinds.all_changes(before.kinds, (id, old_kind, new_kind) => {
    name = new_kind?.details.name else return true
    old_kind?.details.name == name or after.other_kind_called(id, name) is none
  })

  kept_kinds_apart = tx.keeps_rule("no kind of work gets another's name", are_kinds_apart)
  proved require kept_kinds_apart

  are_names_legible = names.all_new_values(
    before.names,
    name => copy name,
    name => is_legible(name),
  ) and kinds.all_new_values(before.kinds, kind => copy kind.details.name, name => is_legible(name))
  tx.guard_rule("a new name can be read", are_names_legible)
}

// Whether someone else has a name that looks like this one.
pub fn State.is_name_taken(self, member_id: Str, name: Str) -> Bool {
  claim result == any (id, other) in @names.entries() {
    id != member_id and look_of(other).is_like(look_of(name))
  }

  look = look_of(name)
  @names.all().to_list().any(((id, other)) => id != member_id and look_of(other).is_like(look))
}

// Another kind of work whose name looks like this one.
pub fn State.other_kind_called(self, kind_id: Str, name: Str) -> Kind? {
  claim (result is not none) == any (id, other) in @kinds.entries() {
    id != kind_id and look_of(other.details.name).is_like(look_of(name))
  }

  (rows, look) = (@kinds.all().to_list(), look_of(name))
  rows.first_where(((id, other)) => id != kind_id and look_of(other.details.name).is_like(look))?.1
}
