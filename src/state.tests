// These tests break each rule in `State.rules` on purpose. The mutations never do, so nothing else
// would notice if a rule were weakened or removed.

fn kind_named(name: Str) -> Kind { Kind { details: KindDetails { name } } }

fn sample_state() -> State {
  var sample = State {}
  sample.kinds.insert("cooking", kind_named("Cooking"))
  sample
}

// Returns whether the rules let this user make this edit to the sample.
fn is_allowed(user_id: Str, role: Role, make_edit: fn(edit State)) -> Bool {
  before = sample_state()
  var after = copy before, tx = saved_state.fake_tx(user_id, Moment.epoch(), role.rank())
  make_edit(edit after)
  saved_state.run_rules(before, after, edit tx)
  tx.broken_rule is none
}

test "only a planner can set someone else's name" {
  expect is_allowed("ann", :member, db => db.names.put("ann", "Ann"))
  expect not is_allowed("bo", :member, db => db.names.put("ann", "Ann"))
  expect is_allowed("bo", :planner, db => db.names.put("ann", "Ann"))
}

test "only a planner can change a kind of work, and nobody can delete one" {
  id = each("cooking", "baking")
  expect is_allowed("pat", :planner, db => db.kinds.put(id, kind_named("Baking")))
  expect not is_allowed("ann", :member, db => db.kinds.put(id, kind_named("Baking")))
  expect not is_allowed("pat", :admin, db => db.kinds.remove("cooking"))
}

test "only a planner can change the settings" {
  expect is_allowed("pat", :planner, db => { db.community.name = "Alder Creek" })
  expect not is_allowed("ann", :member, db => { db.community.name = "Alder Creek" })
}
