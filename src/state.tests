// These tests break each rule on purpose. The mutations never do, so nothing else would notice if
// a rule were weakened or removed.

fn named(name: Str) -> Excavation { Excavation { site: Site { name }, opened: Moment.epoch() } }

fn sample_state() -> State {
  var sample = State {}
  sample.sites.insert("MIL27", named("Mill Lane"))
  sample
}

// Returns whether the rules let Ann, in this role, make this edit to the sample.
fn is_allowed(role: Role, make_edit: fn(edit State)) -> Bool {
  before = sample_state()
  var after = copy before, tx = saved_state.fake_tx("ann", Moment.epoch(), role.rank())
  make_edit(edit after)
  saved_state.run_rules(before, after, edit tx)
  tx.broken_rule is none
}

test "only a city archaeologist can set someone else's name" {
  expect is_allowed(:reader, db => db.names.put("ann", "Ann"))
  expect not is_allowed(:excavator, db => db.names.put("bo", "Bo"))
  expect is_allowed(:archaeologist, db => db.names.put("bo", "Bo"))
}

test "only a city archaeologist opens or renames an excavation, and none is removed" {
  code = each("MIL27", "NEW27")
  expect is_allowed(:archaeologist, db => db.sites.put(code, named("New Street")))
  expect not is_allowed(:excavator, db => db.sites.put(code, named("New Street")))
  expect not is_allowed(:archaeologist, db => db.sites.remove("MIL27"))
}
