// These tests break each rule on purpose. The mutations never do, so nothing else would notice if a
// rule were weakened or removed.

// Cass is this group's caseworker.
fn woodland() -> Group {
  Group { name: "Woodland", caseworker_id: "cass", interval: 14, zone: "UTC" }
}

// Returns whether the rules let someone make this edit.
fn is_allowed(user_id: Str, role: Role, make_edit: fn(edit State)) -> Bool {
  var before = State {}
  before.add_group("g", woodland())
  var after = copy before, tx = saved_state.fake_tx(user_id, Moment.epoch(), role.rank())
  make_edit(edit after)
  saved_state.run_rules(before, after, edit tx)
  tx.broken_rule is none
}

test "only staff can set someone else's name" {
  expect is_allowed("ann", :caregiver, db => db.names.put("ann", "Ann"))
  expect not is_allowed("bo", :caregiver, db => db.names.put("ann", "Ann"))
  expect is_allowed("bo", :caseworker, db => db.names.put("ann", "Ann"))
}

test "only its caseworker or an admin can add, change or remove a group" {
  weekly = Group { ..woodland(), interval: 7 }
  expect is_allowed("cass", :caseworker, db => db.put_group(each("g", "new"), weekly))
  expect is_allowed("dee", :admin, db => db.put_group("g", weekly))
  expect not is_allowed("cass", :caregiver, db => db.put_group(each("g", "new"), weekly))
  expect not is_allowed("dee", :caseworker, db => db.groups.remove("g"))

  taken_over = Group { ..woodland(), caseworker_id: "dee" }
  expect not is_allowed("dee", :caseworker, db => db.put_group("g", taken_over))
}
