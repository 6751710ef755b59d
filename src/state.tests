// These tests break each rule on purpose. The mutations never do, so nothing else would notice if a
// rule were weakened or removed.

import ./examples { day, pair, visit, woodland }

fn plan_for(child_ids: List<Text>) -> Plan {
  Plan { id: "p", date: day("03-06"), child_ids, planned_by: "ann" }
}

// Returns whether the rules let someone make this edit on March 1. Ann has logged two visits.
fn is_allowed(user_id: Str, role: Role, make_edit: fn(edit State)) -> Bool {
  var before = State {}
  before.add_group("g", woodland())
  before.add_visit("g", "v", visit("02-01", ["Fox", "Otter"]))
  flagged = Visit { ..visit("02-02", ["Fox", "Hare"]), contacts: [pair("Fox", "Hare")] }
  before.add_visit("g", "flagged", flagged)
  before.put_plans("g", woodland(), [plan_for(["Fox", "Otter"])])
  var after = copy before
  var tx = saved_state.fake_tx(user_id, day("03-01").start_of_day(), role.rank())
  make_edit(edit after)
  saved_state.run_rules(before, after, edit tx)
  tx.broken_rule is none
}

test "only staff can set someone else's name" {
  expect is_allowed("ann", :caregiver, db => db.names.put("ann", "Ann"))
  expect not is_allowed("bo", :caregiver, db => db.names.put("ann", "Ann"))
  expect is_allowed("bo", :caseworker, db => db.names.put("ann", "Ann"))
}

test "only its caseworker or an admin can add, change or remove a group" {
  weekly = Group { ..woodland(), interval: 7 }
  expect is_allowed("cass", :caseworker, db => db.put_group(each("g", "new"), weekly))
  expect is_allowed("dee", :admin, db => db.put_group("g", weekly))
  expect not is_allowed("cass", :caregiver, db => db.put_group(each("g", "new"), weekly))
  expect not is_allowed("dee", :caseworker, db => db.groups.remove("g"))

  taken_over = Group { ..woodland(), caseworker_id: "dee" }
  expect not is_allowed("dee", :caseworker, db => db.put_group("g", taken_over))
}

test "a visit is logged by one of the group's people, in their own name" {
  by_bo = Visit { ..visit("03-01", ["Fox", "Otter"]), logged_by: "bo" }
  expect is_allowed("bo", :caregiver, db => db.put_visit("g", "new", by_bo))
  expect not is_allowed("bo", :caregiver, db => db.put_visit("no such group", "new", by_bo))
  expect not is_allowed("cass", :caseworker, db => db.put_visit("g", each("new", "v"), by_bo))

  by_dee = Visit { ..by_bo, logged_by: "dee" }
  expect not is_allowed("dee", :caseworker, db => db.put_visit("g", "new", by_dee))
}

test "a caregiver removes only their own visit, and not once it's flagged" {
  expect is_allowed("ann", :caregiver, db => db.visits.remove(("g", "v")))
  expect not is_allowed("bo", :caregiver, db => db.visits.remove(("g", "v")))
  expect not is_allowed("ann", :caregiver, db => db.visits.remove(("g", "flagged")))
  expect is_allowed("cass", :caseworker, db => db.visits.remove(("g", "flagged")))
}

test "a visit is in the past, and between two or more of the group's children" {
  wrong = each(
    visit("03-02", ["Fox", "Otter"]),
    visit("03-01", []),
    visit("03-01", ["Fox", "Fox"]),
    visit("03-01", ["Fox", "Otter", "Stranger"]),
  )
  expect not is_allowed("ann", :caregiver, db => db.put_visit("g", each("new", "v"), wrong))
}

test "only a group's people change its plans" {
  expect is_allowed("ann", :caregiver, db => db.plans.remove("g"))
  expect not is_allowed("dee", :caseworker, db => db.plans.remove("g"))
}

test "no plan stands with a kept-apart pair, whichever was saved first" {
  apart = Group { ..woodland(), kept_apart: [pair("Otter", "Fox")] }
  expect not is_allowed("cass", :caseworker, db => db.put_group("g", apart))

  var before = State {}
  before.add_group("g", apart)
  var after = copy before, tx = saved_state.fake_tx("ann", Moment.epoch())
  after.plans.put("g", Private("g", List.filled(1, plan_for(["Fox", "Wren", "Otter"]))))
  saved_state.run_rules(before, after, edit tx)
  expect tx.broken_rule is not none
}
