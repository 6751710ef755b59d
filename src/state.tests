// These tests break each rule on purpose. The mutations never do, so nothing else would notice if a
// rule were weakened or removed. Each names the rule, so that another can't refuse in its place.

import ./examples { child, day, moved, pair, visit, woodland }
import ./group { Setting }
import ./plan { PlanStatus }

// Fox and Hare are kept apart.
fn saved() -> Group { Group { ..woodland(), kept_apart: [pair("Fox", "Hare")] } }

fn flagged() -> Visit {
  Visit { ..visit("02-02", ["Fox", "Hare"]), contacts: [pair("Fox", "Hare")] }
}

fn reviewed() -> Visit { Visit { ..flagged(), date: day("02-03"), is_reviewed: true } }

fn plan_for(child_ids: List<Text>) -> Plan {
  Plan { id: "p", date: day("03-06"), child_ids, planned_by: "ann" }
}

// Ann has logged three visits and planned a gathering.
fn family() -> State {
  var db = State {}
  db.add_group("g", saved())
  db.add_visit("g", "v", visit("02-01", ["Fox", "Otter"]))
  db.add_visit("g", "flagged", flagged())
  db.add_visit("g", "reviewed", reviewed())
  db.put_plans("g", [plan_for(["Fox", "Otter"])])
  db
}

// Returns the rule that stops someone from making this edit on March 1, if any does.
fn refusal(user_id: Str, role: Role, make_edit: fn(edit State)) -> Text? {
  refusal_from(family(), user_id, role, make_edit)
}

fn refusal_from(before: State, user_id: Str, role: Role, make_edit: fn(edit State)) -> Text? {
  var after = copy before
  var tx = saved_state.fake_tx(user_id, day("03-01").start_of_day(), role.rank())
  make_edit(edit after)
  saved_state.run_rules(before, after, edit tx)
  tx.broken_rule.map(broken => "{broken.text()}")
}

// Returns the rule that stops the caseworker from saving the group with this change, if any does.
fn group_refusal(change: fn(edit Group)) -> Text? {
  var group = saved()
  change(edit group)
  refusal("cass", :caseworker, db => db.put_group("g", group))
}

// ## Accounts

test "only staff can set someone else's name" {
  expect refusal("ann", :caregiver, db => db.names.put("ann", "Ann")) is none
  expect refusal("bo", :caseworker, db => db.names.put("ann", "Ann")) is none
  expect refusal("bo", :caregiver, db => db.names.put("ann", "Ann"))
    == "only staff can set someone else's name"
}

test "nobody joins by an invitation whose sender is disabled, or could no longer send it" {
  (sender_role, role, is_disabled) = (each(Role.all), each(Role.all), each(true, false))
  var tx = saved_state.fake_tx("", day("03-01").start_of_day())
  (sender, invitee) = (add_member(edit tx, "eve", sender_role), add_member(edit tx, "kit", role))
  if is_disabled {
    members.disable(edit tx, sender, members.allowed_by_app(), database)
  }

  var before = State {}
  before.senders.put(invitee, sender)
  saved_state.run_rules(before, State {}, edit tx)
  if not is_disabled
      and (sender_role is :admin or (sender_role, role) is (:caseworker, :caregiver)) {
    expect tx.broken_rule is none
  } else {
    expect tx.broken_rule.map(broken => "{broken.text()}")
      == "nobody joins by an invitation whose sender is disabled, or could no longer send it"
  }
}

fn add_member(edit tx: Tx, name: Str, role: Role) -> Text {
  member = members.add_account(edit tx, name, members.no_password(), database)
  members.set_role(edit tx, member.id, role.rank(), members.allowed_by_app(), database)
  member.id
}

// ## Groups

test "only its caseworker or an admin can add, change or remove a group" {
  rule = "only its caseworker can change a group"
  weekly = Group { ..saved(), interval: 7 }
  expect refusal("cass", :caseworker, db => db.put_group(each("g", "new"), weekly)) is none
  expect refusal("dee", :admin, db => db.put_group("g", weekly)) is none
  expect refusal("cass", :caregiver, db => db.put_group(each("g", "new"), weekly)) == rule
  expect refusal("dee", :caseworker, db => db.groups.remove("g")) == rule

  taken_over = Group { ..saved(), caseworker_id: "dee" }
  expect refusal("dee", :caseworker, db => db.put_group("g", taken_over)) == rule
}

test "a new time zone puts no visit, move or change in the future" {
  var before = family(), group = saved()
  dated_today = each("nothing", "visit", "move", "change")
  if dated_today == "visit" {
    before.add_visit("g", "new", visit("03-01", ["Fox", "Otter"]))
  }

  if dated_today == "move" {
    group.children[3] = moved(group.children[3], "Birch", "03-01")
  }

  if dated_today == "change" { group.set(:interval(7), day("03-01")) }
  before.put_group("g", group)

  zone = each("Asia/Tokyo", "America/Chicago")
  broken =
    refusal_from(before, "cass", :caseworker, db => db.put_group("g", Group { ..group, zone }))
  if dated_today == "nothing" or zone == "Asia/Tokyo" {
    expect broken is none
  } else {
    expect broken == "a new time zone puts no visit, move or change in the future"
  }
}

// ## Children

const stays_kept =
  "a child is never deleted, and leaves or changes home only by a move that keeps their stays"

test "a child can leave, but is never deleted" {
  expect group_refusal(it => { it.children[3] = moved(it.children[3], none, "03-01") }) is none
  expect group_refusal(it => { _ = it.children.remove(each(0, 3)) }) == stays_kept
  expect group_refusal(it => { it.children[3].id = "new" }) == stays_kept
}

test "a child leaves or changes home only by a move, which keeps all their stays" {
  var group = saved(), before = family()
  group.children[3] = moved(group.children[3], "Birch", "02-01")
  before.put_group("g", group)

  hare = copy group.children[3]
  (changed, is_allowed) = each(
    (moved(hare, each(some("Maple"), none), "02-10"), true),
    (Child { ..hare, stay: Stay { home_id: "Birch", since: day("02-10") } }, true),
    (Child { ..hare, stay: Stay { home_id: "Maple", since: day(each("01-20", "02-01")) } }, true),
    (Child { ..hare, stay: Stay { home_id: "Maple", since: day("02-02") } }, false),
    (Child { ..hare, stay: Stay { home_id: none, since: day(each("01-20", "02-10")) } }, false),
    (Child { ..moved(hare, "Maple", "02-10"), earlier: [hare.stay] }, false),
    (Child { ..hare, earlier: [] }, false),
  )
  group.children[3] = changed
  broken = refusal_from(before, "cass", :caseworker, db => db.put_group("g", group))
  if is_allowed { expect broken is none } else { expect broken == stays_kept }
}

test "a move is never dated in the future" {
  expect group_refusal(it => { it.children[3] = moved(it.children[3], "Birch", "03-02") })
    == "a move is never dated in the future"
}

// ## Settings and their changes

test "a pair stays kept apart until a decision about that pair alone" {
  rule = "a pair stays kept apart until a decision about that pair alone"
  expect group_refusal(it => it.kept_apart.clear()) is none

  by_the_way = group_refusal(it => {
    it.kept_apart.clear()
    match each("leaving", "handing over") {
      "leaving" => it.children[3] = moved(it.children[3], none, "03-01")
      else => it.caseworker_id = "dee"
    }
  })

  expect by_the_way == rule

  var before = family()
  before.put_group("g", Group {
    ..saved(),
    kept_apart: [pair("Fox", "Hare"), pair("Wren", "Hare")],
  })

  expect refusal_from(before, "cass", :caseworker, db => db.put_group("g", woodland())) == rule
}

test "a change is never dated in the future" {
  setting = each(
    Setting.interval(7),
    :own_interval(pair("Fox", "Otter"), 7),
    :order(pair("Fox", "Hare"), false),
  )
  expect group_refusal(it => it.set(setting, day("03-01"))) is none
  expect group_refusal(it => it.set(setting, day("03-02")))
    == "a change is never dated in the future"
}

test "a change is never dated before that setting's previous one" {
  (setting, since, is_allowed) = each(
    (Setting.own_interval(pair("Otter", "Fox"), 9), "02-09", false),
    (Setting.own_interval(pair("Otter", "Fox"), 9), "02-10", true),
    (Setting.own_interval(pair("Otter", "Hare"), 9), "02-09", true),
    (Setting.interval(9), "02-09", true),
  )
  broken = group_refusal(it => {
    it.set(:own_interval(pair("Fox", "Otter"), 7), day("02-10"))
    it.set(setting, day(since))
  })

  if is_allowed {
    expect broken is none
  } else {
    expect broken == "a change is never dated before that setting's previous one"
  }
}

// ## Visits

const by_their_people =
  "only a group's people log its visits, and a caregiver changes only their own unflagged ones"

test "a visit is logged by one of the group's people, in their own name" {
  by_bo = Visit { ..visit("03-01", ["Fox", "Otter"]), logged_by: "bo" }
  expect refusal("bo", :caregiver, db => db.put_visit("g", "new", by_bo)) is none
  expect refusal("bo", :caregiver, db => db.put_visit("no such group", "new", by_bo))
    == by_their_people
  expect refusal("cass", :caseworker, db => db.put_visit("g", each("new", "v"), by_bo))
    == "nobody logs a visit in someone else's name"

  by_dee = Visit { ..by_bo, logged_by: "dee" }
  expect refusal("dee", :caseworker, db => db.put_visit("g", "new", by_dee)) == by_their_people
}

test "a caregiver removes only their own visit, and not once it's flagged" {
  expect refusal("ann", :caregiver, db => db.visits.remove(("g", "v"))) is none
  expect refusal("bo", :caregiver, db => db.visits.remove(("g", "v"))) == by_their_people
  expect refusal("ann", :caregiver, db => db.visits.remove(("g", "flagged"))) == by_their_people
  expect refusal("cass", :caseworker, db => db.visits.remove(("g", "flagged"))) is none
}

test "someone who has logged 5,000 visits can't add to that group's log, and others still can" {
  var before = family()
  before.add_group("h", saved())
  for number in 4..5000 {
    date = day("01-01").plus_days(-number) else panic("that's a date")
    before.add_visit("g", "{number}", Visit { ..visit("01-01", ["Fox", "Otter"]), date })
  }

  last = visit("02-28", ["Fox", "Otter"])
  expect refusal_from(before, "ann", :caregiver, db => db.add_visit("g", "last", last)) is none
  before.add_visit("g", "last", last)

  anns = visit("03-01", ["Fox", "Otter"])
  bos = Visit { ..anns, logged_by: "bo" }
  expect refusal_from(before, "ann", :caregiver, db => db.add_visit("g", "new", anns))
    == "nobody logs more than their limit of visits in one group"
  expect refusal_from(before, "ann", :caregiver, db => db.put_visit("g", "v", anns)) is none
  expect refusal_from(before, "ann", :caregiver, db => db.add_visit("h", "new", anns)) is none
  expect refusal_from(before, "bo", :caregiver, db => db.add_visit("g", "new", bos)) is none
}

test "a visit is never dated in the future" {
  tomorrow = visit("03-02", ["Fox", "Otter"])
  expect refusal("ann", :caregiver, db => db.put_visit("g", each("new", "v"), tomorrow))
    == "a visit is never dated in the future"
}

test "a visit is between two or more of the group's children" {
  wrong = each(
    visit("03-01", []),
    visit("03-01", ["Fox", "Fox"]),
    visit("03-01", ["Fox", "Otter", "Stranger"]),
  )
  expect refusal("ann", :caregiver, db => db.put_visit("g", each("new", "v"), wrong))
    == "a visit has at least two of the group's children, and no others"
}

// ## Flags

const flagged_truly = "a visit is flagged with just the kept-apart pairs who were at it"

test "a visit is flagged if it's logged or corrected with a kept-apart pair, and only then" {
  id = each("new", "v")
  unflagged = visit("03-01", ["Hare", "Otter", "Fox"])
  contact = Visit { ..unflagged, contacts: [pair("Fox", "Hare")] }
  innocent = Visit { ..contact, child_ids: ["Otter", "Fox"] }
  expect refusal("ann", :caregiver, db => db.put_visit("g", id, contact)) is none
  expect refusal("ann", :caregiver, db => db.put_visit("g", id, unflagged)) == flagged_truly
  expect refusal("ann", :caregiver, db => db.put_visit("g", id, innocent)) == flagged_truly
}

test "not even the caseworker takes a flag off" {
  cleared = Visit { ..flagged(), date: day(each("02-02", "02-10")), contacts: [] }
  expect refusal("cass", :caseworker, db => db.put_visit("g", "flagged", cleared)) == flagged_truly
}

test "only the caseworker marks a visit reviewed, and that's for its day and children" {
  rule = "only the caseworker marks a visit reviewed, and a new day or new children undo that"
  marked = Visit { ..flagged(), is_reviewed: true }
  expect refusal("cass", :caseworker, db => db.put_visit("g", "flagged", marked)) is none

  // Ann may change this visit, so that no other rule stops her.
  by_ann = Visit { ..marked, date: day("02-01"), child_ids: ["Fox", "Otter"], contacts: [] }
  expect refusal("ann", :caregiver, db => db.put_visit("g", "v", by_ann)) == rule
  from_the_start = Visit { ..marked, date: day("03-01") }
  expect refusal("ann", :caregiver, db => db.put_visit("g", "new", from_the_start)) == rule

  reworded = Visit { ..reviewed(), child_ids: ["Hare", "Fox"], note: "By chance" }
  expect refusal("cass", :caseworker, db => db.put_visit("g", "reviewed", reworded)) is none
  another = each(
    Visit { ..reviewed(), date: day("02-10") },
    Visit { ..reviewed(), child_ids: ["Fox", "Wren", "Hare"] },
  )
  expect refusal("cass", :caseworker, db => db.put_visit("g", "reviewed", another)) == rule
}

// ## Plans

test "only a group's people change its plans" {
  expect refusal("ann", :caregiver, db => db.plans.remove("g")) is none
  expect refusal("dee", :caseworker, db => db.plans.remove("g"))
    == "only a group's people change its plans"
}

test "nobody plans a gathering in someone else's name" {
  rule = "nobody plans a gathering in someone else's name"
  anns = plan_for(["Fox", "Otter"])
  bos = Plan { ..anns, id: "new", planned_by: "bo" }
  expect refusal("bo", :caregiver, db => db.put_plans("g", [anns, bos])) is none
  expect refusal("ann", :caregiver, db => db.put_plans("g", [anns, bos])) == rule
  expect refusal("cass", :caseworker, db => db.put_plans("g", [Plan { ..bos, id: anns.id }]))
    == rule
}

const left_alone =
  "only its planner or the caseworker calls off a plan, changes it or removes it early"

test "only its planner or the caseworker calls off a plan, changes it or removes it" {
  anns = plan_for(["Fox", "Otter"])
  changed: List<Plan> = each(
    [Plan { ..anns, status: :called_off }],
    [Plan { ..anns, status: :has_pair_kept_apart }],
    [Plan { ..anns, date: day("03-07") }],
    [],
  )
  expect refusal("ann", :caregiver, db => db.put_plans("g", changed)) is none
  expect refusal("cass", :caseworker, db => db.put_plans("g", changed)) is none
  expect refusal("bo", :caregiver, db => db.put_plans("g", changed)) == left_alone
  expect refusal("bo", :caregiver, db => db.plans.remove("g")) == left_alone
}

// Returns whether Bo may clear out a plan of Ann's on March 1, though a visit was on February 1.
fn may_clear_out(date: Str, status: PlanStatus) -> Bool {
  var before = family()
  before.put_plans("g", [Plan { ..plan_for(["Fox", "Otter"]), date: day(date), status }])
  broken = refusal_from(before, "bo", :caregiver, db => db.put_plans("g", []))
  expect broken is none or broken == left_alone
  broken is none
}

test may_clear_out {
  "01-29", :standing   => true
  "01-30", :standing   => false
  "02-01", :standing   => false
  "02-28", :called_off => true
  "03-01", :called_off => false
}

test "no plan stands with a kept-apart pair, whichever was saved first" {
  rule = "no planned gathering stands with a pair who must be kept apart"
  apart = Group { ..saved(), kept_apart: [pair("Otter", "Fox")] }
  expect refusal("cass", :caseworker, db => db.put_group("g", apart)) == rule
  expect refusal("ann", :caregiver, db => db.put_plans("g", [plan_for(["Hare", "Wren", "Fox"])]))
    == rule
}

test "a child who leaves is in no standing plan for a day after today" {
  rule = "a child who leaves is in no standing plan for a day after today"
  expect group_refusal(it => { it.children[2] = moved(it.children[2], none, "03-01") }) == rule

  // With no move, a rule on children refuses it first, but this one would too.
  var group = saved(), after = family()
  group.children[2].stay.home_id = none
  after.put_group("g", group)
  expect refusal("cass", :caseworker, db => db.put_group("g", group)) == stays_kept
  expect not are_leavers_out_of_plans(family(), after, day("03-01").start_of_day())

  group = saved()
  group.children[2] = moved(group.children[2], none, "03-01")
  allowed = each(
    plan_for(["Fox", "Wren"]),
    Plan { ..plan_for(["Fox", "Otter"]), status: :has_child_who_left },
    Plan { ..plan_for(["Fox", "Otter"]), date: day("03-01") },
  )
  broken = refusal("cass", :caseworker, db => {
    db.put_group("g", group)
    db.put_plans("g", [allowed])
  })

  expect broken is none
}

// ## Deleting a group

test "a deleted group leaves neither a visit nor a plan behind" {
  left_behind = each("nothing", "visit", "plans")
  broken = refusal("cass", :caseworker, db => {
    db.groups.remove("g")
    for id in ["flagged", "reviewed"] { db.visits.remove(("g", id)) }
    if left_behind != "visit" { db.visits.remove(("g", "v")) }
    if left_behind != "plans" { db.plans.remove("g") }
  })

  if left_behind == "nothing" {
    expect broken is none
  } else {
    expect broken == "a deleted group's visits and plans go with it"
  }
}

// ## Invariants

test "a group's time zone is known" {
  expect group_refusal(it => { it.zone = "Asia/Tokyo" }) is none
  expect group_refusal(it => { it.zone = "Chicago" }) == "a group's time zone is known"
}

test "every home that a child lives in, or once did, is listed" {
  rule = "every home that a child has lived in is listed"
  expect group_refusal(it => it.children.push(child("Mole", "Birch"))) is none
  expect group_refusal(it => it.children.push(child("Mole", "Oak"))) == rule
  expect group_refusal(it => { _ = it.homes.pop() }) == rule

  without_former_home = group_refusal(it => {
    it.children[3] = moved(it.children[3], "Birch", "03-01")
    _ = it.homes.pop()
  })

  expect without_former_home == rule
}

test "a row belongs to the group in its key" {
  rule = "a row belongs to the group in its key"
  stray_visit = Private("h", visit("02-01", ["Fox", "Otter"]))
  expect refusal("cass", :caseworker, db => db.groups.put("g", Private("h", saved()))) == rule
  expect refusal("cass", :caseworker, db => db.visits.put(("g", "v"), stray_visit)) == rule
  expect refusal("cass", :caseworker, db => db.plans.put("g", Private("h", List<Plan>()))) == rule
}

test "no two of a group's children have one id" {
  expect group_refusal(it => it.children.push(child("Fox", "Birch")))
    == "no two of a group's children have one id"
}
