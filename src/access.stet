// Who may see and do what. Queries and mutations get their rows from these functions, and don't
// test the user themselves.
import calls
import server/backend { User }
import server/private_rows { Reader }
import ./group { Group }
import ./plan { Plan }
import ./roles { Role }
import ./state { State }
import ./visit { Visit }

fn is_admin(user: User) -> Bool { user.role >= Role.admin.rank() }

fn is_staff(user: User) -> Bool { user.role >= Role.caseworker.rank() }

pub fn check_may_add_group(user: User) {
  if not is_staff(user) {
    fail calls.forbidden("Only a caseworker can add a sibling group.")
  }
}

// A caseworker who has been demoted no longer manages their groups.
pub fn manages(user: User, group: Group) -> Bool {
  is_admin(user) or (is_staff(user) and group.caseworker_id == user.id)
}

// Whether there's a group with this id that the user may see. This repeats none of the code below.
pub spec fn may_see(db: State, user: User, id: Str) -> Bool {
  group = db.saved_group(id) else return false
  user.role >= Role.admin.rank()
    or (user.role >= Role.caseworker.rank() and group.caseworker_id == user.id)
    or group.is_in_care_of(user.id)
}

// This is the only way to a saved group. It returns none if the user may not see it.
pub fn find_group(db: State, user: User, id: Str) -> Group? {
  claim if result is some(found) {
    user.role >= Role.admin.rank()
      or (user.role >= Role.caseworker.rank() and found.caseworker_id == user.id)
      or found.is_in_care_of(user.id)
  }

  claim identical(result, if may_see(db, user, id) { db.saved_group(id) } else { none })

  stored = try db.groups.get(id)
  group = try stored.read(private_rows.read_as(id))
  if manages(user, group) or group.is_in_care_of(user.id) { group } else { none }
}

// A stranger gets the same answer as if there were no such group.
pub fn group(db: State, user: User, id: Str) -> Group {
  find_group(db, user, id) else fail calls.not_found("That isn't one of your sibling groups.")
}

pub fn group_to_manage(db: State, user: User, id: Str) -> Group {
  found = group(db, user, id)
  if not manages(user, found) {
    fail calls.forbidden("Only the group's caseworker can do that.")
  }

  found
}

// The groups that the user may see, by id.
pub fn groups(db: State, user: User) -> Map<Text, Group> {
  claim every id: Text { result.get(id) == find_group(db, user, id) }

  ids = if is_admin(user) {
    db.groups.all().keys()
  } else {
    db.groups.all_with_key(it => it.person, user.id).keys()
  }

  var visible = Map<Text, Group>()
  for id in ids {
    if find_group(db, user, id) is some(group) { visible[id] = group }
  }

  visible
}

// Of the groups that the user may see, those that name one of these people. For an admin, that's
// far fewer to read than all of them.
pub fn groups_naming(db: State, user: User, person_ids: Set<Text>) -> Map<Text, Group> {
  claim every id, found in result { find_group(db, user, id) == found }
  claim every person_id in person_ids {
    every id: Text {
      if may_see(db, user, id) and is_caregiver_in(db, id, person_id) { result.has(id) }
    }
  }

  var ids = Set<Text>()
  for person_id in person_ids {
    invariant every done in person_ids {
      _rest.has(done) or (every id: Text { ids.has(id) or not is_caregiver_in(db, id, done) })
    }

    ids.extend(db.groups.all_with_key(it => it.person, person_id).keys())
  }

  var visible = Map<Text, Group>()
  for id in ids {
    invariant every done in ids {
      _rest.has(done) or visible.get(done) == find_group(db, user, done)
    }

    if find_group(db, user, id) is some(group) { visible[id] = group }
  }

  visible
}

pub spec fn is_caregiver_in(db: State, group_id: Str, person_id: Str) -> Bool {
  db.saved_group(group_id) is some(saved)
    and (any home in saved.homes { home.caregiver_ids.has(person_id) })
}

// A group's visits and plans are for exactly those who may see the group.
pub fn reader_for(db: State, user: User, group_id: Str) -> Reader {
  claim succeeds == (find_group(db, user, group_id) is not none)
  claim if succeeds { result.owner == group_id }

  _ = group(db, user, group_id)
  private_rows.read_as(group_id)
}

// ## Visits

// A group's visits by id, in the order that they were logged.
pub fn visits(db: State, user: User, group_id: Str) -> Map<Text, Visit> {
  claim succeeds == may_see(db, user, group_id)
  claim if succeeds {
    every id: Text { result.get(id) == db.saved_visit(group_id, id) }
  }

  reader = reader_for(db, user, group_id)
  var found = Map<Text, Visit>()
  for row in db.visits.all().under(group_id) {
    invariant every id: Text {
      found.get(id)
        == (if _rest.rows_left().has((group_id, id)) { none } else { db.saved_visit(group_id, id) })
    }

    stored = row.value()
    found[row.key().1] = stored.read(reader) else panic("a visit belongs to the group in its key")
  }

  found
}

// A flagged visit is left to the caseworker, so that it can't vanish before they've seen it.
pub fn may_change_visit(user: User, group: Group, visit: Visit) -> Bool {
  manages(user, group) or (visit.logged_by == user.id and visit.contacts.is_empty())
}

pub fn visit_to_change(db: State, user: User, group_id: Str, id: Str) -> Visit {
  reader = reader_for(db, user, group_id)
  stored = db.visits.get((group_id, id)) else fail calls.not_found("That visit has been removed.")
  visit = stored.read(reader) else panic("a visit belongs to the group in its key")
  if not may_change_visit(user, group(db, user, group_id), visit) {
    fail calls.forbidden("You can't change that visit. Ask the group's caseworker to.")
  }

  visit
}

// ## Plans

pub fn plans(db: State, user: User, group_id: Str) -> List<Plan> {
  claim succeeds == may_see(db, user, group_id)
  claim if succeeds { identical(result, db.saved_plans(group_id)) }

  reader = reader_for(db, user, group_id)
  stored = db.plans.get(group_id) else return []
  stored.read(reader) else panic("plans belong to the group in their key")
}

pub fn may_call_off(user: User, group: Group, plan: Plan) -> Bool {
  manages(user, group) or plan.planned_by == user.id
}
