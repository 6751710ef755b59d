// What each of the rules in state.stet tests. They don't use access.stet, so that a slip in either
// is caught by the other.
part of state

fn are_groups_changed_by_caseworker(before: State, after: State, tx: Tx) -> Bool {
  after.groups.all_changes(before.groups, (_, old_row, new_row) => {
    match (old_row, new_row) {
      (some(row), _) | (none, some(row)) => is_managed_by(inside(row), tx)
      (none, none) => true
    }
  })
}

fn are_groups_deleted_whole(before: State, after: State) -> Bool {
  after.groups.all_changes(before.groups, (id, _, new_row) => {
    new_row is not none or (after.visits.count_under(id) == 0 and not after.plans.has(id))
  })
}

fn are_visits_changed_by_their_people(before: State, after: State, tx: Tx) -> Bool {
  after.visits.all_changes(before.visits, (key, old_row, _) => {
    group = inside(before.groups.get(key.0) else return false)
    if is_managed_by(group, tx) { return true }
    if not group.is_in_care_of(tx.user_id) { return false }
    visit = inside(old_row else return true)
    visit.logged_by == tx.user_id and visit.contacts.is_empty()
  })
}

fn are_visits_in_own_name(before: State, after: State, tx: Tx) -> Bool {
  after.visits.all_new_values(before.visits, row => inside(row).logged_by, id => id == tx.user_id)
}

fn are_visits_in_the_past(before: State, after: State, now: Moment) -> Bool {
  after.visits.all_changes(before.visits, (key, old_row, new_row) => {
    date = inside(new_row else return true).date
    if old_row is some(row) and inside(row).date == date { return true }
    date <= inside(before.groups.get(key.0) else return false).date_at(now)
  })
}

fn are_visits_between_siblings(before: State, after: State) -> Bool {
  after.visits.all_changes(before.visits, (key, old_row, new_row) => {
    ids = inside(new_row else return true).child_ids
    if old_row is some(row) and inside(row).child_ids == ids { return true }
    group = inside(before.groups.get(key.0) else return false)
    ids.any(id => id != ids[0]) and ids.all(id => group.child(id) is not none)
  })
}

// The flags are set when a visit is logged or becomes another occasion, and never change otherwise.
fn are_visits_flagged_truly(before: State, after: State) -> Bool {
  after.visits.all_changes(before.visits, (key, old_row, new_row) => {
    visit = inside(new_row else return true)
    if old_row is some(row) and is_same_occasion(inside(row), visit) {
      return visit.contacts == inside(row).contacts
    }

    has_true_flags(visit, inside(before.groups.get(key.0) else return false))
  })
}

fn has_true_flags(visit: Visit, group: Group) -> Bool {
  group.kept_apart.all(pair => visit.contacts.has(pair) or not has_both(visit.child_ids, pair))
    and visit.contacts.all(pair => group.kept_apart.has(pair) and has_both(visit.child_ids, pair))
}

fn are_visits_reviewed_by_caseworker(before: State, after: State, tx: Tx) -> Bool {
  after.visits.all_changes(before.visits, (key, old_row, new_row) => {
    visit = inside(new_row else return true)
    if not visit.is_reviewed { return true }
    earlier = inside(old_row else return false)
    group = inside(before.groups.get(key.0) else return false)
    is_same_occasion(earlier, visit) and (earlier.is_reviewed or is_managed_by(group, tx))
  })
}

fn is_same_occasion(a: Visit, b: Visit) -> Bool {
  a.date == b.date
    and a.child_ids.all(id => b.child_ids.has(id))
    and b.child_ids.all(id => a.child_ids.has(id))
}

fn are_plans_changed_by_their_people(before: State, after: State, tx: Tx) -> Bool {
  after.plans.all_changes(before.plans, (group_id, _, _) => {
    group = inside(before.groups.get(group_id) else return false)
    is_managed_by(group, tx) or group.is_in_care_of(tx.user_id)
  })
}

// This could be broken by saving a plan, or by keeping another pair apart.
fn are_plans_safe(before: State, after: State) -> Bool {
  after.plans.all_changes(before.plans, (id, _, _) => has_safe_plans(after, id))
    and after.groups.all_changes(before.groups, (id, old_row, new_row) => {
      kept_apart_in(new_row) == kept_apart_in(old_row) or has_safe_plans(after, id)
    })
}

fn has_safe_plans(db: State, group_id: Str) -> Bool {
  plans = inside(db.plans.get(group_id) else return true)
  kept_apart = kept_apart_in(db.groups.get(group_id))
  plans.all(plan => {
    plan.status is not :standing or not kept_apart.any(pair => has_both(plan.child_ids, pair))
  })
}

fn has_both(ids: [Text], pair: Pair) -> Bool { ids.has(pair.first_id) and ids.has(pair.second_id) }

fn kept_apart_in(row: Private<Group>?) -> List<Pair> { inside(row else return []).kept_apart }

// This is for the rules alone, which the claim in main.stet makes sure of.
fn inside<T: Copy + Owned>(row: Private<T>) -> T {
  row.read(private_rows.read_as(row.owner)) else never
}

fn is_managed_by(group: Group, tx: Tx) -> Bool {
  tx.role >= Role.admin.rank()
    or (tx.role >= Role.caseworker.rank() and group.caseworker_id == tx.user_id)
}
