// What each of the rules in state.stet tests, in the same order. They don't use access.stet, so
// that a slip in either is caught by the other.
part of state

// ## Accounts

fn are_names_set_by_owner_or_staff(before: State, after: State, tx: Tx) -> Bool {
  after.names.all_changes(before.names, (member_id, _, _) => member_id == tx.user_id)
    or tx.role >= Role.caseworker.rank()
}

// An invitation's row changes when it's sent, accepted or withdrawn. The last leaves no invitee.
fn are_senders_entitled(before: State, after: State, tx: Tx) -> Bool {
  after.senders.all_changes(before.senders, (id, old_sender, new_sender) => {
    invitee = tx.members.get(id) else return true
    sender = tx.members.get(new_sender else old_sender else return true) else return false
    least = if invitee.role > Role.caregiver.rank() { Role.admin } else { Role.caseworker }
    not sender.disabled and sender.role >= least.rank()
  })
}

// ## Groups

fn are_groups_changed_by_caseworker(before: State, after: State, tx: Tx) -> Bool {
  after.groups.all_changes(before.groups, (_, old_row, new_row) => {
    match (old_row, new_row) {
      (some(row), _) | (none, some(row)) => is_managed_by(inside(row), tx)
      (none, none) => true
    }
  })
}

// An invariant refuses a zone that isn't known.
fn are_days_past_in_new_zones(before: State, after: State, now: Moment) -> Bool {
  after.groups.all_changes(before.groups, (id, old_row, new_row) => {
    (earlier, group) = (inside(old_row else return true), inside(new_row else return true))
    if group.zone == earlier.zone or tzdata.load(group.zone) is none { return true }
    today = group.date_at(now)
    group.children.all(child => child.stay.since <= today)
      and group.changes.all(change => change.since <= today)
      and not has_visit_after(after, id, today)
  })
}

fn has_visit_after(db: State, group_id: Str, day: time.Date) -> Bool {
  claim if result {
    any id: Text {
      db.saved_visit(group_id, id) is some(visit) and visit.date > day
    }
  }

  for row in db.visits.all().under(group_id) {
    if inside(row.value()).date > day {
      prove db.saved_visit(group_id, row.key().1) is some(visit) and visit.date > day
      return true
    }
  }

  false
}

// ## Children

// Old visits and the list of who is kept apart go on naming a child who has left. The report is
// worked out from the stays, so one that's lost takes its overdue days with it.
fn are_stays_kept(before: State, after: State) -> Bool {
  after.groups.all_changes(before.groups, (_, old_row, new_row) => {
    (earlier, later) = (inside(old_row else return true), inside(new_row else return true))
    earlier.children.all(child => {
      later.children.any(it => it.id == child.id and keeps_stays(child, it))
    })
  })
}

// Short of a move, just the latest stay can be corrected, and not to say what a move would.
fn keeps_stays(was: Child, now: Child) -> Bool {
  if now.earlier != was.earlier { return now.earlier == was.earlier + [was.stay] }
  now.stay.home_id == was.stay.home_id
    or (now.stay.home_id is not none and now.stay.since <= was.stay.since)
}

fn are_moves_in_the_past(before: State, after: State, now: Moment) -> Bool {
  after.groups.all_changes(before.groups, (_, old_row, new_row) => {
    group = inside(new_row else return true)
    earlier: List<Child> = if old_row is some(row) { inside(row).children } else { [] }
    group.children.all(child => earlier.has(child) or child.stay.since <= group.date_at(now))
  })
}

// ## Settings and their changes

// So it can't be lost by the way, as when a child moves or leaves, or the group is handed over.
fn are_pairs_still_kept_apart(before: State, after: State) -> Bool {
  after.groups.all_changes(before.groups, (_, old_row, new_row) => {
    (earlier, later) = (inside(old_row else return true), inside(new_row else return true))
    lifted = earlier.kept_apart.filter(pair => not later.kept_apart.has(pair))
    first = lifted.first() else return true
    lifted.all(pair => pair.is_of(first.first_id, first.second_id))
      and later == Group {
        ..earlier,
        kept_apart: later.kept_apart,
        paces: later.paces,
        changes: later.changes,
      }
  })
}

fn are_changes_in_the_past(before: State, after: State, now: Moment) -> Bool {
  after.groups.all_changes(before.groups, (_, old_row, new_row) => {
    group = inside(new_row else return true)
    earlier: List<Change> = if old_row is some(row) { inside(row).changes } else { [] }
    group.changes.all(change => earlier.has(change) or change.since <= group.date_at(now))
  })
}

// A proof starts from any rows at all, so this excuses a group that was wrong already.
fn are_changes_in_order(before: State, after: State) -> Bool {
  after.groups.all_changes(before.groups, (_, old_row, new_row) => {
    is_in_order(inside(new_row else return true).changes)
      or (old_row is some(row) and not is_in_order(inside(row).changes))
  })
}

fn is_in_order(changes: [Change]) -> Bool {
  for at, change in changes {
    if changes[..at].any(it => it.since > change.since and it.was.is_like(change.was)) {
      return false
    }
  }

  true
}

// ## Visits

fn are_visits_changed_by_their_people(before: State, after: State, tx: Tx) -> Bool {
  after.visits.all_changes(before.visits, (key, old_row, _) => {
    group = inside(before.groups.get(key.0) else return false)
    if is_managed_by(group, tx) { return true }
    if not group.is_in_care_of(tx.user_id) { return false }
    visit = inside(old_row else return true)
    visit.logged_by == tx.user_id and visit.contacts.is_empty()
  })
}

fn are_visits_in_own_name(before: State, after: State, tx: Tx) -> Bool {
  after.visits.all_new_values(before.visits, row => inside(row).logged_by, id => id == tx.user_id)
}

// A log that's over the limit already can still be corrected.
fn are_visits_within_limit(before: State, after: State, tx: Tx) -> Bool {
  after.visits.all_changes(before.visits, (key, old_row, _) => {
    old_row is not none or after.count_logged_by(key.0, tx.user_id) <= max_visits_each
  })
}

fn are_visits_in_the_past(before: State, after: State, now: Moment) -> Bool {
  after.visits.all_changes(before.visits, (key, old_row, new_row) => {
    date = inside(new_row else return true).date
    if old_row is some(row) and inside(row).date == date { return true }
    date <= inside(before.groups.get(key.0) else return false).date_at(now)
  })
}

fn are_visits_between_siblings(before: State, after: State) -> Bool {
  after.visits.all_changes(before.visits, (key, old_row, new_row) => {
    ids = inside(new_row else return true).child_ids
    if old_row is some(row) and inside(row).child_ids == ids { return true }
    group = inside(before.groups.get(key.0) else return false)
    ids.any(id => id != ids[0]) and ids.all(id => group.child(id) is not none)
  })
}

// ## Flags

// The flags are set when a visit is logged or becomes another occasion, and never change otherwise.
fn are_visits_flagged_truly(before: State, after: State) -> Bool {
  after.visits.all_changes(before.visits, (key, old_row, new_row) => {
    visit = inside(new_row else return true)
    if old_row is some(row) and is_same_occasion(inside(row), visit) {
      return visit.contacts == inside(row).contacts
    }

    has_true_flags(visit, inside(before.groups.get(key.0) else return false))
  })
}

fn has_true_flags(visit: Visit, group: Group) -> Bool {
  group.kept_apart.all(pair => visit.contacts.has(pair) or not has_both(visit.child_ids, pair))
    and visit.contacts.all(pair => group.kept_apart.has(pair) and has_both(visit.child_ids, pair))
}

fn are_visits_reviewed_by_caseworker(before: State, after: State, tx: Tx) -> Bool {
  after.visits.all_changes(before.visits, (key, old_row, new_row) => {
    visit = inside(new_row else return true)
    if not visit.is_reviewed { return true }
    earlier = inside(old_row else return false)
    group = inside(before.groups.get(key.0) else return false)
    is_same_occasion(earlier, visit) and (earlier.is_reviewed or is_managed_by(group, tx))
  })
}

fn is_same_occasion(a: Visit, b: Visit) -> Bool {
  a.date == b.date
    and a.child_ids.all(id => b.child_ids.has(id))
    and b.child_ids.all(id => a.child_ids.has(id))
}

// ## Plans

fn are_plans_changed_by_their_people(before: State, after: State, tx: Tx) -> Bool {
  after.plans.all_changes(before.plans, (group_id, _, _) => {
    group = inside(before.groups.get(group_id) else return false)
    is_managed_by(group, tx) or group.is_in_care_of(tx.user_id)
  })
}

fn are_plans_in_own_name(before: State, after: State, tx: Tx) -> Bool {
  after.plans.all_changes(before.plans, (_, old_row, new_row) => {
    adds_only_own_plans(plans_in(old_row), plans_in(new_row), tx.user_id)
  })
}

fn adds_only_own_plans(earlier: [Plan], later: [Plan], user_id: Str) -> Bool {
  later.all(plan => {
    plan.planned_by == user_id
      or earlier.any(it => it.id == plan.id and it.planned_by == plan.planned_by)
  })
}

fn are_others_plans_left_alone(before: State, after: State, tx: Tx) -> Bool {
  after.plans.all_changes(before.plans, (group_id, old_row, new_row) => {
    group = inside(before.groups.get(group_id) else return false)
    if is_managed_by(group, tx) { return true }
    gone = others_plans_gone(group, plans_in(old_row), plans_in(new_row), tx.user_id)
    gone.all(plan => is_over(plan, group.date_at(tx.now)))
  })
}

// The plans of others that have been changed or removed. Anyone may call off an unsafe one.
fn others_plans_gone(group: Group, earlier: [Plan], later: [Plan], user_id: Str) -> List<Plan> {
  earlier.filter(
    plan => plan.planned_by != user_id and not later.has(plan) and is_safe(plan, group.kept_apart)
  )
}

// A visit on its day isn't enough, since that can be corrected or removed.
fn is_over(plan: Plan, today: time.Date) -> Bool {
  if plan.status is not :standing { return plan.date < today }
  today.day_number() - plan.date.day_number() > 30
}

// This could be broken by saving a plan, or by keeping another pair apart.
fn are_plans_safe(before: State, after: State) -> Bool {
  after.plans.all_changes(before.plans, (id, _, row) => are_all_safe(row, after.groups.get(id)))
    and after.groups.all_changes(before.groups, (id, old_row, new_row) => {
      group = inside(new_row else return true)
      if old_row is some(row) and inside(row).kept_apart == group.kept_apart { return true }
      are_all_safe(after.plans.get(id), new_row)
    })
}

fn are_all_safe(plans_row: Private<List<Plan>>?, group_row: Private<Group>?) -> Bool {
  group = inside(group_row else return true)
  plans_in(plans_row).all(plan => is_safe(plan, group.kept_apart))
}

pub fn is_safe(plan: Plan, kept_apart: [Pair]) -> Bool {
  plan.status is not :standing or not kept_apart.any(pair => has_both(plan.child_ids, pair))
}

// This is about the save in which they leave, since a plan for that day keeps them.
fn are_leavers_out_of_plans(before: State, after: State, now: Moment) -> Bool {
  after.groups.all_changes(before.groups, (id, old_row, new_row) => {
    (earlier, later) = (inside(old_row else return true), inside(new_row else return true))
    earlier.children.all(child => {
      child.stay.home_id is none
        or later.children.any(it => it.id == child.id and it.stay.home_id is not none)
        or not is_expected(child.id, plans_in(after.plans.get(id)), earlier.date_at(now))
    })
  })
}

fn is_expected(child_id: Str, plans: [Plan], today: time.Date) -> Bool {
  plans.any(plan => plan.status is :standing and plan.date > today and plan.child_ids.has(child_id))
}

// ## Deleting a group

fn are_groups_deleted_whole(before: State, after: State) -> Bool {
  after.groups.all_changes(before.groups, (id, _, new_row) => {
    new_row is not none or (after.visits.count_under(id) == 0 and not after.plans.has(id))
  })
}

// ## Invariants

fn are_zones_known(before: State, after: State) -> Bool {
  after.groups.all_new_values(
    before.groups,
    row => inside(row).zone,
    zone => tzdata.load(zone) is not none,
  )
}

// A proof starts from any rows at all, so this excuses a group that was wrong already. At a start,
// every group counts as new.
fn are_homes_listed(before: State, after: State) -> Bool {
  after.groups.all_changes(before.groups, (_, old_row, new_row) => {
    has_its_homes(inside(new_row else return true))
      or (old_row is some(row) and not has_its_homes(inside(row)))
  })
}

fn has_its_homes(group: Group) -> Bool {
  group.children.all(child => {
    is_listed(child.stay, group.homes) and child.earlier.all(stay => is_listed(stay, group.homes))
  })
}

fn is_listed(stay: Stay, homes: [Home]) -> Bool {
  stay.home_id is none or homes.any(home => home.id == stay.home_id)
}

fn are_rows_owned_by_their_group(before: State, after: State) -> Bool {
  after.groups.all_changes(before.groups, (id, _, row) => row is none or row?.owner == id)
    and after.plans.all_changes(before.plans, (id, _, row) => row is none or row?.owner == id)
    and after.visits.all_changes(before.visits, (key, _, row) => row is none or row?.owner == key.0)
}

fn are_ids_distinct(before: State, after: State) -> Bool {
  after.groups.all_new_values(
    before.groups,
    row => inside(row).children.map(child => child.id),
    ids => Set.of(ids).size == ids.size,
  )
}

// ## Helpers

// This is for the rules alone, which the claim in main.stet makes sure of.
fn inside<T: Copy + Owned>(row: Private<T>) -> T {
  row.read(private_rows.read_as(row.owner)) else never
}

fn is_managed_by(group: Group, tx: Tx) -> Bool {
  tx.role >= Role.admin.rank()
    or (tx.role >= Role.caseworker.rank() and group.caseworker_id == tx.user_id)
}

fn has_both(ids: [Text], pair: Pair) -> Bool { ids.has(pair.first_id) and ids.has(pair.second_id) }

fn plans_in(row: Private<List<Plan>>?) -> List<Plan> { inside(row else return []) }
