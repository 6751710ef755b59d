// Saving a group's plans, and bringing them in line with a change to the group. `group` is the
// group as the same change saves it.
import time { Date }
import server/backend { User }
import ./access
import ./group { Group }
import ./plan { Plan }
import ./state { State }

// For when a pair's order has changed.
pub fn call_off_kept_apart(edit db: State, user: User, group_id: Str, group: Group) {
  save_under_orders(edit db, group_id, group, access.plans(db, user, group_id))
}

// For when a child has left the group.
pub fn take_out_child(
  edit db: State,
  user: User,
  group_id: Str,
  group: Group,
  child_id: Str,
  today: Date,
) {
  plans = access.plans(db, user, group_id).map(plan => plan.after_leaving(group, child_id, today))
  save_under_orders(edit db, group_id, group, plans)
}

// Calls off any of these that has a kept-apart pair, and saves them. Only a new order makes such a
// plan, but a proof starts from any rows at all, so every save has to do this to keep the rule.
pub fn save_under_orders(edit db: State, group_id: Str, group: Group, plans: [Plan]) {
  db.put_plans(group_id, all_after_orders(group, plans))
}

fn all_after_orders(group: Group, plans: [Plan]) -> List<Plan> {
  claim every plan in result { state.is_safe(plan, group.kept_apart) }

  // Nothing else changes, so whoever saves these does nothing more to other people's plans.
  claim every plan in plans {
    result.has(plan) or not state.is_safe(plan, group.kept_apart)
  }

  claim every plan in result {
    any it in plans { it.id == plan.id and it.planned_by == plan.planned_by }
  }

  plans.map(plan => plan.after_orders(group))
}
