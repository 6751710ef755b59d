// A lemma for the mutations that save a group's plans.
part of state

// Saving a list of plans does nothing to other people's, beyond what was done to that list.
pub proof fn saving_plans(db: State, group_id: Str, group: Group, plans: [Plan], user_id: Str) {
  spec earlier = db.saved_plans(group_id)
  spec later = all_made_safe(group, plans)

  require adds_only_own_plans(earlier, plans, user_id)

  claim adds_only_own_plans(earlier, later, user_id)
  claim every plan in others_plans_gone(group, earlier, later, user_id) {
    earlier.has(plan) and plan.planned_by != user_id and not plans.has(plan)
  }
}
