// When a plan is shown. A saved plan is shown until it expires, unless a visit in the log ends it.
// Of those that are shown, the ones that stand and aren't past are still to come.
import time { Date }
import server/backend { User }
import ./access
import ./plan { Plan }
import ./state { State }
import ./visit { Visit }

const days_to_ask_who_came = 30

// The plans that are shown today. The earliest comes first.
pub fn in_group(
  db: State,
  user: User,
  group_id: Str,
  visits: Map<Text, Visit>,
  today: Date,
) -> List<Plan> {
  proved require every id: Text { visits.get(id) == db.saved_visit(group_id, id) }
  claim succeeds == access.may_see(db, user, group_id)
  claim if succeeds {
    every plan in result {
      db.saved_plans(group_id).has(plan) and not is_in_log(db, group_id, plan.date, plan.child_ids)
    }
  }

  claim if succeeds {
    every plan in db.saved_plans(group_id) {
      result.has(plan) or may_be_hidden(db, group_id, plan, today)
    }
  }

  claim if succeeds {
    every plan in result {
      is_ahead(plan, today) == is_to_come(db, group_id, plan, today)
    }
  }

  access.plans(db, user, group_id)
    .filter(plan => not has_expired(plan, today) and not is_ended_by_a_visit(plan, visits, today))
    .sorted_by(plan => plan.date)
}

// The plans for these days that are still to come.
pub fn to_come_on(db: State, user: User, group_id: Str, today: Date, days: [Date]) -> List<Plan> {
  claim succeeds == access.may_see(db, user, group_id)
  claim if succeeds {
    every plan: Plan {
      result.has(plan)
        == (db.saved_plans(group_id).has(plan)
          and days.has(plan.date)
          and is_to_come(db, group_id, plan, today))
    }
  }

  plans = access.plans(db, user, group_id).filter(it => is_ahead(it, today) and days.has(it.date))

  // No visit is dated after today, so a long log is read only if it could matter.
  if plans.all(plan => plan.date > today) { return plans }
  visits = access.visits(db, user, group_id)
  prove every plan in plans {
    plan.date > today
      or is_ended_by_a_visit(plan, visits, today) != is_to_come(db, group_id, plan, today)
  }

  plans.filter(plan => plan.date > today or not is_ended_by_a_visit(plan, visits, today))
}

// ## By its day

// It stands and isn't past, though a visit may have ended today's.
pub fn is_ahead(plan: Plan, today: Date) -> Bool { plan.status is :standing and plan.date >= today }

// Until then it stays saved, even once a visit has ended it, since a visit can be taken back.
pub fn has_expired(plan: Plan, today: Date) -> Bool {
  if plan.status is not :standing { return plan.date < today }
  today.day_number() - plan.date.day_number() > days_to_ask_who_came
}

// ## By the log

// A visit on its day with exactly its children ends any plan. A visit with other children may have
// been an earlier one, so it counts only from the next day, and only for a plan that stands.
pub fn is_ended_by_a_visit(plan: Plan, visits: Map<Text, Visit>, today: Date) -> Bool {
  any_two_will_do = plan.status is :standing and plan.date < today
  visits.any((visit_id, visit) => {
    visit.date == plan.date
      and (visit.had_just(plan.child_ids)
        or (any_two_will_do and may_have_been(plan, visit_id, visit)))
  })
}

// The ids of today's visits that will end this plan once the day is over.
pub fn visits_that_will_end(plan: Plan, visits: Map<Text, Visit>, today: Date) -> List<Text> {
  if plan.status is not :standing or plan.date != today { return [] }
  var found = List<Text>()
  for visit_id, visit in visits {
    if may_have_been(plan, visit_id, visit) { found.push(visit_id) }
  }

  found
}

// Ids sort by when they were made. A visit that was logged before the plan was another occasion.
fn may_have_been(plan: Plan, visit_id: Str, visit: Visit) -> Bool {
  visit.date == plan.date
    and visit_id > plan.id
    and visit.child_ids.count(id => plan.child_ids.has(id)) >= 2
}

// ## The rule, in the owner's words
// These check the code above, so they use none of it.

// Until its day ends, it takes a visit with exactly its children.
pub spec fn may_be_hidden(db: State, group_id: Str, plan: Plan, today: Date) -> Bool {
  if is_in_log(db, group_id, plan.date, plan.child_ids) { return true }
  if plan.status is not :standing { return plan.date < today }
  today.day_number() - plan.date.day_number() > 30
    or (plan.date < today
      and (any id: Text {
        db.saved_visit(group_id, id) is some(visit) and visit.date == plan.date
      }))
}

// Whether the log has a visit on this day with exactly these children.
pub spec fn is_in_log(db: State, group_id: Str, date: Date, child_ids: [Text]) -> Bool {
  any id: Text {
    db.saved_visit(group_id, id) is some(visit)
      and visit.date == date
      and (every child_id: Text { visit.child_ids.has(child_id) == child_ids.has(child_id) })
  }
}

// Whether it isn't off, past or ended by a visit. Until its day ends, that takes exactly its
// children.
pub spec fn is_to_come(db: State, group_id: Str, plan: Plan, today: Date) -> Bool {
  plan.status is :standing
    and plan.date >= today
    and not (any id: Text {
      db.saved_visit(group_id, id) is some(visit)
        and visit.date <= today
        and visit.date == plan.date
        and (every child_id: Text {
          visit.child_ids.has(child_id) == plan.child_ids.has(child_id)
        })
    })
}
