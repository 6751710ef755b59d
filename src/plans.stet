// Planning a gathering, so that every home knows of it, and calling one off.
import calls
import time { Date }
import server/backend { Now, Tx, User }
import ./access
import ./account
import ./bookings { Warnings, has_warnings }
import ./checks
import ./group { Day, Group }
import ./plan { Place, Plan, PlanStatus }
import ./shown_plans { is_in_log, may_be_hidden }
import ./state { State }

// A group's plans are saved as one row, so there have to be limits. The first allows one a week.
// The second counts those that are off or logged too, so that they crowd out nobody else's.
const max_standing = 60
const max_per_planner = 180

// One person can log thousands of visits for one day, and each plan would repeat them all.
const max_visits_named = 10

pub data PlanDetails { date: Day, place: Place = "", child_ids: List<Text> }

pub data ListedPlan {
  key id: Text,
  details: PlanDetails,
  children: List<Text>,
  planned_by: Text,
  status: PlanStatus,
  already_logged: List<List<Text>>,  // Who was at each visit that will end it once today has.
  more_logged: Int,                  // How many such visits there are besides those.
  warnings: Warnings,
  may_call_off: Bool,
}

export query list(user: User, db: State, now: Now, group_id: Text) -> List<ListedPlan> {
  claim if succeeds {
    every listed in result {
      any plan in db.saved_plans(group_id) {
        plan.id == listed.id and has_warnings(db, user, now, group_id, plan, listed.warnings)
      }
    }
  }

  claim if succeeds {
    db.saved_group(group_id) is some(saved)
      and (every plan in db.saved_plans(group_id) {
        may_be_hidden(db, group_id, plan, saved.date_at(now))
          or (any listed in result { listed.id == plan.id })
      })
  }

  // Nobody is told that a gathering that took place is still to come, or was called off.
  claim if succeeds {
    every listed in result {
      not is_in_log(db, group_id, listed.details.date, listed.details.child_ids)
    }
  }

  group = access.group(db, user, group_id)
  (visits, today) = (access.visits(db, user, group_id), group.date_at(now))
  shown = shown_plans.in_group(db, user, group_id, visits, today)
  warned = bookings.warnings_for_plans(db, user, now, group_id, group, shown)
  List.filled_by(shown.size, at => {
    plan = shown[at]
    logged = shown_plans.visits_that_will_end(plan, visits, today)
    named = logged[..min(logged.size, max_visits_named)]
    ListedPlan {
      id: plan.id,
      details: PlanDetails { date: plan.date, place: plan.place, child_ids: plan.child_ids },
      children: group.names_of(plan.child_ids),
      planned_by: account.name_of(db, plan.planned_by),
      status: plan.status,
      already_logged: named.map(id => group.names_of(visits[id].child_ids)),
      more_logged: logged.size - named.size,
      warnings: warned[at],
      may_call_off: access.may_call_off(user, group, plan),
    }
  })
}

// What a plan's warnings would be, if it were saved now.
export query warnings(
  user: User,
  db: State,
  now: Now,
  group_id: Text,
  date: Day,
  child_ids: List<Text>,
) -> Warnings {
  claim if succeeds {
    db.saved_group(group_id) is some(saved)
      and (if date < saved.date_at(now) {
        result == Warnings {}
      } else {
        result.are_for(db, user, now, saved, child_ids, date, none)
      })
  }

  bookings.warnings_for_draft(db, user, now, access.group(db, user, group_id), date, child_ids)
}

export mutation add(user: User, edit db: State, edit tx: Tx, group_id: Text, details: PlanDetails) {
  // A warning never stops a plan from being saved, or changes it.
  claim never uses bookings.find

  group = access.group(db, user, group_id)
  PlanDetails { date, place, child_ids } = details
  today = group.date_at(tx.now)
  check_day(date, today)
  check_children(group, child_ids)

  plan = Plan { id: tx.new_id(), date, place, child_ids, planned_by: user.id }
  visits = access.visits(db, user, group_id)
  if shown_plans.is_ended_by_a_visit(plan, visits, today) {
    fail calls.invalid("Those children's visit on that day is already in the log.")
  }

  check_room(shown_plans.in_group(db, user, group_id, visits, today), details)
  var plans = access.plans(db, user, group_id).filter(it => not shown_plans.has_expired(it, today))
  check_own_room(plans, user.id)
  plans.push(plan)
  proof state.saving_plans(db, group_id, group, plans, user.id)
  db.put_plans(group_id, group, plans)
}

export mutation call_off(user: User, edit db: State, group_id: Text, id: Text) {
  group = access.group(db, user, group_id)
  var plans = access.plans(db, user, group_id)
  at = plans.find_where(plan => plan.id == id)
    else fail calls.not_found("That gathering is no longer planned.")
  if not access.may_call_off(user, group, plans[at]) {
    fail calls.forbidden("Only whoever planned it, or the caseworker, can call it off.")
  }

  if plans[at].status is :standing { plans[at].status = :called_off }
  proof state.saving_plans(db, group_id, group, plans, user.id)
  db.put_plans(group_id, group, plans)
}

fn check_day(date: Date, today: Date) {
  if date < today {
    fail calls.invalid("That day has passed. If they met, log it as a visit.")
  }

  if date.day_number() - today.day_number() > 366 {
    fail calls.invalid("Choose a day within the next year.")
  }
}

fn check_children(group: Group, child_ids: [Text]) {
  checks.are_siblings(group, child_ids)
  if group.kept_apart.first_where(pair => pair.is_among(child_ids)) is some(pair) {
    fail calls.invalid("{group.name_pair(pair)} must be kept apart. Leave one of them out.")
  }

  if group.children.first_where(child => child.has_left() and child_ids.has(child.id))
      is some(child) {
    fail calls.invalid("{child.name} has left the group.")
  }
}

fn check_room(shown: [Plan], details: PlanDetails) {
  standing = shown.filter(plan => plan.status is :standing)
  same_day = standing.filter(plan => plan.date == details.date)
  if same_day.any(plan => plan.child_ids.sorted() == details.child_ids.sorted()) {
    fail calls.invalid("That gathering is already planned.")
  }

  if standing.size >= max_standing {
    fail calls.invalid("A group can have up to {max_standing} plans at once.")
  }
}

fn check_own_room(saved: [Plan], user_id: Str) {
  if saved.count(plan => plan.planned_by == user_id) >= max_per_planner {
    fail calls.invalid("You've made too many plans for this group. Ask someone else to add this.")
  }
}
