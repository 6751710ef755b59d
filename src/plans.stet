// The calls that list a group's plans, plan a gathering and call one off.
import calls
import server/backend { Now, Tx, User }
import ./access
import ./account
import ./bookings { Warnings, has_warnings }
import ./group { Day }
import ./plan { Place, Plan, PlanStatus }
import ./plan_checks { check_children, check_day, check_not_logged, check_own_room, check_room }
import ./plan_saving
import ./shown_plans { is_in_log, may_be_hidden }
import ./state { State }

// One person can log thousands of visits for one day, and each plan would repeat them all.
const max_visits_named = 10

pub data PlanDetails { date: Day, place: Place = "", child_ids: List<Text> }

pub data ListedPlan {
  key id: Text,
  details: PlanDetails,
  children: List<Text>,
  planned_by: Text,
  status: PlanStatus,
  already_logged: List<List<Text>>,  // Who was at each visit that will end it once today has.
  more_logged: Int,                  // How many such visits there are besides those.
  warnings: Warnings,
  may_call_off: Bool,
}

export query list(user: User, db: State, now: Now, group_id: Text) -> List<ListedPlan> {
  claim if succeeds {
    every listed in result {
      any plan in db.saved_plans(group_id) {
        plan.id == listed.id and has_warnings(db, user, now, group_id, plan, listed.warnings)
      }
    }
  }

  claim if succeeds {
    db.saved_group(group_id) is some(saved)
      and (every plan in db.saved_plans(group_id) {
        may_be_hidden(db, group_id, plan, saved.date_at(now))
          or (any listed in result { listed.id == plan.id })
      })
  }

  // Nobody is told that a gathering that took place is still to come, or was called off.
  claim if succeeds {
    every listed in result {
      not is_in_log(db, group_id, listed.details.date, listed.details.child_ids)
    }
  }

  group = access.group(db, user, group_id)
  (visits, today) = (access.visits(db, user, group_id), group.date_at(now))
  shown = shown_plans.in_group(db, user, group_id, visits, today)
  warned = bookings.warnings_for_plans(db, user, now, group_id, group, shown)
  List.filled_by(shown.size, at => {
    plan = shown[at]
    logged = shown_plans.visits_that_will_end(plan, visits, today)
    named = logged[..min(logged.size, max_visits_named)]
    ListedPlan {
      id: plan.id,
      details: PlanDetails { date: plan.date, place: plan.place, child_ids: plan.child_ids },
      children: group.names_of(plan.child_ids),
      planned_by: account.name_of(db, plan.planned_by),
      status: plan.status,
      already_logged: named.map(id => group.names_of(visits[id].child_ids)),
      more_logged: logged.size - named.size,
      warnings: warned[at],
      may_call_off: access.may_call_off(user, group, plan),
    }
  })
}

// What a plan's warnings would be, if it were saved now.
export query warnings(
  user: User,
  db: State,
  now: Now,
  group_id: Text,
  date: Day,
  child_ids: List<Text>,
) -> Warnings {
  claim if succeeds {
    db.saved_group(group_id) is some(saved)
      and (if date < saved.date_at(now) {
        result == Warnings {}
      } else {
        result.are_for(db, user, now, saved, child_ids, date, none)
      })
  }

  bookings.warnings_for_draft(db, user, now, access.group(db, user, group_id), date, child_ids)
}

export mutation add(user: User, edit db: State, edit tx: Tx, group_id: Text, details: PlanDetails) {
  // A warning never stops a plan from being saved, or changes it.
  claim never uses bookings.find

  group = access.group(db, user, group_id)
  PlanDetails { date, place, child_ids } = details
  today = group.date_at(tx.now)
  check_day(date, today)
  check_children(group, child_ids)

  plan = Plan { id: tx.new_id(), date, place, child_ids, planned_by: user.id }
  visits = access.visits(db, user, group_id)
  check_not_logged(plan, visits, today)
  check_room(shown_plans.in_group(db, user, group_id, visits, today), date, child_ids)
  var plans = access.plans(db, user, group_id).filter(it => not shown_plans.has_expired(it, today))
  check_own_room(plans, user.id)
  plans.push(plan)
  plan_saving.save_under_orders(edit db, group_id, group, plans)
}

export mutation call_off(user: User, edit db: State, group_id: Text, id: Text) {
  group = access.group(db, user, group_id)
  var plans = access.plans(db, user, group_id)
  at = plans.find_where(plan => plan.id == id)
    else fail calls.not_found("That gathering is no longer planned.")
  if not access.may_call_off(user, group, plans[at]) {
    fail calls.forbidden("Only whoever planned it, or the caseworker, can call it off.")
  }

  if plans[at].status is :standing { plans[at].status = :called_off }
  plan_saving.save_under_orders(edit db, group_id, group, plans)
}
