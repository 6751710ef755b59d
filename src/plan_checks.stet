// Why a new plan is refused, and the limits on plans.
import calls
import time { Date }
import ./checks
import ./group { Group }
import ./plan { Plan }
import ./shown_plans
import ./visit { Visit }

// A group's plans are saved as one row, so there have to be limits. The first allows one a week.
// The second counts those that are off or logged too, so that they crowd out nobody else's.
const max_standing = 60
const max_per_planner = 180

pub fn check_day(date: Date, today: Date) {
  if date < today {
    fail calls.invalid("That day has passed. If they met, log it as a visit.")
  }

  if date.day_number() - today.day_number() > 366 {
    fail calls.invalid("Choose a day within the next year.")
  }
}

pub fn check_children(group: Group, child_ids: [Text]) {
  checks.are_siblings(group, child_ids)
  if group.kept_apart.first_where(pair => pair.is_among(child_ids)) is some(pair) {
    fail calls.invalid("{group.name_pair(pair)} must be kept apart. Leave one of them out.")
  }

  if group.children.first_where(child => child.has_left() and child_ids.has(child.id))
      is some(child) {
    fail calls.invalid("{child.name} has left the group.")
  }
}

pub fn check_not_logged(plan: Plan, visits: Map<Text, Visit>, today: Date) {
  if shown_plans.is_ended_by_a_visit(plan, visits, today) {
    fail calls.invalid("Those children's visit on that day is already in the log.")
  }
}

pub fn check_room(shown: [Plan], date: Date, child_ids: [Text]) {
  standing = shown.filter(plan => plan.status is :standing)
  same_day = standing.filter(plan => plan.date == date)
  if same_day.any(plan => plan.child_ids.sorted() == child_ids.sorted()) {
    fail calls.invalid("That gathering is already planned.")
  }

  if standing.size >= max_standing {
    fail calls.invalid("A group can have up to {max_standing} plans at once.")
  }
}

pub fn check_own_room(saved: [Plan], user_id: Str) {
  if saved.count(plan => plan.planned_by == user_id) >= max_per_planner {
    fail calls.invalid("You've made too many plans for this group. Ask someone else to add this.")
  }
}
