// Which caregivers are expected at two plans on one day. This only reads, and only the groups that
// the reader may see, so two people may get different warnings for one plan.
import time { Date }
import extra/text_order
import server/backend { User }
import ./access
import ./account
import ./plan { Plan }
import ./state { State }

const max_shown = 5

// `group` and `place` are the other plan's.
pub data Warning { caregiver: Text, group: Text, place: Text }

pub data Warnings { shown: List<Warning> = [], more: Int = 0 }

// One caregiver who is expected at one plan.
pub data Booking { caregiver_id: Text, group_id: Text, plan_id: Text, date: Date, warning: Warning }

// What these caregivers are expected at on these days, in the order that warnings are shown.
pub fn find(
  db: State,
  user: User,
  now: Moment,
  caregiver_ids: Set<Text>,
  days: [Date],
) -> List<Booking> {
  var found = List<Booking>()
  for group_id, group in access.groups_naming(db, user, caregiver_ids) {
    for plan in coming_plans(db, user, group_id, group.date_at(now), days) {
      for caregiver_id in group.caregivers_of(plan.child_ids) {
        // Someone whose invitation was withdrawn has no account any more.
        if not caregiver_ids.has(caregiver_id) or not db.names.has(caregiver_id) { continue }
        caregiver = account.name_of(db, caregiver_id)
        warning = Warning { caregiver, group: group.name, place: plan.place }
        found.push(Booking { caregiver_id, group_id, plan_id: plan.id, date: plan.date, warning })
      }
    }
  }

  // Ids sort by when they were made.
  found.sorted_by(it => {
    (text_order.sort_key(it.warning.caregiver), text_order.sort_key(it.warning.group), it.plan_id)
  })
}

fn coming_plans(db: State, user: User, group_id: Str, today: Date, days: [Date]) -> List<Plan> {
  plans = access.plans(db, user, group_id).filter(it => it.is_ahead(today) and days.has(it.date))

  // No visit is dated after today, so a long log is read only if it could matter.
  if plans.all(plan => plan.date > today) { return plans }
  visits = access.visits(db, user, group_id)
  plans.filter(plan => not plan.is_logged(visits, today))
}

// For a plan that expects these caregivers. It has no id until it's saved.
pub fn warnings(bookings: [Booking], expected: Set<Text>, date: Date, plan_id: Str?) -> Warnings {
  var found = Warnings {}
  for booking in bookings {
    if booking.date != date or booking.plan_id == plan_id { continue }
    if not expected.has(booking.caregiver_id) { continue }
    if found.shown.size < max_shown { found.shown.push(booking.warning) } else { found.more += 1 }
  }

  found
}
