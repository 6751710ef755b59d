// Which caregivers are expected at two plans on one day. This only reads, and only the groups that
// the reader may see, so two people may get different warnings for one plan.
import time { Date }
import extra/text_order
import server/backend { User }
import ./access
import ./group { Group }
import ./plan { Plan }
import ./shown_plans { is_to_come }
import ./state { State }

const max_shown = 5

// `group` and `place` are the other plan's.
pub data Warning { caregiver: Text, group: Text, place: Text }

pub data Warnings { shown: List<Warning> = [], more: Int = 0 }

// One caregiver who is expected at one plan.
data Booking { caregiver_id: Text, group_id: Text, plan_id: Text, date: Date, warning: Warning }

// The warnings for each of a group's plans. The other groups are read once, for all of them.
pub fn warnings_for_plans(
  db: State,
  user: User,
  now: Moment,
  group_id: Str,
  group: Group,
  shown: [Plan],
) -> List<Warnings> {
  proved require db.saved_group(group_id) == group
  proved require every plan in shown {
    shown_plans.is_ahead(plan, group.date_at(now))
      == is_to_come(db, group_id, plan, group.date_at(now))
  }

  claim succeeds
    and result.size == shown.size
    and (every at, plan in shown { has_warnings(db, user, now, group_id, plan, result[at]) })

  today = group.date_at(now)
  ahead = shown.filter(plan => shown_plans.is_ahead(plan, today))
  child_ids = ahead.flat_map(plan => plan.child_ids)
  days: List<Date> = ahead.map(plan => plan.date)
  booked = find(db, user, now, group.caregivers_of(child_ids), days)
  var found = List<Warnings>()
  for at, plan in shown {
    invariant found.size == at
    invariant every done in 0..at {
      has_warnings(db, user, now, group_id, shown[done], found[done])
    }

    if shown_plans.is_ahead(plan, today) {
      prove ahead.has(plan) and days.has(plan.date)
      proof expects_more(group, plan.child_ids, child_ids)
      own = warnings(booked, group, plan.child_ids, plan.date, plan.id)
      prove own.are_for(db, user, now, group, plan.child_ids, plan.date, plan.id)
      found.push(own)
    } else {
      found.push(Warnings {})
    }
  }

  found
}

proof fn expects_more(group: Group, fewer: [Text], more: [Text]) {
  require every id in fewer { more.has(id) }
  claim every id: Text {
    if group.expects(fewer, id) { group.expects(more, id) }
  }
}

// What a plan's warnings would be, if it were saved now.
pub fn warnings_for_draft(
  db: State,
  user: User,
  now: Moment,
  group: Group,
  date: Date,
  child_ids: [Text],
) -> Warnings {
  if date < group.date_at(now) { return Warnings {} }
  booked = find(db, user, now, group.caregivers_of(child_ids), [date])
  warnings(booked, group, child_ids, date, none)
}

// What these caregivers are expected at on these days, in the order that warnings are shown.
pub fn find(
  db: State,
  user: User,
  now: Moment,
  caregiver_ids: Set<Text>,
  days: [Date],
) -> List<Booking> {
  claim succeeds and every booking: Booking {
    result.has(booking) == booking.is_wanted(db, user, now, caregiver_ids, days)
  }

  var found = List<Booking>()
  groups = access.groups_naming(db, user, caregiver_ids)
  prove every booking: Booking {
    if booking.is_known(db, user, now) {
      access.is_caregiver_in(db, booking.group_id, booking.caregiver_id)
    }
  }

  for group_id, group in groups {
    invariant every booking: Booking {
      found.has(booking)
        == (booking.is_wanted(db, user, now, caregiver_ids, days)
          and not _rest.has(booking.group_id))
    }

    found.append(in_group(db, user, now, group_id, group, caregiver_ids, days))
  }

  // Ids sort by when they were made.
  found.sorted_by(it => {
    (text_order.sort_key(it.warning.caregiver), text_order.sort_key(it.warning.group), it.plan_id)
  })
}

fn in_group(
  db: State,
  user: User,
  now: Moment,
  group_id: Str,
  group: Group,
  caregiver_ids: Set<Text>,
  days: [Date],
) -> List<Booking> {
  proved require db.saved_group(group_id) == group and access.may_see(db, user, group_id)
  claim succeeds and every booking: Booking {
    result.has(booking)
      == (booking.is_wanted(db, user, now, caregiver_ids, days) and booking.group_id == group_id)
  }

  plans = shown_plans.to_come_on(db, user, group_id, group.date_at(now), days)
  plans.flat_map(plan => at_plan(db, group_id, group, plan, caregiver_ids))
}

fn at_plan(
  db: State,
  group_id: Str,
  group: Group,
  plan: Plan,
  caregiver_ids: Set<Text>,
) -> List<Booking> {
  claim every booking: Booking {
    result.has(booking)
      == (booking.group_id == group_id
        and booking.is_at(db, group, plan)
        and caregiver_ids.has(booking.caregiver_id))
  }

  var found = List<Booking>()
  expected = group.caregivers_of(plan.child_ids)
  for caregiver_id in expected {
    invariant every booking: Booking {
      found.has(booking)
        == (booking.group_id == group_id
          and booking.is_at(db, group, plan)
          and caregiver_ids.has(booking.caregiver_id)
          and not _rest.has(booking.caregiver_id))
    }

    if not caregiver_ids.has(caregiver_id) { continue }

    // Someone whose invitation was withdrawn has no account any more.
    caregiver = db.names.get(caregiver_id) else continue
    warning = Warning { caregiver, group: group.name, place: plan.place }
    found.push(Booking { caregiver_id, group_id, plan_id: plan.id, date: plan.date, warning })
  }

  found
}

// For a plan of this group's. It has no id until it's saved.
fn warnings(
  bookings: [Booking],
  group: Group,
  child_ids: [Text],
  date: Date,
  plan_id: Str?,
) -> Warnings {
  claim every warning in result.shown {
    any it in bookings {
      it.clashes_with(group, child_ids, date, plan_id) and it.warning == warning
    }
  }

  claim result.more > 0
    or (every it in bookings {
      if it.clashes_with(group, child_ids, date, plan_id) { result.shown.has(it.warning) }
    })

  claim result.shown.size <= 5 and (result.more == 0 or result.shown.size == 5)
  claim result.shown.size + result.more
    == bookings.count(it => it.clashes_with(group, child_ids, date, plan_id))

  expected = group.caregivers_of(child_ids)
  var found = Warnings {}
  for booking in bookings {
    if booking.date != date or booking.plan_id == plan_id { continue }
    if not expected.has(booking.caregiver_id) { continue }
    if found.shown.size < max_shown { found.shown.push(booking.warning) } else { found.more += 1 }
  }

  found
}

// ## The rule, in the owner's words

// Whether it's so, and the reader may know it.
spec fn Booking.is_known(self, db: State, user: User, now: Moment) -> Bool {
  access.may_see(db, user, @group_id)
    and db.saved_group(@group_id) is some(group)
    and (any plan in db.saved_plans(@group_id) {
      @is_at(db, group, plan) and is_to_come(db, @group_id, plan, group.date_at(now))
    })
}

spec fn Booking.is_wanted(
  self,
  db: State,
  user: User,
  now: Moment,
  caregiver_ids: Set<Text>,
  days: [Date],
) -> Bool {
  @is_known(db, user, now) and caregiver_ids.has(@caregiver_id) and days.has(@date)
}

spec fn Booking.is_at(self, db: State, group: Group, plan: Plan) -> Bool {
  group.expects(plan.child_ids, @caregiver_id)
    and @plan_id == plan.id
    and @date == plan.date
    and db.names.get(@caregiver_id) is some(name)
    and @warning == Warning { caregiver: name, group: group.name, place: plan.place }
}

// Whether these are the warnings for a saved plan. One that isn't still to come has none.
pub spec fn has_warnings(
  db: State,
  user: User,
  now: Moment,
  group_id: Str,
  plan: Plan,
  found: Warnings,
) -> Bool {
  db.saved_group(group_id) is some(group)
    and (if is_to_come(db, group_id, plan, group.date_at(now)) {
      found.are_for(db, user, now, group, plan.child_ids, plan.date, plan.id)
    } else {
      found == Warnings {}
    })
}

// Whether these are the warnings for a plan in this group, with these children on this day.
pub spec fn Warnings.are_for(
  self,
  db: State,
  user: User,
  now: Moment,
  group: Group,
  child_ids: [Text],
  date: Date,
  plan_id: Str?,
) -> Bool {
  (every warning in @shown {
    any booking: Booking {
      booking.is_known(db, user, now)
        and booking.clashes_with(group, child_ids, date, plan_id)
        and booking.warning == warning
    }
  })
    and (@more > 0
      or (every booking: Booking {
        if booking.is_known(db, user, now)
            and booking.clashes_with(group, child_ids, date, plan_id) {
          @shown.has(booking.warning)
        }
      }))
    and @shown.size <= 5
    and (@more == 0 or @shown.size == 5)
}

spec fn Booking.clashes_with(
  self,
  group: Group,
  child_ids: [Text],
  date: Date,
  plan_id: Str?,
) -> Bool {
  @date == date and @plan_id != plan_id and group.expects(child_ids, @caregiver_id)
}
