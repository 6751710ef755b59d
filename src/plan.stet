// A gathering that someone has planned. It resets no clock until it's logged as a visit.
import time
import ./group { Day, Group }
import ./visit { Visit }

pub type Place = Text where it.char_count() <= 120, "Keep this to 120 characters."

// A plan that's off is kept until its day, so that the other homes find out.
pub type PlanStatus = standing | called_off | has_pair_kept_apart | has_child_who_left

pub data Plan {
  id: Text,
  date: Day,
  place: Place = "",
  child_ids: List<Text>,
  planned_by: Text,
  status: PlanStatus = :standing,
}

const days_to_ask_who_came = 30

// It stands and isn't past, though today's may have been logged.
pub fn Plan.is_ahead(self, today: time.Date) -> Bool { @status is :standing and @date >= today }

// Until then it stays saved, even once it has been logged, since a visit can be taken back.
pub fn Plan.has_expired(self, today: time.Date) -> Bool {
  if @status is not :standing { return @date < today }
  today.day_number() - @date.day_number() > days_to_ask_who_came
}

// Until its day ends, a visit with other children may have been an earlier one. Nor is such a visit
// ever taken for a plan that's off.
pub fn Plan.is_logged(self, visits: Map<Text, Visit>, today: time.Date) -> Bool {
  any_two_will_do = @status is :standing and @date < today
  visits.any((visit_id, visit) => {
    visit.date == @date
      and (visit.had_just(@child_ids) or (any_two_will_do and @may_have_been(visit_id, visit)))
  })
}

// The ids of today's visits that will be taken for this gathering once the day has ended.
pub fn Plan.logged_so_far(self, visits: Map<Text, Visit>, today: time.Date) -> List<Text> {
  if @status is not :standing or @date != today { return [] }
  var found = List<Text>()
  for visit_id, visit in visits {
    if @may_have_been(visit_id, visit) { found.push(visit_id) }
  }

  found
}

// Ids sort by when they were made. A visit that was logged before the plan was another occasion.
fn Plan.may_have_been(self, visit_id: Str, visit: Visit) -> Bool {
  visit.date == @date and visit_id > @id and visit.child_ids.count(id => @child_ids.has(id)) >= 2
}

// Calls it off if it has a pair who must be kept apart.
pub fn Plan.made_safe(self, group: Group) -> Plan {
  if @status is :standing and group.kept_apart.any(pair => pair.is_among(@child_ids)) {
    return Plan { ..self, status: :has_pair_kept_apart }
  }

  self
}

// What becomes of it when this child leaves. A plan for today or earlier may have taken place.
pub fn Plan.after_leaving(self, group: Group, child_id: Str, today: time.Date) -> Plan {
  spec is_affected = @status is :standing and @date > today and @child_ids.has(child_id)
  claim is_affected or result == self
  claim result == Plan { ..self, child_ids: result.child_ids, status: result.status }
  claim if is_affected {
    if result.status is :standing {
      result.child_ids.size >= 2
        and (every id: Text {
          result.child_ids.has(id) == (@child_ids.has(id) and id != child_id)
        })
    } else {
      result.status is :has_child_who_left and result.child_ids == @child_ids
    }
  }

  if @status is not :standing or @date <= today or not @child_ids.has(child_id) { return self }
  others = @child_ids.filter(id => id != child_id)

  // A plan that an earlier release saved may have someone else who has left.
  if others.count(id => group.child(id) is some(child) and not child.has_left()) < 2 {
    return Plan { ..self, status: :has_child_who_left }
  }

  Plan { ..self, child_ids: others }
}
