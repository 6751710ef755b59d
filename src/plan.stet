// A gathering that someone has planned. It resets no clock until it's logged as a visit.
import time
import ./group { Day, Group }
import ./visit { Visit }

pub type Place = Text where it.char_count() <= 120, "Keep this to 120 characters."

// A plan that's off is kept until its day, so that the other homes find out.
pub type PlanStatus = standing | called_off | has_pair_kept_apart

pub data Plan {
  id: Text,
  date: Day,
  place: Place = "",
  child_ids: List<Text>,
  planned_by: Text,
  status: PlanStatus = :standing,
}

const days_to_ask_who_came = 30

// Until then it stays saved, even once it has been logged, since a visit can be taken back.
pub fn Plan.has_expired(self, today: time.Date) -> Bool {
  if @status is not :standing { return @date < today }
  today.day_number() - @date.day_number() > days_to_ask_who_came
}

// Until its day ends, a visit with other children may have been an earlier one.
pub fn Plan.is_logged(self, visits: Map<Text, Visit>, today: time.Date) -> Bool {
  @status is :standing
    and visits.any((visit_id, visit) => {
      visit.date == @date
        and (visit.had_just(@child_ids) or (@date < today and @may_have_been(visit_id, visit)))
    })
}

// Today's visits that will be taken for this gathering once the day has ended.
pub fn Plan.logged_so_far(self, visits: Map<Text, Visit>, today: time.Date) -> List<Visit> {
  if @status is not :standing or @date != today { return [] }
  var found = List<Visit>()
  for visit_id, visit in visits {
    if @may_have_been(visit_id, visit) { found.push(visit) }
  }

  found
}

// Ids sort by when they were made. A visit that was logged before the plan was another occasion.
fn Plan.may_have_been(self, visit_id: Str, visit: Visit) -> Bool {
  visit.date == @date and visit_id > @id and visit.child_ids.count(id => @child_ids.has(id)) >= 2
}

// Calls it off if it has a pair who must be kept apart.
pub fn Plan.made_safe(self, group: Group) -> Plan {
  if @status is :standing and group.kept_apart.any(pair => pair.is_among(@child_ids)) {
    return Plan { ..self, status: :has_pair_kept_apart }
  }

  self
}
