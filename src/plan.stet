// A gathering that someone has planned. It resets no clock until it's logged as a visit.
// shown_plans.stet says when one is shown.
import time
import ./group { Day, Group }

pub type Place = Text where it.char_count() <= 120, "Keep this to 120 characters."

// A plan that's off is kept until its day, so that the other homes find out.
pub type PlanStatus = standing | called_off | has_pair_kept_apart | has_child_who_left

pub data Plan {
  id: Text,
  date: Day,
  place: Place = "",
  child_ids: List<Text>,
  planned_by: Text,
  status: PlanStatus = :standing,
}

// What becomes of it under the group's orders. It's called off if it has a kept-apart pair.
pub fn Plan.after_orders(self, group: Group) -> Plan {
  if @status is :standing and group.kept_apart.any(pair => pair.is_among(@child_ids)) {
    return Plan { ..self, status: :has_pair_kept_apart }
  }

  self
}

// What becomes of it when this child leaves. A plan for today or earlier may have taken place.
pub fn Plan.after_leaving(self, group: Group, child_id: Str, today: time.Date) -> Plan {
  spec is_affected = @status is :standing and @date > today and @child_ids.has(child_id)
  claim is_affected or result == self
  claim result == Plan { ..self, child_ids: result.child_ids, status: result.status }
  claim if is_affected {
    if result.status is :standing {
      result.child_ids.size >= 2
        and (every id: Text {
          result.child_ids.has(id) == (@child_ids.has(id) and id != child_id)
        })
    } else {
      result.status is :has_child_who_left and result.child_ids == @child_ids
    }
  }

  if @status is not :standing or @date <= today or not @child_ids.has(child_id) { return self }
  others = @child_ids.filter(id => id != child_id)

  // A plan that an earlier release saved may have someone else who has left.
  if others.count(id => group.child(id) is some(child) and not child.has_left()) < 2 {
    return Plan { ..self, status: :has_child_who_left }
  }

  Plan { ..self, child_ids: others }
}
