// The gathering that would do the most good next.
import time { Date }
import ./attendance
import ./clocks { Countdown, PairClock }
import ./group { Child, Group }
import ./visit { Visit }

pub data Proposal { around: PairClock, child_ids: List<Text> }

pub fn propose(group: Group, visits: [Visit]) -> Proposal? {
  spec every_clock = clocks.all(group, visits)
  claim (result is none) == (every clock in every_clock { clock.reading is not :running(_) })

  // It's built around the pair whose visit is due soonest, and has them both.
  claim if result is some(found) {
    every_clock.has(found.around)
      and found.around.reading is :running(chosen)
      and (every clock in every_clock {
        if clock.reading is :running(other) { chosen.due_day_number() <= other.due_day_number() }
      })
  }

  claim if result is some(found) {
    found.child_ids.has(found.around.first.id) and found.child_ids.has(found.around.second.id)
  }

  // It never has a pair who must be kept apart.
  claim if result is some(found) { has_no_pair_kept_apart(group, found.child_ids) }

  // Nobody is left out for any other reason.
  claim if result is some(found) {
    every child in group.current_children() { is_in_or_kept_away(group, found.child_ids, child.id) }
  }

  running = clocks.all(group, visits).filter(clock => clock.reading is :running(_))
  by_absences = running.sorted_by(clock => {
    -(
      attendance.missed(group, visits, clock.first) + attendance.missed(group, visits, clock.second)
    )
  })

  around = try by_absences.min_by(clock => clock.due_order())
  child_ids = gather(group, visits, around.first.id, around.second.id)
  Proposal { around, child_ids }
}

// Starts with two children, and adds every sibling who can join them. If two of those are kept
// apart from each other, the place goes to the one who has missed more.
pub fn gather(group: Group, visits: [Visit], a: Text, b: Text) -> List<Text> {
  proved require not group.keeps_apart(a, b)
  claim result.has(a) and result.has(b)
  claim has_no_pair_kept_apart(group, result)
  claim every child in group.current_children() { is_in_or_kept_away(group, result, child.id) }

  var ids: List<Text> = [a, b]
  siblings = group.current_children().sorted_by(child => -attendance.missed(group, visits, child))
  for child in siblings {
    if not ids.any(id => id == child.id or group.keeps_apart(id, child.id)) { ids.push(child.id) }
  }

  ids
}

// This reads the caseworker's list itself, and not through the code that it checks.
spec fn has_no_pair_kept_apart(group: Group, ids: [Text]) -> Bool {
  every pair in group.kept_apart {
    pair.first_id == pair.second_id or not ids.has(pair.first_id) or not ids.has(pair.second_id)
  }
}

spec fn is_in_or_kept_away(group: Group, ids: [Text], child_id: Text) -> Bool {
  ids.has(child_id) or (any id in ids { group.keeps_apart(id, child_id) })
}

// Suggests the last Saturday on which a pair would still be on time. If there's none, it's the day
// that they're due, or the coming Saturday if that has passed.
pub fn suggested_day(countdown: Countdown, today: Date) -> Date {
  days_left = countdown.days_left(today)
  to_saturday = (6 - today.weekday()).floor_mod(7)
  wait = if days_left < 0 {
    to_saturday
  } else if days_left < to_saturday {
    days_left
  } else {
    days_left - (days_left - to_saturday) % 7
  }

  today.plus_days(wait) else panic("that's within about a year of today")
}
