// The gathering that would do the most good next.
import time { Date }
import ./attendance { HeldGathering }
import ./clocks { Countdown, PairClock }
import ./group { Child, Group }
import ./visit { Visit }

pub data Proposal { around: PairClock, child_ids: List<Text> }

pub fn propose(group: Group, visits: [Visit]) -> Proposal? {
  spec every_clock = clocks.all(group, visits)
  spec days = attendance.held_gatherings(visits)
  claim (result is none) == (every clock in every_clock { clock.reading is not :running(_) })

  // It's built around the pair whose visit is due soonest, and has them both.
  claim if result is some(found) {
    every_clock.has(found.around)
      and found.around.reading is :running(chosen)
      and (every clock in every_clock {
        if clock.reading is :running(other) { chosen.due_day_number() <= other.due_day_number() }
      })
  }

  // Of two pairs who are due on the same day, it's for the one who have missed more.
  claim if result is some(found) {
    every clock in every_clock {
      if clock.due_order() == found.around.due_order() {
        absences(days, clock) <= absences(days, found.around)
      }
    }
  }

  claim if result is some(found) {
    found.child_ids.has(found.around.first.id) and found.child_ids.has(found.around.second.id)
  }

  // It never has a pair who must be kept apart.
  claim if result is some(found) { has_no_pair_kept_apart(group, found.child_ids) }

  // It has only children who are still in the group.
  claim if result is some(found) {
    every id in found.child_ids { is_current_child(group, id) }
  }

  // Nobody is left out for any other reason.
  claim if result is some(found) {
    every child in group.current_children() { is_in_or_kept_away(group, found.child_ids, child.id) }
  }

  // Whoever stays out gives way to one of its pair, or to a sibling who has missed at least as
  // many.
  claim if result is some(found) {
    every child in group.current_children() {
      gives_way_fairly(
        group, days, found.around.first.id, found.around.second.id, found.child_ids, child,
      )
    }
  }

  held = attendance.held_gatherings(visits)
  running = clocks.all(group, visits).filter(clock => clock.reading is :running(_))
  around = try running.min_by(clock => {
    first_missed = attendance.missed(held, clock.first)
    (clock.due_order(), -(first_missed + attendance.missed(held, clock.second)))
  })

  prove group.pairs().has((around.first, around.second))
  prove is_current_child(group, around.first.id) and is_current_child(group, around.second.id)
  child_ids = gather(group, held, around.first.id, around.second.id)
  Proposal { around, child_ids }
}

spec fn absences(held: [HeldGathering], clock: PairClock) -> Int {
  attendance.missed(held, clock.first) + attendance.missed(held, clock.second)
}

// Starts with two children, and adds every sibling who can join them. If two of those are kept
// apart from each other, the place goes to the one who has missed more.
pub fn gather(group: Group, held: [HeldGathering], a: Text, b: Text) -> List<Text> {
  proved require not group.keeps_apart(a, b)
  claim result.has(a) and result.has(b)
  claim has_no_pair_kept_apart(group, result)
  claim every child in group.current_children() { is_in_or_kept_away(group, result, child.id) }
  claim every id in result { id == a or id == b or is_current_child(group, id) }
  claim every child in group.current_children() {
    gives_way_fairly(group, held, a, b, result, child)
  }

  var ids: List<Text> = [a, b]
  siblings = group.current_children().sorted_by(child => -attendance.missed(held, child))
  for at, child in siblings {
    invariant ids.has(a) and ids.has(b)
    invariant every id in ids { id == a or id == b or is_current_child(group, id) }
    invariant every id in ids {
      every later in at..siblings.size { comes_before(group, held, a, b, id, siblings[later]) }
    }

    invariant every i in 0..at { gives_way_fairly(group, held, a, b, ids, siblings[i]) }

    prove group.children.has(child)
    prove every later in at..siblings.size {
      attendance.missed(held, child) >= attendance.missed(held, siblings[later])
    }

    prove every later in at..siblings.size {
      comes_before(group, held, a, b, child.id, siblings[later])
    }

    if not ids.any(id => id == child.id or group.keeps_apart(id, child.id)) { ids.push(child.id) }
  }

  ids
}

// This reads the caseworker's list itself, and not through the code that it checks.
pub spec fn has_no_pair_kept_apart(group: Group, ids: [Text]) -> Bool {
  every pair in group.kept_apart {
    pair.first_id == pair.second_id or not ids.has(pair.first_id) or not ids.has(pair.second_id)
  }
}

pub spec fn is_current_child(group: Group, id: Text) -> Bool {
  any child in group.children { child.id == id and child.stay.home_id is not none }
}

spec fn gives_way_fairly(
  group: Group,
  held: [HeldGathering],
  a: Text,
  b: Text,
  ids: [Text],
  child: Child,
) -> Bool {
  ids.has(child.id)
    or (any id in ids {
      group.keeps_apart(id, child.id) and comes_before(group, held, a, b, id, child)
    })
}

spec fn comes_before(
  group: Group,
  held: [HeldGathering],
  a: Text,
  b: Text,
  id: Text,
  other: Child,
) -> Bool {
  opaque

  id == a
    or id == b
    or (any child in group.children {
      child.id == id and attendance.missed(held, child) >= attendance.missed(held, other)
    })
}

spec fn is_in_or_kept_away(group: Group, ids: [Text], child_id: Text) -> Bool {
  ids.has(child_id) or (any id in ids { group.keeps_apart(id, child_id) })
}

// Suggests the last Saturday that's after the day a pair's clock counts from, and on which they'd
// still be on time. If there's none, it's the day that they're due, or the coming Saturday if that
// has passed.
pub fn suggested_day(countdown: Countdown, today: Date) -> Date {
  spec day = result.day_number()
  spec due = countdown.since.day_number() + countdown.interval

  // It's never in the past, and never makes a pair late who aren't already.
  claim today.day_number() <= day
  claim if today.day_number() <= due { day <= due } else { day < today.day_number() + 7 }

  // A meeting on that day would count, and it's a Saturday whenever one would do.
  claim countdown.since.day_number() < day
  claim if today.day_number() <= due {
    every other: Date {
      if other.weekday() == 6
          and other.day_number() > countdown.since.day_number()
          and today.day_number() <= other.day_number() <= due {
        result.weekday() == 6 and other.day_number() <= day
      }
    }
  }

  claim result.weekday() == 6 or day == due

  days_left = countdown.days_left(today)
  to_saturday = (6 - today.weekday()).floor_mod(7)
  saturday_to_due = (days_left - to_saturday).floor_mod(7)
  wait = if days_left < 0 {
    to_saturday
  } else if saturday_to_due <= days_left and saturday_to_due < countdown.interval {
    days_left - saturday_to_due
  } else {
    days_left
  }

  today.plus_days(wait) else panic("that's within about a year of today")
}
