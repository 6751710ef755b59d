// Each pair's clock. Nothing about one is saved. It's worked out from the visits and the moves, so
// correcting either of those corrects the clock.
part proofs/clocks

import time { Date }
import ./group { Child, Group, Interval }
import ./visit { Visit }

// What a clock counts from. It's `listing` for a pair who aren't known to have been together.
pub type Start = visit | move | listing

pub data Countdown { since: Date, start: Start, interval: Interval }
pub type Reading = kept_apart | same_home | running(Countdown)
pub data PairClock { first: Child, second: Child, reading: Reading }

pub fn all(group: Group, visits: [Visit]) -> List<PairClock> {
  claim result.map(clock => (clock.first, clock.second)) == group.pairs()
  claim every clock in result {
    clock.reading == reading(group, visits, clock.first, clock.second)
  }

  group.pairs().map(((first, second)) => PairClock {
    first,
    second,
    reading: reading(group, visits, first, second),
  })
}

pub fn reading(group: Group, visits: [Visit], a: Child, b: Child) -> Reading {
  spec share_a_home = a.stay.home_id is not none and a.stay.home_id == b.stay.home_id
  spec is_excused = share_a_home or group.keeps_apart(a.id, b.id)

  // Siblings who share a home or are kept apart are never overdue, and every other clock runs.
  claim if is_excused {
    every today: Date { not result.is_overdue(today) }
  }

  claim (result is :running(_)) == (not is_excused)
  claim (result is :kept_apart) == group.keeps_apart(a.id, b.id)

  // A pair is never shown as having met on a day when one of them wasn't there.
  claim if result is :running(countdown) and countdown.start is :visit {
    any visit in visits {
      visit.date == countdown.since and visit.child_ids.has(a.id) and visit.child_ids.has(b.id)
    }
  }

  // Every visit that they both attended has reset their clock.
  claim if result is :running(countdown) {
    every visit in visits {
      if visit.child_ids.has(a.id) and visit.child_ids.has(b.id) {
        visit.date.day_number() <= countdown.since.day_number()
      }
    }
  }

  // The time that they lived together is never counted against them.
  claim if result is :running(countdown) {
    every day: Date {
      if woke_in_one_home(a, b, day) { day.day_number() <= countdown.since.day_number() }
    }
  }

  // So a clock that starts at a move counts from the very last morning that they shared.
  claim if result is :running(countdown) and countdown.start is :move {
    woke_in_one_home(a, b, countdown.since)
  }

  // Only a pair who have never been together count from when the later of them was listed.
  claim if result is :running(countdown) and countdown.start is :listing {
    countdown.since == max(a.listed_since(), b.listed_since())
      and (every visit in visits {
        not visit.child_ids.has(a.id) or not visit.child_ids.has(b.id)
      })
      and (every day: Date { not woke_in_one_home(a, b, day) })
  }

  // It runs for the pair's own interval if the caseworker has set one, and otherwise the group's.
  claim if result is :running(countdown) {
    countdown.interval == (group.own_interval(a.id, b.id) else group.interval)
  }

  if group.keeps_apart(a.id, b.id) { return :kept_apart }
  if a.lives_with(b) { return :same_home }
  (since, start) = starting_point(last_visit(visits, a.id, b.id), parting(a, b), a, b)
  :running(Countdown { since, start, interval: group.own_interval(a.id, b.id) else group.interval })
}

pub spec fn woke_in_one_home(a: Child, b: Child, day: Date) -> Bool {
  a.home_before(day) is not none and a.home_before(day) == b.home_before(day)
}

// A pair's clock depends only on the days when both of them came. So it makes no difference how
// other visits are added, corrected or removed, or in what order any were logged.
pub proof fn others_visits_change_nothing(
  group: Group,
  before: [Visit],
  after: [Visit],
  a: Child,
  b: Child,
) {
  require has_meetings_of(after, before, a.id, b.id), has_meetings_of(before, after, a.id, b.id)
  claim reading(group, after, a, b) == reading(group, before, a, b)
}

// Whether `log` has these two together on each day that `other_log` does.
spec fn has_meetings_of(log: [Visit], other_log: [Visit], a: Text, b: Text) -> Bool {
  every other in other_log {
    if other.child_ids.has(a) and other.child_ids.has(b) {
      any visit in log {
        visit.date == other.date and visit.child_ids.has(a) and visit.child_ids.has(b)
      }
    }
  }
}

pub fn starting_point(last_met: Date?, last_parted: Date?, a: Child, b: Child) -> (Date, Start) {
  match (last_met, last_parted) {
    (some(visited), some(parted)) if parted.day_number() > visited.day_number() => (parted, :move)
    (some(visited), _) => (visited, :visit)
    (none, some(parted)) => (parted, :move)
    (none, none) => (max(a.listed_since(), b.listed_since()), :listing)
  }
}

fn last_visit(visits: [Visit], a: Str, b: Str) -> Date? {
  visits.filter(visit => visit.had_both(a, b)).max_by(visit => visit.date.day_number())?.date
}

// For two children who live apart now, this is the day of the move that separated them, if any did.
fn parting(a: Child, b: Child) -> Date? {
  proved require not a.lives_with(b)
  claim if result is some(parted) { woke_in_one_home(a, b, parted) }
  claim every day: Date {
    if woke_in_one_home(a, b, day) {
      result is some(parted) and day.day_number() <= parted.day_number()
    }
  }

  last = partings(a, b).max()
  prove every day: Date {
    if woke_in_one_home(a, b, day) {
      last is some(parted) and day.day_number() <= parted.day_number()
    }
  } by {
    together_until_a_move(a, b, moving_days(a, b), day)
    if last is some(parted) { time.epoch_day_is_monotonic(parted, day) }
  }

  last
}

// The days on which they woke in one home, and one of them moved.
pub fn partings(a: Child, b: Child) -> List<Date> {
  claim every day in result { woke_in_one_home(a, b, day) }

  moving_days(a, b)
    .filter(day => a.home_before(day) is some(home_id) and b.home_before(day) == home_id)
}

fn moving_days(a: Child, b: Child) -> List<Date> { (a.stays() + b.stays()).map(stay => stay.since) }

pub fn Countdown.due_day_number(self) -> Int { @since.day_number() + @interval }

// This is 0 on the day that they're due, and negative once they're overdue.
pub fn Countdown.days_left(self, today: Date) -> Int { @due_day_number() - today.day_number() }

pub fn Reading.is_overdue(self, today: Date) -> Bool {
  claim result
    == (self is :running(countdown)
      and today.day_number() - countdown.since.day_number() > countdown.interval)

  self is :running(countdown) and countdown.days_left(today) < 0
}

// Sorts the most overdue pair first, and the clocks that aren't running last.
pub fn PairClock.due_order(self) -> Int {
  if @reading is :running(countdown) { countdown.due_day_number() } else { Int.max_value() }
}
