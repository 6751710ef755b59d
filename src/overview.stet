// How a group stands today, as its screens show it.
import time { Date }
import server/backend { Now, User }
import ./access
import ./attendance { HeldGathering, Mark }
import ./clocks { Countdown, PairClock, Reading, Start }
import ./group { Child, Group, Pair }
import ./state { State }
import ./visit { Visit }

const days_of_notice = 3
const recent_count = 10

pub type Status = overdue | due_soon | on_track | same_home | kept_apart

pub data Timing { since: Date, start: Start, interval: Int, due: Date, days_left: Int }

// `timing` is none if the clock isn't running.
pub data ShownClock { pair: Pair, names: Text, status: Status, timing: Timing? }

// `gatherings` counts those from while they were in the group, and `kept_away` is part of `missed`.
pub data Sibling {
  key id: Text,
  name: Text,
  home: Text,
  gatherings: Int,
  missed: Int,
  kept_away: Int,
  last_came: Date?,
  recent: List<(Date, Mark)>,
  is_most_left_out: Bool,
}

// The most overdue clock comes first.
pub data Overview { children: List<Sibling>, clocks: List<ShownClock>, visits_to_review: Int }

export query of_group(user: User, db: State, now: Now, id: Text) -> Overview {
  claim succeeds == access.may_see(db, user, id)
  claim if succeeds { is_of_saved_group(result, db, user, id, now) }

  group = access.group(db, user, id)
  Overview(group, access.visits(db, user, id).values(), group.date_at(now))
}

// Whether it's worked out from this group as it's saved, from all of its visits, and for its today.
pub spec fn is_of_saved_group(
  shown: Overview,
  db: State,
  user: User,
  id: Str,
  now: Moment,
) -> Bool {
  opaque

  db.saved_group(id) is some(group)
    and access.visits(db, user, id) returns logged
    and shown == Overview(group, logged.values(), group.date_at(now))
}

pub fn Overview.new(group: Group, visits: [Visit], today: Date) -> Overview {
  spec everyone = group.current_children()
  spec days = attendance.held_gatherings(visits)

  // Each child is listed with their own count, and just those who have missed the most are marked.
  claim result.children.size == everyone.size
  claim every at, child in everyone {
    result.children[at].id == child.id
      and result.children[at].name == child.name
      and result.children[at].missed == attendance.missed(days, child)
      and result.children[at].is_most_left_out
        == attendance.most_left_out(everyone, days).has(child)
  }

  claim shows_in_order(result.clocks, clocks.all(group, visits), today)

  claim result.visits_to_review
    == visits.count(visit => visit.contacts.size > 0 and not visit.is_reviewed)

  held = attendance.held_gatherings(visits)
  left_out = attendance.most_left_out(group.current_children(), held)
  children = group.current_children().map(child => sibling(group, held, child, left_out.has(child)))
  Overview {
    children,
    clocks: by_due_day(clocks.all(group, visits), children, today),
    visits_to_review: visits.count(visit => visit.needs_review()),
  }
}

// Whether every one of these clocks is shown and no other, with the most overdue first.
spec fn shows_in_order(rows: [ShownClock], all: [PairClock], today: Date) -> Bool {
  rows.size == all.size
    and (every clock in all {
      any row in rows { row.is_true_to(clock, today) }
    })
    and (every row in rows {
      any clock in all { row.is_true_to(clock, today) }
    })
    and (every at in 1..rows.size {
      if rows[at].timing is some(timing) {
        rows[at - 1].timing is some(above) and above.days_left <= timing.days_left
      }
    })
}

// A tie goes as it does in the proposal, so that its pair is the one at the top.
fn by_due_day(all: [PairClock], children: [Sibling], today: Date) -> List<ShownClock> {
  claim shows_in_order(result, all, today)

  sorted = all.sorted_by(clock => (clock.due_order(), -absences(children, clock)))
  prove every at in 1..sorted.size { sorted[at - 1].due_order() <= sorted[at].due_order() }
  sorted.map(clock => shown_clock(clock, today))
}

fn absences(children: [Sibling], clock: PairClock) -> Int {
  if clock.reading is not :running(_) { return 0 }
  children.sum(it => if it.id == clock.first.id or it.id == clock.second.id {
    it.missed
  } else {
    0
  })
}

fn sibling(group: Group, held: [HeldGathering], child: Child, is_most_left_out: Bool) -> Sibling {
  home = group.homes.first_where(it => it.id == child.stay.home_id)
    else panic("a home that a child lives in can't be removed")
  marks: List<(Date, Mark)> =
    held.map(gathering => (gathering.date, attendance.mark(group, child, gathering)))
  Sibling {
    id: child.id,
    name: child.name,
    home: home.name,
    gatherings: marks.count(((_, mark)) => mark is not :not_in_group),
    missed: attendance.missed(held, child),
    kept_away: marks.count(((_, mark)) => mark is :kept_away),
    last_came: marks.last_where(((_, mark)) => mark is :came)?.0,
    recent: marks[max(0, marks.size - recent_count)..],
    is_most_left_out,
  }
}

pub fn shown_clock(clock: PairClock, today: Date) -> ShownClock {
  claim result.is_true_to(clock, today)

  ShownClock {
    pair: Pair { first_id: clock.first.id, second_id: clock.second.id },
    names: "{clock.first.name} and {clock.second.name}",
    status: status_of(clock.reading, today),
    timing: if clock.reading is :running(countdown) { timing_of(countdown, today) } else { none },
  }
}

pub spec fn ShownClock.is_true_to(self, clock: PairClock, today: Date) -> Bool {
  @pair == Pair { first_id: clock.first.id, second_id: clock.second.id }
    and @names == "{clock.first.name} and {clock.second.name}"
    and match clock.reading {
      :kept_apart => @status is :kept_apart and @timing is none
      :same_home => @status is :same_home and @timing is none
      :running(countdown) => @timing is some(timing)
        and timing.since == countdown.since
        and timing.start == countdown.start
        and timing.interval == countdown.interval
        and timing.due.day_number() == timing.since.day_number() + timing.interval
        and timing.days_left == timing.due.day_number() - today.day_number()
        and @status == status_with(timing.days_left)
    }
}

// A pair is due soon for three days and on their due day, and overdue from the day after it.
spec fn status_with(days_left: Int) -> Status {
  if days_left < 0 { :overdue } else if days_left <= 3 { :due_soon } else { :on_track }
}

fn status_of(reading: Reading, today: Date) -> Status {
  claim (result is :overdue) == reading.is_overdue(today)

  match reading {
    :kept_apart => :kept_apart
    :same_home => :same_home
    :running(_) if reading.is_overdue(today) => :overdue
    :running(countdown) if countdown.days_left(today) <= days_of_notice => :due_soon
    :running(_) => :on_track
  }
}

fn timing_of(countdown: Countdown, today: Date) -> Timing {
  Countdown { since, start, interval } = countdown
  due = since.plus_days(interval) else panic("that's at most a year from today")
  Timing { since, start, interval, due, days_left: countdown.days_left(today) }
}
