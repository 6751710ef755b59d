// What kind of day each day of a period was for one pair.
part proofs/pair_record

import json { Json }
import time { Date }
import ../share/period { Period }
import ./clocks { Countdown }
import ./group { Child, Group, Interval, Pair }
import ./visit { Visit }

// A day is the first of these that fits.
pub type DayKind = not_both_in_group | kept_apart | same_home | overdue | on_time

pub data Counts {
  not_both_in_group: Int,
  kept_apart: Int,
  same_home: Int,
  overdue: Int,
  on_time: Int,
}

// Days in a row of one kind.
pub data Run { kind: DayKind, days: Period }

// A reply has always spelled it this way, and a page that's open during a deploy expects it.
pub Run is Json { kind as "standing" }

// It's late if its day would otherwise have been overdue.
pub data Meeting { key date: Date, is_late: Bool, was_kept_apart: Bool }

// How often they should meet, from this day until the next such.
pub data DatedInterval { key since: Date, interval: Interval }

pub data PairRecord {
  key pair: Pair,
  names: Text,
  intervals: List<DatedInterval>,
  counts: Counts,
  runs: List<Run>,
  longest_overdue: Period?,
  meetings: List<Meeting>,
}

// This takes all of the group's visits, since a clock may have started before the period.
pub fn PairRecord.new(
  group: Group,
  visits: [Visit],
  a: Child,
  b: Child,
  period: Period,
) -> PairRecord {
  spec days = period.days()
  claim result.pair == Pair { first_id: a.id, second_id: b.id }
  claim result.counts.are_of(days.map(day => kind_by_rule(group, visits, a, b, day)))
  claim are_meetings_of(result.meetings, group, visits, a, b, period)
  claim are_intervals_of(result.intervals, group, a.id, b.id, days)

  met = days_met(visits, a, b)
  partings = clocks.partings(a, b)
  kinds = period.days().map(day => kind_of_day(group, a, b, latest(met, day), partings, day))
  prove every at, day in days { kinds[at] == kind_by_rule(group, visits, a, b, day) } by {
    follows_the_rule(group, visits, a, b, latest(met, day), day)
  }

  prove kinds == days.map(day => kind_by_rule(group, visits, a, b, day))
  runs = runs_of(period.days(), kinds)
  PairRecord {
    pair: Pair { first_id: a.id, second_id: b.id },
    names: "{a.name} and {b.name}",
    intervals: intervals_in(period, group, a.id, b.id),
    counts: counts_of(kinds),
    longest_overdue: runs.filter(run => run.kind is :overdue).min_by(run => -run.days.size())?.days,
    runs,
    meetings: meetings_in(period, group, a, b, met),
  }
}

spec fn Counts.are_of(self, kinds: [DayKind]) -> Bool {
  @not_both_in_group == kinds.count(it => it == :not_both_in_group)
    and @kept_apart == kinds.count(it => it == :kept_apart)
    and @same_home == kinds.count(it => it == :same_home)
    and @overdue == kinds.count(it => it == :overdue)
    and @on_time == kinds.count(it => it == :on_time)
}

// The rule for one day, in the owner's words. It shares none of the code that starts a clock.
pub spec fn kind_by_rule(group: Group, visits: [Visit], a: Child, b: Child, day: Date) -> DayKind {
  if not a.was_in_group(day) or not b.was_in_group(day) { return :not_both_in_group }
  if group.kept_apart_on(a.id, b.id, day) { return :kept_apart }
  if a.home_on(day) == b.home_on(day) { return :same_home }
  if has_run_out(visits, a, b, day, group.interval_on(a.id, b.id, day)) {
    :overdue
  } else {
    :on_time
  }
}

// Whether it's over `interval` days since they were last together, or else were both listed.
spec fn has_run_out(visits: [Visit], a: Child, b: Child, day: Date, interval: Int) -> Bool {
  if any earlier: Date { earlier <= day and were_together(visits, a, b, earlier) } {
    every earlier: Date {
      if earlier <= day and were_together(visits, a, b, earlier) {
        day.day_number() - earlier.day_number() > interval
      }
    }
  } else {
    day.day_number() - max(a.listed_since(), b.listed_since()).day_number() > interval
  }
}

spec fn were_together(visits: [Visit], a: Child, b: Child, day: Date) -> Bool {
  met_on(visits, a, b, day) or clocks.woke_in_one_home(a, b, day)
}

spec fn met_on(visits: [Visit], a: Child, b: Child, day: Date) -> Bool {
  any visit in visits {
    visit.date == day and visit.child_ids.has(a.id) and visit.child_ids.has(b.id)
  }
}

// Whether each day of the period on which they met is there once, and says if they were kept apart.
spec fn are_meetings_of(
  meetings: [Meeting],
  group: Group,
  visits: [Visit],
  a: Child,
  b: Child,
  period: Period,
) -> Bool {
  (every day: Date {
    (any meeting in meetings { meeting.date == day })
      == (period.first <= day <= period.last and met_on(visits, a, b, day))
  })
    and (every at in 1..meetings.size { meetings[at - 1].date < meetings[at].date })
    and (every meeting in meetings {
      meeting.was_kept_apart == group.kept_apart_on(a.id, b.id, meeting.date)
    })
}

// Whether they're the first of these days and each later one whose interval is new, oldest first.
spec fn are_intervals_of(
  intervals: [DatedInterval],
  group: Group,
  a: Str,
  b: Str,
  days: [Date],
) -> Bool {
  (every it in intervals {
    days.has(it.since) and it.interval == group.interval_on(a, b, it.since)
  })
    and (every at, day in days {
      (any it in intervals { it.since == day })
        == (at == 0 or group.interval_on(a, b, day) != group.interval_on(a, b, days[at - 1]))
    })
    and (every at in 1..intervals.size { intervals[at - 1].since < intervals[at].since })
}

// The oldest comes first, and no day is there twice.
fn days_met(visits: [Visit], a: Child, b: Child) -> List<Date> {
  claim every day: Date { result.has(day) == met_on(visits, a, b, day) }
  claim every at in 1..result.size { result[at - 1] < result[at] }

  dates: List<Date> = visits.filter(visit => visit.had_both(a.id, b.id)).map(visit => visit.date)
  Set.of(dates).into_list().sorted()
}

fn meetings_in(period: Period, group: Group, a: Child, b: Child, met: [Date]) -> List<Meeting> {
  proved require every at in 1..met.size { met[at - 1] < met[at] }
  claim every day: Date {
    (any meeting in result { meeting.date == day }) == (period.has(day) and met.has(day))
  }

  claim every at in 1..result.size { result[at - 1].date < result[at].date }
  claim every meeting in result {
    meeting.was_kept_apart == group.kept_apart_on(a.id, b.id, meeting.date)
  }

  partings = clocks.partings(a, b)
  var meetings = List<Meeting>()
  for at, day in met {
    invariant every meeting in meetings { at > 0 and meeting.date <= met[at - 1] }
    invariant every i in 1..meetings.size { meetings[i - 1].date < meetings[i].date }

    if not period.has(day) { continue }
    previous = if at == 0 { none } else { some(met[at - 1]) }
    meetings.push(Meeting {
      date: day,
      is_late: kind_of_day(group, a, b, previous, partings, day) is :overdue,
      was_kept_apart: group.kept_apart_on(a.id, b.id, day),
    })
  }

  meetings
}

fn intervals_in(period: Period, group: Group, a: Str, b: Str) -> List<DatedInterval> {
  claim are_intervals_of(result, group, a, b, period.days())

  // Looking up a day's interval reads all of the changes, so it's done only where it may differ.
  change_days = group.interval_change_days(a, b)
  var intervals = List<DatedInterval>()
  days = period.days()
  for at, day in days {
    invariant are_intervals_of(intervals, group, a, b, days[..at])
    invariant if at > 0 {
      intervals.last()?.interval == group.interval_on(a, b, days[at - 1])
    }

    if at > 0 and not change_days.has(day) { continue }
    interval = group.interval_on(a, b, day)
    if intervals.last()?.interval != interval {
      intervals.push(DatedInterval { since: day, interval })
    }
  }

  intervals
}

// The latest of these days that had come by `day`.
fn latest(oldest_first: [Date], day: Date) -> Date? {
  proved require every at in 1..oldest_first.size { oldest_first[at - 1] < oldest_first[at] }
  claim if result is some(found) { found <= day and oldest_first.has(found) }
  claim every other in oldest_first {
    if other <= day { result is some(found) and other <= found }
  }

  count = oldest_first.partition_point(it => it <= day)
  if count == 0 { none } else { oldest_first[count - 1] }
}

fn kind_of_day(
  group: Group,
  a: Child,
  b: Child,
  last_met: Date?,
  partings: [Date],
  day: Date,
) -> DayKind {
  (some(home_id), some(other_id)) = (a.home_on(day), b.home_on(day)) else return :not_both_in_group
  if group.kept_apart_on(a.id, b.id, day) { return :kept_apart }
  if home_id == other_id { return :same_home }
  (since, start) = clocks.starting_point(last_met, partings.filter(it => it <= day).max(), a, b)
  countdown = Countdown { since, start, interval: group.interval_on(a.id, b.id, day) }
  if countdown.days_left(day) < 0 { :overdue } else { :on_time }
}

fn counts_of(kinds: [DayKind]) -> Counts {
  claim result.are_of(kinds)
  claim result.not_both_in_group
      + result.kept_apart
      + result.same_home
      + result.overdue
      + result.on_time
    == kinds.size

  Counts {
    not_both_in_group: kinds.count(it => it is :not_both_in_group),
    kept_apart: kinds.count(it => it is :kept_apart),
    same_home: kinds.count(it => it is :same_home),
    overdue: kinds.count(it => it is :overdue),
    on_time: kinds.count(it => it is :on_time),
  }
}

fn runs_of(days: [Date], kinds: [DayKind]) -> List<Run> {
  var runs = List<Run>()
  for at, day in days {
    if runs.last()?.kind == kinds[at] {
      runs[runs.size - 1].days.last = day
    } else {
      runs.push(Run { kind: kinds[at], days: Period { first: day, last: day } })
    }
  }

  runs
}

// ## What must hold of any record

pub proof fn counts_each_day_once(
  group: Group,
  visits: [Visit],
  a: Child,
  b: Child,
  period: Period,
) {
  require period.first <= period.last

  spec counts = PairRecord(group, visits, a, b, period).counts
  claim counts.not_both_in_group
      + counts.kept_apart
      + counts.same_home
      + counts.overdue
      + counts.on_time
    == period.last.day_number() - period.first.day_number() + 1

  // No day is held against two who couldn't meet, or had no need to.
  claim counts.overdue <= period.days().count(day => {
    a.was_in_group(day)
      and b.was_in_group(day)
      and a.home_on(day) != b.home_on(day)
      and not group.kept_apart_on(a.id, b.id, day)
  })
}

// The rules in state.stet keep anything from being dated after today.
pub proof fn today_agrees_with_the_clock(
  group: Group,
  visits: [Visit],
  a: Child,
  b: Child,
  today: Date,
) {
  require every change in group.changes { change.since <= today }
  require every visit in visits { visit.date <= today }
  require every stay in a.stays() { stay.since <= today }
  require every stay in b.stays() { stay.since <= today }

  // Only two who haven't left have a clock.
  claim (kind_by_rule(group, visits, a, b, today) is :overdue)
    == (not a.has_left()
      and not b.has_left()
      and clocks.reading(group, visits, a, b).is_overdue(today))
}

pub proof fn later_visits_change_nothing(
  group: Group,
  before: [Visit],
  after: [Visit],
  a: Child,
  b: Child,
  day: Date,
) {
  require every visit in before { visit.date > day or after.has(visit) }
  require every visit in after { visit.date > day or before.has(visit) }
  claim kind_by_rule(group, after, a, b, day) == kind_by_rule(group, before, a, b, day)

  prove every earlier: Date {
    earlier > day or met_on(after, a, b, earlier) == met_on(before, a, b, earlier)
  }

  prove every earlier: Date {
    earlier > day or were_together(after, a, b, earlier) == were_together(before, a, b, earlier)
  }

  interval = group.interval_on(a.id, b.id, day)
  prove has_run_out(after, a, b, day, interval) == has_run_out(before, a, b, day, interval)
}

pub proof fn a_later_move_changes_nothing(
  group: Group,
  visits: [Visit],
  child: Child,
  moved: Child,
  other: Child,
  day: Date,
) {
  require moved.id == child.id, moved.earlier == child.stays(), moved.stay.since > day
  claim kind_by_rule(group, visits, moved, other, day)
    == kind_by_rule(group, visits, child, other, day)
  claim kind_by_rule(group, visits, other, moved, day)
    == kind_by_rule(group, visits, other, child, day)

  prove moved.home_on(day) == child.home_on(day)

  if child.was_in_group(day) {
    same_past(child, moved, day)
    runs_out_alike(visits, child, moved, other, day, group.interval_on(child.id, other.id, day))
    runs_out_alike(visits, child, moved, other, day, group.interval_on(other.id, child.id, day))
  }
}
