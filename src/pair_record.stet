// How each day of a period stood for one pair.
import time { Date }
import ../share/period { Period }
import ./attendance { Gathering }
import ./clocks { Countdown }
import ./group { Child, Group, Pair }

// A day is the first of these that fits.
pub type Standing = not_both_in_group | kept_apart | same_home | overdue | on_time

pub data Counts {
  not_both_in_group: Int,
  kept_apart: Int,
  same_home: Int,
  overdue: Int,
  on_time: Int,
}

// Days in a row that stood alike.
pub data Run { standing: Standing, days: Period }

// It's late if its day would otherwise have been overdue.
pub data Meeting { key date: Date, is_late: Bool, was_kept_apart: Bool }

pub data PairRecord {
  key pair: Pair,
  names: Text,
  counts: Counts,
  runs: List<Run>,
  longest_overdue: Period?,
  meetings: List<Meeting>,
}

// `held` has all of the group's gatherings, since a clock may have started before the period.
pub fn PairRecord.new(
  group: Group,
  held: [Gathering],
  a: Child,
  b: Child,
  period: Period,
) -> PairRecord {
  met = days_met(held, a, b)
  partings = clocks.partings(a, b)
  standings = period.days().map(day => {
    standing(group, a, b, latest(met, it => it <= day), partings, day)
  })

  runs = runs_of(period.days(), standings)
  PairRecord {
    pair: Pair { first_id: a.id, second_id: b.id },
    names: "{a.name} and {b.name}",
    counts: counts_of(standings),
    longest_overdue: runs
      .filter(run => run.standing is :overdue)
      .min_by(run => -run.days.size())?.days,
    runs,
    meetings: met.filter(day => period.has(day)).map(day => Meeting {
      date: day,
      is_late: standing(group, a, b, latest(met, it => it < day), partings, day) is :overdue,
      was_kept_apart: group.kept_apart_on(a.id, b.id, day),
    }),
  }
}

// The oldest comes first.
fn days_met(held: [Gathering], a: Child, b: Child) -> List<Date> {
  held.filter_map(it => if it.visits.any(visit => visit.had_both(a.id, b.id)) {
    some(it.date)
  } else {
    none
  })
}

fn latest(oldest_first: [Date], has_come: fn(Date) -> Bool) -> Date? {
  count = oldest_first.partition_point(has_come)
  if count == 0 { none } else { oldest_first[count - 1] }
}

fn standing(
  group: Group,
  a: Child,
  b: Child,
  last_met: Date?,
  partings: [Date],
  day: Date,
) -> Standing {
  (some(home_id), some(other_id)) = (a.home_on(day), b.home_on(day)) else return :not_both_in_group
  if group.kept_apart_on(a.id, b.id, day) { return :kept_apart }
  if home_id == other_id { return :same_home }
  (since, start) = clocks.starting_point(last_met, partings.filter(it => it <= day).max(), a, b)
  countdown = Countdown { since, start, interval: group.interval_on(a.id, b.id, day) }
  if countdown.days_left(day) < 0 { :overdue } else { :on_time }
}

fn counts_of(standings: [Standing]) -> Counts {
  Counts {
    not_both_in_group: standings.count(it => it is :not_both_in_group),
    kept_apart: standings.count(it => it is :kept_apart),
    same_home: standings.count(it => it is :same_home),
    overdue: standings.count(it => it is :overdue),
    on_time: standings.count(it => it is :on_time),
  }
}

fn runs_of(days: [Date], standings: [Standing]) -> List<Run> {
  var runs = List<Run>()
  for at, day in days {
    if runs.last()?.standing == standings[at] {
      runs[runs.size - 1].days.last = day
    } else {
      runs.push(Run { standing: standings[at], days: Period { first: day, last: day } })
    }
  }

  runs
}
