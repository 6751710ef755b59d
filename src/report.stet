// A review period, pair by pair and child by child.
import time { Date }
import server/backend { Now, User }
import ../share/period { Period }
import ./access
import ./attendance { HeldGathering }
import ./group { Child, Group }
import ./pair_record { PairRecord }
import ./state { State }
import ./visit { Visit }

// These count the period's gatherings, and `kept_away` is part of `missed`.
pub data ChildRecord {
  key id: Text,
  name: Text,
  came: Int,
  missed: Int,
  kept_away: Int,
  is_most_left_out: Bool,
}

// The pair with the most overdue days comes first.
pub data Report { period: Period, pairs: List<PairRecord>, children: List<ChildRecord> }

// With no period, it's for the usual one that ends today.
export query of_group(user: User, db: State, now: Now, group_id: Text, chosen: Period?) -> Report {
  // It's worked out from the group as it's saved and all of its visits, for the period asked for.
  claim if succeeds {
    access.may_see(db, user, group_id)
      and db.saved_group(group_id) is some(saved)
      and access.visits(db, user, group_id) returns logged
      and (chosen is none or chosen == result.period)
      and result.period.first <= result.period.last <= saved.date_at(now)
      and result == Report(saved, logged.values(), result.period)
  }

  group = access.group(db, user, group_id)
  today = group.date_at(now)
  days = chosen else period.usual(today)
  days.check(today)
  Report(group, access.visits(db, user, group_id).values(), days)
}

pub fn Report.new(group: Group, visits: [Visit], period: Period) -> Report {
  claim result.period == period
  claim is_permutation(
    result.pairs,
    pairs_in(group, period).map(((a, b)) => PairRecord(group, visits, a, b, period)),
  )
  claim every at in 1..result.pairs.size {
    result.pairs[at - 1].counts.overdue >= result.pairs[at].counts.overdue
  }

  records = pairs_in(group, period).map(((a, b)) => PairRecord(group, visits, a, b, period))
  held = attendance.held_gatherings(visits).filter(gathering => period.has(gathering.date))
  Report {
    period,
    pairs: records.sorted_by(it => -it.counts.overdue),
    children: child_records(group, held, period),
  }
}

// Every two who were in the group together on some day, in the order that they were added.
fn pairs_in(group: Group, period: Period) -> List<(Child, Child)> {
  spec everyone = group.children
  claim every j, b in everyone {
    every i in 0..j {
      result.has((everyone[i], b)) or not were_both_in_group(everyone[i], b, period)
    }
  }

  claim every pair in result {
    everyone.has(pair.0) and everyone.has(pair.1) and were_both_in_group(pair.0, pair.1, period)
  }

  var pairs = List<(Child, Child)>()
  for at, a in group.children {
    invariant every i in 0..at {
      every j in i + 1..everyone.size {
        pairs.has((everyone[i], everyone[j]))
          or not were_both_in_group(everyone[i], everyone[j], period)
      }
    }

    for b in group.children[at + 1..] {
      if were_both_in_group(a, b, period) { pairs.push((a, b)) }
    }
  }

  pairs
}

fn were_both_in_group(a: Child, b: Child, period: Period) -> Bool {
  claim result == (any day: Date {
    period.first.day_number() <= day.day_number() <= period.last.day_number()
      and a.was_in_group(day)
      and b.was_in_group(day)
  })

  period.days().any(day => a.was_in_group(day) and b.was_in_group(day))
}

fn child_records(group: Group, held: [HeldGathering], period: Period) -> List<ChildRecord> {
  children = group.children.filter(child => period.days().any(day => child.was_in_group(day)))
  left_out = attendance.most_left_out(children, held)
  children.map(child => {
    marks = held.map(gathering => attendance.mark(group, child, gathering))
    ChildRecord {
      id: child.id,
      name: child.name,
      came: marks.count(mark => mark is :came),
      missed: attendance.missed(held, child),
      kept_away: marks.count(mark => mark is :kept_away),
      is_most_left_out: left_out.has(child),
    }
  })
}
