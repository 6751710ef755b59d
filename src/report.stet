// A review period, pair by pair and child by child.
import time { Date }
import server/backend { Now, User }
import ../share/period { Period }
import ./access
import ./attendance { Gathering }
import ./group { Child, Group }
import ./pair_record { PairRecord }
import ./state { State }
import ./visit { Visit }

// These count the period's gatherings, and `kept_away` is part of `missed`.
pub data ChildRecord {
  key id: Text,
  name: Text,
  came: Int,
  missed: Int,
  kept_away: Int,
  is_most_left_out: Bool,
}

// The pair with the most overdue days comes first.
pub data Report { period: Period, pairs: List<PairRecord>, children: List<ChildRecord> }

// With no period, it's for the usual one that ends today.
export query of_group(user: User, db: State, now: Now, group_id: Text, chosen: Period?) -> Report {
  group = access.group(db, user, group_id)
  today = group.date_at(now)
  days = chosen else period.usual(today)
  days.check(today)
  Report(group, access.visits(db, user, group_id).values(), days)
}

pub fn Report.new(group: Group, visits: [Visit], period: Period) -> Report {
  held = attendance.gatherings(visits)
  Report {
    period,
    pairs: pair_records(group, held, period).sorted_by(it => -it.counts.overdue),
    children: child_records(group, held.filter(it => period.has(it.date)), period),
  }
}

// These are in the order that the children were added.
fn pair_records(group: Group, held: [Gathering], period: Period) -> List<PairRecord> {
  days = period.days()
  var records = List<PairRecord>()
  for at, a in group.children {
    for b in group.children[at + 1..] {
      if days.any(day => a.was_in_group(day) and b.was_in_group(day)) {
        records.push(PairRecord(group, held, a, b, period))
      }
    }
  }

  records
}

fn child_records(group: Group, held: [Gathering], period: Period) -> List<ChildRecord> {
  children = group.children.filter(child => period.days().any(day => child.was_in_group(day)))
  left_out = attendance.most_left_out(children, held)
  children.map(child => {
    marks = held.map(gathering => attendance.mark(group, child, gathering))
    ChildRecord {
      id: child.id,
      name: child.name,
      came: marks.count(mark => mark is :came),
      missed: attendance.missed(held, child),
      kept_away: marks.count(mark => mark is :kept_away),
      is_most_left_out: left_out.has(child),
    }
  })
}
