// Who came to each gathering, and who keeps being left out.
import time { Date }
import ./group { Child, Group }
import ./visit { Visit }

// A day with at least one logged visit, unlike a gathering that's only proposed or planned. Two
// homes may well tick one afternoon differently.
pub data HeldGathering { date: Date, visits: List<Visit> }

pub fn held_gatherings(visits: [Visit]) -> List<HeldGathering> {
  // The oldest comes first, and no day is there twice.
  claim every at in 1..result.size { result[at - 1].date < result[at].date }

  // Each has all the visits of its day, and no others.
  claim every visit in visits {
    any gathering in result { gathering.visits.has(visit) }
  }

  claim every gathering in result {
    not gathering.visits.is_empty()
      and (every visit in gathering.visits { visits.has(visit) and visit.date == gathering.date })
  }

  var held = List<HeldGathering>()
  oldest_first = visits.sorted_by(it => it.date)
  for at, visit in oldest_first {
    invariant every i in 1..held.size { held[i - 1].date < held[i].date }
    invariant if at == 0 { held.is_empty() } else { held.last()?.date == oldest_first[at - 1].date }
    invariant every i in 0..at {
      any gathering in held { gathering.visits.has(oldest_first[i]) }
    }

    if held.last()?.date == visit.date {
      held[held.size - 1].visits.push(visit)
    } else {
      held.push(HeldGathering { date: visit.date, visits: [visit] })
    }
  }

  held
}

// `kept_away` is an absence from a gathering whose every visit had a sibling whom they were kept
// apart from that day. It counts as missed, since such a child is the likeliest to be left out for
// good.
pub type Mark = came | missed | kept_away | not_in_group

pub fn mark(group: Group, child: Child, gathering: HeldGathering) -> Mark {
  if gathering.had(child) { return :came }
  if not child.was_in_group(gathering.date) { return :not_in_group }
  could_join_none = gathering.visits.all(
    visit => visit.child_ids.any(id => group.kept_apart_on(child.id, id, gathering.date))
  )
  if could_join_none { :kept_away } else { :missed }
}

fn HeldGathering.had(self, child: Child) -> Bool {
  @visits.any(visit => visit.child_ids.has(child.id))
}

pub fn missed(held: [HeldGathering], child: Child) -> Size {
  claim result == held.count(gathering => {
    child.was_in_group(gathering.date)
      and (every visit in gathering.visits { not visit.child_ids.has(child.id) })
  })

  held.count(gathering => not gathering.had(child) and child.was_in_group(gathering.date))
}

// Those who have missed the most gatherings. If all have missed as many, nobody is singled out.
pub fn most_left_out(everyone: [Child], held: [HeldGathering]) -> List<Child> {
  claim every child in result { everyone.has(child) }
  claim every child in everyone {
    result.has(child)
      == ((every other in everyone { missed(held, other) <= missed(held, child) })
        and (any other in everyone { missed(held, other) < missed(held, child) }))
  }

  counts = everyone.map(child => missed(held, child))
  most = counts.max() else return []
  if counts.all(count => count == most) { return [] }
  everyone.filter(child => missed(held, child) == most)
}

// A child who was at a visit never counts as missing that day.
pub proof fn coming_counts(group: Group, visits: [Visit], child: Child, visit: Visit) {
  require visits.has(visit), visit.child_ids.has(child.id)
  claim every gathering in held_gatherings(visits) {
    if gathering.date == visit.date { mark(group, child, gathering) is :came }
  }
}
