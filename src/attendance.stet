// Who came to each gathering, and who keeps being left out.
import ./group { Child, Group }
import ./visit { Visit }

// `kept_away` is an absence from a gathering that had a sibling whom they're kept apart from. It
// counts as missed, since such a child is the likeliest to be left out for good.
pub type Mark = came | missed | kept_away | not_in_group

pub fn mark(group: Group, child: Child, visit: Visit) -> Mark {
  if visit.child_ids.has(child.id) { return :came }
  if not child.was_in_group(visit.date) { return :not_in_group }
  if visit.child_ids.any(id => group.keeps_apart(child.id, id)) { :kept_away } else { :missed }
}

pub fn missed(group: Group, visits: [Visit], child: Child) -> Size {
  claim result
    == visits.count(visit => child.was_in_group(visit.date) and not visit.child_ids.has(child.id))

  visits.count(visit => mark(group, child, visit) is :missed | :kept_away)
}

// Those who have missed the most gatherings. If all have missed as many, nobody is singled out.
pub fn most_left_out(group: Group, visits: [Visit]) -> List<Child> {
  spec everyone = group.current_children()
  claim every child in result { everyone.has(child) }
  claim every child in everyone {
    result.has(child)
      == ((every other in everyone { missed(group, visits, other) <= missed(group, visits, child) })
        and (any other in everyone { missed(group, visits, other) < missed(group, visits, child) }))
  }

  children = group.current_children()
  counts = children.map(child => missed(group, visits, child))
  most = counts.max() else return []
  if counts.all(count => count == most) { return [] }
  children.filter(child => missed(group, visits, child) == most)
}
