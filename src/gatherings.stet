// The proposed gathering, as the page shows it.
import server/backend { Now, User }
import ./access
import ./clocks
import ./group { Day, Group }
import ./overview { ShownClock }
import ./proposal { Proposal }
import ./state { State }

pub data KeptAway { key name: Text, apart_from: List<Text> }

pub data ShownProposal {
  around: ShownClock,
  child_ids: List<Text>,
  children: List<Text>,
  kept_away: List<KeptAway>,
  overdue_count: Int,
  caught_up_count: Int,  // How many of those overdue pairs would meet.
  date: Day,
}

export query proposed(user: User, db: State, now: Now, group_id: Text) -> ShownProposal? {
  group = access.group(db, user, group_id)
  (visits, today) = (access.visits(db, user, group_id).values(), group.date_at(now))
  Proposal { around, child_ids } = try proposal.propose(group, visits)
  :running(countdown) = around.reading else panic("a proposal is built around a running clock")
  overdue = clocks.all(group, visits).filter(clock => clock.reading.is_overdue(today))
  ShownProposal {
    around: overview.shown_clock(around, today),
    child_ids,
    children: group.names_of(child_ids),
    kept_away: kept_away(group, child_ids),
    overdue_count: overdue.size,
    caught_up_count: overdue.count(
      it => child_ids.has(it.first.id) and child_ids.has(it.second.id)
    ),
    date: proposal.suggested_day(countdown, today),
  }
}

fn kept_away(group: Group, child_ids: [Text]) -> List<KeptAway> {
  absent = group.current_children().filter(child => not child_ids.has(child.id))
  absent.map(child => KeptAway {
    name: child.name,
    apart_from: group.names_of(child_ids.filter(id => group.keeps_apart(id, child.id))),
  })
}
