// The first screen's list of the groups that someone may see.
import time { Date }
import server/backend { Now, User }
import ./access
import ./account
import ./group { Group }
import ./overview { Overview }
import ./plans
import ./state { State }

pub data GroupCard {
  key id: Text,
  name: Text,
  caseworker: Text,
  overview: Overview,
  next_plan: Date?,
}

// The group with the most overdue pair comes first.
export query list(user: User, db: State, now: Now) -> List<GroupCard> {
  cards =
    access.groups(db, user).map((id, group) => card_for(db, user, id, group, group.date_at(now)))
  cards.sorted_by(card => card.overview.clocks.first()?.timing?.days_left else Int.max_value())
}

fn card_for(db: State, user: User, id: Str, group: Group, today: Date) -> GroupCard {
  visits = access.visits(db, user, id).values()
  planned = plans.current(db, user, id, today)
  GroupCard {
    id,
    name: group.name,
    caseworker: account.name_of(db, group.caseworker_id),
    overview: Overview(group, visits, today),
    next_plan: planned.first_where(plan => plan.status is :standing and plan.date >= today)?.date,
  }
}
