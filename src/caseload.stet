// The first screen's list of the groups that someone may see.
import time { Date }
import server/backend { Now, User }
import ./access
import ./account
import ./group { Group }
import ./overview { Overview }
import ./shown_plans
import ./state { State }

pub data GroupCard {
  key id: Text,
  name: Text,
  caseworker: Text,
  overview: Overview,
  next_plan: Date?,
}

// The group with the most overdue pair comes first.
export query list(user: User, db: State, now: Now) -> List<GroupCard> {
  claim succeeds
    and (every id: Text {
      access.may_see(db, user, id) == (any card in result { card.id == id })
    })

  claim if succeeds {
    every card in result {
      overview.is_of_saved_group(card.overview, db, user, card.id, now)
    }
  }

  visible = access.groups(db, user)
  prove every id: Text { visible.has(id) == access.may_see(db, user, id) }
  var cards = List<GroupCard>()
  for id, group in visible {
    invariant every card in cards { visible.has(card.id) }
    invariant every card in cards {
      overview.is_of_saved_group(card.overview, db, user, card.id, now)
    }

    invariant every other, _ in visible {
      _rest.has(other) or (any card in cards { card.id == other })
    }

    prove db.saved_group(id) == group
    cards.push(card_for(db, user, id, group, now))
  }

  cards.sorted_by(card => card.overview.clocks.first()?.timing?.days_left else Int.max_value())
}

fn card_for(db: State, user: User, id: Str, group: Group, now: Moment) -> GroupCard {
  proved require db.saved_group(id) == group and access.may_see(db, user, id)
  claim succeeds
    and result.id == id
    and overview.is_of_saved_group(result.overview, db, user, id, now)

  today = group.date_at(now)
  visits = access.visits(db, user, id)
  planned = shown_plans.in_group(db, user, id, visits, today)
  GroupCard {
    id,
    name: group.name,
    caseworker: account.name_of(db, group.caseworker_id),
    overview: Overview(group, visits.values(), today),
    next_plan: planned.first_where(plan => shown_plans.is_ahead(plan, today))?.date,
  }
}
