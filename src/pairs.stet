// What the caseworker has decided for each pair: whether they're kept apart, and how often they
// meet.
import calls { Edit }
import server/backend { Tx, User }
import ./access
import ./changes
import ./group { Day, Group, Interval, Pair }
import ./plan_saving
import ./state { State }

// With no interval of their own, a pair has the group's.
pub data Terms { is_apart: Bool, interval: Interval? = none }
pub data ListedPair { pair: Pair, names: Text, share_a_home: Bool, terms: Terms }

// This has only the children who are still in the group.
export query list(user: User, db: State, group_id: Text) -> List<ListedPair> {
  group = access.group(db, user, group_id)
  group.pairs().map(((first, second)) => ListedPair {
    pair: Pair { first_id: first.id, second_id: second.id },
    names: "{first.name} and {second.name}",
    share_a_home: first.lives_with(second),
    terms: terms_of(group, first.id, second.id),
  })
}

pub data ApartPair { pair: Pair, names: Text }

// A pair is still kept apart after one of them has left.
export query kept_apart(user: User, db: State, group_id: Text) -> List<ApartPair> {
  claim succeeds == access.may_see(db, user, group_id)
  claim if succeeds {
    db.saved_group(group_id) is some(saved) and result.map(it => it.pair) == saved.kept_apart
  }

  group = access.group(db, user, group_id)
  group.kept_apart.map(pair => ApartPair { pair, names: group.name_pair(pair) })
}

fn terms_of(group: Group, a: Str, b: Str) -> Terms {
  Terms { is_apart: group.keeps_apart(a, b), interval: group.own_interval(a, b) }
}

// `since` is the day that it took effect, or none for today.
export mutation change(
  user: User,
  edit db: State,
  edit tx: Tx,
  group_id: Text,
  pair: Pair,
  terms: Edit<Terms>,
  since: Day? = none,
) -> Terms {
  var group = access.group_to_manage(db, user, group_id)
  (a, b) = (pair.first_id, pair.second_id)
  if a == b or group.child(a) is none or group.child(b) is none {
    fail calls.invalid("Those aren't two of this group's children.")
  }

  wanted = terms.over(terms_of(group, a, b))
  today = group.date_at(tx.now)
  changes.make(edit group, :order(pair, wanted.is_apart), since, today)
  changes.make(edit group, :own_interval(pair, wanted.interval), since, today)
  plan_saving.call_off_kept_apart(edit db, user, group_id, group)
  db.put_group(group_id, group)
  wanted
}
