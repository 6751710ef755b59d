// A group's children, and their moves from one home to another.
import calls { Edit, Seen }
import time
import server/backend { Tx, User }
import ./access
import ./checks
import ./group { Child, CodeName, Day, Group, Stay }
import ./homes
import ./state { State }

// The pairs grow with the square of this, and 20 children already make 190.
const max_children = 20

// `home_id` is none for a child who has left the group.
pub data ChildDetails { name: CodeName, home_id: Text?, since: Day }
pub data ListedChild { key id: Text, details: ChildDetails }

export query list(user: User, db: State, group_id: Text) -> List<ListedChild> {
  access.group(db, user, group_id).children.map(listed)
}

fn listed(child: Child) -> ListedChild {
  Stay { home_id, since } = child.stay
  ListedChild { id: child.id, details: ChildDetails { name: child.name, home_id, since } }
}

export mutation add(
  user: User,
  edit db: State,
  edit tx: Tx,
  group_id: Text,
  home_id: Text,
  name: CodeName,
  since: Day,
) -> Text {
  var group = access.group_to_manage(db, user, group_id)
  if group.children.size >= max_children {
    fail calls.invalid("A group can have up to {max_children} children.")
  }

  child = Child { id: tx.new_id(), name, stay: Stay { home_id, since } }
  check_child(group, child, group.date_at(tx.now))
  group.children.push(child)
  db.put_group(group_id, group)
  child.id
}

// This is for a mistake. Unlike a move, it leaves no trace of the home that was listed before.
export mutation correct(
  user: User,
  edit db: State,
  edit tx: Tx,
  group_id: Text,
  id: Text,
  details: Edit<ChildDetails>,
) -> ChildDetails {
  group = access.group_to_manage(db, user, group_id)
  at = position(group, id)
  ChildDetails { name, home_id, since } = details.over(listed(group.children[at]).details)
  child = Child { ..group.children[at], name, stay: Stay { home_id, since } }
  save_child(user, edit db, group_id, group, at, child, group.date_at(tx.now))
  listed(child).details
}

// With no home, the child leaves the group. Another move brings them back.
export mutation move(
  user: User,
  edit db: State,
  edit tx: Tx,
  group_id: Text,
  seen: Seen<ListedChild>,
  home_id: Text?,
  since: Day,
) {
  group = access.group_to_manage(db, user, group_id)
  at = position(group, seen.value.id)
  before = copy group.children[at]
  seen.check_unchanged(listed(before))
  if home_id == before.stay.home_id { fail calls.invalid("That's where {before.name} is already.") }

  child = Child { ..before, stay: Stay { home_id, since }, earlier: before.stays() }
  save_child(user, edit db, group_id, group, at, child, group.date_at(tx.now))
}

// If they've just left the group, this takes them out of its coming plans too.
fn save_child(
  user: User,
  edit db: State,
  group_id: Str,
  take group: Group,
  at: Int,
  child: Child,
  today: time.Date,
) {
  check_child(group, child, today)
  is_leaving = child.has_left() and not group.children[at].has_left()
  group.children[at] = child
  if is_leaving {
    plans = access.plans(db, user, group_id).map(plan => plan.after_leaving(group, child.id, today))
    proof state.saving_plans(db, group_id, group, plans, user.id)
    db.put_plans(group_id, group, plans)
  }

  db.put_group(group_id, group)
}

fn position(group: Group, id: Str) -> Int {
  group.children.find_where(child => child.id == id)
    else fail calls.not_found("That child isn't in this group.")
}

fn check_child(group: Group, child: Child, today: time.Date) {
  siblings = group.children.filter(other => other.id != child.id)
  checks.name_is_free(child.name, siblings.map(sibling => Text(sibling.name)))
  if child.stay.home_id is some(home_id) { _ = homes.position(group, home_id) }
  checks.has_come(child.stay.since, today)
  if child.earlier.any(stay => stay.since > child.stay.since) {
    fail calls.invalid("That's before {child.name}'s previous stay began.")
  }
}
