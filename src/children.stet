// A group's children, and their moves from one home to another.
import calls { Edit, Seen }
import time
import server/backend { Tx, User }
import ./access
import ./checks
import ./group { Child, CodeName, Day, Group, Stay }
import ./homes
import ./plan_saving
import ./state { State }

// The pairs grow with the square of this, and 20 children already make 190.
const max_children = 20

// `home_id` is none for a child who has left the group.
pub data ChildDetails { name: CodeName, home_id: Text?, since: Day }
pub data ListedChild { key id: Text, details: ChildDetails }

export query list(user: User, db: State, group_id: Text) -> List<ListedChild> {
  access.group(db, user, group_id).children.map(listed)
}

fn listed(child: Child) -> ListedChild {
  Stay { home_id, since } = child.stay
  ListedChild { id: child.id, details: ChildDetails { name: child.name, home_id, since } }
}

export mutation add(
  user: User,
  edit db: State,
  edit tx: Tx,
  group_id: Text,
  home_id: Text,
  name: CodeName,
  since: Day,
) -> Text {
  var group = access.group_to_manage(db, user, group_id)
  if group.children.size >= max_children {
    fail calls.invalid("A group can have up to {max_children} children.")
  }

  child = Child { id: tx.new_id(), name, stay: Stay { home_id, since } }
  check_child(group, child, group.date_at(tx.now))
  group.children.push(child)
  db.put_group(group_id, group)
  child.id
}

// This is for a mistake. Unlike a move, it leaves no trace of the home that was listed before.
export mutation correct(
  user: User,
  edit db: State,
  edit tx: Tx,
  group_id: Text,
  id: Text,
  details: Edit<ChildDetails>,
) -> ChildDetails {
  var group = access.group_to_manage(db, user, group_id)
  at = position(group, id)
  ChildDetails { name, home_id, since } = details.over(listed(group.children[at]).details)
  child = Child { ..group.children[at], name, stay: Stay { home_id, since } }
  check_not_a_move(group.children[at], child.stay)
  check_child(group, child, group.date_at(tx.now))
  group.children[at] = child
  db.put_group(group_id, group)
  listed(child).details
}

// With no home, the child leaves the group and its coming plans. Another move brings them back.
export mutation move(
  user: User,
  edit db: State,
  edit tx: Tx,
  group_id: Text,
  seen: Seen<ListedChild>,
  home_id: Text?,
  since: Day,
) {
  var group = access.group_to_manage(db, user, group_id)
  at = position(group, seen.value.id)
  before = copy group.children[at]
  seen.check_unchanged(listed(before))
  if home_id == before.stay.home_id { fail calls.invalid("That's where {before.name} is already.") }

  child = Child { ..before, stay: Stay { home_id, since }, earlier: before.stays() }
  today = group.date_at(tx.now)
  check_child(group, child, today)
  group.children[at] = child
  if child.has_left() {
    plan_saving.take_out_child(edit db, user, group_id, group, child.id, today)
  }

  db.put_group(group_id, group)
}

// A correction rewrites the latest stay, so a move that was saved as one would wipe that stay out.
fn check_not_a_move(before: Child, stay: Stay) {
  if stay.home_id == before.stay.home_id { return }
  if stay.home_id is none {
    fail calls.invalid("To record that {before.name} has left the group, use Move.")
  }

  if stay.since > before.stay.since {
    fail calls.invalid("To record that {before.name} went to that home on a later day, use Move.")
  }
}

fn position(group: Group, id: Str) -> Int {
  group.children.find_where(child => child.id == id)
    else fail calls.not_found("That child isn't in this group.")
}

fn check_child(group: Group, child: Child, today: time.Date) {
  siblings = group.children.filter(other => other.id != child.id)
  checks.name_is_free(child.name, siblings.map(sibling => Text(sibling.name)))
  if child.stay.home_id is some(home_id) { _ = homes.position(group, home_id) }
  checks.has_come(child.stay.since, today)
  if child.earlier.any(stay => stay.since > child.stay.since) {
    fail calls.invalid("That's before {child.name}'s previous stay began.")
  }
}
