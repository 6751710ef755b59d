// Adding a sibling group, and changing what applies to all of it.
import calls { Edit, Seen }
import time
import tzdata
import server/backend { Now, Tx, User }
import ./access
import ./account
import ./changes
import ./group { CodeName, Day, Group, Interval }
import ./roles { Role }
import ./state { State }
import ./visit { Visit }

pub data Details { name: CodeName, interval: Interval, zone: Text }

// What's at the top of each of a group's screens.
pub data Heading {
  key id: Text,
  details: Details,
  caseworker: Text,
  today: time.Date,
  child_count: Int,  // This includes those who have left.
  may_manage: Bool,
}

export query heading(user: User, db: State, now: Now, id: Text) -> Heading {
  group = access.group(db, user, id)
  Heading {
    id,
    details: details_of(group),
    caseworker: account.name_of(db, group.caseworker_id),
    today: group.date_at(now),
    child_count: group.children.size,
    may_manage: access.manages(user, group),
  }
}

fn details_of(group: Group) -> Details {
  Details { name: group.name, interval: group.interval, zone: group.zone }
}

export mutation add(user: User, edit db: State, edit tx: Tx, details: Details) -> Text {
  access.check_may_add_group(user)
  Details { name, interval, zone } = details
  check_zone(zone)
  id = tx.new_id()
  db.add_group(id, Group { name, caseworker_id: user.id, interval, zone })
  id
}

// `since` is the day that a new interval took effect, or none for today.
export mutation change(
  user: User,
  edit db: State,
  edit tx: Tx,
  id: Text,
  details: Edit<Details>,
  since: Day? = none,
) -> Details {
  group = access.group_to_manage(db, user, id)
  Details { name, interval, zone } = details.over(details_of(group))
  check_zone(zone)
  var changed = Group { ..group, name, zone }
  changes.make(edit changed, :interval(interval), since, group.date_at(tx.now))
  if zone != group.zone {
    check_days_have_come(changed, access.visits(db, user, id), changed.date_at(tx.now))
  }

  db.put_group(id, changed)
  Details { name, interval, zone }
}

// The caseworker who hands a group over can't see it afterwards.
export mutation hand_over(user: User, edit db: State, edit tx: Tx, id: Text, caseworker_id: Text) {
  group = access.group_to_manage(db, user, id)
  is_caseworker = tx.members.get(caseworker_id) is some(member)
    and member.role >= Role.caseworker.rank()
    and not member.disabled
    and not member.invited
  if not is_caseworker { fail calls.invalid("Choose a caseworker who can sign in.") }
  db.put_group(id, Group { ..group, caseworker_id })
}

// Nothing can bring a group back, so the caseworker has to type its name.
export mutation delete(user: User, edit db: State, id: Text, name: Text) {
  group = access.group_to_manage(db, user, id)
  if name.trim() != group.name.trim() {
    fail calls.invalid("That isn't this group's code name.", field: "name")
  }

  _ = db.visits.remove_range(:under(id))
  db.plans.remove(id)
  db.groups.remove(id)
}

fn check_zone(zone: Str) {
  if tzdata.load(zone) is none {
    fail calls.invalid("Enter a time zone's name, such as America/Chicago.", field: "zone")
  }
}

// Further west, it may still be yesterday.
fn check_days_have_come(group: Group, visits: Map<Text, Visit>, today: time.Date) {
  if group.children.any(child => child.stay.since > today)
      or group.changes.any(it => it.since > today)
      or visits.any((_, visit) => visit.date > today) {
    fail calls.invalid(
      "A visit, a stay or a change is dated a day that hasn't begun there. Try again once it has.",
      field: "zone",
    )
  }
}
