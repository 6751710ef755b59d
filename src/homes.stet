// A group's homes. A home's caregivers can see the group while one of its children lives there.
import calls { Edit, Seen }
import server/backend { Tx, User }
import ./access
import ./account
import ./checks
import ./group { CodeName, Group, Home }
import ./state { State }

pub data HomeDetails { name: CodeName, caregiver_ids: List<Text> = [] }

pub data ListedHome { key id: Text, details: HomeDetails, caregivers: List<Text>, is_unused: Bool }

export query list(user: User, db: State, group_id: Text) -> List<ListedHome> {
  group = access.group(db, user, group_id)
  group.homes.map(home => listed(db, group, home))
}

fn listed(db: State, group: Group, home: Home) -> ListedHome {
  // Someone whose invitation was withdrawn has no account any more.
  caregiver_ids = home.caregiver_ids.filter(id => db.names.has(id))
  ListedHome {
    id: home.id,
    details: HomeDetails { name: home.name, caregiver_ids },
    caregivers: caregiver_ids.map(id => account.name_of(db, id)),
    is_unused: not group.children.any(child => child.stays().any(stay => stay.home_id == home.id)),
  }
}

export mutation add(
  user: User,
  edit db: State,
  edit tx: Tx,
  group_id: Text,
  details: HomeDetails,
) -> Text {
  var group = access.group_to_manage(db, user, group_id)
  id = tx.new_id()
  group.homes.push(checked_home(db, group, id, details))
  db.put_group(group_id, group)
  id
}

export mutation change(
  user: User,
  edit db: State,
  group_id: Text,
  id: Text,
  details: Edit<HomeDetails>,
) -> HomeDetails {
  var group = access.group_to_manage(db, user, group_id)
  at = position(group, id)
  wanted = details.over(listed(db, group, group.homes[at]).details)
  home = checked_home(db, group, id, wanted)
  group.homes[at] = home
  db.put_group(group_id, group)
  listed(db, group, home).details
}

export mutation remove(user: User, edit db: State, group_id: Text, seen: Seen<ListedHome>) {
  var group = access.group_to_manage(db, user, group_id)
  at = position(group, seen.value.id)
  home = listed(db, group, group.homes[at])
  if not home.is_unused {
    fail calls.invalid("A child has lived there, so that home stays on record.")
  }

  seen.check_unchanged(home)
  _ = group.homes.remove(at)
  db.put_group(group_id, group)
}

pub fn position(group: Group, id: Str) -> Int {
  group.homes.find_where(home => home.id == id)
    else fail calls.invalid("That home has been removed.")
}

fn checked_home(db: State, group: Group, id: Str, details: HomeDetails) -> Home {
  checks.name_is_free(details.name, group.homes.filter(it => it.id != id).map(it => Text(it.name)))
  if not details.caregiver_ids.all(caregiver => db.names.has(caregiver)) {
    fail calls.invalid("One of those caregivers no longer has an account.")
  }

  Home { id, name: details.name, caregiver_ids: Set.of(details.caregiver_ids).into_list() }
}
