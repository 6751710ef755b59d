// Adding a sibling group, and changing what applies to all of it.
import calls
import tzdata
import server/backend { Tx, User }
import ./access
import ./group { CodeName, Group, Interval }
import ./state { State }

pub data Details { name: CodeName, interval: Interval, zone: Text }

export mutation add(user: User, edit db: State, edit tx: Tx, details: Details) -> Text {
  access.check_may_add_group(user)
  Details { name, interval, zone } = details
  check_zone(zone)
  id = tx.new_id()
  db.add_group(id, Group { name, caseworker_id: user.id, interval, zone })
  id
}

fn check_zone(zone: Str) {
  if tzdata.load(zone) is none {
    fail calls.invalid("Enter a time zone's name, such as America/Chicago.", field: "zone")
  }
}
