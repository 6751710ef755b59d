// The dated changes to a group's interval, and to each pair's own interval and keep-apart order.
import calls { Edit }
import time { Date }
import server/backend { Tx, User }
import ./access
import ./checks
import ./group { Change, Day, Group, Setting }
import ./state { State }

// A change is never removed, so its position in the group's list serves as its id.
pub data ListedChange {
  key position: Int,
  since: Day,
  names: Text?,  // This is none for the group's interval.
  from: Setting,
  to: Setting,
  may_correct: Bool,
}

// The latest day comes first, and of several on one day, the last that was saved.
export query list(user: User, db: State, group_id: Text) -> List<ListedChange> {
  group = access.group(db, user, group_id)
  var listed = List<ListedChange>()
  for position, change in group.changes {
    next = following(group.changes, position)
    listed.push(ListedChange {
      position,
      since: change.since,
      names: match change.was {
        :interval(_) => none
        :own_interval(pair, _) | :order(pair, _) => group.name_pair(pair)
      },
      from: change.was,
      to: next?.was else group.present(change.was),
      may_correct: next is none and access.manages(user, group),
    })
  }

  listed.sorted_by(it => it.since).reversed()
}

// The next change to the same setting.
fn following(changes: [Change], position: Int) -> Change? {
  changes[position + 1..].first_where(it => it.was.is_like(changes[position].was))
}

export mutation correct_day(
  user: User,
  edit db: State,
  edit tx: Tx,
  group_id: Text,
  position: Int,
  since: Edit<Day>,
) -> Day {
  var group = access.group_to_manage(db, user, group_id)
  change = copy group.changes.get(position) else fail calls.not_found("There's no such change.")
  if following(group.changes, position) is not none {
    fail calls.invalid("That setting has changed again. Only its latest change can be corrected.")
  }

  day = since.over(change.since)
  check_day(group.changes[..position], change.was, day, group.date_at(tx.now))
  group.changes[position].since = day
  db.put_group(group_id, group)
  day
}

// Leaving a setting as it is doesn't count as a change.
pub fn make(edit group: Group, setting: Setting, since: Day?, today: Date) {
  if group.present(setting) == setting { return }
  day = since else Day.of(today) else panic("it's after 2000")
  check_day(group.changes, setting, day, today)
  group.set(setting, day)
}

fn check_day(earlier: [Change], setting: Setting, day: Date, today: Date) {
  checks.has_come(day, today)
  if earlier.any(change => change.was.is_like(setting) and change.since > day) {
    fail calls.invalid(
      "That's before this setting's previous change. Enter its day or a later one."
    )
  }
}
