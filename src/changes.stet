// The dated changes to a group's interval, and to each pair's own interval and keep-apart order.
import calls
import time { Date }
import ./checks
import ./group { Change, Day, Group, Setting }

// Leaving a setting as it is doesn't count as a change.
pub fn make(edit group: Group, setting: Setting, since: Day?, today: Date) {
  if group.present(setting) == setting { return }
  day = since else Day.of(today) else panic("it's after 2000")
  check_day(group.changes, setting, day, today)
  group.set(setting, day)
}

fn check_day(earlier: [Change], setting: Setting, day: Date, today: Date) {
  checks.has_come(day, today)
  if earlier.any(change => change.was.is_like(setting) and change.since > day) {
    fail calls.invalid(
      "That's before this setting's previous change. Enter its day or a later one."
    )
  }
}
