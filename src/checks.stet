// Refusals that several mutations share.
import calls
import time
import unicode
import ./group { Group }

pub fn name_is_free(name: Str, taken: [Text]) {
  if taken.any(other => unicode.name_key(other) == unicode.name_key(name)) {
    fail calls.invalid("That code name is already used in this group.", field: "name")
  }
}

pub fn has_come(day: time.Date, today: time.Date) {
  if day > today {
    fail calls.invalid("That day hasn't come yet. Enter today or an earlier day.")
  }
}

pub fn are_siblings(group: Group, ids: [Text]) {
  if not ids.any(id => id != ids[0]) { fail calls.invalid("Tick at least two children.") }
  if not ids.all(id => group.child(id) is not none) {
    fail calls.invalid("One of those children isn't in this group.")
  }

  if Set.of(ids).size < ids.size { fail calls.invalid("A child is listed twice.") }
}
