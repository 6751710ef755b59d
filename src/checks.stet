// Refusals that several mutations share.
import calls
import time
import unicode

pub fn name_is_free(name: Str, taken: [Text]) {
  if taken.any(other => unicode.name_key(other) == unicode.name_key(name)) {
    fail calls.invalid("That code name is already used in this group.", field: "name")
  }
}

pub fn has_come(day: time.Date, today: time.Date) {
  if day > today {
    fail calls.invalid("That day hasn't come yet. Enter today or an earlier day.")
  }
}
