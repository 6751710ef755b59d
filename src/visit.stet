// A visit that has taken place.
import ./group { Day, Pair }

pub type Note = Text where it.char_count() <= 500, "Keep the note to 500 characters."

pub data Visit {
  date: Day,
  child_ids: List<Text>,
  note: Note = "",
  logged_by: Text,
  contacts: List<Pair> = [],  // The pairs who were both there, though they're kept apart.
  is_reviewed: Bool = false,
}

pub fn Visit.had_both(self, a: Str, b: Str) -> Bool { @child_ids.has(a) and @child_ids.has(b) }

pub fn Visit.had_just(self, ids: [Text]) -> Bool {
  ids.all(id => @child_ids.has(id)) and @child_ids.all(id => ids.has(id))
}

pub fn Visit.needs_review(self) -> Bool { not @contacts.is_empty() and not @is_reviewed }

// Two visits for which this is the same are one visit, logged twice.
pub fn Visit.occasion(self, group_id: Str) -> Text {
  "{group_id} {@date} {@child_ids.sorted().join(" ")}"
}
