// Plain values for the tests that need no server.
import time
import ./group { Child, CodeName, Day, Group, Home, Pair, Stay }
import ./visit { Visit }

// Reads a day such as "2026-12-20", or one in 2027 such as "02-14".
pub fn day(written: Str) -> Day {
  time.Date.parse(written) else time.Date.parse("2027-{written}") else panic("not a date")
}

// This is the family of woodland.tests, with each name for an id.
pub fn woodland() -> Group {
  Group {
    name: "Woodland",
    caseworker_id: "cass",
    interval: 14,
    zone: "UTC",
    homes: [home("Maple", ["ann"]), home("Birch", ["bo"]), home("Cedar", [])],
    children: [
      child("Fox", "Maple"), child("Wren", "Maple"), child("Otter", "Birch"),
      child("Hare", "Cedar"),
    ],
  }
}

fn home(name: CodeName, caregiver_ids: List<Text>) -> Home {
  Home { id: name, name, caregiver_ids }
}

pub fn child(name: CodeName, home_id: Text) -> Child {
  Child { id: name, name, stay: Stay { home_id, since: day("01-01") } }
}

pub fn pair(first_id: Str, second_id: Str) -> Pair { Pair { first_id, second_id } }

pub fn visit(date: Str, child_ids: List<Text>) -> Visit {
  Visit { date: day(date), child_ids, logged_by: "ann" }
}

pub fn moved(before: Child, home_id: Text?, date: Str) -> Child {
  Child { ..before, stay: Stay { home_id, since: day(date) }, earlier: before.stays() }
}
