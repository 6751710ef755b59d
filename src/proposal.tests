import ./examples { child, day, moved, pair, visit, woodland }

// The pair that it's built around come first.
fn proposed(group: Group, visits: [Visit]) -> Text? {
  (try propose(group, visits)).child_ids.join(" ")
}

// Wren and Hare haven't met since February 1. Hare has missed two gatherings, and Fox and Otter
// none.
const february = [
  visit("02-01", ["Fox", "Wren", "Otter", "Hare"]),
  visit("02-08", ["Fox", "Otter", "Hare"]),
  visit("02-15", ["Fox", "Wren", "Otter"]),
  visit("02-22", ["Fox", "Wren", "Otter"]),
]

test "everyone is gathered around the most overdue pair" {
  expect proposed(woodland(), february) == "Wren Hare Fox Otter"
}

test "a sibling who is kept apart from either of the pair stays out" {
  group = Group { ..woodland(), kept_apart: [each(pair("Fox", "Hare"), pair("Wren", "Fox"))] }
  expect proposed(group, february) == "Wren Hare Otter"
}

test "of two who are kept apart from each other, the one who has missed more comes" {
  group = Group { ..woodland(), kept_apart: [pair("Fox", "Otter")] }
  expect proposed(group, february + [visit("02-23", ["Fox", "Hare"])]) == "Wren Hare Otter"
}

test "a kept-apart pair is never the one that it's built around, and a tie goes by absences" {
  group = Group { ..woodland(), kept_apart: [pair("Hare", "Wren")] }
  expect proposed(group, february + [visit("02-23", ["Fox", "Wren"])]) == "Otter Hare Fox"
}

test "a child who has left isn't invited" {
  var group = woodland()
  group.children[0] = moved(group.children[0], none, "02-25")
  expect proposed(group, february) == "Wren Hare Otter"
}

test "there's nothing to propose if no clock is running" {
  housemates = [child("Fox", "Maple"), child("Wren", "Maple")]
  expect proposed(Group { ..woodland(), children: housemates[..each(0..=2)] }, []) is none
}

test "the day is a Saturday, unless waiting for one would make the pair late" {
  suggestions = ["01-01", "02-15", "02-17", "02-20", "02-26", "03-01"].map(since => {
    suggested_day(Countdown { since: day(since), start: :visit, interval: 14 }, day("03-01"))
  })

  expect suggestions.map(date => Int(date.day)) == [6, 1, 3, 6, 6, 13]
}
