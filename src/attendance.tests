import ./examples { child, day, moved, pair, visit, woodland }

fn named(group: Group, visits: [Visit]) -> Text {
  most_left_out(group, visits).map(it => it.id).join(" ")
}

test "whoever has missed the most is named, and so is anyone who ties with them" {
  visits = [visit("02-01", ["Fox", "Otter"]), visit("02-08", ["Fox", "Wren", "Otter"])]
  expect named(woodland(), visits[..1]) == "Wren Hare"
  expect named(woodland(), visits) == "Hare"
}

test "nobody is named if all have missed as many" {
  expect named(woodland(), []) == ""
  expect named(Group { ..woodland(), children: [] }, []) == ""
  expect named(woodland(), [visit("02-01", ["Fox", "Otter"]), visit("02-01", ["Wren", "Hare"])])
    == ""
}

test "a child misses only the gatherings from while they were in the group" {
  var mole = child("Mole", "Birch")
  mole.stay.since = day("01-10")
  mole = moved(moved(mole, none, "02-01"), "Cedar", "02-20")
  marks = ["01-09", "01-10", "01-31", "02-01", "02-20"].map(
    date => mark(woodland(), mole, visit(date, ["Fox", "Otter"]))
  )
  expect marks == [:not_in_group, :missed, :missed, :not_in_group, :missed]
}

test "an absence counts even if a sibling whom they're kept apart from was there" {
  group = Group { ..woodland(), kept_apart: [pair("Fox", "Hare")] }
  without_hare = visit("02-01", ["Fox", "Wren", "Otter"])
  expect mark(group, child("Hare", "Cedar"), without_hare) is :kept_away
  expect named(group, [without_hare]) == "Hare"
}
