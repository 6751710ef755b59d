import ./examples { child, day, moved, pair, visit, woodland }
import ./group { Pace }

// Says what each clock reads on March 1.
fn readings(group: Group, visits: [Visit]) -> List<Text> {
  all(group, visits)
    .map(clock => "{clock.first.name} {clock.second.name}: {describe(clock.reading)}")
}

fn describe(now: Reading) -> Text {
  match now {
    :kept_apart => "apart"
    :same_home => "at home"
    :running(countdown) => "{countdown.days_left(day("03-01"))} from {countdown.start.name}"
  }
}

test "each pair counts from the latest visit that both attended, whenever that was logged" {
  var group = woodland()
  group.kept_apart.push(pair("Hare", "Fox"))
  group.paces.push(Pace { pair: pair("Otter", "Wren"), interval: 7 })
  visits = [
    visit("02-25", ["Otter", "Fox"]),
    visit("02-10", ["Fox", "Wren", "Otter"]),
    visit("02-15", ["Wren", "Hare"]),
  ]
  expect readings(group, visits) == [
    "Fox Wren: at home",
    "Fox Otter: 10 from visit",
    "Fox Hare: apart",
    "Wren Otter: -12 from visit",
    "Wren Hare: 0 from visit",
    "Otter Hare: -45 from listing",
  ]
}

test "a pair is overdue from the day after it's due" {
  now = reading(woodland(), [], child("Fox", "Maple"), child("Otter", "Birch"))
  expect not now.is_overdue(day("01-15")) and now.is_overdue(day("01-16"))
}

test "a newcomer's clocks start when they arrive" {
  var mole = child("Mole", "Birch")
  mole.stay.since = day("02-27")
  expect describe(reading(woodland(), [], child("Fox", "Maple"), mole)) == "12 from listing"
}

test "a first stay that was corrected to have no home starts no clock" {
  var mole = child("Mole", "Birch")
  mole.stay.home_id = none
  mole = moved(mole, "Birch", "02-27")
  expect describe(reading(woodland(), [], child("Fox", "Maple"), mole)) == "12 from listing"
}

test "housemates' clock starts at the move that separates them, and no other move resets it" {
  fox = moved(child("Fox", "Maple"), "Birch", "02-20")
  wren = each(child("Wren", "Maple"), moved(child("Wren", "Maple"), "Cedar", "02-27"))
  (earlier, later) = (visit("01-10", ["Fox", "Wren"]), visit("02-22", ["Fox", "Wren"]))
  expect describe(reading(woodland(), [earlier], fox, wren)) == "5 from move"
  expect describe(reading(woodland(), [later], fox, wren)) == "7 from visit"
}

test "two who swap homes on one day haven't lived together" {
  fox = moved(child("Fox", "Maple"), "Birch", "02-20")
  otter = moved(child("Otter", "Birch"), "Maple", "02-20")
  expect describe(reading(woodland(), [], fox, otter)) == "-45 from listing"
}

test "a child who has left has no clocks" {
  var group = woodland()
  for at in [0, 3] {
    group.children[at] = moved(group.children[at], none, "02-01")
  }

  expect readings(group, []) == ["Wren Otter: -45 from listing"]
}
