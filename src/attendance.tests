import ./examples { child, day, moved, pair, visit, woodland }
import ./overview { Overview }
import ./proposal

fn named(group: Group, visits: [Visit]) -> Text {
  most_left_out(group.current_children(), held_gatherings(visits)).map(it => it.id).join(" ")
}

test "whoever has missed the most is named, and so is anyone who ties with them" {
  visits = [visit("02-01", ["Fox", "Otter"]), visit("02-08", ["Fox", "Wren", "Otter"])]
  expect named(woodland(), visits[..1]) == "Wren Hare"
  expect named(woodland(), visits) == "Hare"
}

test "nobody is named if all have missed as many" {
  expect named(woodland(), []) == ""
  expect named(Group { ..woodland(), children: [] }, []) == ""
  other = visit(each("02-01", "02-02"), ["Wren", "Hare"])
  expect named(woodland(), [visit("02-01", ["Fox", "Otter"]), other]) == ""
}

test "a child misses only the gatherings from while they were in the group" {
  var mole = child("Mole", "Birch")
  mole.stay.since = day("01-10")
  mole = moved(moved(mole, none, "02-01"), "Cedar", "02-20")
  marks = ["01-09", "01-10", "01-31", "02-01", "02-20"].map(
    date => mark(woodland(), mole, held_gatherings([visit(date, ["Fox", "Otter"])])[0])
  )
  expect marks == [:not_in_group, :missed, :missed, :not_in_group, :missed]
}

test "an absence counts even if a sibling whom they're kept apart from was there" {
  group = Group { ..woodland(), kept_apart: [pair("Fox", "Hare")] }
  without_hare = visit("02-01", ["Fox", "Wren", "Otter"])
  expect mark(group, child("Hare", "Cedar"), held_gatherings([without_hare])[0]) is :kept_away
  expect named(group, [without_hare]) == "Hare"
}

test "an absence is of the kept-apart kind by that day's orders" {
  var group = Group { ..woodland(), kept_apart: [pair("Fox", "Hare")] }
  for (is_apart, since) in [
    (false, "01-10"), (true, "01-20"), (false, "02-01"), (true, "02-01"), (false, "02-10"),
  ] {
    group.set(:order(pair("Hare", "Fox"), is_apart), day(since))
  }

  group.set(:order(pair("Hare", "Wren"), true), day("01-15"))
  marks = ["01-09", "01-10", "01-19", "01-20", "02-01", "02-09", "02-10"].map(
    date => mark(group, child("Hare", "Cedar"), held_gatherings([visit(date, ["Fox", "Otter"])])[0])
  )
  expect marks == [:kept_away, :missed, :missed, :kept_away, :kept_away, :kept_away, :missed]
}

// ## Drawn logs

// There are so few days that most logs have several visits on one.
type DayOfMonth = Int where 1 <= it <= 4
type Who = fox | wren | otter | hare
data Entry { day: DayOfMonth, first: Who, second: Who, third: Who }

const names: List<Text> = ["Fox", "Wren", "Otter", "Hare"]

fn log_of(entries: [Entry]) -> List<Visit> {
  entries
    .map(it => {
      came = Who.all.filter(who => [it.first, it.second, it.third].has(who))
      visit("02-0{it.day}", came.map(who => names[Int(who)]))
    })
    .filter(it => it.child_ids.size >= 2)
}

// Fox and Hare are kept apart, and Otter was out of the group on February 2.
fn drawn_family() -> Group {
  var group = Group { ..woodland(), kept_apart: [pair("Fox", "Hare")] }
  group.children[2] = moved(moved(group.children[2], none, "02-02"), "Birch", "02-03")
  group
}

fn plain_mark(name: Str, number: Int, logged: [Visit]) -> Mark {
  if logged.any(it => it.child_ids.has(name)) { return :came }
  if name == "Otter" and number == 2 { return :not_in_group }
  if name == "Fox" and logged.all(it => it.child_ids.has("Hare")) { return :kept_away }
  if name == "Hare" and logged.all(it => it.child_ids.has("Fox")) { return :kept_away }
  :missed
}

test "each day with a visit is one gathering, in the dots and in every count" (
  entries: List<Entry>,
) {
  visits = log_of(entries)
  for shown in Overview(drawn_family(), visits, day("03-01")).children {
    var marks = List<(Int, Mark)>()
    for number in 1..=4 {
      logged = visits.filter(it => it.date.day == number)
      if not logged.is_empty() { marks.push((number, plain_mark(shown.name, number, logged))) }
    }

    expect shown.recent.map(((date, mark)) => (Int(date.day), mark)) == marks
    expect shown.gatherings == marks.count(it => it.1 is not :not_in_group)
    expect shown.missed == marks.count(it => it.1 is :missed | :kept_away)
    expect shown.kept_away == marks.count(it => it.1 is :kept_away)
  }
}

test "logging part of a visit again changes neither who is left out nor any tie" (
  entries: List<Entry>,
) {
  (group, visits, today) = (drawn_family(), log_of(entries), day("03-01"))
  before = Overview(group, visits, today)
  for whole in visits {
    if whole.child_ids.size < 3 { continue }
    with_part = visits + [Visit { ..whole, child_ids: whole.child_ids[1..] }]
    after = Overview(group, with_part, today)
    expect after.children.map(it => it.is_most_left_out)
      == before.children.map(it => it.is_most_left_out)
    expect after.clocks == before.clocks
    expect proposal.propose(group, with_part) == proposal.propose(group, visits)
  }
}
