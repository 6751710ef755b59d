import ./examples { child, day, moved, pair, visit, woodland }

// The record of the group's first and last children, Fox and Hare, for January and February.
fn record(group: Group, visits: [Visit]) -> PairRecord {
  period = Period { first: day("01-01"), last: day("02-28") }
  PairRecord(group, visits, group.children[0], group.children[3], period)
}

fn met_on(dates: [Str]) -> List<Visit> { dates.map(date => visit(date, ["Fox", "Hare"])) }

fn strip(found: PairRecord) -> Text {
  found.runs.map(run => "{run.days.size()} {run.kind.name}").join(", ")
}

fn late_days(found: PairRecord) -> List<Date> {
  found.meetings.filter(it => it.is_late).map(it => it.date)
}

test "a day is the first kind that fits, and a clock runs on through an order or an absence" {
  var group = woodland()
  group.children[3] = moved(group.children[3], "Maple", "01-03")
  group.children[3] = moved(moved(group.children[3], none, "01-08"), "Cedar", "01-12")
  group.set(:order(pair("Fox", "Hare"), true), day("01-06"))
  group.set(:order(pair("Hare", "Fox"), false), day("01-20"))
  found = record(group, [])
  expect strip(found)
    == "2 on_time, 3 same_home, 2 kept_apart, 4 not_both_in_group, 8 kept_apart, 3 on_time, 37 overdue"
  expect found.counts
    == Counts { not_both_in_group: 4, kept_apart: 10, same_home: 3, overdue: 37, on_time: 5 }
}

test "a day has its own interval, which is the pair's if they had one then" {
  var group = woodland()
  group.set(:own_interval(pair("Hare", "Fox"), 30), day("01-20"))
  group.set(:interval(50), day("01-25"))
  group.set(:own_interval(pair("Fox", "Otter"), 1), day("01-02"))
  group.set(:own_interval(pair("Fox", "Hare"), 2), day("02-10"))
  group.set(:own_interval(pair("Fox", "Hare"), none), day("02-10"))
  expect strip(record(group, []))
    == "15 on_time, 4 overdue, 12 on_time, 9 overdue, 11 on_time, 8 overdue"
}

test "an interval is listed from each day that it differs from the day before" {
  var group = woodland()
  group.set(:interval(10), day("01-01"))
  group.set(:own_interval(pair("Fox", "Otter"), 1), day("01-02"))
  group.set(:own_interval(pair("Hare", "Fox"), 10), day("01-10"))  // It's the group's anyway.
  group.set(:interval(50), day("01-15"))                           // They have their own.
  group.set(:own_interval(pair("Fox", "Hare"), 2), day("01-20"))   // It's replaced that day.
  group.set(:own_interval(pair("Fox", "Hare"), none), day("01-20"))
  group.set(:interval(10), day("02-28"))
  group.set(:interval(3), day("03-01"))
  expect record(group, []).intervals.map(it => (it.since, Int(it.interval)))
    == [(day("01-01"), 10), (day("01-20"), 50), (day("02-28"), 10)]
}

test "two visits on one day are one meeting, which is late from the day after it was due" {
  visits = met_on(["01-31", "01-15"]) + [visit("01-31", ["Hare", "Otter", "Fox"])]
  found = record(woodland(), visits + met_on(["02-15", "03-01"]))
  expect found.meetings.map(it => it.date) == [day("01-15"), day("01-31"), day("02-15")]
  expect late_days(found) == [day("01-31"), day("02-15")]
  expect strip(found) == "29 on_time, 1 overdue, 29 on_time"
}

test "two who came to different visits on one day haven't met" {
  visits = [visit("01-10", ["Fox", "Wren"]), visit("01-10", ["Hare", "Otter"])]
  expect record(woodland(), visits) == record(woodland(), [])
}

test "a meeting isn't late on a day that couldn't have been overdue" {
  var group = woodland()
  group.children[3] = moved(group.children[3], each(some("Maple"), none), "02-01")
  found = record(group, met_on(["02-01"]))
  expect found.meetings == [Meeting { date: day("02-01"), is_late: false, was_kept_apart: false }]
}

test "a home that was entered and left on one day was never shared" {
  var group = woodland()
  group.children[3] = moved(moved(group.children[3], "Maple", "02-01"), "Birch", "02-01")
  expect strip(record(group, [])) == "15 on_time, 44 overdue"
}

test "a clock counts from a visit before the period, even one from before a child was listed" {
  var group = woodland()
  group.children[3].stay.since = day("01-10")
  expect strip(record(group, [])) == "9 not_both_in_group, 15 on_time, 35 overdue"

  date = day("01-01").plus_days(-30) else panic("that's a date")
  found = record(group, [Visit { ..visit("01-01", ["Fox", "Hare"]), date }])
  expect strip(found) == "9 not_both_in_group, 50 overdue"
  expect found.meetings.is_empty()
}

test "the longest overdue run is the earliest of those that tie, and there may be none" {
  expect record(woodland(), met_on(["01-19", "02-06", "02-24"])).longest_overdue
    == Period { first: day("01-16"), last: day("01-18") }
  expect record(woodland(), met_on(["01-19", "02-07", "02-24"])).longest_overdue
    == Period { first: day("02-03"), last: day("02-06") }
  expect record(Group { ..woodland(), interval: 58 }, []).longest_overdue is none
}

test "an order from before changes had dates counts for all days until it's lifted" {
  var group = Group { ..woodland(), kept_apart: [pair("Fox", "Hare")] }
  expect strip(record(group, [])) == "59 kept_apart"
  group.set(:order(pair("Fox", "Hare"), false), day("02-01"))
  expect strip(record(group, [])) == "31 kept_apart, 28 overdue"
}
