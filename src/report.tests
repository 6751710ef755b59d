import calls
import server/scenarios
import ./examples { child, day, moved, pair, visit, woodland }
import ./group { Day, Interval }
import ./helpers { invited }
import ./main { play }
import ./overview { Overview }
import ./woodland as scenes { in_three_homes }

with scenarios

fn between(first: Str, last: Str) -> Period {
  (some(from), some(to)) = (Date.parse(first), Date.parse(last)) else panic("those are dates")
  Period { first: from, last: to }
}

test "a period is at first the last 180 days, and can't be backwards, unfinished or too long" {
  play(() => {
    family = in_three_homes()
    expect family.cass.send(Server.report.of_group(family.id, none)).period
      == between("2026-09-03", "2027-03-01")

    for (first, last) in [
      ("2027-03-01", "2027-03-01"), ("2025-03-01", "2027-03-01"), ("0000-01-01", "0000-01-01"),
    ] {
      period = between(first, last)
      expect family.cass.send(Server.report.of_group(family.id, period)).period == period
    }

    for (first, last, refusal) in [
      ("2025-02-28", "2027-03-01", "A report can cover up to 731 days."),
      ("2027-01-01", "2027-03-02", "The last day can't be after today."),
      ("2027-02-02", "2027-02-01", "The last day can't be before the first."),
    ] {
      expect family.cass.send(Server.report.of_group(family.id, between(first, last))) fails e
        and e.message == refusal
    }
  })
}

test "a caregiver gets the caseworker's report, and an outsider learns nothing" {
  play(() => {
    (family, (eve, _)) = (in_three_homes(), invited("Eve"))
    family.log("01-20", ["Fox", "Hare"])
    family.keep_apart("Hare", "Otter")
    asking = Server.report.of_group(family.id, none)
    expect family.ann.send(asking) == family.cass.send(asking)

    id = each(family.id, "no such group")
    period = each(none, some(between("2027-02-02", "2027-02-01")))
    expect eve.send(Server.report.of_group(id, period)) fails e
      and e.kind is :not_found
      and e.message == "That isn't one of your sibling groups."
  })
}

test "a reply names a run's kind of day as earlier releases did" {
  play(() => {
    family = in_three_homes()
    reply = family.cass.post_call(Server.report.of_group(family.id, none))
    expect reply.contains(`"standing":"overdue"`)
  })
}

test "two who were never in the group together are each listed, but not as a pair" {
  var mole = child("Mole", "Birch")
  mole.stay.since = day("02-01")
  children = [moved(child("Fox", "Maple"), none, "02-01"), child("Hare", "Cedar"), mole]
  visits = [visit("01-10", ["Hare", "Mole"]), visit("02-10", ["Hare", "Mole"])]
  shown = Report(Group { ..woodland(), children }, visits, between("2027-01-01", "2027-02-28"))
  expect shown.pairs.map(it => it.names) == ["Fox and Hare", "Hare and Mole"]

  // Fox is pointed out, though Fox has since left.
  expect shown.children.map(it => (it.came, it.missed, it.is_most_left_out))
    == [(0, 1, true), (2, 0, false), (2, 0, false)]
}

// ## Drawn histories

type Who = fox | wren | otter | hare
type Place = maple | birch | cedar
type ShortInterval = Int where 1 <= it <= 10
type DayOfMonth = Int where 1 <= it <= 31

type Event =
  | visit(Who, Who)
  | move(Who, to: Place?)
  | interval(ShortInterval)
  | own_interval(Who, Who, ShortInterval?)
  | order(Who, Who, is_apart: Bool)

fn in_january(number: Int) -> Day { day("01-{number.zero_pad(2)}") }

// The family and its log once these have happened, each on its day of January.
fn after(events: [(DayOfMonth, Event)]) -> (Group, List<Visit>) {
  var group = woodland(), visits = List<Visit>()
  ids = group.children.map(it => it.id)
  for (number, event) in events.sorted_by(it => it.0) {
    date = in_january(number)
    match event {
      :visit(a, b) => if a != b {
        visits.push(Visit { date, child_ids: [ids[Int(a)], ids[Int(b)]], logged_by: "ann" })
      }
      :move(who, to) => {
        home_id = to.map(place => group.homes[Int(place)].id)
        group.children[Int(who)] =
          moved(group.children[Int(who)], home_id, "01-{number.zero_pad(2)}")
      }
      :interval(days) => group.set(:interval(days), date)
      :own_interval(a, b, days) =>
        group.set(:own_interval(pair(ids[Int(a)], ids[Int(b)]), days.map(it => Interval(it))), date)
      :order(a, b, is_apart) => if a != b {
        group.set(:order(pair(ids[Int(a)], ids[Int(b)]), is_apart), date)
      }
    }
  }

  (group, visits)
}

test "nothing that's dated after a period alters its report" (
  events: List<(DayOfMonth, Event)>,
  last: DayOfMonth,
) {
  period = Period { first: day("01-01"), last: in_january(last) }
  (group, visits) = after(events)
  (group_then, visits_then) = after(events.filter(it => it.0 <= last))
  expect Report(group, visits, period) == Report(group_then, visits_then, period)
}

test "a day is overdue for just the pairs that the overview showed as overdue on it" (
  events: List<(DayOfMonth, Event)>,
  number: DayOfMonth,
) {
  date = in_january(number)
  (group, visits) = after(events)
  (group_then, visits_then) = after(events.filter(it => it.0 <= number))
  reported = Report(group, visits, Period { first: date, last: date }).pairs
    .filter(it => it.counts.overdue == 1)
  shown = Overview(group_then, visits_then, date).clocks.filter(it => it.status is :overdue)
  expect reported.map(it => it.names).sorted() == shown.map(it => it.names).sorted()
}
