import calls { Edit, Seen }
import test_tabs { css }
import server/scenarios { becomes_true, wait }
import ./caseload
import ./children
import ./examples { day }
import ./helpers { is_saved, race, signed_in }
import ./main { play }
import ./pairs { Terms }
import ./visits
import ./woodland { Woodland, in_four_homes, with_history }

with scenarios

fn planned(family: Woodland) -> List<ListedPlan> { family.bo.send(Server.plans.list(family.id)) }

fn days_planned(family: Woodland) -> List<Int> {
  signed_in("Bo").send(Server.plans.list(family.id)).map(plan => Int(plan.details.date.day))
}

fn in_days(days: Int) -> Text { "{day("03-01").plus_days(days) else panic("that's a date")}" }

test "a plan is refused for a past day, a kept-apart pair, a child who left, or a second time" {
  play(() => {
    family = Woodland()
    family.keep_apart("Hare", "Fox")
    family.move("Wren", none, "02-01")
    family.plan("03-01", ["Fox", "Otter"])
    expect family.plan("02-28", ["Fox", "Otter"]) fails e and e.message.contains("has passed")
    expect family.plan("03-06", ["Fox", "Otter", "Hare"]) fails e
      and e.message == "Fox and Hare must be kept apart. Leave one of them out."
    expect family.plan("03-06", ["Fox", "Wren"]) fails e and e.message == "Wren has left the group."
    expect family.plan("03-01", ["Otter", "Fox"]) fails e and e.message.contains("already planned")
    expect planned(family).size == 1
  })
}

test "a plan is within a year, there's room for 60, and one that's off can be made again" {
  play(() => {
    family = Woodland()
    expect family.plan(in_days(367), ["Fox", "Otter"]) fails e
      and e.message == "Choose a day within the next year."
    family.plan(in_days(366), ["Fox", "Otter"])
    family.ann.send(Server.plans.call_off(family.id, planned(family)[0].id))
    for days in 307..=366 { family.plan(in_days(days), ["Fox", "Otter"]) }
    expect family.plan(in_days(1), ["Fox", "Otter"]) fails e
      and e.message == "A group can have up to 60 plans at once."
  })
}

test "a year's plans can be made again after an order has called them all off" {
  play(() => {
    family = Woodland()
    for week in 1..=52 { family.plan(in_days(7 * week), ["Fox", "Otter"]) }
    family.keep_apart("Fox", "Otter")
    for week in 1..=52 { family.plan(in_days(7 * week), ["Wren", "Otter"]) }
    expect planned(family).count(plan => plan.status is :standing) == 52
  })
}

test "however a plan came to an end, it leaves its room to the next" {
  play(() => {
    family = Woodland()
    family.plan(in_days(0), ["Fox", "Hare"])
    calling_off = Server.plans.call_off(family.id, planned(family)[0].id)
    for days in 1..60 { family.plan(in_days(days), ["Fox", "Otter"]) }
    expect family.plan(in_days(60), ["Fox", "Otter"]) fails e
      and e.message.contains("up to 60 plans")

    match each("planner", "caseworker", "order", "visit") {
      "planner" => family.ann.send(calling_off)
      "caseworker" => family.cass.send(calling_off)
      "order" => family.keep_apart("Fox", "Hare")
      else => family.log("03-01", ["Fox", "Hare"])
    }

    family.plan(in_days(60), ["Fox", "Otter"])
    expect family.plan(in_days(61), ["Fox", "Otter"]) fails e
      and e.message.contains("up to 60 plans")
  })
}

test "someone who keeps planning and calling off uses up only their own room" {
  play(() => {
    family = Woodland()
    for _ in 1..=3 {
      for days in 1..=60 { family.plan(in_days(days), ["Fox", "Otter"]) }
      family.keep_apart("Fox", "Otter")
      family.lift_order("Fox", "Otter")
    }

    expect family.plan(in_days(1), ["Fox", "Otter"]) fails e
      and e.message.contains("too many plans")
    details = family.plan_details("03-02", ["Fox", "Otter"])
    family.bo.send(Server.plans.add(family.id, details))
  })
}

test "keeping a pair apart calls off just the plans that have them both" {
  play(() => {
    family = Woodland()
    family.plan("03-07", ["Fox", "Otter"])
    family.plan("03-06", ["Fox", "Otter", "Hare"])
    family.keep_apart("Hare", "Fox")
    expect planned(family).map(plan => plan.status) == [:has_pair_kept_apart, :standing]
  })
}

test "a plan that races the order to keep its pair apart never stands" {
  play(() => {
    family = Woodland()
    Woodland { id, cass, ann, .. } = family
    terms = Edit.of(Terms { is_apart: false }, Terms { is_apart: true })
    details = family.plan_details("03-06", ["Fox", "Hare"])
    [order, plan] = race([
      cass.new_call(Server.pairs.change(id, family.pair("Fox", "Hare"), terms)),
      ann.new_call(Server.plans.add(id, details)),
    ]) else panic("there are two")

    statuses = planned(family).map(it => it.status)
    expect is_saved(order)
    if is_saved(plan) {
      expect statuses == [:has_pair_kept_apart]
    } else {
      expect statuses.is_empty() and plan.contains("must be kept apart")
    }
  })
}

test "a plan that's logged as it's called off is never shown" {
  play(() => {
    family = Woodland()
    family.plan("03-01", ["Fox", "Otter"])
    replies = race([
      family.ann.new_call(Server.plans.call_off(family.id, planned(family)[0].id)),
      family.bo.new_call(Server.visits.log(family.id, family.visit("03-01", ["Fox", "Otter"]))),
    ])

    expect replies.all(is_saved) and planned(family).is_empty()
  })
}

test "only its planner or the caseworker can call a plan off" {
  play(() => {
    family = Woodland()
    family.plan("03-06", ["Fox", "Otter"])
    calling_off = Server.plans.call_off(family.id, planned(family)[0].id)
    expect not planned(family)[0].may_call_off
    expect family.bo.send(calling_off) fails e and e.kind is :forbidden
    if each(true, false) { family.ann.send(calling_off) } else { family.cass.send(calling_off) }
    expect planned(family)[0].status is :called_off
  })
}

test "anyone's next plan clears out those that are over, and no others" {
  play(() => {
    family = Woodland()
    for date in ["03-01", "03-02", "03-03", "03-04"] { family.plan(date, ["Fox", "Otter"]) }
    wait(24h * 3)
    family.log("03-02", ["Fox", "Wren", "Otter"])
    family.log("03-03", ["Fox", "Hare"])
    expect days_planned(family) == [1, 3, 4]

    wait(24h * 27)
    expect days_planned(family) == [1, 3, 4]
    wait(24h)
    details = family.plan_details("04-10", ["Wren", "Otter"])
    signed_in("Bo").send(Server.plans.add(family.id, details))
    expect days_planned(family) == [3, 4, 10]
  })
}

test "a plan comes back if its visit is removed, even if someone has planned another since" {
  play(() => {
    family = Woodland()
    Woodland { id, bo, .. } = family
    family.plan("03-01", ["Fox", "Otter"])
    bo.send(Server.visits.log(id, family.visit("03-01", ["Fox", "Otter"])))
    details = family.plan_details("03-09", ["Fox", "Otter"])
    bo.send(Server.plans.add(id, details))
    bo.send(Server.visits.remove(id, Seen.of(bo.send(Server.visits.list(id))[0])))
    expect days_planned(family) == [1, 9]
  })
}

test "an evening's gathering can be planned after two of its children met that morning" {
  play(() => {
    family = Woodland()
    family.log("03-01", ["Fox", "Otter"])
    family.plan("03-01", ["Fox", "Otter", "Hare"])
    expect planned(family).map(plan => plan.children) == [["Fox", "Otter", "Hare"]]
  })
}

// Who comes besides Fox.
type Guests = otter | hare | both

fn Guests.with_fox(self) -> List<Str> {
  match self {
    :otter => ["Fox", "Otter"]
    :hare => ["Hare", "Fox"]
    :both => ["Fox", "Otter", "Hare"]
  }
}

test "whatever was logged before, a plan is either refused or shown until its visit is logged" {
  play(() => {
    family = Woodland()
    (met, meeting) = (each(Guests.all), each(Guests.all))
    (met_on, date) = (each("02-28", "03-01"), each("03-01", "03-02"))
    family.log(met_on, met.with_fox())
    if met == meeting and met_on == date {
      expect family.plan(date, meeting.with_fox()) fails e and e.message.contains("in the log")
      return
    }

    family.plan(date, meeting.with_fox())
    expect planned(family).map(plan => plan.status) == [:standing]
    wait(24h)
    family.log(date, meeting.with_fox())
    expect planned(family).is_empty()
  })
}

test "on its day only its own children's visit ends a plan, and afterwards any two's does" {
  play(() => {
    family = Woodland()
    (meeting, met) = (each(Guests.all), each(Guests.all))
    family.plan("03-01", meeting.with_fox())
    family.log("03-01", met.with_fox())
    shares_two = met is :both or meeting is :both or met == meeting
    notes = planned(family).map(plan => plan.already_logged.map(names => names.sorted()))
    if met == meeting {
      expect notes.is_empty()
    } else if shares_two {
      expect notes == [[met.with_fox().map(name => Text(name)).sorted()]]
    } else {
      expect notes == [[]]
    }

    wait(24h)
    expect planned(family).map(plan => plan.already_logged.size)
      == (if shares_two { [] } else { [0] })
  })
}

test "a plan that a smaller visit leaves standing goes at midnight in the group's zone" {
  play(() => {
    family = Woodland()
    family.change_zone("Asia/Tokyo")
    family.plan("03-01", ["Fox", "Hare", "Otter"])
    family.log("03-01", ["Fox", "Hare"])
    wait(5h + 58m)
    expect family.bo.send(Server.caseload.list())[0].next_plan == day("03-01")
    expect family.plan("03-01", ["Fox", "Hare", "Otter"]) fails e
      and e.message.contains("already planned")
    wait(3m)
    expect planned(family).is_empty()
  })
}

// ## When a child leaves

fn summaries(family: Woodland) -> List<Text> {
  planned(family).map(it => "{it.details.date.day}: {it.children.join(" ")}, {it.status.name}")
}

test "a child who leaves is taken out of just the coming plans" {
  play(() => {
    family = in_four_homes()
    family.plan("03-01", ["Fox", "Hare", "Otter"])
    family.plan("03-02", ["Fox", "Hare"])
    family.plan("03-03", ["Fox", "Hare", "Otter"])
    family.plan("03-03", ["Fox", "Otter"])
    family.plan("03-04", ["Hare", "Otter"])
    family.plan("03-05", ["Fox", "Hare", "Otter"])
    family.ann.send(Server.plans.call_off(family.id, planned(family)[5].id))
    wait(24h)

    // It's today that counts, and not the day that they left.
    family.move("Hare", none, "02-20")
    expect summaries(family) == [
      "1: Fox Hare Otter, standing",
      "2: Fox Hare, standing",
      "3: Fox Otter, standing",
      "3: Fox Otter, standing",
      "4: Hare Otter, has_child_who_left",
      "5: Fox Hare Otter, called_off",
    ]
  })
}

test "a change of home leaves a plan alone, and it's off once a second of its three has left" {
  play(() => {
    family = in_four_homes()
    family.plan("03-02", ["Fox", "Hare", "Wren"])
    family.move("Hare", "Oak", "03-01")
    family.correct_stay("Wren", "Cedar", "2026-08-13")
    expect summaries(family) == ["2: Fox Hare Wren, standing"]
    for name in ["Hare", "Wren"] { family.move(name, none, "03-01") }
    expect summaries(family) == ["2: Fox Wren, has_child_who_left"]
    wait(48h)
    expect planned(family).is_empty()
  })
}

test "a plan that races a child's leaving never stands with them" {
  play(() => {
    family = Woodland()
    Woodland { id, cass, ann, .. } = family
    details = family.plan_details("03-06", ["Fox", "Otter", "Hare"])
    [move, plan] = race([
      cass.new_call(Server.children.move(id, Seen.of(family.child("Hare")), none, day("03-01"))),
      ann.new_call(Server.plans.add(id, details)),
    ]) else panic("there are two")

    expect is_saved(move)
    if is_saved(plan) {
      expect summaries(family) == ["6: Fox Otter, standing"]
    } else {
      expect planned(family).is_empty() and plan.contains("Hare has left the group")
    }
  })
}

// ## Through the page

test "the homes see what a child's leaving did to each plan, and a return restores nothing"
    with test_tabs {
  play(() => {
    family = in_four_homes()
    family.plan("03-01", ["Fox", "Hare"])
    family.plan("03-04", ["Fox", "Hare", "Otter"])
    family.plan("03-11", ["Fox", "Hare"])
    tab = family.bo.open_tab("/groups/{family.id}")
    for home in [none, some("Cedar")] {
      family.move("Hare", home, "03-01")
      tab.reload()
      expect tab.texts(css(".plans .stack > *")).chunks(3).map(row => row.join(" | ")) == [
        "Fox and Hare | Monday, Mar 1 · 2 pm at the park | Planned by Ann",
        "Fox and Otter | Thursday, Mar 4 · 2 pm at the park | Planned by Ann",
        "Fox and Hare | Thursday, Mar 11 · 2 pm at the park | Called off, since a child has left the group",
      ]
    }
  })
}

test "a plan keeps its time and place after a morning visit, and says whose that was"
    with test_tabs {
  play(() => {
    family = in_four_homes()
    family.plan("03-01", ["Fox", "Hare", "Otter"])
    family.log("03-01", ["Fox", "Hare"])
    tab = family.bo.open_tab("/groups/{family.id}")
    expect tab.texts(css(".plans .stack > *")) == [
      "Fox, Hare, and Otter",
      "Monday, Mar 1 · 2 pm at the park",
      "Planned by Ann",
      "Fox and Hare's visit is already logged for today.",
    ]

    family.log("03-01", ["Hare", "Otter", "Wren"])
    tab.reload()
    expect tab.texts(css(".plans .status")) == [
      "Fox and Hare's visit is already logged for today.",
      "Hare, Otter, and Wren's visit is already logged for today.",
    ]

    tab.click("Log who came")
    tab.click("Save visit")
    expect tab.count(css(".plans")) == 0
  })
}

test "a plan names ten of today's visits, and counts the rest" with test_tabs {
  play(() => {
    var family = Woodland()
    family.add_home("Oak", [], ["Mole", "Vole"])
    names: List<Str> = ["Fox", "Wren", "Otter", "Hare", "Mole", "Vole"]
    family.plan("03-01", names)
    for at, first in names {
      for second in names[at + 1..] { family.log("03-01", [first, second]) }
    }

    tab = family.bo.open_tab("/groups/{family.id}")
    expect tab.count(css(".plans .status")) == 10 and tab.is_visible("And 5 more, under Visits.")
  })
}

test "one home plans the proposal, and afterwards another logs who came" with test_tabs {
  play(() => {
    family = with_history()
    ann = family.ann.open_tab("/groups/{family.id}")
    ann.click("Plan this gathering")
    ann.type("Time and place", "Noon at the zoo")
    ann.click("Fox")
    expect ann.is_visible("Fox and Hare must be kept apart.")
    ann.click("Fox")
    ann.click("Save plan")
    expect ann.texts(css(".plans .stack > *"))
      == ["Wren, Otter, and Hare", "Saturday, Mar 6 · Noon at the zoo", "Planned by Ann"]
    expect ann.is_visible("They meet on Saturday, Mar 6") and ann.is_visible("45 days overdue")
    expect not ann.is_visible("Log who came")
    ann.close()

    wait(24h * 6)
    bo = family.bo.open_tab("/groups/{family.id}")
    bo.click("Log who came")
    bo.click("Otter")
    bo.click("Save visit")
    expect bo.count(css(".plans")) == 0
    expect bo.is_visible("Bring Otter and Hare together") and bo.is_visible("Due in 13 days")
  })
}

test "the other homes see that a plan is off, until its day has passed" with test_tabs {
  play(() => {
    family = Woodland()
    family.plan("03-02", ["Fox", "Otter"])
    (ann, bo) =
      (family.ann.open_tab("/groups/{family.id}"), family.bo.open_tab("/groups/{family.id}"))
    expect not bo.is_visible("Call off Tuesday, Mar 2")
    ann.click("Call off Tuesday, Mar 2")
    ann.click("Call it off")
    expect becomes_true(15s, () => bo.is_visible("Called off"))
    expect bo.is_visible("Plan this gathering")
    ann.close()
    bo.close()
    wait(24h)
    expect planned(family).size == 1
    wait(24h)
    expect planned(family).is_empty()
  })
}

test "a plan for today can be logged, and one that's off says why and has no buttons"
    with test_tabs {
  play(() => {
    family = Woodland()
    family.plan("03-01", ["Fox", "Hare"])
    tab = family.ann.open_tab("/groups/{family.id}")
    expect tab.texts(css(".plans button")) == ["Log who came", "Call off"]
    family.keep_apart("Fox", "Hare")
    tab.reload()
    expect tab.texts(css(".plans .status")) == ["Called off, since two of them must be kept apart"]
    expect tab.count(css(".plans button")) == 0
  })
}

test "a plan stays off once its order is lifted, keeps its first reason, and can be made again"
    with test_tabs {
  play(() => {
    family = Woodland()
    for date in ["03-06", "03-07"] { family.plan(date, ["Fox", "Otter"]) }
    family.ann.send(Server.plans.call_off(family.id, planned(family)[1].id))
    family.keep_apart("Fox", "Otter")
    family.lift_order("Fox", "Otter", since: "03-01")
    family.plan("03-06", ["Fox", "Otter"])
    tab = family.ann.open_tab("/groups/{family.id}")
    expect tab.texts(css(".plans .stack > *")).chunks(3).map(row => row.join(" | ")) == [
      "Fox and Otter | Saturday, Mar 6 · 2 pm at the park | Called off, since two of them must be kept apart",
      "Fox and Otter | Saturday, Mar 6 · 2 pm at the park | Planned by Ann",
      "Fox and Otter | Sunday, Mar 7 · 2 pm at the park | Called off",
    ]
    expect tab.count(css(".booked-twice")) == 0
  })
}

test "the form offers no child who has left, and warns of no pair who may meet" with test_tabs {
  play(() => {
    family = Woodland()
    family.move("Wren", none, "02-01")
    tab = family.ann.open_tab("/groups/{family.id}")
    tab.click("Plan this gathering")
    expect tab.texts(css(".ticks label > span:last-child")) == ["Fox", "Otter", "Hare"]
    expect tab.is_checked("Fox") and tab.is_checked("Otter") and tab.is_checked("Hare")
    expect tab.count(css(".alert")) == 0
  })
}

test "a note that's being typed stays when another home logs the gathering first" with test_tabs {
  play(() => {
    family = Woodland()
    family.plan("03-01", ["Fox", "Otter"])
    bo = family.bo.open_tab("/groups/{family.id}")
    bo.click("Log who came")
    bo.type("Note", "Otter was upset at the end")
    family.log("03-01", ["Fox", "Otter"])
    expect becomes_true(15s, () => bo.count(css(".plans")) == 0)
    expect bo.value("Note") == "Otter was upset at the end"
    bo.click("Save visit")
    expect bo.has_text(css("form"), "That visit is already in the log")
  })
}

test "a gathering that was logged isn't shown as off after an order, until its visit is removed"
    with test_tabs {
  play(() => {
    family = Woodland()
    family.plan("03-01", ["Fox", "Otter"])
    tab = family.ann.open_tab("/groups/{family.id}")
    tab.click("Log who came")
    tab.click("Save visit")
    family.keep_apart("Fox", "Otter")
    tab.reload()
    expect tab.count(css(".plans")) == 0

    tab.click("Visits")
    tab.click("Remove Mar 1, 2027")
    tab.click("Remove visit")
    tab.click("Overview")
    expect tab.texts(css(".plans .status")) == ["Called off, since two of them must be kept apart"]
  })
}

test "a gathering that's logged while its planner is calling it off isn't shown" with test_tabs {
  play(() => {
    family = Woodland()
    family.plan("03-01", ["Fox", "Otter"])
    tab = family.ann.open_tab("/groups/{family.id}")
    tab.click("Call off Monday, Mar 1")
    family.bo.send(Server.visits.log(family.id, family.visit("03-01", ["Fox", "Otter"])))

    // Once her page hears of the visit, the question goes with the plan's row.
    if each(true, false) { tab.click("Call it off") } else { wait(15s) }
    expect not tab.is_visible("Call it off")
    expect tab.count(css(".plans")) == 0 and planned(family).is_empty()
  })
}

test "a plan that's off is hidden by a visit with exactly its children, and by no other"
    with test_tabs {
  play(() => {
    family = Woodland()
    family.plan("03-01", ["Fox", "Otter"])
    tab = family.ann.open_tab("/groups/{family.id}")
    tab.click("Call off Monday, Mar 1")
    tab.click("Call it off")
    family.bo.send(Server.visits.log(family.id, family.visit("03-01", ["Fox", "Otter", "Hare"])))
    tab.reload()
    expect tab.texts(css(".plans .status")) == ["Called off"]

    family.bo.send(Server.visits.log(family.id, family.visit("03-01", ["Otter", "Fox"])))
    tab.reload()
    expect tab.count(css(".plans")) == 0

    visit = copy family.bo.send(Server.visits.list(family.id))[0]
    corrected =
      each(family.visit("02-28", ["Fox", "Otter"]), family.visit("03-01", ["Fox", "Wren"]))
    _ = family.bo.send(
      Server.visits.correct(family.id, visit.id, Edit.of(visit.details, corrected))
    )
    tab.reload()
    expect tab.texts(css(".plans .status")) == ["Called off"]
  })
}
