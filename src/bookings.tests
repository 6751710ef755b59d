// The warnings that a caregiver is booked twice, read back in the owner's cases.
import calls { Edit }
import test_tabs { BrowserTab, css }
import server/scenarios { TestClient, becomes_true, wait }
import ./groups { Details }
import ./helpers { invited, is_saved, race, signed_in }
import ./main { play }
import ./plan { Place }
import ./plans { PlanDetails }
import ./woodland { Woodland, in_three_homes, riverside }
import ./people

with scenarios

const at_the_zoo = "Ann is also expected at Riverside that day: 10 am at the zoo."
const at_the_park = "Ann is also expected at Woodland that day: 2 pm at the park."

// Has Cass plan it.
fn book(family: Woodland, date: Str, names: [Str], place: Place) {
  family.cass.send(Server.plans.add(family.id, family.plan_details(date, names, place: place)))
}

// Woodland and Riverside, each with a plan that Ann is expected at.
fn booked_twice(date: Str = "03-06") -> (Woodland, Woodland) {
  wood = in_three_homes()
  river = riverside(wood)
  book(river, date, ["Newt", "Toad"], "10 am at the zoo")
  book(wood, date, ["Fox", "Otter"], "2 pm at the park")
  (wood, river)
}

fn lines_in(tab: BrowserTab) -> List<Text> { tab.texts(css(".plans .booked-twice li")) }

// What a group's overview says, over all of its plans.
fn lines(reader: TestClient, family: Woodland) -> List<Text> {
  tab = reader.open_tab("/groups/{family.id}")
  expect tab.is_visible("Every pair's clock")
  found = lines_in(tab)
  tab.close()
  found
}

fn call_off_first(family: Woodland) {
  first = copy family.cass.send(Server.plans.list(family.id))[0]
  family.cass.send(Server.plans.call_off(family.id, first.id))
}

test "each of two plans names the other, to anyone who may see both groups" with test_tabs {
  play(() => {
    (wood, river) = booked_twice()
    book(wood, "03-07", ["Fox", "Otter"], "another day")
    for reader in [copy wood.cass, copy wood.ann, signed_in("admin")] {
      expect lines(reader, wood) == [at_the_zoo]
      expect lines(reader, river) == [at_the_park]
    }
  })
}

test "nobody gets a line or a count from a group that they may not see" with test_tabs {
  play(() => {
    ((wood, river), (dee, dee_id)) = (booked_twice(), invited("Dee", :caseworker))
    wood.cass.send(Server.groups.hand_over(river.id, dee_id))
    for (reader, family) in [
      (copy wood.bo, copy wood),
      (copy wood.cass, copy wood),
      (dee, copy river),
    ] {
      expect reader.send(Server.plans.list(family.id)).map(it => it.warnings) == [Warnings {}]
    }

    expect lines(wood.ann, wood) == [at_the_zoo]
  })
}

test "an open overview follows a call-off, a move, an order or a change of caregiver"
    with test_tabs {
  play(() => {
    (wood, river) = booked_twice()
    tabs = [wood.id, river.id].map(id => wood.cass.open_tab("/groups/{id}"))
    expect tabs.flat_map(lines_in) == [at_the_zoo, at_the_park]
    match each("call-off", "move", "leaving", "order", "caregiver") {
      "call-off" => call_off_first(river)
      "move" => river.move("Newt", "Reed", "03-01")
      "leaving" => river.move("Newt", none, "03-01")
      "order" => river.keep_apart("Newt", "Toad")
      else => river.set_caregivers("Willow", ["Cy"])
    }

    expect becomes_true(15s, () => tabs.flat_map(lines_in).is_empty())
    expect tabs.map(tab => tab.count(css(".plans > li"))) == [1, 1]
  })
}

test "two plans in one group name each other, and a blank place is left out" with test_tabs {
  play(() => {
    wood = in_three_homes()
    book(wood, "03-06", ["Fox", "Otter"], "2 pm at the park")
    book(wood, "03-06", ["Fox", "Hare"], "")
    tab = wood.cass.open_tab("/groups/{wood.id}")
    expect [1, 2].map(row => tab.texts(css(".plans > li:nth-child({row}) .booked-twice li")))
      == [["Ann is also expected at Woodland that day."], [at_the_park]]
  })
}

test "a plan counts on its day, until its visit is logged or the day has passed" with test_tabs {
  play(() => {
    (wood, river) = booked_twice(date: "03-01")
    river.log("03-01", ["Newt", "Toad", "Vole"])  // This ends no plan until tomorrow.
    expect lines(wood.cass, wood) + lines(wood.cass, river) == [at_the_zoo, at_the_park]
    if each(true, false) { river.log("03-01", ["Newt", "Toad"]) } else { wait(24h) }
    expect lines(wood.cass, wood) + lines(wood.cass, river) == []
  })
}

test "dates are compared as written, and a plan is past by its own group's time zone"
    with test_tabs {
  play(() => {
    (wood, river) = booked_twice(date: "03-01")
    river.change_zone("Asia/Tokyo")  // Its March 1 then ends six hours into the scene.
    wait(5h + 58m)
    tabs = [wood.id, river.id].map(id => wood.cass.open_tab("/groups/{id}"))
    expect tabs.flat_map(lines_in) == [at_the_zoo, at_the_park]
    wait(3m)
    expect tabs.flat_map(lines_in).is_empty()
  })
}

test "five lines are shown, by caregiver and then as the plans were made" with test_tabs {
  play(() => {
    wood = in_three_homes()
    river = riverside(wood)
    river.set_caregivers("Alder", ["Cy", "Bo"])
    book(river, "03-06", ["Newt", "Toad"], "9 am at the pool")
    book(river, "03-06", ["Newt", "Vole"], "10 am at the zoo")
    book(river, "03-06", ["Toad", "Vole"], "11 am at the farm")
    book(river, "03-06", ["Newt", "Toad", "Vole"], "Noon at the lake")
    book(wood, "03-06", ["Otter", "Fox"], "2 pm at the park")
    expect lines(wood.cass, wood) == [
      "Ann is also expected at Riverside that day: 9 am at the pool.",
      "Ann is also expected at Riverside that day: 10 am at the zoo.",
      "Ann is also expected at Riverside that day: Noon at the lake.",
      "Bo is also expected at Riverside that day: 9 am at the pool.",
      "Bo is also expected at Riverside that day: 11 am at the farm.",
      "And 1 more.",
    ]

    call_off_first(river)
    expect lines(wood.cass, wood).size == 4
  })
}

test "a caregiver in two homes has one line, and an invitee has one until they're withdrawn"
    with test_tabs {
  play(() => {
    var (wood, river) = booked_twice()
    wood.cass.send(Server.people.invite("abe", "abe@example.com", :caregiver))
    abe = wood.cass.send(Server.people.list()).first_where(it => it.name == "abe")
      else panic("they're listed")
    (wood.ids["abe"], river.ids["abe"]) = (copy abe.id, copy abe.id)
    wood.set_caregivers("Birch", ["Ann", "abe"])
    river.set_caregivers("Alder", ["Ann", "abe"])
    expect lines(wood.cass, wood) == [at_the_zoo.replace("Ann", "abe"), at_the_zoo]
    wood.cass.send(Server.people.withdraw(abe.id))
    expect lines(wood.cass, wood) == [at_the_zoo]
  })
}

test "a caregiver who is disabled is still named, as a planner and in the warnings" with test_tabs {
  play(() => {
    family = Woodland()
    family.plan("03-06", ["Fox", "Otter"])
    family.plan("03-06", ["Wren", "Hare"])
    _ = family.cass.send(Server.people.set_disabled(family.id_of("Ann"), true))
    tab = family.bo.open_tab("/groups/{family.id}")
    expect tab.texts(css(".plans small")) == ["Planned by Ann", "Planned by Ann"]
    expect [1, 2].map(row => tab.texts(css(".plans > li:nth-child({row}) .booked-twice li")))
      == [[at_the_park], [at_the_park]]
  })
}

// ## The form

fn open_form(reader: TestClient, family: Woodland) -> BrowserTab {
  tab = reader.open_tab("/groups/{family.id}")
  tab.click(css(".next-step button"))
  tab
}

// Chooses this day and just these children, and returns what the form then says.
fn choose(tab: BrowserTab, date: Str, names: [Str]) -> List<Text> {
  tab.type("Day", "2027-{date}")
  for name in tab.texts(css(".ticks label > span:last-child")) {
    if tab.is_checked(name) != names.has(name) { tab.click(name) }
  }

  lines_in_form(tab)
}

fn lines_in_form(tab: BrowserTab) -> List<Text> { tab.texts(css("form .booked-twice li")) }

test "the form warns of the chosen day and children, and the plan is saved as it was"
    with test_tabs {
  play(() => {
    wood = in_three_homes()
    river = riverside(wood)
    book(river, "03-06", ["Newt", "Toad"], "10 am at the zoo")
    expect choose(open_form(wood.bo, wood), "03-06", ["Fox", "Otter"]) == []

    tab = open_form(each(wood.cass, wood.ann), wood)
    tab.type("Time and place", "2 pm at the park")
    expect choose(tab, "03-06", ["Fox", "Otter"]) == [at_the_zoo]
    expect choose(tab, "03-07", ["Fox", "Otter"]) == []
    expect choose(tab, "03-06", ["Hare", "Otter"]) == []
    expect choose(tab, "03-06", ["Fox", "Otter"]) == [at_the_zoo]
    tab.click("Save plan")
    expect tab.count(css("form")) == 0
    expect tab.texts(css(".plans .stack > b, .plans .stack > p"))
      == ["Fox and Otter", "Saturday, Mar 6 · 2 pm at the park"]
    expect lines_in(tab) == [at_the_zoo]
    expect lines(wood.cass, river) == [at_the_park]
  })
}

test "two children in one home give one line for each plan, by the group's name" with test_tabs {
  play(() => {
    var (wood, river) = booked_twice()
    wood.add_child("Wren", "Maple")
    tab = open_form(wood.cass, wood)
    expect choose(tab, "03-06", ["Fox", "Wren", "Hare"]) == [at_the_zoo, at_the_park]

    _ = river.change_details(it => { it.name = "Yew" })
    expect becomes_true(15s, () => {
      lines_in_form(tab) == [at_the_park, at_the_zoo.replace("Riverside", "Yew")]
    })
  })
}

test "the form has no line without a day or a child, or for a day that's past" with test_tabs {
  play(() => {
    (wood, river) = booked_twice(date: "03-01")
    river.change_zone("Asia/Tokyo")  // Its March 1 then ends six hours into the scene.
    tab = open_form(wood.cass, river)
    expect choose(tab, "03-01", []) == []
    expect choose(tab, "03-01", ["Newt", "Vole"]) == [at_the_zoo, at_the_park]
    tab.type("Day", "")
    expect lines_in_form(tab) == []

    // It's still March 1 in Woodland.
    wait(7h)
    expect choose(tab, "03-01", ["Newt", "Vole"]) == []
  })
}

test "if the form can't be checked, it drops its old lines and says so, and can still be saved"
    with test_tabs {
  play(() => {
    (wood, _) = booked_twice()
    tab = open_form(wood.cass, wood)
    expect choose(tab, "03-06", ["Fox", "Hare"]) == [at_the_zoo, at_the_park]
    tab.set_network(:offline)
    tab.type("Day", "2027-03-07")
    wait(1m)
    expect lines_in_form(tab) == []
    expect tab.is_visible("We couldn't check whether a caregiver is booked twice.")
    tab.set_network(:ok)
    tab.click("Save plan")
    expect becomes_true(15s, () => tab.count(css(".plans > li")) == 2)
  })
}

test "two plans that race for one caregiver's day are both saved, and each names the other" {
  play(() => {
    wood = in_three_homes()
    river = riverside(wood)
    replies = race([
      wood.bo.new_call(
        Server.plans.add(wood.id, wood.plan_details("03-06", ["Fox", "Otter"], place: ""))
      ),
      wood.cass.new_call(
        Server.plans.add(river.id, river.plan_details("03-06", ["Newt", "Toad"], place: ""))
      ),
    ])

    expect replies.all(is_saved)
    planned = [wood.id, river.id].flat_map(id => wood.ann.send(Server.plans.list(id)))
    expect planned.map(plan => plan.warnings.shown.map(it => it.group))
      == [["Riverside"], ["Woodland"]]
  })
}
