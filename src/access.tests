import calls { Edit, Seen }
import server/access_test { Customer }
import server/scenarios { TestClient, anonymous }
import server/two_worlds
import ../share/period { Period }
import ./changes
import ./examples { day }
import ./group { CodeName }
import ./groups { Details }
import ./helpers { invited, signed_in }
import ./homes { HomeDetails }
import ./main { play }
import ./pairs { ListedPair, Terms }
import ./plans { PlanDetails }
import ./report
import ./visits { VisitDetails }
import ./woodland { Woodland, riverside }
import ./children
import ./people

// This fails if a user can see or change what's another's, or use what's only for staff. It finds
// each export by itself.
test "each route keeps users apart" with scenarios {
  set_time_limit(5m)
  access_test.run(play, set_up_users, [
    :shared("/_calls/account/join"),
    :shared("/_calls/reset/*"),
    :shared("/_calls/people/*"),  // All caseworkers work from one list of accounts.
    :shared_input("/_calls/groups/hand_over", "caseworker_id"),
    :shared_input("/_calls/homes/*", "caregiver_ids"),  // A caregiver may have several caseworkers.
  ])
}

// The test above lets a `:shared` route send anything. This one plays a scene twice, changing only
// a secret, and fails if any route then sends an outsider something different.
test "only staff can tell what a member's email address is" with scenarios {
  set_time_limit(5m)
  two_worlds.run(play, worlds => {
    (admin, (bo, _)) = (signed_in("admin"), invited("bo"))
    _ = worlds.secretly_either(
      owner: admin,
      outsiders: [bo, anonymous()],
      () => admin.post_call(Server.people.invite("Ann", "ann@example.com", :caregiver)),
      () => admin.post_call(Server.people.invite("Ann", "amy@example.com", :caregiver)),
    )

    for outsider in [bo, anonymous()] {
      _ = outsider.post_call(Server.groups.add(woodland_details))
      _ = outsider.post_call(Server.plans.warnings("no such group", day("03-06"), []))
    }
  })
}

const woodland_details = Details { name: "Woodland", interval: 14, zone: "UTC" }

// Bo is a former caregiver and Dee is another caseworker.
fn family_and_outsiders() -> (Woodland, List<TestClient>) {
  (family, (dee, _)) = (Woodland(), invited("Dee", :caseworker))
  family.move("Otter", "Cedar", "02-01")
  (copy family, [copy family.bo, dee, anonymous()])
}

// two_worlds can't make up these calls. For one of the group's people, each reply would depend on
// a secret below.
fn pry(family: Woodland, outsiders: [TestClient]) {
  id = copy family.id
  maple = HomeDetails { name: "Maple", caregiver_ids: family.ids_of(["Ann"]) }
  together = Terms { is_apart: false }
  for outsider in outsiders {
    _ = outsider.post_call(Server.groups.add(woodland_details))
    _ = outsider.post_call(Server.homes.change(id, family.id_of("Maple"), Edit.of(maple, maple)))
    _ = outsider.post_call(
      Server.pairs.change(id, family.pair("Fox", "Hare"), Edit.of(together, together))
    )
    _ = outsider.post_call(Server.changes.correct_day(id, 0, Edit.of(day("03-01"), day("02-20"))))
    _ = outsider.post_call(Server.report.of_group(id, Period {
      first: day("01-01"),
      last: day("03-01"),
    }))

    _ = outsider.post_call(Server.plans.add(id, family.plan_details("03-06", ["Wren", "Hare"])))
    _ = outsider.post_call(Server.plans.warnings(id, day("03-06"), family.ids_of(["Wren", "Hare"])))
    _ = outsider.post_call(Server.visits.log(id, family.visit("02-20", ["Fox", "Otter"])))
  }
}

test "a former caregiver or another caseworker can't tell who came to a visit" with scenarios {
  set_time_limit(5m)
  two_worlds.run(play, worlds => {
    (family, outsiders) = family_and_outsiders()
    (one, other) =
      (family.visit("02-20", ["Fox", "Otter"]), family.visit("02-21", ["Wren", "Hare"]))
    _ = worlds.secretly_either(
      owner: family.ann,
      outsiders: outsiders,
      () => family.ann.post_call(Server.visits.log(family.id, one)),
      () => family.ann.post_call(Server.visits.log(family.id, other)),
    )

    pry(family, outsiders)
  })
}

test "nor can they tell that a pair is kept apart, a child has moved or a gathering is planned"
    with scenarios {
  set_time_limit(5m)
  two_worlds.run(play, worlds => {
    (family, outsiders) = family_and_outsiders()
    _ = worlds.secretly(owner: family.cass, outsiders: outsiders, () => {
      family.keep_apart("Fox", "Hare")
      family.move("Wren", none, "02-15")
      family.move("Wren", "Cedar", "02-20")
      details = family.plan_details("03-06", ["Wren", "Hare"])
      family.ann.post_call(Server.plans.add(family.id, details))
    })

    pry(family, outsiders)
  })
}

test "nor can they tell whether a group exists" with scenarios {
  set_time_limit(5m)
  two_worlds.run(play, worlds => {
    (family, outsiders) = family_and_outsiders()
    family.log("02-20", ["Fox", "Otter"])
    family.plan("03-06", ["Wren", "Hare"])
    _ = worlds.secretly_either(
      owner: family.cass,
      outsiders: outsiders,
      () => family.cass.post_call(Server.groups.add(Details { ..woodland_details, name: "Sky" })),
      () => family.cass.post_call(Server.groups.delete(family.id, "Woodland")),
    )

    pry(family, outsiders)
  })
}

// Bo and Dee may see Woodland, where Ann has a plan, but not Riverside, which is Ann's other group.
test "a caregiver's other group can't be told from the warnings in this one" with scenarios {
  set_time_limit(5m)
  two_worlds.run(play, worlds => {
    (family, (dee, dee_id)) = (Woodland(), invited("Dee", :caseworker))
    other = riverside(family)
    family.cass.send(Server.groups.hand_over(family.id, dee_id))
    family.plan("03-06", ["Fox", "Otter"])
    outsiders: List<TestClient> = [copy family.bo, copy dee]
    _ = worlds.secretly(owner: other.cass, outsiders: outsiders, () => {
      details = other.plan_details("03-06", ["Newt", "Toad"])
      other.cass.post_call(Server.plans.add(other.id, details))
    })

    everyone = other.ids_of(["Fox", "Otter", "Hare", "Newt", "Toad"])
    _ = dee.send(Server.homes.add(family.id, HomeDetails { name: "Spare" }))
    spare = copy dee.send(Server.homes.list(family.id))[3]
    for outsider in outsiders {
      _ = outsider.post_call(Server.homes.remove(family.id, Seen.of(spare)))
      _ = outsider.post_call(Server.plans.list(family.id))
      _ = outsider.post_call(Server.plans.warnings(family.id, day("03-06"), everyone))
    }

    pry(family, outsiders)
  })
}

// List what a lower role may use after `except`, so that a route that's added later is refused too.
const only_for_admins = """
  /_calls/people/* except /_calls/people/list /_calls/people/invite /_calls/people/withdraw
  /_calls/people/set_disabled
  """

const not_for_caregivers = """
  /_calls/people/* /_calls/groups/* /_calls/homes/* /_calls/children/* /_calls/pairs/*
  /_calls/changes/*
  except /_calls/groups/heading /_calls/homes/list /_calls/children/list /_calls/pairs/list
  /_calls/pairs/kept_apart /_calls/changes/list
  """

// This is called for two caseloads, on one server. If the test can't make an export work, it
// prints a line to add here, and a release waits for that.
fn set_up_users(name: Str) -> Customer {
  ((caregiver, caregiver_id), (signed_out, _)) = (invited(name), invited("old-{name}"))
  expect signed_out.post("/_calls/sign_out", "").status() == 204
  (admin, (clerk, _)) = (signed_in("admin"), invited("clerk-{name}", :caseworker))
  (leaver, leaver_id) = invited("left-{name}")
  set_up_group(clerk, name, [caregiver_id, leaver_id])
  Customer {
    people: [copy clerk, copy caregiver],
    staff: [copy admin],  // They may see every group.
    refused: [
      (signed_out, "/_calls/account/my_name"),
      (clerk, only_for_admins),
      (caregiver, not_for_caregivers),
    ],
    leavers: [(leaver, admin.new_call(Server.people.set_disabled(leaver_id, true)))],
  }
}

// The test looks for the customer's name in what others are sent, so each code name has it.
fn set_up_group(caseworker: TestClient, name: Str, caregiver_ids: List<Text>) {
  details = Details { name: code_name(name, "group"), interval: 14, zone: "UTC" }
  id = caseworker.send(Server.groups.add(details))
  for place in ["one", "two", "three"] {
    home = HomeDetails { name: code_name(name, "home {place}"), caregiver_ids }
    home_id = caseworker.send(Server.homes.add(id, home))
    _ = caseworker.send(Server.children.add(id, home_id, code_name(name, place), day("01-01")))
  }

  _ = caseworker.send(Server.homes.add(id, HomeDetails { name: code_name(name, "spare") }))
  show_how_to_edit(caseworker, id)
}

// The test can't make up these requests, whose arguments have to agree with each other.
fn show_how_to_edit(caseworker: TestClient, id: Str) {
  home = copy caseworker.send(Server.homes.list(id))[0]
  _ = caseworker.send(Server.homes.change(id, home.id, Edit.of(home.details, home.details)))
  child = copy caseworker.send(Server.children.list(id))[2]
  _ = caseworker.send(Server.children.correct(id, child.id, Edit.of(child.details, child.details)))
  caseworker.send(Server.children.move(id, Seen.of(child), home.id, day("01-02")))
  ListedPair { pair, terms, .. } = copy caseworker.send(Server.pairs.list(id))[0]
  _ = caseworker.send(Server.pairs.change(id, pair, Edit.of(terms, Terms { ..terms, interval: 7 })))
  details = VisitDetails { date: day("02-01"), child_ids: [pair.first_id, pair.second_id] }
  caseworker.send(Server.visits.log(id, details))
  visit = copy caseworker.send(Server.visits.list(id))[0]
  _ = caseworker.send(Server.visits.correct(id, visit.id, Edit.of(details, details)))
  caseworker.send(Server.plans.add(id, PlanDetails {
    date: day("03-06"),
    child_ids: details.child_ids,
  }))

  other = copy caseworker.send(Server.pairs.list(id))[1]
  apart = Edit.of(other.terms, Terms { is_apart: true })
  _ = caseworker.send(Server.pairs.change(id, other.pair, apart, since: day("02-10")))
  _ = caseworker.send(Server.changes.correct_day(id, 1, Edit.of(day("02-10"), day("02-20"))))
}

fn code_name(customer: Str, thing: Str) -> CodeName {
  CodeName.of("{customer} {thing}") else panic("that's short enough")
}
