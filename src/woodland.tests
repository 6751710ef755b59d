// The family that the scenes share. A scene starts on Monday, March 1, 2027. Each helper takes a
// day as `examples.day` reads it, and one that changes something starts from what's saved.
import calls { Edit, Seen }
import server/scenarios { TestClient }
import ./changes
import ./children { ChildDetails, ListedChild }
import ./examples { day }
import ./group { CodeName, Interval, Pair }
import ./groups { Details }
import ./helpers { invited }
import ./homes { HomeDetails }
import ./pairs { Terms }
import ./plan { Place }
import ./plans { PlanDetails }
import ./visits { VisitDetails }

// Cass is the caseworker. Fox and Wren live at Maple with Ann, Otter at Birch with Bo, and Hare at
// Cedar, whose caregiver has no account. They came on January 1, and should meet every 14 days.
pub data Woodland {
  id: Text,
  cass: TestClient,
  ann: TestClient,
  bo: TestClient,
  ids: Map<Text, Text>,  // of the people, homes and children, by name
}

pub fn Woodland.new() -> Woodland {
  var family = with_no_homes()
  family.add_home("Maple", ["Ann"], ["Fox", "Wren"])
  family.add_home("Birch", ["Bo"], ["Otter"])
  family.add_home("Cedar", [], ["Hare"])
  family
}

// Fox and Hare are kept apart, Wren and Otter should meet weekly, and Hare has come only once.
pub fn with_history() -> Woodland {
  family = Woodland()
  family.keep_apart("Fox", "Hare", since: "01-01")
  family.change_own_interval("Wren", "Otter", 7)
  family.log("02-24", ["Fox", "Wren", "Otter"])
  family.log("01-20", ["Otter", "Hare"])
  family.log("02-10", ["Wren", "Otter"])
  family.log("02-27", ["Fox", "Otter"])
  family
}

// Here each child has had a home of their own for 200 days. Ann has Fox, and Bo has Otter.
pub fn in_four_homes() -> Woodland {
  var family = with_no_homes()
  since = "2026-08-13"
  family.add_home("Maple", ["Ann"], ["Fox"], since: since)
  family.add_home("Cedar", [], ["Hare"], since: since)
  family.add_home("Birch", ["Bo"], ["Otter"], since: since)
  family.add_home("Oak", [], ["Wren"], since: since)
  family
}

// Here Fox, Hare and Otter have each had a home of their own since January 1.
pub fn in_three_homes() -> Woodland {
  var family = with_no_homes()
  family.add_home("Maple", ["Ann"], ["Fox"])
  family.add_home("Cedar", [], ["Hare"])
  family.add_home("Birch", ["Bo"], ["Otter"])
  family
}

// A second group of Cass's. Newt lives at Willow with Ann, Toad at Alder with Cy, and Vole at Reed.
pub fn riverside(first: Woodland) -> Woodland {
  id = first.cass.send(Server.groups.add(Details { name: "Riverside", interval: 14, zone: "UTC" }))
  var family = Woodland { ..first, id }
  family.ids["Cy"] = invited("Cy").1
  family.add_home("Willow", ["Ann"], ["Newt"])
  family.add_home("Alder", ["Cy"], ["Toad"])
  family.add_home("Reed", [], ["Vole"])
  family
}

// Each of these children has had a home of their own since January 1.
pub fn of_children(names: [CodeName]) -> Woodland {
  var family = with_no_homes()
  for name in names {
    family.add_home(
      CodeName.of("{name.first_bytes(20)}'s home") else panic("that fits"),
      ["Ann"],
      [name],
    )
  }

  family
}

fn with_no_homes() -> Woodland {
  ((cass, cass_id), (ann, ann_id), (bo, bo_id)) =
    (invited("Cass", :caseworker), invited("Ann"), invited("Bo"))
  id = cass.send(Server.groups.add(Details { name: "Woodland", interval: 14, zone: "UTC" }))
  var ids = Map<Text, Text>()
  (ids["Cass"], ids["Ann"], ids["Bo"]) = (cass_id, ann_id, bo_id)
  Woodland { id, cass, ann, bo, ids }
}

pub fn Woodland.add_home(
  edit self,
  name: CodeName,
  caregivers: [Str],
  children: [CodeName],
  since: Str = "01-01",
) {
  home = @cass.send(Server.homes.add(@id, HomeDetails { name, caregiver_ids: @ids_of(caregivers) }))
  @ids[name] = home
  for child in children { @add_child(child, name, since: since) }
}

pub fn Woodland.add_child(edit self, name: CodeName, home: Str, since: Str = "01-01") {
  @ids[name] = @cass.send(Server.children.add(@id, @id_of(home), name, day(since)))
}

pub fn Woodland.set_caregivers(self, home: Str, caregivers: [Str]) {
  listed = @cass.send(Server.homes.list(@id)).first_where(it => it.id == @id_of(home))
    else panic("no such home")
  wanted = HomeDetails { ..listed.details, caregiver_ids: @ids_of(caregivers) }
  _ = @cass.send(Server.homes.change(@id, listed.id, Edit.of(listed.details, wanted)))
}

pub fn Woodland.id_of(self, name: Str) -> Text { @ids.get(name) else panic("no such name") }

pub fn Woodland.ids_of(self, names: [Str]) -> List<Text> { names.map(name => @id_of(name)) }

pub fn Woodland.child(self, name: Str) -> ListedChild {
  everyone = @cass.send(Server.children.list(@id))
  everyone.first_where(child => child.id == @id_of(name)) else panic("no such child")
}

pub fn Woodland.move(self, name: Str, home: Str?, since: Str) {
  home_id = home.map(it => @id_of(it))
  @cass.send(Server.children.move(@id, Seen.of(@child(name)), home_id, day(since)))
}

// Does what Edit does.
pub fn Woodland.correct_stay(self, name: Str, home: Str?, since: Str) {
  child = @child(name)
  wanted = ChildDetails { ..child.details, home_id: home.map(it => @id_of(it)), since: day(since) }
  _ = @cass.send(Server.children.correct(@id, child.id, Edit.of(child.details, wanted)))
}

pub fn Woodland.pair(self, a: Str, b: Str) -> Pair {
  Pair { first_id: @id_of(a), second_id: @id_of(b) }
}

pub fn Woodland.keep_apart(self, a: Str, b: Str, since: Str? = none) {
  @change_terms(a, b, it => { it.is_apart = true }, since: since)
}

pub fn Woodland.lift_order(self, a: Str, b: Str, since: Str? = none) {
  @change_terms(a, b, it => { it.is_apart = false }, since: since)
}

pub fn Woodland.change_own_interval(self, a: Str, b: Str, interval: Interval, since: Str? = none) {
  @change_terms(a, b, it => { it.interval = interval }, since: since)
}

// With no day, the call leaves it out, and the change is from today.
pub fn Woodland.change_terms(self, a: Str, b: Str, change: fn(edit Terms), since: Str? = none) {
  listed = @cass.send(Server.pairs.list(@id)).first_where(it => it.pair.is_of(@id_of(a), @id_of(b)))
    else panic("no such pair")
  var wanted = copy listed.terms
  change(edit wanted)
  terms = Edit.of(listed.terms, wanted)
  _ = @cass.send(Server.pairs.change(@id, @pair(a, b), terms, since: since.map(day)))
}

pub fn Woodland.change_interval(self, interval: Interval, since: Str? = none) {
  _ = @change_details(it => { it.interval = interval }, since: since)
}

pub fn Woodland.change_zone(self, zone: Str) {
  saved = @change_details(it => { it.zone = zone })
  expect saved.zone == zone
}

// Returns the details as they were saved.
pub fn Woodland.change_details(self, change: fn(edit Details), since: Str? = none) -> Details {
  saved = @cass.send(Server.groups.heading(@id)).details
  var wanted = copy saved
  change(edit wanted)
  @cass.send(Server.groups.change(@id, Edit.of(saved, wanted), since: since.map(day)))
}

// Corrects the day of the change that was saved at this position.
pub fn Woodland.correct_day(self, position: Int, since: Str) {
  listed = @cass.send(Server.changes.list(@id)).first_where(it => it.position == position)
    else panic("no such change")
  _ = @cass.send(Server.changes.correct_day(@id, position, Edit.of(listed.since, day(since))))
}

pub fn Woodland.visit(self, date: Str, names: [Str]) -> VisitDetails {
  VisitDetails { date: day(date), child_ids: @ids_of(names) }
}

// Has Ann log a visit.
pub fn Woodland.log(self, date: Str, names: [Str]) {
  @ann.send(Server.visits.log(@id, @visit(date, names)))
}

pub fn Woodland.plan_details(
  self,
  date: Str,
  names: [Str],
  place: Place = "2 pm at the park",
) -> PlanDetails {
  PlanDetails { date: day(date), place, child_ids: @ids_of(names) }
}

// Has Ann plan a gathering.
pub fn Woodland.plan(self, date: Str, names: [Str]) {
  @ann.send(Server.plans.add(@id, @plan_details(date, names)))
}
