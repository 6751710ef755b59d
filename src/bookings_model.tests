// Runs random steps in two groups, on the real server and on a plain calendar, and compares each
// person's warnings after each one. The calendar follows NOTES.md, and calls no code of the app's.
import server/scenarios { TestClient, wait }
import ./bookings { Warning, Warnings }
import ./examples
import ./main { play }
import ./plan { Place }
import ./plans { PlanDetails }
import ./woodland { Woodland, in_three_homes, riverside }
import ./visits

with scenarios

// A child or a home is their position in these lists, and a side's are three in a row.
const sides: List<Text> = ["Woodland", "Riverside"]
const children: List<Text> = ["Fox", "Hare", "Otter", "Newt", "Toad", "Vole"]
const homes: List<Text> = ["Maple", "Cedar", "Birch", "Willow", "Alder", "Reed"]
const caregivers: List<Text> = ["Ann", "Bo", "Cy"]

type Side = Int where 0 <= it <= 1
type Position = Int where 0 <= it <= 5
type OfThree = Int where 0 <= it <= 2

type Step =
  | plan(side: Side, is_tomorrow: Bool, without: OfThree?)
  | call_off(back: u8)
  | log(side: Side, without: OfThree?)
  | move(child: Position, to: OfThree)
  | set_caregivers(home: Position, has_ann: Bool, has_bo: Bool)
  | next_day

type Steps = List<Step> where it.size <= 12

// Its place is its position in the calendar, so no two plans have the same one.
data Entry { side: Int, day: Int, children: List<Int>, is_off: Bool = false }

type Calendar {
  today: Int = 1,
  home_of: List<Int> = [0, 1, 2, 3, 4, 5],
  carers_in: List<List<Text>> = [["Ann"], [], ["Bo"], ["Ann"], ["Cy"], []],
  plans: List<Entry> = [],
  visits: List<Entry> = [],
}

fn Calendar.cares_for(self, name: Str, some_of: [Int]) -> Bool {
  some_of.any(child => @carers_in[@home_of[child]].has(name))
}

fn Calendar.may_see(self, name: Str, side: Int) -> Bool {
  name == "Cass" or @cares_for(name, children_of(side, none))
}

fn Calendar.counts(self, plan: Entry) -> Bool {
  not plan.is_off and plan.day >= @today and not @visits.has(plan)
}

fn Calendar.warnings(self, reader: Str, plan: Entry, position: Int?) -> Warnings {
  var lines = List<Warning>()
  for caregiver in caregivers {
    for side in [1, 0] {  // Riverside is before Woodland in the alphabet.
      for at, other in @plans {
        if at != position
            and other.side == side
            and other.day == plan.day
            and @counts(other)
            and @may_see(reader, side)
            and @cares_for(caregiver, plan.children)
            and @cares_for(caregiver, other.children) {
          lines.push(Warning { caregiver, group: sides[side], place: "{at}" })
        }
      }
    }
  }

  Warnings { shown: lines[..min(5, lines.size)], more: max(0, lines.size - 5) }
}

fn children_of(side: Int, without: Int?) -> List<Int> {
  [0, 1, 2].filter(it => it != without).map(it => 3 * side + it)
}

fn names_of(entry: Entry) -> List<Str> { entry.children.map(it => Str(children[it])) }

fn written(day: Int) -> Text { "03-{day.zero_pad(2)}" }

fn take_step(families: [Woodland], edit calendar: Calendar, step: Step) {
  cass = families[0].cass
  match step {
    :plan(side, is_tomorrow, without) => {
      day = calendar.today + Int(is_tomorrow)
      entry = Entry { side, day, children: children_of(side, without.map(it => Int(it))) }
      if calendar.plans.has(entry) or calendar.visits.has(entry) { return }
      place = Place.of("{calendar.plans.size}") else panic("that fits")
      details = families[side].plan_details(written(day), names_of(entry), place: place)
      cass.send(Server.plans.add(families[side].id, details))
      calendar.plans.push(entry)
    }
    :call_off(back) => if not calendar.plans.is_empty() {
      at = Int(back) % calendar.plans.size
      if not calendar.counts(calendar.plans[at]) { return }
      id = families[calendar.plans[at].side].id
      listed = cass.send(Server.plans.list(id)).first_where(it => it.details.place == "{at}")
        else panic("it's shown")
      cass.send(Server.plans.call_off(id, listed.id))
      calendar.plans[at].is_off = true
    }
    :log(side, without) => {
      came = children_of(side, without.map(it => Int(it)))
      entry = Entry { side, day: calendar.today, children: came }
      if calendar.visits.has(entry) { return }
      details = families[side].visit(written(entry.day), names_of(entry))
      cass.send(Server.visits.log(families[side].id, details))
      calendar.visits.push(entry)
    }
    :move(child, to) => {
      home = child / 3 * 3 + to
      if calendar.home_of[child] == home { return }
      families[child / 3].move(children[child], homes[home], written(calendar.today))
      calendar.home_of[child] = home
    }
    :set_caregivers(home, has_ann, has_bo) => {
      names = caregivers.filter(it => (it == "Ann" and has_ann) or (it == "Bo" and has_bo))
      families[home / 3].set_caregivers(homes[home], names.map(it => Str(it)))
      calendar.carers_in[home] = names
    }
    :next_day => {
      wait(24h)
      calendar.today += 1
    }
  }
}

fn compare(family: Woodland, side: Int, calendar: Calendar, name: Str, reader: TestClient) {
  if not calendar.may_see(name, side) { return }
  listed = reader.send(Server.plans.list(family.id))
  for at, plan in calendar.plans {
    if plan.side != side { continue }
    expect (listed.first_where(it => it.details.place == "{at}")?.warnings else Warnings {})
      == (if calendar.counts(plan) { calendar.warnings(name, plan, at) } else { Warnings {} })
  }

  draft = Entry { side, day: calendar.today, children: children_of(side, 1) }
  (date, child_ids) = (examples.day(written(draft.day)), family.ids_of(names_of(draft)))
  expect reader.send(Server.plans.warnings(family.id, date, child_ids))
    == calendar.warnings(name, draft, none)
}

fn check_steps(steps: [Step]) {
  play(() => {
    wood = in_three_homes()
    families = [copy wood, riverside(wood)]
    var calendar = Calendar {}

    // Random steps alone would seldom book anyone twice.
    start: List<Step> = [:plan(1, false, none), :plan(0, false, none), :plan(1, true, 2)]
    for step in start + steps {
      take_step(families, edit calendar, step)
      for side, family in families {
        compare(family, side, calendar, "Cass", family.cass)
        compare(family, side, calendar, "Ann", family.ann)
        compare(family, side, calendar, "Bo", family.bo)
      }
    }
  })
}

test "each person's warnings agree with a plain calendar" (steps: Steps) {
  set_time_limit(5m)
  check_steps(steps)
}

test "a crowded day's warnings follow who may see it, and each way that a plan ends" {
  check_steps([
    :plan(0, false, 1),
    :plan(1, false, 0),
    :plan(1, false, 2),
    :plan(0, false, 0),
    :set_caregivers(4, true, true),
    :log(1, 2),
    :call_off(1),
    :move(4, 2),
    :plan(0, true, 1),
    :next_day,
  ])
}
