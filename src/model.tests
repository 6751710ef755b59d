// Runs random steps on the real server and on a plain diary, and compares them after each one. The
// diary follows NOTES.md a day at a time, and calls none of the app's code.
import calls { Edit, Seen }
import server/scenarios
import ./caseload
import ./children { ChildDetails }
import ./gatherings
import ./group { Interval }
import ./main { play }
import ./overview
import ./pairs { Terms }
import ./visits
import ./woodland { Woodland }

with scenarios

type Who = fox | wren | otter | hare
type Place = maple | birch | cedar
const names: List<Text> = ["Fox", "Wren", "Otter", "Hare"]
const places: List<Text> = ["Maple", "Birch", "Cedar"]

// Days count from January 1, so this is March 1.
const today = 59
type DayNumber = Int where 0 <= it <= today

type Step =
  | log(day: DayNumber, first: Who, second: Who, third: Who)
  | remove_latest_visit
  | move(child: Who, to: Place?, day: DayNumber)
  | save_unchanged(child: Who)
  | set_terms(first: Who, second: Who, is_apart: Bool, interval: Interval?)

type Steps = List<Step> where it.size <= 12

data Entry { day: Int, came: List<Int>, is_flagged: Bool }

// A child is their position in `names`, and a pair has the lower one first.
type Diary {
  homes: List<List<Place?>>,  // Where each child went to bed on each day.
  last_moves: List<Int> = [0, 0, 0, 0],
  terms: Map<(Int, Int), Terms> = Map(),
  entries: List<Entry> = [],
}

fn Diary.terms_of(self, a: Int, b: Int) -> Terms {
  @terms.get((min(a, b), max(a, b))) else Terms { is_apart: false }
}

fn Diary.has_clash(self, came: [Int]) -> Bool {
  came.any(a => came.any(b => @terms_of(a, b).is_apart))
}

fn Diary.present(self) -> List<Int> { [0, 1, 2, 3].filter(it => @homes[it][today] is not none) }

fn Diary.clock(self, a: Int, b: Int) -> Text {
  if @terms_of(a, b).is_apart { return "kept_apart" }
  if @homes[a][today] == @homes[b][today] { return "same_home" }
  var days_since = 0
  for day in 1..=today {
    woke_together = @homes[a][day - 1] is not none and @homes[a][day - 1] == @homes[b][day - 1]
    met = @entries.any(entry => entry.day == day and entry.came.has(a) and entry.came.has(b))
    days_since = if woke_together or met { 0 } else { days_since + 1 }
  }

  "{(@terms_of(a, b).interval else 14) - days_since}"
}

fn Diary.missed(self, child: Int) -> Int {
  var count = 0
  for day in 0..=today {
    logged = @entries.filter(entry => entry.day == day)
    if logged.is_empty() or logged.any(entry => entry.came.has(child)) { continue }
    if @homes[child][day] is not none { count += 1 }
  }

  count
}

// Writes a day as woodland.tests takes it.
fn written(day: Int) -> Text {
  if day == today { return "03-01" }
  if day < 31 { "01-{(day + 1).zero_pad(2)}" } else { "02-{(day - 30).zero_pad(2)}" }
}

fn is_accepted(call: fn() fails calls.CallError) -> Bool {
  call() catch e {
    expect e.kind is :invalid
    return false
  }

  true
}

fn take_step(family: Woodland, edit diary: Diary, step: Step) {
  Woodland { id, cass, .. } = family
  match step {
    :log(day, first, second, third) => {
      came = [0, 1, 2, 3].filter(it => [first, second, third].any(who => Int(who) == it))
      details = family.visit(written(day), came.map(it => Str(names[it])))
      is_valid = came.size >= 2 and not diary.entries.any(it => it.day == day and it.came == came)
      expect is_accepted(() => cass.send(Server.visits.log(id, details, confirms_contact: true)))
        == is_valid
      if is_valid {
        diary.entries.push(Entry { day, came, is_flagged: diary.has_clash(came) })
      }
    }
    :remove_latest_visit => if diary.entries.pop() is not none {
      latest = cass.send(Server.visits.list(id)).max_by(visit => visit.id) else panic("it's saved")
      cass.send(Server.visits.remove(id, Seen.of(latest)))
    }
    :move(who, to, day) => {
      (child, home) = (Int(who), to.map(place => Str(places[Int(place)])))
      is_valid = day >= diary.last_moves[child] and to != diary.homes[child][today]
      expect is_accepted(() => family.move(names[child], home, written(day))) == is_valid
      if not is_valid { return }
      diary.last_moves[child] = day
      for later in day..=today { diary.homes[child][later] = to }
    }
    :save_unchanged(who) => {
      child = family.child(names[Int(who)])
      _ = cass.send(Server.children.correct(id, child.id, Edit.of(child.details, child.details)))
    }
    :set_terms(first, second, is_apart, interval) => {
      (a, b, terms) = (Int(first), Int(second), Terms { is_apart, interval })
      changing = Server.pairs.change(
        id,
        family.pair(names[a], names[b]),
        Edit.of(diary.terms_of(a, b), terms),
      )
      expect is_accepted(() => { _ = cass.send(changing) }) == (a != b)
      if a != b { diary.terms[(min(a, b), max(a, b))] = terms }
    }
  }
}

fn compare(family: Woodland, diary: Diary) {
  shown = family.cass.send(Server.overview.of_group(family.id))
  present = diary.present()
  expected_clocks = present.flat_map(a => {
    present.filter(b => a < b).map(b => Text("{names[a]} and {names[b]}: {diary.clock(a, b)}"))
  })

  clocks = shown.clocks.map(clock => {
    if clock.timing is some(timing) {
      Text("{clock.names}: {timing.days_left}")
    } else {
      Text("{clock.names}: {clock.status.name}")
    }
  })

  expect clocks.sorted() == expected_clocks.sorted()
  expect shown.children.map(child => child.missed) == present.map(child => diary.missed(child))
  expect shown.visits_to_review == diary.entries.count(entry => entry.is_flagged)
  if family.cass.send(Server.gatherings.proposed(family.id)) is some(proposal) {
    expect not diary.has_clash([0, 1, 2, 3].filter(it => proposal.children.has(names[it])))
  }

  for (caregiver, home) in [(copy family.ann, Place.maple), (copy family.bo, Place.birch)] {
    has_a_child = diary.homes.any(days => days[today] == home)
    expect caregiver.send(Server.caseload.list()).size == (if has_a_child { 1 } else { 0 })
  }
}

fn check_steps(steps: [Step]) {
  play(() => {
    family = Woodland()
    first_homes: List<Place?> = [:maple, :maple, :birch, :cedar]
    var diary = Diary { homes: first_homes.map(home => List.filled(today + 1, home)) }
    for step in steps {
      take_step(family, edit diary, step)
      compare(family, diary)
    }
  })
}

test "the server agrees with a plain diary" (steps: Steps) {
  set_time_limit(5m)
  check_steps(steps)
}

test "changing one pair's terms leaves the others', and a child who returns is still kept apart" {
  check_steps([
    :set_terms(:fox, :hare, true, none),
    :set_terms(:otter, :fox, false, 7),
    :set_terms(:fox, :otter, false, 30),
    :set_terms(:hare, :wren, true, 3),
    :set_terms(:wren, :hare, false, none),
    :move(:hare, none, 10),
    :move(:hare, :birch, 20),
  ])
}

test "a child's earlier stays outlast more moves and a correction" {
  check_steps([
    :log(5, :fox, :otter, :otter),
    :move(:wren, :cedar, 10),
    :move(:wren, none, 20),
    :log(25, :fox, :otter, :hare),
    :move(:wren, :birch, 30),
    :save_unchanged(:wren),
  ])
}
