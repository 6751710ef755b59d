// Runs random steps on the real server and on a plain diary, and compares them after each one. The
// diary follows NOTES.md a day at a time, and calls none of the app's code.
import calls { Edit, Seen }
import time
import server/scenarios
import ../share/period { Period }
import ./caseload
import ./children { ChildDetails }
import ./examples
import ./gatherings
import ./group { Interval }
import ./main { play }
import ./overview
import ./pair_record { Counts, PairRecord }
import ./pairs { Terms }
import ./report
import ./visits
import ./woodland { Woodland }

with scenarios

type Who = fox | wren | otter | hare
type Place = maple | birch | cedar
const names: List<Text> = ["Fox", "Wren", "Otter", "Hare"]
const places: List<Text> = ["Maple", "Birch", "Cedar"]

// Days count from January 1, so this is March 1.
const today = 59
type DayNumber = Int where 0 <= it <= today

type Step =
  | log(day: DayNumber, first: Who, second: Who, third: Who)
  | remove_latest_visit
  | move(child: Who, to: Place?, day: DayNumber)
  | save_unchanged(child: Who)
  | correct_stay(child: Who, to: Place?, day: DayNumber?)
  | set_terms(first: Who, second: Who, is_apart: Bool, interval: Interval?, day: DayNumber)
  | set_interval(interval: Interval, day: DayNumber)
  | correct_day(back: u8, day: DayNumber)

type Steps = List<Step> where it.size <= 12

data Lodging { place: Place?, day: Int }
data Entry { day: Int, came: List<Int>, is_flagged: Bool }

// An order's value is 1 while it's in force, and an own interval's is 0 while there's none.
type Topic = interval | own_interval(Int, Int) | order(Int, Int)
data Decision { topic: Topic, day: Int, value: Int }

// A child is their position in `names`, and a pair has the lower one first.
type Diary {
  homes: List<List<Place?>>,  // Where each child went to bed on each day.
  lodgings: List<List<Lodging>>,
  decisions: List<Decision> = [],
  entries: List<Entry> = [],
}

fn Diary.lodge(edit self, child: Int, lodgings: List<Lodging>) {
  @lodgings[child] = lodgings
  for day in 0..=today {
    @homes[child][day] = lodgings.last_where(it => it.day <= day)?.place
  }
}

fn Diary.value_on(self, topic: Topic, day: Int) -> Int {
  @decisions.last_where(it => it.topic == topic and it.day <= day)?.value
    else (if topic is :interval { 14 } else { 0 })
}

fn Diary.terms_of(self, a: Int, b: Int, day: Int = today) -> Terms {
  Terms {
    is_apart: @value_on(:order(min(a, b), max(a, b)), day) == 1,
    interval: Interval.of(@value_on(:own_interval(min(a, b), max(a, b)), day)),
  }
}

// Makes all of those that change something, or returns false if any of those is dated too early.
fn Diary.decide(edit self, wanted: [Decision]) -> Bool {
  changes = wanted.filter(it => it.value != @value_on(it.topic, today))
  if changes.any(it => is_too_early(it, @decisions)) { return false }
  @decisions.extend(changes)
  true
}

fn is_too_early(decision: Decision, earlier: [Decision]) -> Bool {
  earlier.last_where(it => it.topic == decision.topic) is some(previous)
    and decision.day < previous.day
}

fn Diary.has_clash(self, came: [Int]) -> Bool {
  came.any(a => came.any(b => @terms_of(a, b).is_apart))
}

fn Diary.present(self) -> List<Int> { [0, 1, 2, 3].filter(it => @homes[it][today] is not none) }

fn Diary.clock(self, a: Int, b: Int) -> Text {
  if @terms_of(a, b).is_apart { return "kept_apart" }
  if @homes[a][today] == @homes[b][today] { return "same_home" }
  "{@days_left(a, b, today)}"
}

fn Diary.met(self, a: Int, b: Int, day: Int) -> Bool {
  @entries.any(entry => entry.day == day and entry.came.has(a) and entry.came.has(b))
}

fn Diary.days_left(self, a: Int, b: Int, on: Int) -> Int {
  var since = max(@lodgings[a][0].day, @lodgings[b][0].day)
  for day in 0..=on {
    woke_together =
      day > 0 and @homes[a][day - 1] is not none and @homes[a][day - 1] == @homes[b][day - 1]
    if woke_together or @met(a, b, day) { since = day }
  }

  @interval(a, b, on) - (on - since)
}

fn Diary.interval(self, a: Int, b: Int, day: Int) -> Int {
  @terms_of(a, b, day: day).interval else @value_on(:interval, day)
}

// How many gatherings on these days they came to and missed, and how many they were kept from.
fn Diary.record(self, child: Int, first: Int = 0, last: Int = today) -> (Int, Int, Int) {
  var came = 0, missed = 0, kept_away = 0
  for day in first..=last {
    logged = @entries.filter(entry => entry.day == day)
    if logged.any(entry => entry.came.has(child)) {
      came += 1
    } else if not logged.is_empty() and @homes[child][day] is not none {
      missed += 1
      if logged.all(entry => entry.came.any(it => @terms_of(child, it, day: day).is_apart)) {
        kept_away += 1
      }
    }
  }

  (came, missed, kept_away)
}

// A letter for the kind of day: not both in the group, apart, home, overdue, or else a dot.
fn Diary.letter(self, a: Int, b: Int, day: Int) -> Text {
  if @homes[a][day] is none or @homes[b][day] is none { return "n" }
  if @terms_of(a, b, day: day).is_apart { return "a" }
  if @homes[a][day] == @homes[b][day] { return "h" }
  if @days_left(a, b, day) < 0 { "o" } else { "." }
}

// A meeting is its day, whether it was late, and whether they were kept apart.
data PairPage {
  names: Text,
  intervals: List<(Int, Int)>,  // Each has its first day and then its length.
  letters: Text,
  counts: List<Int>,
  longest: (Int, Int)?,
  meetings: List<(Int, Bool, Bool)>,
}

fn Diary.page_for(self, a: Int, b: Int, first: Int, last: Int) -> PairPage {
  var letters = "", meetings = List<(Int, Bool, Bool)>(), longest: (Int, Int)? = none, run = 0
  var intervals = List<(Int, Int)>()
  for day in first..=last {
    if day == first or @interval(a, b, day) != @interval(a, b, day - 1) {
      intervals.push((day, @interval(a, b, day)))
    }

    letter = @letter(a, b, day)
    letters.add(letter)
    run = if letter == "o" { run + 1 } else { 0 }
    if run > (longest.map(it => it.1 - it.0 + 1) else 0) { longest = (day - run + 1, day) }
    if @met(a, b, day) {
      otherwise = Diary { ..self, entries: @entries.filter(entry => entry.day != day) }
      meetings.push((day, otherwise.letter(a, b, day) == "o", @terms_of(a, b, day: day).is_apart))
    }
  }

  counts: List<Int> = "naho.".bytes.map(kind => letters.bytes.count(it => it == kind))
  PairPage { names: "{names[a]} and {names[b]}", intervals, letters, counts, longest, meetings }
}

// Writes a day as woodland.tests takes it.
fn written(day: Int) -> Text {
  if day == today { return "03-01" }
  if day < 31 { "01-{(day + 1).zero_pad(2)}" } else { "02-{(day - 30).zero_pad(2)}" }
}

fn is_accepted(call: fn() fails calls.CallError) -> Bool {
  call() catch e {
    expect e.kind is :invalid
    return false
  }

  true
}

fn take_step(family: Woodland, edit diary: Diary, step: Step) {
  Woodland { id, cass, .. } = family
  match step {
    :log(day, first, second, third) => {
      came = [0, 1, 2, 3].filter(it => [first, second, third].any(who => Int(who) == it))
      details = family.visit(written(day), came.map(it => Str(names[it])))
      is_valid = came.size >= 2 and not diary.entries.any(it => it.day == day and it.came == came)
      is_flagged = diary.has_clash(came)
      for is_ticked in [not is_flagged, is_flagged] {
        logging = Server.visits.log(id, details, confirms_contact: is_ticked)
        expect is_accepted(() => cass.send(logging)) == (is_valid and is_ticked == is_flagged)
      }

      if is_valid { diary.entries.push(Entry { day, came, is_flagged }) }
    }
    :remove_latest_visit => if diary.entries.pop() is not none {
      latest = cass.send(Server.visits.list(id)).max_by(visit => visit.id) else panic("it's saved")
      cass.send(Server.visits.remove(id, Seen.of(latest)))
    }
    :move(who, to, day) => {
      (child, home) = (Int(who), to.map(place => Str(places[Int(place)])))
      is_valid = diary.lodgings[child].all(it => it.day <= day) and to != diary.homes[child][today]
      expect is_accepted(() => family.move(names[child], home, written(day))) == is_valid
      if is_valid {
        diary.lodge(child, diary.lodgings[child] + [Lodging { place: to, day }])
      }
    }
    :correct_stay(who, to, new_day) => {
      (child, home) = (Int(who), to.map(place => Str(places[Int(place)])))
      var kept = copy diary.lodgings[child]
      was = kept.pop() else panic("each child has been listed")
      day: Int = new_day else was.day
      needs_move = (to is none and was.place is not none) or (to != was.place and day > was.day)
      is_valid = not needs_move and kept.all(it => it.day <= day)
      expect is_accepted(() => family.correct_stay(names[child], home, written(day))) == is_valid
      if is_valid { diary.lodge(child, kept + [Lodging { place: to, day }]) }
    }
    :save_unchanged(who) => {
      child = family.child(names[Int(who)])
      _ = cass.send(Server.children.correct(id, child.id, Edit.of(child.details, child.details)))
    }
    :set_terms(first, second, is_apart, interval, day) => {
      (a, b, terms) = (Int(first), Int(second), Terms { is_apart, interval })
      changing = Server.pairs.change(
        id,
        family.pair(names[a], names[b]),
        Edit.of(diary.terms_of(a, b), terms),
        since: examples.day(written(day)),
      )
      is_valid = a != b and diary.decide([
        Decision { topic: :order(min(a, b), max(a, b)), day, value: Int(is_apart) },
        Decision { topic: :own_interval(min(a, b), max(a, b)), day, value: interval else 0 },
      ])
      expect is_accepted(() => { _ = cass.send(changing) }) == is_valid
    }
    :set_interval(interval, day) => {
      is_valid = diary.decide([Decision { topic: :interval, day, value: interval }])
      expect is_accepted(() => family.change_interval(interval, since: written(day))) == is_valid
    }
    :correct_day(back, day) => if not diary.decisions.is_empty() {
      at = diary.decisions.size - 1 - Int(back) % diary.decisions.size
      corrected = Decision { ..diary.decisions[at], day }
      is_valid = not diary.decisions[at + 1..].any(it => it.topic == corrected.topic)
        and not is_too_early(corrected, diary.decisions[..at])
      expect is_accepted(() => family.correct_day(at, written(day))) == is_valid
      if is_valid { diary.decisions[at] = corrected }
    }
  }
}

fn compare(family: Woodland, diary: Diary) {
  shown = family.cass.send(Server.overview.of_group(family.id))
  present = diary.present()
  expected_clocks = present.flat_map(a => {
    present.filter(b => a < b).map(b => Text("{names[a]} and {names[b]}: {diary.clock(a, b)}"))
  })

  clocks = shown.clocks.map(clock => {
    if clock.timing is some(timing) {
      Text("{clock.names}: {timing.days_left}")
    } else {
      Text("{clock.names}: {clock.status.name}")
    }
  })

  expect clocks.sorted() == expected_clocks.sorted()
  expect shown.children.map(it => (it.gatherings - it.missed, it.missed, it.kept_away))
    == present.map(child => diary.record(child))
  expect shown.visits_to_review == diary.entries.count(entry => entry.is_flagged)
  if family.cass.send(Server.gatherings.proposed(family.id)) is some(proposal) {
    expect not diary.has_clash([0, 1, 2, 3].filter(it => proposal.children.has(names[it])))
  }

  for (caregiver, home) in [(copy family.ann, Place.maple), (copy family.bo, Place.birch)] {
    has_a_child = diary.homes.any(days => days[today] == home)
    expect caregiver.send(Server.caseload.list()).size == (if has_a_child { 1 } else { 0 })
  }
}

fn number_of(date: time.Date) -> Int { date.day_of_year() - 1 }

fn page_of(shown: PairRecord) -> PairPage {
  Counts { not_both_in_group, kept_apart, same_home, overdue, on_time } = shown.counts
  letters: [Str] = ["n", "a", "h", "o", "."]
  PairPage {
    names: shown.names,
    intervals: shown.intervals.map(it => (number_of(it.since), Int(it.interval))),
    letters: shown.runs.map(run => letters[Int(run.kind)].repeat(run.days.size())).join(""),
    counts: [not_both_in_group, kept_apart, same_home, overdue, on_time],
    longest: shown.longest_overdue.map(run => (number_of(run.first), number_of(run.last))),
    meetings: shown.meetings.map(it => (number_of(it.date), it.is_late, it.was_kept_apart)),
  }
}

fn compare_report(family: Woodland, diary: Diary, first: Int, last: Int) {
  period = Period { first: examples.day(written(first)), last: examples.day(written(last)) }
  shown = family.cass.send(Server.report.of_group(family.id, period))
  listed = [0, 1, 2, 3].filter(it => diary.homes[it][first..last + 1].any(home => home is not none))
  pages = listed
    .flat_map(a => listed.filter(b => a < b).map(b => diary.page_for(a, b, first, last)))
    .filter(page => page.counts[0] < page.letters.size)
  expect shown.pairs.map(page_of) == pages.sorted_by(page => -page.counts[3])

  records = listed.map(child => diary.record(child, first: first, last: last))
  expect shown.children.map(it => it.name) == listed.map(child => names[child])
  expect shown.children.map(it => (it.came, it.missed, it.kept_away)) == records
  expect shown.children.map(it => it.is_most_left_out)
    == records.map(own => records.all(it => it.1 <= own.1) and records.any(it => it.1 < own.1))
}

// The report is for all the days, and then for those from `one_end` to `other_end`.
fn check_steps(steps: [Step], one_end: Int = 15, other_end: Int = 40) {
  play(() => {
    family = Woodland()
    first_homes: List<Place?> = [:maple, :maple, :birch, :cedar]
    var diary = Diary {
      homes: first_homes.map(home => List.filled(today + 1, home)),
      lodgings: first_homes.map(place => [Lodging { place, day: 0 }]),
    }

    for step in steps {
      take_step(family, edit diary, step)
      compare(family, diary)
    }

    compare_report(family, diary, 0, today)
    compare_report(family, diary, min(one_end, other_end), max(one_end, other_end))
  })
}

test "the server agrees with a plain diary" (
  steps: Steps,
  one_end: DayNumber,
  other_end: DayNumber,
) {
  set_time_limit(5m)
  check_steps(steps, one_end: one_end, other_end: other_end)
}

test "changing one pair's terms leaves the others', and a child who returns is still kept apart" {
  check_steps([
    :set_terms(:fox, :hare, true, none, today),
    :set_terms(:otter, :fox, false, 7, today),
    :set_terms(:fox, :otter, false, 30, today),
    :set_terms(:hare, :wren, true, 3, today),
    :set_terms(:wren, :hare, false, none, today),
    :move(:hare, none, 10),
    :move(:hare, :birch, 20),
  ])
}

test "a child's earlier stays outlast more moves and a correction" {
  check_steps([
    :log(5, :fox, :otter, :otter),
    :move(:wren, :cedar, 10),
    :move(:wren, none, 20),
    :log(25, :fox, :otter, :hare),
    :move(:wren, :birch, 30),
    :save_unchanged(:wren),
  ])
}

test "Edit rewrites just the latest stay, and never records a move" {
  check_steps([
    :log(5, :fox, :hare, :hare),
    :correct_stay(:hare, :cedar, 14),
    :correct_stay(:hare, none, none),
    :correct_stay(:hare, :birch, 15),
    :correct_stay(:hare, :birch, 10),
    :move(:hare, none, 39),
    :correct_stay(:hare, none, 42),
    :correct_stay(:hare, :maple, 43),
    :correct_stay(:hare, :maple, 9),
    :correct_stay(:hare, :maple, none),
  ])
}

test "each setting's changes and corrections keep to their own days" {
  check_steps([
    :log(20, :fox, :hare, :hare),
    :log(30, :fox, :otter, :otter),
    :set_terms(:fox, :hare, true, 3, 18),
    :set_interval(5, 25),
    :set_terms(:hare, :fox, false, 3, 35),
    :correct_day(0, 17),
    :correct_day(0, 31),
    :correct_day(3, 10),
    :correct_day(2, 5),
    :move(:wren, :birch, 22),
    :set_interval(20, 25),
    :log(50, :wren, :hare, :fox),
  ])
}
