// A sibling group: one family's children, and what has been arranged for them.
import time
import tzdata

// A form shows the message that follows each `where`.
pub type CodeName = Text
  where not it.is_blank() and it.char_count() <= 30, "Enter a code name of up to 30 characters."

// The most days that should pass between one visit and the next.
pub type Interval = Int where 1 <= it <= 365, "Enter a number of days from 1 to 365."

// The lower limit catches a year that was typed with two digits.
pub type Day = time.Date where it.year >= 2000, "Enter a date in the year 2000 or later."

pub data Home { id: Text, name: CodeName, caregiver_ids: List<Text> }

// Where a child has lived from one day on. There's no home once they've left the group.
pub data Stay { home_id: Text?, since: Day }

// A child is never deleted, so that old visits keep their names. `earlier` is oldest first.
pub data Child { id: Text, name: CodeName, stay: Stay, earlier: List<Stay> = [] }

// Two children, in either order.
pub data Pair { first_id: Text, second_id: Text }

// A pair who should meet more or less often than the rest.
pub data Pace { pair: Pair, interval: Interval }

// One of the three settings whose changes have dates, with a value for it.
pub type Setting =
  | interval(Interval)
  | own_interval(pair: Pair, interval: Interval?)
  | order(pair: Pair, is_apart: Bool)

// A group holds its present settings, so a change keeps the one that it replaced. A setting that
// has never changed then counts for all days.
pub data Change { since: Day, was: Setting }

pub data Group {
  name: CodeName,
  caseworker_id: Text,
  interval: Interval,
  zone: Text,  // The time zone where the children live, which says when their day ends.
  homes: List<Home> = [],
  children: List<Child> = [],
  kept_apart: List<Pair> = [],
  paces: List<Pace> = [],
  changes: List<Change> = [],  // In the order that they were saved.
}

pub fn Group.date_at(self, now: Moment) -> time.Date {
  zone = tzdata.load(@zone) else panic("a zone is checked before it's saved")
  zone.to_local(now).date
}

pub fn Group.is_lived_in(self, home: Home) -> Bool {
  @children.any(child => child.stay.home_id == home.id)
}

// Whether one of these children lives in this person's home now.
pub fn Group.is_in_care_of(self, user_id: Str) -> Bool {
  claim result == (any home in @homes {
    home.caregiver_ids.has(user_id) and (any child in @children { child.stay.home_id == home.id })
  })

  @homes.any(home => home.caregiver_ids.has(user_id) and @is_lived_in(home))
}

// Everyone in whose home one of these children lives now.
pub fn Group.caregivers_of(self, child_ids: [Text]) -> Set<Text> {
  claim every id: Text { result.has(id) == @expects(child_ids, id) }

  children = @children.filter(child => child_ids.has(child.id))
  homes = @homes.filter(home => children.any(child => child.stay.home_id == home.id))
  Set.of(homes.flat_map(home => home.caregiver_ids))
}

pub spec fn Group.expects(self, child_ids: [Text], caregiver_id: Str) -> Bool {
  any home in @homes {
    home.caregiver_ids.has(caregiver_id)
      and (any child in @children { child_ids.has(child.id) and child.stay.home_id == home.id })
  }
}

// ## Children

pub fn Child.stays(self) -> List<Stay> { @earlier + [@stay] }

// The day that they were first listed as living somewhere. An earlier release could correct a first
// stay to have no home.
pub fn Child.listed_since(self) -> time.Date {
  spec stays = @earlier + [@stay]
  claim every at, stay in stays {
    if stay.home_id is not none and (every sooner in 0..at { stays[sooner].home_id is none }) {
      result == stay.since
    }
  }

  (@earlier.first_where(stay => stay.home_id is not none) else @stay).since
}

// Where they lived on the night before this day.
pub fn Child.home_before(self, day: time.Date) -> Text? {
  spec stays = @earlier + [@stay]
  claim if every stay in stays { stay.since >= day } { result is none }
  claim every at, stay in stays {
    if stay.since < day and (every later in at + 1..stays.size { stays[later].since >= day }) {
      result == stay.home_id
    }
  }

  if @stay.since < day { return @stay.home_id }
  (try @earlier.last_where(stay => stay.since < day)).home_id
}

// Whether a stay in some home had begun by this day, and no later one had.
pub fn Child.was_in_group(self, day: time.Date) -> Bool {
  spec stays = @earlier + [@stay]
  claim result == (any at, stay in stays {
    stay.home_id is not none
      and stay.since <= day
      and (every later in at + 1..stays.size { stays[later].since > day })
  })

  @home_on(day) is not none
}

// Where they lived at the end of this day.
pub fn Child.home_on(self, day: time.Date) -> Text? {
  spec stays = @earlier + [@stay]
  claim if every stay in stays { stay.since > day } { result is none }
  claim every at, stay in stays {
    if stay.since <= day and (every later in at + 1..stays.size { stays[later].since > day }) {
      result == stay.home_id
    }
  }

  if @stay.since <= day { return @stay.home_id }
  (try @earlier.last_where(stay => stay.since <= day)).home_id
}

pub fn Child.has_left(self) -> Bool { @stay.home_id is none }

pub fn Child.lives_with(self, other: Child) -> Bool {
  not @has_left() and @stay.home_id == other.stay.home_id
}

pub fn Group.child(self, id: Str) -> Child? {
  claim (result is not none) == (any child in @children { child.id == id })

  @children.first_where(child => child.id == id)
}

pub fn Group.current_children(self) -> List<Child> {
  claim result == @children.filter(child => child.stay.home_id is not none)

  @children.filter(child => not child.has_left())
}

// These are in the group's order, whatever the order of the ids.
pub fn Group.names_of(self, ids: [Text]) -> List<Text> {
  @children.filter(child => ids.has(child.id)).map(child => Text(child.name))
}

// ## Pairs

pub fn Pair.is_of(self, a: Str, b: Str) -> Bool {
  (@first_id == a and @second_id == b) or (@first_id == b and @second_id == a)
}

pub fn Pair.is_among(self, ids: [Text]) -> Bool { ids.has(@first_id) and ids.has(@second_id) }

pub fn Group.name_pair(self, pair: Pair) -> Text {
  @names_of([pair.first_id, pair.second_id]).join(" and ")
}

// Each pair of the children who haven't left, once.
pub fn Group.pairs(self) -> List<(Child, Child)> {
  spec everyone = @current_children()
  claim every a in everyone {
    every b in everyone { a == b or result.has((a, b)) or result.has((b, a)) }
  }

  claim every pair in result { everyone.has(pair.0) and everyone.has(pair.1) }

  // That leaves no room for a pair to be listed twice, or a child with themselves.
  claim 2 * result.size == everyone.size * (everyone.size - 1)

  children = @current_children()
  var pairs = List<(Child, Child)>()
  for at, first in children {
    invariant 2 * pairs.size == at * (2 * children.size - at - 1)
    invariant every i in 0..at {
      every j in i + 1..children.size { pairs.has((children[i], children[j])) }
    }

    for second in children[at + 1..] { pairs.push((first, second)) }
  }

  pairs
}

pub fn Group.keeps_apart(self, a: Str, b: Str) -> Bool {
  claim result
    == (@kept_apart.has(Pair { first_id: a, second_id: b })
      or @kept_apart.has(Pair { first_id: b, second_id: a }))

  @kept_apart.any(pair => pair.is_of(a, b))
}

fn Group.set_apart(edit self, pair: Pair, is_apart: Bool) {
  claim @keeps_apart(pair.first_id, pair.second_id) == is_apart

  // A decision about one pair never lets another pair meet.
  claim every other: Pair {
    pair.is_of(other.first_id, other.second_id)
      or @kept_apart.has(other) == (old @kept_apart).has(other)
  }

  claim identical(self, Group { ..old self, kept_apart: @kept_apart })

  @kept_apart.retain(other => not other.is_of(pair.first_id, pair.second_id))
  if is_apart { @kept_apart.push(pair) }
}

pub fn Group.own_interval(self, a: Str, b: Str) -> Interval? {
  spec pair = Pair { first_id: a, second_id: b }
  spec reversed = Pair { first_id: b, second_id: a }
  spec theirs = @paces.filter(pace => pace.pair == pair or pace.pair == reversed)
  claim result == theirs.first()?.interval

  @paces.first_where(pace => pace.pair.is_of(a, b))?.interval
}

// ## Changes

// Whether they're the same setting, whatever their values.
pub fn Setting.is_like(self, other: Setting) -> Bool {
  match (self, other) {
    (:interval(_), :interval(_)) => true
    (:own_interval(pair, _), :own_interval(theirs, _)) | (:order(pair, _), :order(theirs, _)) =>
      pair.is_of(theirs.first_id, theirs.second_id)
    else => false
  }
}

// That setting, with the value that it has now.
pub fn Group.present(self, setting: Setting) -> Setting {
  match setting {
    :interval(_) => :interval(@interval)
    :own_interval(pair, _) => :own_interval(pair, @own_interval(pair.first_id, pair.second_id))
    :order(pair, _) => :order(pair, @keeps_apart(pair.first_id, pair.second_id))
  }
}

pub fn Group.set(edit self, setting: Setting, since: Day) {
  claim @present(setting) == setting

  // Today's decision never rewrites an earlier day, for any pair.
  claim every a: Text {
    every b: Text {
      every day: time.Date {
        if day < since {
          @kept_apart_on(a, b, day) == (old self).kept_apart_on(a, b, day)
            and @interval_on(a, b, day) == (old self).interval_on(a, b, day)
        }
      }
    }
  }

  @changes.push(Change { since, was: @present(setting) })
  match setting {
    :interval(interval) => @interval = interval
    :own_interval(pair, own) => {
      @paces.retain(pace => not pace.pair.is_of(pair.first_id, pair.second_id))
      if own is some(interval) { @paces.push(Pace { pair, interval }) }
    }
    :order(pair, is_apart) => @set_apart(pair, is_apart)
  }
}

// A day had what the first change after it replaced. With no such change, that still applies.
pub fn Group.kept_apart_on(self, a: Str, b: Str, day: time.Date) -> Bool {
  next =
    @changes.first_where(it => it.since > day and it.was is :order(pair, _) and pair.is_of(a, b))
  if next?.was is some(:order(_, was_apart)) { was_apart } else { @keeps_apart(a, b) }
}

// The pair's own interval on that day, or else the group's.
pub fn Group.interval_on(self, a: Str, b: Str, day: time.Date) -> Interval {
  @own_interval_on(a, b, day) else @group_interval_on(day)
}

// The days on which a change to the group's interval, or to this pair's own, took effect.
pub fn Group.interval_change_days(self, a: Str, b: Str) -> List<time.Date> {
  // On any other day, their interval is the day before's.
  claim every day: time.Date {
    every eve: time.Date {
      if eve.day_number() + 1 == day.day_number() and not result.has(day) {
        @interval_on(a, b, day) == @interval_on(a, b, eve)
      }
    }
  }

  @changes
    .filter(it => it.was is :interval(_) or (it.was is :own_interval(pair, _) and pair.is_of(a, b)))
    .map(it => it.since)
}

fn Group.own_interval_on(self, a: Str, b: Str, day: time.Date) -> Interval? {
  next = @changes.first_where(
    it => it.since > day and it.was is :own_interval(pair, _) and pair.is_of(a, b)
  )
  if next?.was is some(:own_interval(_, was)) { was } else { @own_interval(a, b) }
}

fn Group.group_interval_on(self, day: time.Date) -> Interval {
  next = @changes.first_where(it => it.since > day and it.was is :interval(_))
  if next?.was is some(:interval(was)) { was } else { @interval }
}
