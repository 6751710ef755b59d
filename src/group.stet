// A sibling group: one family's children, and what has been arranged for them.
import time
import tzdata

// A form shows the message that follows each `where`.
pub type CodeName = Text
  where not it.is_blank() and it.char_count() <= 30, "Enter a code name of up to 30 characters."

// The most days that should pass between one visit and the next.
pub type Interval = Int where 1 <= it <= 365, "Enter a number of days from 1 to 365."

// The lower limit catches a year that was typed with two digits.
pub type Day = time.Date where it.year >= 2000, "Enter a date in the year 2000 or later."

pub data Home { id: Text, name: CodeName, caregiver_ids: List<Text> }

// Where a child has lived from one day on. There's no home once they've left the group.
pub data Stay { home_id: Text?, since: Day }

// A child is never deleted, so that old visits keep their names. `earlier` is oldest first.
pub data Child { id: Text, name: CodeName, stay: Stay, earlier: List<Stay> = [] }

pub data Group {
  name: CodeName,
  caseworker_id: Text,
  interval: Interval,
  zone: Text,  // The time zone where the children live, which says when their day ends.
  homes: List<Home> = [],
  children: List<Child> = [],
}

pub fn Group.date_at(self, now: Moment) -> time.Date {
  zone = tzdata.load(@zone) else panic("a zone is checked before it's saved")
  zone.to_local(now).date
}

pub fn Group.is_lived_in(self, home: Home) -> Bool {
  @children.any(child => child.stay.home_id == home.id)
}

// Whether one of these children lives in this person's home now.
pub fn Group.is_in_care_of(self, user_id: Str) -> Bool {
  claim result == (any home in @homes {
    home.caregiver_ids.has(user_id) and (any child in @children { child.stay.home_id == home.id })
  })

  @homes.any(home => home.caregiver_ids.has(user_id) and @is_lived_in(home))
}

pub fn Child.stays(self) -> List<Stay> { @earlier + [@stay] }
