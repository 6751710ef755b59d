// A sibling group: one family's children, and what has been arranged for them.
import time
import tzdata

// A form shows the message that follows each `where`.
pub type CodeName = Text
  where not it.is_blank() and it.char_count() <= 30, "Enter a code name of up to 30 characters."

// The most days that should pass between one visit and the next.
pub type Interval = Int where 1 <= it <= 365, "Enter a number of days from 1 to 365."

pub data Group {
  name: CodeName,
  caseworker_id: Text,
  interval: Interval,
  zone: Text,  // The time zone where the children live, which says when their day ends.
}

pub fn Group.date_at(self, now: Moment) -> time.Date {
  zone = tzdata.load(@zone) else panic("a zone is checked before it's saved")
  zone.to_local(now).date
}
