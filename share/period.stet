// A span of days, and which ones a report may cover.
import calls
import time { Date }

const usual_days = 180
const max_days = 731  // Two years, with a leap day.

// Both days are included.
pub data Period { first: Date, last: Date }

pub fn Period.size(self) -> Int { @last.day_number() - @first.day_number() + 1 }

pub fn Period.has(self, day: Date) -> Bool { @first <= day <= @last }

pub fn Period.days(self) -> List<Date> { @first.through(@last) }

pub fn usual(today: Date) -> Period {
  Period { first: today.plus_days(1 - usual_days) else panic("it's after 2000"), last: today }
}

pub fn Period.check(self, today: Date) {
  if @last < @first {
    fail calls.invalid("The last day can't be before the first.")
  }

  if @last > today { fail calls.invalid("The last day can't be after today.") }
  if @size() > max_days {
    fail calls.invalid("A report can cover up to {max_days} days.")
  }
}
