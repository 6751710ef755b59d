// A span of days.
import time { Date }

// Both days are included.
pub data Period { first: Date, last: Date }

pub fn Period.size(self) -> Int { @last.day_number() - @first.day_number() + 1 }

pub fn Period.has(self, day: Date) -> Bool { @first <= day <= @last }

pub fn Period.days(self) -> List<Date> { @first.through(@last) }
