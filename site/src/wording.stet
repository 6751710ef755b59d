// Phrases that several screens use.
import locale
import time
import ../../share/period { Period }
import ../../src/overview { ShownClock, Status }
import ../../src/pair_record { DayKind }

pub fn days(count: Int) -> Text { count.with_noun("day", "days") }

pub fn weekday_and_date(day: time.Date) -> Text {
  "{locale.date(day, :weekday)}, {locale.date(day, :month_and_day)}"
}

pub fn span(period: Period) -> Text {
  if period.first == period.last { return locale.date(period.first) }
  "{locale.date(period.first)} to {locale.date(period.last)}"
}

pub fn how_often(interval: Int) -> Text {
  if interval == 1 { return "every day" }
  if interval == 7 { return "every week" }
  if interval % 7 == 0 { "every {interval / 7} weeks" } else { "every {interval} days" }
}

expect [1, 7, 10, 14].map(how_often)
  == ["every day", "every week", "every 10 days", "every 2 weeks"]

pub table status_label(status: Status) -> Str {
  :overdue    => "Overdue"
  :due_soon   => "Due soon"
  :on_track   => "On track"
  :same_home  => "Share a home"
  :kept_apart => "Kept apart"
}

pub table kind_of_day(kind: DayKind) -> Str {
  :not_both_in_group => "Not both in the group"
  :kept_apart        => "Kept apart"
  :same_home         => "Sharing a home"
  :overdue           => "Overdue"
  :on_time           => "On time"
}

pub fn clock_text(clock: ShownClock) -> Text {
  timing = clock.timing else return status_label(clock.status)
  match timing.days_left {
    0 => "Due today"
    1 => "Due tomorrow"
    left if left < 0 => "{days(-left)} overdue"
    left => "Due in {days(left)}"
  }
}

pub fn to_review(count: Int) -> Text {
  "{count.with_noun("flagged visit", "flagged visits")} awaiting review"
}
