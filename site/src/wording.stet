// Phrases that several screens use.

pub fn days(count: Int) -> Text { count.with_noun("day", "days") }

pub fn how_often(interval: Int) -> Text {
  if interval == 1 { return "every day" }
  if interval == 7 { return "every week" }
  if interval % 7 == 0 { "every {interval / 7} weeks" } else { "every {interval} days" }
}

expect [1, 7, 10, 14].map(how_often)
  == ["every day", "every week", "every 10 days", "every 2 weeks"]
