// How dates, numbers and lists are written on the page.
import time { Date }
import zone
import ./hours { Day }

pub fn short_date(date: Date) -> Text { zone.format("%-d %b", date.start_of_day()) }

pub fn date_of(day: Day, monday: Date) -> Text {
  monday.plus_days(Int(day)).map(short_date) else ""
}

pub fn week_of(monday: Date) -> Text { zone.format("Week of %-d %B %Y", monday.start_of_day()) }

pub fn cards_marked(count: Int) -> Text {
  "{count.with_noun("card is", "cards are")} marked for reprinting"
}

pub fn average(total: Int, count: Int) -> Text { (F64(total) / F64(max(count, 1))).to_fixed(1) }

pub fn ordinal(number: Int) -> Text {
  if 11 <= number % 100 <= 13 { return "{number}th" }
  match number % 10 {
    1 => "{number}st"
    2 => "{number}nd"
    3 => "{number}rd"
    else => "{number}th"
  }
}

pub fn listed(names: [Text]) -> Text {
  if names.size < 2 { return names.join("") }
  "{names[..names.size - 1].join(", ")} and {names[names.size - 1]}"
}
