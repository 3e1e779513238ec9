// How dates and numbers are written on the page.
import time { Date }
import zone
import ./rules/hours { Day }

pub fn short_date(date: Date) -> Text { zone.format("%-d %b", date.start_of_day()) }

pub fn date_of(day: Day, monday: Date) -> Text {
  monday.plus_days(Int(day)).map(short_date) else ""
}

pub fn week_of(monday: Date) -> Text { zone.format("Week of %-d %B %Y", monday.start_of_day()) }

pub fn cards_marked(count: Int) -> Text {
  "{count.with_noun("card is", "cards are")} marked for reprinting"
}

pub fn average(total: Int, count: Int) -> Text { (F64(total) / F64(max(count, 1))).to_fixed(1) }

expect date_of(:sunday, Date { year: 2026, month: 12, day: 28 }) == "3 Jan"
