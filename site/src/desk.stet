// The office's entries, which are saved in the browser, and what follows from them.
import locale
import storage
import time { Date }
import ./rules/backup
import ./rules/week
import ./sample

pub var coming_monday = monday_after(Clock.now())

live store = storage.slot("office", sample.town(@coming_monday), from_text: backup.parse)

pub live office = @store.value
pub live settlement = week.settle(@office)
pub live pick_order = week.pick_order(@office)

fn monday_after(now: Moment) -> Date {
  today = locale.local_date(now) else time.date(now)
  today.monday().plus_days(7) else today.monday()
}
