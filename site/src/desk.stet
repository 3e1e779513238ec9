// The office's entries, which are saved in the browser, and what follows from them.
import locale
import storage
import time { Date }
import extra/undo
import ./rules/backup
import ./rules/office { Office }
import ./rules/week
import ./sample

pub var coming_monday = monday_after(Clock.now())

var history = undo.History<Office>.new(max_steps: 100)

// Undoing after another tab's change would erase that tab's work.
live store = storage.slot(
  "office",
  sample.town(@coming_monday),
  from_text: backup.parse,
  on.outside_change: @history.clear(),
)

pub live office = @store.value
pub live settlement = week.settle(@office)
pub live pick_order = week.pick_order(@office)
pub live is_unreadable = @store.is_unreadable
pub live can_undo = @history.can_undo()
pub live can_redo = @history.can_redo()

// Whatever a handler does, the office that it leaves would be read back after a reload.
tested claim backup.parse(backup.write(@office)) == @office

// Makes one step that can be undone. If it fails, nothing is changed.
pub fn change<E>(make_change: fn(edit Office) fails E) fails E {
  var entered = copy @office
  make_change(edit entered)
  if entered == @office { return }
  @history.record(@office)
  @store.set(entered)
}

pub fn step_back() {
  var entered = copy @office
  if @history.undo(edit entered) { @store.set(entered) }
}

pub fn step_forward() {
  var entered = copy @office
  if @history.redo(edit entered) { @store.set(entered) }
}

fn monday_after(now: Moment) -> Date {
  today = locale.local_date(now) else time.date(now)
  today.monday().plus_days(7) else today.monday()
}
