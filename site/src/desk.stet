// The office's entries, which are saved in the browser, and what follows from them.
import locale
import storage
import time { Date }
import extra/undo
import widgets/toasts
import ./editions
import ./rules/backup
import ./rules/blocks { BlockId, VendorId }
import ./rules/calendar
import ./rules/edits { Objection }
import ./rules/fates { Fate }
import ./rules/issuing
import ./rules/office { Office }
import ./rules/reprints
import ./rules/roster
import ./rules/week
import ./sample

pub var coming_monday = monday_after(Clock.now())

var history = undo.History<Office>.new(max_steps: 100)

var sample_edition = editions.of_sample(Storage.get(:local, "office") is none)

// Undoing after another tab's change would erase that tab's work.
live store = storage.slot(
  "office",
  Office { ..sample.town(@coming_monday), edition: @sample_edition },
  from_text: backup.parse,
  on.outside_change: @history.clear(),
)

pub live office = @store.value
pub live settlement = week.settle(@office)
pub live request_fates = fates.all(@office, @settlement.decisions)
pub live marked = reprints.marked(@office, @settlement.awards)
pub live pick_order = week.pick_order(@office)
pub live is_unreadable = @store.is_unreadable
pub live can_undo = @history.can_undo()
pub live can_redo = @history.can_redo()

// A tab keeps the last office that it could read, if the saved text is damaged while it's open. A
// change to the sample town that couldn't be saved doesn't make that the person's own.
pub live has_own_office = @store.found is not none and not (@store.has_failed and @office.is_sample)

// Whatever a handler does, the office that it leaves is read back from a backup or a reload.
tested claim backup.parse_file(backup.write(@office)) == @office

// This is none for regular hours, and for a request that has gone.
pub fn fate_of(request: BlockId) -> Fate? {
  @request_fates.first_where(it => it.request.id == request)
}

// Returns the unreadable texts that saves have set aside, oldest first. The slot keeps them under
// "office.unread", "office.unread.2" and so on.
pub fn texts_set_aside() -> List<Text> {
  keys = Storage.keys(:local).filter(it => it.starts_with("office.unread"))
  keys.sorted_by(it => it.size).filter_map(it => Storage.get(:local, it))
}

// Returns the text that `is_unreadable` is about. A save that this tab missed may have set it
// aside.
pub fn unreadable_text() -> Text? {
  if Storage.get(:local, "office") is some(text) and backup.parse(text) is none { return text }
  texts_set_aside().last()
}

// This tab may not have heard of another's save. What the person asked for was then about an office
// that's gone, so the tab only catches up.
fn save(take entered: Office) {
  shown = copy @office
  editions.keep_ids_used(edit entered, shown)
  is_up_to_date = @store.change(newest => {
    if newest != shown { return false }
    newest = copy entered
    true
  })

  if not is_up_to_date {
    fail Objection { message: "Another tab has changed the board. Check it, and then try again." }
  }
}

// Makes one step that can be undone. If it fails, nothing is changed.
fn take_step(make_change: fn(edit Office) fails Objection) {
  before = copy @office
  var entered = copy before
  make_change(edit entered)
  if entered == before { return }
  save(entered)
  @history.record(before)
}

// Makes an everyday edit, as one step.
pub fn change(make_change: fn(edit Office) fails Objection) {
  take_step(entered => keeping_promises(edit entered, make_change))
}

// Past weeks decide first pick, so no everyday edit may change them. Nor may it end the issue, or
// touch a fixed block but to hand it back or remove its request or pitch. This is proved of each
// edit that any control passes to `change`.
fn keeping_promises(edit entered: Office, make_change: fn(edit Office) fails Objection) {
  claim entered.history == old entered.history
  claim entered.is_issued() or not (old entered).is_issued()
  claim every it in old entered.ground.fixed {
    entered.ground.fixed.has(it)
      or entered.ground.handed_back.has(it.block)
      or entered.requests.all(request => request.id != it.block.id)
      or entered.pitches.all(pitch => pitch.id != it.block.pitch)
  }

  // Nor may it fix a block without saying why.
  claim every it in entered.ground.fixed {
    (old entered).ground.fixed.has(it) or it.explanation is not none
  }

  make_change(edit entered)
}

// This is for a control that has no form to show an objection in.
pub fn change_or_warn(make_change: fn(edit Office) fails Objection) {
  change(entered => make_change(edit entered)) catch objection { warn(objection) }
}

// This isn't an everyday edit, since it takes away fixed blocks.
pub fn settle_afresh() {
  take_step(entered => issuing.settle_afresh(edit entered)) catch objection { warn(objection) }
}

// These four, with undo and redo, are the only ways to change a past week.

pub fn close_week(keeps_requests: Bool) {
  take_step(entered => calendar.close_week(edit entered, keeps_requests))
}

pub fn go_to_week(monday: Date) {
  take_step(entered => calendar.go_to_week(edit entered, monday)) catch objection {
    warn(objection)
  }
}

pub fn remove_vendor(id: VendorId) {
  take_step(entered => roster.remove_vendor(edit entered, id)) catch objection { warn(objection) }
}

pub fn replace_office(replacement: Office) {
  // A backup of the very same office replaces nothing. Giving it a new edition would close every
  // tab's forms, and leave a step to undo that changes nothing.
  if not editions.is_another(replacement, @office) { return }

  take_step(entered => entered = editions.as_new(replacement)) catch objection { warn(objection) }
}

pub fn step_back() {
  var entered = copy @office
  if @history.undo(edit entered) {
    save(entered) catch objection { warn(objection) }
  }
}

pub fn step_forward() {
  var entered = copy @office
  if @history.redo(edit entered) {
    save(entered) catch objection { warn(objection) }
  }
}

fn warn(objection: Objection) { toasts.show(objection.message, kind: :warning) }

fn monday_after(now: Moment) -> Date {
  today = locale.local_date(now) else time.date(now)
  today.monday().plus_days(7) else today.monday()
}
