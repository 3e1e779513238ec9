// A dialog may be left open while another tab changes the office, and has to go once it's out of
// date. A form draws `CloseWhenGone`. A question that an action asks by `dialog.confirm` has
// `WithdrawQuestion` drawn while that action runs. No dialog needs a task of its own, or to look at
// the office's edition.
import widgets/toasts
import ./desk

// Closes a dialog once what it was opened for has gone, or the office has been replaced.
pub view CloseWhenGone(is_gone: Bool = false, is_quiet: Bool = false, on.close) {
  var opened_in = desk.office.edition

  task close_dialog {
    run while is_gone or desk.office.edition != @opened_in

    // A tab that was behind only finds out when Save is pressed, which mustn't seem to have worked.
    if not is_quiet {
      toasts.show(
        "The form closed without saving, since what it was for has been removed or replaced."
      )
    }

    on.close()
  }
}

// `about` has the facts that the question rests on, since a yes mustn't count once they've changed.
// Nothing was typed, so the question goes without a word. `on.close` has to stop its action.
pub view WithdrawQuestion<T: Equal + Copy + Owned>(about: T, on.close) {
  var when_asked = about

  <CloseWhenGone is_gone={about != @when_asked} is_quiet={true} on.close={on.close()}/>
}

// Brings a field of an open form up to date, after its saved value went from `was` to `now`.
// Otherwise saving the form would undo another tab's edit. What the person has changed is kept.
pub fn follow<T: Equal + Copy>(edit field: T, was: T, take now: T) {
  if field == was { field = now }
}
