// What becomes of a form that's left open while another tab changes the office.
import widgets/toasts
import ./desk

// Every form draws this. It closes the form once what it was opened for has gone, or the office has
// been replaced.
pub view CloseWhenGone(is_gone: Bool = false, on.close) {
  var opened_in = desk.office.edition

  task close_form {
    run while is_gone or desk.office.edition != @opened_in

    say_closed()
    on.close()
  }
}

// A tab that was behind only finds out when Save is pressed, which mustn't seem to have worked.
pub fn say_closed() {
  toasts.show("The form closed without saving, since what it was for has been removed or replaced.")
}

// Brings a field of an open form up to date, after its saved value went from `was` to `now`.
// Otherwise saving the form would undo another tab's edit. What the person has changed is kept.
pub fn follow<T: Equal + Copy>(edit field: T, was: T, take now: T) {
  if field == was { field = now }
}
