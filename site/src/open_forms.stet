// Brings a field of an open form up to date, after its saved value went from `was` to `now`.
// Otherwise saving the form would undo another tab's edit. What the person has changed is kept.
pub fn follow<T: Equal + Copy>(edit field: T, was: T, take now: T) {
  if field == was { field = now }
}
