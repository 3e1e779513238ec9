// What makes an office "another one".
//
// An id only means something in the office that gave it out. So each office has an edition, which
// edits keep and a replacement changes. Undo and redo bring an edition back with its office.
// dialogs.stet closes every dialog when the edition changes.
import ./rules/office { Office }

// The sample town that stands in for a lost save is another office than the one that was lost.
pub fn of_sample(is_first_visit: Bool) -> Int {
  if is_first_visit { 0 } else { new_edition() }
}

// Whether opening this office in place of the one that's shown would change anything.
pub fn is_another(opened: Office, shown: Office) -> Bool {
  Office { ..opened, next_id: shown.next_id, edition: shown.edition } != shown
}

pub fn as_new(opened: Office) -> Office { Office { ..opened, edition: new_edition() } }

// An edition only means something in this browser.
pub fn for_backup(entered: Office) -> Office { Office { ..entered, edition: 0 } }

// Within an edition, not even an undo frees an id. Otherwise a form in a tab that missed the undo
// could change the id's next holder.
pub fn keep_ids_used(edit entered: Office, shown: Office) {
  if entered.edition == shown.edition { entered.next_id = max(entered.next_id, shown.next_id) }
}

// A count wouldn't do, since undoing a replacement would take the count back too.
fn new_edition() -> Int { 1 + Random.below(1 << 52) }
