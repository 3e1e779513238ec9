import test_tabs { BrowserTab, css }
import ./rules/offices { small_week }
import ./rules/roster
import ./staff { add_vendor, open_with, saved }

with test_tabs

// A tab that the browser has frozen isn't told of another tab's save.
fn add_dee_unheard(tab: BrowserTab) -> ignorable Office {
  var entered = saved(tab)
  roster.add_vendor(edit entered, "Dee")
  tab.store(:local, "office", backup.write(entered), is_heard: false)
  entered
}

test "a tab that missed another's save catches up, and keeps what was typed for a second try" {
  tab = open_with(small_week())
  tab.click("Setup")
  theirs = add_dee_unheard(tab)
  tab.type("New vendor's name", "Eve")
  tab.click("Add")
  expect saved(tab) == theirs
  expect tab.has_text(css(".alert"), "Another tab has changed the board")
  tab.click("Add")
  expect saved(tab).vendors.map(it => it.name) == ["Ann", "Bob", "Cal", "Dee", "Eve"]
}

test "no button in a tab that's behind erases the save that it missed" {
  tab = open_with(small_week())
  tab.click("Setup")
  for length in ["3 hours", "4 hours"] { tab.type("Shortest useful block", length) }
  tab.click("Undo")
  theirs = add_dee_unheard(tab)
  buttons = each(
    "Undo",
    "Redo",
    "Close the week…/Close the week",
    "Backups/Start an empty board/Replace",
    "Edit vendor Bob/Remove",
    "Edit pitch Steps/Remove",
    "Board/Open Station, Mon 8:00–11:00/Remove",
    "Board/Draw for Cal/Add hours/Add",
    "Board/Draw for Cal/Open Station, Mon 15:00–19:00/Release for this week",
  )
  for button in buttons.split('/') { tab.click(button) }
  expect saved(tab) == theirs
  expect tab.has_text(css("body"), "Another tab has changed the board")
  tab.press("escape")
  expect tab.is_disabled("Undo") and tab.is_disabled("Redo")
}

test "while the browser's storage is full, changes still add up, and are saved once there's room" {
  tab = open_with(small_week())
  for (name, is_full) in [("Dee", true), ("Eve", true), ("Fay", false)] {
    tab.set_storage_full(is_full)
    add_vendor(tab, name)
  }

  expect saved(tab).vendors.map(it => it.name) == ["Ann", "Bob", "Cal", "Dee", "Eve", "Fay"]
}
