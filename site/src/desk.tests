import test_tabs { BrowserTab, css, open_tab }
import ./rules/going_away
import ./rules/offices { after_a_hand_back, bob, small_week, usual_entries }
import ./rules/roster
import ./staff {
  add_vendor, anns_station, away_box, bobs_market, click_each, open_with, pick_order, ranked, saved,
  swap_first_two,
}

with test_tabs

// A tab that the browser has frozen isn't told of another tab's save.
fn add_dee_unheard(tab: BrowserTab) -> ignorable Office {
  var entered = saved(tab)
  roster.add_vendor(edit entered, "Dee")
  tab.store(:local, "office", backup.write(entered), is_heard: false)
  entered
}

test "a tab that missed another's save catches up, and keeps what was typed for a second try" {
  tab = open_with(small_week())
  tab.click("Setup")
  theirs = add_dee_unheard(tab)
  tab.type("New vendor's name", "Eve")
  tab.click("Add")
  expect saved(tab) == theirs
  expect tab.has_text(css(".alert"), "Another tab has changed the board")
  tab.click("Add")
  expect saved(tab).vendors.map(it => it.name) == ["Ann", "Bob", "Cal", "Dee", "Eve"]
}

test "no button in a tab that's behind erases the save that it missed" {
  tab = open_with(small_week())
  tab.click("Setup")
  for length in ["3 hours", "4 hours"] { tab.type("Shortest useful block", length) }
  tab.click("Undo")
  theirs = add_dee_unheard(tab)
  buttons = each(
    "Undo",
    "Redo",
    "Close the week…/Close the week",
    "Backups/Start an empty board/Replace",
    "Edit vendor Bob/Remove",
    "Edit pitch Steps/Remove",
    "Board/Open Station, Mon 8:00–11:00/Remove",
    "Board/Draw for Cal/Add hours/Add",
    "Board/Draw for Cal/Open Station, Mon 15:00–19:00/Release for this week",
  )
  for button in buttons.split('/') { tab.click(button) }
  expect saved(tab) == theirs
  expect tab.has_text(css("body"), "Another tab has changed the board")
  tab.press("escape")
  expect tab.is_disabled("Undo") and tab.is_disabled("Redo")
}

test "no button of the issue, in a tab that's behind, erases the save that it missed" {
  tab = open_with(after_a_hand_back())
  theirs = Office { ..after_a_hand_back(), useful_length: 3 }
  tab.store(:local, "office", backup.write(theirs), is_heard: false)
  click_each(
    tab,
    each(
      "Cards/Issue the cards",
      "Cards/Settle afresh/Unfix every block",
      "Tuesday/{bobs_market}, fixed/Hand back",
      "{anns_station}, handed back/Cancel the hand-back",
    ),
  )
  expect saved(tab) == theirs and tab.has_text(css("body"), "Another tab has changed the board")
}

test "a tick in a tab that's behind doesn't erase the save that it missed" {
  tab = open_with(usual_entries())
  var theirs = usual_entries()
  going_away.go_away(edit theirs, bob)
  tab.store(:local, "office", backup.write(theirs), is_heard: false)
  tab.click(away_box)
  expect saved(tab) == theirs and tab.has_text(css("body"), "Another tab has changed the board")
  expect not tab.is_checked(away_box) and pick_order(tab) == ["Ann", "Bob", "Away", "Cal"]
}

test "two tabs keep each other's changes, and neither can undo the other's" {
  first = open_with(small_week())
  second = open_tab("/")
  second.click("Draw for Bob")
  swap_first_two(first)
  swap_first_two(second)
  expect ranked(first)[0] == "Market" and ranked(second)[0] == "Market"
  expect first.is_disabled("Undo") and not second.is_disabled("Undo")
}

test "while the browser's storage is full, changes still add up, and are saved once there's room" {
  tab = open_with(small_week())
  for (name, is_full) in [("Dee", true), ("Eve", true), ("Fay", false)] {
    tab.set_storage_full(is_full)
    add_vendor(tab, name)
  }

  expect saved(tab).vendors.map(it => it.name) == ["Ann", "Bob", "Cal", "Dee", "Eve", "Fay"]
}
