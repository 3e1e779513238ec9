import test_tabs { open_tab }
import ./rules/calendar
import ./rules/offices { small_week }
import ./staff { carry_to_laptop, click_each, open_backup, open_with, pieces, set_date }

with test_tabs

test "a backup carries the board to another browser" {
  tab = open_with(small_week())
  other = carry_to_laptop(tab)
  expect pieces(other) == pieces(tab)
  click_each(other, "Backups/Download a backup")
  expect other.downloads()[0].body == tab.downloads()[0].body
}

test "a file that isn't a backup changes nothing" {
  tab = open_with(small_week())
  open_backup(tab, "[1, 2]")
  expect tab.is_visible("That file isn't a backup that this page can read.")
    and tab.is_disabled("Undo")
}

test "an office starts from nothing and makes its first award" {
  tab = open_tab("/")
  tab.click("Start your own")
  tab.click("Replace")
  expect not tab.is_visible("Start your own") and tab.is_disabled("Close the week…")
  for screen in ["Turns", "Shares", "Cards", "Board"] { tab.click(screen) }
  tab.click("Add pitches and vendors")
  tab.type("New vendor's name", "Jo")
  tab.click("Add")
  tab.click("Add a pitch")
  tab.type("Name", "Pier")
  tab.click("Save")
  set_date(tab, "2027-06-03")
  tab.click("Board")
  tab.click("Add hours")
  tab.click("Add")
  expect tab.is_visible("Week of 31 May 2027") and pieces(tab) == ["Jo 7:00–9:00"]
}

test "a backup that was edited into something the page couldn't have made isn't opened" {
  var entered = small_week()
  calendar.close_week(edit entered, true)
  (sound, damaged) = each(
    ("2027-01-11", "2027-01-13"),
    (`["monday",8]`, `["monday",19]`),
    (`"vendor":1,"hours"`, `"vendor":15,"hours"`),
    (`"hours":6,"busy":2`, `"hours":6,"busy":20`),
    (`"next_id":15`, `"next_id":9223372036854775807`),
  )
  tab = open_with(small_week())
  open_backup(tab, backup.write(entered).replace(sound, damaged))
  expect tab.is_visible("That file isn't a backup that this page can read.")
}
