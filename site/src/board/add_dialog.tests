import test_tabs
import ../rules/offices { small_week }
import ../staff { open_with, pieces }

with test_tabs

test "regular hours are added on every ticked day, or on none if one clashes" {
  tab = open_with(small_week())
  tab.click("Station")
  tab.click("Regular")
  tab.click("Add hours")
  tab.click("Fri")
  tab.type("From", "12:00")
  tab.type("Until", "16:00")
  tab.click("Add")
  expect tab.is_visible("Cal is the regular at Station, Mon 15:00–19:00.") and pieces(tab).size == 2
  tab.type("Until", "15:00")
  tab.click("Add")
  expect pieces(tab) == ["Ann 8:00–11:00", "Ann 12:00–15:00", "Cal 15:00–19:00", "Ann 12:00–15:00"]
  tab.click("Undo")
  expect pieces(tab).size == 2
}

test "a request needs a day, and the board turns to it" {
  tab = open_with(small_week())
  tab.click("Draw for Cal")
  tab.click("Add hours")
  tab.click("Mon")
  tab.click("Add")
  expect tab.is_visible("Tick at least one day.")
  tab.click("Sat")
  tab.click("Add")
  expect tab.is_visible("Saturday 9 Jan") and pieces(tab) == ["Cal 7:00–9:00"]
}
