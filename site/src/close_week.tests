import test_tabs { css, open_tab, role }
import ./rules/offices { small_week }
import ./staff { close_week, open_with, pick_order, pieces }

with test_tabs

test "whoever missed out picks first next week, and wins" {
  tab = open_with(small_week())
  close_week(tab)
  expect tab.is_visible("Week of 11 January 2027")
    and tab.is_visible("Bob has first pick in the new week.")
  expect pick_order(tab) == ["Bob", "Ann", "Cal"]
  expect pieces(tab) == ["Cal 15:00–19:00", "Ann refused", "Bob 9:00–12:00"]

  tab.click("Close the week…")
  tab.click("Keep everyone's requests")
  tab.click("Close the week")
  expect pieces(tab) == ["Cal 15:00–19:00"]
  expect tab.texts(css(".pick-order small")) == ["0.0 h a week", "1.0 h a week", "2.0 h a week"]
  tab.click("Shares")
  expect tab.texts(css(".past b")) == ["0", "0", "2", "0", "2", "2"]
  expect tab.texts(css(".past small"))[..2] == ["4 Jan", "11 Jan"]
}

test "two tabs can't both close the same week" {
  first = open_with(small_week())
  second = open_tab("/")
  for tab in [first, second] { tab.click("Close the week…") }
  expect second.count(role(:dialog)) == 1
  first.click("Close the week")
  expect second.count(role(:dialog)) == 0 and second.is_visible("Week of 11 January 2027")
}
