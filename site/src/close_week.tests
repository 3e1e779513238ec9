import test_tabs { css }
import ./rules/offices { recorded_days, small_week, with_a_doubled_record }
import ./staff { close_week, open_with, pick_order, pieces, saved }

with test_tabs

test "whoever missed out picks first next week, and wins" {
  tab = open_with(small_week())
  close_week(tab)
  expect tab.is_visible("Week of 11 January 2027")
    and tab.is_visible("Bob has first pick in the new week.")
  expect pick_order(tab) == ["Bob", "Ann", "Cal"]
  expect pieces(tab) == ["Cal 15:00–19:00", "Ann refused", "Bob 9:00–12:00"]

  tab.click("Close the week…")
  tab.click("Keep everyone's requests")
  tab.click("Close the week")
  expect pieces(tab) == ["Cal 15:00–19:00"]
  expect tab.texts(css(".pick-order small")) == ["0.0 h a week", "1.0 h a week", "2.0 h a week"]
  tab.click("Shares")
  expect tab.texts(css(".past b")) == ["0", "0", "2", "0", "2", "2"]
  expect tab.texts(css(".past small"))[..2] == ["4 Jan", "11 Jan"]
}

test "an office with a doubled record opens as it is, and closing that week replaces both" {
  doubled = with_a_doubled_record()
  tab = open_with(doubled)
  tab.click("Shares")
  expect tab.texts(css(".past small"))[..3] == ["1 Mar", "8 Mar", "8 Mar"]

  close_week(tab)
  closed = saved(tab)
  expect recorded_days(closed) == [1, 8] and closed.history[0] == doubled.history[0]

  // Ann had won two of the three, so the board that was closed gave the station to Bob.
  expect closed.history[1].shares.map(it => (closed.vendor_name(it.vendor), it.busy))
    == [("Ann", 0), ("Bob", 3)]
}
