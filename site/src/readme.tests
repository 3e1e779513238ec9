// The example in README.md, step by step. Change the two together.
import test_tabs { open_tab }
import ./staff {
  add_hours, add_vendor, anns_station, board, bobs_station, click_each, close_week, pick_order,
  ranked, set_date, shares, turns,
}

with test_tabs

test "the README's week runs as shown, from an empty board to issued cards and a closed week" {
  set_time_limit(120s)
  tab = open_tab("/")
  click_each(tab, "Start your own/Replace")

  for name in ["Ann", "Bob", "Cal"] { add_vendor(tab, name) }
  for name in ["Station", "Market"] {
    tab.click("Add a pitch")
    tab.type("Name", name)
    tab.click("Save")
  }

  set_date(tab, "2027-03-08")

  tab.click("Board")
  for (choices, pitch, from, until) in [
    ("Busy", "Station", "8:00", "11:00"),
    ("Draw for Cal/Regular", "Market", "8:00", "12:00"),
    ("Draw for Ann/Request", "Station", "8:00", "11:00"),
    ("Draw for Bob/Request", "Station", "8:00", "11:00"),
    ("Draw for Bob/Request", "Market", "10:00", "15:00"),
  ] {
    click_each(tab, choices)
    add_hours(tab, pitch, from, until)
  }

  (cals_hours, bobs_hours) = ("Cal, Market, Mon 8:00–12:00", "Bob, Market, Mon 12:00–15:00")
  expect board(tab) == ["{anns_station}, awarded", "{cals_hours}, regular", "{bobs_hours}, awarded"]
  expect ranked(tab) == ["Station", "Refused", "Market", "Trimmed"]
  expect turns(tab).has("Ann has Station 8:00–11:00 by an earlier pick (1st, to Bob's 2nd).")
  expect shares(tab, "Ann")[1] == "3 h · 100%"

  click_each(tab, "Cards/Print 3 cards/Issue the cards")
  expect board(tab) == ["{anns_station}, fixed", "{cals_hours}, regular", "{bobs_hours}, fixed"]

  close_week(tab)
  expect tab.is_visible("Week of 15 March 2027") and pick_order(tab) == ["Bob", "Cal", "Ann"]
  expect board(tab)[0] == "{bobs_station}, awarded"
}
