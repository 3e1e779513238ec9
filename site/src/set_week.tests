// Setting the date, which may reopen a closed week or leave an issued one.
import random
import test_tabs { BrowserTab, css }
import ./rules/blocks { VendorId }
import ./rules/calendar
import ./rules/going_away
import ./rules/issuing
import ./rules/office { Office }
import ./rules/offices {
  after_closing, ann, bob, cal, date, recorded_days, usual_entries, with_a_doubled_record,
}
import ./staff {
  anns_station, board, bobs_market, bobs_station, cals_market, cals_station, click_each, close_week,
  early_station, gained, hand_back, lost, marks, open_and_close_twice, open_issued, open_with,
  pick_order, pieces, saved, set_date, toggle_away,
}

with test_tabs

const board_may_differ = "Fixed blocks, hand-backs and that week's “Away” ticks won't come back, so the board may differ from the cards."

// A toast is drawn inside whatever dialog is open, and may name a vendor.
fn question(tab: BrowserTab) -> Text { tab.texts(css("dialog > p")).join("") }

test "setting the date back asks first, and then forgets those weeks in one step" {
  tab = open_and_close_twice()
  closed = saved(tab)
  expect recorded_days(closed) == [8, 15]

  set_date(tab, "2027-03-10")
  expect tab.has_text(css("dialog"), "2 closed weeks will be forgotten.")
  expect tab.has_text(css("dialog"), "Releases and cleared requests won't come back.")
  tab.click("Cancel")
  expect tab.is_visible("Week of 22 March 2027") and saved(tab) == closed

  set_date(tab, "2027-03-10")
  click_each(tab, "Reopen/Board")
  expect tab.is_visible("Week of 8 March 2027") and saved(tab) == after_closing(0)
  expect pieces(tab) == ["Ann 8:00–11:00", "Bob refused"]

  tab.click("Undo")
  expect tab.is_visible("Week of 22 March 2027") and saved(tab) == closed
}

test "reopening keeps the earlier weeks, and a date after every record asks nothing" {
  tab = open_and_close_twice()
  set_date(tab, "2027-03-15")
  expect tab.has_text(css("dialog"), "1 closed week will be forgotten.")
  click_each(tab, "Reopen/Board")
  expect saved(tab) == after_closing(1) and pieces(tab) == ["Bob 8:00–11:00", "Ann refused"]

  close_week(tab)
  expect recorded_days(saved(tab)) == [8, 15]
  for day in ["2027-04-05", "2027-03-22"] {
    set_date(tab, day)
    expect tab.count(css("dialog")) == 0
    expect "{saved(tab).monday}" == day and saved(tab).history == after_closing(2).history
  }
}

test "the board's own week can be reopened, and its two records count as one week" {
  tab = open_with(with_a_doubled_record())
  click_each(tab, "Setup/Set")
  expect tab.has_text(css("dialog"), "1 closed week will be forgotten.")
  tab.click("Reopen")
  expect recorded_days(saved(tab)) == [1] and tab.is_visible("Week of 8 March 2027")
}

test "however the date moves, the records are of earlier weeks than the board's, and one each" {
  set_time_limit(120s)
  var moves = random.new(each(1, 2, 3))
  tab = open_with(after_closing(2))
  for _ in 0..25 {
    if moves.below(2) == 0 { close_week(tab) } else { set_date(tab, "{date(1 + moves.below(31))}") }

    if tab.is_visible("Reopen") { tab.click("Reopen") }
    entered = saved(tab)
    mondays = entered.history.map(it => it.monday) + [entered.monday]
    for at in 1..mondays.size { expect mondays[at - 1] < mondays[at] }
  }
}

test "setting the date leaves a tick alone" {
  set_time_limit(120s)
  tab = open_with(usual_entries())
  toggle_away(tab, "Ann")
  set_date(tab, "2027-04-05")
  expect tab.is_visible("Week of 5 April 2027") and pick_order(tab) == ["Ann", "Away", "Bob", "Cal"]
  expect board(tab) == ["{bobs_station}, awarded", "{cals_market}, awarded"]
}

test "leaving an issued week asks first, and then ends the issue in one step" {
  set_time_limit(120s)
  tab = open_issued(usual_entries())
  hand_back(tab, anns_station)
  before = saved(tab)
  set_date(tab, "2027-04-05")
  expect tab.has_text(css("dialog"), "This week is issued.")
  tab.click("Cancel")
  expect saved(tab) == before

  click_each(tab, "Set/End the issue")
  expect tab.is_visible("Week of 5 April 2027") and not tab.is_visible("Cards issued")
  expect board(tab) == ["{anns_station}, awarded", "{bobs_market}, awarded"]
  expect saved(tab) == Office { ..usual_entries(), monday: saved(tab).monday }
  expect marks(tab).is_empty()

  tab.click("Undo")
  expect tab.is_visible("Week of 8 March 2027") and saved(tab) == before
  expect board(tab) == ["{cals_station}, awarded", "{bobs_market}, fixed"]
  expect tab.is_visible("{anns_station}, handed back")
  expect marks(tab) == [lost("Ann", early_station), gained("Cal", early_station)]
}

test "setting the date within the issued week asks nothing, and keeps the issue" {
  tab = open_issued(usual_entries())
  issued = saved(tab)
  set_date(tab, "2027-03-14")
  expect tab.count(css("dialog")) == 0 and saved(tab) == issued
}

test "going back from an issued week asks once, about the records and the issue" {
  tab = open_issued(after_closing(2))
  set_date(tab, "2027-03-15")
  expect tab.has_text(css("dialog"), "1 closed week will be forgotten.")
  expect tab.has_text(css("dialog"), "Leaving it ends the issue")
  tab.click("Reopen")
  expect saved(tab) == after_closing(1)
}

test "reopening the board's own week keeps its issue" {
  tab = open_issued(with_a_doubled_record())
  issued = saved(tab)
  click_each(tab, "Setup/Set")
  expect not tab.has_text(css("dialog"), "ends the issue")
  tab.click("Reopen")
  expect saved(tab) == Office { ..issued, history: issued.history[..1] }
}

test "the question says that the cards may differ, and who'll be away" {
  tab = open_issued(usual_entries())
  close_week(tab)
  is_ticked = each(true, false)
  if is_ticked { toggle_away(tab, "Ann") }
  before = saved(tab)

  set_date(tab, "2027-03-08")
  expect question(tab).contains("1 closed week will be forgotten.")
  expect question(tab).contains(board_may_differ)
  expect question(tab).contains("Ann will be away in the reopened week") == is_ticked
  expect ["Ann", "Bob", "Cal"].count(it => question(tab).contains(it))
    == if is_ticked { 1 } else { 0 }
  tab.click("Cancel")
  expect saved(tab) == before
}

test "whatever the office, the question tells just what a yes goes on to do" {
  set_time_limit(120s)
  (is_own_week, is_issued) = (each(false, true), each(false, true))
  away: List<VendorId> = each([], [bob], [cal, ann])
  var entered = usual_entries()
  calendar.close_week(edit entered, true)
  if is_own_week { entered.monday = date(8) }
  for vendor in away { going_away.go_away(edit entered, vendor) }
  if is_issued { issuing.issue_cards(edit entered) }

  tab = open_with(entered)
  set_date(tab, "2027-03-10")
  said = question(tab)
  tab.click("Reopen")
  reopened = saved(tab)
  expect said.contains(board_may_differ) != reopened.is_issued()
  expect said.contains("away in the reopened week") != reopened.ground.away.is_empty()
  for vendor in reopened.vendors {
    expect said.contains(vendor.name) == reopened.ground.is_away(vendor.id)
  }
}

test "leaving an issued week for one that was never closed says nothing of reopening" {
  tab = open_issued(usual_entries())
  tab.click("Away this week")
  set_date(tab, "2027-04-05")
  expect question(tab).contains("ends the issue")
  expect not question(tab).contains(board_may_differ) and not question(tab).contains("Ann")
}
