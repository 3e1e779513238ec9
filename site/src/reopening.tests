// What the question before reopening a week has to say.
import test_tabs { BrowserTab, css, open_tab }
import ./rules/blocks { VendorId }
import ./rules/calendar
import ./rules/going_away
import ./rules/issuing
import ./rules/offices { after_closing, ann, bob, cal, date, usual_entries }
import ./staff { close_week, open_issued, open_with, saved, set_date, toggle_away }

with test_tabs

const board_may_differ = "Fixed blocks, hand-backs and that week's “Away” ticks won't come back, so the board may differ from the cards."

// A toast is drawn inside whatever dialog is open, and may name a vendor.
fn question(tab: BrowserTab) -> Text { tab.texts(css("dialog > p")).join("") }

test "the question says that the cards may differ, and who'll be away" {
  tab = open_issued(usual_entries())
  close_week(tab)
  is_ticked = each(true, false)
  if is_ticked { toggle_away(tab, "Ann") }
  before = saved(tab)

  set_date(tab, "2027-03-08")
  expect question(tab).contains("1 closed week will be forgotten.")
  expect question(tab).contains(board_may_differ)
  expect question(tab).contains("Ann will be away in the reopened week") == is_ticked
  expect ["Ann", "Bob", "Cal"].count(it => question(tab).contains(it))
    == if is_ticked { 1 } else { 0 }
  tab.click("Cancel")
  expect saved(tab) == before
}

test "whatever the office, the question tells just what a yes goes on to do" {
  set_time_limit(120s)
  (is_own_week, is_issued) = (each(false, true), each(false, true))
  away: List<VendorId> = each([], [bob], [cal, ann])
  var entered = usual_entries()
  calendar.close_week(edit entered, true)
  if is_own_week { entered.monday = date(8) }
  for vendor in away { going_away.go_away(edit entered, vendor) }
  if is_issued { issuing.issue_cards(edit entered) }

  tab = open_with(entered)
  set_date(tab, "2027-03-10")
  said = question(tab)
  tab.click("Reopen")
  reopened = saved(tab)
  expect said.contains(board_may_differ) != reopened.is_issued()
  expect said.contains("away in the reopened week") != reopened.ground.away.is_empty()
  for vendor in reopened.vendors {
    expect said.contains(vendor.name) == reopened.ground.is_away(vendor.id)
  }
}

test "the question goes when another tab changes who's ticked, since it named them" {
  (tab, other) = (open_with(after_closing(1)), open_tab("/"))
  for _ in ["tick", "untick"] {
    set_date(tab, "2027-03-08")
    expect tab.is_visible("Reopen")
    other.click("Away this week")
    expect not tab.is_visible("Reopen")
  }
}

test "leaving an issued week for one that was never closed says nothing of reopening" {
  tab = open_issued(usual_entries())
  tab.click("Away this week")
  set_date(tab, "2027-04-05")
  expect question(tab).contains("ends the issue")
  expect not question(tab).contains(board_may_differ) and not question(tab).contains("Ann")
}
