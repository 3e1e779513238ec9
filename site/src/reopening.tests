// What the question before reopening a week has to say.
import test_tabs { BrowserTab, css }
import ./march { usual_entries }
import ./scene { click_each, saved }
import ./staff { open_issued, set_date }

with test_tabs

const board_may_differ = "Fixed blocks, hand-backs and that week's “Away” ticks won't come back, so the board may differ from the cards."

fn question(tab: BrowserTab) -> Text { tab.texts(css("dialog")).join("") }

test "the question says that the cards may differ, and who'll be away" {
  tab = open_issued(usual_entries())
  click_each(tab, "Close the week…/Close the week")
  is_ticked = each(true, false)
  if is_ticked { click_each(tab, "Draw for Ann/Away this week") }
  before = saved(tab)

  set_date(tab, "2027-03-08")
  expect question(tab).contains("1 closed week will be forgotten.")
  expect question(tab).contains(board_may_differ)
  expect question(tab).contains("Ann will be away in the reopened week") == is_ticked
  expect ["Ann", "Bob", "Cal"].count(it => question(tab).contains(it))
    == if is_ticked { 1 } else { 0 }
  tab.click("Cancel")
  expect saved(tab) == before
}
