import test_tabs { css }
import ../rules/offices { regular_hours, small_week, week_with_regulars }
import ../staff { open_with, pieces, saved }

with test_tabs

const bobs_refusal = "Bob, Steps, Mon 9:00–12:00, refused"

test "a refused block says why" {
  tab = open_with(small_week())
  tab.click(bobs_refusal)
  expect tab.has_text(css(".notice"), "Choice 1, heard in round 1")
  expect tab.texts(css(".reasons li")) == [
    "It's too close to Station 8:00–11:00, which Ann has by an earlier pick (1st, to Bob's 2nd).",
    "The longest stretch left was 11:00–12:00, short of the 2 hours that count as useful.",
  ]
}

test "released hours go to whoever asked, until they're taken back" {
  tab = open_with(small_week())
  tab.click(bobs_refusal)
  tab.type("From", "16:00")
  tab.type("Until", "18:00")
  tab.click("Save")
  before = pieces(tab)
  expect before == ["Ann 8:00–11:00", "Cal 15:00–19:00", "Bob refused"]
  tab.click("Cal, Station, Mon 15:00–19:00, regular")
  tab.click("Release for this week")
  tab.click("Close")
  expect pieces(tab) == ["Ann 8:00–11:00", "Cal released", "Bob 16:00–18:00"]
  tab.click("Cal, Station, Mon 15:00–19:00, released")
  tab.click("Take them back")
  tab.click("Close")
  expect pieces(tab) == before
}

test "backward hours are refused, and a form that's left is forgotten" {
  tab = open_with(small_week())
  tab.click(bobs_refusal)
  tab.type("From", "12:00")
  tab.click("Save")
  expect tab.is_visible("The hours have to end after they start.")
  tab.press("escape")
  expect tab.is_disabled("Undo")
  tab.click(bobs_refusal)
  expect tab.value("From") == "9"
}

test "releasing, moving and removing one regular's hours leave the others' alone" {
  others: List<Text> = [
    "Bob, Market, Mon 7:00–9:00, released",
    "Cal, Station, Mon 15:00–19:00, held",
  ]
  tab = open_with(week_with_regulars())
  tab.click("Open Market, Mon 12:00–14:00")
  tab.click("Release for this week")
  expect regular_hours(saved(tab)) == ["Ann, Market, Mon 12:00–14:00, released"] + others

  tab.type("Pitch", "Steps")
  tab.type("Day", "Friday")
  tab.type("Until", "16:00")
  tab.click("Save")
  expect regular_hours(saved(tab)) == ["Ann, Steps, Fri 12:00–16:00, released"] + others

  tab.click("Open Steps, Fri 12:00–16:00")
  tab.click("Remove")
  expect regular_hours(saved(tab)) == others
  expect saved(tab).requests == small_week().requests
}

test "regular hours can't be moved onto another regular's, even released ones" {
  tab = open_with(week_with_regulars())
  tab.click("Open Market, Mon 12:00–14:00")
  tab.type("From", "8:00")
  tab.click("Save")
  expect tab.is_visible("Bob is the regular at Market, Mon 7:00–9:00.")
  expect saved(tab) == week_with_regulars()
}
