import test_tabs { css, wait }
import ../rules/offices { small_week }
import ../staff { open_with, pieces }

with test_tabs

test "the replay hears one request at a time, and follows it to its day" {
  tab = open_with(small_week())
  tab.click("Watch it settle")
  expect pieces(tab) == ["Cal 15:00–19:00", "Ann waiting", "Bob waiting"]
  wait(3s)
  expect pieces(tab) == ["Ann 8:00–11:00", "Cal 15:00–19:00", "Bob waiting"]
  tab.click("Pause")
  wait(10s)
  expect tab.is_visible("1 of 4")
  tab.type("Requests heard", "3")
  expect pieces(tab) == ["Bob 9:00–12:00", "Ann waiting"]
  expect tab.has_text(css(".commentary"), "Round 1: Bob asks for Market, Tue 9:00–12:00")
  tab.click("Play")
  wait(10s)
  expect tab.is_visible("4 of 4") and tab.is_visible("Play")
}

test "a change, or leaving the board, ends the replay" {
  tab = open_with(small_week())
  tab.click("Draw for Cal")
  tab.click("Watch it settle")
  expect tab.is_visible("Done")
  for button in each(["Add hours", "Add"], ["Cards", "Board"]) { tab.click(button) }
  wait(10s)
  expect not tab.is_visible("Done") and pieces(tab).has("Bob refused")
}
