import test_tabs { css }
import ../rules/offices { small_week }
import ../staff { open_with, pieces }

with test_tabs

test "the board shows who has each pitch, and who was refused" {
  tab = open_with(small_week())
  expect tab.is_visible("Week of 4 January 2027") and tab.is_visible("Too close to Steps")
  expect pieces(tab) == ["Ann 8:00–11:00", "Cal 15:00–19:00", "Bob refused"]
}

test "busy hours are marked, and so are those when a pitch too close is in use" {
  tab = open_with(small_week())
  for hour in opening..closing {
    busy = tab.count(css("[aria-label='Station on Monday'] .busy[data-hour='{hour}']"))
    shut = tab.count(css("[aria-label='Steps on Monday'] .shut[data-hour='{hour}']"))
    expect (busy == 1) == [8, 9, 16, 17].has(hour)
    expect (shut == 1) == [8, 9, 10, 15, 16, 17, 18].has(hour)
  }
}

test "a block lies over its own hours" {
  tab = open_with(small_week())
  block = tab.bounding_box("Ann, Station, Mon 8:00–11:00, awarded")
  eight = tab.bounding_box(css("[aria-label='Station on Monday'] [data-hour='8']"))
  expect (block.x - eight.x).abs() < 2.0 and (block.width - 3.0 * eight.width).abs() < 2.0
}

test "each day's button shows its awards and refusals, and opens it" {
  tab = open_with(small_week())
  expect Day.all.map(day => tab.count(css("[aria-label={day.label}] .thread i")))
    == [2, 2, 0, 0, 0, 0, 0]
  expect tab.count(css(".refusals")) == 1
    and tab.has_text(css("[aria-label=Monday] .refusals"), "1")
  tab.click("Tuesday")
  expect tab.is_visible("Tuesday 5 Jan")
  expect pieces(tab) == ["Bob 9:00–12:00", "Ann 12:00–15:00", "Ann trimmed"]
}

test "a pitch's name opens its whole week, and a day's name goes back" {
  tab = open_with(small_week())
  tab.click("Market")
  expect tab.count(css(".track")) == 7 and pieces(tab).size == 3
  expect tab.count(css("[aria-label='Market on Tuesday'] .piece")) == 3
  tab.click("Sun 10 Jan")
  expect tab.is_visible("Sunday 10 Jan") and pieces(tab).is_empty()
}

test "a miniature block lies over its own hours too" {
  tab = open_with(small_week())
  thread = tab.bounding_boxes(css("[aria-label=Monday] .thread"))[0]
  hour = thread.width / 12.0
  marks = tab.bounding_boxes(css("[aria-label=Monday] .thread i"))
  expect marks.map(it => (((it.x - thread.x) / hour).round(), (it.width / hour).round()))
    == [(1.0, 3.0), (8.0, 4.0)]
}
