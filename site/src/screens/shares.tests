import test_tabs { css }
import ../rules/calendar
import ../rules/edits
import ../rules/offices { market, small_office, small_week, span }
import ../staff { open_with }

with test_tabs

test "the shares count what was given, and the bars are to scale" {
  var entered = small_week()

  // Bob has one of these hours and Ann three, though she asked for all four.
  edits.set_busy(edit entered, market, span(11, 15, day: :tuesday), true)
  tab = open_with(entered)
  tab.click("Shares")
  expect tab.is_visible("8 busy hours are given out this week, counting regulars' hours.")
  expect tab.texts(css("tbody .vendor-name")) == ["Ann", "Bob", "Cal"]
  expect tab.texts(css(".figure")) == ["5 h · 63%", "1 h · 13%", "2 h · 25%"]
  expect tab.texts(css(".ribbon b")) == ["63%", "13%", "25%"]
  expect tab.texts(css("tbody tr > :nth-child(4)")) == ["6", "3", "4"]
  expect tab.texts(css("tbody tr > :nth-child(5)")) == ["2", "3", "0"]
  for drawing in [".ribbon div", ".groove i"] {
    widths = tab.bounding_boxes(css(drawing)).map(it => it.width)
    expect widths.map(it => (it / widths[1]).to_fixed(1)) == ["5.0", "1.0", "2.0"]
  }
}

test "with no busy hours, every share is nothing" {
  tab = open_with(small_office())
  tab.click("Shares")
  expect tab.texts(css(".figure")) == ["0 h · 0%", "0 h · 0%", "0 h · 0%"]
}

test "only the four weeks that set the pick order are shown, with a dash for one away" {
  var entered = small_week()
  for _ in 0..5 { calendar.close_week(edit entered, false) }
  tab = open_with(entered)
  tab.click("Shares")
  expect tab.texts(css("tbody tr > :nth-child(2)")) == ["1", "2", "3"]
  expect tab.texts(css(".past b")).join("") == "––––––––2222"
  expect tab.texts(css(".past small"))[0] == "11 Jan"
}
