import test_tabs { BrowserTab, css, open_blank_tab, role }
import ../rules/backup
import ../rules/offices { small_week }
import ../staff { open_with, pieces }

with test_tabs

fn track_of(pitch: Str) -> Text { css("[aria-label='{pitch} on Monday']") }

fn middle_of(hour: Int, tab: BrowserTab) -> F64 {
  tab.bounding_box(track_of("Market")).width * (F64(hour) - 6.5) / 12.0
}

fn begin_drag(tab: BrowserTab, pitch: Str, first: Int, last: Int) {
  tab.point_at(track_of(pitch), middle_of(first, tab), 25.0)
  tab.pointer_down()
  tab.point_at(track_of(pitch), middle_of(last, tab), 25.0)
}

fn drag(tab: BrowserTab, pitch: Str, first: Int, last: Int) {
  begin_drag(tab, pitch, first, last)
  tab.pointer_up()
}

test "a drag draws a request, and the same drag again is turned down" {
  tab = open_with(small_week())
  drag(tab, "Market", 15, 13)
  expect pieces(tab).last() == "Ann 13:00–16:00"
  drag(tab, "Market", 15, 13)
  expect tab.is_visible("Ann has already asked for Market, Mon 13:00–16:00.")
  expect pieces(tab).size == 4
}

test "a drag can start on a block without opening it, and a click still does" {
  tab = open_with(small_week())
  drag(tab, "Station", 16, 13)
  expect tab.count(role(:dialog)) == 0
  tab.click("Ann, Station, Mon 13:00–17:00, trimmed")
  expect tab.count(role(:dialog)) == 1 and tab.is_visible("Remove")
}

test "Escape drops a drag" {
  tab = open_with(small_week())
  begin_drag(tab, each("Market", "Station"), 16, 13)
  expect tab.texts(css(".sketch")) == ["13:00–17:00"]
  tab.press("escape")
  tab.pointer_up()
  expect tab.count(css(".sketch")) == 0
    and tab.count(role(:dialog)) == 0
    and tab.is_disabled("Undo")
}

test "a click on an empty hour opens the form there" {
  tab = open_with(small_week())
  drag(tab, "Market", 18, 18)
  tab.click("Add")
  expect tab.is_visible("Ann, Market, Mon 18:00–19:00, awarded")
}

test "busy hours are painted on and off" {
  tab = open_with(small_week())
  tab.click("Busy")
  drag(tab, "Market", 10, 14)
  tab.click("Not busy")
  drag(tab, "Market", 13, 16)
  expect tab.count(css("[aria-label='Market on Monday'] .busy")) == 3
}

test "a finger draws too, unless the browser takes it away to scroll" {
  tab = open_blank_tab()
  tab.add_touch_screen()
  tab.store(:local, "office", backup.write(small_week()))
  tab.visit("/")
  tab.finger_down(track_of("Market"), middle_of(12, tab), 25.0)
  tab.finger_move(track_of("Market"), middle_of(14, tab), 25.0)
  is_taken = each(false, true)
  if is_taken { tab.cancel_touch() } else { tab.finger_up() }
  expect pieces(tab).has("Ann 12:00–15:00") == not is_taken
  expect tab.count(css(".sketch")) == 0
}
