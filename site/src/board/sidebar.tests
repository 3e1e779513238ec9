import test_tabs { BrowserTab, css }
import ../rules/office { Office }
import ../rules/offices { ann, small_week, week_with_regulars }
import ../rules/roster
import ../staff { open_with, pick_order, ranked, saved, swap_first_two, toggle_away }

with test_tabs

test "choosing a vendor lists their requests by rank" {
  tab = open_with(small_week())
  expect pick_order(tab) == ["Ann", "Bob", "Cal"]
  tab.click("Draw for Bob")
  expect ranked(tab) == ["Steps", "Refused", "Market", "Awarded"]
  tab.click("Draw for Cal")
  expect ranked(tab).is_empty()
  expect tab.texts(css(".regular :is(b, small, .badge)")) == ["Station", "Mon 15:00–19:00", "Held"]
}

test "reranking settles the week again, can be undone, and is saved" {
  tab = open_with(small_week())
  swap_first_two(tab)
  expect ranked(tab) == ["Market", "Awarded", "Station", "Refused"]
  tab.press("ctrl+z")
  expect ranked(tab) == ["Station", "Awarded", "Market", "Trimmed"] and tab.is_disabled("Undo")
  tab.click("Redo")
  tab.reload()
  expect ranked(tab) == ["Market", "Awarded", "Station", "Refused"]
}

test "a request can be dragged by its words as well as its handle" {
  tab = open_with(small_week())
  tab.point_at(css(".ranking ul"), 90.0, 20.0)
  tab.pointer_down()
  for y in [35.0, 85.0] {
    tab.point_at(css(".ranking ul"), 90.0, y)
    test_tabs.wait(300ms)
  }

  tab.pointer_up()
  expect ranked(tab)[0] == "Market" and tab.count(css("dialog")) == 0
}

test "reranking changes one vendor's list, and nothing else" {
  before = week_with_regulars()
  tab = open_with(before)
  swap_first_two(tab)
  after = saved(tab)
  expect after.requests.sorted_by(it => Int(it.vendor))
    == [1, 0, 2, 3].map(at => before.requests[at])
  expect Office { ..after, requests: before.requests } == before
}

// The label is covered when it lies just after the list.
fn says_to_scroll(tab: BrowserTab) -> Bool {
  list = tab.bounding_box(css(".pick-order ol"))
  tab.bounding_box(css(".more", text: "Scroll for more")).y < list.y + list.height - 1.0
}

test "the pick order says that it scrolls, just while there are more vendors below" {
  var entered = small_week()
  count = each(11, 24)
  for number in 3..count { roster.add_vendor(edit entered, "Vendor {number + 1}") }
  tab = open_with(entered)
  expect says_to_scroll(tab) == (count == 24)

  tab.scroll_by(css(".scroller"), 0.0, 1000.0)
  test_tabs.wait(1s)
  expect not says_to_scroll(tab)
}

test "on a phone, the Away label goes under a name, and doesn't squeeze it" {
  var entered = small_week()
  roster.rename_vendor(edit entered, ann, "Annabel")
  tab = open_with(entered)
  tab.resize(390, 800)
  toggle_away(tab, "Annabel")
  name = tab.bounding_boxes(css(".pick-order .vendor-name"))[0]
  expect tab.bounding_box(css(".pick-order .badge")).y >= name.y + name.height
}
