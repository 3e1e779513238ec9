// Who picks first when vendors are level, but have different numbers of recorded weeks.
import test_tabs { BrowserTab, css }
import ./march { cal, date, with_requests }
import ./rules/edits
import ./rules/helpers { ann, bob, market, span, station }
import ./rules/office { Office }
import ./rules/roster
import ./rules/standing { PastWeek, Share }
import ./scene { click_each, open_with }
import ./staff { add_hours, board }

with test_tabs

const morning = span(8, 11)

fn close_week(tab: BrowserTab) { click_each(tab, "Close the week…/Close the week") }

fn pick_order(tab: BrowserTab) -> List<Text> { tab.texts(css(".pick-order .vendor-name")) }

fn ann_and_bob() -> Office {
  var entered = with_requests([])
  roster.remove_vendor(edit entered, cal)
  entered
}

test "a week away doesn't put a vendor ahead of one who always fared as well" {
  set_time_limit(120s)
  var entered = ann_and_bob()
  edits.set_busy(edit entered, market, morning, true)
  edits.add_block(edit entered, :regular, ann, station, morning)
  edits.add_block(edit entered, :regular, bob, market, morning)
  tab = open_with(entered)
  close_week(tab)
  click_each(tab, "Draw for Bob/Away this week")
  for _ in 0..7 {
    close_week(tab)
    expect pick_order(tab) == ["Ann", "Bob"]
  }

  for name in ["Bob", "Ann"] {
    click_each(tab, "Tuesday/Draw for {name}")
    add_hours(tab, "Library", "10:00", "13:00")
  }

  expect board(tab).last() == "Ann, Library, Tue 10:00–13:00, awarded"
}

test "a week away doesn't put a vendor behind one who always missed out as they did" {
  var entered = with_requests([(ann, station, morning), (bob, station, morning)])
  edits.add_block(edit entered, :regular, cal, station, morning)
  tab = open_with(entered)
  close_week(tab)
  click_each(tab, "Draw for Ann/Away this week")
  close_week(tab)
  expect pick_order(tab) == ["Ann", "Bob", "Cal"]
}

test "a vendor's earliest recorded week stands in for one that they lack" {
  (busy, first) = each((1, "Ann"), (5, "Bob"))
  anns = Share { vendor: ann, hours: 5, busy: 3, missed: 0 }
  var entered = ann_and_bob()
  for weeks_ago in reverse 1..=5 {
    shares: List<Share> = if weeks_ago == 5 {
      [Share { ..anns, busy }]
    } else {
      [anns, Share { ..anns, vendor: bob }]
    }

    monday = date(8).plus_days(-7 * weeks_ago) else panic("it's only a few weeks back")
    entered.history.push(PastWeek { monday, shares })
  }

  expect pick_order(open_with(entered))[0] == first
}
