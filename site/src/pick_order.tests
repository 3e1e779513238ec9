// Who picks first when vendors are level, but have different numbers of recorded weeks.
import test_tabs
import ./rules/edits
import ./rules/office { Office }
import ./rules/offices { ann, bob, cal, date, market, monday_morning, station, with_requests }
import ./rules/roster
import ./rules/standing { PastWeek, Share }
import ./staff { add_hours, board, click_each, close_week, open_with, pick_order, toggle_away }

with test_tabs

fn ann_and_bob() -> Office {
  var entered = with_requests([])
  roster.remove_vendor(edit entered, cal)
  entered
}

test "a week away doesn't put a vendor ahead of one who always fared as well" {
  set_time_limit(120s)
  var entered = ann_and_bob()
  edits.set_busy(edit entered, market, monday_morning, true)
  edits.add_block(edit entered, :regular, ann, station, monday_morning)
  edits.add_block(edit entered, :regular, bob, market, monday_morning)
  tab = open_with(entered)
  close_week(tab)
  toggle_away(tab, "Bob")
  for _ in 0..7 {
    close_week(tab)
    expect pick_order(tab) == ["Ann", "Bob"]
  }

  for name in ["Bob", "Ann"] {
    click_each(tab, "Tuesday/Draw for {name}")
    add_hours(tab, "Library", "10:00", "13:00")
  }

  expect board(tab).last() == "Ann, Library, Tue 10:00–13:00, awarded"
}

test "a week away doesn't put a vendor behind one who always missed out as they did" {
  var entered = with_requests([(ann, station, monday_morning), (bob, station, monday_morning)])
  edits.add_block(edit entered, :regular, cal, station, monday_morning)
  tab = open_with(entered)
  close_week(tab)
  toggle_away(tab, "Ann")
  close_week(tab)
  expect pick_order(tab) == ["Ann", "Bob", "Cal"]
}

test "a vendor's earliest recorded week stands in for one that they lack" {
  (busy, first) = each((1, "Ann"), (5, "Bob"))
  anns = Share { vendor: ann, hours: 5, busy: 3, missed: 0 }
  var entered = ann_and_bob()
  for weeks_ago in reverse 1..=5 {
    shares: List<Share> = if weeks_ago == 5 {
      [Share { ..anns, busy }]
    } else {
      [anns, Share { ..anns, vendor: bob }]
    }

    monday = date(8).plus_days(-7 * weeks_ago) else panic("it's only a few weeks back")
    entered.history.push(PastWeek { monday, shares })
  }

  expect pick_order(open_with(entered))[0] == first
}
