// A vendor's week away.
import test_tabs { css, open_tab }
import ./rules/edits
import ./rules/office { Office }
import ./rules/offices {
  ann, bob, cal, library, market, monday_morning, span, station, tuesday_midday, usual_entries,
  with_requests,
}
import ./staff {
  add_hours, anns_market, anns_station, away_box, board, bobs_market, bobs_station, cals_market,
  cals_station, card, carry_to_laptop, click_each, close_week, early_station, gained, hand_back,
  issue, lost, marks, open_issued, open_with, pick_order, pieces, saved, set_date, shares,
  toggle_away, turns,
}

with test_tabs

const early_library = "Library, Mon 8:00–11:00"

// Cal is the regular at the library on Monday, and Ann asks for those hours.
fn with_cal_at_the_library() -> Office {
  var entered = with_requests([(ann, library, monday_morning)])
  edits.add_block(edit entered, :regular, cal, library, monday_morning)
  entered
}

test "an away vendor keeps their place and misses nothing, and each tick is one step" {
  set_time_limit(120s)
  tab = open_with(usual_entries())
  toggle_away(tab, "Ann")
  expect board(tab) == ["{bobs_station}, awarded", "{cals_market}, awarded"]
  expect pick_order(tab) == ["Ann", "Away", "Bob", "Cal"]
  expect tab.texts(css(".request :is(.place, b, .badge)")) == ["1", "Station", "Away"]
  expect shares(tab, "Ann") == ["1", "0 h · 0%", "0", "0"]
  expect card(tab, "Ann") == ["Away this week"]

  toggle_away(tab, "Ann")
  expect board(tab) == ["{anns_station}, awarded", "{bobs_market}, awarded"]
  expect saved(tab) == usual_entries() and not tab.is_checked(away_box)

  tab.press_in(away_box, "ctrl+z")
  expect tab.is_checked(away_box) and pick_order(tab) == ["Ann", "Away", "Bob", "Cal"]
  tab.click("Undo")
  expect saved(tab) == usual_entries() and tab.is_disabled("Undo")
}

test "closing records nothing for an away vendor, and clears the tick" {
  set_time_limit(120s)
  tab = open_with(usual_entries())
  toggle_away(tab, "Ann")
  close_week(tab)
  expect saved(tab).history[0].shares.map(it => (it.vendor, it.hours, it.busy, it.missed))
    == [(bob, 3, 3, 3), (cal, 3, 0, 3)]
  expect tab.is_visible("Week of 15 March 2027") and not tab.is_checked(away_box)
  expect pick_order(tab) == ["Cal", "Ann", "Bob"]
  expect board(tab) == ["{anns_station}, awarded", "{cals_market}, awarded"]
}

test "an away vendor is nobody's rival" {
  set_time_limit(120s)
  tab = open_with(with_requests([
    (ann, station, monday_morning),
    (ann, market, tuesday_midday),
    (bob, market, tuesday_midday),
    (cal, station, monday_morning),
  ]))
  expect board(tab) == ["{anns_station}, awarded", "{bobs_market}, awarded"]
  toggle_away(tab, "Cal")
  expect board(tab) == ["{anns_station}, awarded", "{anns_market}, awarded"]
  tab.click("Tuesday")
  expect tab.is_visible("{bobs_market}, refused")
  expect turns(tab).has(
    "Given in full. No other vendor's request could have had those hours, so it didn't use up a turn."
  )
}

test "an away regular's hours count as released, and a separate release outlasts the tick" {
  set_time_limit(120s)
  var entered = with_cal_at_the_library()
  edits.add_block(edit entered, :request, ann, library, span(8, 11, day: :tuesday))
  edits.add_block(edit entered, :regular, cal, library, span(8, 11, day: :tuesday))
  edits.set_released(edit entered, entered.ground.regulars[1].block.id, true)
  next_day = "Library, Tue 8:00–11:00"
  tab = open_with(entered)
  toggle_away(tab, "Cal")
  expect board(tab) == ["Ann, {early_library}, awarded", "Ann, {next_day}, awarded"]
  expect tab.texts(css(".regular .badge")) == ["Away", "Released"]
  expect card(tab, "Cal") == ["Away this week"]

  if each(true, false) {
    toggle_away(tab, "Cal")
    expect board(tab) == ["Cal, {early_library}, regular", "Ann, {next_day}, awarded"]
  } else {
    close_week(tab)
    expect board(tab) == ["Cal, {early_library}, regular", "Cal, {next_day}, regular"]
  }
}

test "what's drawn while away waits for the vendor, after a reload, in a tab or in a backup" {
  set_time_limit(120s)
  (tab, other) = (open_with(with_requests([(bob, market, tuesday_midday)])), open_tab("/"))
  toggle_away(tab, "Ann")
  click_each(tab, "Tuesday/Regular")
  add_hours(tab, "Market", "10:00", "13:00")
  click_each(tab, "Monday/Request")
  add_hours(tab, "Station", "8:00", "11:00")
  tab.reload()
  laptop = carry_to_laptop(tab)
  for each_tab in [tab, other, laptop] {
    expect board(each_tab) == ["{bobs_market}, awarded"] and each_tab.is_checked(away_box)
  }

  toggle_away(other, "Ann")
  expect board(tab) == ["{anns_station}, awarded", "{anns_market}, regular"]
  tab.click("Tuesday")
  expect tab.is_visible("{bobs_market}, refused") and not tab.is_checked(away_box)
}

test "going away from an issued week marks the cards, and coming straight back clears them" {
  set_time_limit(120s)
  tab = open_issued(with_cal_at_the_library())
  toggle_away(tab, "Cal")
  expect board(tab) == ["Ann, {early_library}, awarded"]
  expect marks(tab) == [gained("Ann", early_library), lost("Cal", early_library)]
  toggle_away(tab, "Cal")
  expect board(tab) == ["Cal, {early_library}, regular"] and marks(tab).is_empty()
}

test "going away hands back the vendor's fixed blocks, and moves nobody else's" {
  set_time_limit(120s)
  tab = open_issued(usual_entries())
  issued = saved(tab)
  expect tab.is_visible("Ticking this hands back their fixed blocks.")
  toggle_away(tab, "Ann")
  expect board(tab) == ["{cals_station}, awarded", "{bobs_market}, fixed"]
  expect marks(tab) == [lost("Ann", early_station), gained("Cal", early_station)]
  expect card(tab, "Ann") == ["Away this week"]

  match each("undo", "untick", "leave the week") {
    "undo" => {
      tab.click("Undo")
      expect saved(tab) == issued
    }
    "untick" => {
      toggle_away(tab, "Ann")
      expect board(tab) == ["{anns_station}, awarded", "{bobs_market}, fixed"]
      expect marks(tab).is_empty()
    }
    else => {
      set_date(tab, "2027-04-05")
      tab.click("End the issue")
      expect board(tab) == ["{bobs_station}, awarded", "{cals_market}, awarded"]
      toggle_away(tab, "Ann")
      expect saved(tab) == Office { ..usual_entries(), monday: saved(tab).monday }
    }
  }
}

test "a regular can't come back to hours that have been fixed for someone else" {
  set_time_limit(120s)
  tab = open_with(with_cal_at_the_library())
  toggle_away(tab, "Cal")
  issue(tab)
  issued = saved(tab)
  toggle_away(tab, "Cal")
  expect tab.has_text(css("body"), "Ann has a fixed block at {early_library}.")
  expect tab.is_checked(away_box) and saved(tab) == issued

  hand_back(tab, "Ann, {early_library}")
  toggle_away(tab, "Cal")
  expect board(tab) == ["Cal, {early_library}, regular"]
}

test "Turns says who's away, lists their requests by rank, and names none of them as a rival" {
  tab = open_with(usual_entries())
  toggle_away(tab, "Cal")
  unheard = "Cal is away this week, so this request isn't heard, and doesn't count as missed."
  said = turns(tab)
  expect said[3] == "Given in full. It was contested by Bob, so it used up a turn."
  expect said[said.size - 7..]
    == [away_box, "Cal", "Market, Tue 10:00–13:00", unheard, "Cal", early_station, unheard]
  expect tab.is_visible("All 5") and tab.is_visible("Awarded 2") and tab.is_visible("Refused 1")
  expect tab.texts(css(".round .badge")) == ["Awarded", "Refused", "Awarded", "Away", "Away"]
}

test "a regular's blocks and Turns say that they're away, though they've asked for nothing" {
  tab = open_with(with_cal_at_the_library())
  toggle_away(tab, "Cal")
  expect pieces(tab) == ["Ann 8:00–11:00", "Cal away"]
  tab.click("Cal, {early_library}, away")
  expect tab.is_visible("Cal is away this week, so these hours count as released.")
  click_each(tab, "Close/Turns")
  expect tab.is_visible("Cal is away, so any regular hours of theirs count as released.")
}

test "a block that was fixed shows once, as away, and says what coming back will do" {
  set_time_limit(120s)
  tab = open_issued(usual_entries())
  is_separate = each(false, true)
  if is_separate { hand_back(tab, anns_station) }
  toggle_away(tab, "Ann")
  note = if is_separate {
    "Ann had already handed back 8:00–11:00, and coming back won't cancel that."
  } else {
    "Going away handed back its fixed block, 8:00–11:00. If Ann comes back, it waits like any other request."
  }

  expect pieces(tab).filter(it => it.starts_with("Ann")) == ["Ann away"]
  tab.click("{anns_station}, away")
  expect tab.is_visible(note) and tab.is_visible("Cancel the hand-back") == is_separate
  tab.click("Close")
  expect turns(tab).last() == note and not turns(tab).has("Handed back")

  toggle_away(tab, "Ann")
  expect tab.is_visible("{anns_station}, {if is_separate { "handed back" } else { "awarded" }}")
}
