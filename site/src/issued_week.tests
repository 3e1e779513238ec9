// The week after its cards are issued.
import test_tabs { css, open_tab, role }
import ./rules/backup
import ./rules/edits
import ./rules/offices {
  after_a_hand_back, ann, bob, cal, library, market, monday_morning, span, station, usual_entries,
  with_requests,
}
import ./staff {
  add_hours, anns_station, board, bobs_market, bobs_station, cals_market, cals_station,
  carry_to_laptop, click_each, early_station, gained, hand_back, issue, lost, marks, open_backup,
  open_issued, open_with, pick_order, remove_request, saved, shares, swap_first_two, turns,
}

with test_tabs

test "printing fixes nothing, and issuing is one step that reaches other tabs" {
  (tab, other) = (open_with(usual_entries()), open_tab("/"))
  click_each(tab, "Cards/Print 3 cards")
  expect not tab.is_visible("Cards issued") and tab.is_disabled("Undo")

  issue(tab)
  expect other.is_visible("Cards issued")
  expect board(other) == ["{anns_station}, fixed", "{bobs_market}, fixed"]
  other.click("Draw for Bob")
  expect other.texts(css(".request :is(.place, .badge)")) == ["1", "Refused", "2", "Fixed"]

  tab.click("Undo")
  expect saved(tab) == usual_entries() and not other.is_visible("Cards issued")
}

test "the number of marked cards shows on every screen, and in other tabs" {
  (tab, other) = (open_issued(usual_entries()), open_tab("/"))
  hand_back(tab, anns_station)
  for screen in ["Turns", "Shares", "Cards", "Setup", "Board"] {
    other.click(screen)
    expect other.is_visible("2 cards are marked for reprinting")
  }
}

test "a freed block goes to whoever holds the fewest contested ones, and nobody else moves" {
  set_time_limit(120s)
  tab = open_issued(usual_entries())
  expect board(tab) == ["{anns_station}, fixed", "{bobs_market}, fixed"]
  expect turns(tab).count(it => it == "It was contested, so it used up a turn.") == 2
  expect marks(tab).is_empty()

  remove_request(tab, "Ann", "Station, Mon 8:00–11:00")
  expect board(tab) == ["{cals_station}, awarded", "{bobs_market}, fixed"]
  expect turns(tab) == [
    "Fixed blocks",
    "Bob",
    "Market, Tue 10:00–13:00",
    "Given in full, and fixed when the cards were issued.",
    "It was contested, so it used up a turn.",
    "Round 1",
    "Cal",
    "Market, Tue 10:00–13:00",
    "Bob has Market 10:00–13:00 as a fixed block.",
    "No part of it was left.",
    "Cal",
    "Station, Mon 8:00–11:00",
    "Given in full. It was contested by Bob, so it used up a turn.",
    "Round 2",
    "Bob",
    "Station, Mon 8:00–11:00",
    "Cal has Station 8:00–11:00 from round 1. This request waited for round 2, since Bob had won 1 contested block.",
    "No part of it was left.",
  ]
  expect tab.is_visible("All 4") and tab.is_visible("Awarded 2") and tab.is_visible("Refused 2")

  expect marks(tab) == [lost("Ann", early_station), gained("Cal", early_station)]
  tab.click("Print 2 marked cards")
  tab.set_printing(true)
  expect tab.texts(css("h3")) == ["Ann", "Cal"] and not tab.has_text(css("body"), "Reprint")
  tab.set_printing(false)

  issue(tab)
  expect board(tab) == ["{cals_station}, fixed", "{bobs_market}, fixed"] and marks(tab).is_empty()
}

test "settling afresh asks first, and is one step" {
  set_time_limit(120s)
  tab = open_issued(usual_entries())
  remove_request(tab, "Ann", "Station, Mon 8:00–11:00")
  before = saved(tab)
  click_each(tab, "Cards/Settle afresh/Cancel")
  expect saved(tab) == before

  click_each(tab, "Settle afresh/Unfix every block")
  expect board(tab) == ["{bobs_station}, awarded", "{cals_market}, awarded"]
  expect marks(tab) == [
    lost("Ann", early_station),
    "Reprint Bob's card Lost Market, Tue 10:00–13:00. Gained {early_station}.",
    gained("Cal", "Market, Tue 10:00–13:00"),
  ]

  tab.click("Undo")
  expect board(tab) == ["{cals_station}, awarded", "{bobs_market}, fixed"]
}

test "a hand-back frees the block, isn't missed, and ends when the week is closed" {
  set_time_limit(120s)
  tab = open_issued(usual_entries())
  hand_back(tab, anns_station)
  expect board(tab) == ["{cals_station}, awarded", "{bobs_market}, fixed"]
  expect tab.is_visible("{anns_station}, handed back")
  tab.click("Cards")
  expect tab.texts(css("article[aria-label^=Ann] p")) == ["Handed back: Station, Mon 8:00–11:00"]

  tab.click("Close the week…")
  expect tab.has_text(css("dialog"), "2 cards are marked for reprinting.")
  tab.click("Close the week")
  expect saved(tab).history[0].shares.map(it => (it.vendor, it.hours, it.busy, it.missed))
    == [(bob, 3, 0, 3), (cal, 3, 3, 3)]
  expect tab.is_visible("Week of 15 March 2027") and not tab.is_visible("Cards issued")
  expect board(tab) == ["{bobs_station}, awarded", "{cals_market}, awarded"]
  expect pick_order(tab) == ["Bob", "Ann", "Cal"]
  expect tab.is_visible("{anns_station}, refused") and marks(tab).is_empty()
  tab.click("Close the week…")
  expect not tab.has_text(css("dialog"), "marked")
}

test "a late request gets what a fixed block leaves, and doesn't grow once it's fixed" {
  set_time_limit(120s)
  tab = open_issued(with_requests([(bob, station, span(8, 11))]))
  add_hours(tab, "Station", "8:00", "14:00")
  tab.reload()
  other = carry_to_laptop(tab)
  for either in [tab, other] {
    expect board(either) == ["{bobs_station}, fixed", "Ann, Station, Mon 11:00–14:00, awarded"]
    expect turns(either).has("Bob has Station 8:00–11:00 as a fixed block.")
    expect marks(either) == [gained("Ann", "Station, Mon 11:00–14:00")]
  }

  issue(tab)
  remove_request(tab, "Bob", "Station, Mon 8:00–11:00")
  expect board(tab) == ["Ann, Station, Mon 11:00–14:00, fixed"]
  expect tab.is_visible("Ann, Station, Mon 8:00–14:00, trimmed")
  expect turns(tab) == [
    "Fixed blocks",
    "Ann",
    "Station, Mon 8:00–14:00",
    "Trimmed to 11:00–14:00, and fixed when the cards were issued.",
    "It wasn't contested, so it didn't use up a turn.",
  ]
  expect marks(tab) == [lost("Bob", early_station)]
  expect tab.texts(css("article li")) == ["Mon 8 Mar 11:00–14:00 trimmed Station"]
}

test "a vendor gets none of the hours that they handed back, until they cancel that" {
  set_time_limit(120s)
  tab = open_issued(with_requests([
    (ann, station, monday_morning),
    (ann, market, monday_morning),
    (bob, station, monday_morning),
  ]))
  hand_back(tab, anns_station)
  expect board(tab) == ["{bobs_station}, awarded"]
  expect shares(tab, "Ann") == ["1", "0 h · 0%", "0", "0"]
  expect turns(tab).join("|")
    == "Round 1|Ann|Market, Mon 8:00–11:00|"
      + "Ann handed back Station 8:00–11:00, and isn't given those hours on any pitch.|"
      + "No part of it was left.|Bob|Station, Mon 8:00–11:00|Given in full. "
      + "No other vendor's request could have had those hours, so it didn't use up a turn.|"
      + "Handed back|Ann|Station, Mon 8:00–11:00|"
      + "Ann handed back 8:00–11:00, so this request isn't heard again this week.|"
      + "Those hours don't count as missed."

  is_issued_again = each(false, true)
  if is_issued_again { issue(tab) }
  click_each(tab, "Board/{anns_station}, handed back/Cancel the hand-back/Close")
  if is_issued_again {
    expect board(tab) == ["{bobs_station}, fixed", "Ann, Market, Mon 8:00–11:00, awarded"]
    expect marks(tab) == [gained("Ann", "Market, Mon 8:00–11:00")]
  } else {
    expect board(tab) == ["{anns_station}, awarded"] and marks(tab).is_empty()
  }
}

test "no edit makes a fixed block clash, or changes its request" {
  set_time_limit(120s)
  var entered = with_requests([(ann, library, span(8, 11))])
  edits.add_block(edit entered, :regular, cal, library, span(8, 11))
  edits.set_released(edit entered, entered.ground.regulars[0].block.id, true)
  tab = open_issued(entered)
  issued = saved(tab)
  in_the_way = "Ann has a fixed block at Library, Mon 8:00–11:00"

  click_each(tab, "Cal, Library, Mon 8:00–11:00, released/Take them back")
  expect tab.has_text(css("body"), "{in_the_way}.")
  click_each(tab, "Close/Draw for Ann/Regular")
  add_hours(tab, "Market", "10:00", "12:00")
  expect tab.texts(css("form .alert")) == ["{in_the_way}."]
  click_each(tab, "Cancel/Ann, Library, Mon 8:00–11:00, fixed")
  tab.type("From", "9:00")
  tab.type("Until", "12:00")
  tab.click("Save")
  expect tab.texts(css("form .alert")) == ["{in_the_way}, so this request can't be changed."]
  expect saved(tab) == issued

  click_each(tab, "Hand back/Close/Cal, Library, Mon 8:00–11:00, released/Take them back/Close")
  expect board(tab) == ["Cal, Library, Mon 8:00–11:00, regular"]
  hours = "Library, Mon 8:00–11:00"
  expect marks(tab) == [lost("Ann", hours), gained("Cal", hours)]
}

test "pitches with fixed blocks at once can't become too close, in Setup or in a backup" {
  set_time_limit(120s)
  tab = open_issued(with_requests([(ann, station, span(8, 11)), (bob, market, span(10, 13))]))
  issued = saved(tab)
  click_each(tab, "Setup/Edit pitch Market")
  tab.type("Too close to", "sta")
  tab.click(role(:option, "Station"))
  tab.click("Save")
  expect tab.texts(css("form .alert")) == [
    "A fixed block would clash: Ann (Station, Mon 8:00–11:00) and Bob (Market, Mon 10:00–13:00). Change one of those first.",
  ]
  expect saved(tab) == issued

  tab.click("Cancel")
  tab.type("Shortest useful block", "4 hours")
  expect board(tab) == ["{anns_station}, fixed", "Bob, Market, Mon 10:00–13:00, fixed"]
  expect marks(tab).is_empty()

  click_each(tab, "Setup/Edit pitch Market")
  tab.type("Where to stand", "North arch")
  tab.click("Save")
  expect marks(tab)
    == ["Reprint Bob's card Changed Market, Mon 10:00–13:00: the directions are now “North arch”."]

  open_backup(tab, backup.write(saved(tab)).replace(`"close":[]`, `"close":[[4,6]]`))
  expect tab.is_visible("That file isn't a backup that this page can read.")
}

test "each screen follows another tab that removes a hand-back and a fixed block" {
  tab = open_with(after_a_hand_back())
  (buttons, words) = each(
    ("Turns", "Fixed blocks"),
    ("Cards", "Handed back"),
    ("{anns_station}, handed back", "Cancel the hand-back"),
    ("Tuesday/{bobs_market}, fixed", "Hand back"),
  )
  click_each(tab, buttons)
  expect tab.has_text(css("body"), words)

  var theirs = after_a_hand_back()
  for at in [2, 0] { edits.remove_block(edit theirs, theirs.requests[at].id) }
  tab.store(:local, "office", backup.write(theirs))
  expect not tab.has_text(css("body"), words)
  expect board(tab) == ["{bobs_station}, awarded", "{cals_market}, awarded"]
}

test "reranking moves no fixed block, and the replay starts with them on the board" {
  tab = open_with(after_a_hand_back())
  tab.click("Draw for Bob")
  swap_first_two(tab)
  expect tab.texts(css(".request :is(.place, b, .badge)"))
    == ["1", "Market", "Fixed", "2", "Station", "Refused"]
  click_each(tab, "Watch it settle/Pause")
  expect tab.is_visible("0 of 3") and board(tab) == ["{bobs_market}, fixed"]
}

test "a handed-back request is labelled so, and its dialog stays open to refuse a change" {
  tab = open_issued(usual_entries())
  hand_back(tab, anns_station)
  expect tab.texts(css(".request .badge")) == ["Handed back"]
  tab.click("Open {early_station}")
  tab.type("Until", "12:00")
  tab.click("Save")
  expect tab.texts(css("dialog form .alert"))
    == ["Ann has handed back {early_station}, so this request can't be changed."]
}
