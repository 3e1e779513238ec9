import test_tabs { css }
import ../rules/edits
import ../rules/offices { cal, market, small_week, span, station, usual_entries }
import ../staff { anns_station, card, hand_back, open_issued, open_with }

with test_tabs

test "a card has the hours that were given, and says what wasn't" {
  var entered = small_week()
  entered.pitches[0].directions = "By the clock"
  tab = open_with(entered)
  expect card(tab, "Ann") == [
    "Mon 4 Jan 8:00–11:00 Station By the clock",
    "Tue 5 Jan 12:00–15:00 trimmed Market",
    "6 hours this week",
  ]
  expect card(tab, "Bob")
    == ["Tue 5 Jan 9:00–12:00 Market", "Not this time: Steps, Mon 9:00–12:00", "3 hours this week"]
  expect card(tab, "Cal")[0] == "Mon 4 Jan 15:00–19:00 regular Station By the clock"
}

test "released hours come off the regular's card" {
  var entered = small_week()
  entered.ground.set_released(entered.blocks()[0].id, true)
  tab = open_with(entered)
  expect card(tab, "Cal")
    == ["Released: Station, Mon 15:00–19:00", "No pitch this week. Please ask at the office."]
}

test "a printout has the chosen cards and nothing else" {
  tab = open_with(small_week())
  tab.click("Cards")
  tab.type("Whose cards", "Bob")
  around_the_cards = [css("h1"), css("[role=tablist]"), css("button", text: "Print 1 card")]
  expect around_the_cards.all(it => tab.is_visible(it))
  tab.set_printing(true)
  expect not around_the_cards.any(it => tab.is_visible(it))
  expect tab.texts(css("h3")) == ["Bob"]
}

test "a card runs in the order of the week, and not of the turns" {
  var entered = small_week()
  edits.add_block(edit entered, :request, cal, market, span(7, 9, day: :sunday))
  edits.add_block(edit entered, :request, cal, market, span(9, 11))
  tab = open_with(entered)
  tab.click("Cards")
  expect tab.texts(css("article[aria-label^=Cal] li > :nth-child(2) b"))
    == ["9:00–11:00", "15:00–19:00", "7:00–9:00"]
}

test "a regular who's refused longer hours isn't told to stay away from their own" {
  var entered = small_week()
  edits.add_block(edit entered, :request, cal, station, span(14, 19))
  tab = open_with(entered)
  expect card(tab, "Cal") == [
    "Mon 4 Jan 15:00–19:00 regular Station",
    "Not this time: Station, Mon 14:00–15:00",
    "4 hours this week",
  ]
}

test "released hours that the regular asked for and won aren't also listed as released" {
  var entered = small_week()
  entered.ground.set_released(entered.blocks()[0].id, true)
  edits.add_block(edit entered, :request, cal, station, span(16, 18))
  tab = open_with(entered)
  expect card(tab, "Cal") == [
    "Mon 4 Jan 16:00–18:00 Station",
    "Released: Station, Mon 15:00–16:00",
    "Released: Station, Mon 18:00–19:00",
    "2 hours this week",
  ]
}

test "the choice of marked cards goes back to everyone once they're issued again" {
  tab = open_issued(usual_entries())
  hand_back(tab, anns_station)
  tab.click("Cards")
  tab.type("Whose cards", "Marked cards")
  expect tab.texts(css("article h3")) == ["Ann", "Cal"]
  tab.click("Issue the cards")
  expect tab.value("Whose cards") == "" and tab.texts(css("option"))[0] == "Everyone"
  expect tab.texts(css("article h3")) == ["Ann", "Bob", "Cal"] and tab.is_visible("Print 3 cards")
}
