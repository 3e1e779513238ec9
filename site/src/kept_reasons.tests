// The reasons that are kept from when the cards were issued.
import test_tabs { BrowserTab, css }
import ./rules/edits
import ./rules/offices { ann, cal, span, station, usual_entries, with_requests }
import ./staff {
  anns_station, board, bobs_market, bobs_station, cals_station, carry_to_laptop, click_each, gained,
  hand_back, issue, kept_reasons, marks, open_issued, toggle_away,
}

with test_tabs

fn kept_in_dialog(tab: BrowserTab, block: Str) -> List<Text> {
  click_each(tab, "Board/{block}")
  said = tab.texts(css("dialog .when-issued"))
  tab.click("Close")
  said
}

const anns_win =
  "When issued Round 1 Given in full. It was contested by Bob and Cal, so it used up a turn."

const bobs_refusal = "When issued Round 1 "
  + "Ann has Station 8:00–11:00 by an earlier pick (1st, to Bob's 2nd). No part of it was left."

test "issuing keeps the reasons, after a reload and in a backup, beside what's said now" {
  set_time_limit(120s)
  tab = open_issued(usual_entries())
  said = kept_reasons(tab)
  expect said.size == 5
  expect said.has("{anns_station}: {anns_win}") and said.has("{bobs_station}: {bobs_refusal}")
  expect tab.is_visible("Ann has Station 8:00–11:00 as a fixed block.")
  expect kept_in_dialog(tab, "{anns_station}, fixed") == [anns_win]
  expect kept_in_dialog(tab, "{bobs_station}, refused") == [bobs_refusal]

  tab.reload()
  laptop = carry_to_laptop(tab)
  expect kept_reasons(tab) == said and kept_reasons(laptop) == said
}

test "a hand-back loses its reasons, issuing again renews just the newly fixed, and afresh ends all" {
  set_time_limit(120s)
  tab = open_issued(usual_entries())
  at_first = kept_reasons(tab)
  hand_back(tab, anns_station)
  expect board(tab) == ["{cals_station}, awarded", "{bobs_market}, fixed"]
  expect kept_reasons(tab).sorted() == at_first.filter(it => not it.starts_with("Ann")).sorted()

  issue(tab)
  cals_win = "When issued Round 1 Given in full. It was contested by Bob, so it used up a turn."
  others = at_first.filter(it => not it.starts_with("Ann") and not it.starts_with(cals_station))
  expect kept_reasons(tab).sorted() == (others + ["{cals_station}: {cals_win}"]).sorted()

  click_each(tab, "Cards/Settle afresh/Unfix every block")
  expect kept_reasons(tab).is_empty() and not tab.has_text(css("body"), "When issued")
}

test "a trimmed block still says whose hours trimmed it, once they're released" {
  var entered = with_requests([(ann, station, span(8, 14))])
  edits.add_block(edit entered, :regular, cal, station, span(8, 11))
  tab = open_issued(entered)
  click_each(tab, "{cals_station}, regular/Release for this week/Close")
  anns_block = "Ann, Station, Mon 11:00–14:00, fixed"
  expect board(tab) == [anns_block]
  expect kept_in_dialog(tab, anns_block) == [
    "When issued Round 1 Cal has Station 8:00–11:00 as a regular. Trimmed to 11:00–14:00, the longest stretch left. Nobody else wanted those hours, so it didn't use up a turn.",
  ]
}

test "the kept reasons keep a vendor's old name, and renaming marks no card" {
  tab = open_issued(usual_entries())
  click_each(tab, "Setup/Edit vendor Ann")
  tab.type("Name", "Anna")
  tab.click("Save")
  expect kept_reasons(tab).has("{bobs_station}: {bobs_refusal}")
  click_each(tab, "Board/{bobs_station}, refused")
  expect tab.is_visible("Anna has Station 8:00–11:00 as a fixed block.")
  tab.click("Close")
  expect marks(tab).is_empty()
}

test "a refused request loses its reasons when it's resized, and Undo brings them back" {
  set_time_limit(120s)
  tab = open_issued(usual_entries())
  tab.click("{bobs_station}, refused")
  tab.type("Until", "13:00")
  click_each(tab, "Save/Bob, Station, Mon 11:00–13:00, awarded")
  expect tab.texts(css("dialog .notice > p")) == ["Trimmed Choice 1, heard in round 2"]
  expect not tab.has_text(css("dialog"), "When issued")
  tab.click("Close")
  expect marks(tab) == [gained("Bob", "Station, Mon 11:00–13:00")]

  tab.click("Undo")
  expect kept_in_dialog(tab, "{bobs_station}, refused") == [bobs_refusal]
}

test "going away keeps the reasons for a refusal, and drops those of a fixed block" {
  set_time_limit(120s)
  tab = open_issued(usual_entries())
  toggle_away(tab, "Bob")
  expect tab.texts(css(".request .badge")) == ["Away", "Away"]
  expect kept_reasons(tab).filter(it => it.starts_with("Bob")) == ["{bobs_station}: {bobs_refusal}"]
  cals_refusal = "When issued Round 1 "
    + "Bob has Market 10:00–13:00 by an earlier pick (2nd, to Cal's 3rd). No part of it was left."
  expect kept_in_dialog(tab, "Tuesday/Cal, Market, Tue 10:00–13:00, awarded") == [cals_refusal]

  click_each(tab, "Draw for Ann/Away this week/Turns")
  expect tab.is_visible("Ann and Bob are away, so any regular hours of theirs count as released.")
}
