import test_tabs { BrowserTab, css }
import ../rules/edits
import ../rules/offices { ann, cal, small_week, span, station, with_cal_elsewhere, with_requests }
import ../staff { click_each, hand_back, open_issued, open_with, shares }

with test_tabs

test "the turns are listed as they were heard, and can be narrowed to one outcome" {
  tab = open_with(small_week())
  tab.click("Turns")
  outline = css(".round :is(h2, .vendor-name, small, .badge)")
  expect tab.texts(outline).join(" ")
    == "Round 1 Ann 1st choice Awarded Bob 1st choice Refused "
      + "Bob 2nd choice Awarded Round 2 Ann 2nd choice Trimmed"
  expect tab.is_visible("All 4") and tab.is_visible("Awarded 2") and tab.is_visible("Refused 1")
  tab.click("Trimmed 1")
  expect tab.texts(outline).join(" ") == "Round 2 Ann 2nd choice Trimmed"
  expect tab.texts(css(".what b")) == ["Market, Tue 10:00–15:00"]
  expect tab.has_text(css(".reasons"), "Bob has Market 9:00–12:00 from round 1.")
}

// Returns whose each request was and the last of its reasons, in the order that they were heard.
fn verdicts(tab: BrowserTab) -> List<Text> {
  tab.click("Turns")
  tab.texts(css(".round :is(.vendor-name, .reasons li:last-child)"))
    .chunks(2)
    .map(it => it.join(": "))
}

const was_no_turn =
  "No other vendor's request could have had those hours, so it didn't use up a turn."

test "a request that could never be given costs nobody a turn, until a release gives it a chance" {
  tab = open_with(with_cal_elsewhere(span(8, 11), span(8, 11)))
  expect verdicts(tab) == [
    "Ann: Given in full. {was_no_turn}",
    "Ann: Given in full. It was contested by Bob, so it used up a turn.",
    "Bob: No part of it was left.",
    "Cal: No part of it was left.",
  ]
  expect tab.is_visible("Cal already has Library 8:00–11:00.")

  click_each(tab, "Board/Draw for Cal/Open Library, Mon 8:00–11:00/Release for this week/Close")
  expect verdicts(tab) == [
    "Ann: Given in full. It was contested by Cal, so it used up a turn.",
    "Bob: Given in full. It was contested by Ann, so it used up a turn.",
    "Cal: No part of it was left.",
    "Ann: No part of it was left.",
  ]
}

test "a request is a rival only for the hours that the regulars leave it" {
  tab = open_with(with_cal_elsewhere(span(8, 11), span(8, 14)))
  nobody_else = "Nobody else wanted those hours, so it didn't use up a turn."
  expect verdicts(tab) == [
    "Ann: Given in full. {was_no_turn}",
    "Ann: Given in full. It was contested by Bob, so it used up a turn.",
    "Bob: No part of it was left.",
    "Cal: Trimmed to 11:00–14:00, the longest stretch left. {nobody_else}",
  ]

  click_each(tab, "Board/Open Station, Mon 8:00–11:00")
  tab.type("Until", "12:00")
  tab.click("Save")
  expect verdicts(tab) == [
    "Ann: Given in full. It was contested by Cal, so it used up a turn.",
    "Bob: Given in full. It was contested by Ann, so it used up a turn.",
    "Cal: Trimmed to 12:00–14:00, the longest stretch left. {nobody_else}",
    "Ann: No part of it was left.",
  ]
}

test "a free hour that's too short to be useful makes a rival only if it's the whole request" {
  tab = open_with(with_cal_elsewhere(span(8, 12), span(8, 12)))
  expect verdicts(tab) == [
    "Ann: Given in full. {was_no_turn}",
    "Ann: Given in full. It was contested by Bob, so it used up a turn.",
    "Bob: No part of it was left.",
    "Cal: No part of it was left.",
  ]

  click_each(tab, "Board/Draw for Cal/Open Station, Mon 8:00–12:00")
  tab.type("From", "11:00")
  tab.click("Save")
  expect verdicts(tab) == [
    "Ann: Given in full. It was contested by Cal, so it used up a turn.",
    "Bob: Given in full. It was contested by Ann, so it used up a turn.",
    "Cal: No part of it was left.",
    "Ann: No part of it was left.",
  ]
}

test "a fixed block counts under its outcome, and a hand-back only under All" {
  set_time_limit(120s)
  var entered = with_requests([(ann, station, span(8, 14))])
  edits.add_block(edit entered, :regular, cal, station, span(8, 11))
  tab = open_issued(entered)
  (choices, outline) = (css(".segmented button"), css(".round :is(h2, .vendor-name)"))
  tab.click("Turns")
  expect tab.texts(choices) == ["All 1", "Awarded 0", "Trimmed 1", "Refused 0"]
  tab.click("Trimmed 1")
  expect tab.texts(outline) == ["Fixed blocks", "Ann"]
  tab.click("Refused 0")
  expect tab.texts(outline).is_empty() and tab.is_visible("No request was refused this week.")

  hand_back(tab, "Ann, Station, Mon 11:00–14:00")
  tab.click("Turns")
  expect tab.texts(choices) == ["All 1", "Awarded 0", "Trimmed 0", "Refused 0"]
  expect tab.texts(outline) == ["Handed back", "Ann"]
  for choice in ["Awarded 0", "Trimmed 0", "Refused 0"] {
    tab.click(choice)
    expect tab.texts(outline).is_empty()
  }

  tab.click("Cards")
  expect tab.texts(css("article[aria-label^=Ann] p")) == ["Handed back: Station, Mon 11:00–14:00"]
  expect shares(tab, "Ann")[3] == "3"
}
