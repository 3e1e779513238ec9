import test_tabs { css }
import ../scene { open_with, small_week }

with test_tabs

test "the turns are listed as they were heard, and can be narrowed to one outcome" {
  tab = open_with(small_week())
  tab.click("Turns")
  outline = css(".round :is(h2, .vendor-name, small, .badge)")
  expect tab.texts(outline).join(" ")
    == "Round 1 Ann 1st choice Awarded Bob 1st choice Refused "
      + "Bob 2nd choice Awarded Round 2 Ann 2nd choice Trimmed"
  expect tab.is_visible("All 4") and tab.is_visible("Awarded 2") and tab.is_visible("Refused 1")
  tab.click("Trimmed 1")
  expect tab.texts(outline).join(" ") == "Round 2 Ann 2nd choice Trimmed"
  expect tab.texts(css(".what b")) == ["Market, Tue 10:00–15:00"]
  expect tab.has_text(css(".reasons"), "Bob has Market 9:00–12:00 from round 1.")
}
