// The week that the page tests start from, which is small enough to settle by hand.
//
// With no history, the pick order is Ann, Bob, Cat. The station is busy on Monday from 8 to 10 and
// from 16 to 18, and Cat is its regular from 15 to 19.
//   Round 1: Ann wins the station from 8 to 11. Bob is refused the steps, which are too close, and
//            wins the market on Tuesday from 9 to 12.
//   Round 2: Ann's request for the market from 10 to 15 is trimmed to start at 12.
import test_tabs { BrowserTab, css, open_blank_tab }
import ./rules/backup
import ./rules/edits { add_block, set_busy }
import ./rules/helpers { ann, bob, cat, market, small_office, span, station, steps }
import ./rules/office { Office }

pub fn small_week() -> Office {
  var entered = small_office()
  set_busy(edit entered, station, span(8, 10), true)
  set_busy(edit entered, station, span(16, 18), true)
  add_block(edit entered, :regular, cat, station, span(15, 19))
  add_block(edit entered, :request, ann, station, span(8, 11))
  add_block(edit entered, :request, ann, market, span(10, 15, day: :tuesday))
  add_block(edit entered, :request, bob, steps, span(9, 12))
  add_block(edit entered, :request, bob, market, span(9, 12, day: :tuesday))
  entered
}

// The same, with two more regulars on Monday: Bob, who has released his hours, and Ann.
pub fn week_with_regulars() -> Office {
  var entered = small_week()
  add_block(edit entered, :regular, bob, market, span(7, 9))
  add_block(edit entered, :regular, ann, market, span(12, 14))
  entered.ground.set_released(entered.ground.regulars[1].block.id, true)
  entered
}

pub fn open_with(entered: Office, browser: Str = "tab") -> BrowserTab {
  tab = open_blank_tab(browser: browser)
  tab.store(:local, "office", backup.write(entered))
  tab.visit("/")
  tab
}

pub fn click_each(tab: BrowserTab, buttons: Str) {
  for button in buttons.split('/') { tab.click(button) }
}

// Reranks the chosen vendor's requests.
pub fn swap_first_two(tab: BrowserTab) {
  tab.press_in(css(".ranking li:first-child button[aria-label^='Move']"), "space")
  tab.press("down")
  tab.press("space")
}

// Returns the words on the board's pieces, track by track.
pub fn pieces(tab: BrowserTab) -> List<Text> { tab.texts(css(".piece")) }

// Returns what a reload would find.
pub fn saved(tab: BrowserTab) -> Office {
  backup.parse(tab.stored(:local, "office") else "") else panic("the office can't be read back")
}

pub fn regular_hours(entered: Office) -> List<Text> {
  entered.ground.regulars
    .map(it => {
      state = if it.is_released { "released" } else { "held" }
      "{entered.vendor_name(it.block.vendor)}, {entered.place_and_time(it.block)}, {state}"
    })
    .sorted()
}
