// What staff do on the page and read from it. The offices to start from are in rules/offices.tests.
import test_tabs { BrowserTab, css, open_blank_tab, open_tab }
import ./rules/backup
import ./rules/office { Office }
import ./rules/offices { after_closing }
import ./rules/wording

pub const away_box = "Away this week"
pub const early_station = "Station, Mon 8:00–11:00"
pub const anns_station = "Ann, Station, Mon 8:00–11:00"
pub const bobs_station = "Bob, Station, Mon 8:00–11:00"
pub const cals_station = "Cal, Station, Mon 8:00–11:00"
pub const anns_market = "Ann, Market, Tue 10:00–13:00"
pub const bobs_market = "Bob, Market, Tue 10:00–13:00"
pub const cals_market = "Cal, Market, Tue 10:00–13:00"

pub fn open_with(entered: Office, browser: Str = "tab") -> BrowserTab {
  tab = open_blank_tab(browser: browser)
  tab.store(:local, "office", backup.write(entered))
  tab.visit("/")
  tab
}

pub fn open_issued(entered: Office) -> BrowserTab {
  tab = open_with(entered)
  issue(tab)
  tab
}

// Opens the week of 8 March, and closes that and the next on the page.
pub fn open_and_close_twice() -> BrowserTab {
  tab = open_with(after_closing(0))
  for _ in 0..2 { close_week(tab) }
  tab
}

// These are steps that staff take.

pub fn click_each(tab: BrowserTab, buttons: Str) {
  for button in buttons.split('/') { tab.click(button) }
}

pub fn add_vendor(tab: BrowserTab, name: Str) {
  tab.click("Setup")
  tab.type("New vendor's name", name)
  tab.click("Add")
}

pub fn add_hours(tab: BrowserTab, pitch: Str, from: Str, until: Str) {
  tab.click("Add hours")
  for (field, text) in [("Pitch", pitch), ("From", from), ("Until", until)] {
    tab.type(field, text)
  }

  tab.click("Add")
}

pub fn remove_request(tab: BrowserTab, name: Str, hours: Str) {
  click_each(tab, "Board/Draw for {name}/Open {hours}/Remove")
}

// Reranks the chosen vendor's requests.
pub fn swap_first_two(tab: BrowserTab) {
  tab.press_in(css(".ranking li:first-child button[aria-label^='Move']"), "space")
  tab.press("down")
  tab.press("space")
}

pub fn toggle_away(tab: BrowserTab, name: Str) {
  click_each(tab, "Board/Draw for {name}/{away_box}")
}

pub fn issue(tab: BrowserTab) { click_each(tab, "Cards/Issue the cards/Board") }

pub fn hand_back(tab: BrowserTab, block: Str) {
  click_each(tab, "Board/{block}, fixed/Hand back/Close")
}

pub fn close_week(tab: BrowserTab) { click_each(tab, "Close the week…/Close the week") }

pub fn set_date(tab: BrowserTab, day: Str) {
  tab.click("Setup")
  tab.type("Any day in the week", day)
  tab.click("Set")
}

pub fn open_backup(tab: BrowserTab, contents: [u8]) {
  tab.add_file("backup.json", "application/json", contents)
  tab.click("Backups")
  tab.type("Open a backup", "backup.json")
}

pub fn replace_office(tab: BrowserTab, replacement: Office) {
  open_backup(tab, backup.write(replacement))
  tab.click("Replace")
}

// Downloads a backup, and returns a tab of another browser that has opened it.
pub fn carry_to_laptop(tab: BrowserTab) -> BrowserTab {
  click_each(tab, "Backups/Download a backup")
  laptop = open_tab("/", browser: "laptop")
  open_backup(laptop, tab.downloads()[0].body)
  laptop.click("Replace")
  laptop
}

// These read the page back.

// Returns what a reload would find.
pub fn saved(tab: BrowserTab) -> Office {
  backup.parse(tab.stored(:local, "office") else "") else panic("the office can't be read back")
}

// Returns the words on the board's pieces, track by track.
pub fn pieces(tab: BrowserTab) -> List<Text> { tab.texts(css(".piece")) }

// Returns the labels of the blocks that will be worked, on Monday and Tuesday.
pub fn board(tab: BrowserTab) -> List<Text> {
  tab.click("Board")
  var labels = List<Text>()
  for day in ["Tuesday", "Monday"] {
    tab.click(day)
    for pitch in ["Library", "Market", "Station"] {
      track = "[aria-label='{pitch} on {day}'] .worked"
      for at in reverse 0..tab.count(css("{track} .piece")) {
        label = tab.attribute(css("{track} .piece:nth-child({at + 1})"), "aria-label")
        labels.insert(0, label else "no label")
      }
    }
  }

  labels
}

// Returns the vendors' names, with "Away" after each one who's ticked.
pub fn pick_order(tab: BrowserTab) -> List<Text> {
  tab.click("Board")
  tab.texts(css(".pick-order :is(.vendor-name, .badge)"))
}

// Returns the headings of Turns, with who asked for what and the reasons.
pub fn turns(tab: BrowserTab) -> List<Text> {
  tab.click("Turns")
  tab.texts(css(".round :is(h2, .vendor-name, .what b, .reasons li)"))
}

// Returns a vendor's row in Shares: their pick, busy hours, all hours and hours missed.
pub fn shares(tab: BrowserTab, name: Str) -> List<Text> {
  tab.click("Shares")
  cells = tab.texts(css("tbody :is(th, td)")).chunks(6).first_where(it => it[0] == name)
  (cells else panic("{name} has no row"))[1..5]
}

// Returns all that a card says under its heading.
pub fn card(tab: BrowserTab, name: Str) -> List<Text> {
  tab.click("Cards")
  tab.texts(css("article[aria-label^={name}] :is(li, p, footer)"))
}

// Returns what's said beside each marked card, once the count at the top is seen to agree.
pub fn marks(tab: BrowserTab) -> List<Text> {
  status = tab.texts(css(".issue-status .warning"))
  tab.click("Cards")
  said = tab.texts(css(".mark"))
  expect status == if said.is_empty() { [] } else { [wording.cards_marked(said.size)] }
  said
}

pub fn lost(name: Str, hours: Str) -> Text { "Reprint {name}'s card Lost {hours}." }

pub fn gained(name: Str, hours: Str) -> Text { "Reprint {name}'s card Gained {hours}." }

// Returns each request in Turns that has "When issued", with what that says.
pub fn kept_reasons(tab: BrowserTab) -> List<Text> {
  tab.click("Turns")
  tab.texts(css("li:has(.when-issued) :is(.vendor-name, .what > b, .when-issued)"))
    .chunks(3)
    .map(it => "{it[0]}, {it[1]}: {it[2]}")
}

// Returns the chosen vendor's requests, each as its pitch and then its badge.
pub fn ranked(tab: BrowserTab) -> List<Text> { tab.texts(css(".request :is(b, .badge)")) }

// Returns what Setup says of each pitch that has a too-close mark.
pub fn too_close_marks(tab: BrowserTab) -> List<Text> {
  tab.texts(css(".badge")).filter(it => it.starts_with("Too close"))
}
