// What the page says and offers when the text that's saved in the browser can't be read.
import test_tabs { BrowserTab, css, open_tab, role }
import ./rules/backup
import ./rules/office { Office }
import ./rules/offices { small_week, usual_entries }
import ./staff { add_vendor, click_each, open_backup, open_with, pick_order, pieces, saved }

with test_tabs

test "saved text that can't be read is reported, and is set aside when a backup is opened" {
  tab = open_tab("/")
  tab.store(:local, "office", "oops")
  tab.reload()
  expect tab.has_text(css(".alert"), "can't be read")
  open_backup(tab, backup.write(small_week()))
  tab.click("Replace")
  expect Office { ..saved(tab), edition: 0 } == small_week()
  expect tab.stored(:local, "office.unread") == "oops"
}

const from_the_warning = "Download what was saved"

// Presses each of the backups' buttons for unreadable data, and returns what they download.
fn download_set_aside(tab: BrowserTab) -> List<Text> {
  earlier = tab.downloads().size
  menu = role(:button, "Backups")
  tab.click(menu)
  for label in tab.texts(css(".choices button")).filter(it => it.contains("unreadable")) {
    tab.click(label)
    tab.click(menu)
  }

  tab.press("escape")
  tab.downloads()[earlier..].map(it => it.text())
}

test "unreadable text is downloaded from the warning, and later from the backups" {
  broken = `{"monday": broken`
  tab = open_tab("/")
  expect not tab.is_visible(from_the_warning) and download_set_aside(tab).is_empty()

  tab.store(:local, "office", broken)
  tab.reload()
  tab.click(from_the_warning)
  expect tab.downloads().map(it => it.text()) == [broken] and download_set_aside(tab).is_empty()

  tab.click("Setup")
  tab.type("Shortest useful block", "3 hours")
  expect not tab.is_visible(from_the_warning) and download_set_aside(tab) == [broken]
  tab.reload()
  expect download_set_aside(tab) == [broken]
}

test "every text that was ever unreadable stays within reach, byte for byte, in every tab" {
  set_time_limit(120s)
  texts: List<Text> = [
    "",
    "\u{feff} Zoë\r\n\t\"🗞\" \n",
    backup.write(small_week()).replace(`"next_id":15`, `"next_id": 1`),
  ]

  (tab, other) = (open_with(small_week()), open_tab("/"))
  for at, text in texts {
    tab.store(:local, "office", text)
    tab.reload()
    tab.click(from_the_warning)
    expect tab.downloads().last()?.body == text.bytes

    tab.click("Setup")
    tab.type("Shortest useful block", "3 hours")
    for either in [tab, other] { expect download_set_aside(either) == texts[..=at] }
    test_tabs.wait(2s)  // A browser begins only ten downloads at a time.
  }
}

test "the warning still gives the unreadable text if a save failed, or if this tab missed one" {
  tab = open_tab("/")
  tab.store(:local, "office", "oops")
  tab.reload()
  if each(true, false) {
    tab.set_storage_full(true)
    tab.click("Setup")
    tab.type("Shortest useful block", "3 hours")
  } else {
    tab.store(:local, "office.unread", "oops", is_heard: false)
    tab.store(:local, "office", backup.write(small_week()), is_heard: false)
  }

  tab.click(from_the_warning)
  expect tab.downloads().map(it => it.text()) == ["oops"]
}

const still_has_it = "This tab still has your office, so download a backup before reloading."
const is_the_sample = "What was saved in this browser can't be read, so this is the sample town. Open a backup if you have one."

fn warning(tab: BrowserTab) -> Text { tab.texts(css(".alert")).join("") }

test "a tab that's open when the save is damaged says that it still has the office" {
  tab = open_with(usual_entries())
  tab.store(:local, "office", "oops")
  expect pieces(tab) == ["Ann 8:00–11:00", "Bob refused", "Cal refused"]
  expect warning(tab).contains(still_has_it) and not tab.has_text(css("body"), "sample town")
  click_each(tab, "Backups/Download a backup")
  expect backup.parse_file(tab.downloads()[0].text()) == usual_entries()

  tab.reload()
  expect tab.is_visible("Draw for Amara") and warning(tab) == "{is_the_sample} {from_the_warning}"
}

type Mishap = damage | reload | save_edit | edit_unsaved

test "whatever came before, the warning says truly whether the tab has the office or the sample" {
  set_time_limit(120s)
  mishaps: List<Mishap> = each(
    [:damage, :damage],
    [:save_edit, :damage],
    [:edit_unsaved, :damage],
    [:damage, :edit_unsaved],
    [:damage, :save_edit, :damage, :reload],
    [:damage, :reload, :damage],
    [:damage, :reload, :edit_unsaved],
    [:damage, :reload, :save_edit, :damage],
  )
  is_first_visit = each(false, true)
  tab = if is_first_visit { open_tab("/") } else { open_with(usual_entries()) }

  // The sample town becomes the person's own once they've saved a change to it.
  var is_sample = is_first_visit, is_damaged = false
  for at, mishap in mishaps {
    match mishap {
      :damage => {
        tab.store(:local, "office", "oops {at}")

        // A tab with a change that it couldn't save doesn't read the save, and has its own notice.
        is_damaged = not mishaps[..at].has(:edit_unsaved)
      }
      :reload => {
        tab.reload()
        is_sample = true
      }
      :save_edit | :edit_unsaved => {
        tab.set_storage_full(mishap == :edit_unsaved)
        add_vendor(tab, "Vendor {at}")
        tab.set_storage_full(false)
        if mishap == :save_edit { (is_sample, is_damaged) = (false, false) }
      }
    }

    expect warning(tab).contains(is_the_sample) == (is_damaged and is_sample)
    expect warning(tab).contains(still_has_it) == (is_damaged and not is_sample)
  }
}

test "while the save is damaged, a backup of the very same office saves nothing" {
  tab = open_with(usual_entries())
  tab.store(:local, "office", "oops")
  open_backup(tab, backup.write(usual_entries()))
  tab.click("Replace")
  expect warning(tab).contains(still_has_it) and tab.stored(:local, "office") == "oops"

  tab.click("Setup")
  tab.type("Shortest useful block", "3 hours")
  expect warning(tab).is_empty()
  tab.reload()
  expect pick_order(tab) == ["Ann", "Bob", "Cal"]
}
