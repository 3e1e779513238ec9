// An id only means something in the office that gave it out. So no dialog may outlast that office,
// or take one vendor for another who has the same id.
import test_tabs { BrowserTab, css, open_tab }
import ./rules/backup
import ./rules/issuing
import ./rules/office { Office }
import ./rules/offices { after_closing, date }
import ./rules/roster
import ./sample
import ./staff { add_vendor, click_each, open_with, replace_office, saved }

with test_tabs

// These open every form and question that the page has.
table Opener | buttons: Str {
  vendor     | "Setup/Edit vendor Bob"
  pitch      | "Setup/Edit pitch Market"
  new_pitch  | "Setup/Add a pitch"
  block      | "Board/Draw for Bob/Open Station, Mon 8:00–11:00"
  new_hours  | "Board/Draw for Bob/Add hours"
  closing    | "Close the week…"
  afresh     | "Cards/Settle afresh"
  replacing  | "Backups/Start an empty board"
  reopening  | "Setup/Set"
}

// The board's own week has a record, so setting its date asks a question.
fn issued_office() -> Office {
  var entered = Office { ..after_closing(1), monday: date(8) }
  issuing.issue_cards(edit entered)
  entered
}

fn is_open(tab: BrowserTab) -> Bool { tab.count(css("dialog")) > 0 }

test "every dialog closes when another tab replaces the office, or undoes or redoes that" {
  set_time_limit(120s)
  opener = Opener.all[each(0..Opener.all.size)]
  (first, second) = (open_with(issued_office()), open_tab("/"))
  var look_alike = issued_office()
  look_alike.vendors[2].name = "Eve"
  for step in ["Replace", "Undo", "Redo"] {
    click_each(first, opener.buttons)
    expect is_open(first)
    if step == "Replace" { replace_office(second, look_alike) } else { second.click(step) }
    expect not is_open(first)
    expect saved(first).vendors[2].name == if step == "Undo" { "Cal" } else { "Eve" }
  }
}

test "every dialog outlasts an ordinary edit, its undo and redo, and a backup of the same office" {
  set_time_limit(120s)
  opener = Opener.all[each(0..Opener.all.size)]
  (first, second) = (open_with(issued_office()), open_tab("/"))
  replace_office(second, Office { ..issued_office(), useful_length: 3 })
  click_each(first, opener.buttons)
  add_vendor(second, "Dee")
  click_each(second, "Undo/Redo/Undo")
  replace_office(second, Office { ..issued_office(), useful_length: 3 })
  expect is_open(first)
}

test "a form doesn't come back when an empty board is undone" {
  (first, second) = (open_with(issued_office()), open_tab("/"))
  click_each(first, each(Opener.block, Opener.new_hours).buttons)
  click_each(second, "Backups/Start an empty board/Replace/Undo")
  expect not is_open(first)
}

// The ways for a vendor's id to become someone else's.
type Swap = undo_adding | open_a_backup | undo_a_backup | lose_the_save

test "however Dee gives way to Eve, a tab that only sees the end of it doesn't change Eve" {
  set_time_limit(120s)
  swap = each(Swap.undo_adding, :open_a_backup, :undo_a_backup, :lose_the_save)
  is_heard = each(true, false)

  // The other tab is in a browser of its own, so that the test says which saves are passed on.
  other = open_tab("/", browser: "laptop")
  var with_eve = sample.town(date(8))
  roster.add_vendor(edit with_eve, "Eve")
  add_vendor(other, "Dee")
  with_dee = saved(other)
  if swap == :undo_a_backup {
    replace_office(other, Office { ..with_dee, useful_length: 3 })
  }

  tab = open_with(saved(other))
  click_each(tab, "Setup/Edit vendor Dee")
  tab.type("Name", "Dee Smith")
  match swap {
    :undo_adding => {
      other.click("Undo")
      add_vendor(other, "Eve")
    }
    :open_a_backup => replace_office(other, with_eve)
    :undo_a_backup => {
      other.click("Undo")
      replace_office(other, with_eve)
    }
    :lose_the_save => {
      other.store(:local, "office", "oops")
      other.reload()
      add_vendor(other, "Eve")
    }
  }

  tab.store(:local, "office", other.stored(:local, "office"), is_heard: is_heard)
  if not is_heard { tab.click("Save") }
  expect not is_open(tab) and saved(tab) == saved(other)
  expect tab.has_text(css("body"), "The form closed without saving")
}
