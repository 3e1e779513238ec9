// A form or a question may be left open while another tab changes the office.
import test_tabs { BrowserTab, css, open_tab, role }
import ./rules/backup
import ./rules/issuing
import ./rules/office { Office }
import ./rules/offices {
  after_closing, date, library, market, regular_hours, small_week, usual_entries,
}
import ./rules/roster { PitchDetails }
import ./sample
import ./staff {
  add_hours, add_vendor, click_each, close_week, issue, open_backup, open_issued, open_with, pieces,
  replace_office, saved, set_date, too_close_marks,
}

with test_tabs

const cals_hours = "Draw for Cal/Open Station, Mon 15:00–19:00"

// These open every form and question that the page has.
table Opener | buttons: Str {
  vendor     | "Setup/Edit vendor Bob"
  pitch      | "Setup/Edit pitch Market"
  new_pitch  | "Setup/Add a pitch"
  block      | "Board/Draw for Bob/Open Station, Mon 8:00–11:00"
  new_hours  | "Board/Draw for Bob/Add hours"
  closing    | "Close the week…"
  afresh     | "Cards/Settle afresh"
  replacing  | "Backups/Start an empty board"
  reopening  | "Setup/Set"
}

// The board's own week has a record, so setting its date asks a question.
fn issued_and_recorded() -> Office {
  var entered = Office { ..after_closing(1), monday: date(8) }
  issuing.issue_cards(edit entered)
  entered
}

fn is_open(tab: BrowserTab) -> Bool { tab.count(css("dialog")) > 0 }

// A form stays open through ordinary edits, and takes them in.

test "saving a form that was left open doesn't give away hours that a regular has gained since" {
  (first, second) = (open_with(small_week()), open_tab("/"))
  for tab in [first, second] { click_each(tab, cals_hours) }
  second.type("From", "8:00")
  second.click("Save")
  first.click("Save")
  expect regular_hours(saved(first)) == ["Cal, Station, Mon 8:00–19:00, held"]
}

test "hours that were being added for the first pick are still theirs when the order changes" {
  (first, second) = (open_with(small_week()), open_tab("/"))
  click_each(first, "Regular/Add hours")
  close_week(second)
  expect first.is_visible("Add regular hours for Ann")
  first.click("Add")
  expect regular_hours(saved(first))[0] == "Ann, Station, Mon 7:00–9:00, held"
}

// `opener` has the buttons that open its form.
data Field { opener: Text, label: Text, typed: Text }

const fields: List<Field> = [
  Field { opener: cals_hours, label: "Pitch", typed: "Market" },
  Field { opener: cals_hours, label: "Day", typed: "Friday" },
  Field { opener: cals_hours, label: "From", typed: "9:00" },
  Field { opener: cals_hours, label: "Until", typed: "17:00" },
  Field { opener: "Setup/Edit pitch Steps", label: "Name", typed: "Pier" },
  Field { opener: "Setup/Edit pitch Steps", label: "Where to stand", typed: "By the rail" },
  Field { opener: "Setup/Edit vendor Bob", label: "Name", typed: "Robert" },
]

test "two tabs that fill in one form save what one tab would have, whichever fields they change" {
  theirs = fields[each(0..fields.size)]
  ours = fields.filter(it => it.opener == theirs.opener and it != theirs)

  alone = open_with(small_week(), browser: "laptop")
  (first, second) = (open_with(small_week()), open_tab("/"))
  for tab in [alone, first, second] { click_each(tab, theirs.opener) }
  for field in ours {
    for tab in [alone, first] { tab.type(field.label, field.typed) }
  }

  for tab in [alone, second] { tab.type(theirs.label, theirs.typed) }
  for tab in [alone, second, first] { tab.click("Save") }
  expect saved(first) == saved(alone) and saved(alone) != small_week()
}

test "what's been typed in a field is kept when another tab changes that same field" {
  (first, second) = (open_with(small_week()), open_tab("/"))
  for (tab, name) in [(first, "Robert"), (second, "Bobby")] {
    click_each(tab, "Setup/Edit vendor Bob")
    tab.type("Name", name)
  }

  second.click("Save")
  expect first.value("Name") == "Robert"
}

test "a form that was left open keeps a mark that another tab has made since" {
  first = open_with(small_week())
  second = open_tab("/")
  for tab in [first, second] { tab.click("Setup") }
  first.click("Edit pitch Market")
  first.type("Too close to", "ste")
  first.click(role(:option, "Steps"))

  second.click("Edit pitch Station")
  second.type("Too close to", "mar")
  second.click(role(:option, "Market"))
  second.click("Save")

  first.click("Save")
  expect too_close_marks(second) == [
    "Too close to Steps and Market",
    "Too close to Station and Market",
    "Too close to Station and Steps",
  ]
}

test "a form that was left open doesn't bring back a mark that another tab took off" {
  first = open_with(small_week())
  second = open_tab("/")
  for tab in [first, second] { tab.click("Setup") }
  first.click("Edit pitch Steps")
  second.click("Edit pitch Station")
  second.press_in("Too close to", "backspace")
  second.click("Save")
  first.click("Save")
  expect saved(second).ground.close.is_empty()
}

test "a vendor's forms stay open when another tab only renames them" {
  (first, second) = (open_with(usual_entries()), open_tab("/"))
  click_each(
    first,
    each(
      "Setup/Edit vendor Bob",
      "Draw for Bob/Add hours",
      "Draw for Bob/Open Market, Tue 10:00–13:00",
    ),
  )
  click_each(second, "Setup/Edit vendor Bob")
  second.type("Name", "Robert")
  second.click("Save")
  expect first.count(role(:dialog)) == 1 and saved(first).vendors[1].name == "Robert"
}

test "a pitch's form outlasts a neighbour, and then saves no mark for it" {
  var entered = usual_entries()
  details = PitchDetails { id: market, name: "Market", neighbours: [library] }
  roster.save_pitch(edit entered, details)
  (first, second) = (open_with(entered), open_tab("/"))
  click_each(first, "Setup/Edit pitch Market")
  first.type("Where to stand", "North arch")
  expect first.has_text(css("dialog"), "Library")
  click_each(second, "Setup/Edit pitch Library/Remove")
  expect first.count(role(:dialog)) == 1 and not first.has_text(css("dialog"), "Library")
  first.click("Save")
  expect saved(first).pitch(market)?.directions == "North arch"
  expect saved(first).ground.close.is_empty()
}

// It closes when what it was opened for has gone.

test "a dialog closes when what it's about has gone, and stays closed if that comes back" {
  (opener, remover) = each(
    (cals_hours, "Remove"),
    ("Setup/Edit vendor Bob", "Remove"),
    ("Setup/Edit pitch Steps", "Remove"),
    ("Close the week…", "Close the week"),
  )
  (first, second) = (open_with(small_week()), open_tab("/"))
  for tab in [first, second] { click_each(tab, opener) }
  expect first.count(role(:dialog)) == 1
  for button in [remover, "Undo"] {
    second.click(button)
    expect first.count(role(:dialog)) == 0
  }
}

test "removing a block frees its hours, and closes its dialog in another tab" {
  tab = open_with(small_week())
  other = open_tab("/")
  other.click("Ann, Station, Mon 8:00–11:00, awarded")
  tab.click("Open Station, Mon 8:00–11:00")
  tab.click("Remove")
  expect pieces(tab) == ["Cal 15:00–19:00", "Bob 9:00–12:00"]
  expect other.count(role(:dialog)) == 0
  tab.click("Undo")
  expect other.count(role(:dialog)) == 0
}

test "a form for new or moved hours closes just when its vendor or chosen pitch is removed" {
  set_time_limit(120s)
  (opener, removed, stays_open) = each(
    ("Draw for Bob/Add hours", "vendor Bob", false),
    ("Draw for Bob/Add hours", "pitch Market", false),
    ("Draw for Bob/Add hours", "pitch Station", true),
    ("Draw for Bob/Busy/Add hours", "pitch Market", false),
    ("Draw for Bob/Busy/Add hours", "vendor Bob", true),
    ("Open Station, Mon 8:00–11:00", "pitch Market", false),
  )
  (first, second) = (open_with(usual_entries()), open_tab("/"))
  click_each(first, opener)
  first.type("Pitch", "Market")
  for buttons in ["Setup/Edit {removed}/Remove", "Undo"] {
    click_each(second, buttons)
    expect first.count(role(:dialog)) == if stays_open { 1 } else { 0 }
  }

  expect saved(first) == usual_entries()
}

test "hours that were being added for one vendor aren't given to another" {
  (first, second) = (open_with(small_week()), open_tab("/"))
  click_each(first, "Draw for Cal/Regular/Add hours")
  click_each(second, "Setup/Edit vendor Cal/Remove")
  expect first.count(role(:dialog)) == 0 and regular_hours(saved(first)).is_empty()
}

test "a vendor's form isn't left to remove whoever gets their id after an undo" {
  (first, second) = (open_with(small_week()), open_tab("/"))
  add_vendor(second, "Dee")
  click_each(first, "Setup/Edit vendor Dee")
  expect first.is_visible("Remove")
  second.click("Undo")
  second.type("New vendor's name", "Eve")
  second.click("Add")
  expect not first.is_visible("Remove")
}

// An id only means something in the office that gave it out. So no dialog may outlast that office,
// or take one vendor for another who has the same id.

test "every dialog closes when another tab replaces the office, or undoes or redoes that" {
  set_time_limit(120s)
  opener = Opener.all[each(0..Opener.all.size)]
  (first, second) = (open_with(issued_and_recorded()), open_tab("/"))
  var look_alike = issued_and_recorded()
  look_alike.vendors[2].name = "Eve"
  for step in ["Replace", "Undo", "Redo"] {
    click_each(first, opener.buttons)
    expect is_open(first)
    if step == "Replace" { replace_office(second, look_alike) } else { second.click(step) }
    expect not is_open(first)
    expect saved(first).vendors[2].name == if step == "Undo" { "Cal" } else { "Eve" }
  }
}

test "every dialog outlasts an ordinary edit, its undo and redo, and a backup of the same office" {
  set_time_limit(120s)
  opener = Opener.all[each(0..Opener.all.size)]
  (first, second) = (open_with(issued_and_recorded()), open_tab("/"))
  replace_office(second, Office { ..issued_and_recorded(), useful_length: 3 })
  click_each(first, opener.buttons)
  add_vendor(second, "Dee")
  click_each(second, "Undo/Redo/Undo")
  replace_office(second, Office { ..issued_and_recorded(), useful_length: 3 })
  expect is_open(first)
}

test "a form doesn't come back when an empty board is undone" {
  (first, second) = (open_with(issued_and_recorded()), open_tab("/"))
  click_each(first, each(Opener.block, Opener.new_hours).buttons)
  click_each(second, "Backups/Start an empty board/Replace/Undo")
  expect not is_open(first)
}

// Adds a vendor and then a pitch, which get the same ids whatever they're called.
fn add_to_setup(tab: BrowserTab, vendor: Str, pitch: Str) {
  add_vendor(tab, vendor)
  tab.click("Add a pitch")
  tab.type("Name", pitch)
  tab.click("Save")
}

test "a form closes when another tab opens a backup or the sample town, and changes nobody there" {
  set_time_limit(120s)
  laptop = open_with(usual_entries(), browser: "laptop")
  add_to_setup(laptop, "Eve", "Bridge")
  click_each(laptop, "Backups/Download a backup")

  (first, second) = (open_with(usual_entries()), open_tab("/"))
  add_to_setup(first, "Dee", "Park")
  first.click(each("Edit vendor Dee", "Edit pitch Park"))
  first.type("Name", "Dee Smith")
  is_sample = each(false, true)
  if is_sample {
    click_each(second, "Backups/Load the sample town")
  } else {
    open_backup(second, laptop.downloads()[0].body)
  }

  second.click("Replace")
  expect first.count(role(:dialog)) == 0 and not first.has_text(css("body"), "Dee")
  expect first.is_visible(if is_sample { "Edit vendor Amara" } else { "Edit vendor Eve" })
}

// The ways for a vendor's id to become someone else's.
type Swap = undo_adding | open_a_backup | undo_a_backup | lose_the_save

test "however Dee gives way to Eve, a tab that only sees the end of it doesn't change Eve" {
  set_time_limit(120s)
  swap = each(Swap.undo_adding, :open_a_backup, :undo_a_backup, :lose_the_save)
  is_heard = each(true, false)

  // The other tab is in a browser of its own, so that the test says which saves are passed on.
  other = open_tab("/", browser: "laptop")
  var with_eve = sample.town(date(8))
  roster.add_vendor(edit with_eve, "Eve")
  add_vendor(other, "Dee")
  with_dee = saved(other)
  if swap == :undo_a_backup {
    replace_office(other, Office { ..with_dee, useful_length: 3 })
  }

  tab = open_with(saved(other))
  click_each(tab, "Setup/Edit vendor Dee")
  tab.type("Name", "Dee Smith")
  match swap {
    :undo_adding => {
      other.click("Undo")
      add_vendor(other, "Eve")
    }
    :open_a_backup => replace_office(other, with_eve)
    :undo_a_backup => {
      other.click("Undo")
      replace_office(other, with_eve)
    }
    :lose_the_save => {
      other.store(:local, "office", "oops")
      other.reload()
      add_vendor(other, "Eve")
    }
  }

  tab.store(:local, "office", other.stored(:local, "office"), is_heard: is_heard)
  if not is_heard { tab.click("Save") }
  expect not is_open(tab) and saved(tab) == saved(other)
  expect tab.has_text(css("body"), "The form closed without saving")
}

// A question goes when the facts that it rests on change.

test "the question about reopening goes when another tab changes who's ticked, since it named them" {
  (tab, other) = (open_with(after_closing(1)), open_tab("/"))
  for _ in ["tick", "untick"] {
    set_date(tab, "2027-03-08")
    expect tab.is_visible("Reopen")
    other.click("Away this week")
    expect not tab.is_visible("Reopen")
  }
}

test "the question about reopening goes when another tab closes a week that it didn't count" {
  (first, second) = (open_with(after_closing(2)), open_tab("/"))
  set_date(first, "2027-03-15")
  expect first.is_visible("Reopen")
  close_week(second)
  expect not first.is_visible("Reopen") and saved(first) == after_closing(3)
}

test "a yes forgets no week that was saved after the question, whether or not this tab heard" {
  tab = open_with(after_closing(2))
  set_date(tab, "2027-03-15")
  theirs = Office { ..after_closing(3), monday: date(22) }
  is_heard = each(true, false)
  tab.store(:local, "office", backup.write(theirs), is_heard: is_heard)
  if not is_heard { tab.click("Reopen") }
  expect not tab.is_visible("Reopen") and saved(tab) == theirs
}

test "a question goes when another tab issues the cards, since a yes would undo that" {
  (tab, other) = (open_issued(after_closing(2)), open_tab("/"))
  other.click("Draw for Cal")
  add_hours(other, "Market", "8:00", "11:00")
  if each(true, false) {
    click_each(tab, "Cards/Settle afresh")
  } else {
    set_date(tab, "2027-03-15")
  }

  expect tab.count(css("dialog")) == 1
  issue(other)
  expect tab.count(css("dialog")) == 0
}

test "two tabs can't both close the same week" {
  first = open_with(small_week())
  second = open_tab("/")
  for tab in [first, second] { tab.click("Close the week…") }
  expect second.count(role(:dialog)) == 1
  first.click("Close the week")
  expect second.count(role(:dialog)) == 0 and second.is_visible("Week of 11 January 2027")
}

// Only a form says that it has closed.

test "a form that closes by itself says so once, and a question that's overtaken just goes" {
  set_time_limit(120s)
  (opener, other_steps, notices) = each(
    (cals_hours, "{cals_hours}/Remove", 1),
    (cals_hours, "Backups/Start an empty board/Replace", 1),
    (cals_hours, "Backups/Load the sample town/Replace", 1),
    ("Close the week…", "Close the week…/Close the week", 0),
    ("Close the week…", "Backups/Load the sample town/Replace", 0),
    ("Backups/Start an empty board", "Backups/Load the sample town/Replace", 0),
  )
  (first, second) = (open_with(small_week()), open_tab("/"))
  click_each(first, opener)
  click_each(second, other_steps)
  expect first.count(css("dialog")) == 0
  expect first.screen().split_text("The form closed without saving").list().size - 1 == notices
}

test "the form for closing says that it has gone, if the office is replaced within the same week" {
  (first, second) = (open_with(usual_entries()), open_tab("/"))
  first.click("Close the week…")
  replace_office(second, after_closing(0))
  expect first.count(css("dialog")) == 0
  expect first.has_text(css("body"), "The form closed without saving")
}
