// A form may stay open while another tab changes what it's about.
import test_tabs { BrowserTab, css, open_tab, role }
import ./rules/offices { after_closing, library, market, regular_hours, small_week, usual_entries }
import ./rules/roster { PitchDetails }
import ./staff { add_vendor, click_each, close_week, open_backup, open_with, replace_office, saved }

with test_tabs

const cals_hours = "Draw for Cal/Open Station, Mon 15:00–19:00"

test "saving a form that was left open doesn't give away hours that a regular has gained since" {
  (first, second) = (open_with(small_week()), open_tab("/"))
  for tab in [first, second] { click_each(tab, cals_hours) }
  second.type("From", "8:00")
  second.click("Save")
  first.click("Save")
  expect regular_hours(saved(first)) == ["Cal, Station, Mon 8:00–19:00, held"]
}

test "hours that were being added for one vendor aren't given to another" {
  (first, second) = (open_with(small_week()), open_tab("/"))
  click_each(first, "Draw for Cal/Regular/Add hours")
  click_each(second, "Setup/Edit vendor Cal/Remove")
  expect first.count(role(:dialog)) == 0 and regular_hours(saved(first)).is_empty()
}

test "hours that were being added for the first pick are still theirs when the order changes" {
  (first, second) = (open_with(small_week()), open_tab("/"))
  click_each(first, "Regular/Add hours")
  close_week(second)
  expect first.is_visible("Add regular hours for Ann")
  first.click("Add")
  expect regular_hours(saved(first))[0] == "Ann, Station, Mon 7:00–9:00, held"
}

test "a vendor's form isn't left to remove whoever gets their id after an undo" {
  (first, second) = (open_with(small_week()), open_tab("/"))
  add_vendor(second, "Dee")
  click_each(first, "Setup/Edit vendor Dee")
  expect first.is_visible("Remove")
  second.click("Undo")
  second.type("New vendor's name", "Eve")
  second.click("Add")
  expect not first.is_visible("Remove")
}

// `opener` has the buttons that open its form.
data Field { opener: Text, label: Text, typed: Text }

const fields: List<Field> = [
  Field { opener: cals_hours, label: "Pitch", typed: "Market" },
  Field { opener: cals_hours, label: "Day", typed: "Friday" },
  Field { opener: cals_hours, label: "From", typed: "9:00" },
  Field { opener: cals_hours, label: "Until", typed: "17:00" },
  Field { opener: "Setup/Edit pitch Steps", label: "Name", typed: "Pier" },
  Field { opener: "Setup/Edit pitch Steps", label: "Where to stand", typed: "By the rail" },
  Field { opener: "Setup/Edit vendor Bob", label: "Name", typed: "Robert" },
]

test "two tabs that fill in one form save what one tab would have, whichever fields they change" {
  theirs = fields[each(0..fields.size)]
  ours = fields.filter(it => it.opener == theirs.opener and it != theirs)

  alone = open_with(small_week(), browser: "laptop")
  (first, second) = (open_with(small_week()), open_tab("/"))
  for tab in [alone, first, second] { click_each(tab, theirs.opener) }
  for field in ours {
    for tab in [alone, first] { tab.type(field.label, field.typed) }
  }

  for tab in [alone, second] { tab.type(theirs.label, theirs.typed) }
  for tab in [alone, second, first] { tab.click("Save") }
  expect saved(first) == saved(alone) and saved(alone) != small_week()
}

test "a dialog closes when what it's about has gone, and stays closed if that comes back" {
  (opener, remover) = each(
    (cals_hours, "Remove"),
    ("Setup/Edit vendor Bob", "Remove"),
    ("Setup/Edit pitch Steps", "Remove"),
    ("Close the week…", "Close the week"),
  )
  (first, second) = (open_with(small_week()), open_tab("/"))
  for tab in [first, second] { click_each(tab, opener) }
  expect first.count(role(:dialog)) == 1
  for button in [remover, "Undo"] {
    second.click(button)
    expect first.count(role(:dialog)) == 0
  }
}

test "what's been typed in a field is kept when another tab changes that same field" {
  (first, second) = (open_with(small_week()), open_tab("/"))
  for (tab, name) in [(first, "Robert"), (second, "Bobby")] {
    click_each(tab, "Setup/Edit vendor Bob")
    tab.type("Name", name)
  }

  second.click("Save")
  expect first.value("Name") == "Robert"
}

// Adds a vendor and then a pitch, which get the same ids whatever they're called.
fn add_to_setup(tab: BrowserTab, vendor: Str, pitch: Str) {
  add_vendor(tab, vendor)
  tab.click("Add a pitch")
  tab.type("Name", pitch)
  tab.click("Save")
}

test "a form closes when another tab opens a backup or the sample town, and changes nobody there" {
  set_time_limit(120s)
  laptop = open_with(usual_entries(), browser: "laptop")
  add_to_setup(laptop, "Eve", "Bridge")
  click_each(laptop, "Backups/Download a backup")

  (first, second) = (open_with(usual_entries()), open_tab("/"))
  add_to_setup(first, "Dee", "Park")
  first.click(each("Edit vendor Dee", "Edit pitch Park"))
  first.type("Name", "Dee Smith")
  is_sample = each(false, true)
  if is_sample {
    click_each(second, "Backups/Load the sample town")
  } else {
    open_backup(second, laptop.downloads()[0].body)
  }

  second.click("Replace")
  expect first.count(role(:dialog)) == 0 and not first.has_text(css("body"), "Dee")
  expect first.is_visible(if is_sample { "Edit vendor Amara" } else { "Edit vendor Eve" })
}

test "a form for new or moved hours closes just when its vendor or chosen pitch is removed" {
  set_time_limit(120s)
  (opener, removed, stays_open) = each(
    ("Draw for Bob/Add hours", "vendor Bob", false),
    ("Draw for Bob/Add hours", "pitch Market", false),
    ("Draw for Bob/Add hours", "pitch Station", true),
    ("Draw for Bob/Busy/Add hours", "pitch Market", false),
    ("Draw for Bob/Busy/Add hours", "vendor Bob", true),
    ("Open Station, Mon 8:00–11:00", "pitch Market", false),
  )
  (first, second) = (open_with(usual_entries()), open_tab("/"))
  click_each(first, opener)
  first.type("Pitch", "Market")
  for buttons in ["Setup/Edit {removed}/Remove", "Undo"] {
    click_each(second, buttons)
    expect first.count(role(:dialog)) == if stays_open { 1 } else { 0 }
  }

  expect saved(first) == usual_entries()
}

test "a vendor's forms stay open when another tab only renames them" {
  (first, second) = (open_with(usual_entries()), open_tab("/"))
  click_each(
    first,
    each(
      "Setup/Edit vendor Bob",
      "Draw for Bob/Add hours",
      "Draw for Bob/Open Market, Tue 10:00–13:00",
    ),
  )
  click_each(second, "Setup/Edit vendor Bob")
  second.type("Name", "Robert")
  second.click("Save")
  expect first.count(role(:dialog)) == 1 and saved(first).vendors[1].name == "Robert"
}

test "a pitch's form outlasts a neighbour, and then saves no mark for it" {
  var entered = usual_entries()
  details = PitchDetails { id: market, name: "Market", neighbours: [library] }
  roster.save_pitch(edit entered, details)
  (first, second) = (open_with(entered), open_tab("/"))
  click_each(first, "Setup/Edit pitch Market")
  first.type("Where to stand", "North arch")
  expect first.has_text(css("dialog"), "Library")
  click_each(second, "Setup/Edit pitch Library/Remove")
  expect first.count(role(:dialog)) == 1 and not first.has_text(css("dialog"), "Library")
  first.click("Save")
  expect saved(first).pitch(market)?.directions == "North arch"
  expect saved(first).ground.close.is_empty()
}

test "a form that closes by itself says so once, and a question that's overtaken just goes" {
  set_time_limit(120s)
  (opener, other_steps, notices) = each(
    (cals_hours, "{cals_hours}/Remove", 1),
    (cals_hours, "Backups/Start an empty board/Replace", 1),
    (cals_hours, "Backups/Load the sample town/Replace", 1),
    ("Close the week…", "Close the week…/Close the week", 0),
    ("Close the week…", "Backups/Load the sample town/Replace", 0),
    ("Backups/Start an empty board", "Backups/Load the sample town/Replace", 0),
  )
  (first, second) = (open_with(small_week()), open_tab("/"))
  click_each(first, opener)
  click_each(second, other_steps)
  expect first.count(css("dialog")) == 0
  expect first.screen().split_text("The form closed without saving").list().size - 1 == notices
}

test "the form for closing says that it has gone, if the office is replaced within the same week" {
  (first, second) = (open_with(usual_entries()), open_tab("/"))
  first.click("Close the week…")
  replace_office(second, after_closing(0))
  expect first.count(css("dialog")) == 0
  expect first.has_text(css("body"), "The form closed without saving")
}
