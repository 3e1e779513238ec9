// The records of past weeks decide first pick, so it matters just when they change.
import test_tabs { BrowserTab }
import ./rules/office { Office }
import ./rules/offices { after_closing, bob }
import ./staff {
  click_each, open_and_close_twice, open_with, replace_office, saved, set_date, swap_first_two,
}

with test_tabs

// The steps have to save some change, or they'd show nothing.
fn expect_past_kept(tab: BrowserTab, take_steps: fn()) {
  before = saved(tab)
  take_steps()
  expect saved(tab) != before and saved(tab).history == after_closing(2).history
}

test "adding hours, reranking, releasing and the two settings leave past weeks alone" {
  tab = open_and_close_twice()
  expect_past_kept(tab, () => click_each(tab, "Draw for Cal/Regular/Add hours/Add"))
  expect_past_kept(tab, () => click_each(tab, "Draw for Ann/Request/Add hours/Mon/Tue/Add"))
  expect_past_kept(tab, () => swap_first_two(tab))
  click_each(tab, "Draw for Cal/Open Station, Mon 7:00–9:00")
  expect_past_kept(tab, () => click_each(tab, "Release for this week/Close/Setup"))
  expect_past_kept(tab, () => tab.type("Shortest useful block", "3 hours"))
  expect_past_kept(tab, () => set_date(tab, "2027-04-05"))
}

test "the board's other edits leave past weeks alone" {
  tab = open_with(after_closing(2))
  for buttons in [
    "Busy/Add hours/Add",
    "Not busy/Add hours/Add",
    "Draw for Ann/Regular/Add hours/Add",
    "Open Station, Mon 7:00–9:00/Release for this week",
    "Take them back/Close",
    "Away this week",
    "Away this week",
  ] {
    expect_past_kept(tab, () => click_each(tab, buttons))
  }

  for hours in ["Mon 7:00–9:00", "Mon 8:00–11:00"] {
    tab.click("Open Station, {hours}")
    tab.type("Pitch", "Market")
    expect_past_kept(tab, () => tab.click("Save"))
    expect_past_kept(tab, () => click_each(tab, "Open Market, {hours}/Remove"))
  }
}

test "editing the pitches, and adding or renaming a vendor, leave past weeks alone" {
  tab = open_with(after_closing(2))
  tab.click("Setup")
  tab.type("New vendor's name", "Dee")
  expect_past_kept(tab, () => tab.click("Add"))
  for at, opener in ["Edit vendor Ann", "Add a pitch", "Edit pitch Market"] {
    tab.click(opener)
    tab.type("Name", "Name {at}")
    expect_past_kept(tab, () => tab.click("Save"))
  }

  expect_past_kept(tab, () => click_each(tab, "Edit pitch Station/Remove"))
}

test "issuing, handing back, cancelling that and settling afresh leave past weeks alone" {
  tab = open_with(after_closing(2))
  for buttons in [
    "Cards/Issue the cards",
    "Board/Draw for Ann/Open Station, Mon 8:00–11:00/Hand back",
    "Cancel the hand-back/Close",
    "Cards/Issue the cards",
    "Settle afresh/Unfix every block",
  ] {
    expect_past_kept(tab, () => click_each(tab, buttons))
  }
}

test "removing a vendor takes just their own shares, and a backup brings its own past weeks" {
  before = after_closing(2)
  tab = open_with(before)
  click_each(tab, "Setup/Edit vendor Ann/Remove")
  expect saved(tab).history.map(it => (it.monday, it.shares))
    == before.history.map(it => (it.monday, it.shares.filter(share => share.vendor == bob)))

  replace_office(tab, after_closing(3))
  expect Office { ..saved(tab), edition: 0 } == after_closing(3)
}
