// The records of past weeks decide first pick, so it matters just when they change.
import random
import test_tabs { BrowserTab, css, open_tab }
import ./rules/backup
import ./rules/office { Office }
import ./rules/offices { after_closing, bob, date, recorded_days, with_a_doubled_record }
import ./staff {
  click_each, close_week, open_with, pieces, replace_office, saved, set_date, swap_first_two,
}

with test_tabs

fn close_twice() -> BrowserTab {
  tab = open_with(after_closing(0))
  for _ in 0..2 { close_week(tab) }
  tab
}

test "setting the date back asks first, and then forgets those weeks in one step" {
  tab = close_twice()
  closed = saved(tab)
  expect recorded_days(closed) == [8, 15]

  set_date(tab, "2027-03-10")
  expect tab.has_text(css("dialog"), "2 closed weeks will be forgotten.")
  expect tab.has_text(css("dialog"), "Releases and cleared requests won't come back.")
  tab.click("Cancel")
  expect tab.is_visible("Week of 22 March 2027") and saved(tab) == closed

  set_date(tab, "2027-03-10")
  click_each(tab, "Reopen/Board")
  expect tab.is_visible("Week of 8 March 2027") and saved(tab) == after_closing(0)
  expect pieces(tab) == ["Ann 8:00–11:00", "Bob refused"]

  tab.click("Undo")
  expect tab.is_visible("Week of 22 March 2027") and saved(tab) == closed
}

test "reopening keeps the earlier weeks, and a date after every record asks nothing" {
  tab = close_twice()
  set_date(tab, "2027-03-15")
  expect tab.has_text(css("dialog"), "1 closed week will be forgotten.")
  click_each(tab, "Reopen/Board")
  expect saved(tab) == after_closing(1) and pieces(tab) == ["Bob 8:00–11:00", "Ann refused"]

  close_week(tab)
  expect recorded_days(saved(tab)) == [8, 15]
  for day in ["2027-04-05", "2027-03-22"] {
    set_date(tab, day)
    expect tab.count(css("dialog")) == 0
    expect "{saved(tab).monday}" == day and saved(tab).history == after_closing(2).history
  }
}

test "an office with a doubled record opens as it is, and closing that week replaces both" {
  doubled = with_a_doubled_record()
  tab = open_with(doubled)
  tab.click("Shares")
  expect tab.texts(css(".past small"))[..3] == ["1 Mar", "8 Mar", "8 Mar"]

  close_week(tab)
  closed = saved(tab)
  expect recorded_days(closed) == [1, 8] and closed.history[0] == doubled.history[0]

  // Ann had won two of the three, so the board that was closed gave the station to Bob.
  expect closed.history[1].shares.map(it => (closed.vendor_name(it.vendor), it.busy))
    == [("Ann", 0), ("Bob", 3)]
}

test "the board's own week can be reopened, and its two records count as one week" {
  tab = open_with(with_a_doubled_record())
  click_each(tab, "Setup/Set")
  expect tab.has_text(css("dialog"), "1 closed week will be forgotten.")
  tab.click("Reopen")
  expect recorded_days(saved(tab)) == [1] and tab.is_visible("Week of 8 March 2027")
}

test "the question goes when another tab closes a week that it didn't count" {
  (first, second) = (open_with(after_closing(2)), open_tab("/"))
  set_date(first, "2027-03-15")
  expect first.is_visible("Reopen")
  close_week(second)
  expect not first.is_visible("Reopen") and saved(first) == after_closing(3)
}

test "a yes forgets no week that was saved after the question, whether or not this tab heard" {
  tab = open_with(after_closing(2))
  set_date(tab, "2027-03-15")
  theirs = Office { ..after_closing(3), monday: date(22) }
  is_heard = each(true, false)
  tab.store(:local, "office", backup.write(theirs), is_heard: is_heard)
  if not is_heard { tab.click("Reopen") }
  expect not tab.is_visible("Reopen") and saved(tab) == theirs
}

test "however the date moves, the records are of earlier weeks than the board's, and one each" {
  set_time_limit(120s)
  var moves = random.new(each(1, 2, 3))
  tab = open_with(after_closing(2))
  for _ in 0..25 {
    if moves.below(2) == 0 { close_week(tab) } else { set_date(tab, "{date(1 + moves.below(31))}") }

    if tab.is_visible("Reopen") { tab.click("Reopen") }
    entered = saved(tab)
    mondays = entered.history.map(it => it.monday) + [entered.monday]
    for at in 1..mondays.size { expect mondays[at - 1] < mondays[at] }
  }
}

// The steps have to save some change, or they'd show nothing.
fn expect_past_kept(tab: BrowserTab, take_steps: fn()) {
  before = saved(tab)
  take_steps()
  expect saved(tab) != before and saved(tab).history == after_closing(2).history
}

test "adding hours, reranking, releasing and the two settings leave past weeks alone" {
  tab = close_twice()
  expect_past_kept(tab, () => click_each(tab, "Draw for Cal/Regular/Add hours/Add"))
  expect_past_kept(tab, () => click_each(tab, "Draw for Ann/Request/Add hours/Mon/Tue/Add"))
  expect_past_kept(tab, () => swap_first_two(tab))
  click_each(tab, "Draw for Cal/Open Station, Mon 7:00–9:00")
  expect_past_kept(tab, () => click_each(tab, "Release for this week/Close/Setup"))
  expect_past_kept(tab, () => tab.type("Shortest useful block", "3 hours"))
  expect_past_kept(tab, () => set_date(tab, "2027-04-05"))
}

test "the board's other edits leave past weeks alone" {
  tab = open_with(after_closing(2))
  for buttons in [
    "Busy/Add hours/Add",
    "Not busy/Add hours/Add",
    "Draw for Ann/Regular/Add hours/Add",
    "Open Station, Mon 7:00–9:00/Release for this week",
    "Take them back/Close",
    "Away this week",
    "Away this week",
  ] {
    expect_past_kept(tab, () => click_each(tab, buttons))
  }

  for hours in ["Mon 7:00–9:00", "Mon 8:00–11:00"] {
    tab.click("Open Station, {hours}")
    tab.type("Pitch", "Market")
    expect_past_kept(tab, () => tab.click("Save"))
    expect_past_kept(tab, () => click_each(tab, "Open Market, {hours}/Remove"))
  }
}

test "editing the pitches, and adding or renaming a vendor, leave past weeks alone" {
  tab = open_with(after_closing(2))
  tab.click("Setup")
  tab.type("New vendor's name", "Dee")
  expect_past_kept(tab, () => tab.click("Add"))
  for at, opener in ["Edit vendor Ann", "Add a pitch", "Edit pitch Market"] {
    tab.click(opener)
    tab.type("Name", "Name {at}")
    expect_past_kept(tab, () => tab.click("Save"))
  }

  expect_past_kept(tab, () => click_each(tab, "Edit pitch Station/Remove"))
}

test "issuing, handing back, cancelling that and settling afresh leave past weeks alone" {
  tab = open_with(after_closing(2))
  for buttons in [
    "Cards/Issue the cards",
    "Board/Draw for Ann/Open Station, Mon 8:00–11:00/Hand back",
    "Cancel the hand-back/Close",
    "Cards/Issue the cards",
    "Settle afresh/Unfix every block",
  ] {
    expect_past_kept(tab, () => click_each(tab, buttons))
  }
}

test "removing a vendor takes just their own shares, and a backup brings its own past weeks" {
  before = after_closing(2)
  tab = open_with(before)
  click_each(tab, "Setup/Edit vendor Ann/Remove")
  expect saved(tab).history.map(it => (it.monday, it.shares))
    == before.history.map(it => (it.monday, it.shares.filter(share => share.vendor == bob)))

  replace_office(tab, after_closing(3))
  expect Office { ..saved(tab), edition: 0 } == after_closing(3)
}
