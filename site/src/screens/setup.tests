import test_tabs { css, role }
import time { Date }
import ../rules/office { Office }
import ../rules/offices { small_week, week_with_regulars }
import ../staff { add_vendor, open_with, pieces, saved, set_date, too_close_marks }

with test_tabs

test "vendors are added once, renamed and removed" {
  tab = open_with(small_week())
  for name in ["Dee", "dee"] { add_vendor(tab, name) }
  expect tab.is_visible("“Dee” is already on the list.")
  tab.click("Edit vendor Bob")
  tab.type("Name", "Robert")
  tab.click("Save")
  tab.click("Edit vendor Ann")
  tab.click("Remove")
  expect tab.texts(css(".vendor-name")) == ["Robert", "Cal", "Dee"]
  tab.click("Board")
  expect pieces(tab) == ["Cal 15:00–19:00", "Robert 9:00–12:00"]
}

test "a new pitch needs a name, and its closeness goes both ways" {
  tab = open_with(small_week())
  tab.click("Setup")
  tab.click("Add a pitch")
  tab.click("Save")
  expect tab.is_visible("Please give a name.")
  tab.type("Name", "Arcade")
  tab.type("Too close to", "mar")
  tab.click(role(:option, "Market"))
  tab.click("Save")
  expect tab.is_visible("Too close to Market") and tab.is_visible("Too close to Arcade")
  expect tab.is_visible("4 busy hours") and tab.count(css("rect.lit")) == 4
  tab.click("Edit pitch Arcade")
  tab.click("Remove")
  expect not tab.is_visible("Too close to Arcade")
}

test "a shorter useful length turns a refusal into a trim" {
  tab = open_with(small_week())
  tab.click("Setup")
  tab.type("Shortest useful block", "1 hour")
  tab.click("Board")
  expect pieces(tab)[2..] == ["Bob 11:00–12:00", "Bob trimmed"]
}

test "renaming either of two close pitches keeps their mark, and the regulars' hours" {
  (name, first, second) = each(("Station", "Steps", "Pier"), ("Steps", "Pier", "Station"))
  tab = open_with(week_with_regulars())
  tab.click("Setup")
  tab.click("Edit pitch {name}")
  tab.type("Name", "Pier")
  tab.click("Save")
  expect too_close_marks(tab) == ["Too close to {first}", "Too close to {second}"]
  expect saved(tab).ground.regulars == week_with_regulars().ground.regulars
}

test "setting the useful length and the date changes nothing else" {
  tab = open_with(week_with_regulars())
  tab.click("Setup")
  tab.type("Shortest useful block", "3 hours")
  set_date(tab, "2027-06-06")
  monday = Date { year: 2027, month: 5, day: 31 }
  expect saved(tab) == Office { ..week_with_regulars(), useful_length: 3, monday }
}
