import test_tabs { css, role }
import ../scene { open_with, pieces, small_week }

with test_tabs

test "vendors are added once, renamed and removed" {
  tab = open_with(small_week())
  tab.click("Setup")
  for name in ["Dee", "dee"] {
    tab.type("New vendor's name", name)
    tab.click("Add")
  }

  expect tab.is_visible("“Dee” is already on the list.")
  tab.click("Edit vendor Bob")
  tab.type("Name", "Robert")
  tab.click("Save")
  tab.click("Edit vendor Ann")
  tab.click("Remove")
  expect tab.texts(css(".vendor-name")) == ["Robert", "Cat", "Dee"]
  tab.click("Board")
  expect pieces(tab) == ["Cat 15:00–19:00", "Robert 9:00–12:00"]
}

test "a new pitch needs a name, and its closeness goes both ways" {
  tab = open_with(small_week())
  tab.click("Setup")
  tab.click("Add a pitch")
  tab.click("Save")
  expect tab.is_visible("Please give a name.")
  tab.type("Name", "Arcade")
  tab.type("Too close to", "mar")
  tab.click(role(:option, "Market"))
  tab.click("Save")
  expect tab.is_visible("Too close to Market") and tab.is_visible("Too close to Arcade")
  expect tab.is_visible("4 busy hours") and tab.count(css("rect.lit")) == 4
  tab.click("Edit pitch Arcade")
  tab.click("Remove")
  expect not tab.is_visible("Too close to Arcade")
}

test "a shorter useful length turns a refusal into a trim" {
  tab = open_with(small_week())
  tab.click("Setup")
  tab.type("Shortest useful block", "1 hour")
  tab.click("Board")
  expect pieces(tab)[2..] == ["Bob 11:00–12:00", "Bob trimmed"]
}
