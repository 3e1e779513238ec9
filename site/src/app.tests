import test_tabs { css, open_tab }
import ./rules/offices { after_a_hand_back, usual_entries }
import ./staff { open_issued, open_with, toggle_away }

with test_tabs

test "the first visit shows the sample town" { expect open_tab("/").count(css(".track")) == 6 }

test "every screen fits a phone" {
  tab = open_tab("/")
  tab.resize(360, 740)
  for choice in Screen.all {
    tab.click(choice.label)
    expect not tab.overflows_horizontally(css("html"))
  }
}

test "clicking about at random breaks nothing" {
  set_time_limit(120s)
  open_tab("/").run_random_steps(80)
}

test "an issued week fits a phone, and clicking about in it at random breaks nothing" {
  set_time_limit(120s)
  tab = open_with(after_a_hand_back())
  tab.resize(360, 740)
  for screen in ["Turns", "Cards", "Board"] {
    tab.click(screen)
    expect not tab.overflows_horizontally(css("html"))
  }

  tab.run_random_steps(60)
}

test "a week with someone away fits a phone, and clicking about in it at random breaks nothing" {
  set_time_limit(120s)
  tab = open_issued(usual_entries())
  tab.resize(360, 740)
  toggle_away(tab, "Bob")
  expect tab.is_visible(css(".pick-order .badge"))
  for screen in ["Turns", "Cards", "Board"] {
    tab.click(screen)
    expect not tab.overflows_horizontally(css("html"))
  }

  tab.run_random_steps(40)
}
