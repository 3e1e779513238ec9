import test_tabs { css, open_tab }

with test_tabs

test "the first visit shows the sample town" { expect open_tab("/").count(css(".track")) == 6 }

test "every screen fits a phone" {
  tab = open_tab("/")
  tab.resize(360, 740)
  for choice in Screen.all {
    tab.click(choice.label)
    expect not tab.overflows_horizontally(css("html"))
  }
}

test "clicking about at random breaks nothing" {
  set_time_limit(120s)
  open_tab("/").run_random_steps(80)
}
