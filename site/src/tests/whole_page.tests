import test_tabs { css, open_tab }
import ./helpers { open_screen }

with test_tabs

test "every screen fits a phone" {
  set_time_limit(120s)
  tab = open_tab("/")
  tab.resize(360, 740)
  expect tab.texts(css(".glance")) == ["¥70,000"]
  for screen in ["Advice", "Returns", "Ledger", "Families", "Settings"] {
    tab.click(screen)
    expect not tab.overflows_horizontally(css("html"))
  }
}

test "clicking and typing at random breaks nothing" {
  set_time_limit(300s)
  open_screen(each("advice", "returns", "ledger", "families", "settings")).run_random_steps(40)
}
