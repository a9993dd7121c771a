import test_tabs { css, open_tab }
import ./helpers { open_screen }

with test_tabs

test "every screen fits a phone" {
  set_time_limit(120s)
  tab = open_tab("/")
  tab.resize(360, 740)
  expect tab.texts(css(".glance")) == ["¥70,000"]
  for screen in ["Advice", "Returns", "Ledger", "Families", "Settings"] {
    tab.click(screen)
    expect not tab.overflows_horizontally(css("html"))
  }
}

test "the bar fits a tablet" {
  set_time_limit(120s)
  tab = open_tab("/")
  for width in [641, 700, 769, 780, 1_024] {
    tab.resize(width, 900)
    expect not tab.overflows_horizontally(css("html"))
    expect not tab.overflows_horizontally(css(".shell > header"))
  }
}

test "clicking and typing at random breaks nothing" {
  set_time_limit(300s)
  open_screen(each("advice", "returns", "ledger", "families", "settings")).run_random_steps(40)
}

test "the page works at another path, and shows the advice for a screen that it doesn't have" {
  tab = open_tab("/index.html?screen=nonsense")
  tab.click("Birth")
  tab.click("Returns")
  expect tab.address() == "/index.html?screen=returns"
  tab.click("Advice")
  expect tab.texts(css(".eyebrow")) == ["Birth · Sota Mori"]
}

test "nothing is explained by a title, which only a mouse can bring up" {
  tab = open_screen(each("advice", "returns", "ledger", "families", "settings"))
  expect tab.count(css("body [title]")) == 0
}
