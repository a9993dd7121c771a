import test_tabs { BrowserTab, css, open_tab }

with test_tabs

fn amount(tab: BrowserTab) -> Text { tab.texts(css(".amount")).join(" ") }

test "the first visit advises on a cousin's wedding, and follows who attends" {
  tab = open_tab("/")
  expect tab.is_visible("Their siblings: Daiki Mori and Emi Kondo")

  // His gift is worth 50,000 for two and his siblings' 70,000, and the 60,000 between has a six.
  expect amount(tab) == "¥70,000"
  tab.click("One adult fewer")
  expect amount(tab) == "¥50,000"
  tab.click("One adult fewer")
  expect amount(tab) == "¥20,000" and tab.is_disabled("One adult fewer")
}

test "a known name brings its relation, and an occasion with no meal ignores the guests" {
  tab = open_tab("/")
  tab.type("Whose occasion is it?", "yuka sato")
  expect tab.value("How are they related to you?") == "friend"
  tab.click("Birth")
  expect amount(tab) == "¥5,000" and not tab.is_visible("One adult more")
}

test "a new family is advised by its relation, and then by its siblings" {
  tab = open_tab("/")
  tab.type("Whose occasion is it?", "Rin Mori")
  tab.type("How are they related to you?", "Colleague")
  expect amount(tab) == "¥50,000"
  tab.type("How are they related to you?", "Cousin")
  tab.type("Their brother or sister", "Emi Kondo")
  expect amount(tab) == "¥70,000"
}
