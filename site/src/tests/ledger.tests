import test_tabs { css, open_tab }
import ../app

with test_tabs

test "the ledger lists the newest gift first, and adds up what is shown" {
  tab = open_tab("/")
  tab.click("Ledger")
  expect tab.texts(css(".stats dd")) == ["18", "¥410,000", "¥185,000"]
  expect tab.texts(css("tbody strong"))[..4] == ["¥10,000", "¥20,000", "¥10,000", "¥5,000"]
  tab.type(css("input[type=search]"), "Daiki")
  expect tab.texts(css(".stats dd")) == ["4", "¥60,000", "¥80,000"]
  expect tab.texts(css("tbody .direction")) == ["Received", "Given", "Given", "Received"]
  expect tab.texts(css("tbody .reply")) == ["Owed", "Got ¥5,000", "At the meal", "At the meal"]
}

test "the question is still there after a look at the ledger" {
  tab = open_tab("/")
  tab.click("Birth")
  tab.click("Ledger")
  tab.back()
  expect tab.texts(css(".eyebrow")) == ["Birth · Sota Mori"]
}
