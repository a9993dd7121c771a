import test_tabs { css, open_tab }
import ./helpers { amount, begin_gift, open_screen, totals, whose }

with test_tabs

test "the ledger lists the newest gift first, and adds up what is shown" {
  tab = open_tab("/")
  tab.click("Ledger")
  expect totals(tab) == ["18", "¥410,000", "¥185,000"]
  expect tab.texts(css("tbody strong"))[..4] == ["¥10,000", "¥20,000", "¥10,000", "¥5,000"]
  tab.type(css("input[type=search]"), "Daiki")
  expect totals(tab) == ["4", "¥60,000", "¥80,000"]
  expect tab.texts(css("tbody .direction")) == ["Received", "Given", "Given", "Received"]
  expect tab.texts(css("tbody .reply")) == ["Owed", "Got ¥5,000", "At the meal", "At the meal"]
}

test "the question is still there after a look at the ledger" {
  tab = open_tab("/")
  tab.click("Birth")
  tab.click("Ledger")
  tab.back()
  expect tab.texts(css(".eyebrow")) == ["Birth · Sota Mori"]
}

test "a recorded gift survives a reload, and guides the next advice" {
  tab = open_screen("ledger")
  begin_gift(tab, "Kenji Abe", "New home", "¥20,000")
  tab.click("Save")
  tab.reload()
  expect totals(tab) == ["19", "¥430,000", "¥185,000"]
  tab.click("Advice")
  tab.type(whose, "Kenji Abe")
  tab.click("New home")
  expect amount(tab) == "¥20,000"
}

test "a half-filled form says what's missing, and Cancel saves nothing" {
  tab = open_screen("ledger")
  begin_gift(tab, " ", "Birth", "12.5")
  tab.click("Save")
  expect tab.texts(css("dialog .alert")) == ["Enter the family's name."]
  tab.type("From", "Kenji Abe")
  tab.click("Save")
  expect tab.texts(css("dialog .alert")) == ["Enter a whole number of yen, such as 10,000."]
  tab.click("Cancel")
  expect totals(tab)[0] == "18"
  tab.click("Record a gift")
  expect tab.value("From") == ""
}

test "a gift can be corrected, and removed" {
  tab = open_screen("ledger")
  tab.type(css("input[type=search]"), "Takumi")
  tab.click(css("tbody .icon"))
  expect tab.value("Amount") == "20,000"
  tab.type("Amount", "25000")
  tab.click("Save")
  expect totals(tab) == ["1", "¥25,000", "¥0"]
  tab.click(css("tbody .icon"))
  tab.click("Remove this gift")
  expect totals(tab) == ["0", "¥0", "¥0"]
}

test "advice is recorded as given, and a double click records it once" {
  tab = open_tab("/")
  tab.click("Record this gift")
  tab.double_click("Save")
  expect totals(tab) == ["19", "¥410,000", "¥255,000"]
  expect tab.texts(css("tbody .occasion"))[0] == "Wedding, 2 adults"
}

test "a change can be undone and redone, until another tab saves" {
  set_time_limit(120s)
  tab = open_screen("ledger")
  expect tab.is_disabled("Undo")
  begin_gift(tab, "Kenji Abe", "Birth", "3000")
  tab.click("Save")
  tab.click("Undo")
  expect totals(tab)[0] == "18" and tab.is_visible("Undone: Recorded a gift.")
  tab.click("Redo")
  expect totals(tab)[0] == "19" and not tab.is_disabled("Undo")

  other = open_screen("ledger")
  begin_gift(other, "Kenji Abe", "Funeral", "5000")
  other.click("Save")
  expect totals(tab)[0] == "20" and tab.is_disabled("Undo")
}

test "an amount is found as the ledger shows it" {
  tab = open_screen("ledger")
  tab.type(css("input[type=search]"), "¥70,000")
  expect totals(tab) == ["1", "¥0", "¥70,000"]
}

test "a row is found by all that any of its cells shows" {
  set_time_limit(120s)
  tab = open_screen("ledger")
  cells = css("tbody td:nth-child({each(1..=6)})")
  for shown in Set.of(tab.texts(cells)) {
    tab.type(css("input[type=search]"), shown)
    expect tab.texts(cells).has(shown)
  }
}
