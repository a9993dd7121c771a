// What's typed into a form is read as it was meant, and isn't lost unasked.
import test_tabs { css, open_tab, wait }
import ./helpers { begin_gift, open_ledger_of, open_screen, totals }

with test_tabs

test "Back doesn't throw away a half-filled gift unasked" {
  set_time_limit(120s)
  tab = open_tab("/")
  tab.click("Ledger")
  begin_gift(tab, "Kenji Abe", "Birth", "3000")
  tab.back()
  expect tab.is_visible("Save") and tab.value("Amount") == "3000"
}

test "every form asks before a reload, just while it holds something that was typed" {
  set_time_limit(120s)
  (screen, opener, field) = each(
    ("advice", "Record this gift", "Note"),
    ("ledger", "Correct Sota Mori, Funeral, 2027-01-02", "Note"),
    ("returns", "Settle with Sota Mori", "What was it?"),
    ("families", "Add a family", "Name"),
  )
  tab = open_screen(screen)
  tab.click(opener)
  tab.reload()
  expect tab.browser_messages() == []

  tab.click(opener)
  tab.type(field, "Something")
  tab.reload()
  expect tab.browser_messages() == ["Leave site?"]

  for ending in ["Cancel", "Save"] {
    tab.click(opener)
    tab.type(field, "Something")
    tab.click(ending)
    tab.reload()
  }

  expect tab.browser_messages() == ["Leave site?"]
}

test "a form on the untouched sample can be saved after midnight" {
  set_time_limit(120s)
  (screen, opener) =
    each(("ledger", "Correct Sota Mori, Funeral, 2027-01-02"), ("returns", "Settle with Sota Mori"))
  tab = open_screen(screen)
  tab.click(opener)
  wait(24h)
  tab.click("Save")
  expect tab.texts(css("dialog .alert")) == [] and not tab.is_disabled("Undo")
}

test "a gift's amount and a return's can be in 万 and 千" {
  tab = open_ledger_of([])
  begin_gift(tab, "Aoki", "Birth", each("1.5万", "万"))
  tab.click("Save")
  expect tab.texts(css("dialog .alert")) == ["Enter a whole number of yen, such as 10,000."]
  tab.type("Amount", "1万5千")
  tab.click("Save")
  expect totals(tab) == ["1", "¥15,000", "¥0"]
  tab.click("Owed")
  tab.type("Its value", "5千")
  tab.click("Save")
  expect tab.texts(css("tbody .reply")) == ["Sent ¥5,000"]
}
