// What's typed into a form isn't lost unasked, and doesn't undo anything else.
import test_tabs { open_tab }
import ./helpers { begin_gift, open_screen }

with test_tabs

test "Back doesn't throw away a half-filled gift unasked" {
  set_time_limit(120s)
  tab = open_tab("/")
  tab.click("Ledger")
  begin_gift(tab, "Kenji Abe", "Birth", "3000")
  tab.back()
  expect tab.is_visible("Save") and tab.value("Amount") == "3000"
}

test "every form asks before a reload, just while it holds something that was typed" {
  set_time_limit(120s)
  (screen, opener, field) = each(
    ("advice", "Record this gift", "Note"),
    ("ledger", "Correct Sota Mori, Funeral, 2027-01-02", "Note"),
    ("returns", "Settle with Sota Mori", "What was it?"),
    ("families", "Add a family", "Name"),
  )
  tab = open_screen(screen)
  tab.click(opener)
  tab.reload()
  expect tab.browser_messages() == []

  tab.click(opener)
  tab.type(field, "Something")
  tab.reload()
  expect tab.browser_messages() == ["Leave site?"]

  for ending in ["Cancel", "Save"] {
    tab.click(opener)
    tab.type(field, "Something")
    tab.click(ending)
    tab.reload()
  }

  expect tab.browser_messages() == ["Leave site?"]
}
