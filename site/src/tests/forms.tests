// What's typed into a form isn't lost unasked, and doesn't undo anything else.
import test_tabs { open_tab }
import ./helpers { begin_gift }

with test_tabs

test "Back doesn't throw away a half-filled gift unasked" {
  set_time_limit(120s)
  tab = open_tab("/")
  tab.click("Ledger")
  begin_gift(tab, "Kenji Abe", "Birth", "3000")
  tab.back()
  expect tab.is_visible("Save") and tab.value("Amount") == "3000"
}
