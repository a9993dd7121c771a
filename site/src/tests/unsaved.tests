// What happens when the browser won't take a save.
import test_tabs { BrowserTab, css }
import ./helpers { open_screen }

with test_tabs

fn listed(tab: BrowserTab) -> List<Text> { tab.texts(css("li b")) }

test "Undo after a failed save doesn't erase what another tab has saved since" {
  tab = open_screen("settings")
  tab.set_storage_full(true)
  tab.click("Stop avoiding 4")
  tab.set_storage_full(false)
  other = open_screen("settings")
  other.click("Stop avoiding 9")
  tab.click("Undo")
  other.reload()
  expect listed(other) == ["4", "6"]
}
