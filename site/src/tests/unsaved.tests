// What happens when the browser won't take a save.
import json
import random
import test_tabs { BrowserTab, css, wait }
import ../rules/ledger { Ledger }
import ./helpers { open_screen }

with test_tabs

fn listed(tab: BrowserTab) -> List<Text> { tab.texts(css("li b")) }

test "Undo after a failed save doesn't erase what another tab has saved since" {
  tab = open_screen("settings")
  tab.set_storage_full(true)
  tab.click("Stop avoiding 4")
  tab.set_storage_full(false)
  other = open_screen("settings")
  other.click("Stop avoiding 9")
  tab.click("Undo")
  other.reload()
  expect listed(other) == ["4", "6"]
}

test "a change that wasn't saved isn't called a success" {
  tab = open_screen("settings")
  tab.set_storage_full(true)
  tab.click("Stop avoiding 4")
  expect tab.count(css(".toast[data-kind=success]")) == 0
}

test "the browser asks before a change that wasn't saved is lost" {
  tab = open_screen("settings")
  tab.set_storage_full(true)
  tab.click("Stop avoiding 4")
  tab.reload()
  expect tab.browser_messages() == ["Leave site?"]
}

// These are all the ways to save that app.stet's first claim allows.
test "each way of saving says whether it did, and guards the tab if it didn't" {
  set_time_limit(120s)
  (earlier, clicks, done) = each<(List<Text>, List<Text>, Text)>(
    ([], ["Stop avoiding 4"], "Took 4 off the list."),
    (["Stop avoiding 4"], ["Undo"], "Undone: Took 4 off the list."),
    (["Stop avoiding 4", "Undo"], ["Redo"], "Redone: Took 4 off the list."),
    ([], ["Erase the ledger", "Empty it"], "Started an empty ledger."),
  )
  is_full = each(false, true)
  tab = open_screen("settings")
  for target in earlier { tab.click(target) }
  wait(1m)
  tab.set_storage_full(is_full)
  for target in clicks { tab.click(target) }
  warning = "{done} That isn't saved, so download a backup in Settings before you leave."
  expect tab.texts(css(".toast")) == ["{if is_full { warning } else { done }} ×"]
  tab.reload()
  expect tab.browser_messages().has("Leave site?") == is_full
}

test "a change that wasn't saved can still go into a backup" {
  tab = open_screen("ledger")
  tab.set_storage_full(true)
  tab.set_allowed(:dialogs, true)
  tab.click("Sent ¥2,000")
  tab.click("Take it back")
  tab.click("Settings")
  tab.click("Download a backup")
  backup = tab.downloads()[0].body.utf8_lossy()
  expect backup.contains("Castella") and not backup.contains("Green tea")
}

type Action = add | undo | redo | reload

data Stored { book: Ledger }
Stored is json.Json

fn saved_numbers(tab: BrowserTab) -> List<Int> {
  text = tab.stored(:unsent, "envelope-ledger") else return [4, 6, 9]
  stored = json.try_decode<Stored>(text) else panic("the page saved what it can't read")
  stored.book.avoided.map(number => Int(number))
}

fn act(tab: BrowserTab, action: Action, number: Int) {
  match action {
    :add => {
      tab.type("Another number", "{number}")
      tab.click("Avoid it")
    }
    :undo => if not tab.is_disabled("Undo") { tab.click("Undo") }
    :redo => if not tab.is_disabled("Redo") { tab.click("Redo") }
    :reload => tab.reload()
  }
}

// The first tab adds numbers in the hundreds, and the second in the two hundreds.
test "nothing that one tab does changes what the other has saved" {
  set_time_limit(120s)
  var dice = random.new(each(1..=5))
  tabs = [open_screen("settings"), open_screen("settings")]
  for step in 0..60 {
    hundreds = dice.below(2) + 1
    tab = tabs[hundreds - 1]
    others = saved_numbers(tab).filter(number => number / 100 != hundreds)
    tab.set_storage_full(dice.below(3) == 0)
    act(tab, Action.all[dice.below(Action.all.size)], 100 * hundreds + step)
    expect saved_numbers(tab).filter(number => number / 100 != hundreds) == others
  }
}
