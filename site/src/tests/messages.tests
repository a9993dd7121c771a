// A message about the last change is still showing when the next dialog opens.
import test_tabs { css }
import ./helpers { backup_of, open_screen, preview_list, restore, totals }

with test_tabs

const one_row = """
  Date,Family,Relation,Direction,Occasion,Amount
  2027-02-01,Aoki,Friend,Received,Birth,10000
  """

test "a list's buttons can be clicked just after a backup is restored" {
  set_time_limit(120s)
  tab = open_screen("settings")
  tab.resize(1280, 800)
  restore(tab, backup_of([]))
  tab.click("Ledger")
  preview_list(tab, one_row)
  message = tab.bounding_box(css(".toast", showing: "Restored a backup."))
  buttons = tab.bounding_boxes(css("dialog footer > button"))
  expect buttons.size == 2
  expect buttons.all(it => it.y + it.height <= 800.0 and not it.overlaps(message))
  (button, count) = each(("Bring it in", "1"), ("Cancel", "0"))
  tab.click(button)
  expect totals(tab)[0] == count
}

// Any button can be scrolled to a dialog's edge, so a message has to be clear of it all.
test "messages are in sight and clear of every dialog, in any window, saved or not" {
  set_time_limit(120s)
  (width, height) = each((1280, 800), (360, 740), (740, 360))
  tab = open_screen("settings")
  tab.resize(width, height)
  tab.set_allowed(:dialogs, true)
  tab.set_storage_full(each(false, true))
  for number in [4, 6, 9] { tab.click("Stop avoiding {number}") }
  for (screen, opener) in [
    ("Settings", "Erase the ledger"),
    ("Families", "Add a family"),
    ("Returns", "Settle with Sota Mori"),
    ("Ledger", "Sent ¥2,000"),
    ("Ledger", "Record a gift"),
    ("Ledger", "Bring in a list"),
  ] {
    tab.press_in(screen, "enter")
    tab.press_in(opener, "enter")
    box = tab.bounding_box(css("dialog[open]"))
    messages = tab.bounding_boxes(css(".toast, #notices > *"))
    expect tab.is_visible(css(".toast", showing: "Took 9 off the list."))
    expect messages.all(it => not it.overlaps(box) and it.y + it.height <= F64(height))
    tab.press_in(if opener == "Sent ¥2,000" { "Close" } else { "Cancel" }, "enter")
  }
}
