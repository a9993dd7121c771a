// A message about the last change is still showing when the next dialog opens.
import test_tabs { css }
import ./helpers { backup_of, open_screen, preview_list, restore, totals }

with test_tabs

const one_row = """
  Date,Family,Relation,Direction,Occasion,Amount
  2027-02-01,Aoki,Friend,Received,Birth,10000
  """

test "a list's buttons can be clicked just after a backup is restored" {
  set_time_limit(120s)
  tab = open_screen("settings")
  tab.resize(1280, 800)
  restore(tab, backup_of([]))
  tab.click("Ledger")
  preview_list(tab, one_row)
  message = tab.bounding_box(css(".toast", showing: "Restored a backup."))
  buttons = tab.bounding_boxes(css("dialog footer > button"))
  expect buttons.size == 2
  expect buttons.all(it => it.y + it.height <= 800.0 and not it.overlaps(message))
  (button, count) = each(("Bring it in", "1"), ("Cancel", "0"))
  tab.click(button)
  expect totals(tab)[0] == count
}
