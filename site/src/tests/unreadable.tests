import test_tabs { BrowserTab, css, open_tab }
import ./helpers { begin_gift, bring_in, choose_backup, list_a, open_screen, totals }

with test_tabs

const refusal = "Nothing can be changed while your saved ledger can't be read. See Settings."

fn damage(tab: BrowserTab) { tab.store(:unsent, "envelope-ledger", "damaged") }

fn saved(tab: BrowserTab) -> Text? { tab.stored(:unsent, "envelope-ledger") }

fn open_damaged(screen: Str) -> BrowserTab {
  tab = open_screen(screen)
  damage(tab)
  tab.reload()
  tab
}

test "a damaged ledger is reported" {
  tab = open_tab("/")
  damage(tab)
  expect tab.has_text(css(".notice"), "Your saved ledger couldn't be read")
}

test "a new gift doesn't put the sample in a damaged ledger's place" {
  tab = open_damaged("ledger")
  begin_gift(tab, "Kenji Abe", "Birth", "3000")
  tab.click("Save")
  expect tab.texts(css("dialog .alert")) == [refusal] and tab.value("Amount") == "3000"
  expect tab.is_focused("Save")
  expect saved(tab) == "damaged"
}

test "a list doesn't replace a damaged ledger, and its refusal is in sight and its text stays" {
  set_time_limit(120s)
  tab = open_damaged("ledger")
  tab.resize(360, 740)
  bring_in(tab, list_a)
  expect tab.texts(css("dialog .alert")) == [refusal] and tab.value("Your rows") == list_a
  alert = tab.bounding_box(css("dialog .alert"))
  expect tab.is_focused(css("dialog .alert"))
  expect alert.y > 0.0 and alert.y + alert.height <= tab.bounding_box("Cancel").y
  expect saved(tab) == "damaged"
}

test "no form or button puts the sample in a damaged ledger's place" {
  (screen, clicks) = each<(Text, List<Text>)>(
    ("returns", ["Settle with Sota Mori", "Save"]),
    ("returns", ["Settle with Sota Mori", "No return is needed"]),
    ("ledger", ["Sent ¥2,000", "Take it back"]),
    ("ledger", ["Correct Sota Mori, Funeral, 2027-01-02", "Save"]),
    ("ledger", ["Correct Sota Mori, Funeral, 2027-01-02", "Remove this gift"]),
    ("families", ["Edit Emi Kondo", "Save"]),
    ("settings", ["Stop avoiding 6"]),
  )
  tab = open_damaged(screen)
  for target in clicks { tab.click(target) }
  expect tab.is_visible(refusal) and saved(tab) == "damaged"
}

test "a number can't be added to a damaged ledger's list" {
  tab = open_damaged("settings")
  tab.type("Another number", "13")
  tab.click("Avoid it")
  expect tab.is_visible(refusal) and saved(tab) == "damaged"
}

test "Undo and Redo stop when another tab saves what this one can't read" {
  tab = open_screen("settings")
  tab.click("Stop avoiding 6")
  tab.click("Stop avoiding 9")
  tab.click("Undo")
  expect not tab.is_disabled("Undo") and not tab.is_disabled("Redo")
  damage(tab)
  expect tab.is_disabled("Undo") and tab.is_disabled("Redo")
}

test "what was saved can be downloaded, and the sample can't" {
  tab = open_damaged("settings")
  expect not tab.is_visible("Download a backup")
  tab.click("Download what was saved")
  expect tab.downloads()[0].body.utf8() == "damaged"
}

test "a backup replaces a damaged ledger once she says so, and Undo can't bring in the sample" {
  tab = open_screen("settings")
  tab.click("Stop avoiding 6")
  tab.click("Download a backup")
  damage(tab)
  choose_backup(tab, tab.downloads()[0].text())
  expect tab.is_visible(
    "The backup has 18 gifts, and takes the place of the saved ledger that couldn't be read."
  )
  expect saved(tab) == "damaged"
  tab.click("Restore")
  expect tab.count(css(".notice")) == 0 and tab.is_disabled("Undo")
  tab.click("Stop avoiding 9")
  tab.reload()
  expect tab.texts(css("li b")) == ["4"]
}

test "a damaged ledger is only erased once she says so" {
  tab = open_damaged("settings")
  tab.click("Erase the ledger")
  expect tab.has_text(css("dialog"), "the place of the saved ledger that couldn't be read")
  tab.click("Cancel")
  expect saved(tab) == "damaged"
  tab.click("Erase the ledger")
  tab.click("Empty it")
  expect totals(tab) == ["0", "¥0", "¥0"] and tab.is_disabled("Undo")
  expect tab.stored(:unsent, "envelope-ledger.unread") == "damaged"
}

test "what was saved can be restored once it has been mended" {
  tab = open_screen("settings")
  tab.click("Stop avoiding 6")
  tab.store(:unsent, "envelope-ledger", (saved(tab) else "").replace("[4,9]", "[4,9,]"))
  tab.click("Download what was saved")
  file = tab.downloads()[0]
  choose_backup(tab, file.body.utf8_lossy().replace("9,]", "9]"), name: file.name)
  expect tab.texts(css(".card .alert")) == []

  // The browser's picker offers only files of this type.
  expect file.name.ends_with(".json")
  tab.click("Restore")
  tab.reload()
  expect tab.texts(css("li b")) == ["4", "9"] and tab.count(css(".notice")) == 0
}
