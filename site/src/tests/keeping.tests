import test_tabs { BrowserTab, css, open_tab, wait }
import ./helpers { amount, begin_gift, choose_backup, open_screen, rename, restore, totals, whose }

with test_tabs

test "her own ledger starts empty once she says yes, and every screen copes" {
  tab = open_tab("/")
  tab.click("Start my own ledger")
  tab.click("Cancel")
  expect amount(tab) == "¥70,000"
  tab.click("Start my own ledger")
  tab.click("Empty it")
  tab.reload()
  expect totals(tab) == ["0", "¥0", "¥0"] and not tab.is_visible("Start my own ledger")
  tab.click("Returns")
  expect tab.is_visible("You owe nobody a return gift.")
  tab.click("Families")
  expect tab.is_visible("Nobody yet. A family is added when you record its first gift.")
  tab.click("Advice")
  expect tab.value(whose) == "" and amount(tab) == "¥50,000"
}

test "a backup brings back an erased ledger" {
  tab = open_screen("settings")
  tab.click("Download a backup")
  tab.click("Erase the ledger")
  tab.click("Empty it")
  tab.click("Settings")
  choose_backup(tab, tab.downloads()[0].text())
  expect tab.is_visible("The backup has 18 gifts, and takes the place of the 0 gifts here.")
  tab.click("Restore")
  tab.click("Ledger")
  expect totals(tab) == ["18", "¥410,000", "¥185,000"] and tab.texts(css(".count")) == ["3"]
}

test "time alone changes nothing in the ledger, whether or not it has ever been saved" {
  set_time_limit(120s)
  tab = open_screen("settings")
  if each(false, true) { tab.click("Stop avoiding 6") }
  tab.click("Download a backup")
  wait(24h)
  tab.click("Download a backup")
  expect tab.downloads()[1].text() == tab.downloads()[0].text()
}

test "a backup can be the first thing opened on another device" {
  home = open_screen("settings")
  home.click("Stop avoiding 6")
  home.click("Download a backup")
  phone = open_tab("/?screen=settings", browser: "phone")
  restore(phone, home.downloads()[0].text())
  expect phone.count(css(".effect")) == 2 and not phone.is_visible("Start my own ledger")
}

test "a file that isn't a backup changes nothing" {
  tab = open_screen("settings")
  choose_backup(tab, each("\{}", "not json"), name: "other.json")
  expect tab.is_visible("That file isn't a backup from this page, so nothing was changed.")
  expect tab.is_disabled("Undo")
}

// The sample's backup, with one thing changed.
fn edited_backup(tab: BrowserTab, from: Str, to: Str) -> Text {
  tab.click("Download a backup")
  tab.downloads()[0].body.utf8_lossy().replace(from, to)
}

test "a backup that the forms would have refused changes nothing, and the page says why" {
  (from, to, flaw) = each(
    ("Emi Kondo", "daiki mori", "two families named daiki mori"),
    ("[4,6,9]", "[4,6,4]", "4 twice among the numbers to avoid"),
    (
      `{"date":"2027-02-`,
      `{"date":"2026-02-`,
      "a return that's dated before its gift, the ¥5,000 of 2027-01-02",
    ),
  )
  tab = open_screen("settings")
  choose_backup(tab, edited_backup(tab, from, to))
  expect tab.texts(css("main .alert")) == ["That backup has {flaw}, so nothing was changed."]
  expect tab.count(css("dialog")) == 0 and tab.is_disabled("Undo")
}

test "a ledger that came from a flawed backup still opens, and can be mended" {
  tab = open_screen("settings")
  book = edited_backup(tab, "Emi Kondo", "daiki mori")
  tab.store(:unsent, "envelope-ledger", `{"is_sample":false,"book":` + book + `}`)
  tab.reload()
  expect tab.texts(css("main .alert")) == [
    "Your ledger has two families named daiki mori. Mend that first, or its backup can't be restored.",
  ]
  rename(tab, "daiki mori", "Emi Kondo")
  tab.click("Settings")
  expect tab.texts(css("main .alert")) == []
}

test "a change that the browser had no room for is reported, and saved with the next one" {
  tab = open_screen("settings")
  tab.click("Stop avoiding 4")
  tab.set_storage_full(true)
  tab.click("Stop avoiding 6")
  expect tab.has_text(css("body"), "Your changes couldn't be saved on this device.")
  tab.set_storage_full(false)
  tab.click("Stop avoiding 9")
  tab.reload()
  expect tab.is_visible("Your list is empty, so any amount may be suggested.")
}

test "a backup whose ids have been edited to run out says so at the next gift" {
  tab = open_screen("settings")
  text = edited_backup(tab, `"next_id":27`, `"next_id":9223372036854775807`)
  restore(tab, text)
  tab.click("Ledger")
  begin_gift(tab, "Yuka Sato", "Birth", "3000")
  tab.click("Save")
  expect tab.texts(css("dialog .alert"))
    == ["This ledger came from a backup whose “next_id” is too large. Lower it, and restore that."]
}
