import test_tabs { css, open_tab }
import ./helpers { amount, open_screen, totals }

with test_tabs

test "her own ledger starts empty once she says yes, and every screen copes" {
  tab = open_tab("/")
  tab.click("Start my own ledger")
  tab.click("Cancel")
  expect amount(tab) == "¥70,000"
  tab.click("Start my own ledger")
  tab.click("Empty it")
  tab.reload()
  expect totals(tab) == ["0", "¥0", "¥0"] and not tab.is_visible("Start my own ledger")
  tab.click("Returns")
  expect tab.is_visible("You owe nobody a return gift.")
  tab.click("Families")
  expect tab.is_visible("Nobody yet. A family is added when you record its first gift.")
  tab.click("Advice")
  expect tab.value("Whose occasion is it?") == "" and amount(tab) == "¥50,000"
}

test "a backup brings back an erased ledger" {
  tab = open_screen("settings")
  tab.click("Download a backup")
  tab.click("Erase the ledger")
  tab.click("Empty it")
  tab.click("Settings")
  tab.add_file("backup.json", "application/json", tab.downloads()[0].body)
  tab.type(css("input[type=file]"), "backup.json")
  expect tab.is_visible("The backup has 18 gifts, and takes the place of the 0 gifts here.")
  tab.click("Restore")
  tab.click("Ledger")
  expect totals(tab) == ["18", "¥410,000", "¥185,000"] and tab.texts(css(".count")) == ["3"]
}

test "a backup can be the first thing opened on another device" {
  home = open_screen("settings")
  home.click("Stop avoiding 6")
  home.click("Download a backup")
  phone = open_tab("/?screen=settings", browser: "phone")
  phone.add_file("backup.json", "application/json", home.downloads()[0].body)
  phone.type(css("input[type=file]"), "backup.json")
  phone.click("Restore")
  expect phone.count(css(".effect")) == 2 and not phone.is_visible("Start my own ledger")
}

test "a file that isn't a backup changes nothing" {
  tab = open_screen("settings")
  tab.add_file("other.json", "application/json", each("\{}", "not json").bytes)
  tab.type(css("input[type=file]"), "other.json")
  expect tab.is_visible("That file isn't a backup from this page, so nothing was changed.")
  expect tab.is_disabled("Undo")
}

test "a damaged ledger is reported" {
  tab = open_tab("/")
  tab.store(:unsent, "envelope-ledger", "damaged")
  expect tab.has_text(css(".notice"), "Your saved ledger couldn't be read")
}
