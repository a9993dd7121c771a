// A question or a form stays with its family, whatever becomes of the names.
import test_tabs { BrowserTab, css }
import ./helpers {
  add_friend, amount, backup_of, begin_gift, changed_elsewhere, exchanged, open_empty_ledger,
  open_screen, related, rename, restore, sibling, totals, whose,
}

with test_tabs

test "a corrected gift stays with its renamed family, though a newcomer has the old name" {
  set_time_limit(120s)
  (tab, other) = (open_screen("ledger"), open_screen("families"))
  tab.click("Correct Sota Mori, Funeral, 2027-01-02")
  tab.type("Note", "By post")
  rename(other, "Sota Mori", "Sota Mori (Kobe)")
  add_friend(other, "Sota Mori")
  expect tab.value("From") == "Sota Mori (Kobe)"
  tab.click("Save")
  tab.click("Returns")
  expect tab.texts(css(".owed:last-of-type > div > h2, .owed:last-of-type .cost"))
    == ["Return owed to Sota Mori (Kobe)", "¥5,000"]
  expect tab.is_visible("¥10,000 on Jan 2, 2027 · By post")
  expect exchanged(tab, "Sota Mori") == ["¥0", "¥0"]
}

fn question(tab: BrowserTab) -> List<Text> {
  tab.click("Advice")
  [tab.value(whose), tab.value(related), amount(tab)]
}

test "after Undo, neither the question nor its relation goes to the next family that's added" {
  set_time_limit(120s)
  tab = open_screen("families")
  add_friend(tab, "Aoki")
  tab.click("Advice")
  tab.type(whose, "Aoki")
  tab.type(related, "Son or daughter")
  tab.click("Undo")
  add_friend(tab, "Baba")
  expect question(tab) == ["Aoki", "child", "¥150,000"]
  tab.type(whose, "Baba")
  expect question(tab) == ["Baba", "friend", "¥50,000"]
}

test "nor to a stranger in a backup, whether it's restored elsewhere or undone here" {
  set_time_limit(120s)
  (tab, other) = (open_screen("advice"), open_screen("advice"))
  restore(other, backup_of([]))
  expect question(tab)[0] == "Sota Mori"
  other.click("Advice")
  other.type(whose, "Chiba")
  other.click("Undo")
  expect question(other)[0] == "Chiba" and question(tab) == ["Sota Mori", "cousin", "¥70,000"]
}

test "a new gift, and its family's sibling, don't go to the next family after another tab's Undo" {
  set_time_limit(120s)
  (tab, other) = (open_screen("ledger"), open_screen("families"))
  add_friend(other, "Aoki")
  giver = each("Aoki", "Doi")
  begin_gift(tab, giver, "Birth", "3000")
  if giver == "Doi" { tab.type(sibling, "Aoki") }
  other.click("Undo")
  add_friend(other, "Baba")
  tab.click("Save")
  expect exchanged(tab, giver) == ["¥3,000", "¥0"] and exchanged(tab, "Baba") == ["¥0", "¥0"]
  expect tab.texts(css(".kin")) == ["3 siblings", "2 siblings"]
}

test "nor is that family taken for the sibling in a family's form" {
  set_time_limit(120s)
  (tab, other) = (open_screen("families"), open_screen("families"))
  add_friend(other, "Aoki")
  tab.click("Edit Yuka Sato")
  tab.type(sibling, "Aoki")
  other.click("Undo")
  add_friend(other, "Baba")
  tab.click("Save")
  expect tab.texts(css("dialog .alert")) == ["That family is no longer in the ledger."]
  expect tab.value(sibling) == ""
  tab.click("Save")
  expect tab.count(css("dialog")) == 0 and tab.texts(css(".kin")) == ["3 siblings", "2 siblings"]
}

test "nor is its equal gift taken for the one that's being corrected" {
  set_time_limit(120s)
  tab = open_empty_ledger()
  other = open_screen("ledger")
  begin_gift(other, "Aoki", "Birth", "3000")
  other.click("Save")
  tab.click("Correct Aoki, Birth, 2027-03-01")
  other.click("Undo")
  begin_gift(other, "Baba", "Birth", "3000")
  other.click("Save")
  tab.click(each("Save", "Remove this gift"))
  expect tab.texts(css("dialog .alert")) == [changed_elsewhere]
  expect totals(other)[0] == "1" and exchanged(other, "Baba") == ["¥3,000", "¥0"]
}

test "the question knows its family in a backup from before or after a rename" {
  set_time_limit(120s)
  (tab, other) = (open_screen("advice"), open_screen("settings"))
  other.click("Download a backup")
  rename(other, "Sota Mori", "Souta Mori")
  other.click("Settings")
  other.click("Download a backup")
  for at, name in ["Sota Mori", "Souta Mori"] {
    restore(other, other.downloads()[at].text())
    expect question(tab) == [name, "cousin", "¥70,000"] and tab.is_visible("Return owed to {name}")
  }
}

fn record_wedding_gift(tab: BrowserTab, from: Str) {
  tab.click("Ledger")
  begin_gift(tab, from, "Wedding", "50000")
  tab.click("Save")
}

test "the question stays with a family that was added after it was asked, and then renamed" {
  set_time_limit(120s)
  tab = open_screen("advice")
  keeper = if each(true, false) { tab } else { open_screen("ledger") }
  tab.type(whose, "Aoky")
  if keeper != tab { tab.hide() }
  record_wedding_gift(keeper, "Aoky")
  if keeper == tab { expect question(tab) == ["Aoky", "friend", "¥100,000"] }
  rename(keeper, "Aoky", "Aoki")
  tab.show()
  expect question(tab) == ["Aoki", "friend", "¥100,000"]
  expect tab.texts(css(".from-them .who")) == ["From Aoki"]
}

test "so does a form for a new gift" {
  set_time_limit(120s)
  (tab, other) = (open_screen("ledger"), open_screen("families"))
  begin_gift(tab, "Aoky", "Birth", "3000")
  add_friend(other, "Aoky")
  rename(other, "Aoky", "Aoki")
  add_friend(other, "Aoky")
  tab.click("Save")
  expect exchanged(tab, "Aoki") == ["¥3,000", "¥0"] and exchanged(tab, "Aoky") == ["¥0", "¥0"]
}

test "a newcomer with a renamed family's old name is asked about only once that's typed" {
  set_time_limit(120s)
  tab = open_screen("families")
  rename(tab, "Sota Mori", "Sota Mori (Kobe)")
  add_friend(tab, "Sota Mori")
  expect question(tab) == ["Sota Mori (Kobe)", "cousin", "¥70,000"]
  tab.type(whose, "Sota Mori")
  expect question(tab) == ["Sota Mori", "friend", "¥50,000"]

  // Undo takes the newcomer away and gives the name back, and Redo does the opposite.
  for button in ["Undo", "Undo", "Redo", "Redo"] {
    tab.click(button)
    expect tab.value(whose) == "Sota Mori" and tab.count(css(".owed")) == 0
  }

  expect question(tab) == ["Sota Mori", "friend", "¥50,000"]
}

test "a question whose family is removed keeps its last name, and finds it if it's added again" {
  set_time_limit(120s)
  tab = open_screen("families")
  add_friend(tab, "Aoki")
  tab.click("Prepare an envelope for Aoki")
  rename(tab, "Aoki", "Aoki (Kobe)")
  record_wedding_gift(tab, "Aoki")
  tab.click("Families")
  tab.click("Edit Aoki (Kobe)")
  tab.click("Remove this family")
  expect question(tab)[0] == "Aoki (Kobe)" and tab.count(css(".from-them .who")) == 0
  record_wedding_gift(tab, "Aoki (Kobe)")
  expect question(tab) == ["Aoki (Kobe)", "friend", "¥100,000"]
}
