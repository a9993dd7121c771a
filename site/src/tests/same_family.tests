// The question stays with its family, whatever becomes of the names.
import test_tabs { BrowserTab, css }
import ./helpers {
  add_friend, amount, backup_of, begin_gift, open_screen, related, rename, restore, whose,
}

with test_tabs

fn question(tab: BrowserTab) -> List<Text> {
  tab.click("Advice")
  [tab.value(whose), tab.value(related), amount(tab)]
}

test "after Undo, neither the question nor its relation goes to the next family that's added" {
  set_time_limit(120s)
  tab = open_screen("families")
  add_friend(tab, "Aoki")
  tab.click("Advice")
  tab.type(whose, "Aoki")
  tab.type(related, "Son or daughter")
  tab.click("Undo")
  add_friend(tab, "Baba")
  expect question(tab) == ["Aoki", "child", "¥150,000"]
  tab.type(whose, "Baba")
  expect question(tab) == ["Baba", "friend", "¥50,000"]
}

test "the question doesn't go to a stranger in a backup, restored elsewhere or undone here" {
  set_time_limit(120s)
  (tab, other) = (open_screen("advice"), open_screen("advice"))
  restore(other, backup_of([]))
  expect question(tab)[0] == "Sota Mori"
  other.click("Advice")
  other.type(whose, "Chiba")
  other.click("Undo")
  expect question(other)[0] == "Chiba" and question(tab) == ["Sota Mori", "cousin", "¥70,000"]
}

test "the question knows its family in a backup from before or after a rename" {
  set_time_limit(120s)
  (tab, other) = (open_screen("advice"), open_screen("settings"))
  other.click("Download a backup")
  rename(other, "Sota Mori", "Souta Mori")
  other.click("Settings")
  other.click("Download a backup")
  for at, name in ["Sota Mori", "Souta Mori"] {
    restore(other, other.downloads()[at].text())
    expect question(tab) == [name, "cousin", "¥70,000"] and tab.is_visible("Return owed to {name}")
  }
}

fn record_wedding_gift(tab: BrowserTab, from: Str) {
  tab.click("Ledger")
  begin_gift(tab, from, "Wedding", "50000")
  tab.click("Save")
}

test "the question stays with a family that was added after it was asked, and then renamed" {
  set_time_limit(120s)
  tab = open_screen("advice")
  keeper = if each(true, false) { tab } else { open_screen("ledger") }
  tab.type(whose, "Aoky")
  if keeper != tab { tab.hide() }
  record_wedding_gift(keeper, "Aoky")
  if keeper == tab { expect question(tab) == ["Aoky", "friend", "¥100,000"] }
  rename(keeper, "Aoky", "Aoki")
  tab.show()
  expect question(tab) == ["Aoki", "friend", "¥100,000"]
  expect tab.texts(css(".from-them .who")) == ["From Aoki"]
}

test "a newcomer with a renamed family's old name is asked about only once that's typed" {
  set_time_limit(120s)
  tab = open_screen("families")
  rename(tab, "Sota Mori", "Sota Mori (Kobe)")
  add_friend(tab, "Sota Mori")
  expect question(tab) == ["Sota Mori (Kobe)", "cousin", "¥70,000"]
  tab.type(whose, "Sota Mori")
  expect question(tab) == ["Sota Mori", "friend", "¥50,000"]

  // Undo takes the newcomer away and gives the name back, and Redo does the opposite.
  for button in ["Undo", "Undo", "Redo", "Redo"] {
    tab.click(button)
    expect tab.value(whose) == "Sota Mori" and tab.count(css(".owed")) == 0
  }

  expect question(tab) == ["Sota Mori", "friend", "¥50,000"]
}

test "a question whose family is removed keeps its last name, and finds it if it's added again" {
  set_time_limit(120s)
  tab = open_screen("families")
  add_friend(tab, "Aoki")
  tab.click("Prepare an envelope for Aoki")
  rename(tab, "Aoki", "Aoki (Kobe)")
  record_wedding_gift(tab, "Aoki")
  tab.click("Families")
  tab.click("Edit Aoki (Kobe)")
  tab.click("Remove this family")
  expect question(tab)[0] == "Aoki (Kobe)" and tab.count(css(".from-them .who")) == 0
  record_wedding_gift(tab, "Aoki (Kobe)")
  expect question(tab) == ["Aoki (Kobe)", "friend", "¥100,000"]
}

test "the sample opens on a cousin named Sota Mori, even once he has been renamed" {
  tab = open_screen("families")
  rename(tab, "Sota Mori", "Souta Mori")
  tab.reload()
  expect question(tab)[..2] == ["Sota Mori", "cousin"] and tab.count(css(".from-them .who")) == 0
}
