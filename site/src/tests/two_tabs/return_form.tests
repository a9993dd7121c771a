// A return's dialog is open while another tab changes the ledger.
import test_tabs { BrowserTab, css, in_row }
import ../helpers {
  baba, backup_of, begin_gift, birth, changed_elsewhere, chiba, open_empty_ledger, open_ledger_of,
  open_screen, rename, restore, returned, whose,
}

with test_tabs

const correct_baba = "Correct Baba, Birth, 2027-02-10"
const babas_gift = "For ¥10,000 from Baba (Birth, Feb 10, 2027)"

type Screen = ledger | returns | advice

// The first tab has the form open for Baba's gift, and the second is on the Ledger.
fn open_form(screen: Screen) -> (BrowserTab, BrowserTab) {
  other = open_ledger_of([birth(baba, "2027-02-10")])
  tab = open_screen(screen.name)
  if screen == :advice { tab.type(whose, "Baba") }
  tab.click(if screen == :ledger { "Owed" } else { "Settle with Baba" })
  (tab, other)
}

fn replies(tab: BrowserTab) -> List<Text> { tab.texts(css("tbody .reply")) }

fn expect_refused(tab: BrowserTab, message: Str) {
  for button in ["Save", "No return is needed"] {
    tab.click(button)
    expect tab.texts(css("dialog h2, dialog .hint, dialog .alert"))
      == ["Your return gift", babas_gift, message]
  }
}

test "her return isn't recorded as theirs, if another tab turns the gift around" {
  set_time_limit(120s)
  (tab, other) = open_form(each(Screen.all))
  other.click(correct_baba)
  other.click("We gave")
  other.click("Save")
  expect_refused(tab, changed_elsewhere)
  expect replies(other) == ["None noted"]
}

test "a return isn't recorded or waived once another tab has corrected its gift" {
  set_time_limit(120s)
  (field, text) = each(
    ("Amount", "20000"),
    ("From", "Chiba"),
    ("Occasion", "Funeral"),
    ("Date", "2027-02-11"),
    ("Note", "By post"),
  )
  (tab, other) = open_form(:ledger)
  other.click(correct_baba)
  other.type(field, text)
  other.click("Save")
  expect_refused(tab, changed_elsewhere)
  expect replies(other) == ["Owed"]

  tab.click("Cancel")
  tab.click("Owed")
  tab.click("No return is needed")
  expect replies(other) == ["Not needed"]
}

test "another family's gift, or a new name for its own family, doesn't stop a return" {
  set_time_limit(120s)
  (tab, other) = open_form(:ledger)
  if each(true, false) {
    begin_gift(other, "Chiba", "Starting school", "3000")
    other.click("Save")
  } else {
    rename(other, "Baba", "Banba")
    expect tab.texts(css("dialog .hint")) == [babas_gift.replace("Baba", "Banba")]
  }

  tab.click("Save")
  expect replies(tab).last() == "Sent ¥5,000"
}

fn record_birth_gift(tab: BrowserTab, from: Str) {
  begin_gift(tab, from, "Birth", "10000")
  tab.type("Date", "2027-02-10")
  tab.click("Save")
}

test "after another tab's Undo, a return doesn't pass to an equal gift from the next family" {
  set_time_limit(120s)
  other = open_empty_ledger()
  record_birth_gift(other, "Baba")
  tab = open_screen("ledger")
  tab.click("Owed")
  other.click("Undo")
  expect_refused(tab, "That gift is no longer in the ledger.")
  record_birth_gift(other, "Chiba")
  expect_refused(tab, changed_elsewhere)
  expect replies(other) == ["Owed"]
}

test "a return isn't taken back from another gift that a backup has in its gift's place" {
  set_time_limit(120s)
  sent = returned(5_000, "2027-02-20")
  tab = open_ledger_of([birth(baba, "2027-02-10", sent)])
  tab.click("Sent ¥5,000")
  restore(open_screen("settings"), backup_of([birth(chiba, "2027-02-10", sent)]))
  tab.click("Take it back")
  expect tab.texts(css("dialog .hint, dialog .alert")) == [babas_gift, changed_elsewhere]
  expect replies(open_screen("ledger")) == ["Sent ¥5,000"]
}

test "a form for a return that's owed closes once another tab has sent it" {
  set_time_limit(120s)
  (tab, other) = open_form(each(Screen.returns, Screen.advice))
  other.click("Owed")
  other.click("Save")
  expect tab.count(css("dialog")) == 0
  other.click("Undo")
  expect tab.count(css("dialog")) == 0 and tab.is_visible("Settle with Baba")
}

test "a gift that another tab settles can't be settled again" {
  set_time_limit(120s)
  (first, second) = (open_screen("ledger"), open_screen("returns"))
  first.type(css("input[type=search]"), "Takumi")
  first.click(css("tbody .reply"))
  second.click("Settle with Takumi Hayashi")
  second.click("Save")
  expect first.is_visible("Take it back") and not first.is_visible("Save")
}

test "the Ledger's dialog stays open, and follows a return that another tab waives and undoes" {
  set_time_limit(120s)
  (tab, other) = (open_screen("ledger"), open_screen("returns"))
  tab.click(in_row("Takumi Hayashi", "Owed"))
  other.click("Settle with Takumi Hayashi")
  other.click("No return is needed")
  expect tab.texts(css("dialog h2")) == ["Settled"]
  other.click("Undo")
  expect tab.texts(css("dialog h2")) == ["Your return gift"] and tab.value("Its value") == "10,000"
}
