// The forms refuse a slip in the year, but a ledger that has one already can be opened and mended.
// The page's clock starts on 1 March 2027.
import test_tabs { BrowserTab, css }
import ./helpers {
  aoki, baba, backup_of, begin_gift, birth, debts, open_ledger_of, open_screen, restore, returned,
  totals,
}

with test_tabs

fn save_dated(tab: BrowserTab, date: Str) {
  tab.type("Date", date)
  tab.click("Save")
}

fn asks_about_the_year(tab: BrowserTab) -> Bool {
  tab.texts(css("dialog .alert")) == ["That date is more than a year from today. Check the year."]
}

fn dates(tab: BrowserTab) -> List<Text> { tab.texts(css("tbody td:first-child")) }

test "a gift that's more than a year ahead is refused, and adds no family" {
  tab = open_ledger_of([])
  begin_gift(tab, "Doi", "Birth", "10000")
  date = each("2072-02-10", "2028-03-02")
  save_dated(tab, date)
  expect asks_about_the_year(tab) and tab.value("Date") == date and tab.value("From") == "Doi"
  tab.click("Cancel")
  expect totals(tab)[0] == "0"
  tab.click("Families")
  expect tab.is_visible("Edit Chiba") and not tab.is_visible("Edit Doi")
}

test "a gift can be dated the same day next year, but not corrected to the day after" {
  tab = open_ledger_of([])
  begin_gift(tab, "Doi", "Birth", "10000")
  save_dated(tab, "2028-03-01")
  tab.click("Correct Doi, Birth, 2028-03-01")
  save_dated(tab, "2028-03-02")
  expect asks_about_the_year(tab)
  tab.click("Cancel")
  expect dates(tab) == ["2028-03-01"]
}

test "a return can be dated the same day next year, and no later" {
  tab = open_ledger_of([birth(baba, "2027-02-10")])
  tab.click("Owed")
  save_dated(tab, "2028-03-02")
  expect asks_about_the_year(tab) and tab.texts(css("tbody .reply")) == ["Owed"]
  save_dated(tab, "2028-03-01")
  expect tab.texts(css("tbody .reply")) == ["Sent ¥5,000"]
}

test "a gift that's moved past its return by a slip in the year is refused for the year" {
  tab = open_ledger_of([birth(aoki, "2027-01-05", returned(5_000, "2027-02-01"))])
  tab.click("Correct Aoki, Birth, 2027-01-05")
  save_dated(tab, "2072-01-05")
  expect asks_about_the_year(tab)
}

test "a backup with a far-off date is restored, and its gift can be given a good one" {
  set_time_limit(120s)
  tab = open_screen("settings")
  restore(tab, backup_of([birth(aoki, "2072-02-10")]))
  tab.reload()
  tab.click("Ledger")
  tab.click("Correct Aoki, Birth, 2072-02-10")
  tab.type("Note", "By post")
  tab.click("Save")
  expect asks_about_the_year(tab)
  save_dated(tab, "2027-02-10")
  expect debts(tab) == ["Return owed to Aoki", "by Mar 12, 2027", "¥5,000", "Half of their gift"]
}

test "a far-off gift's return can be taken back, and the gift can be waived and removed" {
  tab = open_ledger_of([birth(aoki, "2072-02-10", returned(5_000, "2072-03-01"))])
  tab.click("Sent ¥5,000")
  tab.click("Take it back")
  tab.click("Owed")
  tab.click("No return is needed")
  expect tab.texts(css("tbody .reply")) == ["Not needed"]
  tab.click("Correct Aoki, Birth, 2072-02-10")
  tab.click("Remove this gift")
  expect totals(tab)[0] == "0"
}

test "a return with a far-off date doesn't stop its gift from being corrected" {
  tab = open_ledger_of([birth(aoki, "2027-01-05", returned(5_000, "2072-02-01"))])
  tab.click("Correct Aoki, Birth, 2027-01-05")
  save_dated(tab, "2027-01-06")
  expect dates(tab) == ["2027-01-06"] and tab.texts(css("tbody .reply")) == ["Sent ¥5,000"]
}

test "a year of five digits, which the browser's field takes, is refused for the year too" {
  set_time_limit(120s)
  tab = open_ledger_of([birth(baba, "2027-02-10")])
  tab.click(each("Correct Baba, Birth, 2027-02-10", "Owed"))
  save_dated(tab, "20277-02-10")
  expect tab.texts(css("dialog .alert"))
    == ["That date can't be read. Check the year, month and day."]
  expect dates(tab) == ["2027-02-10"] and tab.texts(css("tbody .reply")) == ["Owed"]
}
