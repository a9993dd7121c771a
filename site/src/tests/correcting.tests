// A correction mends a slip in a gift, and leaves its return meaning what it did.
import test_tabs { css }
import ./helpers { aoki, baba, birth, chiba, debts, has_return, open_ledger_of, returned, row_of }

with test_tabs

const correct_aoki = "Correct Aoki, Birth, 2027-01-05"

test "a gift's direction can't be corrected until the return that she got is taken back" {
  set_time_limit(120s)
  tab = open_ledger_of([
    birth(baba, "2027-02-10"),
    birth(aoki, "2027-01-05", returned(3_000, "2027-02-01"), direction: :given),
  ])
  tab.click(correct_aoki)
  tab.click("We received")
  tab.type("Amount", "20000")
  tab.click("Save")
  expect tab.texts(css("dialog .alert")) == [has_return]
  expect tab.value("Amount") == "20000" and tab.attribute("We received", "aria-pressed") == "true"
  tab.click("Cancel")
  expect row_of(tab, "Aoki") == ["Given", "¥10,000", "Got ¥3,000"]
  expect debts(tab) == ["Return owed to Baba", "by Mar 12, 2027", "¥5,000", "Half of their gift"]

  tab.click("Ledger")
  tab.click("Got ¥3,000")
  tab.click("Take it back")
  tab.click(correct_aoki)
  tab.click("We received")
  tab.type("Amount", "20000")
  tab.click("Save")
  expect debts(tab)[..4]
    == ["Return owed to Aoki", "by Feb 4, 2027", "¥10,000", "Half of their gift"]
}

test "a return that she sent fixes its gift's direction but not its note, and a waiver neither" {
  set_time_limit(120s)
  tab = open_ledger_of([
    birth(aoki, "2027-01-05", returned(5_000, "2027-02-01")),
    birth(chiba, "2027-01-05", :waived),
  ])
  tab.click(correct_aoki)
  tab.click("We gave")
  tab.click("Save")
  expect tab.texts(css("dialog .alert")) == [has_return]
  tab.click("We received")
  tab.type("Note", "By post")
  tab.click("Save")
  expect tab.texts(css("tbody small")) == ["By post"]
  expect row_of(tab, "Aoki") == ["Received", "¥10,000", "Sent ¥5,000"]

  tab.click("Correct Chiba, Birth, 2027-01-05")
  tab.click("We gave")
  tab.click("Save")
  expect row_of(tab, "Chiba") == ["Given", "¥10,000", "Not needed"]
}
