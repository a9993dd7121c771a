// A gift's form is open while another tab changes the ledger.
import test_tabs { css }
import ../helpers {
  add_friend, aoki, begin_gift, birth, changed_elsewhere, exchanged, has_return, open_empty_ledger,
  open_ledger_of, open_screen, rename, row_of, sibling, totals,
}

with test_tabs

const correct_sota = "Correct Sota Mori, Funeral, 2027-01-02"

test "a gift's form doesn't undo what another tab has corrected since it opened" {
  set_time_limit(120s)
  (first, second) = (open_screen("ledger"), open_screen("ledger"))
  for tab in [first, second] { tab.click(correct_sota) }
  second.type("Amount", "30000")
  second.click("Save")
  first.type("Note", "Brought by hand")
  first.click(each("Save", "Remove this gift"))
  expect totals(second) == ["18", "¥430,000", "¥185,000"]
  expect first.texts(css("dialog .alert")) == [changed_elsewhere]
  expect first.value("Note") == "Brought by hand"
}

test "a change of direction goes by the return that's there at Save, whichever tab changed it" {
  set_time_limit(120s)
  first = open_ledger_of([birth(aoki, "2027-01-05")])
  second = open_screen("ledger")
  first.click("Correct Aoki, Birth, 2027-01-05")
  first.click("We gave")
  second.click("Owed")
  second.click("Save")
  first.click("Save")
  expect first.texts(css("dialog .alert")) == [has_return]
  expect row_of(second, "Aoki") == ["Received", "¥10,000", "Sent ¥5,000"]

  first.click("Cancel")
  first.click("Correct Aoki, Birth, 2027-01-05")
  first.click("We gave")
  second.click("Sent ¥5,000")
  second.click("Take it back")
  first.click("Save")
  expect row_of(second, "Aoki") == ["Given", "¥10,000", "None noted"]
}

test "after another tab's Undo, a form doesn't take the next family's equal gift for its own" {
  set_time_limit(120s)
  tab = open_empty_ledger()
  other = open_screen("ledger")
  begin_gift(other, "Aoki", "Birth", "3000")
  other.click("Save")
  tab.click("Correct Aoki, Birth, 2027-03-01")
  other.click("Undo")
  begin_gift(other, "Baba", "Birth", "3000")
  other.click("Save")
  tab.click(each("Save", "Remove this gift"))
  expect tab.texts(css("dialog .alert")) == [changed_elsewhere]
  expect totals(other)[0] == "1" and exchanged(other, "Baba") == ["¥3,000", "¥0"]
}

test "a corrected gift stays with its renamed family, though a newcomer has the old name" {
  set_time_limit(120s)
  (tab, other) = (open_screen("ledger"), open_screen("families"))
  tab.click(correct_sota)
  tab.type("Note", "By post")
  rename(other, "Sota Mori", "Sota Mori (Kobe)")
  add_friend(other, "Sota Mori")
  expect tab.value("From") == "Sota Mori (Kobe)"
  tab.click("Save")
  tab.click("Returns")
  expect tab.texts(css(".owed:last-of-type > div > h2, .owed:last-of-type .cost"))
    == ["Return owed to Sota Mori (Kobe)", "¥5,000"]
  expect tab.is_visible("¥10,000 on Jan 2, 2027 · By post")
  expect exchanged(tab, "Sota Mori") == ["¥0", "¥0"]
}

test "a new gift stays with a family that was added after its form opened, and then renamed" {
  set_time_limit(120s)
  (tab, other) = (open_screen("ledger"), open_screen("families"))
  begin_gift(tab, "Aoky", "Birth", "3000")
  add_friend(other, "Aoky")
  rename(other, "Aoky", "Aoki")
  add_friend(other, "Aoky")
  tab.click("Save")
  expect exchanged(tab, "Aoki") == ["¥3,000", "¥0"] and exchanged(tab, "Aoky") == ["¥0", "¥0"]
}

test "a new gift, and its family's sibling, don't go to the next family after another tab's Undo" {
  set_time_limit(120s)
  (tab, other) = (open_screen("ledger"), open_screen("families"))
  add_friend(other, "Aoki")
  giver = each("Aoki", "Doi")
  begin_gift(tab, giver, "Birth", "3000")
  if giver == "Doi" { tab.type(sibling, "Aoki") }
  other.click("Undo")
  add_friend(other, "Baba")
  tab.click("Save")
  expect exchanged(tab, giver) == ["¥3,000", "¥0"] and exchanged(tab, "Baba") == ["¥0", "¥0"]
  expect tab.texts(css(".kin")) == ["3 siblings", "2 siblings"]
}

test "two tabs with forms open at once both keep their gifts" {
  set_time_limit(120s)
  (first, second) = (open_screen("ledger"), open_screen("ledger"))
  begin_gift(first, "Kenji Abe", "Birth", "3000")
  begin_gift(second, "Kenji Abe", "Funeral", "5000")
  first.click("Save")
  second.click("Save")
  expect totals(first) == ["20", "¥418,000", "¥185,000"] and totals(second) == totals(first)
}

test "a form whose gift another tab has removed is refused, and keeps what was typed" {
  set_time_limit(120s)
  (tab, other) = (open_screen("ledger"), open_screen("ledger"))
  tab.click(correct_sota)
  tab.type("Note", "By post")
  other.click(correct_sota)
  other.click("Remove this gift")
  tab.click(each("Save", "Remove this gift"))
  expect tab.texts(css("dialog .alert")) == ["That gift is no longer in the ledger."]
  expect tab.value("Note") == "By post"
}

test "a correction keeps the return that another tab has recorded meanwhile" {
  set_time_limit(120s)
  (tab, other) = (open_screen("ledger"), open_screen("returns"))
  tab.click(correct_sota)
  tab.type("Note", "By post")
  other.click("Settle with Sota Mori")
  other.click("Save")
  tab.click("Save")
  expect row_of(tab, "By post") == ["Received", "¥10,000", "Sent ¥5,000"]
}

test "a family that takes over a removed one's name gets its gift only once that's typed again" {
  set_time_limit(120s)
  (tab, other) = (open_screen("ledger"), open_screen("families"))
  add_friend(other, "Aoki")
  begin_gift(tab, "Aoki", "Birth", "3000")
  other.click("Edit Aoki")
  other.click("Remove this family")
  rename(other, "Yuka Sato", "Aoki")
  tab.click("Save")
  expect tab.texts(css("dialog .alert"))
    == ["Another family has that name. Add a first name or a town to tell them apart."]
  for name in ["Aok", "Aoki"] { tab.type("From", name) }
  tab.click("Save")
  expect exchanged(tab, "Aoki") == ["¥38,000", "¥0"]
}
