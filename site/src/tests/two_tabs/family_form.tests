// A family's form is open while another tab changes the ledger.
import test_tabs { BrowserTab, css }
import ../helpers {
  add_friend, begin_gift, changed_elsewhere, exchanged, open_screen, related, sibling,
}

with test_tabs

test "a family's form doesn't undo what another tab has changed since it opened" {
  (first, second) = (open_screen("families"), open_screen("families"))
  for tab in [first, second] { tab.click("Edit Emi Kondo") }
  second.type("Name", "Emi Mori")
  second.click("Save")
  first.type(related, "Friend")
  first.click(each("Save", "Remove this family"))
  expect second.is_visible("Edit Emi Mori")
  expect first.texts(css("dialog .alert")) == [changed_elsewhere]
}

test "after another tab's Undo, a family's form doesn't take the next family for its sibling" {
  set_time_limit(120s)
  (tab, other) = (open_screen("families"), open_screen("families"))
  add_friend(other, "Aoki")
  tab.click("Edit Yuka Sato")
  tab.type(sibling, "Aoki")
  other.click("Undo")
  add_friend(other, "Baba")
  tab.click("Save")
  expect tab.texts(css("dialog .alert")) == ["That family is no longer in the ledger."]
  expect tab.value(sibling) == ""
  tab.click("Save")
  expect tab.count(css("dialog")) == 0 and tab.texts(css(".kin")) == ["3 siblings", "2 siblings"]
}

test "after another tab's Undo, a family's form doesn't change or remove the next family" {
  set_time_limit(120s)
  (tab, other) = (open_screen("families"), open_screen("families"))
  add_friend(other, "Aoki")
  tab.click("Edit Aoki")
  tab.type("Name", "Aoki (Kobe)")
  other.click("Undo")
  tab.click("Save")
  expect tab.texts(css("dialog .alert")) == ["That family is no longer in the ledger."]
  add_friend(other, "Baba")
  tab.click(each("Save", "Remove this family"))
  expect tab.texts(css("dialog .alert")) == [changed_elsewhere]
  expect other.is_visible("Edit Baba") and not other.is_visible("Edit Aoki (Kobe)")
}

fn begin_renaming_yuka() -> BrowserTab {
  tab = open_screen("families")
  tab.click("Edit Yuka Sato")
  tab.type("Name", "Yuka Mori")
  tab
}

test "a family's form is refused once another tab has changed its sibling or its relation" {
  set_time_limit(120s)
  (field, choice) = each((sibling, "Mr. and Mrs. Ono"), (related, "Colleague"))
  (tab, other) = (begin_renaming_yuka(), open_screen("families"))
  other.click("Edit Yuka Sato")
  other.type(field, choice)
  other.click("Save")
  tab.click("Save")
  expect tab.texts(css("dialog .alert")) == [changed_elsewhere]
  expect other.is_visible("Edit Yuka Sato")
}

test "a gift that another tab records from a family doesn't stop its form" {
  set_time_limit(120s)
  (tab, other) = (begin_renaming_yuka(), open_screen("ledger"))
  begin_gift(other, "Yuka Sato", "Birth", "3000")
  other.click("Save")
  tab.click("Save")
  expect exchanged(other, "Yuka Mori") == ["¥38,000", "¥0"]
}
