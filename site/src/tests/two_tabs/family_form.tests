// A family's form is open while another tab changes the ledger.
import test_tabs { css }
import ../helpers { add_friend, changed_elsewhere, open_screen, related, sibling }

with test_tabs

test "a family's form doesn't undo what another tab has changed since it opened" {
  (first, second) = (open_screen("families"), open_screen("families"))
  for tab in [first, second] { tab.click("Edit Emi Kondo") }
  second.type("Name", "Emi Mori")
  second.click("Save")
  first.type(related, "Friend")
  first.click(each("Save", "Remove this family"))
  expect second.is_visible("Edit Emi Mori")
  expect first.texts(css("dialog .alert")) == [changed_elsewhere]
}

test "after another tab's Undo, a family's form doesn't take the next family for its sibling" {
  set_time_limit(120s)
  (tab, other) = (open_screen("families"), open_screen("families"))
  add_friend(other, "Aoki")
  tab.click("Edit Yuka Sato")
  tab.type(sibling, "Aoki")
  other.click("Undo")
  add_friend(other, "Baba")
  tab.click("Save")
  expect tab.texts(css("dialog .alert")) == ["That family is no longer in the ledger."]
  expect tab.value(sibling) == ""
  tab.click("Save")
  expect tab.count(css("dialog")) == 0 and tab.texts(css(".kin")) == ["3 siblings", "2 siblings"]
}
