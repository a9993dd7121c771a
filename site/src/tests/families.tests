import test_tabs { BrowserTab, css, wait }
import ./helpers { amount, open_screen, related, rename, sibling }

with test_tabs

fn circle_sizes(tab: BrowserTab) -> List<Text> { tab.texts(css(".kin")) }

test "siblings are shown together, with what has passed each way" {
  tab = open_screen("families")
  expect circle_sizes(tab) == ["3 siblings", "2 siblings"]
  expect tab.texts(css(".circle:first-child b"))
    == ["¥60,000", "¥80,000", "¥10,000", "¥50,000", "¥40,000", "¥0"]

  // The longest bar is Naoko's 130,000.
  bar = css(".circle:first-child article:first-of-type [data-direction=given] .track span")
  expect tab.attribute(bar, "style") == "width: 61%;"
}

test "a family that leaves its siblings is no longer balanced against them" {
  tab = open_screen("families")
  tab.click("Edit Sota Mori")
  tab.type(sibling, "Nobody in the ledger")
  tab.click("Save")
  expect circle_sizes(tab) == ["2 siblings", "2 siblings"]
  tab.click("Prepare an envelope for Sota Mori")
  expect amount(tab) == "¥50,000"
}

test "a new name keeps the siblings, and can't be another family's" {
  tab = open_screen("families")
  rename(tab, "Emi Kondo", "daiki mori")
  expect tab.has_text(css("dialog .alert"), "Another family has that name.")
  tab.type("Name", "Emi Mori")
  tab.click("Save")
  expect tab.is_visible("Edit Emi Mori") and circle_sizes(tab) == ["3 siblings", "2 siblings"]
}

test "only a family with no gifts can be removed" {
  tab = open_screen("families")
  tab.click("Add a family")
  tab.type("Name", "Rin Mori")
  tab.type(sibling, "Sota Mori")
  tab.click("Save")
  expect circle_sizes(tab)[0] == "4 siblings"
  tab.click("Edit Rin Mori")
  tab.click("Remove this family")
  expect circle_sizes(tab)[0] == "3 siblings"
  tab.click("Edit Emi Kondo")
  tab.click("Remove this family")
  expect tab.has_text(css("dialog .alert"), "This family still has gifts")
}

test "the keyboard finds out what a family's buttons do" {
  set_time_limit(120s)
  tab = open_screen("families")
  tab.focus("Add a family")
  for tip in ["Prepare an envelope", "Edit"] {
    tab.press("tab")
    wait(1s)
    expect tab.texts(css("[role=tooltip]")) == [tip]
  }
}

test "a family's form warns that its gifts will change, just while the relation differs" {
  tab = open_screen("families")
  tab.click("Edit Emi Kondo")
  tab.type(related, "Friend")
  expect tab.texts(css("dialog .hint"))
    == ["Their gifts that were entered under “Cousin” will change too."]
  tab.type(related, "Cousin")
  expect tab.texts(css("dialog .hint")) == []
}
