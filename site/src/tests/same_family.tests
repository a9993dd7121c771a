// A question or a form stays with its family, whatever becomes of the names.
import test_tabs { BrowserTab, css }
import ./helpers { open_screen }

with test_tabs

const related = "How are they related to you?"

fn add_friend(tab: BrowserTab, name: Str) {
  tab.click("Families")
  tab.click("Add a family")
  tab.type("Name", name)
  tab.type(related, "Friend")
  tab.click("Save")
}

fn rename(tab: BrowserTab, from: Str, to: Str) {
  tab.click("Families")
  tab.click("Edit {from}")
  tab.type("Name", to)
  tab.click("Save")
}

// What has been received from the family, and given to it.
fn exchanged(tab: BrowserTab, name: Str) -> List<Text> {
  tab.click("Families")
  tab.texts(css("article:has([aria-label='Edit {name}']) b"))
}

test "a corrected gift stays with its renamed family, though a newcomer has the old name" {
  set_time_limit(120s)
  (tab, other) = (open_screen("ledger"), open_screen("families"))
  tab.click("Correct Sota Mori, Funeral, 2027-01-02")
  tab.type("Note", "By post")
  rename(other, "Sota Mori", "Sota Mori (Kobe)")
  add_friend(other, "Sota Mori")
  expect tab.value("From") == "Sota Mori (Kobe)"
  tab.click("Save")
  tab.click("Returns")
  expect tab.texts(css(".owed:last-of-type > div > h2, .owed:last-of-type .cost"))
    == ["Return owed to Sota Mori (Kobe)", "¥5,000"]
  expect tab.is_visible("¥10,000 on Jan 2, 2027 · By post")
  expect exchanged(tab, "Sota Mori") == ["¥0", "¥0"]
}
