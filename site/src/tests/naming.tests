// The name, the relation and the sibling, which the question and the form for a gift share.
import test_tabs { BrowserTab, css, open_tab }
import ./helpers {
  add_friend, amount, begin_gift, open_screen, related, rename, sibling, totals, whose,
}

with test_tabs

test "a new name that begins with a known one keeps its own relation and sibling" {
  set_time_limit(120s)
  tab = open_tab("/")
  tab.type(whose, "Yuka")
  tab.type(sibling, "Emi Kondo")
  for name in ["Yuka Sato", "Yuka Satom", "Yuka Satomi"] { tab.type(whose, name) }
  expect tab.value(related) == "cousin" and amount(tab) == "¥70,000"
}

fn answers(tab: BrowserTab) -> (List<Text>, List<Text>) {
  fields = if tab.is_visible(sibling) { [related, sibling][..] } else { [related][..] }
  (fields.map(field => tab.value(field)), tab.texts(css(".reasons")))
}

test "whatever the name field has held along the way, the same name gets the same answers" {
  set_time_limit(120s)
  (name, choices) = each<(Text, List<(Text, Text)>)>(
    ("Naoko Ishii", []),
    ("Naoko Ishii", [(related, "Niece or nephew")]),
    ("Rin Mori", [(related, "Colleague")]),
    ("Rin Mori", [(sibling, "Emi Kondo")]),
  )
  tab = open_tab("/")
  tab.type(whose, name)
  for (field, choice) in choices { tab.type(field, choice) }
  expected = answers(tab)
  for detour in ["{name} ", name[..name.size - 1], "", "Yuka Sato", "Daiki Mori"] {
    tab.type(whose, detour)
    tab.type(whose, name)
    expect answers(tab) == expected
  }
}

test "a gift is recorded under the relation that the form shows" {
  set_time_limit(120s)
  (choice, saved) = each<(Text?, Text)>((none, "sibling"), ("Niece or nephew", "niece"))
  tab = open_screen("ledger")
  begin_gift(tab, "Naoko Ishii", "Starting school", "5000")
  if choice is some(label) { tab.type(related, label) }
  tab.click("Save")
  tab.click("Correct Naoko Ishii, Starting school, 2027-03-01")
  expect tab.value(related) == saved
}

test "names are offered until one is whole, and then nothing covers the next field" {
  set_time_limit(120s)
  tab = open_tab("/")
  tab.type(whose, "Yuka Sat")
  expect tab.texts(css(".floating-panel")) == ["Yuka Sato"]
  tab.type(whose, "Yuka Sato")
  expect not tab.is_visible("No matches") and not tab.is_visible(css(".floating-panel"))
}

test "the question stays with a family whose name is mended" {
  tab = open_tab("/")
  rename(tab, "Sota Mori", "Souta Mori")
  tab.click("Advice")
  expect tab.texts(css(".from-them .who")) == ["From Souta Mori"]
  expect tab.value(whose) == "Souta Mori" and tab.is_visible("Return owed to Souta Mori")
}

test "a sibling who has been removed doesn't stop a gift from being recorded" {
  tab = open_screen("families")
  add_friend(tab, "Rin Abe")
  tab.click("Advice")
  tab.type(whose, "Kenji Abe")
  tab.type(sibling, "Rin Abe")
  tab.click("Undo")
  tab.click("Record this gift")
  tab.click("Save")
  expect tab.texts(css("dialog .alert")) == [] and totals(tab)[0] == "19"
}

test "after any edit to the family, or its Undo, the page answers as if it were asked afresh" {
  set_time_limit(120s)
  (field, text) = each(("Name", "Emi Mori"), (related, "Friend"), (sibling, "Naoko Ishii"))
  is_undone = each(false, true)
  tab = open_tab("/")
  if each(true, false) {
    tab.type(whose, "emi kondo")
  } else {
    tab.click("Families")
    tab.click("Prepare an envelope for Emi Kondo")
  }

  tab.click("Families")
  tab.click("Edit Emi Kondo")
  tab.type(field, text)
  tab.click("Save")
  if is_undone { tab.click("Undo") }
  tab.click("Advice")
  kept = answers(tab)
  tab.reload()
  tab.type(whose, if field == "Name" and not is_undone { text } else { "Emi Kondo" })
  expect kept == answers(tab)
}
