import test_tabs { BrowserTab, css }
import ./helpers { amount, begin_gift, open_screen }

with test_tabs

fn avoid(tab: BrowserTab, number: Str) {
  tab.type("Another number", number)
  tab.click("Avoid it")
}

test "the list changes both the advice and the returns" {
  tab = open_screen("settings")
  tab.click("Stop avoiding 6")
  avoid(tab, "5,000")
  expect tab.texts(css(".effect")) == [
    "Rules out ¥4,000, ¥40,000, ¥400,000 and the like",
    "Rules out ¥9,000, ¥90,000, ¥900,000 and the like",
    "Rules out exactly ¥5,000",
  ]
  tab.click("Advice")
  expect amount(tab) == "¥60,000" and tab.texts(css(".cost")) == ["¥6,000"]
  expect tab.texts(css(".basis")) == ["Half of their gift, moved from ¥5,000 to a fitting amount"]
}

test "her list outlasts a new gift, a fresh start and a reload" {
  set_time_limit(120s)
  tab = open_screen("settings")
  tab.click("Stop avoiding 6")
  avoid(tab, "13")
  tab.click("Ledger")
  begin_gift(tab, "Kenji Abe", "Birth", "3000")
  tab.click("Save")
  tab.click("Start my own ledger")
  tab.click("Empty it")
  tab.reload()
  tab.click("Settings")
  expect tab.texts(css("li b")) == ["4", "9", "13"]
}

test "Undo takes back the last 50 changes, and no more" {
  set_time_limit(120s)
  tab = open_screen("settings")
  for number in 101..=151 { avoid(tab, "{number}") }
  for _ in 0..50 { tab.click("Undo") }
  expect tab.texts(css("li b")) == ["4", "6", "9", "101"] and tab.is_disabled("Undo")
}

test "a number has to be new, and a number" {
  tab = open_screen("settings")
  avoid(tab, "4")
  expect tab.is_visible("4 is already on your list.")
  avoid(tab, "0")
  expect tab.is_visible("Enter a whole number above zero, such as 13 or 20,000.")
  expect tab.count(css(".effect")) == 3
}

test "a list that rules out everything gets no amount, and says so" {
  tab = open_screen("settings")
  for number in ["1", "2", "3", "5", "7", "8"] { avoid(tab, number) }
  tab.click("Advice")
  expect amount(tab) == "" and tab.count(css(".cost")) == 0
  expect tab.is_visible("Change the list") and not tab.is_visible("Record this gift")
}

test "the going rates are shown under their occasions" {
  tab = open_screen("settings")
  expect tab.texts(css("th"))[..3] == ["For your", "Wedding", "Birth"]
  expect tab.texts(css("tbody td"))[..3] == ["Parent", "¥50,000", "¥30,000"]
}
