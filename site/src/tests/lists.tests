// Bringing in a list from a spreadsheet. The page's clock starts on 1 March 2027.
import test_tabs { BrowserTab, css }
import ./helpers { debts, list_a, open_empty_ledger, preview_counts, preview_list, totals }

with test_tabs

fn cells(tab: BrowserTab, column: Int) -> List<Text> {
  tab.texts(css("tbody td:nth-child({column})"))
}

test "a list is previewed, comes in whole, and goes with one Undo" {
  set_time_limit(120s)
  tab = open_empty_ledger()
  preview_list(tab, list_a)
  expect preview_counts(tab) == ["5", "1", "0"]
  expect tab.texts(css(".newcomers")) == ["3 new families: 山田 太郎, Baba, Chiba"]
  tab.click("Cancel")
  expect totals(tab) == ["0", "¥0", "¥0"] and tab.is_disabled("Undo")

  preview_list(tab, list_a)
  tab.click("Bring it in")
  expect totals(tab) == ["5", "¥55,000", "¥10,000"] and tab.is_visible("Brought in 5 gifts.")
  expect cells(tab, 2) == ["Baba", "Chiba", "Baba", "山田 太郎", "山田 太郎"]
  expect tab.texts(css("tbody .occasion small")) == ["Hana, our first", "Our wedding"]
  expect tab.texts(css("tbody .occasion"))[4].starts_with("Wedding, 1 adult (guessed)")
  expect cells(tab, 6) == ["Owed", "Not needed", "Got ¥5,000", "Sent ¥3,000", "At the meal"]
  tab.click("Got ¥5,000")
  expect tab.texts(css(".settled")) == ["A return gift, worth ¥5,000, on Sep 14, 2019."]
  tab.click("Close")
  expect debts(tab) == [
    "Return owed to Baba",
    "by Mar 12, 2027",
    "¥3,000",
    "What you sent 山田 太郎 for the same gift",
  ]

  tab.click("Undo")
  tab.click("Ledger")
  expect totals(tab) == ["0", "¥0", "¥0"]
  tab.click("Families")
  expect tab.is_visible("Nobody yet. A family is added when you record its first gift.")
}
