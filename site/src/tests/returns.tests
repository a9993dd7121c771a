import test_tabs { BrowserTab, css, open_tab }
import ../rules/gifts { Gift }
import ./helpers {
  aoki, baba, begin_gift, birth, chiba, debts, open_ledger_of, open_screen, returned, totals,
}

with test_tabs

fn creditors(tab: BrowserTab) -> List<Text> { tab.texts(css(".owed > div > h2")) }

test "what is owed is listed with its cost, soonest first" {
  tab = open_screen("returns")
  expect creditors(tab)
    == ["Return owed to Takumi Hayashi", "Return owed to Daiki Mori", "Return owed to Sota Mori"]
  expect tab.texts(css(".owed .badge")) == ["3 days late", "6 days left", "21 days left"]
  expect tab.texts(css(".cost")) == ["¥10,000", "¥5,000", "¥5,000"]
  expect tab.texts(css(".basis"))[1] == "What you sent Emi Kondo for the same gift"
  expect tab.texts(css(".budget")) == ["3 still to send, for about ¥20,000 in all"]
}

test "the advice shows only what is owed to that family, and a return settles just that" {
  tab = open_tab("/")
  expect creditors(tab) == ["Return owed to Sota Mori"]
  tab.click("Settle with Sota Mori")
  expect tab.value("Its value") == "5,000"
  tab.click("Save")
  expect creditors(tab) == [] and tab.texts(css(".count")) == ["2"]
  tab.click("Ledger")
  expect totals(tab) == ["18", "¥410,000", "¥185,000"]
}

test "a return can't come before its gift, and can be waived" {
  tab = open_screen("returns")
  tab.click("Settle with Daiki Mori")
  tab.type("Date", "1999-01-01")
  tab.click("Save")
  expect tab.is_visible("A return can't be dated before its gift.")
  tab.click("No return is needed")
  expect creditors(tab) == ["Return owed to Takumi Hayashi", "Return owed to Sota Mori"]
}

test "their return to us creates no obligation" {
  tab = open_screen("ledger")
  tab.type(css("input[type=search]"), "New home")
  tab.click("None noted")
  tab.type("Its value", "15000")
  tab.click("Save")
  expect tab.texts(css("tbody .reply")) == ["Got ¥15,000"] and tab.texts(css(".count")) == ["3"]
}

test "a return that is taken back is owed again" {
  tab = open_screen("ledger")
  tab.click("Sent ¥2,000")
  expect tab.texts(css(".settled"))[0].starts_with("Green tea, worth ¥2,000, on ")
  tab.click("Take it back")
  expect tab.texts(css(".count")) == ["4"]
}

test "an old gift can be entered as already dealt with" {
  tab = open_screen("ledger")
  begin_gift(tab, "Kenji Abe", "Birth", "3000")
  tab.click("Its return gift is already dealt with")
  tab.click("Save")
  expect totals(tab)[0] == "19" and tab.texts(css(".count")) == ["3"]
}

test "a funeral's return is due a month after the 49 days, and is kept as it was entered" {
  tab = open_screen("ledger")
  begin_gift(tab, "Kenji Abe", "Funeral", "3000")
  tab.type("Date", "2021-01-10")
  tab.click("Save")
  tab.click("Returns")
  expect tab.texts(css(".due small"))[0] == "by Mar 30, 2021"
  tab.click("Settle with Kenji Abe")
  tab.type("Date", "2021-03-05")
  tab.type("What was it?", "Nori")
  tab.click("Save")
  tab.click("Ledger")
  tab.click("Sent ¥1,500")
  expect tab.texts(css(".settled")) == ["Nori, worth ¥1,500, on Mar 5, 2021."]
}

fn send_return(tab: BrowserTab, to: Str, cost: Str, date: Str) {
  tab.click("Returns")
  tab.click("Settle with {to}")
  tab.type("Its value", cost)
  tab.type("Date", date)
  tab.click("Save")
}

test "a token settles its own gift, but only a return of a quarter or more sets the next" {
  set_time_limit(120s)
  (sent, cost, reason) = each(
    ("100", "¥5,000", "Half of their gift"),
    ("2499", "¥5,000", "Half of their gift"),
    ("2500", "¥2,500", "What you sent Aoki for the same gift"),
  )
  tab = open_ledger_of([birth(baba, "2027-02-10"), birth(aoki, "2027-01-05")])
  send_return(tab, "Aoki", sent, "2027-02-01")
  expect debts(tab) == ["Return owed to Baba", "by Mar 12, 2027", cost, reason]
}

test "after a token, the last return that counts is matched" {
  tab = open_ledger_of([
    birth(baba, "2027-02-10"),
    birth(aoki, "2027-01-05"),
    birth(chiba, "2027-01-02", returned(3_000, "2027-01-20")),
  ])
  send_return(tab, "Aoki", "100", "2027-02-01")
  expect debts(tab)
    == ["Return owed to Baba", "by Mar 12, 2027", "¥3,000", "What you sent Chiba for the same gift"]
}

test "a worked-out figure that a return was moved from is rounded" {
  tab = open_ledger_of([Gift { ..birth(aoki, "2027-02-10"), amount: 100_000 }])
  expect debts(tab)[2..] == [
    "¥35,000",
    "A third, since their gift was large, moved from about ¥33,300 to a fitting amount",
  ]
}

test "a matched return's figure is given exactly, when the list moves it" {
  tab = open_ledger_of([
    birth(aoki, "2027-01-05", returned(3_240, "2027-02-01")),
    birth(baba, "2027-02-10"),
  ])
  expect debts(tab)[2..]
    == ["¥3,000", "What you sent Aoki for the same gift, moved from ¥3,240 to a fitting amount"]
}

test "a return for a gift that's dated ahead starts on that day, and a waiver can be taken back" {
  set_time_limit(120s)
  tab = open_screen("ledger")
  begin_gift(tab, "Aoki", "Birth", "10000")
  tab.type("Date", "2027-04-10")
  tab.click("Save")
  tab.click("Returns")
  tab.click("Settle with Aoki")
  expect tab.value("Its value") == "5,000" and tab.value("Date") == "2027-04-10"
  tab.click("No return is needed")
  tab.click("Ledger")
  tab.click("Not needed")
  expect tab.texts(css("dialog h2, .settled")) == ["Settled", "No return is outstanding."]
  tab.click("Take it back")
  expect debts(tab)[12..15] == ["Return owed to Aoki", "by May 10, 2027", "¥5,000"]
}

test "a get-well gift's return is due in 60 days, and is something that gets used up" {
  tab = open_screen("ledger")
  begin_gift(tab, "Aoki", "Hospital stay", "10000")
  tab.click("Save")
  expect debts(tab)[12..15] == ["Return owed to Aoki", "by Apr 30, 2027", "¥5,000"]
  expect tab.texts(css(".owed .hint")).last()
    == "Soap or sweets would suit, since they get used up."
}
