// Seats that were guessed are marked, until she has saved that gift's form.
import test_tabs { BrowserTab, css }
import ../rules/customs { Guests, Party }
import ../rules/gifts { Gift }
import ./helpers { amount, aoki, birth, open_ledger_of, open_screen, whose }

with test_tabs

fn guessed_wedding(adults: Guests) -> Gift {
  gift = Gift { ..birth(aoki, "2027-02-01"), occasion: :wedding, amount: 30_000 }
  Gift { ..gift, party: Party { adults }, are_seats_guessed: true }
}

fn occasions(tab: BrowserTab) -> List<Text> { tab.texts(css("tbody .occasion")) }

test "the ledger and the precedents mark guessed seats, which count like any others" {
  (adults, seats, advised) = each((1, "1 adult", "¥50,000"), (0, "no seats", "¥70,000"))
  tab = open_ledger_of([guessed_wedding(adults)])
  tab.type(css("input[type=search]"), "guessed")
  expect occasions(tab) == ["Wedding, {seats} (guessed)"]
  tab.click("Advice")
  tab.type(whose, "Aoki")
  expect tab.texts(css(".from-them small"))[0] == "Wedding, Feb 2027 · {seats} (guessed)"
  expect amount(tab) == advised
}

test "only saving the gift's form takes the mark off, even with nothing changed" {
  set_time_limit(120s)
  tab = open_ledger_of([guessed_wedding(0)])
  tab.click("Owed")
  tab.click("Save")
  tab.click("Correct Aoki, Wedding, 2027-02-01")
  tab.click("Cancel")
  expect occasions(tab) == ["Wedding, no seats (guessed)"]
  tab.click("Correct Aoki, Wedding, 2027-02-01")
  tab.click("Save")
  expect occasions(tab) == ["Wedding"]
}

test "a ledger that was saved before seats were guessed opens, with none marked" {
  tab = open_screen("ledger")
  saved = `{"book":{"families":[[1,{"name":"Mori","relation":"cousin","siblings":1}]],`
    + `"gifts":[[2,{"family":1,"relation":"cousin","direction":"received","occasion":"wedding",`
    + `"date":"2020-06-01","amount":30000,"party":{"adults":1,"children":0},"note":"",`
    + `"reply":"open"}]],"avoided":[4,6,9],"next_id":3},"is_sample":false}`
  tab.store(:unsent, "envelope-ledger", saved)
  tab.reload()
  expect occasions(tab) == ["Wedding, 1 adult"]
}
