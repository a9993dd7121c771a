import ./gifts { ReturnGift }
import ./helpers { day, received }

fn household() -> Ledger {
  var book = Ledger()
  mori = book.add_family("Mori", :cousin)
  _ = book.add_family("Sato", :friend)
  sent = ReturnGift { date: day("2020-07-01"), amount: 5_000 }
  book.record(Gift { ..received(mori, :birth, 10_000, "2020-06-01"), reply: :returned(sent) })
  book
}

fn edited(from: Str, to: Str) -> Text { write(household()).replace(from, to) }

test "a backup that an earlier version wrote is restored" {
  text = `{"families":[[1,{"name":"Mori","relation":"cousin","siblings":1}],`
    + `[2,{"name":"Sato","relation":"friend","siblings":2}]],`
    + `"gifts":[[3,{"family":1,"relation":"cousin","direction":"received","occasion":"birth",`
    + `"date":"2020-06-01","amount":10000,"party":{"adults":0,"children":0},"note":"",`
    + `"reply":{"returned":{"date":"2020-07-01","amount":5000,"item":""}}}]],`
    + `"avoided":[4,6,9],"next_id":4}`
  expect read(text) == household()
}

test "a backup's return may be on the day of its gift, but not before" {
  expect read(edited("2020-07-01", "2020-06-01")) succeeds
  expect read(edited("2020-07-01", "2020-05-31")) fails Unusable.flawed(:early_return(_))
}

test "a backup can't have a name twice, however it's typed" {
  expect read(edited("Sato", "Morita")) succeeds
  expect read(edited("Sato", each("Mori", " MORI ", "Ｍｏｒｉ"))) fails Unusable.flawed(
    :same_name(_)
  )
}

test "a backup can't list a number twice" {
  expect read(edited("[4,6,9]", "[9,4]")) succeeds
  expect read(edited("[4,6,9]", "[4,9,4]")) fails Unusable.flawed(:listed_twice(4))
}

test "a backup's amounts are whole yen" {
  expect read(
    edited("10000", each("0", "-10000", "100.5", "100000000"))
  ) fails Unusable.not_a_backup
}

test "what the browser saved is read just as its ledger's backup is" (
  book: Ledger,
  is_sample: Bool,
) {
  saved = "\{\"book\":{write(book)},\"is_sample\":{is_sample}\}"
  if first_flaw(book) is none {
    expect read(saved) == book
  } else {
    expect read(saved) fails Unusable.flawed(_)
  }
}
