import ./gifts { ReturnGift }
import ./helpers { day, given, received }

test "a family is found however its name is typed, and can't be added twice" {
  var book = Ledger()
  mori = book.add_family("Mori", :cousin)
  expect book.family_named(each("mori", " MORI ", "Ｍｏｒｉ")) == mori
  expect book.family_named("Morita") is none
  expect book.add_family("MORI", :friend) fails Refusal.name_taken
}

test "a sibling's sibling is a sibling" {
  var book = Ledger()
  eldest = book.add_family("Ichiro", :cousin)
  stranger = book.add_family("Sato", :cousin)
  middle = book.add_family("Jiro", :cousin, sibling: eldest)
  youngest = book.add_family("Saburo", :cousin, sibling: middle)
  expect book.siblings_of(eldest) == [eldest, middle, youngest]
  expect book.siblings_of(stranger) == [stranger]
}

test "families that leave their siblings one after another don't become each other's" {
  var book = Ledger()
  eldest = book.add_family("Ichiro", :cousin)
  middle = book.add_family("Jiro", :cousin, sibling: eldest)
  youngest = book.add_family("Saburo", :cousin, sibling: eldest)
  book.edit_family(middle, "Jiro", :cousin, none)
  book.edit_family(youngest, "Saburo", :cousin, none)
  newcomer = book.add_family("Sato", :cousin)
  for id in [eldest, middle, youngest, newcomer] { expect book.siblings_of(id) == [id] }
}

test "a gift can be corrected until it's removed" {
  var book = Ledger()
  mori = book.add_family("Mori", :cousin)
  id = book.record(Gift { ..received(mori, :birth, 1_000), reply: :waived })
  book.correct(id, received(mori, :birth, 10_000))
  expect book.gifts.values() == [Gift { ..received(mori, :birth, 10_000), reply: :waived }]
  book.remove_gift(id)
  expect book.correct(id, given(mori, :birth, 5_000)) fails Refusal.no_such_gift
}

test "a gift can't be recorded or corrected to a date after its return" {
  var book = Ledger()
  mori = book.add_family("Mori", :cousin)
  reply = Reply.returned(ReturnGift { date: day("2020-07-01"), amount: 5_000 })
  late = Gift { ..received(mori, :birth, 10_000, "2020-07-02"), reply }
  expect book.record(late) fails Refusal.before_the_gift
  id = book.record(Gift { ..late, date: day("2020-07-01") })
  expect book.correct(id, late) fails Refusal.before_the_gift
}

test "the numbers to avoid stay in order, once each" {
  var book = Ledger()
  book.avoid(2)
  book.avoid(4)
  book.allow(6)
  expect book.avoided == [2, 4, 9]
}

test "a ledger reads back from JSON, unless a gift's family is missing" {
  var book = Ledger()
  book.record(given(book.add_family("Mori", :cousin), :wedding, 30_000, adults: 1))
  text = json.encode(book)
  expect json.try_decode<Ledger>(text) == book
  expect json.try_decode<Ledger>(text.replace(`"family":1`, `"family":7`)) is none
}

test "a family's new relation reaches only the gifts that had its old one" {
  var book = Ledger()
  mori = book.add_family("Mori", :cousin)
  book.record(given(mori, :birth, 10_000))
  book.record(given(mori, :wedding, 50_000, relation: :niece))
  book.record(given(book.add_family("Sato", :cousin), :birth, 10_000))
  book.edit_family(mori, "Mori", :sibling, none)
  expect book.gifts.values().map(gift => gift.relation) == [:sibling, :niece, :cousin]
}
