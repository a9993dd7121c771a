import ./helpers { day }
import ./sample

fn filled() -> Entry {
  Entry { who: Who { name: " Mori\u{3000}" }, date: day("2020-06-01"), amount: "30,000" }
}

test "a new name makes a family, once" {
  var book = Ledger()
  filled().save(edit book)
  filled().save(edit book)
  expect book.families.values().map(family => Text(family.name)) == ["Mori"]
  expect book.gifts.size == 2
}

test "a half-filled entry adds nothing, not even its family" {
  var book = Ledger()
  expect Entry { ..filled(), amount: "" }.save(edit book) fails Refusal.bad_amount
  expect Entry { ..filled(), date: none }.save(edit book) fails Refusal.no_date
  expect Entry { ..filled(), who: Who { name: "\u{3000}" } }.save(edit book) fails Refusal.no_name
  expect book == Ledger()
}

test "what the form was hiding isn't saved" {
  var book = Ledger()
  Entry { ..filled(), occasion: :school, party: Party { adults: 2 }, is_settled: true }.save(
    edit book
  )
  expect book.gifts.values().map(gift => (gift.party, gift.reply)) == [(Party {}, Reply.open)]
}

test "only a gift that she received can be entered as already dealt with" {
  var book = Ledger()
  for direction in Direction.all {
    Entry { ..filled(), direction, is_settled: true }.save(edit book)
  }

  expect book.gifts.values().map(gift => gift.reply) == [Reply.waived, Reply.open]
}

test "a gift that is opened and saved again is as it was" {
  var book = sample.household(day("2027-01-08"))
  before = copy book
  for id, gift in before.gifts { Entry.of(before, id, gift).save(edit book) }
  expect book == before
}

test "a new family joins the sibling that was named" {
  var book = Ledger()
  elder = book.add_family("Ichiro", :cousin)
  Entry { ..filled(), who: Who { name: "Jiro", sibling: elder } }.save(edit book)
  expect book.siblings_of(elder).size == 2
}
