import ./helpers { day }
import ./sample

const today = day("2027-01-08")

fn newcomer(name: Str) -> Who { Who.typed(Ledger(), name, :friend) }

fn filled() -> Entry {
  Entry { who: newcomer(" Mori\u{3000}"), date: day("2020-06-01"), amount: "30,000" }
}

test "a new name makes a family, once" {
  var book = Ledger()
  filled().save(edit book, today)
  filled().save(edit book, today)
  expect book.families.values().map(family => Text(family.name)) == ["Mori"]
  expect book.gifts.size == 2
}

test "a half-filled entry adds nothing, not even its family" {
  var book = Ledger()
  expect Entry { ..filled(), amount: "" }.save(edit book, today) fails Refusal.bad_amount
  expect Entry { ..filled(), date: none }.save(edit book, today) fails Refusal.no_date
  expect Entry { ..filled(), who: newcomer("\u{3000}") }.save(
    edit book,
    today,
  ) fails Refusal.no_name
  expect book == Ledger()
}

test "what the form was hiding isn't saved" {
  var book = Ledger()
  Entry { ..filled(), occasion: :school, party: Party { adults: 2 }, is_settled: true }.save(
    edit book,
    today,
  )
  expect book.gifts.values().map(gift => (gift.party, gift.reply)) == [(Party {}, Reply.open)]
}

test "only a gift that she received can be entered as already dealt with" {
  var book = Ledger()
  for direction in Direction.all {
    Entry { ..filled(), direction, is_settled: true }.save(edit book, today)
  }

  expect book.gifts.values().map(gift => gift.reply) == [Reply.waived, Reply.open]
}

test "a gift that is opened and saved again is as it was" {
  var book = sample.household(today)
  before = copy book
  for id, gift in before.gifts { Entry.of(before, id, gift).save(edit book, today) }
  expect book == before
}

test "a new family joins the sibling that was named" {
  var book = Ledger()
  elder = book.add_family("Ichiro", :cousin)
  var who = newcomer("Jiro")
  who.set_sibling(book, elder)
  Entry { ..filled(), who }.save(edit book, today)
  expect book.siblings_of(elder).size == 2
}

// What another tab can do to a gift while its form is open. After Undo or Restore, its id may even
// belong to a different gift.
type Meanwhile =
  | corrected(Gift)
  | replaced(Gift)
  | removed
  | waived
  | renamed
  | related_as(Relation)

fn ledger_with(gift: Gift) -> (Ledger, GiftId) {
  var book = Ledger()
  family = book.add_family("Mori", gift.relation)
  id = book.record(Gift { ..gift, family, note: "", party: Party {}, reply: :open })
  (book, id)
}

test "saving a form as it was opened undoes nothing that has happened since" (
  first: Gift,
  meanwhile: Meanwhile,
) {
  (opened, id) = ledger_with(first)
  gift = opened.gifts.get(id) else panic("it was just recorded")
  form = Entry.of(opened, id, gift)
  var book = copy opened
  match meanwhile {
    :corrected(other) => book.correct(id, Gift { ..other, family: gift.family })
    :replaced(other) => book = ledger_with(other).0
    :removed => book.remove_gift(id)
    :waived => book.settle(id, :waived)
    :renamed => book.edit_family(gift.family, "Morita", gift.relation, none)
    :related_as(relation) => book.edit_family(gift.family, "Mori", relation, none)
  }

  // It's saved on the day of the gift, which may be in any year.
  var newest = copy book
  form.save(edit book, gift.date) catch _ {
    expect meanwhile is not (:waived | :renamed) and book == newest
    return
  }

  // All that a save changes is that the seats are no longer a guess.
  now = newest.gifts.get(id) else panic("a gift that's gone can't be saved")
  newest.correct(id, Gift { ..now, are_seats_guessed: false })
  expect book == newest
}
