// The return gifts that a household still owes: how much each should cost, and by when.
import time { Date }
import ./amounts { Yen, is_allowed, nearest_allowed, shop_amounts }
import ./customs { days_to_return }
import ./gifts { Gift, GiftId }
import ./ledger { Ledger }

// A return is half of a gift until it reaches this, and stays here until this is only a third.
const generous_return = 15_000

pub data Owed { key id: GiftId, gift: Gift, due: Date, suggestion: Suggestion }

// The amount is none if everything suitable is on the household's list.
pub data Suggestion { amount: Yen?, target: Int, basis: Basis }

pub type Basis = half | third | between | same_as(Gift)

// These come in the order that they're due.
pub fn owed(book: Ledger) -> List<Owed> {
  claim every it in result { book.owes(it.id) and book.gifts.get(it.id) == it.gift }
  claim every id, gift in book.gifts {
    if gift.is_owed() {
      any it in result { it.id == id }
    }
  }

  claim result.size == book.gifts.values().count(gift => gift.is_owed())

  var found = List<Owed>()
  for id, gift in book.gifts {
    if not gift.is_owed() { continue }
    found.push(Owed { id, gift, due: due_date(gift), suggestion: suggest(book, gift) })
  }

  found.sort_by(it => it.due.day_number())
  found
}

fn due_date(gift: Gift) -> Date {
  // The calendar ends with the year 9999, which a slip of the finger can reach.
  gift.date.plus_days(days_to_return(gift.occasion) else 0) else gift.date
}

pub fn suggest(book: Ledger, gift: Gift) -> Suggestion {
  claim if result.amount is some(amount) { is_allowed(amount, book.avoided) }

  // A return that cost as much as the gift would amount to refusing it.
  claim if result.amount is some(amount) { amount < gift.amount }
  claim if result.amount is none {
    every price in shop_amounts { price >= gift.amount or not is_allowed(price, book.avoided) }
  }

  claim if result.basis is :same_as(other) { other.occasion == gift.occasion }

  (target, basis) = aim(book, gift)
  var prices = copy shop_amounts
  if basis is :same_as(_) and Yen.of(target) is some(price) { prices.push(price) }
  prices.retain(price => price < gift.amount)
  Suggestion { amount: nearest_allowed(target, prices, book.avoided, :down), target, basis }
}

// People compare notes, so two who gave the same should get the same back.
fn aim(book: Ledger, gift: Gift) -> (Int, Basis) {
  latest = book.gifts.values().filter(other => is_model(other, gift)).max_by(recency)
  if latest is some(other) and other.reply is :returned(sent) {
    return (sent.amount, :same_as(other))
  }

  if gift.amount / 2 <= generous_return { return (gift.amount / 2, :half) }
  if gift.amount / 3 >= generous_return { return (gift.amount / 3, :third) }
  (generous_return, :between)
}

// Returns often go out together, and then the later gift counts as the last.
fn recency(model: Gift) -> (Int, Int) {
  :returned(sent) = model.reply else panic("a model has been returned")
  (sent.date.day_number(), model.date.day_number())
}

fn is_model(other: Gift, gift: Gift) -> Bool {
  other.direction == :received
    and other.occasion == gift.occasion
    and other.amount == gift.amount
    and not other.was_thanked_at_table()
    and other.reply is :returned(sent)
    and sent.amount < gift.amount
}
