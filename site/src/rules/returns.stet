// The return gifts that a household still owes: how much each should cost, and by when.
import time { Date }
import ./amounts { Yen, is_allowed, nearest_allowed, shop_amounts }
import ./customs { days_to_return }
import ./gifts { Direction, Gift, GiftId, ReturnGift }
import ./ledger { Ledger }

// A return is half of a gift until it reaches this, and stays here until this is only a third.
const generous_return = 15_000

pub data Owed { key id: GiftId, gift: Gift, due: Date, suggestion: Suggestion }

// The amount is none if everything suitable is on the household's list.
pub data Suggestion { amount: Yen?, target: Int, basis: Basis }

pub type Basis = half | third | between | same_as(Gift)

pub fn owed(book: Ledger) -> List<Owed> {
  claim every it in result { book.owes(it.id) and book.gifts.get(it.id) == it.gift }
  claim every id, gift in book.gifts {
    if gift.is_owed() {
      any it in result { it.id == id }
    }
  }

  claim result.size == book.gifts.values().count(gift => gift.is_owed())
  claim every i in 1..result.size { result[i - 1].due.day_number() <= result[i].due.day_number() }

  // The screens show these amounts, so the household's rules are claimed of them too.
  claim every it in result { it.suggestion == suggest(book, it.gift) }
  claim every it in result {
    if it.suggestion.amount is some(amount) {
      is_allowed(amount, book.avoided) and amount < it.gift.amount
    }
  }

  var found = List<Owed>()
  for id, gift in book.gifts {
    if not gift.is_owed() { continue }
    found.push(Owed { id, gift, due: due_date(gift), suggestion: suggest(book, gift) })
  }

  found.sort_by(it => it.due.day_number())
  found
}

fn due_date(gift: Gift) -> Date {
  days = days_to_return(gift.occasion) else panic("a gift that's owed calls for a return")

  // The calendar ends with the year 9999, which a slip of the finger can reach.
  gift.date.plus_days(days) else gift.date
}

pub fn suggest(book: Ledger, gift: Gift) -> Suggestion {
  claim if result.amount is some(amount) { is_allowed(amount, book.avoided) }

  // A return that cost as much as the gift would amount to refusing it.
  claim if result.amount is some(amount) { amount < gift.amount }
  claim if result.amount is none {
    every price in shop_amounts { price >= gift.amount or not is_allowed(price, book.avoided) }
  }

  // Whatever went out before, the aim is never a token. A gift of ¥1 can have no return at all.
  claim gift.amount == 1 or 4 * result.target >= gift.amount

  // No price that the household allows is nearer to the target.
  claim if result.amount is some(amount) {
    every price in shop_amounts {
      price >= gift.amount
        or not is_allowed(price, book.avoided)
        or (amount - result.target).abs() <= (price - result.target).abs()
    }
  }

  // The gift that's named is the one whose return is matched, and no other's was sent later.
  claim if result.basis is :same_as(model) {
    book.gifts.values().has(model)
      and sent_for_the_same(model, gift) is some(last)
      and result.target == last.amount
      and (if is_allowed(last.amount, book.avoided) { result.amount == last.amount })
      and every other in book.gifts.values() {
        if sent_for_the_same(other, gift) is some(sent) {
          sent.date.day_number() <= last.date.day_number()
        }
      }
  }

  // Only with nothing to match is it half, easing to a third.
  claim if result.basis is not :same_as(_) {
    result.target == max(min(gift.amount / 2, 15_000), gift.amount / 3)
      and every other in book.gifts.values() { sent_for_the_same(other, gift) is none }
  }

  (target, basis) = aim(book, gift)
  var prices = copy shop_amounts
  if basis is :same_as(_) and Yen.of(target) is some(price) { prices.push(price) }
  prices.retain(price => price < gift.amount)
  Suggestion { amount: nearest_allowed(target, prices, book.avoided, :down), target, basis }
}

// People compare notes, so two who gave the same should get the same back.
fn aim(book: Ledger, gift: Gift) -> (Int, Basis) {
  latest = models(book.gifts.values(), gift).max_by(recency)
  if latest is some(other) and other.reply is :returned(sent) {
    return (sent.amount, :same_as(other))
  }

  if gift.amount / 2 <= generous_return { return (gift.amount / 2, :half) }
  if gift.amount / 3 >= generous_return { return (gift.amount / 3, :third) }
  (generous_return, :between)
}

fn models(entries: [Gift], gift: Gift) -> List<Gift> {
  entries.filter(other => is_model(other, gift))
}

// Returns often go out together, and then the later gift counts as the last.
fn recency(model: Gift) -> (Int, Int) {
  :returned(sent) = model.reply else panic("a model has been returned")
  (sent.date.day_number(), model.date.day_number())
}

fn is_model(other: Gift, gift: Gift) -> Bool {
  other.direction == :received
    and other.occasion == gift.occasion
    and other.amount == gift.amount
    and not other.was_thanked_at_table()
    and other.reply is :returned(sent)
    and sent.amount < gift.amount
    and 4 * sent.amount >= gift.amount  // Less than a quarter is only a token.
}

// The return that went out for `other`, if README.md would have `gift`'s return match it.
pub spec fn sent_for_the_same(other: Gift, gift: Gift) -> ReturnGift? {
  :returned(sent) = other.reply else return none
  is_same = (other.direction, other.occasion, other.amount)
    == (Direction.received, gift.occasion, gift.amount)
  was_at_meal = other.occasion is (:wedding | :memorial) and other.party.size() > 0
  is_fitting = other.amount <= 4 * sent.amount and sent.amount < other.amount
  if is_same and not was_at_meal and is_fitting { sent } else { none }
}

// A gift gets just the same return if every gift at another kind of occasion is struck out of the
// ledger, or changed. So a birth's return can't come from a funeral's.
pub proof fn other_occasions_never_guide_a_return(book: Ledger, changed: Ledger, gift: Gift) {
  require identical(book.avoided, changed.avoided)
  require identical(
    book.gifts.values().filter(other => other.occasion == gift.occasion),
    changed.gifts.values().filter(other => other.occasion == gift.occasion),
  )

  claim suggest(book, gift) == suggest(changed, gift)

  // Each ledger's models come from its gifts at this occasion alone, and those are the same.
  models_share_the_occasion(book.gifts.values(), gift)
  models_share_the_occasion(changed.gifts.values(), gift)  // The same goes for the other.
}

proof fn models_share_the_occasion(entries: [Gift], gift: Gift) {
  spec alike = entries.filter(other => other.occasion == gift.occasion)
  claim identical(models(entries, gift), models(alike, gift))

  if entries.size > 0 { models_share_the_occasion(entries[..entries.size - 1], gift) }
}
