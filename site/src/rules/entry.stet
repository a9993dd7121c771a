// A gift as it stands in the form, which may be half filled.
import time { Date }
import unicode
import ./amounts { read_yen }
import ./bookmarks { SeenGift }
import ./customs { Occasion, Party, Relation }
import ./form_dates { adds_no_far_date, checked_date, is_within_a_year }
import ./gifts { Direction, FamilyId, Gift, GiftId, Reply }
import ./ledger { Ledger, Refusal, keeps_who_sent_each_return }
import ./who { Who }

pub data Entry {
  // This is the gift that's being corrected, if there is one, as it was when the form opened.
  original: SeenGift? = none,
  who: Who = Who(),
  direction: Direction = :received,
  occasion: Occasion = :wedding,
  date: Date?,
  amount: Text = "",
  party: Party = Party {},
  note: Text = "",
  // This is for a gift from years ago, whose return went out long before it was entered.
  is_settled: Bool = false,
}

pub fn Entry.of(book: Ledger, id: GiftId, gift: Gift) -> Entry {
  var who = Who.naming(book, gift.family)
  who.choose(book, gift.relation)
  Entry {
    original: SeenGift.of(book, id, gift),
    who,
    direction: gift.direction,
    occasion: gift.occasion,
    date: gift.date,
    amount: gift.amount.with_commas(),
    party: gift.party,
    note: gift.note,
  }
}

pub fn Entry.would_be_owed(self) -> Bool {
  @original is none and @direction == :received and gifts.calls_for_return(@occasion, @party)
}

// Adds the family too, if it's new. A refusal leaves the ledger as it was.
pub fn Entry.save(self, edit book: Ledger, today: Date) {
  claim if fails { identical(book, old book) }
  claim identical(book.avoided, (old book).avoided)
  claim keeps_who_sent_each_return(old book, book)
  claim adds_no_far_date(old book, book, today)
  claim if succeeds { @date is some(date) and is_within_a_year(date, today) }

  // It writes over no gift but the one that it opened on, and only if that's still as it was.
  claim every id, gift in (old book).gifts { book.gifts.get(id) == gift or @original?.id == id }
  claim if succeeds and @original is some(seen) { seen.is_unchanged_in(old book) }

  // One gift is added or corrected, and it says what the form does.
  claim if succeeds {
    book.gifts.size == (old book).gifts.size + (if @original is none { 1 } else { 0 })
  }

  claim if succeeds {
    any id, gift in book.gifts {
      (if @original is some(seen) { id == seen.id } else { not (old book).gifts.has(id) })
        and (gift.direction, gift.occasion) == (@direction, @occasion)
        and gift.date == @date
        and gift.amount == read_yen(@amount)
        and not gift.are_seats_guessed
    }
  }

  // No gift goes to any family but the one that was named, whatever they're all called by now.
  claim if @who.named?.find_in(old book) is some(named) {
    every id, gift in book.gifts { gift.family == named or (old book).gifts.get(id) == gift }
  }

  var changed = copy book
  gift = @gift_with(@who.find_or_add(edit changed), @who.relation_in(book), today)
  if @original is some(seen) {
    changed.correct(seen.unchanged_id(book), gift)
  } else {
    changed.record(gift)
  }

  book = changed
}

pub fn Entry.remove(self, edit book: Ledger) {
  claim succeeds == (@original is some(seen) and seen.is_unchanged_in(old book))
  claim if fails { identical(book, old book) }
  claim every id, gift in (old book).gifts { book.gifts.get(id) == gift or @original?.id == id }

  seen = @original else fail Refusal.no_such_gift
  book.remove_gift(seen.unchanged_id(book))
}

fn Entry.gift_with(self, family: FamilyId, relation: Relation, today: Date) -> Gift {
  reply: Reply = if @is_settled and @would_be_owed() { :waived } else { :open }
  Gift {
    family,
    relation,
    direction: @direction,
    occasion: @occasion,
    amount: read_yen(@amount) else fail Refusal.bad_amount,
    date: checked_date(@date, today),
    party: @party.seated_at(@occasion),
    note: unicode.trim(@note),
    reply,
  }
}
