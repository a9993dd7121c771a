// A gift as it stands in the form, which may be half filled.
import time { Date }
import unicode
import ./amounts { read_yen }
import ./customs { Occasion, Party }
import ./gifts { Direction, FamilyId, Gift, GiftId, Reply }
import ./ledger { Ledger, Refusal }
import ./who { Who }

pub data Entry {
  // This is the gift that's being corrected, if there is one.
  id: GiftId? = none,
  who: Who = Who {},
  direction: Direction = :received,
  occasion: Occasion = :wedding,
  date: Date?,
  amount: Text = "",
  party: Party = Party {},
  note: Text = "",
  // This is for a gift from years ago, whose return went out long before it was entered.
  is_settled: Bool = false,
}

pub fn Entry.of(book: Ledger, id: GiftId, gift: Gift) -> Entry {
  Entry {
    id,
    who: Who { name: book.family(gift.family).name, relation: gift.relation },
    direction: gift.direction,
    occasion: gift.occasion,
    date: gift.date,
    amount: gift.amount.with_commas(),
    party: gift.party,
    note: gift.note,
  }
}

pub fn Entry.would_be_owed(self) -> Bool {
  @id is none and @direction == :received and gifts.calls_for_return(@occasion, @party)
}

// Adds the family too, if it's new. A refusal leaves the ledger as it was.
pub fn Entry.save(self, edit book: Ledger) {
  claim if fails { identical(book, old book) }
  claim identical(book.avoided, (old book).avoided)
  claim every id, gift in (old book).gifts { @id == id or book.gifts.get(id) == gift }

  var changed = copy book
  gift = @gift_with(@who.find_or_add(edit changed))
  if @id is some(id) { changed.correct(id, gift) } else { changed.record(gift) }
  book = changed
}

fn Entry.gift_with(self, family: FamilyId) -> Gift {
  reply: Reply = if @is_settled and @would_be_owed() { :waived } else { :open }
  Gift {
    family,
    relation: @who.relation,
    direction: @direction,
    occasion: @occasion,
    amount: read_yen(@amount) else fail Refusal.bad_amount,
    date: @date else fail Refusal.no_date,
    party: @party.seated_at(@occasion),
    note: unicode.trim(@note),
    reply,
  }
}
