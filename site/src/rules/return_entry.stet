// A return gift as it stands in the form, which may be half filled.
import time { Date }
import unicode
import ./amounts { read_yen }
import ./gifts { GiftId, ReturnGift }
import ./ledger { Ledger, Refusal }

pub data ReturnEntry { answers: GiftId, date: Date?, cost: Text, item: Text = "" }

pub fn ReturnEntry.save(self, edit book: Ledger) {
  sent = ReturnGift {
    amount: read_yen(@cost) else fail Refusal.bad_amount,
    date: @date else fail Refusal.no_date,
    item: unicode.trim(@item),
  }

  book.settle(@answers, :returned(sent))
}
