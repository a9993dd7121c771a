// A return gift as it stands in the form, which may be half filled.
import time { Date }
import unicode
import ./amounts { read_yen }
import ./bookmarks { SeenGift }
import ./form_dates { adds_no_far_date, checked_date, is_within_a_year }
import ./gifts { ReturnGift }
import ./ledger { Ledger, Refusal }

pub data ReturnEntry { answers: SeenGift, date: Date?, cost: Text, item: Text = "" }

pub fn ReturnEntry.save(self, edit book: Ledger, today: Date) {
  claim adds_no_far_date(old book, book, today)
  claim if fails { identical(book, old book) }
  claim succeeds
    == (read_yen(@cost) is not none
      and @date is some(date)
      and is_within_a_year(date, today)
      and @answers.is_unchanged_in(old book)
      and (old book).gifts.get(@answers.id) is some(gift)
      and gift.reply is :open
      and date >= gift.date)
  claim if succeeds {
    book.gifts.get(@answers.id)?.reply is some(:returned(sent))
      and sent.date == @date
      and sent.amount == read_yen(@cost)
  }

  id = @answers.unchanged_id(book)
  sent = ReturnGift {
    amount: read_yen(@cost) else fail Refusal.bad_amount,
    date: checked_date(@date, today),
    item: unicode.trim(@item),
  }

  book.settle(id, :returned(sent))
}
