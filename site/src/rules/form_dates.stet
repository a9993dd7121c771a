// The dates that a form may save. An envelope can be recorded ahead, but 2072 for 2027 is a slip.
// This isn't a rule of the ledger itself, since one that was saved with such a date has to open.
import time { Date }
import ./ledger { Ledger, Refusal }

pub fn checked_date(typed: Date?, today: Date) -> Date {
  claim succeeds == (typed is some(date) and is_within_a_year(date, today))
  claim if succeeds { result == typed }

  date = typed else fail Refusal.no_date
  if today.plus_months(12) is some(latest) and date > latest { fail Refusal.too_far_ahead }
  date
}

// It's no later than the same day next year. From 29 February, that leaves the 28th as the last.
pub spec fn is_within_a_year(date: Date, today: Date) -> Bool {
  (date.year - 1, date.month, date.day) <= (today.year, today.month, today.day)
}

// Any gift or return that's dated further ahead had that date already.
pub spec fn adds_no_far_date(before: Ledger, after: Ledger, today: Date) -> Bool {
  every id, gift in after.gifts {
    earlier = before.gifts.get(id)
    (is_within_a_year(gift.date, today) or earlier?.date == gift.date)
      and (if gift.reply is :returned(sent) {
        is_within_a_year(sent.date, today) or earlier?.reply == gift.reply
      })
  }
}
