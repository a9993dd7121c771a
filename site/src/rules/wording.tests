import ./helpers { asking, brother, given, mori, received, stranger }

fn said(
  entries: [Gift],
  adults: customs.Guests = 1,
  avoided: List<Yen> = [4],
  keeps_notes_odd: Bool = false,
) -> Text {
  question = asking(:wedding, adults)
  answer = advice.advise(entries, avoided, question, :halfway, keeps_notes_odd)
  reasons(answer, question, :halfway)
}

test "each kind of evidence has its sentence" {
  theirs = received(mori, :wedding, 30_000, adults: 1)
  expect said([])
    == "Nothing in your ledger compares. The going rate is ¥10,000, plus ¥20,000 to seat 1 adult."
  expect said([theirs]) == "What they gave you points to ¥30,000."
  expect said([given(mori, :wedding, 10_000)]) == "What you gave them before points to ¥30,000."
  expect said([theirs, given(brother, :wedding, 10_000)])
    == "What they gave you and what you gave their siblings both point to ¥30,000."
  expect said([given(stranger, :wedding, 10_000)])
    == "Gifts with others who are related in the same way point to ¥30,000."
}

test "each step away from the balance is explained" {
  expect said([received(mori, :wedding, 50_000, adults: 2)], adults: 0)
    == "What they gave you points to about ¥16,700. The nearest fitting amount is ¥15,000."
  expect said([received(mori, :wedding, 10_000, adults: 2)], adults: 2)
    == "What they gave you points to ¥10,000. That wouldn't cover your seats, which cost about ¥40,000. "
      + "You avoid 4, so ¥40,000 goes up to ¥50,000."
}

fn said_if_kept_odd(theirs: Yen, avoided: List<Yen>) -> Text {
  said([received(mori, :wedding, theirs, adults: 1)], avoided: avoided, keeps_notes_odd: true)
}

test "an added note is explained last, after the steps to the amount before it" {
  expect said_if_kept_odd(21_500, [4])
    == "What they gave you points to ¥21,500. The nearest fitting amount is ¥20,000. "
      + "¥20,000 would split in two, so it goes up to ¥30,000."
  expect said_if_kept_odd(24_000, [4])
    == "What they gave you points to ¥24,000. You avoid 4, so ¥24,000 goes down to ¥20,000. "
      + "¥20,000 would split in two, so it goes up to ¥30,000."
}

test "a note that the list rules out is explained by the number that does so" {
  expect said_if_kept_odd(80_000, [4, 6, 9])
    == "What they gave you points to ¥80,000. "
      + "The notes stay even, since one more would make ¥90,000, and you avoid 9."
  expect said_if_kept_odd(20_000, [4, 30_000])
    == "What they gave you points to ¥20,000. "
      + "The notes stay even, since one more would make ¥30,000, and you avoid 30,000."
}

test roughly {
  0      => "¥0"
  999    => "¥999"
  1_000  => "¥1,000"
  1_049  => "about ¥1,000"
  1_050  => "about ¥1,100"
  33_300 => "¥33,300"
  99_950 => "about ¥100,000"
}

test "the sides and the balance are rounded only as they're shown" {
  // Halfway between the sides as they're shown would be ¥24,950, which goes up to ¥25,000.
  expect said([
    received(mori, :wedding, 20_020, adults: 1),
    given(brother, :wedding, 29_860, adults: 1),
  ])
    == "What they gave you points to about ¥20,000, and what you gave their siblings to about ¥29,900. "
      + "Halfway is about ¥24,900. The nearest fitting amount is ¥20,000."

  // From ¥25,000 the tie would go up to ¥30,000.
  expect said([received(mori, :wedding, 24_999, adults: 1)])
    == "What they gave you points to about ¥25,000. The nearest fitting amount is ¥20,000."
}

expect describe(Party { adults: 2, children: 1 }) == "2 adults and 1 child"

expect [-2, -1, 0, 1].map(days => deadline(days))
  == ["2 days late", "1 day late", "Due today", "1 day left"]

test "a return's size is explained by the rule that gave it" {
  book = Ledger()
  expect [10_000, 40_000, 90_000].map(
    n => basis(returns.suggest(book, received(mori, :birth, n)), book)
  )
    == [
      "Half of their gift",
      "Between a third and a half of their gift",
      "A third, since their gift was large",
    ]
}
