import ./customs { Occasion }
import ./helpers { asking, brother, given, mori, received, stranger }

fn advice_for(
  entries: [Gift],
  occasion: Occasion,
  adults: customs.Guests = 0,
  lean: Lean = :halfway,
  avoided: List<Yen> = [4, 6, 9],
  keeps_notes_odd: Bool = false,
) -> Advice {
  advise(entries, avoided, asking(occasion, adults), lean, keeps_notes_odd)
}

test "an empty ledger gets the going rate" {
  expect advice_for([], :wedding, adults: 2).amount() == 50_000
  expect advice_for([], :school).amount() == 5_000
}

test "their gift is balanced against their siblings', however many of those there are" {
  entries = [
    received(mori, :birth, 30_000),
    given(brother, :birth, 5_000),
    given(brother, :birth, 15_000),
    given(stranger, :birth, 100_000),
  ]
  expect Lean.all.map(lean => advice_for(entries, :birth, lean: lean).amount() else 0)
    == [30_000, 20_000, 10_000]
}

test "other families count only when there's nothing closer" {
  others = [given(stranger, :birth, 20_000), received(stranger, :birth, 10_000)]
  expect advice_for(others, :birth).amount() == 15_000
  expect advice_for(others + [given(brother, :birth, 7_000)], :birth).amount() == 7_000
}

test "an avoided amount gives way upward for joy, and downward for sorrow" {
  birth = advice_for([received(mori, :birth, 40_000)], :birth)
  expect (birth.passed_over?.amount, birth.amount()) == (some(40_000), some(50_000))
  expect advice_for([received(mori, :funeral, 40_000)], :funeral).amount() == 30_000
}

test "an unusual amount is matched if it can be paid in notes" {
  expect advice_for([given(brother, :birth, 120_000)], :birth).amount() == 120_000
  expect advice_for([given(brother, :birth, 11_111)], :birth).amount() == 10_000
}

test "a small gift long ago doesn't leave the hosts paying for the meals" {
  advice = advice_for([received(mori, :wedding, 10_000, adults: 2)], :wedding, adults: 2)
  expect (advice.balance, advice.meals, advice.amount()) == (10_000, 40_000, some(50_000))
}

test "a large condolence gift does nothing to a wedding" {
  advice = advice_for([received(mori, :funeral, 500_000)], :wedding, adults: 1)
  expect advice.amount() == 30_000 and advice.evidence.all().is_empty()
}

// The amount for a wedding with the notes kept odd, where the only precedent is their gift.
fn kept_odd(theirs: Yen, avoided: List<Yen>) -> Yen? {
  entries = [received(mori, :wedding, theirs)]
  advice_for(entries, :wedding, avoided: avoided, keeps_notes_odd: true).amount()
}

test "only an even number of ¥10,000 notes, below ¥100,000, gets one more" {
  for thousands in 1..=220 {
    theirs = thousands * 1_000
    added = if thousands is (20 | 40 | 60 | 80) { 10_000 } else { 0 }
    expect kept_odd(theirs, []) == theirs + added
  }
}

test "no note is added if the list rules out the amount that it would make" {
  expect kept_odd(80_000, [4, 6, 9]) == 80_000
  expect kept_odd(20_000, [3]) == 20_000
  expect kept_odd(20_000, [30_000]) == 20_000
  expect kept_odd(20_000, [3_000]) == 30_000
}

test "the note is added after the list has moved the amount" {
  expect kept_odd(30_000, [3]) == 50_000
  expect kept_odd(20_000, [2]) == 15_000
  expect kept_odd(20_000, [1, 2, 3, 4, 5, 6, 7, 8, 9]) is none
}

test "only a wedding's notes are kept odd" {
  for occasion in Occasion.all {
    advice = advice_for([received(mori, occasion, 20_000)], occasion, keeps_notes_odd: true)
    expect advice.amount() == (if occasion == :wedding { 30_000 } else { 20_000 })
  }
}

test "the notes are kept odd when matching either side, or going by others' gifts" {
  sides = [received(mori, :wedding, 20_000), given(brother, :wedding, 60_000)]
  expect Lean.all.map(lean => {
    advice_for(sides, :wedding, lean: lean, avoided: [], keeps_notes_odd: true).amount() else 0
  }) == [30_000, 50_000, 70_000]

  others = [given(stranger, :wedding, 20_000)]
  expect advice_for(others, :wedding, keeps_notes_odd: true).amount() == 30_000
}

test "there's always an amount while the list is the usual one" (
  entries: List<Gift>,
  question: Question,
  lean: Lean,
  keeps_notes_odd: Bool,
) {
  expect advise(entries, [4, 6, 9], question, lean, keeps_notes_odd).amount() is not none
}
