// README.md's six steps, written out plainly and compared with the advice. Of the code's own
// functions, this uses only the table of going rates.
import time { Date }
import ./advice { Lean, advise }
import ./amounts { Yen }
import ./customs { Occasion, Party, Relation, going_rate }
import ./gifts { Direction, FamilyId, Gift }
import ./precedents { Question }

// With few values of each thing, the gifts often compare, and their dates and amounts often tie.
type Kin = them | their_brother | stranger
type Few = Int where 0 <= it <= 2
type Month = Int where 1 <= it <= 6

table Sum  | yen: Yen {
  token    | 3_000
  usual    | 10_000
  odd      | 11_111
  unusual  | 22_000
  unlucky  | 40_000
  generous | 70_000
}

table Number | yen: Yen {
  one        | 1
  four       | 4
  five       | 5
  exact      | 20_000
}

data Past {
  kin: Kin,
  is_cousin: Bool,
  direction: Direction,
  // None stands for the occasion that's asked about, so that half of the gifts are at that one.
  occasion: Occasion?,
  month: Month,
  sum: Sum,
  adults: Few,
  children: Few,
}

fn gift_of(past: Past, asked: Occasion) -> Gift {
  Gift {
    family: FamilyId(Int(past.kin)),
    relation: if past.is_cousin { :cousin } else { :niece },
    direction: past.direction,
    occasion: past.occasion else asked,
    date: Date.of(2020, past.month, 1) else panic("every month has a first"),
    amount: past.sum.yen,
    party: Party { adults: past.adults, children: past.children },
  }
}

const them = FamilyId(Int(Kin.them))
const their_brother = FamilyId(Int(Kin.their_brother))

table mood_of(occasion: Occasion) -> Str {
  :funeral or :memorial => "condolence"
  :illness              => "get-well"
  else                  => "celebration"
}

fn seats(occasion: Occasion, party: Party) -> Int {
  match occasion {
    :wedding => 20_000 * party.adults + 5_000 * party.children
    :memorial => 5_000 * party.adults + 3_000 * party.children
    else => 0
  }
}

fn latest_three(side: [Gift], occasion: Occasion) -> List<Gift> {
  same = side.filter(gift => gift.occasion == occasion)
  alike = side.filter(gift => mood_of(gift.occasion) == mood_of(occasion))
  newest_first =
    (if same.is_empty() { alike } else { same }).sorted_by(gift => 12 - gift.date.month)
  newest_first[..min(3, newest_first.size)]
}

fn counts_as(gift: Gift, occasion: Occasion, party: Party) -> Int {
  bare = gift.amount - seats(gift.occasion, gift.party)
  if gift.occasion == occasion { return max(bare + seats(occasion, party), gift.amount / 3) }
  scaled =
    max(bare, gift.amount / 3) * going_rate(occasion, :cousin) / going_rate(gift.occasion, :cousin)
  scaled + seats(occasion, party)
}

fn average(side: [Gift], occasion: Occasion, party: Party) -> Int {
  side.sum(gift => counts_as(gift, occasion, party)) / side.size
}

fn round_figures() -> List<Int> {
  var figures = List<Int>()
  for zeros in 3..=7 {
    for digit in 1..=9 { figures.push(digit * 10.pow(zeros)) }
    if zeros < 7 { figures.push(15 * 10.pow(zeros)) }
  }

  figures
}

fn is_avoided(amount: Int, list: [Yen]) -> Bool {
  list.any(number => if number < 1_000 {
    "{amount}".contains("{number}")
  } else {
    amount == number
  })
}

data Plain { precedents: List<Gift>, balance: Int, amount: Int? }

fn plain_advice(
  ledger: [Gift],
  list: [Yen],
  occasion: Occasion,
  party: Party,
  lean: Lean,
  is_ticked: Bool,
) -> Plain {
  cousins = ledger.filter(gift => gift.relation == :cousin)
  got = ledger.filter(gift => gift.direction == :received and gift.family == them)
  gave = cousins.filter(gift => gift.direction == :given and [them, their_brother].has(gift.family))
  theirs = latest_three(got, occasion)
  ours = latest_three(gave, occasion)

  var precedents = theirs + ours
  if precedents.is_empty() {
    precedents = latest_three(cousins.filter(gift => gift.occasion == occasion), occasion)
  }

  balance = if precedents.is_empty() {
    going_rate(occasion, :cousin) + seats(occasion, party)
  } else if theirs.is_empty() or ours.is_empty() {
    average(precedents, occasion, party)
  } else {
    (repay, level) = (average(theirs, occasion, party), average(ours, occasion, party))
    match lean {
      :repay => repay
      :halfway => (repay + level) / 2
      :level => level
    }
  }

  var best: Int? = none
  for amount in (round_figures() + precedents.map(gift => Int(gift.amount))).sorted() {
    if amount % 1_000 != 0 or amount < seats(occasion, party) or is_avoided(amount, list) {
      continue
    }

    gain = best.map(lower => (lower - balance).abs() - (amount - balance).abs()) else 1
    if gain > 0 or (gain == 0 and mood_of(occasion) == "celebration") { best = amount }
  }

  if is_ticked and occasion == :wedding {
    for (even, odd) in [(20_000, 30_000), (40_000, 50_000), (60_000, 70_000), (80_000, 90_000)] {
      if best == even and not is_avoided(odd, list) { best = odd }
    }
  }

  Plain { precedents, balance, amount: best }
}

test "the advice is what README.md's steps give" (
  history: List<Past>,
  numbers: List<Number>,
  adults: Few,
  children: Few,
) {
  list = numbers.map(number => number.yen)
  party = Party { adults, children }
  for occasion in Occasion.all {
    ledger = history.map(past => gift_of(past, occasion))
    question = Question {
      family: them,
      siblings: [them, their_brother],
      relation: :cousin,
      occasion,
      party,
    }

    for lean in Lean.all {
      for is_ticked in [false, true] {
        answer = advise(ledger, list, question, lean, keeps_notes_odd: is_ticked)
        expect plain_advice(ledger, list, occasion, party, lean, is_ticked) == Plain {
          precedents: answer.evidence.all().map(it => it.gift),
          balance: answer.balance,
          amount: answer.amount().map(amount => Int(amount)),
        }
      }
    }
  }
}

expect amounts.cash_amounts.map(amount => Int(amount)).sorted() == round_figures().sorted()
