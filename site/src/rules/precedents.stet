// Finds the gifts in a ledger that bear on a new occasion, and what each is worth as a guide.
import ./customs { Occasion, Party, Relation, going_rate, meal_cost }
import ./gifts { FamilyId, Gift }

// Older gifts say less about what is expected now.
pub const max_per_source = 3

pub data Question {
  // This is none for a family that isn't in the ledger yet.
  family: FamilyId?,
  // The family is one of these, since its elder children set the amount for the younger.
  siblings: List<FamilyId>,
  relation: Relation,
  occasion: Occasion,
  party: Party,
}

pub type Source = from_them | to_siblings | with_others

// `worth` is what the gift would have been at this occasion, with this party.
pub data Precedent { gift: Gift, worth: Int }

pub fn source_of(gift: Gift, question: Question) -> Source? {
  if gift.direction == :received and gift.family == question.family { return :from_them }
  if gift.relation != question.relation { return none }
  if gift.direction == :given and question.siblings.has(gift.family) { return :to_siblings }
  if gift.occasion == question.occasion { :with_others } else { none }
}

pub fn can_guide(earlier: Occasion, occasion: Occasion) -> Bool {
  claim if occasion is not (:funeral | :memorial) and earlier is (:funeral | :memorial) {
    not result
  }

  claim if occasion is (:funeral | :memorial) { result == (earlier is (:funeral | :memorial)) }
  claim if earlier == occasion { result }

  earlier.mood == occasion.mood
}

// The latest gifts at the same kind of occasion or, if there are none, at others in the same mood.
pub fn find(entries: [Gift], question: Question, source: Source) -> List<Precedent> {
  claim every it in result {
    entries.has(it.gift)
      and source_of(it.gift, question) == source
      and can_guide(it.gift.occasion, question.occasion)
  }

  claim result.is_empty() == (every gift in entries {
    source_of(gift, question) != source or not can_guide(gift.occasion, question.occasion)
  })

  claim result.size <= 3
  claim every it in result { it.worth == worth(it.gift, question) }

  latest(comparable(entries, question, source), question)
}

pub fn comparable(entries: [Gift], question: Question, source: Source) -> List<Gift> {
  entries.filter(gift => {
    source_of(gift, question) == source and can_guide(gift.occasion, question.occasion)
  })
}

fn latest(take found: List<Gift>, question: Question) -> List<Precedent> {
  if found.any(gift => gift.occasion == question.occasion) {
    found.retain(gift => gift.occasion == question.occasion)
  }

  found.sort_by(gift => -Int(gift.date.day_number()))
  found.truncate(max_per_source)
  found.map(gift => Precedent { gift, worth: worth(gift, question) })
}

// The gifts that would have been looked at, had they been made in the same mood.
pub fn left_out(entries: [Gift], question: Question) -> List<Gift> {
  entries.filter(gift => {
    source_of(gift, question) is some(:from_them | :to_siblings)
      and not can_guide(gift.occasion, question.occasion)
  })
}

// Takes the meals out of an earlier gift, scales the rest by the going rates, and puts in the meals
// that will be eaten this time.
pub fn worth(gift: Gift, question: Question) -> Int {
  claim result >= 0
  claim if gift.occasion == question.occasion and gift.party == question.party {
    result == gift.amount
  }

  // Taking out its seats never leaves less than a third of a gift, before any scaling.
  claim if gift.occasion == question.occasion { result >= gift.amount / 3 }
  claim if gift.occasion != question.occasion {
    result - meal_cost(question.occasion, question.party)
      >= gift.amount / 3 * going_rate(question.occasion, question.relation)
        / going_rate(gift.occasion, question.relation)
  }

  meals_then = meal_cost(gift.occasion, gift.party)
  meals_now = meal_cost(question.occasion, question.party)

  // However little was left over from the meals, someone who stays away still sends a third.
  least = gift.amount / 3
  if gift.occasion == question.occasion { return max(gift.amount - meals_then + meals_now, least) }

  rate_then = going_rate(gift.occasion, question.relation)
  rate_now = going_rate(question.occasion, question.relation)
  max(gift.amount - meals_then, least) * rate_now / rate_then + meals_now
}

pub fn average_worth(found: [Precedent]) -> Int? {
  claim (result is none) == found.is_empty()
  claim if result is some(average) {
    (found.sum(it => it.worth) - average * found.size).abs() < found.size
  }

  if found.is_empty() { none } else { found.sum(it => it.worth) / found.size }
}

// Bringing more people never makes an earlier gift count for less.
pub proof fn more_seats_never_lower_a_precedent(gift: Gift, question: Question, larger: Party) {
  require larger.adults >= question.party.adults and larger.children >= question.party.children

  claim worth(gift, Question { ..question, party: larger }) >= worth(gift, question)
}

pub proof fn condolences_are_never_comparable(entries: [Gift], question: Question, source: Source) {
  require question.occasion is not (:funeral | :memorial)

  spec others = entries.filter(gift => gift.occasion is not (:funeral | :memorial))
  claim identical(comparable(entries, question, source), comparable(others, question, source))

  if entries.size > 0 {
    condolences_are_never_comparable(entries[..entries.size - 1], question, source)
  }
}
