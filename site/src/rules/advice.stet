// Turns the precedents into one amount.
import ./amounts {
  RuledOut, Tie, Yen, cash_amounts, is_allowed, largest_note, nearest_allowed, smallest_note,
}
import ./customs { going_rate, meal_cost }
import ./gifts { Gift }
import ./precedents { Precedent, Question, average_worth }

// What to do when repaying a family and keeping level with their siblings pull in different ways.
pub table Lean | label: Str {
  repay        | "Match their gift"
  halfway      | "Halfway"
  level        | "Match the siblings"
}

pub data Evidence {
  from_them: List<Precedent>,
  to_siblings: List<Precedent>,
  // These are only looked for when the other two lists are empty.
  with_others: List<Precedent>,
  // What the first two lists come to. Each is none if its list is empty.
  their_average: Int?,
  siblings_average: Int?,
}

// What came of keeping the notes odd. The amount in each case has the extra note.
pub type ExtraNote = not_needed | added(Yen) | ruled_out(RuledOut)

// The fields follow the steps from the precedents to the amount.
pub data Advice {
  evidence: Evidence,
  // What the precedents come to, or what custom says if there are none.
  balance: Int,
  meals: Int,
  // The amount that would have been nearest but for the household's list.
  passed_over: RuledOut?,
  // The nearest that the list allows. It's none if that leaves nothing to cover the meals.
  fitting: Yen?,
  extra_note: ExtraNote,
}

// What goes in the envelope.
pub fn Advice.amount(self) -> Yen? {
  if @extra_note is :added(odd) { odd } else { @fitting }
}

pub fn Evidence.all(self) -> List<Precedent> { @from_them + @to_siblings + @with_others }

pub fn advise(
  entries: [Gift],
  avoided: [Yen],
  question: Question,
  lean: Lean,
  keeps_notes_odd: Bool = false,
) -> Advice {
  claim if result.amount() is some(amount) {
    is_allowed(amount, avoided) and not avoided.has(amount)
  }

  // It can be paid in notes, and the hosts are never out of pocket for the meals.
  claim if result.amount() is some(amount) {
    amount % 1_000 == 0 and amount >= meal_cost(question.occasion, question.party)
  }

  // Until a note is added, no round amount that the household allows is nearer to the balance.
  claim if not (keeps_notes_odd and question.occasion == :wedding) {
    result.amount() == result.fitting
  }

  claim if result.fitting is some(amount) {
    every other in cash_amounts {
      other < result.meals
        or not is_allowed(other, avoided)
        or (amount - result.balance).abs() <= (other - result.balance).abs()
    }
  }

  // Only the list can leave her with a small pile of notes that the relatives could halve.
  claim if keeps_notes_odd and question.occasion == :wedding and result.amount() is some(amount) {
    amount >= 100_000 or amount % 20_000 != 0 or not is_allowed(amount + 10_000, avoided)
  }

  // It's a figure that custom or a precedent vouches for.
  claim if result.amount() is some(amount) {
    cash_amounts.has(amount) or any it in result.evidence.all() { it.gift.amount == amount }
  }

  claim result.evidence.their_average == average_worth(result.evidence.from_them)
  claim result.evidence.siblings_average == average_worth(result.evidence.to_siblings)
  claim if result.evidence.their_average is some(theirs)
      and result.evidence.siblings_average is some(siblings) {
    min(theirs, siblings) <= result.balance <= max(theirs, siblings)
  }

  claim if result.amount() is none {
    every amount in cash_amounts { amount < result.meals or not is_allowed(amount, avoided) }
  }

  claim result.meals == meal_cost(question.occasion, question.party)
  claim every it in result.evidence.all() { entries.has(it.gift) }

  evidence = gather(entries, question)
  meals = meal_cost(question.occasion, question.party)
  balance = weigh(evidence, lean) else going_rate(question.occasion, question.relation) + meals
  choices = choices_for(evidence, meals)

  // Too much at a time of sorrow suggests that more sorrow is on its way.
  tie: Tie = if question.occasion.mood == :celebration { :up } else { :down }
  fitting = nearest_allowed(balance, choices, avoided, tie)
  passed_over = if nearest_allowed(balance, choices, [], tie) is some(nearest) {
    RuledOut.of(nearest, avoided)
  } else {
    none
  }

  extra_note = if keeps_notes_odd and question.occasion == :wedding {
    extra_note_for(fitting, avoided)
  } else {
    ExtraNote.not_needed
  }

  Advice { evidence, balance, meals, passed_over, fitting, extra_note }
}

fn extra_note_for(fitting: Yen?, avoided: [Yen]) -> ExtraNote {
  even = fitting else return :not_needed
  if not splits_in_two(even) { return :not_needed }
  odd = even + largest_note
  if RuledOut.of(odd, avoided) is some(why) { :ruled_out(why) } else { :added(odd) }
}

// From ¥100,000 up, nobody minds an even number of notes.
fn splits_in_two(amount: Yen) -> Bool { amount < 100_000 and amount % (2 * largest_note) == 0 }

fn gather(entries: [Gift], question: Question) -> Evidence {
  from_them = precedents.find(entries, question, :from_them)
  to_siblings = precedents.find(entries, question, :to_siblings)
  var with_others = List<Precedent>()
  if from_them.is_empty() and to_siblings.is_empty() {
    with_others = precedents.find(entries, question, :with_others)
  }

  Evidence {
    from_them,
    to_siblings,
    with_others,
    their_average: average_worth(from_them),
    siblings_average: average_worth(to_siblings),
  }
}

fn weigh(evidence: Evidence, lean: Lean) -> Int? {
  match (evidence.their_average, evidence.siblings_average) {
    (some(theirs), some(siblings)) => between(theirs, siblings, lean)
    (some(only), none) | (none, some(only)) => only
    (none, none) => average_worth(evidence.with_others)
  }
}

fn between(theirs: Int, siblings: Int, lean: Lean) -> Int {
  claim min(theirs, siblings) <= result <= max(theirs, siblings)

  match lean {
    :repay => theirs
    :halfway => (theirs + siblings) / 2
    :level => siblings
  }
}

// An amount that has already passed between these families is as proper as a round one.
fn choices_for(evidence: Evidence, meals: Int) -> List<Yen> {
  claim every amount in result { amount % 1_000 == 0 and amount >= meals }
  claim every amount in cash_amounts { amount < meals or result.has(amount) }
  claim every amount in result {
    cash_amounts.has(amount) or any it in evidence.all() { it.gift.amount == amount }
  }

  prove every amount in cash_amounts { amount % smallest_note == 0 }
  used = evidence.all().map(it => it.gift.amount)
  (cash_amounts + used).filter(amount => amount % smallest_note == 0 and amount >= meals)
}

// A celebration gets just the same advice if every condolence gift is struck out of the ledger.
pub proof fn condolences_never_guide_a_celebration(
  entries: [Gift],
  avoided: [Yen],
  question: Question,
  lean: Lean,
  keeps_notes_odd: Bool,
) {
  require question.occasion is not (:funeral | :memorial)

  spec others = entries.filter(gift => gift.occasion is not (:funeral | :memorial))
  claim advise(entries, avoided, question, lean, keeps_notes_odd)
    == advise(others, avoided, question, lean, keeps_notes_odd)

  precedents.condolences_are_never_comparable(entries, question, :from_them)
  precedents.condolences_are_never_comparable(entries, question, :to_siblings)
  precedents.condolences_are_never_comparable(entries, question, :with_others)
}

// Keeping the notes odd adds one note to four amounts at a wedding, and does nothing else.
pub proof fn odd_notes_change_only_the_amount(
  entries: [Gift],
  avoided: [Yen],
  question: Question,
  lean: Lean,
) {
  spec unticked = advise(entries, avoided, question, lean, keeps_notes_odd: false)
  spec ticked = advise(entries, avoided, question, lean, keeps_notes_odd: true)
  claim if question.occasion == :wedding
      and unticked.amount() is some(even)
      and even is (20_000 | 40_000 | 60_000 | 80_000)
      and is_allowed(even + 10_000, avoided) {
    ticked.amount() is some(odd) and odd == even + 10_000
  } else {
    ticked.amount() == unticked.amount()
  }

  claim ticked.fitting == unticked.amount()
  claim unticked == Advice { ..ticked, extra_note: :not_needed }
  claim if question.occasion != :wedding { ticked == unticked }
}
