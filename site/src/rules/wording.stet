// The words that describe a gift, or explain a suggestion.
import ./advice { Advice, Lean }
import ./amounts { RuledOut, Yen, rules_out, shop_amounts, smallest_note, yen }
import ./backup { Flaw }
import ./customs { Party, going_rate }
import ./gifts { Gift, calls_for_return }
import ./grid { separators_in_a_gift }
import ./ledger { Ledger }
import ./precedents { Precedent, Question }
import ./returns { Suggestion }
import ./sheet { Column, Unreadable }

// A figure that the advice has worked out, which is more exact than any custom.
pub fn roughly(figure: Int, sign: Str = "¥") -> Text {
  shown = rounded(figure)
  "{if shown == figure { "" } else { "about " }}{sign}{shown.with_commas()}"
}

fn rounded(figure: Int) -> Int {
  claim if figure < 1_000 {
    result == figure
  } else {
    result % 100 == 0 and -50 < result - figure <= 50
  }

  if figure < 1_000 { figure } else { (figure + 50) / 100 * 100 }
}

pub fn describe(party: Party) -> Text {
  adults = party.adults.with_noun("adult", "adults")
  children = party.children.with_noun("child", "children")
  if party.size() == 0 { return "no seats" }
  if party.children == 0 { return adults }
  if party.adults == 0 { children } else { "{adults} and {children}" }
}

pub fn seats(gift: Gift) -> Text {
  "{describe(gift.party)}{if gift.are_seats_guessed { " (guessed)" } else { "" }}"
}

pub fn occasion_and_seats(gift: Gift) -> Text {
  label = gift.occasion.label
  if gift.was_thanked_at_table() or gift.are_seats_guessed {
    "{label}, {seats(gift)}"
  } else {
    label
  }
}

// Where a gift's return stands.
pub fn reply(gift: Gift) -> Text {
  match gift.reply {
    :returned(it) => "{if gift.direction == :received { "Sent" } else { "Got" }} {yen(it.amount)}"
    :waived => "Not needed"
    :open if gift.is_owed() => "Owed"
    :open if gift.was_thanked_at_table() => "At the meal"
    :open if calls_for_return(gift.occasion, gift.party) => "None noted"
    :open => "Thanks only"
  }
}

pub fn flaw(found: Flaw) -> Text {
  match found {
    :early_return(gift) =>
      "a return that's dated before its gift, the {yen(gift.amount)} of {gift.date}"
    :same_name(name) => "two families named {name}"
    :listed_twice(number) => "{number.with_commas()} twice among the numbers to avoid"
  }
}

pub fn unreadable(why: Unreadable) -> Text {
  match why {
    :empty => "There are no rows in that."
    :bad_quote_in_headings => "A quote among the headings isn't closed at its cell's end."
    :joined_headings => "A heading has a line break and {separators_in_a_gift} or more commas "
      + "or tabs, so a stray quote may have joined rows."
    :bad_headings(missing, repeated) => {
      var said = List<Text>()
      if not missing.is_empty() {
        said.push("The first row has no heading for {listed(missing)}.")
      }

      if not repeated.is_empty() {
        said.push("The first row has {listed(repeated)} more than once.")
      }

      said.join(" ")
    }
  }
}

pub fn listed(columns: [Column]) -> Text {
  labels = columns.map(it => Text(it.label))
  last = labels.size - 1
  if last < 1 { labels.join("") } else { "{labels[..last].join(", ")} and {labels[last]}" }
}

pub fn deadline(days_left: Int) -> Text {
  days = days_left.abs().with_noun("day", "days")
  if days_left == 0 { return "Due today" }
  if days_left < 0 { "{days} late" } else { "{days} left" }
}

pub fn basis(suggestion: Suggestion, book: Ledger) -> Text {
  rule = match suggestion.basis {
    :half => "Half of their gift"
    :third => "A third, since their gift was large"
    :between => "Between a third and a half of their gift"
    :same_as(other) => "What you sent {book.family(other.family).name} for the same gift"
  }

  if suggestion.amount is some(amount) and amount != suggestion.target {
    target = suggestion.target
    figure = if suggestion.basis is :same_as(_) { yen(target) } else { roughly(target) }
    return "{rule}, moved from {figure} to a fitting amount"
  }

  rule
}

// Examples of what a number on the household's list rules out.
pub fn effect_of(number: Yen) -> Text {
  if number >= smallest_note { return "Rules out exactly {yen(number)}" }
  hit = shop_amounts
    .filter(amount => amount >= smallest_note and rules_out(number, amount))
    .sorted()
  examples = if hit.is_empty() {
    [number * smallest_note]
  } else {
    hit[..min(hit.size, 3)].map(it => Int(it))
  }

  "Rules out {examples.map(it => yen(it)).join(", ")} and the like"
}

// What was given on the siblings' side may have gone to this very family, at an earlier occasion.
pub fn recipients(found: [Precedent], question: Question) -> Text {
  own = found.count(it => it.gift.family == question.family)
  if own == 0 { return "their siblings" }
  if own == found.size { "them before" } else { "them and their siblings" }
}

pub fn reasons(answer: Advice, question: Question, lean: Lean) -> Text {
  (weighing(answer, question, lean) + rounding(answer) + keeping_odd(answer)).join(" ")
}

fn weighing(answer: Advice, question: Question, lean: Lean) -> List<Text> {
  evidence = answer.evidence
  gave = "you gave {recipients(evidence.to_siblings, question)}"
  balance = roughly(answer.balance)
  match (evidence.their_average, evidence.siblings_average) {
    (some(theirs), some(siblings)) if theirs == siblings => [
      "What they gave you and what {gave} both point to {balance}.",
    ]
    (some(theirs), some(siblings)) => [
      "What they gave you points to {roughly(theirs)}, and what {gave} to {roughly(siblings)}.",
      if lean == :halfway { "Halfway is {balance}." } else { "You chose to match {balance}." },
    ]
    (some(_), none) => ["What they gave you points to {balance}."]
    (none, some(_)) => ["What {gave} points to {balance}."]
    (none, none) if not evidence.with_others.is_empty() => [
      "Gifts with others who are related in the same way point to {balance}.",
    ]
    (none, none) => ["Nothing in your ledger compares.", custom(answer, question)]
  }
}

fn custom(answer: Advice, question: Question) -> Text {
  rate = yen(going_rate(question.occasion, question.relation))
  if answer.meals == 0 { return "The going rate is {rate}." }
  "The going rate is {rate}, plus {yen(answer.meals)} to seat {describe(question.party)}."
}

fn rounding(answer: Advice) -> List<Text> {
  amount = answer.fitting else return []
  var said = List<Text>()
  if answer.balance < answer.meals {
    said.push("That wouldn't cover your seats, which cost about {yen(answer.meals)}.")
  }

  if answer.passed_over is some(RuledOut { amount: passed, number }) {
    way = if amount > passed { "up" } else { "down" }
    said.push("You avoid {number.with_commas()}, so {yen(passed)} goes {way} to {yen(amount)}.")
  } else if amount != answer.balance {
    said.push("The nearest fitting amount is {yen(amount)}.")
  }

  said
}

fn keeping_odd(answer: Advice) -> List<Text> {
  even = answer.fitting else return []
  match answer.extra_note {
    :not_needed => []
    :added(odd) => ["{yen(even)} would split in two, so it goes up to {yen(odd)}."]
    :ruled_out(RuledOut { amount: odd, number }) => {
      why = "one more would make {yen(odd)}, and you avoid {number.with_commas()}"
      ["The notes stay even, since {why}."]
    }
  }
}
