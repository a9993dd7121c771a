// Sums of money: which ones look right in an envelope, and which ones a household avoids.
import unicode

// This is the most that can be written on an envelope without the character for a hundred million.
pub const max_yen = 99_999_999
pub const smallest_note = 1_000
pub const largest_note = 10_000

pub type Yen = Int where 1 <= it <= max_yen, "Enter a whole number of yen, from 1 to 99,999,999."

// Which way to go when two amounts are equally near.
pub type Tie = up | down

// Cash goes in as notes, in round figures: 1 to 9 with zeros after it, or 15 with zeros after it.
pub const cash_amounts: List<Yen> = multiples([1_000, 10_000, 100_000, 1_000_000, 10_000_000])
  + [15_000, 150_000, 1_500_000, 15_000_000]

// A return gift is bought in a shop, where the prices come in finer steps.
pub const shop_amounts: List<Yen> =
  multiples([100]) + cash_amounts + [1_500, 2_500, 3_500, 12_000, 25_000, 35_000]

fn multiples(units: [Int]) -> List<Yen> {
  var amounts = List<Yen>()
  for unit in units {
    for times in 1..=9 { amounts.push(times * unit) }
  }

  amounts
}

// A small number is avoided wherever its digits appear, so 4 rules out 4,000, 14,000 and 40,000. A
// number that is large enough to be a gift rules out just that amount.
pub fn rules_out(number: Int, amount: Int) -> Bool {
  amount == number or (number < smallest_note and "{amount}".contains("{number}"))
}

pub fn is_allowed(amount: Int, avoided: [Yen]) -> Bool {
  claim result == (every number in avoided {
    amount != number and (number >= 1_000 or not "{amount}".contains("{number}"))
  })

  not avoided.any(number => rules_out(number, amount))
}

// An amount that the household avoids, and the first number on its list that says so.
pub data RuledOut { amount: Yen, number: Yen }

pub fn RuledOut.of(amount: Yen, avoided: [Yen]) -> RuledOut? {
  claim (result is none) == is_allowed(amount, avoided)

  RuledOut { amount, number: try avoided.first_where(number => rules_out(number, amount)) }
}

// Every amount that the page suggests is chosen here.
pub fn nearest_allowed(target: Int, choices: [Yen], avoided: [Yen], tie: Tie) -> Yen? {
  claim (result is none) == (every choice in choices { not is_allowed(choice, avoided) })
  claim if result is some(amount) { choices.has(amount) and is_allowed(amount, avoided) }
  claim if result is some(amount) {
    every choice in choices {
      not is_allowed(choice, avoided) or (amount - target).abs() <= (choice - target).abs()
    }
  }

  claim if result is some(amount) {
    every choice in choices {
      if is_allowed(choice, avoided) and (amount - target).abs() == (choice - target).abs() {
        if tie == :up { amount >= choice } else { amount <= choice }
      }
    }
  }

  choices
    .filter(choice => is_allowed(choice, avoided))
    .min_by(choice => ((choice - target).abs(), if tie == :up { -choice } else { choice }))
}

pub fn yen(amount: Int) -> Text { "¥{amount.with_commas()}" }

// Reads 30000, ¥30,000 or the same at full width.
pub fn read_figure(typed: Str) -> Yen? { whole_number(without_yen_signs(typed)) }

// Reads a figure, or whole 万, 千 or both, as in 3万, 5千円 or 1万5千.
pub fn read_yen(typed: Str) -> Yen? {
  plain = without_yen_signs(typed)
  whole_number(plain) else in_units(plain)
}

// A sign for yen becomes a space, which only the ends may have.
fn without_yen_signs(typed: Str) -> Text {
  unicode.nfkc(typed).replace("¥", " ").replace("円", " ").trim()
}

// A misplaced comma may mean a missing zero, so that is refused.
fn whole_number(figure: Str) -> Yen? {
  amount = try Yen.of(try figure.replace(",", "").to_int())
  if figure.has(',') and figure != amount.with_commas() { none } else { amount }
}

fn in_units(plain: Str) -> Yen? {
  (first, some(rest)) =
    plain.cut_text("万") else return Yen.of(1_000 * try whole_number(try plain.strip_suffix("千")))

  thousands = match rest {
    "" => 0
    else => try (try rest.strip_suffix("千")).parse_digits(10)
  }

  if thousands > 9 { none } else { Yen.of(10_000 * try whole_number(first) + 1_000 * thousands) }
}
