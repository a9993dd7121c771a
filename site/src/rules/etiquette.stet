// How an envelope is tied, inscribed and filled.
import ./amounts { Yen, yen }
import ./customs { Occasion }
import ./glyphs { Glyph }

// A bow can be tied again and again, so it's only for what one would welcome twice.
pub type Knot = bow | fixed

pub table Cord | label: Str {
  red          | "Red and white"
  gold         | "Gold and red"
  black        | "Black and white"
}

pub data Wrapping { knot: Knot, cord: Cord, inscription: List<Glyph>, reading: Text }

pub fn wrapping(occasion: Occasion) -> Wrapping {
  claim (result.cord == :black) == (occasion.mood == :condolence)
  claim if occasion is (:wedding | :illness | :funeral | :memorial) { result.knot == :fixed }

  match occasion {
    :wedding => Wrapping {
      knot: :fixed,
      cord: :gold,
      inscription: [:long_life],
      reading: "kotobuki",
    }
    :illness => Wrapping {
      knot: :fixed,
      cord: :red,
      inscription: [:honorable, :see, :dance],
      reading: "omimai",
    }
    :funeral => Wrapping {
      knot: :fixed,
      cord: :black,
      inscription: [:honorable, :incense, :rite],
      reading: "okōden",
    }
    :memorial => Wrapping {
      knot: :fixed,
      cord: :black,
      inscription: [:honorable, :buddha, :in_front],
      reading: "gobutsuzen",
    }
    else => Wrapping {
      knot: :bow,
      cord: :red,
      inscription: [:honorable, :celebrate],
      reading: "oiwai",
    }
  }
}

// The amount for the inner envelope, in the formal numerals that a stroke of the pen can't alter.
pub fn formal_amount(amount: Yen) -> List<Glyph> {
  var written: List<Glyph> = [:money]
  if amount >= 10_000 { written += four_digits(amount / 10_000) + [:myriad] }
  written + four_digits(amount % 10_000) + [:yen]
}

const digits: List<Glyph> = [:one, :two, :three, :four, :five, :six, :seven, :eight, :nine]
const places: List<(Int, Glyph?)> = [(1_000, :thousand), (100, :hundred), (10, :ten), (1, none)]

fn four_digits(number: Int) -> List<Glyph> {
  var written = List<Glyph>()
  for (place, sign) in places {
    digit = number / place % 10
    if digit == 0 { continue }

    // Ten and a hundred are written without a one in front.
    if digit > 1 or place is (1 | 1_000) { written.push(digits[digit - 1]) }
    if sign is some(glyph) { written.push(glyph) }
  }

  written
}

pub data Notes { value: Int, count: Int }

// The fewest banknotes that make an amount.
pub fn notes_for(amount: Yen) -> List<Notes> {
  claim if amount % 1_000 == 0 { result.sum(notes => notes.value * notes.count) == amount }

  var found = List<Notes>()
  if amount >= 10_000 { found.push(Notes { value: 10_000, count: amount / 10_000 }) }
  if amount % 10_000 >= 5_000 { found.push(Notes { value: 5_000, count: 1 }) }
  if amount % 5_000 >= 1_000 {
    found.push(Notes { value: 1_000, count: amount % 5_000 / 1_000 })
  }

  found
}

// New notes show that one has looked forward to the day, which is wrong for an illness or a death.
pub fn describe_notes(amount: Yen, occasion: Occasion) -> Text {
  counted = notes_for(amount).map(notes => "{notes.count} × {yen(notes.value)}").join(" + ")
  "{counted}, {if occasion.mood == :celebration { "crisp and new" } else { "clean but not new" }}"
}

// After an illness or a death, one sends something that gets used up, so that nothing lingers.
pub fn return_idea(occasion: Occasion, budget: Int) -> Str {
  if budget >= 10_000 { return "A gift catalog lets them choose." }
  match occasion.mood {
    :celebration => "Good towels or a box of sweets would suit."
    :sympathy => "Soap or sweets would suit, since they get used up."
    :condolence => "Tea or nori would suit, since they get used up."
  }
}
