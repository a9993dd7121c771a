// What custom says about each kind of occasion. The figures are the middle of what etiquette books
// give, and they vary by region, so a household's own record always comes before them.
import json { Json }

pub type Mood = celebration | sympathy | condolence

// A seat is what a guest's meal costs the hosts, which the envelope is expected to cover.
pub table Occasion | label: Str         | mood: Mood   | adult_seat: Int | child_seat: Int {
  wedding          | "Wedding"          | :celebration | 20_000          | 5_000
  birth            | "Birth"            | :celebration | 0               | 0
  school           | "Starting school"  | :celebration | 0               | 0
  coming_of_age    | "Coming of age"    | :celebration | 0               | 0
  new_home         | "New home"         | :celebration | 0               | 0
  illness          | "Hospital stay"    | :sympathy    | 0               | 0
  funeral          | "Funeral"          | :condolence  | 0               | 0
  memorial         | "Memorial service" | :condolence  | 5_000           | 3_000
}

pub Occasion is Json

pub table Relation | label: Str {
  parent           | "Parent"
  child            | "Son or daughter"
  sibling          | "Brother or sister"
  grandparent      | "Grandparent"
  grandchild       | "Grandchild"
  aunt             | "Aunt or uncle"
  niece            | "Niece or nephew"
  cousin           | "Cousin"
  friend           | "Friend"
  colleague        | "Colleague"
  neighbor         | "Neighbor"
}

pub Relation is Json

pub const max_guests = 20

pub type Guests = Int where 0 <= it <= max_guests

// The people who came to the meal from the household that gave the envelope.
pub data Party { adults: Guests = 0, children: Guests = 0 }

pub fn Party.size(self) -> Int { @adults + @children }

pub fn Occasion.has_meal(self) -> Bool { @adult_seat > 0 }

pub fn Party.seated_at(self, occasion: Occasion) -> Party {
  if occasion.has_meal() { self } else { Party {} }
}

pub fn meal_cost(occasion: Occasion, party: Party) -> Int {
  claim (result == 0) == (party.size() == 0 or occasion is not (:wedding | :memorial))
  claim if occasion == :wedding { result == 20_000 * party.adults + 5_000 * party.children }
  claim if occasion == :memorial { result == 5_000 * party.adults + 3_000 * party.children }

  party.adults * occasion.adult_seat + party.children * occasion.child_seat
}

// How long there is to send a return gift, or none if custom only asks for thanks. A funeral's is
// sent in the month after the 49 days of mourning.
pub table days_to_return(occasion: Occasion) -> Int? {
  :wedding or :birth or :memorial => 30
  :new_home or :illness           => 60
  :funeral                        => 79
  :school or :coming_of_age       => none
}

// The usual gift from someone who doesn't stay for a meal.
pub fn going_rate(occasion: Occasion, relation: Relation) -> Int {
  claim 3_000 <= result <= 100_000

  1_000 * rates_in_thousands(relation)[Int(occasion)]
}

// Each row follows the order of Occasion, from a wedding to a memorial service.
table rates_in_thousands(relation: Relation) -> [Int; 8] {
  :parent      => [50, 30, 10, 10, 50, 10, 50, 30]
  :child       => [100, 50, 30, 30, 100, 10, 50, 30]
  :sibling     => [30, 20, 10, 10, 30, 10, 30, 10]
  :grandparent => [30, 10, 10, 10, 30, 10, 30, 10]
  :grandchild  => [50, 30, 30, 30, 50, 10, 30, 10]
  :aunt        => [10, 10, 5, 10, 10, 5, 10, 10]
  :niece       => [30, 10, 10, 10, 10, 5, 10, 10]
  :cousin      => [10, 10, 5, 5, 10, 5, 10, 5]
  :friend      => [10, 5, 3, 5, 5, 5, 5, 5]
  :colleague   => [10, 5, 3, 3, 5, 3, 5, 3]
  :neighbor    => [10, 3, 3, 3, 3, 3, 3, 3]
}
