// The things that a ledger holds.
import time { Date }
import ./amounts { Yen }
import ./customs { Occasion, Party, Relation, days_to_return }

pub type FamilyId = distinct Int
pub type GiftId = distinct Int

// Families whose heads are brothers and sisters share one of these.
pub type SiblingGroup = distinct Int

pub type Name = Text where not it.is_blank(), "Enter a name."

pub data Family {
  name: Name,
  relation: Relation,
  siblings: SiblingGroup,
  // This is how `added_as` is saved, while it differs from `name`. Only this file uses it.
  renamed_from: Name? = none,
}

// The name that the family was added under, which no rename changes.
pub fn Family.added_as(self) -> Name { @renamed_from else @name }

pub fn Family.renamed(self, name: Name) -> Family {
  Family { ..self, name, renamed_from: if name == @added_as() { none } else { some(@added_as()) } }
}

pub table Direction | label: Str {
  received          | "Received"
  given             | "Given"
}

// One envelope. It has a relation of its own, since a sister's family gets one envelope for her
// wedding and, years later, another for a niece's.
pub data Gift {
  family: FamilyId,
  relation: Relation,
  direction: Direction,
  occasion: Occasion,
  date: Date,
  amount: Yen,
  party: Party = Party {},
  // It came from a list that didn't say who was at the meal, and its form hasn't been saved since.
  are_seats_guessed: Bool = false,
  note: Text = "",
  reply: Reply = :open,
}

// A return gift is kept inside the gift that it answers, and isn't a Gift itself. So it can't
// answer two gifts, can't be owed a return, and can't be taken for a precedent for an envelope.
pub type Reply = open | waived | returned(ReturnGift)

pub data ReturnGift { date: Date, amount: Yen, item: Text = "" }

// Guests at a meal go home with their return gift, so nothing is sent to them afterward.
pub fn Gift.was_thanked_at_table(self) -> Bool { @party.seated_at(@occasion).size() > 0 }

pub fn calls_for_return(occasion: Occasion, party: Party) -> Bool {
  days_to_return(occasion) is not none and party.seated_at(occasion).size() == 0
}

pub fn Gift.is_owed(self) -> Bool {
  claim if result { @direction == :received and @reply is :open }

  // Nothing but the customs that README.md lists lets the household off.
  claim if @direction == :received and @reply is :open {
    result == match @occasion {
      :school | :coming_of_age => false
      :wedding | :memorial => @party.adults == 0 and @party.children == 0
      else => true
    }
  }

  @direction == :received and @reply is :open and calls_for_return(@occasion, @party)
}
