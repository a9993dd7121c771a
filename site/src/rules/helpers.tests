import time { Date }
import ./amounts { Yen }
import ./customs { Occasion, Party, Relation }
import ./gifts { FamilyId, Gift }
import ./precedents { Question }

pub const mori = FamilyId(1)
pub const brother = FamilyId(2)
pub const stranger = FamilyId(3)

// A question about Mori, who is a cousin and has one brother.
pub fn asking(occasion: Occasion, adults: customs.Guests = 0) -> Question {
  Question {
    family: mori,
    siblings: [mori, brother],
    relation: :cousin,
    occasion,
    party: Party { adults },
  }
}

pub fn day(text: Str) -> Date { Date.parse(text) else panic("that isn't a date") }

pub fn received(
  family: FamilyId,
  occasion: Occasion,
  amount: Yen,
  date: Str = "2020-06-01",
  adults: customs.Guests = 0,
  relation: Relation = :cousin,
) -> Gift {
  party = Party { adults }
  Gift { family, relation, direction: :received, occasion, date: day(date), amount, party }
}

pub fn given(
  family: FamilyId,
  occasion: Occasion,
  amount: Yen,
  date: Str = "2020-06-01",
  adults: customs.Guests = 0,
  relation: Relation = :cousin,
) -> Gift {
  Gift { ..received(family, occasion, amount, date, adults, relation), direction: :given }
}
