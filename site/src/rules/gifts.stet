// The things that a ledger holds.
import time { Date }
import ./amounts { Yen }
import ./customs { Occasion, Party, Relation }

pub type FamilyId = distinct Int
pub type GiftId = distinct Int

// Families whose heads are brothers and sisters share one of these.
pub type SiblingGroup = distinct Int

pub type Name = Text where not it.is_blank(), "Enter a name."

pub data Family { name: Name, relation: Relation, siblings: SiblingGroup }

pub table Direction | label: Str {
  received          | "Received"
  given             | "Given"
}

// One envelope. It has a relation of its own, since a sister's family gets one envelope for her
// wedding and, years later, another for a niece's.
pub data Gift {
  family: FamilyId,
  relation: Relation,
  direction: Direction,
  occasion: Occasion,
  date: Date,
  amount: Yen,
  party: Party = Party {},
  note: Text = "",
  reply: Reply = :open,
}

// A return gift is kept inside the gift that it answers, and isn't a Gift itself. So it can't
// answer two gifts, can't be owed a return, and can't be taken for a precedent for an envelope.
pub type Reply = open | waived | returned(ReturnGift)

pub data ReturnGift { date: Date, amount: Yen, item: Text = "" }
