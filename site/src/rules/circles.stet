// The ledger seen family by family, with brothers and sisters together.
import ./gifts { Direction, Family, FamilyId, SiblingGroup }
import ./ledger { Ledger }

// The totals are of envelopes alone, and leave out return gifts.
pub data Account { key id: FamilyId, family: Family, received: Int, given: Int }
pub data Circle { key group: SiblingGroup, accounts: List<Account> }

// The circles with several families come first.
pub fn circles(book: Ledger) -> List<Circle> {
  var groups = Map<SiblingGroup, List<Account>>()
  for id, family in book.families {
    account = Account {
      id,
      family,
      received: total(book, id, :received),
      given: total(book, id, :given),
    }

    groups.get_or_insert(family.siblings, []).push(account)
  }

  groups.map((group, accounts) => Circle { group, accounts }).sorted_by(it => -it.accounts.size)
}

fn total(book: Ledger, family: FamilyId, direction: Direction) -> Int {
  var sum = 0
  for _, gift in book.gifts {
    if gift.family == family and gift.direction == direction { sum += gift.amount }
  }

  sum
}
