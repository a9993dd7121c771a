// A family as someone has named it in a form. It may not be in the ledger yet.
import unicode
import ./customs { Occasion, Party, Relation }
import ./gifts { FamilyId, Name }
import ./ledger { Ledger, Refusal }
import ./precedents { Question }

pub data Who {
  name: Text = "",
  relation: Relation = :friend,
  // A family in the ledger goes by its own relation, unless `relation` was chosen for that family.
  chosen_for: FamilyId? = none,
  // This is any one of the family's brothers and sisters, and stands for them all.
  sibling: FamilyId? = none,
}

pub fn Who.of(book: Ledger, id: FamilyId) -> Who? {
  family = try book.families.get(id)
  sibling = book.siblings_of(id).first_where(other => other != id)
  Who { name: family.name, relation: family.relation, sibling }
}

pub fn Who.is_blank(self) -> Bool { unicode.trim(@name).is_empty() }

pub fn Who.relation_in(self, book: Ledger) -> Relation {
  id = book.family_named(@name) else return @relation
  if id == @chosen_for { @relation } else { book.family(id).relation }
}

pub fn Who.choose(edit self, book: Ledger, relation: Relation) {
  claim @relation_in(book) == relation

  (@relation, @chosen_for) = (relation, book.family_named(@name))
}

pub fn Who.question(self, book: Ledger, occasion: Occasion, party: Party) -> Question {
  family = book.family_named(@name)
  siblings = if (family else @sibling) is some(id) { book.siblings_of(id) } else { [] }
  Question { family, siblings, relation: @relation_in(book), occasion, party }
}

pub fn Who.checked_name(self) -> Name { Name.of(unicode.trim(@name)) else fail Refusal.no_name }

pub fn Who.find_or_add(self, edit book: Ledger) -> FamilyId {
  name = @checked_name()
  book.family_named(name) else book.add_family(name, @relation, sibling: @sibling)
}
