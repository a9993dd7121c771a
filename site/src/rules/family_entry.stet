// A family as it stands in the form, which may be half filled.
import ./bookmarks { Bookmark, SeenFamily }
import ./customs { Relation }
import ./gifts { FamilyId }
import ./ledger { Ledger, Refusal, checked_name }

pub data FamilyEntry {
  // This is the family that's being edited, if there is one, as it was when the form opened.
  original: SeenFamily? = none,
  name: Text = "",
  relation: Relation = :friend,
  // This is any one of the family's brothers and sisters, and stands for them all.
  sibling: Bookmark? = none,
}

pub fn FamilyEntry.of(book: Ledger, id: FamilyId) -> FamilyEntry? {
  seen = try SeenFamily.of(book, id)
  FamilyEntry { original: seen, name: seen.name, relation: seen.relation, sibling: seen.sibling }
}

pub fn FamilyEntry.save(self, edit book: Ledger) {
  claim if fails { identical(book, old book) }
  claim if succeeds and @original is some(seen) { seen.is_unchanged_in(old book) }

  name = checked_name(@name)
  edited = @original.map(seen => seen.unchanged_id(book))
  sibling = @sibling?.find_in(book)
  if sibling is none and @sibling is not none { fail Refusal.no_such_family }
  if edited is some(id) {
    book.edit_family(id, name, @relation, sibling)
  } else {
    _ = book.add_family(name, @relation, sibling: sibling)
  }
}

pub fn FamilyEntry.remove(self, edit book: Ledger) {
  claim if fails { identical(book, old book) }
  claim if succeeds { @original is some(seen) and seen.is_unchanged_in(old book) }

  seen = @original else fail Refusal.no_such_family
  book.remove_family(seen.unchanged_id(book))
}
