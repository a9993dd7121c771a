// A family as it stands in the form, which may be half filled.
import ./gifts { FamilyId }
import ./ledger { Ledger, Refusal }
import ./who { Who }

// `original` is the family that's being edited, if there is one, as it was when the form opened.
pub data FamilyEntry { original: (FamilyId, Who)? = none, who: Who = Who {} }

pub fn FamilyEntry.of(book: Ledger, id: FamilyId) -> FamilyEntry? {
  who = try Who.of(book, id)
  FamilyEntry { original: (id, who), who }
}

pub fn FamilyEntry.save(self, edit book: Ledger) {
  claim if succeeds and @original is some((id, seen)) { Who.of(old book, id) == seen }

  name = @who.checked_name()
  edited = @unchanged_id(book)
  sibling = @who.sibling_in(book)
  if sibling is none and @who.sibling is not none { fail Refusal.no_such_family }
  if edited is some(id) {
    book.edit_family(id, name, @who.relation, sibling)
  } else {
    _ = book.add_family(name, @who.relation, sibling: sibling)
  }
}

pub fn FamilyEntry.remove(self, edit book: Ledger) {
  claim if succeeds and @original is some((id, seen)) { Who.of(old book, id) == seen }

  book.remove_family(@unchanged_id(book) else fail Refusal.no_such_family)
}

// The original's id. It's refused if the form would undo what another tab has done to that family.
fn FamilyEntry.unchanged_id(self, book: Ledger) -> FamilyId? {
  (id, seen) = try @original
  now = Who.of(book, id) else fail Refusal.no_such_family
  if now != seen { fail Refusal.changed_elsewhere }
  id
}
