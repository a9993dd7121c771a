// A family as someone has named it in a form. It may not be in the ledger yet.
import unicode
import ./bookmarks { Bookmark }
import ./customs { Occasion, Party, Relation }
import ./gifts { FamilyId }
import ./ledger { Ledger, checked_name, name_key }
import ./precedents { Question }

// Its bookmarks have to agree with its name and relation, so only this file can set them.
pub type Who {
  name: Text = "",
  // This is the family that the name has stood for since it was typed, even if that has gone.
  pub readonly named: Bookmark? = none,
  relation: Relation = :friend,
  // A family in the ledger goes by its own relation, unless `relation` was chosen for that family.
  chosen_for: Bookmark? = none,
  // This is any one of the family's brothers and sisters, and stands for them all.
  sibling: Bookmark? = none,
}

pub fn Who.new() -> Who { Who {} }

// `relation` is only used while no family in the ledger has the name.
pub fn Who.typed(book: Ledger, name: Str, relation: Relation) -> Who {
  var who = Who { relation }
  who.set_name(book, name)
  who
}

pub fn Who.naming(book: Ledger, id: FamilyId) -> Who {
  family = book.family(id)
  Who { name: family.name, named: Bookmark.of(book, id), relation: family.relation }
}

pub fn Who.is_blank(self) -> Bool { unicode.trim(@name).is_empty() }

pub fn Who.set_name(edit self, book: Ledger, name: Str) {
  (@name, @named) = (name, Bookmark.of(book, book.family_named(name)))
}

pub fn Who.family_in(self, book: Ledger) -> FamilyId? {
  claim if result is some(id) { book.families.has(id) }
  claim if @named is some(named) and result is not none { Bookmark.of(book, result) == named }

  if @named is some(named) { named.find_in(book) } else { book.family_named(@name) }
}

// Call this when the ledger changes, so that a family is held on to from when it has the name.
pub fn Who.follow(edit self, before: Ledger, book: Ledger) {
  claim if (old self).family_in(book) is some(id) { @named == Bookmark.of(book, id) }

  // Once it has had a family, it never passes to another that was already in the ledger.
  claim if (old @named) is some(held) and @named is some(now) and now != held {
    held.find_in(book) is none and now.find_in(before) is none
  }

  @name = @name_in(book)
  if @family_in(book) is some(id) {
    @named = Bookmark.of(book, id)
  } else if Bookmark.of(book, book.family_named(@name)) is some(namesake) {
    if namesake.find_in(before) is none { @named = namesake }
  }
}

// The name stays as it was typed, unless its family has been renamed.
pub fn Who.name_in(self, book: Ledger) -> Text {
  id = @family_in(book) else return @name
  now = book.family(id).name
  if name_key(now) == name_key(@name) { @name } else { now }
}

pub fn Who.sibling_in(self, book: Ledger) -> FamilyId? { @sibling?.find_in(book) }

pub fn Who.set_sibling(edit self, book: Ledger, sibling: FamilyId?) {
  @sibling = Bookmark.of(book, sibling)
}

pub fn Who.relation_in(self, book: Ledger) -> Relation {
  id = @family_in(book) else return @relation
  if id == @chosen_for?.find_in(book) { @relation } else { book.family(id).relation }
}

pub fn Who.choose(edit self, book: Ledger, relation: Relation) {
  claim @relation_in(book) == relation

  (@relation, @chosen_for) = (relation, Bookmark.of(book, @family_in(book)))
}

pub fn Who.question(self, book: Ledger, occasion: Occasion, party: Party) -> Question {
  family = @family_in(book)
  siblings = if (family else @sibling_in(book)) is some(id) { book.siblings_of(id) } else { [] }
  Question { family, siblings, relation: @relation_in(book), occasion, party }
}

pub fn Who.find_or_add(self, edit book: Ledger) -> FamilyId {
  name = checked_name(@name)
  @family_in(book) else book.add_family(name, @relation, sibling: @sibling_in(book))
}
