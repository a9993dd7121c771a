// How a question or an open form keeps hold of a family or a gift while the ledger changes. An id
// won't do, since after Undo or Restore it can belong to another.
import ./customs { Relation }
import ./gifts { Family, FamilyId, Gift, GiftId, Name }
import ./ledger { Ledger, Refusal }

// A name won't do either, since another family can take it. The one that it was added under stays.
pub data Bookmark { id: FamilyId, added_as: Name }

pub fn Bookmark.of(book: Ledger, family: FamilyId?) -> Bookmark? {
  id = try family
  Bookmark { id, added_as: (try book.families.get(id)).added_as() }
}

pub fn Bookmark.find_in(self, book: Ledger) -> FamilyId? {
  claim (result is not none) == (book.families.get(@id)?.added_as() == @added_as)
  claim if result is some(id) { id == @id }

  if Bookmark.of(book, @id) == self { @id } else { none }
}

// A gift and its family, as they were when a form opened.
pub data SeenGift { id: GiftId, gift: Gift, family: Family }

pub fn SeenGift.of(book: Ledger, id: GiftId, gift: Gift) -> SeenGift {
  SeenGift { id, gift, family: book.family(gift.family) }
}

// Whether that's still this very gift. Its return may differ, and its family's name.
pub spec fn SeenGift.is_unchanged_in(self, book: Ledger) -> Bool {
  book.gifts.get(@id) is some(now)
    and now == Gift { ..@gift, reply: now.reply }
    and book.families.get(now.family) is some(family)
    and family.added_as() == @family.added_as()
}

// It's refused if another tab has changed the gift, since the form doesn't show that.
pub fn SeenGift.unchanged_id(self, book: Ledger) -> GiftId {
  claim succeeds == @is_unchanged_in(book)
  claim if succeeds { result == @id }

  now = book.gifts.get(@id) else fail Refusal.no_such_gift
  is_same_family = book.family(now.family).added_as() == @family.added_as()
  if Gift { ..now, reply: @gift.reply } != @gift or not is_same_family {
    fail Refusal.changed_elsewhere
  }

  @id
}

// Takes in a new return or a new name, unless the gift itself has changed.
pub fn SeenGift.follow(edit self, book: Ledger) {
  claim @id == old @id and @gift == Gift { ..old @gift, reply: @gift.reply }
  claim @family.added_as() == (old @family).added_as()

  id = @unchanged_id(book) catch _ { return }
  if book.gifts.get(id) is some(now) { self = SeenGift.of(book, id, now) }
}

// A family as it was when its form opened. `sibling` is the first of its brothers and sisters.
pub data SeenFamily { bookmark: Bookmark, name: Name, relation: Relation, sibling: Bookmark? }

pub fn SeenFamily.of(book: Ledger, id: FamilyId) -> SeenFamily? {
  bookmark = try Bookmark.of(book, id)
  family = book.family(id)
  sibling = Bookmark.of(book, book.siblings_of(id).first_where(other => other != id))
  SeenFamily { bookmark, name: family.name, relation: family.relation, sibling }
}

// Whether that's still this very family, with all that its form showed. Its gifts may differ.
pub spec fn SeenFamily.is_unchanged_in(self, book: Ledger) -> Bool {
  @bookmark.find_in(book) is some(id)
    and book.families.get(id) is some(now)
    and (now.name, now.relation) == (@name, @relation)
    and Bookmark.of(book, book.siblings_of(id).first_where(other => other != id)) == @sibling
}

// It's refused if another tab has changed the family, or has given its id to another, which would
// have a different bookmark.
pub fn SeenFamily.unchanged_id(self, book: Ledger) -> FamilyId {
  claim succeeds == @is_unchanged_in(book)
  claim if succeeds { result == @bookmark.id }

  now = SeenFamily.of(book, @bookmark.id) else fail Refusal.no_such_family
  if now != self { fail Refusal.changed_elsewhere }
  @bookmark.id
}
