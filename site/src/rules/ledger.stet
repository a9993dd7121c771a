// A household's record. Its fields can only be changed here, so the claims below hold everywhere.
import json { Json }
import unicode
import ./amounts { Yen }
import ./customs { Relation }
import ./gifts { Family, FamilyId, Gift, GiftId, Name, Reply, SiblingGroup }

pub type Ledger {
  pub readonly families: Map<FamilyId, Family>,
  pub readonly gifts: Map<GiftId, Gift>,
  pub readonly avoided: List<Yen>,
  next_id: Int,
}
  claim every _, gift in @gifts { @families.has(gift.family) }
  // A new entry never takes the place of an old one, or joins a group of siblings by accident.
  claim every id, _ in @gifts { Int(id) < @next_id }
  claim every id, family in @families { Int(id) < @next_id and Int(family.siblings) < @next_id }
  // These cover any method that's added later.
  claim every method {
    if fails { identical(self, old self) }
  }
  claim every method {
    if is_sound(old self) { is_sound(self) }
  }
  claim every method { keeps_who_sent_each_return(old self, self) }
  claim every method except [avoid, allow] { identical(@avoided, old @avoided) }
  claim every method except [add_family, add_unknown_family, edit_family, remove_family] {
    identical(@families, old @families)
  }

pub Ledger is Json

// What the forms would have refused on any day. This isn't a claim on the type, since earlier
// versions restored backups without asking it, and a ledger that came in that way has to stay
// readable.
pub spec fn is_sound(book: Ledger) -> Bool {
  returns_follow_their_gifts = every _, gift in book.gifts {
    if gift.reply is :returned(sent) { sent.date >= gift.date }
  }

  names_differ = every id, family in book.families {
    every other_id, other in book.families {
      id == other_id or name_key(family.name) != name_key(other.name)
    }
  }

  numbers_differ = every number in book.avoided { book.avoided.count(it => it == number) == 1 }
  returns_follow_their_gifts and names_differ and numbers_differ
}

// A return goes the opposite way to its gift, so turning the gift around would turn it too.
pub spec fn keeps_who_sent_each_return(before: Ledger, after: Ledger) -> Bool {
  every id, gift in before.gifts {
    if gift.reply is :returned(_) and after.gifts.get(id) is some(now) {
      now.direction == gift.direction
    }
  }
}

pub table Refusal   | message: Str {
  no_name           | "Enter the family's name."
  name_taken        | "Another family has that name. Add a first name or a town to tell them apart."
  has_gifts         | "This family still has gifts in the ledger. Remove those first."
  bad_amount        | "Enter a whole number of yen, such as 10,000."
  no_date           | "Enter the date."
  too_far_ahead     | "That date is more than a year from today. Check the year."
  no_such_gift      | "That gift is no longer in the ledger."
  no_such_family    | "That family is no longer in the ledger."
  changed_elsewhere | "Another tab has changed this since you opened it. Cancel, and look again."
  already_returned  | "That gift has already been settled."
  has_return        | "This gift has a return. To change its direction, cancel and take the return back first."
  before_the_gift   | "A return can't be dated before its gift."
  list_has_problems | "Nothing was brought in, since the list has problems."
  out_of_ids        | "This ledger came from a backup whose “next_id” is too large. Lower it, and restore that."
  unreadable        | "Nothing can be changed while your saved ledger can't be read. See Settings."
}

// Four sounds like death, nine like suffering, and six like nothing.
pub fn Ledger.new() -> Ledger {
  claim is_sound(result)

  Ledger { families: Map(), gifts: Map(), avoided: [4, 6, 9], next_id: 1 }
}

// A fresh start keeps the household's numbers to avoid.
pub fn Ledger.emptied(self) -> Ledger {
  claim result.families.is_empty() and result.gifts.is_empty()
  claim identical(result.avoided, @avoided)
  claim if is_sound(self) { is_sound(result) }

  Ledger { ..self, families: Map(), gifts: Map() }
}

pub fn Ledger.family(self, id: FamilyId) -> read Family {
  @families.get(id) else panic("every gift's family is in the ledger")
}

pub fn checked_name(typed: Str) -> Name { Name.of(unicode.trim(typed)) else fail Refusal.no_name }

// A Japanese keyboard can type the same letters at full or half width.
pub fn name_key(name: Str) -> Text { unicode.name_key(unicode.nfkc(name)) }

pub fn Ledger.family_named(self, name: Str) -> FamilyId? {
  claim if result is some(id) {
    @families.get(id) is some(family) and name_key(family.name) == name_key(name)
  }

  claim if result is none {
    every _, family in @families { name_key(family.name) != name_key(name) }
  }

  wanted = name_key(name)
  for id, family in @families {
    if name_key(family.name) == wanted { return id }
  }

  none
}

// The family itself is among these.
pub fn Ledger.siblings_of(self, id: FamilyId) -> List<FamilyId> {
  family = @families.get(id) else return []
  @families.keys().filter(other => @families.get(other)?.siblings == family.siblings)
}

pub fn Ledger.add_family(
  edit self,
  name: Name,
  relation: Relation,
  sibling: FamilyId? = none,
) -> FamilyId {
  claim never panics
  claim identical(@gifts, old @gifts)
  claim every id, family in old @families { @families.get(id) == family }
  claim if succeeds { is_placed_beside(old self, self, result, sibling) }
  claim if succeeds {
    @families.get(result) is some(it) and it.name == name and it.relation == relation
  }

  if @family_named(name) is not none { fail Refusal.name_taken }
  @add_unknown_family(name, relation, sibling)
}

// This is for a caller that knows the name to be free, and has too many to search for each.
pub fn Ledger.add_unknown_family(
  edit self,
  name: Name,
  relation: Relation,
  sibling: FamilyId?,
) -> FamilyId {
  proved require every _, family in @families { name_key(family.name) != name_key(name) }
  claim every id, family in old @families { @families.get(id) == family }
  claim if succeeds {
    @families.get(result) is some(it) and identical(it.name, name)
  }

  claim every id, family in @families {
    (succeeds and id == result)
      or ((old @families).get(id) is some(before) and identical(before, family))
  }

  siblings = @group_beside(sibling)
  id = FamilyId(@next_id)
  @next_id = id_after(@next_id)
  @families[id] = Family { name, relation, siblings }
  id
}

// Gifts that were entered under the family's old relation take the new one.
pub fn Ledger.edit_family(
  edit self,
  id: FamilyId,
  name: Name,
  relation: Relation,
  sibling: FamilyId?,
) {
  claim never panics
  claim @gifts.size == (old @gifts).size
  claim every gift_id, gift in old @gifts {
    follows = succeeds and gift.family == id and (old @families).get(id)?.relation == gift.relation
    @gifts.get(gift_id) == Gift { ..gift, relation: if follows { relation } else { gift.relation } }
  }

  claim every other, family in old @families { other == id or @families.get(other) == family }
  claim if succeeds { is_placed_beside(old self, self, id, sibling) }
  claim if succeeds {
    @families.get(id) is some(it) and it.name == name and it.relation == relation
  }

  // Whatever kept hold of the family still finds it.
  claim @families.get(id)?.added_as() == (old @families).get(id)?.added_as()

  old_relation = @families.get(id)?.relation else fail Refusal.no_such_family
  if @family_named(name) is some(other) and other != id { fail Refusal.name_taken }
  siblings = @group_beside(sibling)
  @next_id = id_after(@next_id)
  @families[id] = Family { ..@family(id).renamed(name), relation, siblings }
  for _, edit gift in @gifts {
    if gift.family == id and gift.relation == old_relation { gift.relation = relation }
  }
}

pub fn Ledger.remove_family(edit self, id: FamilyId) {
  claim identical(@gifts, old @gifts)
  claim succeeds == every _, gift in old @gifts { gift.family != id }
  claim if succeeds { not @families.has(id) }
  claim every other, family in old @families { other == id or @families.get(other) == family }

  if @gifts.any((_, gift) => gift.family == id) { fail Refusal.has_gifts }
  @families.retain((other, _) => other != id)
}

// The family's brothers and sisters are now just those of `sibling`, or nobody if that's none.
pub spec fn is_placed_beside(
  before: Ledger,
  after: Ledger,
  id: FamilyId,
  sibling: FamilyId?,
) -> Bool {
  placed = after.families.get(id) else return false
  every _, other in before.families {
    (other.siblings == placed.siblings)
      == (sibling is some(named) and before.families.get(named)?.siblings == other.siblings)
  }
}

fn id_after(id: Int) -> Int { id.checked_add(1) else fail Refusal.out_of_ids }

// With no sibling, this is a group that nobody is in yet.
fn Ledger.group_beside(self, sibling: FamilyId?) -> SiblingGroup {
  id = sibling else return SiblingGroup(@next_id)
  @families.get(id)?.siblings else fail Refusal.no_such_family
}

pub fn Ledger.record(edit self, gift: Gift) -> ignorable GiftId {
  claim never panics
  claim succeeds
    == ((old @families).has(gift.family)
      and old @next_id < Int.max_value()
      and (if gift.reply is :returned(sent) { sent.date >= gift.date }))
  claim if fails { identical(self, old self) } else { @gifts.get(result) == gift }
  claim every id, other in old @gifts { @gifts.get(id) == other }
  claim if succeeds { @gifts.size == (old @gifts).size + 1 }
  claim if succeeds { identical(@gifts.values(), (old @gifts).values() + [gift]) }

  if not @families.has(gift.family) { fail Refusal.no_such_family }
  if gift.reply is :returned(sent) and sent.date < gift.date { fail Refusal.before_the_gift }
  id = GiftId(@next_id)
  @next_id = id_after(@next_id)
  @gifts[id] = gift
  id
}

// Mending a slip in a gift leaves its return gift as it was.
pub fn Ledger.correct(edit self, id: GiftId, gift: Gift) {
  claim succeeds
    == ((old @families).has(gift.family)
      and (old @gifts).get(id) is some(before)
      and (if before.reply is :returned(sent) {
        sent.date >= gift.date and gift.direction == before.direction
      }))

  claim every other, before in old @gifts { @gifts.get(other)?.reply == before.reply }
  claim if succeeds {
    @gifts.get(id) is some(now) and now == Gift { ..gift, reply: now.reply }
  }

  claim every other: GiftId { other == id or @gifts.get(other) == (old @gifts).get(other) }

  if not @families.has(gift.family) { fail Refusal.no_such_family }
  before = @gifts.get(id) else fail Refusal.no_such_gift
  if before.reply is :returned(sent) {
    if gift.direction != before.direction { fail Refusal.has_return }
    if sent.date < gift.date { fail Refusal.before_the_gift }
  }

  @gifts[id] = Gift { ..gift, reply: before.reply }
}

// Records a gift's return, or waives it. A gift is only ever settled once.
pub fn Ledger.settle(edit self, id: GiftId, reply: Reply) {
  proved require reply is not :open
  claim succeeds
    == ((old @gifts).get(id) is some(gift)
      and gift.reply is :open
      and (if reply is :returned(sent) { sent.date >= gift.date }))
  claim if fails { identical(self, old self) }

  // It settles that gift, and no other.
  claim if succeeds { @gifts.get(id)?.reply == reply and not @owes(id) }
  claim if succeeds and (old @gifts).get(id) is some(gift) {
    @gifts.get(id) == Gift { ..gift, reply }
  }

  claim every other, gift in old @gifts { other == id or @gifts.get(other) == gift }

  // It never creates an obligation.
  claim @gifts.size == (old @gifts).size
  claim every other: GiftId {
    if @owes(other) { (old self).owes(other) }
  }

  gift = @gifts.get(id) else fail Refusal.no_such_gift
  if gift.reply is not :open { fail Refusal.already_returned }
  if reply is :returned(sent) and sent.date < gift.date { fail Refusal.before_the_gift }
  @gifts[id] = Gift { ..gift, reply }
}

// Takes back a return that was recorded or waived by mistake.
pub fn Ledger.reopen(edit self, id: GiftId) {
  claim if (old @gifts).get(id) is some(gift) { @gifts.get(id) == Gift { ..gift, reply: :open } }
  claim every other: GiftId { other == id or @gifts.get(other) == (old @gifts).get(other) }

  edit gift = @gifts.get(id) else fail Refusal.no_such_gift
  gift.reply = :open
}

pub fn Ledger.owes(self, id: GiftId) -> Bool { @gifts.get(id)?.is_owed() else false }

pub fn Ledger.remove_gift(edit self, id: GiftId) {
  claim not @gifts.has(id)
  claim every other: GiftId { other == id or @gifts.get(other) == (old @gifts).get(other) }

  @gifts.retain((other, _) => other != id)
}

pub fn Ledger.avoid(edit self, number: Yen) {
  claim every other: Yen {
    @avoided.has(other) == (other == number or (old @avoided).has(other))
  }

  claim identical(@gifts, old @gifts)

  if @avoided.has(number) { return }
  @avoided.push(number)
  @avoided.sort()
}

pub fn Ledger.allow(edit self, number: Yen) {
  claim every other: Yen {
    @avoided.has(other) == (other != number and (old @avoided).has(other))
  }

  claim identical(@gifts, old @gifts)

  @avoided.retain(other => other != number)
}
