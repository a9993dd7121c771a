// A question is kept while the ledger changes under it, in any order.

// Each family has a relation of its own, by which the test knows it under any name or id.
table Person | name: Str | relation: Relation {
  aoki       | "Aoki"    | :friend
  baba       | "Baba"    | :cousin
  chiba      | "Chiba"   | :neighbor
}

table Spelling | name: Str {
  aoki         | "Aoki"
  baba         | "Baba"
  kobe         | "Aoki (Kobe)"
}

// Going back to any earlier ledger stands for Undo, Redo and Restore.
type Change = add(Person) | rename(Person, Spelling) | remove(Person) | go_back(u8)
type Step = change(Change) | ask(Spelling) | call_a_child | name_sibling(Person)

fn id_of(book: Ledger, person: Person) -> FamilyId? {
  book.families.keys().first_where(id => book.family(id).relation == person.relation)
}

fn person_at(book: Ledger, id: FamilyId?) -> Person? {
  relation = book.family(try id).relation
  Person.all.first_where(it => it.relation == relation)
}

fn after(change: Change, versions: [Ledger]) -> Ledger {
  var book = copy versions[versions.size - 1]
  {
    match change {
      :add(person) => if id_of(book, person) is none {
        _ = book.add_family(person.name, person.relation)
      }
      :rename(person, to) => if id_of(book, person) is some(id) {
        book.edit_family(id, to.name, person.relation, none)
      }
      :remove(person) => if id_of(book, person) is some(id) { book.remove_family(id) }
      :go_back(pick) => book = versions[pick % versions.size]
    }
  } catch :name_taken {}

  book
}

test "a question, its relation and its sibling only ever go to a family that was named" (
  steps: List<Step>,
) {
  var versions: List<Ledger> = [Ledger()], book = Ledger(), who = Who {}
  var asked: Person? = none, child: Person? = none, sibling: Person? = none
  for step in steps {
    match step {
      :change(change) => {
        shown = who.name_in(book)
        book = after(change, versions)
        who.follow(versions[versions.size - 1], book)
        versions.push(book)
        if who.name_in(book) == shown { asked = person_at(book, who.family_in(book)) else asked }
      }
      :ask(spelling) => {
        who.set_name(book, spelling.name)
        asked = person_at(book, book.family_named(spelling.name))
      }
      :call_a_child => {
        who.choose(book, :child)
        child = person_at(book, who.family_in(book))
      }
      :name_sibling(person) => {
        who.set_sibling(book, id_of(book, person))
        sibling = person
      }
    }

    if person_at(book, who.sibling_in(book)) is some(person) { expect person == sibling }
    person = person_at(book, who.family_in(book)) else continue
    expect person == asked
    expect who.relation_in(book) == person.relation or person == child
  }
}

test "no change to the ledger takes a question from its family, or gives it to one beside it" (
  steps: List<Step>,
) {
  var versions: List<Ledger> = [Ledger()], book = Ledger(), who = Who {}
  var has_had_a_family = false
  for step in steps {
    if step is :ask(spelling) {
      who.set_name(book, spelling.name)
      expect who.family_in(book) == book.family_named(spelling.name)
      has_had_a_family = false
    }

    :change(change) = step else continue
    before = copy book
    (was, shown) = (who.family_in(before), who.name_in(before))
    if was is not none { has_had_a_family = true }
    book = after(change, versions)
    who.follow(before, book)
    versions.push(book)

    if was is some(id) and is_in_both(id, before, book) {
      expect who.family_in(book) == id and who.name_in(book) == book.family(id).name
    } else if who.family_in(book) is some(id) {
      expect not has_had_a_family or not is_in_both(id, before, book)
    } else {
      expect who.name_in(book) == shown
      if book.family_named(shown) is some(id) {
        expect has_had_a_family and is_in_both(id, before, book)
      }
    }
  }
}

fn is_in_both(id: FamilyId, before: Ledger, book: Ledger) -> Bool {
  before.families.get(id) is some(family) and book.families.get(id)?.relation == family.relation
}
