// Which family each name in a list stands for.
import unicode
import ./customs { Relation }
import ./gifts { Family, FamilyId }
import ./ledger { Ledger, is_sound, name_key }
import ./list_row { ListRow }

// The families whose names differ only in their spaces are together, under their `loose_key`.
pub type Directory { namesakes: Map<Text, List<(FamilyId, Family)>> }

pub fn loose_key(name: Str) -> Text { unicode.words(name_key(name)).join("") }

pub spec fn has_namesake(families: Map<FamilyId, Family>, name: Str) -> Bool {
  any _, family in families { loose_key(family.name) == loose_key(name) }
}

spec fn knows_everyone(families: Map<FamilyId, Family>, rows: [ListRow]) -> Bool {
  every row in rows {
    if row.name is some(name) { has_namesake(families, name) }
  }
}

pub fn Directory.of(families: Map<FamilyId, Family>) -> Directory {
  var namesakes = Map<Text, List<(FamilyId, Family)>>()
  for id, family in families {
    namesakes.get_or_insert(loose_key(family.name), []).push((id, family))
  }

  Directory { namesakes }
}

// The family that the forms would find or, failing that, all that match once spaces are ignored.
pub fn Directory.matches(self, name: Str) -> List<(FamilyId, Family)> {
  alike = @namesakes.get(loose_key(name)) else return []
  wanted = name_key(name)
  if alike.first_where(it => name_key(it.1.name) == wanted) is some(exact) {
    [exact]
  } else {
    alike
  }
}

// Adds a family for each name that matches none, and returns the numbers of their first rows. A new
// family has no namesake, so it can't change what an earlier row's name stands for.
pub fn add_newcomers(edit book: Ledger, rows: [ListRow]) -> Set<Int> {
  claim identical(book.gifts, (old book).gifts) and identical(book.avoided, (old book).avoided)
  claim every id, family in (old book).families { book.families.get(id) == family }
  claim if is_sound(old book) { is_sound(book) }
  claim if succeeds { knows_everyone(book.families, rows) }
  claim if knows_everyone((old book).families, rows) { identical(book, old book) }

  var known = Set<Text>(), first_rows = Set<Int>()
  for _, family in book.families {
    invariant every id, seen in book.families {
      _rest.has(id) or (loose_key(seen.name) returns _ and known.has(loose_key(seen.name)))
    }

    invariant every key in known {
      any _, seen in book.families { loose_key(seen.name) == key }
    }

    known.add(loose_key(family.name))
  }

  for at, row in rows {
    invariant every _, seen in book.families {
      loose_key(seen.name) returns _ and known.has(loose_key(seen.name))
    }

    invariant every key in known {
      any _, seen in book.families { loose_key(seen.name) == key }
    }

    invariant every done in rows[..at] {
      if done.name is some(name) { known.has(loose_key(name)) }
    }

    invariant every id, family in (old book).families { book.families.get(id) == family }
    invariant if knows_everyone((old book).families, rows) { identical(book, old book) }

    name = row.name else continue
    if not known.add(loose_key(name)) { continue }

    // A first row without a relation blocks the list, so this stand-in only reaches the preview.
    id = book.add_unknown_family(name, row.relation else Relation.friend, none)
    prove book.families.get(id) is some(added)
      and loose_key(added.name) returns _
      and loose_key(added.name) == loose_key(name)
    first_rows.add(row.line.number)
  }

  first_rows
}
