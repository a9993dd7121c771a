// Which family each name in a list stands for.
import unicode
import ./customs { Relation }
import ./gifts { Family, FamilyId }
import ./ledger { Ledger, name_key }
import ./list_row { Row }

// The families whose names differ only in their spaces are together, under their `loose_key`.
pub type Directory { namesakes: Map<Text, List<(FamilyId, Family)>> }

pub fn loose_key(name: Str) -> Text { unicode.words(name_key(name)).join("") }

pub fn Directory.of(families: Map<FamilyId, Family>) -> Directory {
  var namesakes = Map<Text, List<(FamilyId, Family)>>()
  for id, family in families {
    namesakes.get_or_insert(loose_key(family.name), []).push((id, family))
  }

  Directory { namesakes }
}

// The family that the forms would find or, failing that, all that match once spaces are ignored.
pub fn Directory.matches(self, name: Str) -> List<(FamilyId, Family)> {
  alike = @namesakes.get(loose_key(name)) else return []
  wanted = name_key(name)
  if alike.first_where(it => name_key(it.1.name) == wanted) is some(exact) {
    [exact]
  } else {
    alike
  }
}

// Adds a family for each name that matches none, and returns the numbers of their first rows. A new
// family has no namesake, so it can't change what an earlier row's name stands for.
pub fn add_newcomers(edit book: Ledger, rows: [Row]) -> Set<Int> {
  var known = Set<Text>(), first_rows = Set<Int>()
  for _, family in book.families { known.add(loose_key(family.name)) }
  for row in rows {
    name = row.name else continue
    if not known.add(loose_key(name)) { continue }

    // A first row without a relation blocks the list, so this stand-in only reaches the preview.
    _ = book.add_unknown_family(name, row.relation else Relation.friend, none)
    first_rows.add(row.line.number)
  }

  first_rows
}
