// Bringing in a list, beside a plain model that takes one row at a time, as README.md tells it.
import ./customs { Relation }
import ./gift_list { Preview, bring_in }
import ./gifts { Gift }
import ./helpers { day }
import ./ledger { Ledger, Refusal }
import ./sheet { Sheet }

const today = day("2027-03-01")

// `exact` is the name as the forms compare it, and `loose` is that without its spaces.
table Spelling | typed: Str | exact: Str | loose: Str {
  early        | "A bc"     | "a bc"     | "abc"
  shouted      | "Ａ BC"    | "a bc"     | "abc"
  late         | "Ab c"     | "ab c"     | "abc"
  joined       | "Abc"      | "abc"      | "abc"
  other        | "Doi"      | "doi"      | "doi"
}

// Each but the first differs from it in one of the things that tell gifts apart.
table Kind | cells: Str {
  usual    | "Received,Birth,2027-02-01,10000"
  given    | "Given,Birth,2027-02-01,10000"
  funeral  | "Received,Funeral,2027-02-01,10000"
  later    | "Received,Birth,2027-02-02,10000"
  larger   | "Received,Birth,2027-02-01,20000"
}

type Kin = blank | friend | cousin
data Written { name: Spelling, kin: Kin, kind: Kind }
type Rows = List<Written> where it.size <= 8

data Model {
  families: List<(Spelling, Relation)> = [],
  // The family's position, and the gift's own relation.
  gifts: List<(Int, Kind, Relation)> = [],
}

fn stated(kin: Kin) -> Relation? {
  match kin {
    :blank => none
    :friend => Relation.friend
    :cousin => Relation.cousin
  }
}

// Says what becomes of each row, up to the first problem.
fn Model.take_in(edit self, rows: [Written]) -> List<Text> {
  var after = copy self, unclaimed = copy @gifts, said = List<Text>()
  for row in rows {
    same = after.families.find_where(it => it.0.exact == row.name.exact)
    alike = after.families.count(it => it.0.loose == row.name.loose)
    if same is none and alike > 1 { return said + ["Family"] }
    if alike == 0 {
      relation = stated(row.kin) else return said + ["Relation"]
      after.families.push((row.name, relation))
    }

    family = same
      else after.families.find_where(it => it.0.loose == row.name.loose)
      else panic("it was just added")
    if unclaimed.find_where(it => it.0 == family and it.1 == row.kind) is some(at) {
      _ = unclaimed.remove(at)
      said.push("there")
    } else {
      after.gifts.push((family, row.kind, stated(row.kin) else after.families[family].1))
      said.push("new")
    }
  }

  self = after
  said
}

fn sheet_of(rows: [Written]) -> Sheet {
  lines = rows.map(it => "{it.name.typed},{stated(it.kin)?.label else ""},{it.kind.cells}")
  Sheet.read("Family,Relation,Direction,Occasion,Date,Amount\n{lines.join("\n")}")
}

fn cells_of(gift: Gift) -> Text {
  "{gift.direction.label},{gift.occasion.label},{gift.date},{gift.amount}"
}

test "lists come in as the model says, and a second time add nothing" (
  known: List<Spelling>,
  first: Rows,
  second: Rows,
) {
  var book = Ledger(), model = Model {}
  for name in known {
    _ = book.add_family(name.typed, :neighbor) catch _ { continue }
    model.families.push((name, :neighbor))
  }

  for rows in [first, second, first + second] {
    expected = model.take_in(rows)
    list = sheet_of(rows)
    verdicts = Preview.of(book, list, today).verdicts.map(verdict => match verdict {
      :new(_) => "new"
      :already_there(_) => "there"
      :problems(found) => found.map(it => it.column).join(" ")
    })

    expect verdicts.size == rows.size and verdicts[..expected.size] == expected

    if expected.last() is some("Family" | "Relation") {
      expect bring_in(edit book, list, today) fails Refusal.list_has_problems
    } else {
      bring_in(edit book, list, today)
      bring_in(edit book, list, day("2030-01-01"))
    }

    expect book.families.values().map(it => (Text(it.name), it.relation))
      == model.families.map(it => (Text(it.0.typed), it.1))
    expect book.gifts.values()
        .map(it => (Text(book.family(it.family).name), cells_of(it), it.relation))
      == model.gifts.map(it => (Text(model.families[it.0].0.typed), Text(it.1.cells), it.2))
  }
}
