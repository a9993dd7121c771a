import ./backup
import ./helpers { day }

const today = day("2027-03-01")

// Each row is a family and a relation, with the same birth gift.
fn births(rows: [Str]) -> Sheet {
  lines = rows.map(row => "{row},2027-02-01,Received,Birth,10000")
  Sheet.read("Family,Relation,Date,Direction,Occasion,Amount\n{lines.join("\n")}")
}

fn outcomes(book: Ledger, list: Sheet) -> List<Text> {
  preview = Preview.of(book, list, today)
  preview.verdicts.map(verdict => match verdict {
    :new(gift) => "{preview.book.family(gift.family).name}, {gift.relation.label}"
    :already_there(_) => "there"
    :problems(found) => found.map(it => it.column).join(" ")
  })
}

test "a name finds its family as in the forms, and only then without its spaces" {
  var book = Ledger()
  _ = book.add_family("森 田一", :friend)
  _ = book.add_family("森田 一", :cousin)
  _ = book.add_family("Yuka Sato", :friend)
  expect outcomes(book, births(["森田\u{3000}一,", "森田一,", "YUKASATO,", "Yuka  Sato,Cousin"]))
    == ["森田 一, Cousin", "Family", "Yuka Sato, Friend", "Yuka Sato, Cousin"]
}

test "only a new family's first row has to give its relation" {
  list = births(["Aoki,Cousin", "a oki,Friend", "Aoki,", "Baba,", "Baba,", "Doi,Pal", "Doi,"])
  found = outcomes(Ledger(), list)
  expect found[..4] == ["Aoki, Cousin", "Aoki, Friend", "Aoki, Cousin", "Relation"]
  expect found[4].starts_with("Baba") and found[5] == "Relation" and found[6].starts_with("Doi")
}

test "a gift in the ledger accounts for just the earliest of its rows" {
  var book = Ledger()
  bring_in(edit book, births(["Aoki,Friend", "Aoki,"]), today)
  expect outcomes(book, births(["Aoki,Cousin", "Aoki,Parent", "Aoki,Neighbor"]))
    == ["there", "there", "Aoki, Neighbor"]
}

test "new families have no siblings, even among themselves" {
  var book = Ledger()
  bring_in(edit book, births(["Aoki,Cousin", "Baba,Cousin"]), today)
  expect book.families.keys().map(id => book.siblings_of(id).size) == [1, 1]
}

test "a ledger that runs out of ids partway takes none of the list" {
  last_id = Int.max_value() - each(1, 3)
  text = backup.write(Ledger()).replace(`"next_id":1`, "\"next_id\":{last_id}")
  var book = backup.read(text)
  expect bring_in(edit book, births(["Aoki,Cousin", "Baba,Cousin"]), today) fails Refusal.out_of_ids
  expect book == backup.read(text)
}
