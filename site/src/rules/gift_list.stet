// What a list would do to the ledger, and bringing it in.
import time { Date }
import ./amounts { Yen }
import ./customs { Occasion }
import ./gifts { Direction, FamilyId, Gift, Name }
import ./ledger { Ledger, Refusal }
import ./list_families { Directory, add_newcomers }
import ./list_row { Row }
import ./sheet { Line, Problem, Sheet }

pub type Verdict = new(Gift) | already_there(Gift) | problems(List<Problem>)

// `book` is the ledger with the new families, but none of the new gifts. Each line has a verdict.
pub data Preview { book: Ledger, new_families: List<Name>, verdicts: List<Verdict> }

// Two gifts that agree in these are taken for the same envelope.
data Mark { family: FamilyId, direction: Direction, occasion: Occasion, date: Date, amount: Yen }

pub fn Preview.of(book: Ledger, list: Sheet, today: Date) -> Preview {
  rows = list.lines.map(line => Row.read(line, today))
  var widened = copy book
  first_rows = add_newcomers(edit widened, rows)
  directory = Directory.of(widened.families)
  verdicts = rows.map(row => judge(row, directory, first_rows.has(row.line.number)))
  new_families = widened.families.values()[book.families.size..].map(family => family.name)
  Preview { book: widened, new_families, verdicts: without_repeats(verdicts, book.gifts.values()) }
}

pub fn Preview.new_gifts(self) -> List<Gift> {
  @verdicts.filter_map(verdict => if verdict is :new(gift) { some(gift) } else { none })
}

pub fn Preview.is_blocked(self) -> Bool { @verdicts.any(verdict => verdict is :problems(_)) }

// A refusal leaves the ledger as it was.
pub fn bring_in(edit book: Ledger, list: Sheet, today: Date) {
  preview = Preview.of(book, list, today)
  if preview.is_blocked() { fail Refusal.list_has_problems }
  var changed = copy preview.book
  for gift in preview.new_gifts() { changed.record(gift) }
  book = changed
}

// A good row is new, until it's compared with the ledger.
fn judge(row: Row, directory: Directory, adds_family: Bool) -> Verdict {
  name = row.name else return :problems(row.problems)
  found = directory.matches(name)
  [(id, family)] = found else {
    names = found.map(it => "“{it.1.name}”").join(" or ")
    problem = Problem.under(:family, "This could be {names}. Space the name as the ledger does.")
    return :problems(row.problems + [problem])
  }

  if adds_family and row.line.cell(:relation).is_empty() {
    problem = Problem.under(:relation, "{name} is a new family, so say how they're related to you.")
    return :problems(row.problems + [problem])
  }

  envelope = row.envelope else return :problems(row.problems)
  :new(envelope.gift_with(id, row.relation else family.relation))
}

// Each gift in the ledger accounts for one row, the earliest, so two equal envelopes stay two.
fn without_repeats(verdicts: [Verdict], entries: [Gift]) -> List<Verdict> {
  var unclaimed = Map<Mark, Int>()
  for gift in entries { unclaimed.get_or_insert(mark(gift), 0) += 1 }

  var compared = List<Verdict>()
  for verdict in verdicts {
    if verdict is :new(gift) and unclaimed.get(mark(gift)) is some(count) and count > 0 {
      unclaimed[mark(gift)] = count - 1
      compared.push(:already_there(gift))
    } else {
      compared.push(verdict)
    }
  }

  compared
}

fn mark(gift: Gift) -> Mark {
  Gift { family, direction, occasion, date, amount, .. } = gift
  Mark { family, direction, occasion, date, amount }
}
