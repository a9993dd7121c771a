// What a list would do to the ledger, and bringing it in.
import time { Date }
import ./amounts { Yen, read_yen }
import ./customs { Occasion }
import ./form_dates { adds_no_far_date, is_within_a_year }
import ./gifts { Direction, Family, FamilyId, Gift, Name }
import ./ledger { Ledger, Refusal, is_sound }
import ./list_families { Directory, add_newcomers, has_namesake }
import ./list_row { ListRow, read_date, read_direction, read_occasion }
import ./sheet { Line, Problem, Sheet }

pub type Verdict = new(Gift) | already_there(Gift) | problems(List<Problem>)

// `book` is the ledger with the new families, but none of the new gifts. Each line has a verdict.
pub data Preview { book: Ledger, new_families: List<Name>, verdicts: List<Verdict> }

// Two gifts that agree in these are taken for the same envelope.
data Mark { family: FamilyId, direction: Direction, occasion: Occasion, date: Date, amount: Yen }

pub fn Preview.of(book: Ledger, list: Sheet, today: Date) -> Preview {
  claim if succeeds {
    identical(result.book.gifts, book.gifts)
      and identical(result.book.avoided, book.avoided)
      and every id, family in book.families { result.book.families.get(id) == family }
  }

  claim if succeeds and is_sound(book) { is_sound(result.book) }
  claim if succeeds and has_every_family(book, list) { identical(result.book, book) }
  claim if succeeds {
    every verdict in result.verdicts {
      if verdict is :new(gift) { has_no_far_date(gift, today) }
    }
  }

  claim if succeeds and not result.is_blocked() {
    has_every_family(result.book, list)
      and every line in list.lines { mark_written(line, result.book.families) is not none }
  }

  claim if succeeds and not result.is_blocked() {
    every line in list.lines { line.problems.is_empty() }
  }

  // Of each kind of envelope, it adds just as many as the ledger lacks.
  claim if succeeds and not result.is_blocked() {
    every wanted: Mark {
      new_with(wanted, result.verdicts)
        == max(0, rows_with(wanted, list, result.book.families) - gifts_with(wanted, book))
    }
  }

  rows = list.lines.map(line => ListRow.read(line, today))
  var widened = copy book
  first_rows = add_newcomers(edit widened, rows)
  directory = Directory.of(widened.families)
  verdicts = rows.map(row => judge(row, directory, first_rows.has(row.line.number)))
  compared = without_repeats(verdicts, book.gifts.values())
  spec is_clear = not compared.any(it => it is :problems(_))
  prove every at in 0..rows.size {
    if is_clear { verdicts[at] is :new(_) }
  }

  prove every at in 0..rows.size {
    if verdicts[at] is :new(gift) { mark_written(list.lines[at], widened.families) == mark(gift) }
  }

  prove every wanted: Mark {
    if is_clear {
      new_with(wanted, verdicts) == rows_with(wanted, list, widened.families)
    }
  } by {
    if is_clear { counts_agree(verdicts, list.lines, widened.families, wanted) }
  }

  new_families = widened.families.values()[book.families.size..].map(family => family.name)
  Preview { book: widened, new_families, verdicts: compared }
}

pub fn Preview.new_gifts(self) -> List<Gift> {
  @verdicts.filter_map(verdict => if verdict is :new(gift) { some(gift) } else { none })
}

pub fn Preview.is_blocked(self) -> Bool { @verdicts.any(verdict => verdict is :problems(_)) }

// A refusal leaves the ledger as it was.
pub fn bring_in(edit book: Ledger, list: Sheet, today: Date) {
  // It comes in whole or not at all.
  claim if fails { identical(book, old book) } else { has_every_row(book, list) }

  // A row that may have been cut wrongly stops it.
  claim if succeeds {
    every line in list.lines { line.problems.is_empty() }
  }

  // A second time, on whatever day, it adds nothing.
  claim if has_every_row(old book, list) { identical(book, old book) }

  // A gift is only ever added for a row that the ledger's own don't account for.
  claim if succeeds {
    every wanted: Mark {
      gifts_with(wanted, book)
        == max(gifts_with(wanted, old book), rows_with(wanted, list, book.families))
    }
  }

  // Nothing that's already there is altered.
  claim every id, gift in (old book).gifts { book.gifts.get(id) == gift }
  claim every id, family in (old book).families { book.families.get(id) == family }
  claim identical(book.avoided, (old book).avoided)

  claim adds_no_far_date(old book, book, today)
  claim if is_sound(old book) { is_sound(book) }

  preview = Preview.of(book, list, today)
  if preview.is_blocked() { fail Refusal.list_has_problems }
  var changed = copy preview.book
  record_new(edit changed, preview.verdicts)
  prove identical(changed.families, preview.book.families)
  prove every wanted: Mark {
    rows_with(wanted, list, changed.families) <= gifts_with(wanted, changed)
  }

  book = changed
}

fn record_new(edit book: Ledger, verdicts: [Verdict]) {
  claim identical(book.families, (old book).families)
    and identical(book.avoided, (old book).avoided)
  claim if is_sound(old book) { is_sound(book) }
  claim every id, gift in (old book).gifts { book.gifts.get(id) == gift }
  claim every id, gift in book.gifts {
    (old book).gifts.get(id) == gift or verdicts.has(:new(gift))
  }

  claim if (every wanted: Mark { new_with(wanted, verdicts) == 0 }) { identical(book, old book) }
  claim if succeeds {
    every wanted: Mark {
      gifts_with(wanted, book) == gifts_with(wanted, old book) + new_with(wanted, verdicts)
    }
  }

  for at, verdict in verdicts {
    invariant every wanted: Mark {
      gifts_with(wanted, book) == gifts_with(wanted, old book) + new_with(wanted, verdicts[..at])
    }

    :new(gift) = verdict else continue
    prove new_with(mark(gift), verdicts) > 0
    book.record(gift)
  }
}

// A good row is new, until it's compared with the ledger.
fn judge(row: ListRow, directory: Directory, adds_family: Bool) -> Verdict {
  name = row.name else return :problems(row.problems)
  found = directory.matches(name)
  [(id, family)] = found else {
    names = found.map(it => "“{it.1.name}”").join(" or ")
    problem = Problem.under(:family, "This could be {names}. Space the name as the ledger does.")
    return :problems(row.problems + [problem])
  }

  if adds_family and row.line.cell(:relation).is_empty() {
    problem = Problem.under(:relation, "{name} is a new family, so say how they're related to you.")
    return :problems(row.problems + [problem])
  }

  listed = row.gift else return :problems(row.problems)
  :new(listed.with_family(id, row.relation else family.relation))
}

// Each gift in the ledger accounts for one row, the earliest, so two equal envelopes stay two.
fn without_repeats(verdicts: [Verdict], entries: [Gift]) -> List<Verdict> {
  claim result.size == verdicts.size
  claim every at in 0..verdicts.size {
    result[at] == verdicts[at]
      or (verdicts[at] is :new(gift) and result[at] == :already_there(gift))
  }

  claim every wanted: Mark {
    new_with(wanted, result)
      == max(0, new_with(wanted, verdicts) - entries.count(it => mark(it) == wanted))
  }

  var unclaimed = Map<Mark, Int>()
  for at, gift in entries {
    invariant every wanted: Mark {
      (unclaimed.get(wanted) else 0) == entries[..at].count(it => mark(it) == wanted)
    }

    unclaimed.get_or_insert(mark(gift), 0) += 1
  }

  var compared = List<Verdict>()
  for at, verdict in verdicts {
    invariant every wanted: Mark {
      surplus = new_with(wanted, verdicts[..at]) - entries.count(it => mark(it) == wanted)
      new_with(wanted, compared) == max(0, surplus)
        and (unclaimed.get(wanted) else 0) == max(0, -surplus)
    }

    if verdict is :new(gift) and unclaimed.get(mark(gift)) is some(count) and count > 0 {
      unclaimed[mark(gift)] = count - 1
      compared.push(:already_there(gift))
    } else {
      compared.push(verdict)
    }
  }

  compared
}

fn mark(gift: Gift) -> Mark {
  Gift { family, direction, occasion, date, amount, .. } = gift
  Mark { family, direction, occasion, date, amount }
}

// Each row has a family in the ledger, and a gift there that no other row accounts for.
pub spec fn has_every_row(book: Ledger, list: Sheet) -> Bool {
  has_every_family(book, list)
    and (every line in list.lines { mark_written(line, book.families) is not none })
    and every wanted: Mark {
      rows_with(wanted, list, book.families) <= gifts_with(wanted, book)
    }
}

spec fn has_every_family(book: Ledger, list: Sheet) -> Bool {
  every line in list.lines { has_namesake(book.families, line.cell(:family)) }
}

spec fn rows_with(wanted: Mark, list: Sheet, families: Map<FamilyId, Family>) -> Int {
  list.lines.count(line => mark_written(line, families) == wanted)
}

spec fn gifts_with(wanted: Mark, book: Ledger) -> Int {
  book.gifts.values().count(gift => mark(gift) == wanted)
}

spec fn new_with(wanted: Mark, verdicts: [Verdict]) -> Int {
  verdicts.count(it => is_new_as(it, wanted))
}

spec fn has_no_far_date(gift: Gift, today: Date) -> Bool {
  is_within_a_year(gift.date, today)
    and (if gift.reply is :returned(sent) { is_within_a_year(sent.date, today) })
}

spec fn is_new_as(verdict: Verdict, wanted: Mark) -> Bool {
  verdict is :new(gift) and mark(gift) == wanted
}

// What a row says, whatever the day. Only the claims use this.
fn mark_written(line: Line, families: Map<FamilyId, Family>) -> Mark? {
  [(family, _)] = Directory.of(families).matches(line.cell(:family)) else return none
  Mark {
    family,
    direction: try read_direction(line.cell(:direction)),
    occasion: try read_occasion(line.cell(:occasion)),
    date: try read_date(line.cell(:date)),
    amount: try read_yen(line.cell(:amount)),
  }
}

proof fn counts_agree(
  verdicts: [Verdict],
  lines: [Line],
  families: Map<FamilyId, Family>,
  wanted: Mark,
) {
  require verdicts.size == lines.size
  require every at in 0..lines.size {
    is_new_as(verdicts[at], wanted) == (mark_written(lines[at], families) == wanted)
  }

  claim new_with(wanted, verdicts) == lines.count(line => mark_written(line, families) == wanted)

  if lines.size > 0 {
    last = lines.size - 1
    counts_agree(verdicts[..last], lines[..last], families, wanted)
  }
}
