// What one row of a list says, read by the forms' rules. Nothing here depends on the ledger.
import time { Date }
import unicode
import ./amounts { Yen, read_yen }
import ./customs { Guests, Occasion, Party, Relation, max_guests }
import ./form_dates { checked_date, is_within_a_year }
import ./gifts { Direction, FamilyId, Gift, Name, Reply, ReturnGift, calls_for_return }
import ./ledger { Refusal }
import ./sheet { Column, Line, Problem, is_word }

// A return that wasn't written down within this many days is taken to have been dealt with.
const days_until_settled = 365

// A gift whose family hasn't been looked up yet.
pub data ListedGift {
  direction: Direction,
  occasion: Occasion,
  date: Date,
  amount: Yen,
  party: Party,
  are_seats_guessed: Bool,
  note: Text,
  reply: Reply,
}

// A row with problems keeps what could be read, so that they don't spread to its family's others.
pub data ListRow {
  line: Line,
  name: Name? = none,
  relation: Relation? = none,
  gift: ListedGift? = none,
  problems: List<Problem>,
}

// What's wrong with one cell.
data Slip { message: Text }

pub fn ListedGift.with_family(self, family: FamilyId, relation: Relation) -> Gift {
  ListedGift { direction, occasion, date, amount, party, are_seats_guessed, note, reply } = self
  Gift {
    family,
    relation,
    direction,
    occasion,
    date,
    amount,
    party,
    are_seats_guessed,
    note,
    reply,
  }
}

// Every cell is looked at, so that she hears of all a row's problems at once.
pub fn ListRow.read(line: Line, today: Date) -> ListRow {
  claim identical(result.line, line)
  claim if result.name is some(name) { name == line.cell(:family) }
  claim if result.gift is some(it) {
    line.problems.is_empty()
      and it.direction == read_direction(line.cell(:direction))
      and it.occasion == read_occasion(line.cell(:occasion))
      and it.date == read_date(line.cell(:date))
      and it.amount == read_yen(line.cell(:amount))
  }

  claim if result.gift is some(it) {
    is_within_a_year(it.date, today)
      and (if it.reply is :returned(sent) { is_within_a_year(sent.date, today) })
  }

  // A return that's owed is never let go, unless she says so or the gift is over a year old.
  claim if result.gift is some(it) and it.reply is :waived {
    is_word(line.cell(:return_gift), "Not needed") or time.days_between(it.date, today) > 365
  }

  if line.says_nothing() { return ListRow { line, problems: line.problems } }
  var row = ListRow { line, problems: line.problems }
  date = row.check(:date, cell => date_in(cell, today))
  row.name = row.check(:family, cell => Name.of(cell) else fail slip(:no_name))
  row.relation = row.check_filled(
    :relation,
    cell => read_relation(cell) else fail none_of(Relation.all.map(it => it.label)),
  )
  direction = row.check(
    :direction,
    cell => read_direction(cell) else fail none_of(Direction.all.map(it => it.label)),
  )
  occasion = row.check(
    :occasion,
    cell => read_occasion(cell) else fail none_of(Occasion.all.map(it => it.label)),
  )
  amount = row.check(:amount, cell => read_yen(cell) else fail slip(:bad_amount))
  adults = row.check_filled(:adults, guests_in)
  children = row.check_filled(:children, guests_in)
  reply = row.check_reply(date, today)

  if not row.problems.is_empty() { return row }
  (some(on), some(way), some(event), some(sum)) =
    (date, direction, occasion, amount) else panic("a cell that can't be read is a problem")

  (party, are_seats_guessed) = seats(event, sum, adults, children)
  would_be_owed = way == :received and reply is :open and calls_for_return(event, party)
  is_old = time.days_between(on, today) > days_until_settled
  row.gift = ListedGift {
    direction: way,
    occasion: event,
    date: on,
    amount: sum,
    party,
    are_seats_guessed,
    note: line.cell(:note),
    reply: if would_be_owed and is_old { :waived } else { reply },
  }

  row
}

// What Return and Return date say between them.
fn ListRow.check_reply(edit self, gift_date: Date?, today: Date) -> Reply {
  is_waived = is_word(@line.cell(:return_gift), "Not needed")
  has_amount = not is_waived and not @line.cell(:return_gift).is_empty()
  cost = if has_amount { @check(:return_gift, cost_in) } else { none }
  sent_on = @check_filled(:return_date, cell => {
    if not has_amount {
      fail Slip { message: "A return's date needs its amount, under Return." }
    }

    sent = date_in(cell, today)
    if gift_date is some(given) and sent < given { fail slip(:before_the_gift) }
    sent
  })

  if cost is some(amount) and (sent_on else gift_date) is some(date) {
    return :returned(ReturnGift { date, amount })
  }

  if is_waived { :waived } else { :open }
}

// Reads a cell, or notes its problem.
fn ListRow.check<T: Owned>(edit self, column: Column, read_cell: fn(Str) -> T fails Slip) -> T? {
  read_cell(@line.cell(column)) catch wrong {
    @problems.push(Problem.under(column, wrong.message))
    return none
  }
}

// The same, for a cell that may be blank.
fn ListRow.check_filled<T: Owned>(
  edit self,
  column: Column,
  read_cell: fn(Str) -> T fails Slip,
) -> T? {
  if @line.cell(column).is_empty() { none } else { @check(column, read_cell) }
}

// The party, and whether it's a guess.
fn seats(occasion: Occasion, amount: Yen, adults: Guests?, children: Guests?) -> (Party, Bool) {
  claim result.1 == (occasion is (:wedding | :memorial) and adults is none and children is none)
  claim if result.1 {
    seat = if occasion == :wedding { 20_000 } else { 5_000 }
    result.0 == Party { adults: if amount > seat { 1 } else { 0 } }
  }

  if occasion.has_meal() and adults is none and children is none {
    return (Party { adults: if amount > occasion.adult_seat { 1 } else { 0 } }, true)
  }

  (Party { adults: adults else 0, children: children else 0 }.seated_at(occasion), false)
}

fn slip(refusal: Refusal) -> Slip { Slip { message: refusal.message } }

fn date_in(cell: Str, today: Date) -> Date {
  date = read_date(cell)
    else fail Slip { message: "Enter a real date, such as 2015-06-07, 2015/6/7 or 2015年6月7日." }
  checked_date(date, today) catch refusal { fail slip(refusal) }
}

// The year has all four digits, since 15/6/7 could mean several days.
pub fn read_date(cell: Str) -> Date? {
  plain = unicode.nfkc(cell)
  date_between(plain, "-", "-")
    else date_between(plain, "/", "/")
    else date_between(try plain.strip_suffix("日"), "年", "月")
}

fn date_between(text: Str, after_year: Str, after_month: Str) -> Date? {
  (year, some(rest)) = text.cut_text(after_year) else return none
  (month, some(day)) = rest.cut_text(after_month) else return none
  if year.size != 4 or month.size > 2 or day.size > 2 { return none }
  Date.of(try year.parse_digits(10), try month.parse_digits(10), try day.parse_digits(10))
}

pub fn read_direction(cell: Str) -> Direction? {
  Direction.all.first_where(it => is_word(cell, it.label))
}

pub fn read_occasion(cell: Str) -> Occasion? {
  Occasion.all.first_where(it => is_word(cell, it.label))
}

fn read_relation(cell: Str) -> Relation? { Relation.all.first_where(it => is_word(cell, it.label)) }

fn none_of(words: [Str]) -> Slip { Slip { message: "Enter one of these: {words.join(", ")}." } }

fn guests_in(cell: Str) -> Guests {
  if unicode.nfkc(cell).parse_digits(10) is some(count) and count <= max_guests { return count }
  fail Slip { message: "Enter a number from 0 to {max_guests}, or leave it blank." }
}

fn cost_in(cell: Str) -> Yen {
  read_yen(cell) else fail Slip { message: "Enter an amount or “Not needed”, or leave it blank." }
}
