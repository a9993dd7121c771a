import ./helpers { day }
import ./sheet { Sheet }

const today = day("2027-03-01")

// A good row, but for these cells.
fn row_with(changes: [(Column, Str)]) -> ListRow {
  text = "Date,Family,Direction,Occasion,Amount\n2027-02-01,Aoki,Received,Wedding,30000"
  var line = copy Sheet.read(text).lines[0]
  for (column, cell) in changes { line.cells[column] = cell }
  ListRow.read(line, today)
}

fn gift_with(changes: [(Column, Str)]) -> ListedGift {
  row_with(changes).gift else panic("the row has a problem")
}

fn wrong_in(changes: [(Column, Str)]) -> List<Text> {
  row_with(changes).problems.map(it => it.column)
}

test "a date is read in three ways, at either width" {
  written =
    each("2015-06-07", "2015-6-7", "2015/6/7", "2015年6月7日", "２０１５\u{ff0f}０６\u{ff0f}０７")
  expect gift_with([(:date, written)]).date == day("2015-06-07")
  expect gift_with([(:date, "2028/3/1")]).date == day("2028-03-01")
}

test "a date that's unclear, unreal or too far ahead is a problem" {
  for written in ["", "15/6/7", "6/7/2015", "2015/6-7", "2015年6月7", "2015/6", "2015/+6/7"] {
    expect wrong_in([(:date, written)]) == ["Date"]
  }

  expect wrong_in([(:date, each("2027-02-29", "2028-03-02", "20277-02-01"))]) == ["Date"]
}

test "each of the page's words is read, in any case and width" (
  direction: Direction,
  occasion: Occasion,
  relation: Relation,
) {
  row = row_with([
    (:direction, direction.label.upper_ascii()),
    (:occasion, occasion.label.replace(" ", "\u{3000}").replace("i", "Ｉ")),
    (:relation, relation.label),
  ])
  expect row.relation == relation
  expect row.gift?.direction == direction and row.gift?.occasion == occasion
}

test "every problem in a row is given, and each just once" {
  expect wrong_in(Column.all.map(column => (column, if column == :family { "" } else { "21?" })))
    == [
      "Date", "Family", "Relation", "Direction", "Occasion", "Amount", "Adults", "Children",
      "Return", "Return date",
    ]
  expect wrong_in([(:adults, each("21", "-1", "1.5")), (:children, "20")]) == ["Adults"]
  expect wrong_in([(:return_gift, "towels"), (:return_date, "2027-02-02")]) == ["Return"]
}

fn seats_at(occasion: Str, amount: Str, adults: Str, children: Str) -> (Int, Int, Bool) {
  it = gift_with([
    (:occasion, occasion),
    (:amount, amount),
    (:adults, adults),
    (:children, children),
  ])
  (it.party.adults, it.party.children, it.are_seats_guessed)
}

test seats_at {
  "Wedding", "20001", "", ""         => (1, 0, true)
  "Wedding", "20000", "", ""         => (0, 0, true)
  "Memorial service", "5001", "", "" => (1, 0, true)
  "Memorial service", "5000", "", "" => (0, 0, true)
  "Wedding", "30000", "0", ""        => (0, 0, false)
  "Wedding", "30000", "", "２"       => (0, 2, false)
  "Birth", "30000", "", ""           => (0, 0, false)
  "Birth", "30000", "2", "1"         => (0, 0, false)
}

fn reply_to(direction: Str, occasion: Str, date: Str, written: Str) -> Reply {
  gift_with([
    (:direction, direction),
    (:occasion, occasion),
    (:date, date),
    (:return_gift, written),
  ]).reply
}

test reply_to {
  "Received", "Birth", "2026-03-01", ""              => :open
  "Received", "Birth", "2026-02-28", ""              => :waived
  "Given", "Birth", "2015-06-07", ""                 => :open
  "Received", "Wedding", "2015-06-07", ""            => :open
  "Received", "Starting school", "2015-06-07", ""    => :open
  "Received", "Birth", "2027-02-01", "ｎｏｔ NEEDED" => :waived
  "Given", "Birth", "2015-06-07", "5千"              => :returned(ReturnGift { date: day("2015-06-07"), amount: 5_000, item: "" })
}

test "a return's date needs an amount, and follows the form's rules" {
  good = each("2027-02-01", "2028-03-01")
  expect gift_with([(:return_gift, "5000"), (:return_date, good)]).reply
    == :returned(ReturnGift { date: day(good), amount: 5_000 })
  expect wrong_in([(:return_gift, each("", "Not needed")), (:return_date, good)]) == ["Return date"]
  expect wrong_in([(:return_gift, "5000"), (:return_date, each("2027-01-31", "2028-03-02"))])
    == ["Return date"]
}
