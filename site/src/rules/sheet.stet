// The text of a list, cut into rows and cells, with each cell under its heading.
import csv
import unicode
import ./ledger { name_key }

pub table Column | label: Str    | is_required: Bool {
  date           | "Date"        | true
  family         | "Family"      | true
  direction      | "Direction"   | true
  occasion       | "Occasion"    | true
  amount         | "Amount"      | true
  relation       | "Relation"    | false
  adults         | "Adults"      | false
  children       | "Children"    | false
  note           | "Note"        | false
  return_gift    | "Return"      | false
  return_date    | "Return date" | false
}

// `column` is a heading, or something like "Column 9" where there's none.
pub data Problem { column: Text, message: Text }

// `number` is the one that a spreadsheet shows beside the row. A row that couldn't be cut into
// cells has none, and a problem that says why.
pub data Line { number: Int, cells: Map<Column, Text>, problems: List<Problem> }

pub data Sheet { ignored: List<Text>, lines: List<Line> }

pub type Unreadable =
  | empty
  | bad_quote_in_headings
  | joined_headings
  | bad_headings(missing: List<Column>, repeated: List<Column>)

// `joined` has the positions of the cells that may have swallowed a row.
data GridRow { number: Int, cells: List<Text>, joined: List<Int> }

// `bad_quote` is the row and the position of the cell that stopped the reading.
data Grid { rows: List<GridRow>, bad_quote: (Int, Int)? = none }

// A gift takes five cells, so a row that has one has at least this many separators.
pub const separators_in_a_gift = 4

// A spreadsheet's clipboard leaves the quotes in 5" pipe or "Chef" knife as they are.
const leniency = csv.Leniency { quotes: :allow_stray, trim_around_quotes: true }

pub fn Sheet.read(text: Str) -> Sheet {
  plain = with_plain_line_ends(text)
  separator: csv.Separator = if has_tabs(plain) { '\t' } else { ',' }
  grid = cut(plain, separator)
  top = grid.rows.first() else {
    fail if grid.bad_quote is none { Unreadable.empty } else { Unreadable.bad_quote_in_headings }
  }

  if not top.joined.is_empty() { fail Unreadable.joined_headings }
  headings = top.cells
  columns = columns_under(headings)
  rows = grid.rows[1..]
  var lines = rows.map(row => line_of(row, headings, columns, separator))
  if grid.bad_quote is some((number, at)) {
    problem = Problem {
      column: column_name(headings, at),
      message: "A quote here isn't closed at the cell's end, so the rest can't be read.",
    }

    lines.push(Line { number, cells: Map(), problems: [problem] })
  }

  var ignored = List<Text>()
  for at, heading in headings {
    is_used = not heading.is_empty() or rows.any(row => is_filled(row.cells, at))
    if columns[at] is none and is_used { ignored.push(column_name(headings, at)) }
  }

  Sheet { ignored, lines }
}

pub fn with_plain_line_ends(text: Str) -> Text { text.replace("\r\n", "\n").replace("\r", "\n") }

pub fn Problem.under(column: Column, message: Str) -> Problem {
  Problem { column: column.label, message }
}

// Text that a list doesn't give is blank.
pub fn Line.cell(self, column: Column) -> Str { @cells.get(column) else "" }

// Finds one of the page's words, however it's typed.
pub fn is_word(typed: Str, word: Str) -> Bool { name_key(typed) == word.lower_ascii() }

// The first row ends at the first line break that's outside quotes.
fn has_tabs(text: Str) -> Bool {
  var is_quoted = false
  for line in text.split('\n') {
    if unicode.trim(line).is_empty() { continue }
    if line.has('\t') { return true }
    is_quoted = is_quoted != (line.bytes.count(it => it == '"') % 2 == 1)
    if not is_quoted { break }
  }

  false
}

fn cut(text: Str, separator: csv.Separator) -> Grid {
  strict = csv.repair(text, separator, leniency)
  var reader = csv.reader(strict, separator)
  var rows = List<GridRow>()
  loop {
    has_row = reader.next() catch error {
      so_far = strict.split('\n').list()[reader.line - 1..error.line].join("\n")
      return Grid { rows, bad_quote: (reader.row_number, last_quoted_cell(so_far, separator)) }
    }

    if not has_row { return Grid { rows } }

    var joined = List<Int>()
    for at, cell in reader.row {
      if may_hold_a_row(cell, separator) { joined.push(at) }
    }

    // A name or a note is one line in the forms.
    cells = reader.row.map(cell => Text(unicode.trim(cell.replace("\n", " "))))
    if cells.any(cell => not cell.is_empty()) or not joined.is_empty() {
      rows.push(GridRow { number: reader.row_number, cells, joined })
    }
  }
}

// Two stray quotes, such as ditto marks, make one cell of all that's between them. Only a quoted
// cell can have a line break.
fn may_hold_a_row(cell: Str, separator: csv.Separator) -> Bool {
  cell.has('\n') and cell.bytes.count(it => it == separator) >= separators_in_a_gift
}

// The reader doesn't say which cell it stopped in. That's the last one that it can read up to.
fn last_quoted_cell(row: Str, separator: csv.Separator) -> Int {
  for at in reverse 0..row.size {
    if row[at] != '"' { continue }
    before = csv.rows(row[..at], separator) catch _ { continue }
    if before.first() is some(cells) { return cells.size - 1 }
  }

  0
}

fn columns_under(headings: [Text]) -> List<Column?> {
  columns = headings.map(heading => Column.all.first_where(it => is_word(heading, it.label)))
  missing = Column.all.filter(it => it.is_required and not columns.has(it))
  repeated = Column.all.filter(it => columns.count(other => other == it) > 1)
  if missing.is_empty() and repeated.is_empty() { return columns }
  fail Unreadable.bad_headings(missing, repeated)
}

fn line_of(row: GridRow, headings: [Text], columns: [Column?], separator: csv.Separator) -> Line {
  GridRow { number, cells, joined } = row
  var line = Line { number, cells: Map(), problems: [] }
  for at, cell in cells {
    if columns.get(at) is some(some(column)) { line.cells[column] = cell }
  }

  for at in joined {
    separators = if separator == ',' { "commas" } else { "tabs" }
    message = "This cell has a line break and {separators_in_a_gift} or more {separators}, so a "
      + "stray quote may have joined rows. Remove the quote, or the line break."
    line.problems.push(Problem { column: column_name(headings, at), message })
  }

  if overflow(cells, headings.size, separator) is some(problem) { line.problems.push(problem) }
  line
}

// An unquoted comma moves the cells after it along, and the one that's pushed out may be empty. A
// tab isn't typed into a cell, so spare ones are harmless.
fn overflow(cells: [Text], width: Int, separator: csv.Separator) -> Problem? {
  if cells.size <= width { return none }
  (extra, remedy) = if separator == ',' {
    (0, "Put quotes around a cell that has a comma, or remove the spare comma.")
  } else {
    filled = try cells[width..].find_where(cell => not cell.is_empty())
    (filled, "Give this column a heading, or remove its text.")
  }

  Problem {
    column: column_name([], width + extra),
    message: "This row has more cells than there are headings. {remedy}",
  }
}

fn is_filled(cells: [Text], at: Int) -> Bool { at < cells.size and not cells[at].is_empty() }

fn column_name(headings: [Text], at: Int) -> Text {
  if is_filled(headings, at) { headings[at] } else { "Column {at + 1}" }
}
