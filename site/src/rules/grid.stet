// The text of a list, cut into rows and cells, with whatever may have been cut wrongly marked.
import csv
import unicode

pub type Cause = unclosed_quote | joined_rows | extra_cells

// `at` is the position of the cell where the row went wrong.
pub data BadCut { cause: Cause, at: Int }

// `number` is the one that a spreadsheet shows beside the row.
pub data GridRow { number: Int, cells: List<Text>, bad_cuts: List<BadCut> }

// Empty rows are left out. A row with an unclosed quote is the last, and has no cells.
pub data Grid { separator: csv.Separator, rows: List<GridRow> }

// A gift takes five cells, so a row that has one has at least this many separators.
pub const separators_in_a_gift = 4

// A spreadsheet's clipboard leaves the quotes in 5" pipe or "Chef" knife as they are.
const leniency = csv.Leniency { quotes: :allow_stray, trim_around_quotes: true }

pub fn Grid.read(text: Str) -> Grid {
  plain = with_plain_line_ends(text)
  separator: csv.Separator = if has_tabs(plain) { '\t' } else { ',' }
  Grid { separator, rows: cut(plain, separator) }
}

pub fn with_plain_line_ends(text: Str) -> Text { text.replace("\r\n", "\n").replace("\r", "\n") }

// The first row ends at the first line break that's outside quotes.
fn has_tabs(text: Str) -> Bool {
  var is_quoted = false
  for line in text.split('\n') {
    if unicode.trim(line).is_empty() { continue }
    if line.has('\t') { return true }
    is_quoted = is_quoted != (line.bytes.count(it => it == '"') % 2 == 1)
    if not is_quoted { break }
  }

  false
}

fn cut(text: Str, separator: csv.Separator) -> List<GridRow> {
  strict = csv.repair(text, separator, leniency)
  var reader = csv.reader(strict, separator)
  var rows = List<GridRow>()
  loop {
    has_row = reader.next() catch error {
      so_far = strict.split('\n').list()[reader.line - 1..error.line].join("\n")
      unclosed = BadCut { cause: :unclosed_quote, at: last_quoted_cell(so_far, separator) }
      rows.push(GridRow { number: reader.row_number, cells: [], bad_cuts: [unclosed] })
      return rows
    }

    if not has_row { return rows }

    var bad_cuts = List<BadCut>()
    for at, cell in reader.row {
      if may_hold_a_row(cell, separator) { bad_cuts.push(BadCut { cause: :joined_rows, at }) }
    }

    // A name or a note is one line in the forms.
    cells = reader.row.map(cell => Text(unicode.trim(cell.replace("\n", " "))))
    if cells.all(cell => cell.is_empty()) and bad_cuts.is_empty() { continue }
    if rows.first() is some(top)
        and first_extra_cell(cells, top.cells.size, separator) is some(at) {
      bad_cuts.push(BadCut { cause: :extra_cells, at })
    }

    rows.push(GridRow { number: reader.row_number, cells, bad_cuts })
  }
}

// The reader doesn't say which cell it stopped in. That's the last one that it can read up to.
fn last_quoted_cell(row: Str, separator: csv.Separator) -> Int {
  for at in reverse 0..row.size {
    if row[at] != '"' { continue }
    before = csv.rows(row[..at], separator) catch _ { continue }
    if before.first() is some(cells) { return cells.size - 1 }
  }

  0
}

// Two stray quotes, such as ditto marks, make one cell of all that's between them. Only a quoted
// cell can have a line break.
fn may_hold_a_row(cell: Str, separator: csv.Separator) -> Bool {
  cell.has('\n') and cell.bytes.count(it => it == separator) >= separators_in_a_gift
}

// An unquoted comma moves the cells after it along, and the one that's pushed out may be empty. A
// tab isn't typed into a cell, so spare ones are harmless.
fn first_extra_cell(cells: [Text], width: Int, separator: csv.Separator) -> Int? {
  for at in width..cells.size {
    if separator == ',' or not cells[at].is_empty() { return at }
  }

  none
}
