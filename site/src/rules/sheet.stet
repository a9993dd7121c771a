// A list's rows, with each cell under its heading.
import csv
import ./grid { Cause, Grid, GridRow, separators_in_a_gift }
import ./ledger { name_key }

pub table Column | label: Str    | is_required: Bool {
  date           | "Date"        | true
  family         | "Family"      | true
  direction      | "Direction"   | true
  occasion       | "Occasion"    | true
  amount         | "Amount"      | true
  relation       | "Relation"    | false
  adults         | "Adults"      | false
  children       | "Children"    | false
  note           | "Note"        | false
  return_gift    | "Return"      | false
  return_date    | "Return date" | false
}

// `column` is a heading, or something like "Column 9" where there's none.
pub data Problem { column: Text, message: Text }

// `number` is the one that a spreadsheet shows beside the row. `problems` says where it may have
// been cut wrongly.
pub data Line { number: Int, cells: Map<Column, Text>, problems: List<Problem> }

pub data Sheet { ignored: List<Text>, lines: List<Line> }

pub type Unreadable =
  | empty
  | bad_quote_in_headings
  | joined_headings
  | bad_headings(missing: List<Column>, repeated: List<Column>)

pub fn Sheet.read(text: Str) -> Sheet {
  Grid { separator, rows } = Grid.read(text)
  headings = headings_in(rows.first() else fail Unreadable.empty)
  columns = columns_under(headings)
  Sheet {
    ignored: ignored_columns(rows[1..], headings, columns),
    lines: rows[1..].map(row => line_of(row, headings, columns, separator)),
  }
}

pub fn Problem.under(column: Column, message: Str) -> Problem {
  Problem { column: column.label, message }
}

// Text that a list doesn't give is blank.
pub fn Line.cell(self, column: Column) -> Str { @cells.get(column) else "" }

// A row says nothing if its quote isn't closed, or if it stops before the first known heading.
pub fn Line.says_nothing(self) -> Bool { @cells.is_empty() }

// Finds one of the page's words, however it's typed.
pub fn is_word(typed: Str, word: Str) -> Bool { name_key(typed) == word.lower_ascii() }

fn headings_in(top: GridRow) -> [Text] {
  bad_cut = top.bad_cuts.first() else return top.cells
  fail match bad_cut.cause {
    :unclosed_quote => Unreadable.bad_quote_in_headings
    :joined_rows => Unreadable.joined_headings
    :extra_cells => panic("the other rows are measured against the first")
  }
}

fn columns_under(headings: [Text]) -> List<Column?> {
  columns = headings.map(heading => Column.all.first_where(it => is_word(heading, it.label)))
  missing = Column.all.filter(it => it.is_required and not columns.has(it))
  repeated = Column.all.filter(it => columns.count(other => other == it) > 1)
  if missing.is_empty() and repeated.is_empty() { return columns }
  fail Unreadable.bad_headings(missing, repeated)
}

fn ignored_columns(rows: [GridRow], headings: [Text], columns: [Column?]) -> List<Text> {
  var ignored = List<Text>()
  for at, heading in headings {
    is_used = not heading.is_empty() or rows.any(row => is_filled(row.cells, at))
    if columns[at] is none and is_used { ignored.push(column_name(headings, at)) }
  }

  ignored
}

fn line_of(row: GridRow, headings: [Text], columns: [Column?], separator: csv.Separator) -> Line {
  var cells = Map<Column, Text>()
  for at, cell in row.cells {
    if columns.get(at) is some(some(column)) { cells[column] = cell }
  }

  problems = row.bad_cuts.map(it => Problem {
    column: column_name(headings, it.at),
    message: explain(it.cause, separator),
  })

  Line { number: row.number, cells, problems }
}

fn explain(cause: Cause, separator: csv.Separator) -> Text {
  match cause {
    :unclosed_quote => "A quote here isn't closed at the cell's end, so the rest can't be read."
    :joined_rows => {
      separators = if separator == ',' { "commas" } else { "tabs" }
      "This cell has a line break and {separators_in_a_gift} or more {separators}, so a stray "
        + "quote may have joined rows. Remove the quote, or the line break."
    }
    :extra_cells => {
      remedy = if separator == ',' {
        "Put quotes around a cell that has a comma, or remove the spare comma."
      } else {
        "Give this column a heading, or remove its text."
      }

      "This row has more cells than there are headings. {remedy}"
    }
  }
}

fn is_filled(cells: [Text], at: Int) -> Bool { at < cells.size and not cells[at].is_empty() }

fn column_name(headings: [Text], at: Int) -> Text {
  if is_filled(headings, at) { headings[at] } else { "Column {at + 1}" }
}
