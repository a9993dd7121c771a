import unicode

const headings = "Date,Family,Direction,Occasion,Amount,Note"

fn column_of(text: Str, column: Column) -> List<(Int, Text)> {
  Sheet.read(text).lines.map(line => (line.number, Text(line.cell(column))))
}

fn problems(text: Str) -> List<(Int, Text)> {
  Sheet.read(text).lines.flat_map(line => line.problems.map(it => (line.number, it.column)))
}

test "headings come in any order, case and width, and others are named" {
  text =
    " amount\tAddress\tＤＡＴＥ\tFamily\t\tOccasion\tDirection\tAddress\t\n15,000\tKobe\t1\t2\t3"
  expect Sheet.read(text).ignored == ["Address", "Column 5", "Address"]
  expect column_of(text, :amount) == [(2, "15,000")] and column_of(text, :date) == [(2, "1")]
  expect column_of(text, each(Column.direction, Column.note)) == [(2, "")]
}

test "a heading that's missing or repeated refuses the list" {
  expect Sheet.read("Date,Family,Direction,Note, note") fails Unreadable.bad_headings(
    [:occasion, :amount],
    [:note],
  )
  expect Sheet.read(each("", " \n", ",,\n")) fails Unreadable.empty
  expect Sheet.read("Date,\"Family\n1,2") fails Unreadable.bad_quote_in_headings
}

test "rows are counted as a spreadsheet does, whatever ends them" {
  text = "\u{feff}\n{headings}\n1,,,,,\"two\nlines\"\n\n , ,\u{3000}\n2,,,,, \"Hana, \"\"our\"\" first\" \n"
  expect column_of(text.replace("\n", each("\n", "\r\n", "\r")), :note)
    == [(3, "two lines"), (6, `Hana, "our" first`)]
}

test "only the first row says whether tabs separate the cells" {
  tabbed = headings.replace(",", "\t")
  expect column_of("{headings}\n1,,,,,a\tb", :note) == [(2, "a\tb")]
  expect column_of("\t\t\n{headings}\n1,,,,,a", :note) == [(3, "a")]
  expect column_of("{tabbed}\n\t\t\t\t\t5\" cake, plain", :note) == [(2, "5\" cake, plain")]
  expect column_of("\"Home\ntown\"\t{tabbed}\nKobe\t1", :date) == [(2, "1")]
}

test "a quote that isn't closed is a problem in its row and column" {
  rest = each("", "\n3,,,,1,", "\n3,,,,\"10,000\",")
  expect problems("{headings}\n1,,,,,\"a\nb\"\n2,\"c\nd\",,\"Birth,1,{rest}") == [(3, "Occasion")]
  expect problems("{headings}\n\"2,,,,1,{rest}") == [(2, "Date")]
}

test "a comma without quotes never cuts an amount or a note short unnoticed" {
  ending = each(
    "10,000,",
    "¥1,000,000,",
    "5,000円,",
    "１０,０００,",
    "10000,Hana, our first",
    "10000,2015 trip,,",
    "500,Hana,,",
  )
  expect problems("{headings}\n1,,,,{ending}") == [(2, "Column 7")]
}

test "a row may be as long as the heading row, blank headings included, or stop short" {
  expect problems("{headings},,\n1,,,,10000,Hana,,\n2,,,,10000\n,,,,,,,,,,").is_empty()
}

test "with tabs, only text beyond the headings is a problem" {
  list = "{headings}\n1,,,,10,000,,\n2,,,,10000,Hana,,Kobe".replace(",", "\t")
  expect problems(list) == [(3, "Column 8")]
}

test "any cells that a spreadsheet writes are read back" (names: List<Text>) {
  var writer = csv.Writer.for_programs(if each(true, false) { '\t' } else { ',' })
  writer.write_row(["Family", "Date", "Direction", "Occasion", "Amount"])
  for name in names { writer.write_row([name, "1", "", "", ""]) }
  expect column_of(writer.take_text(), :family).map(it => it.1) == names.map(name => {
    Text(unicode.trim(name.replace("\r\n", " ").replace("\r", " ").replace("\n", " ")))
  })
}

test "a cell is a problem just when it has a line break and four of the list's separators" (
  picks: List<u8>,
) {
  (separator, at) = (each<csv.Separator>(',', '\t'), each(0, 5, 6))
  pieces = [",", ",", "\t", "\t", "\n", "\r\n", "\r", "\"", "a", "、", "\u{ff0c}"]
  cell = picks.map(pick => pieces[pick % 11]).join("")
  names = "{headings},Address".split(',').list().map(name => Text(name))
  var cells = List.filled(7, Text(""))
  cells[at] = cell
  var writer = csv.Writer.for_programs(separator)
  for row in [names, cells] { writer.write_row(row) }
  is_joined = (cell.has('\n') or cell.has('\r')) and cell.split(separator).list().size > 4
  expect problems(writer.take_text()) == if is_joined { [(2, names[at])] } else { [] }
}

// What someone might type in a cell, with no thought for quoting.
table Jotting | typed: Str {
  blank       | ""
  word        | "Hana"
  ditto       | `"`
  opening     | `"Best wishes`
  closing     | `cake 5"`
  spaced      | ` " `
  quoted      | `"Hana"`
  two_lines   | "\"two\nlines\""
}

// It's where the jottings go among the five cells that a gift needs.
type Place = Int where 0 <= it <= 5

test "whatever is jotted beside them, every gift has a row of its own or the list is stopped" (
  heading: Jotting,
  jottings: List<Jotting>,
  place: Place,
) {
  separator = each(",", "\t")
  var rows = List<Text>()
  for at, jotting in [heading] + jottings {
    var cells: List<Text> = ["Date", "Family", "Direction", "Occasion", "Amount"]
    if at > 0 {
      cells = ["2027-02-01", "Family {at}", "Given", "Birth", "10000"]
    }

    cells.insert(place, jotting.typed)
    rows.push(cells.join(separator))
  }

  list = Sheet.read(rows.join("\n")) catch _ {
    expect heading is (:ditto | :opening | :spaced | :two_lines)
    return
  }

  if list.lines.any(line => not line.problems.is_empty()) { return }
  expect list.lines.map(line => Text(line.cell(:family)))
    == List.filled_by(jottings.size, at => "Family {at + 1}")
}

// Some have a comma, which is left unquoted.
table Typed | cell: Str {
  blank     | ""
  word      | "Hana"
  digits    | "5000"
  in_man    | "1万"
  thousands | "10,000"
  wide      | "１０,０００"
  priced    | "Towels worth 2,500"
  trailing  | "Towels,"
}

type TypedRow = List<Typed> where it.size == 6

test "a full row is read just as it was typed, or else a comma in it is a problem" (
  order: List<u8>,
  row: TypedRow,
) {
  var columns: List<Column> = [:date, :family, :direction, :occasion, :amount, :note, :return_gift]
  for at, pick in order { columns.swap(at % 7, pick % 7) }
  cells = ["1"] + row.map(it => Text(it.cell))
  (separator, spare) = each((",", ""), ("\t", ""), ("\t", "\t\t"))
  labels = columns.map(it => Text(it.label))
  line = copy Sheet.read("{labels.join(separator)}\n{cells.join(separator)}{spare}").lines[0]
  is_as_typed = columns.map(it => Text(line.cell(it))) == cells
  expect is_as_typed or not line.problems.is_empty()
  expect line.problems.is_empty() or (separator == "," and cells.any(it => it.has(',')))
}

test "any jumble of quotes, commas and line ends is read or refused" (picks: List<u8>) {
  pieces = ["\"", "\"", ",", ",", "\n", "\r", "\t", " ", "1", "000", "万", "\u{feff}"]
  jumble = picks.map(pick => pieces[pick % 12]).join("")
  numbers = Sheet.read("{headings}\n{jumble}").lines.map(line => line.number)
  expect numbers == Set.of(numbers).keys().sorted() and numbers.all(number => number >= 2)
  expect Sheet.read(jumble) fails Unreadable(_)
}
