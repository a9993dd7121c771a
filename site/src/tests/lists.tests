// Bringing in a list from a spreadsheet. The page's clock starts on 1 March 2027.
import test_tabs { BrowserTab, css, wait }
import ../rules/backup
import ../rules/ledger { Ledger }
import ./helpers {
  amount, bring_in, debts, list_a, open_empty_ledger, open_saved, open_screen, preview_counts,
  preview_list, related, restore, totals, whose,
}

with test_tabs

fn cells(tab: BrowserTab, column: Int) -> List<Text> {
  tab.texts(css("tbody td:nth-child({column})"))
}

// Each row's number and status, as the preview lists them.
fn statuses(tab: BrowserTab) -> List<Text> {
  tab.texts(css(".preview tbody td:first-child, .preview .badge")).chunks(2).map(it => it.join(" "))
}

fn faulty_columns(tab: BrowserTab) -> List<Text> {
  tab.texts(css(".preview .problem")).map(it => Text(it.cut(':').0))
}

test "a list is previewed, comes in whole, and goes with one Undo" {
  set_time_limit(120s)
  tab = open_empty_ledger()
  preview_list(tab, list_a)
  expect preview_counts(tab) == ["5", "1", "0"]
  expect tab.texts(css(".newcomers")) == ["3 new families: 山田 太郎, Baba, Chiba"]
  tab.click("Cancel")
  expect totals(tab) == ["0", "¥0", "¥0"] and tab.is_disabled("Undo")

  bring_in(tab, list_a)
  expect totals(tab) == ["5", "¥55,000", "¥10,000"] and tab.is_visible("Brought in 5 gifts.")
  expect cells(tab, 2) == ["Baba", "Chiba", "Baba", "山田 太郎", "山田 太郎"]
  expect tab.texts(css("tbody .occasion small")) == ["Hana, our first", "Our wedding"]
  expect tab.texts(css("tbody .occasion"))[4].starts_with("Wedding, 1 adult (guessed)")
  expect cells(tab, 6) == ["Owed", "Not needed", "Got ¥5,000", "Sent ¥3,000", "At the meal"]
  tab.click("Got ¥5,000")
  expect tab.texts(css(".settled")) == ["A return gift, worth ¥5,000, on Sep 14, 2019."]
  tab.click("Close")
  expect debts(tab) == [
    "Return owed to Baba",
    "by Mar 12, 2027",
    "¥3,000",
    "What you sent 山田 太郎 for the same gift",
  ]

  tab.click("Undo")
  tab.click("Ledger")
  expect totals(tab) == ["0", "¥0", "¥0"]
  tab.click("Families")
  expect tab.is_visible("Nobody yet. A family is added when you record its first gift.")
}

test "a guessed seat guides the advice, and is marked until it's corrected" {
  set_time_limit(120s)
  tab = open_empty_ledger()
  bring_in(tab, list_a)
  tab.reload()
  tab.click("Settings")
  tab.click("Download a backup")
  tab.click("Erase the ledger")
  tab.click("Empty it")
  restore(tab, tab.downloads()[0].text())

  tab.click("Advice")
  tab.paste(whose, "山田 太郎")
  expect tab.texts(css(".from-them small"))[0] == "Wedding, Jun 2015 · 1 adult (guessed)"
  expect amount(tab) == "¥50,000"
  tab.click("One adult fewer")
  expect amount(tab) == "¥30,000"
  tab.click("One adult fewer")
  expect amount(tab) == "¥10,000"

  tab.click("Ledger")
  tab.click("Correct 山田 太郎, Wedding, 2015-06-07")
  tab.click("One adult more")
  tab.click("Save")
  preview_list(tab, list_a)
  expect preview_counts(tab) == ["0", "0", "5"]
  tab.click("Bring it in")
  expect totals(tab)[0] == "5" and cells(tab, 3)[4] == "Wedding, 2 adults Our wedding"
}

test "a row that's already there changes nothing, but a second equal envelope comes in" {
  set_time_limit(120s)
  tab = open_empty_ledger()
  bring_in(tab, list_a)
  preview_list(tab, list_a.replace("Birth,10000,,,,,", "Birth,10000,,,5000,,"))
  expect preview_counts(tab) == ["0", "0", "5"]
  tab.click("Bring it in")
  expect cells(tab, 6)[0] == "Owed" and tab.is_visible("That list has nothing new.")

  longer = "{list_a}\n2027-02-10,Baba,,Received,Birth,10000,,,,,"
  preview_list(tab, longer)
  expect statuses(tab) == ["7 New"] + [2, 3, 4, 5, 6].map(row => "{row} Already there")
  tab.click("Bring it in")
  bring_in(tab, longer)
  expect totals(tab)[0] == "6"
  expect debts(tab).filter(it => it.starts_with("Return owed"))
    == List.filled(2, "Return owed to Baba")

  // The lists that added nothing are no steps to undo.
  tab.click("Undo")
  expect tab.is_visible("Undone: Brought in 1 gift.")
}

test "confirming goes by the ledger as another tab has left it" {
  set_time_limit(120s)
  tab = open_empty_ledger()
  other = open_screen("ledger")
  preview_list(tab, list_a)
  bring_in(other, list_a)
  expect preview_counts(tab) == ["0", "0", "5"]
  tab.click("Bring it in")
  expect totals(tab) == ["5", "¥55,000", "¥10,000"] and totals(other) == totals(tab)
}

test "any problem blocks the list, and the text stays to be mended" {
  set_time_limit(120s)
  list = """
    Date,Family,Relation,Direction,Occasion,Amount,Return,Return date
    2027-01-05,Doi,Friend,Received,Birth,10000,,
    2027-02-30,Doi,,Received,Birth,10000,,
    ,,,,,,,
    2028-03-02,Doi,,Received,Birth,10000,,
    2027-01-05,Endo,,Received,Birth,10000,,
    2027-01-05,Doi,,Received,Birthday,10000,,
    2027-01-05,Doi,,Received,Birth,1.5万,,
    2027-01-05,Doi,,Received,Birth,10000,5000,2027-01-04
    """
  tab = open_empty_ledger()
  preview_list(tab, list)
  expect statuses(tab) == [3, 5, 6, 7, 8, 9].map(row => "{row} Problem") + ["2 New"]
  expect faulty_columns(tab) == ["Date", "Date", "Relation", "Occasion", "Amount", "Return date"]
  expect tab.is_visible("This list has 6 problems to mend before any of it can come in.")
  expect tab.is_disabled("Bring it in") and tab.value("Your rows") == list

  tab.type("Your rows", "")
  tab.paste("Your rows", list.lines()[..2].join("\n"))
  expect tab.texts(css(".newcomers")) == ["1 new family: Doi"]
  tab.click("Bring it in")
  expect totals(tab) == ["1", "¥10,000", "¥0"]
}

// Each row's number and what's wrong with it, for a list that can't come in.
fn refusal_of(list: Str) -> List<Text> {
  tab = open_empty_ledger()
  preview_list(tab, list)
  expect tab.is_disabled("Bring it in")
  statuses(tab).filter(it => it.ends_with("Problem")) + tab.texts(css("dialog .problem"))
}

fn births_noted(notes: [Str]) -> Text {
  """
    Date,Family,Relation,Direction,Occasion,Amount,Note
    2027-02-01,Aoki,Friend,Received,Birth,10000,{notes[0]}
    2027-02-02,Baba,Friend,Received,Birth,10000,{notes[1]}
    2027-02-03,Chiba,Friend,Received,Birth,30000,{notes[2]}
    """
}

const too_long = "This row has more cells than there are headings. Put quotes around a cell that "
  + "has a comma, or remove the spare comma."

fn joined_rows(separators: Str) -> Text {
  "Note: This cell has a line break and 4 or more {separators}, so a stray quote may have joined "
    + "rows. Remove the quote, or the line break."
}

test "stray quotes that would join rows are a problem where the first one is" {
  set_time_limit(120s)
  (notes, row) = each((["Hana", `"`, `"`], 3), ([`"Best wishes`, "", `cake 5"`], 2))
  (separator, separators) = each((",", "commas"), ("\t", "tabs"))
  expect refusal_of(births_noted(notes).replace(",", separator))
    == ["{row} Problem", joined_rows(separators)]
}

test "a Japanese ditto mark is only a note" {
  tab = open_empty_ledger()
  bring_in(tab, births_noted(["Hana", "\u{3003}", "\u{3003}"]))
  expect totals(tab) == ["3", "¥50,000", "¥0"]
  tab.click("Returns")
  expect tab.texts(css(".cost")) == ["¥5,000", "¥5,000", "¥15,000"]
}

const long_notes = """
  Date,Family,Relation,Direction,Occasion,Amount,Note
  2027-02-01,Aoki,Friend,Received,Birth,10000,"Towels, soap, tea, cake
  and a card"
  2027-02-02,Baba,Friend,Received,Birth,10000,"Towels, soap, tea, cake, and a card"
  """

test "a note of two lines can have three of the list's separators, and not four" {
  set_time_limit(120s)
  with_four = long_notes.replace("cake\n", "cake,\n")
  (list, note) = each(
    (long_notes, "Towels, soap, tea, cake and a card"),
    (
      with_four.replace(",", "\t").replace("\t ", ", ").replace("\t\n", ",\n"),
      "Towels, soap, tea, cake, and a card",
    ),
  )
  expect refusal_of(with_four) == ["2 Problem", joined_rows("commas")]
  tab = open_empty_ledger()
  bring_in(tab, list)
  expect tab.texts(css("tbody .occasion small")) == ["Towels, soap, tea, cake, and a card", note]
}

test "a stray quote that joins a row to the headings refuses the list" {
  tab = open_empty_ledger()
  preview_list(tab, births_noted([`"`, "", ""]).replace("Note", `"Note`))
  expect tab.texts(css("dialog .alert")) == [
    "A heading has a line break and 4 or more commas or tabs, so a stray quote may have joined rows.",
  ]
  expect tab.is_disabled("Bring it in")
}

test "each way that a row was badly cut is given, in order, and an open quote ends the list" {
  set_time_limit(120s)
  list = """
    Date,Family,Relation,Direction,Occasion,Amount,Note
    2027-02-30,Aoki,Friend,Received,Birth,10000,"a, b, c, d,
    e",
    2027-02-02,Baba,Friend,Received,Birth,10000,Hana
    2027-02-03,Chiba,Friend,Received,Birth,30000,"By post
    2027-02-04,Doi,Friend,Received,Birth,5000,
    """
  tab = open_screen("ledger")
  preview_list(tab, list)
  expect statuses(tab) == ["2 Problem", "4 Problem", "3 New"]
  expect tab.texts(css(".preview td:nth-child(4)")) == ["Aoki", "", "Baba"]
  expect tab.texts(css("dialog .problem")) == [
    joined_rows("commas"),
    "Column 8: {too_long}",
    "Date: Enter a real date, such as 2015-06-07, 2015/6/7 or 2015年6月7日.",
    "Note: A quote here isn't closed at the cell's end, so the rest can't be read.",
  ]
  expect tab.is_visible("This list has 4 problems to mend before any of it can come in.")
  expect tab.is_disabled("Bring it in") and not tab.has_text(css(".preview"), "Doi")
}

test "a row that stops before the first known heading blocks the list, with no reason given" {
  expect refusal_of("Address,Date,Family,Direction,Occasion,Amount\nKobe") == ["2 Problem"]
}

fn birth_ending(note_and_return: Str) -> Text {
  """
    Date,Family,Relation,Direction,Occasion,Amount,Note,Return
    2027-02-01,Aoki,Friend,Received,Birth,10000,{note_and_return}
    """
}

test "a comma that makes a row too long is a problem, even if the extra cell is empty" {
  set_time_limit(120s)
  expect refusal_of(birth_ending(each("Towels worth 2,500,", "Towels,,")))
    == ["2 Problem", "Column 9: {too_long}"]
}

test "a quoted comma, spare tabs and a row of only commas do no harm" {
  set_time_limit(120s)
  (list, note) = each<(Text, Text)>(
    (birth_ending(`"Towels worth 2,500",`), "Towels worth 2,500"),
    (birth_ending("Towels,,").replace(",", "\t"), "Towels"),
    (birth_ending("Towels\n,,,,,,,,,,"), "Towels"),
  )
  tab = open_empty_ledger()
  bring_in(tab, list)
  expect tab.texts(css("tbody .occasion small")) == [note]
  expect debts(tab) == ["Return owed to Aoki", "by Mar 3, 2027", "¥5,000", "Half of their gift"]
}

test "seats and old returns are guessed, and a relation is for its own gift" {
  set_time_limit(120s)
  list = """
    Date,Family,Relation,Direction,Occasion,Amount,Adults
    2026-03-01,Aoki,Friend,Received,Birth,10000,
    2026-02-28,Aoki,,Received,Birth,10000,
    2027-02-01,Aoki,,Received,Wedding,20000,
    2027-02-01,Aoki,,Received,Wedding,30000,0
    2027-02-01,Aoki,Cousin,Received,Memorial service,10000,
    """
  tab = open_empty_ledger()
  preview_list(tab, list)
  expect preview_counts(tab) == ["5", "3", "0"]
  tab.click("Bring it in")
  expect cells(tab, 3) == [
    "Wedding, no seats (guessed)",
    "Wedding",
    "Memorial service, 1 adult (guessed)",
    "Birth",
    "Birth",
  ]
  expect cells(tab, 6) == ["Owed", "Owed", "At the meal", "Owed", "Not needed"]
  tab.click("Correct Aoki, Memorial service, 2027-02-01")
  expect tab.value(related) == "cousin"
  tab.click("Cancel")
  tab.click("Returns")
  expect tab.texts(css(".due small, .cost"))
    == ["by Mar 31, 2026", "¥5,000", "by Mar 3, 2027", "¥10,000", "by Mar 3, 2027", "¥15,000"]
  tab.click("Families")
  expect tab.texts(css(".circle h2 small")) == ["Friend"]
}

const tabbed = "amount\tAddress\tDATE\tFamily\tOccasion\tDirection\n"
  + "15,000\tKobe\t２０２７\u{ff0f}２\u{ff0f}２０\tyuka sato\tNew home\tGiven"

test "rows with tabs find a family in the sample, and an unknown column is named" {
  tab = open_screen("ledger")
  preview_list(tab, tabbed)
  expect tab.texts(css(".ignored, .newcomers")) == ["Ignored columns: Address"]
  tab.click("Bring it in")
  expect totals(tab) == ["19", "¥410,000", "¥200,000"]
  tab.click("Correct Yuka Sato, New home, 2027-02-20")
  expect tab.value(related) == "friend"
}

test "a heading that's missing or repeated is named, and refuses the list" {
  (list, said) = each(
    (tabbed.replace("amount\t", "").replace("15,000\t", ""), "has no heading for Amount"),
    (tabbed.replace("Address", "Date"), "has Date more than once"),
  )
  tab = open_screen("ledger")
  preview_list(tab, list)
  expect tab.texts(css("dialog .alert")) == ["The first row {said}."]
  expect tab.is_disabled("Bring it in")
}

fn choose_file(tab: BrowserTab, bytes: [u8]) {
  tab.add_file("gifts.csv", "text/csv", bytes)
  tab.type(css("input[type=file]"), "gifts.csv")
}

test "a file with a byte order mark and Windows line ends reads as a paste does" {
  set_time_limit(120s)
  tab = open_empty_ledger()
  bring_in(tab, list_a)
  pasted = tab.stored(:unsent, "envelope-ledger")
  tab.click("Undo")
  tab.click("Bring in a list")
  choose_file(tab, "\u{feff}{list_a.replace("\n", "\r\n")}".bytes)
  expect tab.value("Your rows") == list_a and preview_counts(tab) == ["5", "1", "0"]
  tab.click("Bring it in")
  expect totals(tab)[0] == "5" and tab.stored(:unsent, "envelope-ledger") == pasted
}

test "a file in Shift JIS is refused, and she's told what to do" {
  in_shift_jis: [(Str, List<u8>)] = [
    ("山田", [0x8e, 0x52, 0x93, 0x63]), ("太郎", [0x91, 0xbe, 0x98, 0x59]), ("万", [0x96, 0x9c]),
    ("千円", [0x90, 0xe7, 0x89, 0x7e]), ("年", [0x94, 0x4e]), ("月", [0x8c, 0x8e]),
    ("日", [0x93, 0xfa]), ("¥", [0x5c]),
  ]
  var bytes = concat([list_a])
  for (characters, encoded) in in_shift_jis { bytes = bytes.replace(characters, encoded) }
  tab = open_empty_ledger()
  tab.click("Bring in a list")
  choose_file(tab, bytes)
  expect tab.texts(css("dialog .alert")) == [
    "That file couldn't be read as UTF-8. Paste the rows, or save them as UTF-8 and choose that.",
  ]
  expect tab.is_disabled("Bring it in")
  choose_file(tab, list_a.bytes)
  expect tab.count(css("dialog .alert")) == 0 and preview_counts(tab)[0] == "5"
}

test "a name that could be either of two families is a problem that names both" {
  var book = Ledger()
  for name in ["森 田一", "森田 一"] { _ = book.add_family(name, :friend) }
  tab = open_saved(backup.write(book))
  list = "Date,Family,Direction,Occasion,Amount\n2027-02-01,森田 一,Given,Birth,10000"
  bring_in(tab, list)
  expect cells(tab, 2) == ["森田 一"]
  preview_list(tab, list.replace(" ", ""))
  expect tab.texts(css(".problem"))
    == ["Family: This could be “森 田一” or “森田 一”. Space the name as the ledger does."]
}

test "the keyboard can leave the rows without losing them" {
  tab = open_empty_ledger()
  tab.click("Bring in a list")
  expect tab.is_focused("Your rows")
  tab.paste("Your rows", list_a)
  tab.press("escape")
  tab.press("tab")
  expect not tab.is_focused("Your rows") and tab.value("Your rows") == list_a
}

test "the example in the dialog can be brought in" {
  tab = open_empty_ledger()
  tab.click("Bring in a list")
  tab.paste("Your rows", tab.texts(css(".format pre"))[0].replace(" 20", "\n20"))
  expect statuses(tab) == ["2 New", "3 New"]
}

test "2,000 rows are previewed a page at a time, with a problem first, and come in once" {
  set_time_limit(120s)
  rows = List.filled_by(2_000, at => "2020-01-05,山田 {at},Friend,Given,Birth,1万").join("\n")
  list = "Date,Family,Relation,Direction,Occasion,Amount\n{rows}"
  tab = open_empty_ledger()
  preview_list(tab, list)
  wait(1s)
  expect preview_counts(tab) == ["2000", "0", "0"] and statuses(tab).size == 25
  tab.click("Next page")
  expect statuses(tab)[0] == "27 New"
  tab.click("Bring it in")
  expect totals(tab) == ["2000", "¥0", "¥20,000,000"]

  // Until the preview has caught up with the text, it can't be confirmed.
  preview_list(tab, list)
  wait(1s)
  expect preview_counts(tab) == ["0", "0", "2000"] and not tab.is_disabled("Bring it in")
  tab.paste("Your rows", "?")
  expect tab.is_disabled("Bring it in")
  wait(1s)
  expect statuses(tab)[..2] == ["2001 Problem", "2 Already there"]
}

test "a list that the browser won't save stays whole on the screen, and none of it is saved" {
  tab = open_empty_ledger()
  before = tab.stored(:unsent, "envelope-ledger")
  tab.set_storage_full(true)
  bring_in(tab, list_a)
  expect totals(tab)[0] == "5" and tab.stored(:unsent, "envelope-ledger") == before
  expect tab.has_text(css(".toast[data-kind=warning]"), "Brought in 5 gifts. That isn't saved")
}

test "Back doesn't throw away a list unasked, whether it was pasted or chosen" {
  tab = open_screen("advice")
  tab.click("Ledger")
  tab.click("Bring in a list")
  if each(true, false) { tab.paste("Your rows", list_a) } else { choose_file(tab, list_a.bytes) }
  tab.back()
  expect tab.is_visible("Bring it in") and tab.value("Your rows") == list_a
}
