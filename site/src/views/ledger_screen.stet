// Every gift in the ledger, to search, sort and add up.
import fields
import icons { Icon }
import time { Date }
import extra/data_table { DataTable, column }
import ../household
import ../rules/amounts { yen }
import ../rules/bookmarks { SeenGift }
import ../rules/customs { Occasion }
import ../rules/entry { Entry }
import ../rules/gifts { Direction, GiftId }
import ../rules/wording
import ./form_parts { OccasionIcon }
import ./gift_form { GiftForm }
import ./list_form { ListForm }
import ./return_form { ReturnDialog }

// The search sees only these fields, so the cells draw their text from them.
data LedgerRow {
  id: Int,
  date: Date,
  family: Text,
  occasion: Text,
  occasion_and_seats: Text,
  note: Text,
  direction: Text,
  amount: Int,
  in_yen: Text,
  reply: Text,
}

LedgerRow is fields.Fields

live rows = household.book.gifts.map((id, gift) => LedgerRow {
  id: Int(id),
  date: gift.date,
  family: household.book.family(gift.family).name,
  occasion: gift.occasion.label,
  occasion_and_seats: wording.occasion_and_seats(gift),
  note: gift.note,
  direction: gift.direction.label,
  amount: gift.amount,
  in_yen: yen(gift.amount),
  reply: wording.reply(gift),
})

pub view LedgerScreen() {
  var editing: Entry? = none
  var settling: SeenGift? = none
  var is_bringing_in = false

  live columns = [
    column("date", "Date"),
    column("family", "Family", filter: true, cell_class: "wrap"),
    column("occasion", "Occasion", filter: true, cell_class: "wrap", also_shows: [
      "occasion_and_seats", "note",
    ]),
    column("direction", "Direction", filter: true),
    column("amount", "Amount", also_shows: ["in_yen"]),
    column("reply", "Return gift"),
    data_table.actions_column("Correct"),
  ]
  live table = data_table.table(@rows, row => "{row.id}", @columns, default_sort: "-date")
  live shown = @table.matching_rows()

  <div class="stack">
    <header class="screen-title">
      <h1>"Ledger"</h1>
      <div class="row">
        <button on.click={@is_bringing_in = true}>
          <Icon name={icons.sheet}/>"Bring in a list"
        </button>
        <button class="primary" on.click={@editing = Entry { date: household.today }}>
          <Icon name={icons.plus}/>"Record a gift"
        </button>
      </div>
    </header>
    <dl class="stats">
      <div><dt>"Envelopes shown"</dt><dd>"{@shown.size}"</dd></div>
      for direction in Direction.all {
        total = @shown.filter(row => row.direction == direction.label).sum(row => row.amount)
        <div><dt>{direction.label}</dt><dd data-direction={direction}>{yen(total)}</dd></div>
      }
    </dl>
    <div class="card">
      <DataTable
        table={@table}
        label="Gifts"
        empty="No gifts yet. Start with the ones you remember best."
      >
        view cell(row, field) {
          gift = household.book.gifts.get(GiftId(row.id)) else return
          match field {
            "occasion" => <OccasionCell row={row} occasion={gift.occasion}/>
            "direction" => <span class="direction" data-direction={gift.direction}>
              {row.direction}
            </span>
            "amount" => <strong>{row.in_yen}</strong>
            "reply" => <button
              class="link reply"
              class.muted={not gift.is_owed()}
              on.click={@settling = SeenGift.of(household.book, GiftId(row.id), gift)}
            >
              {row.reply}
            </button>
            "actions" => <button
              class="icon ghost small"
              aria-label="Correct {row.family}, {row.occasion}, {row.date}"
              on.click={@editing = Entry.of(household.book, GiftId(row.id), gift)}
            >
              <Icon name={icons.pencil}/>
            </button>
            else => "{@table.cell_text(row, field)}"
          }
        }
      </DataTable>
    </div>
    if @settling is some(seen) {
      <ReturnDialog opened={seen} on.close={@settling = none}/>
    }
    if @is_bringing_in { <ListForm on.close={@is_bringing_in = false}/> }
    if @editing is some(start) {
      <GiftForm start={start} on.close={@editing = none} on.saved={@editing = none}/>
    }
  </div>
}

view OccasionCell(row: LedgerRow, occasion: Occasion) {
  <span class="occasion" data-mood={occasion.mood}>
    <OccasionIcon occasion={occasion}/>
    <span>
      {row.occasion_and_seats}
      if not row.note.is_empty() { <small class="muted">{row.note}</small> }
    </span>
  </span>
}
