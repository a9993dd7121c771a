// What a household can set, and the customs that the page falls back on.
import fields
import extra/data_table { column }
import ../rules/amounts { yen }
import ../rules/customs { Occasion, Relation, going_rate }
import ./avoided_numbers { AvoidedNumbers }
import ./keeping { Backups }

data RateRow { relation: Relation }
RateRow is fields.Fields

pub view SettingsScreen() {
  <div class="stack">
    <header class="screen-title"><h1>"Settings"</h1></header>
    <div class="columns"><AvoidedNumbers/><Backups/></div>
    <GoingRates/>
  </div>
}

view GoingRates() {
  live columns = [column("relation", "For your", sortable: false)]
    + Occasion.all.map(it => column(it.name, it.label, numeric: true, has_data: false))
  live rows = Relation.all.map(relation => RateRow { relation })
  live table = data_table.table(@rows, row => row.relation.name, @columns)

  <section class="card stack">
    <h2>"The going rates"</h2>
    <p class="hint">
      "These are a guide, and vary by region. They set the amount when nothing in your ledger "
      "compares, and convert a gift from one occasion to another. Seats are extra: "
      "{seats(:wedding)} at a wedding, and {seats(:memorial)} at a memorial service."
    </p>
    <data_table.Table table={@table} label="Going rates" cards={false} class="pin-first">
      view cell(row, field) {
        if Occasion.from_name(field) is some(occasion) {
          {yen(going_rate(occasion, row.relation))}
        } else {
          {row.relation.label}
        }
      }
    </data_table.Table>
  </section>
}

fn seats(occasion: Occasion) -> Text {
  "{yen(occasion.adult_seat)} an adult and {yen(occasion.child_seat)} a child"
}
