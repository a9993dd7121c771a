// What a list would add to the ledger, and what becomes of each of its rows.
import fields
import extra/data_table { column }
import ../rules/amounts { yen }
import ../rules/gift_list { Preview, Verdict }
import ../rules/gifts { Gift }
import ../rules/ledger { Ledger }
import ../rules/sheet { Line, Sheet }
import ../rules/wording

// The table starts in this order, so that a problem is never lost among thousands of good rows.
table Status    | label: Str      | tone: Literal {
  problem       | "Problem"       | "danger"
  new           | "New"           | "success"
  already_there | "Already there" | "muted"
}

data PreviewRow {
  number: Int,
  status: Status,
  problems: List<Text> = [],
  date: Text,
  family: Text,
  occasion: Text,
  direction: Text,
  amount: Text,
  reply: Text,
}

PreviewRow is fields.Fields

pub view ListPreview(list: Sheet, preview: Preview) {
  live rows = List.filled_by(list.lines.size, at => {
    row_for(list.lines[at], preview.verdicts[at], preview.book)
  })

  live added = preview.new_gifts()
  live problem_count = @rows.sum(row => row.problems.size)
  live columns = [
    column("number", "Row"),
    column("status", "Status", cell_class: "wrap"),
    column("date", "Date", sortable: false),
    column("family", "Family", sortable: false, cell_class: "wrap"),
    column("occasion", "Occasion", sortable: false, cell_class: "wrap"),
    column("direction", "Direction", sortable: false),
    column("amount", "Amount", sortable: false, numeric: true),
    column("reply", "Return gift", sortable: false),
  ]
  live table = data_table.table(@rows, row => "{row.number}", @columns, default_sort: "status")

  <section class="preview stack" aria-label="Preview">
    if @problem_count > 0 {
      <p class="alert danger" role="alert">
        "This list has {@problem_count.with_noun("problem", "problems")} to mend before any of it can come in."
      </p>
    }
    <dl class="stats">
      <div><dt>"New gifts"</dt><dd>"{@added.size}"</dd></div>
      <div><dt>"Returns owed"</dt><dd>"{@added.count(gift => gift.is_owed())}"</dd></div>
      <div>
        <dt>"Already there"</dt><dd>"{@rows.count(row => row.status == :already_there)}"</dd>
      </div>
    </dl>
    if not preview.new_families.is_empty() {
      <p class="names newcomers">
        <b>"{preview.new_families.size.with_noun("new family", "new families")}: "</b>
        {preview.new_families.join(", ")}
      </p>
    }
    if not list.ignored.is_empty() {
      <p class="names ignored"><b>"Ignored columns: "</b>{list.ignored.join(", ")}</p>
    }
    <data_table.Table table={@table} label="Rows" empty="There are no rows under the headings.">
      view cell(row, field) {
        match field {
          "number" => <span><span class="narrow-only">"Row "</span>"{row.number}"</span>
          "status" => <div>
            <span class="badge {row.status.tone}">{row.status.label}</span>
            for i, message in row.problems key i { <small class="problem">{message}</small> }
          </div>
          else => "{@table.cell_text(row, field)}"
        }
      }
    </data_table.Table>
    <data_table.Footer table={@table} label="Pages of rows"/>
  </section>
}

// A row that isn't new shows no seats or return, since the ledger's own may differ.
fn row_for(line: Line, verdict: Verdict, book: Ledger) -> PreviewRow {
  match verdict {
    :new(gift) => PreviewRow {
      ..gift_row(line, gift, book),
      occasion: wording.occasion_and_seats(gift),
      reply: wording.reply(gift),
    }
    :already_there(gift) => PreviewRow { ..gift_row(line, gift, book), status: :already_there }
    :problems(found) => PreviewRow {
      number: line.number,
      status: :problem,
      problems: found.map(it => "{it.column}: {it.message}"),
      date: line.cell(:date),
      family: line.cell(:family),
      occasion: line.cell(:occasion),
      direction: line.cell(:direction),
      amount: line.cell(:amount),
      reply: line.cell(:return_gift),
    }
  }
}

fn gift_row(line: Line, gift: Gift, book: Ledger) -> PreviewRow {
  PreviewRow {
    number: line.number,
    status: :new,
    date: "{gift.date}",
    family: book.family(gift.family).name,
    occasion: gift.occasion.label,
    direction: gift.direction.label,
    amount: yen(gift.amount),
    reply: "",
  }
}
