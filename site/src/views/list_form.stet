// The dialog for bringing in a list, whose preview follows both the text and the ledger.
import icons { Icon }
import uploads
import extra/code_view { CodeField }
import ../household
import ../rules/gift_list { Preview }
import ../rules/grid
import ../rules/sheet { Column, Sheet, Unreadable }
import ../rules/wording
import ./form_parts { FormDialog, form_problem }
import ./list_preview { ListPreview }

const example = """
  Date,Family,Relation,Direction,Occasion,Amount,Adults,Return,Note
  2015/6/7,Taro Yamada,Friend,Received,Wedding,3万,1,,Our wedding
  2018-04-02,Taro Yamada,,Received,Birth,"10,000",,3000,
  """

// This is some 300 rows. A longer list would make typing lag, so its preview waits for a pause.
const quick_bytes = 20_000
const pause = 500ms

type Reading = blank | refused(Text) | ready(Sheet, Preview)

pub view ListForm(on.close) {
  var text = ""
  var previewed = ""
  var is_file_refused = false

  live problem = form_problem()
  live reading = read_list(@previewed)
  live is_ready =
    @previewed == @text and @reading is :ready(_, preview) and not preview.is_blocked()

  task follow_the_text {
    restart on @text

    if @text.size > quick_bytes { await sleep(pause) }
    @previewed = @text
  }

  action open_file(file: File) {
    restart if running

    found = await Files.read_text(file)
    @problem.clear()
    @is_file_refused = found is none

    // The field has only one kind of line end, so the text is just what a paste would leave.
    if found is some(rows) { @text = grid.with_plain_line_ends(rows) }
  }

  fn clear_messages() {
    @problem.clear()
    @is_file_refused = false
  }

  fn bring_in() {
    :ready(list, _) = @reading else return
    if @problem.attempt(() => household.bring_in(list)) { on.close() }
  }

  <FormDialog
    title="Bring in a list"
    accept="Bring it in"
    can_accept={@is_ready}
    is_wide={true}
    focuses_problem={true}
    problem={@problem}
    on.submit={bring_in()}
    on.close={on.close()}
  >
    view fields() {
      <div class="row">
        <p class="hint">"Paste your spreadsheet's rows, with their headings, or"</p>
        <uploads.FileButton
          accept=".csv,.tsv,.txt,text/csv"
          multiple={false}
          on.files={for file in value { open_file(file) }}
        >
          <Icon name={icons.upload}/>"Choose a CSV file"
        </uploads.FileButton>
      </div>
      if @is_file_refused {
        <p class="alert danger" role="alert">
          "That file couldn't be read as UTF-8. Paste the rows, or save them as UTF-8 and choose that."
        </p>
      }
      <div class="rows">
        // Here Escape is what lets Tab leave the field, so it mustn't close the dialog.
        <CodeField
          aria-label="Your rows"
          autofocus
          value={edit @text}
          on.input={clear_messages()}
          on.keydown.escape={event.prevent_default()}
        />
      </div>
      <Format is_open={@reading is :blank}/>
      match @reading {
        :blank => {}
        :refused(message) => <p class="alert danger" role="alert">{message}</p>
        :ready(list, preview) => <ListPreview list={list} preview={preview}/>
      }
    }
  </FormDialog>
}

fn read_list(text: Str) -> Reading {
  list = Sheet.read(text) catch unreadable {
    return if unreadable is :empty { :blank } else { :refused(wording.unreadable(unreadable)) }
  }

  preview = Preview.of(household.book, list, household.today) catch refusal {
    return :refused(refusal.message)
  }

  :ready(list, preview)
}

view Format(is_open: Bool) {
  <details class="format" open={is_open}>
    <summary>"What a list looks like"</summary>
    <pre tabindex="0">{example}</pre>
    <p class="hint">
      "{headings(true)} are required, in any order. {headings(false)} are optional. Directions are "
      "Received or Given, and occasions and relations use this page's words. A new family's first "
      "row needs its relation. Return is an amount, “Not needed” or blank."
    </p>
    <p class="hint">
      "Seats at a meal are guessed if Adults and Children are both blank. A gift over 365 days old "
      "is taken to need no return if Return is blank."
    </p>
  </details>
}

fn headings(is_required: Bool) -> Text {
  wording.listed(Column.all.filter(it => it.is_required == is_required))
}
