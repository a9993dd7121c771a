// The dialog that settles one gift, or takes its return back.
import locale
import time { Date }
import widgets/dialog
import ../household
import ../rules/amounts { yen }
import ../rules/bookmarks { SeenGift }
import ../rules/return_entry { ReturnEntry }
import ../rules/returns
import ./form_parts { AmountField, DateField, FormDialog, ProblemAlert, form_problem }

// It goes on showing the gift as it was opened, whatever another tab does to that.
//
// Returns and Advice show only what's owed, so there it closes with its card once another tab has
// settled the gift. The Ledger shows every gift, so there it stays, and says how that was settled.
pub view ReturnDialog(opened: SeenGift, on.close, closes_once_settled: Bool = false) {
  var seen = opened

  task follow_the_return {
    restart on household.book

    @seen.follow(household.book)
    if closes_once_settled and @seen.gift.reply is not :open { on.close() }
  }

  if @seen.gift.reply is :open {
    <ReturnForm seen={@seen} on.close={on.close()}/>
  } else {
    <Settled seen={@seen} on.close={on.close()}/>
  }
}

view ReturnForm(seen: SeenGift, on.close) {
  var date: Date? = if seen.gift.date > household.today { seen.gift.date } else { household.today }
  var cost = if seen.gift.is_owed() {
    returns.suggest(household.book, seen.gift).amount?.with_commas() else ""
  } else {
    ""
  }

  var item = ""

  live problem = form_problem()

  fn record() {
    filled = ReturnEntry { answers: seen, date: @date, cost: @cost, item: @item }
    if @problem.attempt(() => household.record_return(filled)) { on.close() }
  }

  fn waive() {
    if @problem.attempt(() => household.waive_return(seen)) { on.close() }
  }

  <FormDialog
    title={if seen.gift.direction == :received { "Your return gift" } else { "Their return gift" }}
    problem={@problem}
    on.submit={record()}
    on.close={on.close()}
  >
    view fields() {
      <Answers seen={seen}/>
      <div class="pairs">
        <AmountField label="Its value" text={edit @cost}/>
        <DateField date={edit @date} problem={@problem}/>
      </div>
      <label>"What was it?" <input value={edit @item}/></label>
    }
    view buttons() {
      if seen.gift.is_owed() {
        <button type="button" class="ghost" on.click={waive()}>"No return is needed"</button>
      }
    }
  </FormDialog>
}

view Settled(seen: SeenGift, on.close) {
  live problem = form_problem()

  fn reopen() {
    if @problem.attempt(() => household.reopen(seen)) { on.close() }
  }

  <dialog.Dialog aria-label="Settled" on.close={on.close()}>
    <form on.submit={on.close()}>
      <h2>"Settled"</h2>
      <Answers seen={seen}/>
      <p class="settled">
        if seen.gift.reply is :returned(sent) {
          "{if sent.item.is_empty() { "A return gift" } else { sent.item }}, worth {yen(sent.amount)}, on {locale.date(sent.date)}."
        } else {
          "No return is outstanding."
        }
      </p>
      <ProblemAlert problem={@problem}/>
      <footer>
        <button type="button" class="ghost" on.click={reopen()}>"Take it back"</button>
        <button autofocus>"Close"</button>
      </footer>
    </form>
  </dialog.Dialog>
}

view Answers(seen: SeenGift) {
  gift = seen.gift
  way = if gift.direction == :received { "from" } else { "to" }

  <p class="hint">
    "For {yen(gift.amount)} {way} {seen.family.name} "
    "({gift.occasion.label}, {locale.date(gift.date)})"
  </p>
}
