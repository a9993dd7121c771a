// The dialog that settles one gift, or takes its return back.
import locale
import time { Date }
import widgets/dialog
import ../household
import ../rules/amounts { yen }
import ../rules/gifts { Gift, GiftId }
import ../rules/return_entry { ReturnEntry }
import ../rules/returns
import ./form_parts { AmountField, DateField, FormDialog }

pub view ReturnDialog(id: GiftId, on.close) {
  gift = household.book.gifts.get(id) else return

  if gift.reply is :open {
    <ReturnForm id={id} gift={gift} on.close={on.close()}/>
  } else {
    <Settled id={id} gift={gift} on.close={on.close()}/>
  }
}

view ReturnForm(id: GiftId, gift: Gift, on.close) {
  var date: Date? = if gift.date > household.today { gift.date } else { household.today }
  var cost = if gift.is_owed() {
    returns.suggest(household.book, gift).amount?.with_commas() else ""
  } else {
    ""
  }

  var item = ""
  var problem: Text? = none

  fn record() {
    household.record_return(ReturnEntry { answers: id, date: @date, cost: @cost, item: @item })
    on.close()
  }

  fn waive() {
    household.waive_return(id)
    on.close()
  }

  <FormDialog
    title={if gift.direction == :received { "Your return gift" } else { "Their return gift" }}
    problem={@problem}
    on.submit={record() catch refusal { @problem = refusal.message }}
    on.close={on.close()}
  >
    view fields() {
      <Answers gift={gift}/>
      <div class="pairs">
        <AmountField label="Its value" text={edit @cost}/>
        <DateField date={edit @date} problem={edit @problem}/>
      </div>
      <label>"What was it?" <input value={edit @item}/></label>
    }
    view buttons() {
      if gift.is_owed() {
        <button
          type="button"
          class="ghost"
          on.click={waive() catch refusal { @problem = refusal.message }}
        >
          "No return is needed"
        </button>
      }
    }
  </FormDialog>
}

view Settled(id: GiftId, gift: Gift, on.close) {
  var problem: Text? = none

  fn reopen() {
    household.reopen(id) catch refusal {
      @problem = refusal.message
      return
    }

    on.close()
  }

  <dialog.Dialog aria-label="Settled" on.close={on.close()}>
    <form on.submit={on.close()}>
      <h2>"Settled"</h2>
      <Answers gift={gift}/>
      <p class="settled">
        if gift.reply is :returned(sent) {
          "{if sent.item.is_empty() { "A return gift" } else { sent.item }}, worth {yen(sent.amount)}, on {locale.date(sent.date)}."
        } else {
          "No return is outstanding."
        }
      </p>
      if @problem is some(message) { <p class="alert danger" role="alert">{message}</p> }
      <footer>
        <button type="button" class="ghost" on.click={reopen()}>"Take it back"</button>
        <button autofocus>"Close"</button>
      </footer>
    </form>
  </dialog.Dialog>
}

view Answers(gift: Gift) {
  live way = if gift.direction == :received { "from" } else { "to" }

  <p class="hint">
    "For {yen(gift.amount)} {@way} {household.book.family(gift.family).name} "
    "({gift.occasion.label}, {locale.date(gift.date)})"
  </p>
}
