// The return gifts that are still owed.
import icons { Icon }
import locale
import time
import ../household
import ../rules/amounts { yen }
import ../rules/bookmarks { SeenGift }
import ../rules/etiquette
import ../rules/returns { Owed }
import ../rules/wording
import ./form_parts { OccasionIcon }
import ./return_form { ReturnDialog }

// A return that is due within this many days is marked as pressing.
const soon = 7

pub view ReturnsScreen() {
  live budget = household.owed.sum(it => Int(it.suggestion.amount else 0))

  <div class="stack" tabindex="-1">
    <header class="screen-title">
      <hgroup>
        <h1>"Return gifts"</h1>
        if not household.owed.is_empty() {
          <p class="budget">
            "{household.owed.size} still to send, for about {yen(@budget)} in all"
          </p>
        }
      </hgroup>
    </header>
    if household.owed.is_empty() {
      <div class="empty">
        <Icon name={icons.circle_check}/>
        <p>"You owe nobody a return gift."</p>
      </div>
    }
    <OwedCards debts={household.owed}/>
    <p class="hint">
      "Guests at a meal get their return at the table, and a gift for starting school or coming of "
      "age needs only thanks. When someone sends you a return, note it beside your gift in the "
      "ledger. Nothing is owed for it."
    </p>
  </div>
}

// The form is outside the cards, since another tab's correction can take its card away.
pub view OwedCards(debts: [Owed]) {
  var settling: SeenGift? = none

  for owed in debts {
    <OwedCard owed={owed} on.settle={@settling = SeenGift.of(household.book, owed.id, owed.gift)}/>
  }
  if @settling is some(seen) {
    <ReturnDialog opened={seen} closes_once_settled={true} on.close={@settling = none}/>
  }
}

view OwedCard(owed: Owed, on.settle) {
  live gift = owed.gift
  live name = household.book.family(@gift.family).name
  live days_left = time.days_between(household.today, owed.due)

  <article class="owed card" data-mood={@gift.occasion.mood}>
    <div>
      <h2><OccasionIcon occasion={@gift.occasion}/>"Return owed to {@name}"</h2>
      <p class="hint">
        "{yen(@gift.amount)} on {locale.date(@gift.date)} · "
        if @gift.note.is_empty() { {@gift.occasion.label} } else { {@gift.note} }
      </p>
      <p class="due">
        <span class="badge" class.danger={@days_left < 0} class.warning={0 <= @days_left <= soon}>
          {wording.deadline(@days_left)}
        </span>
        <small class="muted">"by {locale.date(owed.due)}"</small>
      </p>
    </div>
    <div>
      if owed.suggestion.amount is some(amount) {
        <p class="cost">{yen(amount)}</p>
        <p class="basis">{wording.basis(owed.suggestion, household.book)}</p>
        <p class="hint">{etiquette.return_idea(@gift.occasion, amount)}</p>
      } else {
        <p class="basis">"No amount below their gift is one that you allow. Send your thanks."</p>
      }
    </div>
    <button aria-label="Settle with {@name}" on.click={on.settle()}>"Settle"</button>
  </article>
}
