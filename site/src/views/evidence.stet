// The precedents behind a suggestion.
import locale
import ../household
import ../rules/advice { Advice, Lean }
import ../rules/amounts { yen }
import ../rules/gifts { Gift }
import ../rules/precedents { Precedent, Question }
import ../rules/wording
import ./form_parts { OccasionIcon }
import ./number_line { NumberLine }

pub view Precedents(answer: Advice, question: Question, edit lean: Lean) {
  live evidence = answer.evidence
  live theirs = @evidence.their_average
  live siblings = @evidence.siblings_average

  <section class="card stack" aria-label="Precedents">
    <header>
      <h2>"The precedents"</h2>
      if @theirs is not none and @siblings is not none and @theirs != @siblings {
        <div class="segmented" role="group" aria-label="Which matters more">
          for choice in Lean.all {
            <button aria-pressed={choice == @lean} on.click={@lean = choice}>{choice.label}</button>
          }
        </div>
      }
    </header>
    <NumberLine answer={answer}/>
    <div class="sides">
      <Side
        class="from-them"
        title="They gave you"
        found={@evidence.from_them}
        question={question}
      />
      <Side
        class="to-siblings"
        title="You gave {wording.recipients(@evidence.to_siblings, question)}"
        found={@evidence.to_siblings}
        question={question}
      />
    </div>
    if not @evidence.with_others.is_empty() {
      <Side
        class="with-others"
        title="Others related in the same way"
        found={@evidence.with_others}
        question={question}
      />
    }
    <LeftOut question={question}/>
  </section>
}

view Side(title: Str, found: List<Precedent>, question: Question, ...div) {
  <div ...>
    <h3>{title}</h3>
    if found.is_empty() { <p class="hint">"Nothing comparable is in the ledger."</p> }
    <ul>
      for i, precedent in found key i {
        <GiftLine gift={precedent.gift}>
          if precedent.worth != precedent.gift.amount {
            <small class="worth">
              "Counts as {wording.roughly(precedent.worth)} "
              if precedent.gift.occasion == question.occasion {
                "for {wording.describe(question.party)}"
              } else {
                "at this occasion"
              }
            </small>
          }
        </GiftLine>
      }
    </ul>
  </div>
}

view LeftOut(question: Question) {
  live unused = precedents.left_out(household.book.gifts.values(), question)
  live rule = match question.occasion.mood {
    :celebration => "only celebrations guide a celebration"
    :sympathy => "only get-well gifts guide a get-well gift"
    :condolence => "only condolences guide a condolence"
  }

  if not @unused.is_empty() {
    <details class="left-out">
      <summary>"{@unused.size.with_noun("gift", "gifts")} left out, since {@rule}"</summary>
      <ul>
        for i, gift in @unused key i { <GiftLine gift={gift}></GiftLine> }
      </ul>
    </details>
  }
}

view GiftLine(gift: Gift, children: view()) {
  live way = if gift.direction == :received { "From" } else { "To" }

  <li data-mood={gift.occasion.mood}>
    <OccasionIcon occasion={gift.occasion}/>
    <div>
      <p class="who">"{@way} {household.book.family(gift.family).name}"</p>
      <small>
        "{gift.occasion.label}, {locale.month_name(gift.date.month, short: true)} {gift.date.year}"
        if gift.occasion.has_meal() { " · {wording.seats(gift)}" }
      </small>
      children()
    </div>
    <strong>{yen(gift.amount)}</strong>
  </li>
}
