// Shows where the suggestion falls between the two sides, and which amounts it had to step round.
import ../household
import ../rules/advice { Advice }
import ../rules/amounts { is_allowed }
import ../rules/scale { Scale }
import ../rules/wording { roughly }

pub view NumberLine(answer: Advice) {
  live theirs = answer.evidence.their_average
  live siblings = answer.evidence.siblings_average
  live line = Scale(
    [@theirs else answer.balance, @siblings else answer.balance],
    [answer.amount(), answer.fitting, answer.passed_over?.amount].filter_map(
      it => it.map(amount => Int(amount))
    ),
  )

  // The sentences beside the amount say all that this does, so screen readers can skip it.
  <div class="number-line" aria-hidden="true">
    if @theirs is some(amount) {
      <Pin class="above theirs" label="To repay" amount={amount} line={@line}/>
    }
    if @theirs is none and @siblings is none {
      label = if answer.evidence.with_others.is_empty() { "Custom" } else { "Others" }
      <Pin class="above" label={label} amount={answer.balance} line={@line}/>
    }
    <ol>
      for mark in @line.marks {
        <li
          class.chosen={answer.amount() is some(amount) and amount == mark}
          class.avoided={not is_allowed(mark, household.book.avoided)}
        >
          // Past the largest round amount, the last mark is a side itself.
          <span>{roughly(mark, sign: "")}</span>
        </li>
      }
    </ol>
    if @siblings is some(amount) {
      <Pin class="below ours" label="To keep level" amount={amount} line={@line}/>
    }
  </div>
}

view Pin(label: Str, amount: Int, line: Scale, ...div) {
  <div ...>
    <p class="pin" style.left="{line.percent(amount).round_to(1)}%">
      "{label} " <b>{roughly(amount)}</b>
    </p>
  </div>
}
