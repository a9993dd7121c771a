// The household's own list of numbers that no suggestion may have.
import icons { Icon }
import ../household
import ../rules/amounts { Yen, read_figure }
import ../rules/wording
import ./form_parts { ProblemAlert, form_problem }

pub view AvoidedNumbers() {
  var typed = ""

  live problem = form_problem()

  fn add() {
    number = read_figure(@typed)
      else return @problem.show("Enter a whole number above zero, such as 13 or 20,000.")
    if household.book.avoided.has(number) {
      return @problem.show("{number.with_commas()} is already on your list.")
    }

    if @problem.attempt(() => household.avoid(number)) { @typed = "" }
  }

  fn remove(number: Yen) { @problem.attempt(() => household.allow(number)) }

  <section class="card stack">
    <h2>"Numbers to avoid"</h2>
    <p class="hint">
      "Four sounds like death and nine like suffering, but every household has its own list. A "
      "number under 1,000 is avoided wherever it appears. A larger one rules out just that amount."
    </p>
    if household.book.avoided.is_empty() {
      <p>"Your list is empty, so any amount may be suggested."</p>
    }
    <ul tabindex="-1">
      for number in household.book.avoided { <Number number={number} on.remove={remove(number)}/> }
    </ul>
    <form class="add" on.submit={add()}>
      <label>
        "Another number" <input inputmode="numeric" autocomplete="off" value={edit @typed}/>
      </label>
      <button>"Avoid it"</button>
    </form>
    <ProblemAlert problem={@problem}/>
  </section>
}

view Number(number: Yen, on.remove) {
  <li>
    <b>{number.with_commas()}</b>
    <span class="effect">{wording.effect_of(number)}</span>
    <button
      class="icon ghost small"
      aria-label="Stop avoiding {number.with_commas()}"
      on.click={on.remove()}
    >
      <Icon name={icons.x}/>
    </button>
  </li>
}
