// The household's own list of numbers that no suggestion may have.
import icons { Icon }
import ../household
import ../rules/amounts { Yen, read_figure }
import ../rules/wording

pub view AvoidedNumbers() {
  var typed = ""
  var problem: Text? = none

  fn add() {
    @problem = none
    number = read_figure(@typed) else {
      @problem = "Enter a whole number above zero, such as 13 or 20,000."
      return
    }

    if household.book.avoided.has(number) {
      @problem = "{number.with_commas()} is already on your list."
      return
    }

    household.avoid(number)
    @typed = ""
  }

  fn remove(number: Yen) {
    @problem = none
    household.allow(number) catch refusal { @problem = refusal.message }
  }

  <section class="card stack">
    <h2>"Numbers to avoid"</h2>
    <p class="hint">
      "Four sounds like death and nine like suffering, but every household has its own list. A "
      "number under 1,000 is avoided wherever it appears. A larger one rules out just that amount."
    </p>
    if household.book.avoided.is_empty() {
      <p>"Your list is empty, so any amount may be suggested."</p>
    }
    <ul tabindex="-1">
      for number in household.book.avoided { <Number number={number} on.remove={remove(number)}/> }
    </ul>
    <form class="add" on.submit={add() catch refusal { @problem = refusal.message }}>
      <label>
        "Another number" <input inputmode="numeric" autocomplete="off" value={edit @typed}/>
      </label>
      <button>"Avoid it"</button>
    </form>
    if @problem is some(message) { <p class="alert danger" role="alert">{message}</p> }
  </section>
}

view Number(number: Yen, on.remove) {
  <li>
    <b>{number.with_commas()}</b>
    <span class="effect">{wording.effect_of(number)}</span>
    <button
      class="icon ghost small"
      aria-label="Stop avoiding {number.with_commas()}"
      on.click={on.remove()}
    >
      <Icon name={icons.x}/>
    </button>
  </li>
}
