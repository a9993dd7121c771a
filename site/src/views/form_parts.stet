// The parts of a form that several screens share.
import icons { Icon }
import router
import time { Date }
import widgets/dialog
import ../rules/customs { Guests, Occasion, Party, max_guests }
import ../rules/ledger { Refusal }

// Why a form's last change wasn't made, if it wasn't.
pub helper form_problem() {
  pub var message: Text? = none

  // Returns whether the change was made.
  pub fn attempt(change: fn() fails Refusal) -> ignorable Bool {
    change() catch refusal {
      @message = refusal.message
      return false
    }

    @message = none
    true
  }

  pub fn show(message: Str) { @message = message }

  pub fn clear() { @message = none }
}

pub view ProblemAlert(problem: form_problem, takes_focus: Bool = false) {
  if problem.message is some(message) {
    <p class="alert danger" role="alert" tabindex={if takes_focus { "-1" }} autofocus={takes_focus}>
      {message}
    </p>
  }
}

pub view PartyFields(legend: Str, edit party: Party) {
  <fieldset class="party">
    <legend>{legend}</legend>
    <Stepper label="Adults" noun="adult" count={edit @party.adults}/>
    <Stepper label="Children" noun="child" count={edit @party.children}/>
  </fieldset>
}

view Stepper(label: Str, noun: Str, edit count: Guests) {
  <div class="stepper">
    <span>{label}</span>
    <button
      type="button"
      class="icon small"
      aria-label="One {noun} fewer"
      disabled={@count == 0}
      on.click={@count -= 1}
    >
      <Icon name={icons.minus}/>
    </button>
    <output aria-label={label}>"{@count}"</output>
    <button
      type="button"
      class="icon small"
      aria-label="One {noun} more"
      disabled={@count == max_guests}
      on.click={@count += 1}
    >
      <Icon name={icons.plus}/>
    </button>
  </div>
}

pub view OccasionIcon(occasion: Occasion) {
  <Icon
    name={match occasion {
      :wedding => icons.gem
      :birth => icons.baby
      :school => icons.backpack
      :coming_of_age => icons.sparkles
      :new_home => icons.house
      :illness => icons.heart_pulse
      :funeral => icons.flower
      :memorial => icons.flame
    }}
  />
}

// It asks for the ordinary keyboard, since a phone's keypad has no 万 or 千.
pub view AmountField(label: Str, edit text: Text) {
  <label>
    {label}
    <span class="input">
      <span>"¥"</span> <input aria-label={label} autocomplete="off" value={edit @text}/>
    </span>
  </label>
}

// The browser lets a year have five digits. That's no Date, so the form isn't sent to be checked.
pub view DateField(edit date: Date?, problem: form_problem) {
  <label>
    "Date"
    <input
      type="date"
      value={edit @date}
      on.invalid={problem.show("That date can't be read. Check the year, month and day.")}
    />
  </label>
}

// A stray click outside doesn't close it, since that would lose what has been typed.
pub view FormDialog(
  title: Str,
  problem: form_problem,
  fields: view(),
  buttons: view(),
  on.submit,
  on.close,
  accept: Str = "Save",
  can_accept: Bool = true,
  is_wide: Bool = false,
  // Below long fields a problem would be out of sight, and the focus brings it into view.
  focuses_problem: Bool = false,
) {
  var is_typed_in = false

  task guard_typing {
    run while @is_typed_in

    await router.ask_before_leaving("What you've typed isn't saved yet. Leave it?")
  }

  <dialog.AlertDialog
    class="form-dialog"
    class.wide-form={is_wide}
    aria-label={title}
    on.close={on.close()}
  >
    <form on.input={@is_typed_in = true} on.submit={on.submit()}>
      <h2>{title}</h2>
      fields()
      <ProblemAlert problem={problem} takes_focus={focuses_problem}/>
      <footer>
        <span class="other-buttons">buttons()</span>
        <button type="button" on.click={on.close()}>"Cancel"</button>
        <button class="primary" disabled={not can_accept}>{accept}</button>
      </footer>
    </form>
  </dialog.AlertDialog>
}
