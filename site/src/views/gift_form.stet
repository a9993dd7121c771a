// The dialog for recording a gift, or for correcting one.
import ../household
import ../rules/customs { Occasion }
import ../rules/entry { Entry }
import ../rules/gifts { Direction }
import ./form_parts { AmountField, DateField, FormDialog, PartyFields, form_problem }
import ./who_fields { WhoFields, named_family }

pub view GiftForm(start: Entry, on.close, on.saved) {
  var draft = start

  live problem = form_problem()
  live named = named_family(start.who)
  live is_received = @draft.direction == :received

  fn save() {
    filled = Entry { ..@draft, who: @named.who }
    if @problem.attempt(() => household.save_gift(filled)) { on.saved() }
  }

  fn remove() {
    if @problem.attempt(() => household.remove_gift(start)) { on.close() }
  }

  <FormDialog
    title={if start.original is none { "Record a gift" } else { "Correct a gift" }}
    problem={@problem}
    on.submit={save()}
    on.close={on.close()}
  >
    view fields() {
      <div class="segmented" role="group" aria-label="Direction">
        for choice in Direction.all {
          <button
            type="button"
            aria-pressed={choice == @draft.direction}
            on.click={@draft.direction = choice}
          >
            if choice == :received { "We received" } else { "We gave" }
          </button>
        }
      </div>
      <div class="pairs">
        <WhoFields label={if @is_received { "From" } else { "To" }} named={@named}/>
      </div>
      <div class="pairs">
        <label>
          "Occasion"
          <select value={edit @draft.occasion}>
            for choice in Occasion.all { <option value={choice.name}>{choice.label}</option> }
          </select>
        </label>
        <DateField date={edit @draft.date} problem={@problem}/>
        <AmountField label="Amount" text={edit @draft.amount}/>
        <label>"Note" <input value={edit @draft.note}/></label>
      </div>
      if @draft.occasion.has_meal() {
        <PartyFields
          legend={if @is_received { "Who came to the meal?" } else { "Who goes to the meal?" }}
          party={edit @draft.party}
        />
      }
      if @draft.would_be_owed() {
        <label>
          <input type="checkbox" checked={edit @draft.is_settled}/>
          "Its return gift is already dealt with"
        </label>
      }
    }
    view buttons() {
      if start.original is not none {
        <button type="button" class="ghost danger" on.click={remove()}>"Remove this gift"</button>
      }
    }
  </FormDialog>
}
