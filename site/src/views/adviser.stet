// The first screen: a question on one side, and its answer on the other.
import router
import ../household
import ../rules/advice { Advice, Lean, advise }
import ../rules/amounts { Yen, yen }
import ../rules/customs { Occasion, Party }
import ../rules/entry { Entry }
import ../rules/etiquette
import ../rules/sample
import ../rules/who { Who }
import ../rules/wording
import ./envelope { Envelope }
import ./evidence { Precedents }
import ./form_parts { OccasionIcon, PartyFields }
import ./gift_form { GiftForm }
import ./returns_screen { OwedCards }
import ./who_fields { WhoFields, named_family }

// The question is kept here, so that it's still there after a look at another screen.
live asked = named_family(first_asked())
var occasion = Occasion.wedding
var guests = Party { adults: 2 }
var lean = Lean.halfway
var keeps_notes_odd = false

live party = @guests.seated_at(@occasion)
live question = @asked.who.question(household.book, @occasion, @party)

live answer = advise(
  household.book.gifts.values(),
  household.book.avoided,
  @question,
  @lean,
  keeps_notes_odd: @keeps_notes_odd,
)

fn first_asked() -> Who {
  if household.is_sample { Who.typed(household.book, sample.bridegroom, :cousin) } else { Who() }
}

pub fn ask_about(who: Who) {
  @asked.start_over(who)
  @lean = :halfway
}

pub view Adviser() {
  <div class="adviser">
    <QuestionForm/>
    <div class="answer" tabindex="-1">
      <section class="verdict" aria-label="Suggested amount" data-mood={@occasion.mood}>
        <Envelope occasion={@occasion} amount={@answer.amount()}/>
        <div class="verdict-words"><Amount/></div>
      </section>
      <OwedCards debts={household.owed.filter(it => it.gift.family == @question.family)}/>
      <Precedents answer={@answer} question={@question} lean={edit @lean}/>
    </div>
  </div>
}

view QuestionForm() {
  <section class="question card stack" aria-label="The occasion">
    <header>
      <h1>"An envelope to prepare"</h1>
      // On a phone the answer is out of sight, below the form.
      if @answer.amount() is some(amount) {
        <span class="glance narrow-only" aria-hidden="true">{yen(amount)}</span>
      }
    </header>
    <WhoFields label="Whose occasion is it?" named={@asked}/>
    <fieldset class="occasions">
      <legend>"What is the occasion?"</legend>
      for choice in Occasion.all {
        <button
          type="button"
          data-mood={choice.mood}
          aria-pressed={choice == @occasion}
          on.click={@occasion = choice}
        >
          <OccasionIcon occasion={choice}/>
          {choice.label}
        </button>
      }
    </fieldset>
    if @occasion.has_meal() {
      <PartyFields legend="Who will attend from your household?" party={edit @guests}/>
    } else {
      <p class="hint">"There are no seats to pay for, so it's the same whoever attends."</p>
    }
    if @occasion == :wedding {
      <label><input type="checkbox" checked={edit @keeps_notes_odd}/> "Keep the notes odd"</label>
    }
  </section>
}

view Amount() {
  <p class="eyebrow">
    {@occasion.label} if not @asked.who.is_blank() { " · {@asked.who.name_in(household.book)}" }
  </p>
  if @answer.amount() is some(amount) {
    <p class="amount" aria-live="polite">{yen(amount)}</p>
    <p class="reasons">{wording.reasons(@answer, @question, @lean)}</p>
    <Etiquette amount={amount}/>
    <RecordButton amount={amount}/>
  } else {
    <p class="alert warning" role="alert">
      "Your list of numbers to avoid rules out every suitable amount. "
      <a href="?screen=settings">"Change the list"</a>
    </p>
  }
}

view Etiquette(amount: Yen) {
  live wrapping = etiquette.wrapping(@occasion)

  <dl class="etiquette">
    <dt>"Notes"</dt>
    <dd>{etiquette.describe_notes(amount, @occasion)}</dd>
    <dt>"Cord"</dt>
    <dd>
      "{@wrapping.cord.label}, "
      if @wrapping.knot == :bow {
        "in a bow, for joy that may come again"
      } else {
        "knotted for good, so it happens once"
      }
    </dd>
    <dt>"Write"</dt>
    <dd><i>{@wrapping.reading}</i> " above the cord, and your name below it"</dd>
  </dl>
}

// Once the gift is recorded it would be its own precedent, so the page moves on to the ledger.
view RecordButton(amount: Yen) {
  var recording: Entry? = none

  fn begin() {
    @recording = Entry {
      who: @asked.who,
      direction: :given,
      occasion: @occasion,
      date: household.today,
      amount: amount.with_commas(),
      party: @party,
    }
  }

  fn finish() {
    @recording = none
    ask_about(Who())
    router.push("?screen=ledger")
  }

  <button class="primary" on.click={begin()}>"Record this gift"</button>
  if @recording is some(start) {
    <GiftForm start={start} on.close={@recording = none} on.saved={finish()}/>
  }
}
