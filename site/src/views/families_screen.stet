// Who is in the ledger, who is whose sibling, and what has passed each way.
import icons { Icon }
import router
import ../household
import ../rules/amounts { yen }
import ../rules/bookmarks { Bookmark }
import ../rules/circles { Account, circles }
import ../rules/family_entry { FamilyEntry }
import ../rules/gifts { Direction, FamilyId }
import ../rules/who { Who }
import ./adviser
import ./form_parts { FormDialog, form_problem }
import ./who_fields { RelationField, SiblingField }

live groups = circles(household.book)

live largest =
  @groups.flat_map(it => it.accounts).map(it => max(it.received, it.given)).max() else 0

pub view FamiliesScreen() {
  var editing: FamilyEntry? = none

  <div class="stack" tabindex="-1">
    <header class="screen-title">
      <hgroup>
        <h1>"Families"</h1>
        <p>"Brothers and sisters are kept together, since they will compare envelopes."</p>
      </hgroup>
      <button class="primary" on.click={@editing = FamilyEntry {}}>
        <Icon name={icons.plus}/>"Add a family"
      </button>
    </header>
    if @groups.is_empty() {
      <div class="empty">
        <p>"Nobody yet. A family is added when you record its first gift."</p>
      </div>
    }
    <div class="circles">
      for circle in @groups {
        <section class="circle card">
          if circle.accounts.size > 1 { <p class="kin">"{circle.accounts.size} siblings"</p> }
          for account in circle.accounts {
            <FamilyRow
              account={account}
              on.edit={@editing = FamilyEntry.of(household.book, account.id)}
            />
          }
        </section>
      }
    </div>
    if @editing is some(start) { <FamilyForm start={start} on.close={@editing = none}/> }
  </div>
}

view FamilyRow(account: Account, on.edit) {
  live family = account.family

  fn prepare() {
    adviser.ask_about(Who.naming(household.book, account.id))
    router.push("?screen=advice")
  }

  <article>
    <header>
      <h2>{@family.name} <small>{@family.relation.label}</small></h2>
      <button
        class="icon ghost small"
        data-tip="Prepare an envelope"
        aria-label="Prepare an envelope for {@family.name}"
        on.click={prepare()}
      >
        <Icon name={icons.mail}/>
      </button>
      <button
        class="icon ghost small"
        data-tip="Edit"
        aria-label="Edit {@family.name}"
        on.click={on.edit()}
      >
        <Icon name={icons.pencil}/>
      </button>
    </header>
    <Bar direction={:received} amount={account.received}/>
    <Bar direction={:given} amount={account.given}/>
  </article>
}

view Bar(direction: Direction, amount: Int) {
  <p class="bar" data-direction={direction}>
    <span>{direction.label}</span>
    <span class="track"><span style.width="{100 * amount / max(@largest, 1)}%"></span></span>
    <b>{yen(amount)}</b>
  </p>
}

view FamilyForm(start: FamilyEntry, on.close) {
  var draft = start

  live problem = form_problem()
  live sibling = @draft.sibling?.find_in(household.book)

  fn choose_sibling(id: FamilyId?) { @draft.sibling = Bookmark.of(household.book, id) }

  fn save() {
    if @problem.attempt(() => household.save_family(@draft)) { return on.close() }

    // A sibling who has gone shows as nobody, and now that she's been told, that can be saved.
    choose_sibling(@sibling)
  }

  fn remove() {
    if @problem.attempt(() => household.remove_family(start)) { on.close() }
  }

  <FormDialog
    title={if start.original is none { "Add a family" } else { "Edit a family" }}
    problem={@problem}
    on.submit={save()}
    on.close={on.close()}
  >
    view fields() {
      <label>"Name" <input value={edit @draft.name}/></label>
      <div class="pairs">
        <RelationField relation={@draft.relation} on.choose={@draft.relation = value}/>
        <SiblingField
          sibling={@sibling}
          on.choose={choose_sibling(value)}
          except={start.original?.bookmark.id}
        />
      </div>
      if start.original is some(seen) and @draft.relation != seen.relation {
        <p class="hint">
          "Their gifts that were entered under “{seen.relation.label}” will change too."
        </p>
      }
    }
    view buttons() {
      if start.original is not none {
        <button type="button" class="ghost danger" on.click={remove()}>"Remove this family"</button>
      }
    }
  </FormDialog>
}
