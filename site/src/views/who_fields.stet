// The fields that name a family, and say how it's related.
import locale
import text_search
import widgets/combobox
import ../household
import ../rules/customs { Relation }
import ../rules/gifts { FamilyId }
import ../rules/who { Who }

// Keeps hold of a family while the ledger changes. WhoFields takes one of these, so a form can't
// name a family without following it.
pub helper named_family(start: Who) {
  pub var who = start
  var ledger_before = household.book

  task follow_the_family {
    restart on household.book.families

    @who.follow(@ledger_before, household.book)
    @ledger_before = household.book
  }

  pub fn start_over(who: Who) { @who = who }

  pub fn set_name(name: Str) { @who.set_name(household.book, name) }

  pub fn choose(relation: Relation) { @who.choose(household.book, relation) }

  pub fn set_sibling(sibling: FamilyId?) { @who.set_sibling(household.book, sibling) }
}

pub view WhoFields(label: Str, named: named_family) {
  live known = named.who.family_in(household.book)
  live typed = named.who.name_in(household.book)
  live names = {
    // A name that's whole isn't offered, so that the list closes and uncovers the next field.
    var found = List<Text>()
    for id, family in household.book.families {
      if id != @known and text_search.contains(family.name, @typed.trim()) {
        found.push(family.name)
      }
    }

    locale.sort_by(edit found, name => name)
    found
  }

  <label>
    {label}
    <combobox.Combobox
      aria-label={label}
      placeholder="A name"
      text={@typed}
      options={@names}
      no_options=""
      on.input={named.set_name(value)}
      on.pick={named.set_name(value)}
    >
      view row(name) { {name} }
    </combobox.Combobox>
  </label>
  <RelationField relation={named.who.relation_in(household.book)} on.choose={named.choose(value)}/>
  if @known is some(id) {
    <SiblingNames id={id}/>
  } else if not household.book.families.is_empty() {
    <SiblingField
      sibling={named.who.sibling_in(household.book)}
      on.choose={named.set_sibling(value)}
    />
  }
}

pub view RelationField(relation: Relation, on.choose: Relation) {
  <label>
    "How are they related to you?"
    <select value={relation} on.change={on.choose(value)}>
      for choice in Relation.all { <option value={choice.name}>{choice.label}</option> }
    </select>
  </label>
}

pub view SiblingField(sibling: FamilyId?, except: FamilyId? = none, on.choose: FamilyId?) {
  <label>
    "Their brother or sister"
    <select value={sibling} on.change={on.choose(value)}>
      <option value="">"Nobody in the ledger"</option>
      for id, family in household.book.families if id != except key id {
        <option value="{Int(id)}">{family.name}</option>
      }
    </select>
  </label>
}

view SiblingNames(id: FamilyId) {
  live others = household.book.siblings_of(id).filter(other => other != id)
  live names = @others.map(other => Text(household.book.family(other).name))

  if not @names.is_empty() {
    <p class="hint siblings">"Their siblings: {locale.list(@names)}"</p>
  }
}
