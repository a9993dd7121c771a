// The page's frame. The screen is named in the query string, so that any static host can serve it.
import icons { Icon }
import router
import site
import widgets/dialog
import widgets/toasts
import widgets/tooltips
import ./household
import ./rules/bookmarks { SeenGift }
import ./rules/entry { Entry }
import ./rules/form_dates { checked_date }
import ./rules/gift_list
import ./rules/ledger { Ledger }
import ./rules/return_entry { ReturnEntry }
import ./rules/sample
import ./views/adviser { Adviser }
import ./views/families_screen { FamiliesScreen }
import ./views/keeping { Notices }
import ./views/ledger_screen { LedgerScreen }
import ./views/returns_screen { ReturnsScreen }
import ./views/settings_screen { SettingsScreen }

// Apart from restoring and erasing, no handler saves until it has found the saved ledger readable.
claim never uses Storage.set except [household.save_change, household.go_to, household.replace_with]
claim before household.save_change(_) { household.is_safe_to_save returned true }
claim before household.go_to(_) { household.is_safe_to_save returned true }

// Apart from the sample's, gifts and returns come only from the two forms and from a list, which
// all limit their dates.
claim never uses Ledger.record except [Entry.save, gift_list.bring_in, sample.household]
claim never uses Ledger.correct except [Entry.save]
claim never uses Ledger.settle except [ReturnEntry.save, household.waive_return]

claim before Ledger.settle(_, _, reply) {
  if reply is :returned(sent) {
    any checked_date(_, _) returned date { date == sent.date }
  }
}

// A return is recorded, waived or taken back only for a gift that's still as its dialog showed it.
claim before Ledger.settle(_, id, _) {
  any SeenGift.unchanged_id(_, _) returned checked { checked == id }
}

claim before Ledger.reopen(_, id) {
  any SeenGift.unchanged_id(_, _) returned checked { checked == id }
}

const config = site.Config { base: "./" }

table Screen | label: Str {
  advice     | "Advice"
  returns    | "Returns"
  ledger     | "Ledger"
  families   | "Families"
  settings   | "Settings"
}

// The page answers at any path, so that it can be put in any folder of a site.
view Page() at else {
  <Frame screen={Screen.from_name(router.query("screen") else "") else :advice}/>
}

view Frame(screen: Screen) {
  <title>"{screen.label} · What Goes in the Envelope"</title>
  <div class="shell">
    <header>
      <a class="brand" href="?screen=advice" aria-label="What Goes in the Envelope">
        <img class="knot" src="./icon.svg" alt=""/><span>"What Goes in the Envelope"</span>
      </a>
      <nav>
        for it in Screen.all {
          <a
            href="?screen={it.name}"
            aria-label={it.label}
            aria-current={if it == screen { "page" }}
          >
            <ScreenIcon screen={it}/>
            {it.label}
            if it == :returns and not household.owed.is_empty() {
              <span class="count">"{household.owed.size}"</span>
            }
          </a>
        }
      </nav>
      <UndoButtons/>
    </header>
    <main>
      <Notices/>
      match screen {
        :advice => <Adviser/>
        :returns => <ReturnsScreen/>
        :ledger => <LedgerScreen/>
        :families => <FamiliesScreen/>
        :settings => <SettingsScreen/>
      }
    </main>
    <dialog.ConfirmDialog/>
    <toasts.ToastList/>
    <tooltips.Tooltips/>
  </div>
}

view UndoButtons() {
  <div class="row undo">
    <button
      class="ghost"
      aria-label="Undo"
      disabled={not household.can_undo}
      on.click={household.undo_last()}
    >
      <Icon name={icons.undo_2}/><span class="wide-only">"Undo"</span>
    </button>
    <button
      class="ghost icon"
      aria-label="Redo"
      data-tip="Redo"
      disabled={not household.can_redo}
      on.click={household.redo_last()}
    >
      <Icon name={icons.redo_2}/>
    </button>
  </div>
}

view ScreenIcon(screen: Screen) {
  <Icon
    name={match screen {
      :advice => icons.mail
      :returns => icons.gift
      :ledger => icons.book_open
      :families => icons.users
      :settings => icons.settings
    }}
  />
}
