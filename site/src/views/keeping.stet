// Starting a ledger, and keeping a copy of it somewhere safer than a browser.
import browser
import icons { Icon }
import router
import uploads
import widgets/dialog
import ../household
import ../rules/backup
import ../rules/ledger { Ledger }
import ../rules/who { Who }
import ../rules/wording
import ./adviser

pub view Notices() {
  if household.is_unreadable {
    <p class="alert danger notice" role="alert">
      "Your saved ledger couldn't be read, so this is the sample, and nothing can be changed. In "
      "Settings you can download what was saved, and then restore a backup or erase the ledger."
    </p>
  } else if household.is_sample {
    <p class="notice sample">
      <span>"This is a sample household, with ten years of gifts to try things on."</span>
      <button class="link" on.click={start_over()}>"Start my own ledger"</button>
    </p>
  }
}

pub view Backups() {
  var offered: Ledger? = none
  var problem: Text? = none

  live own_flaw = backup.first_flaw(household.book)

  action open_backup(file: File) {
    restart if running

    (@offered, @problem) = (none, none)
    text = (await Files.read_text(file)) else ""
    @offered = backup.read(text) catch unusable {
      @problem = match unusable {
        :not_a_backup => "That file isn't a backup from this page, so nothing was changed."
        :flawed(flaw) => "That backup has {wording.flaw(flaw)}, so nothing was changed."
      }

      return
    }
  }

  <section class="card stack">
    <h2>"Keeping your ledger"</h2>
    <p class="hint">
      "Your ledger stays in this browser, and is sent nowhere. Clearing the browser's data would "
      "erase it, so download a backup now and then. That is also how to move it to another device."
    </p>
    if @own_flaw is some(flaw) {
      <p class="alert warning">
        "Your ledger has {wording.flaw(flaw)}. Mend that first, or its backup can't be restored."
      </p>
    }
    <div class="row">
      // A backup of the sample could be mistaken for one of her own ledger.
      if household.is_unreadable {
        <button class="primary" on.click={download_unreadable()}>
          <Icon name={icons.download}/>"Download what was saved"
        </button>
      } else {
        <button class="primary" on.click={download()}>
          <Icon name={icons.download}/>"Download a backup"
        </button>
      }
      <uploads.FileButton
        accept=".json,application/json"
        multiple={false}
        on.files={for file in value { open_backup(file) }}
      >
        <Icon name={icons.upload}/>"Restore a backup"
      </uploads.FileButton>
    </div>
    if @problem is some(message) { <p class="alert danger" role="alert">{message}</p> }
    <div class="row">
      <button class="ghost danger" on.click={start_over()}>"Erase the ledger"</button>
    </div>
    if @offered is some(book) {
      <RestoreQuestion book={book} on.close={@offered = none}/>
    }
  </section>
}

// `dialog.confirm` can decline by itself, saying that the page has changed, when it's asked just
// after a file has been chosen. So this question has a dialog of its own.
view RestoreQuestion(book: Ledger, on.close) {
  fn restore() {
    household.replace_with("Restored a backup", book)
    adviser.ask_about(Who())
    on.close()
  }

  <dialog.AlertDialog class="confirm" aria-label="Restore this backup?" on.close={on.close()}>
    <h2>"Restore this backup?"</h2>
    <p>"The backup has {gift_count(book)}, and takes the place of {what_is_here()}."</p>
    <div class="confirm-buttons">
      <button on.click={on.close()}>"Cancel"</button>
      <button class="primary" on.click={restore()}>"Restore"</button>
    </div>
  </dialog.AlertDialog>
}

fn gift_count(book: Ledger) -> Text { book.gifts.size.with_noun("gift", "gifts") }

fn what_is_here() -> Text {
  if household.is_unreadable { return "the saved ledger that couldn't be read" }
  "the {gift_count(household.book)} here"
}

fn download_unreadable() {
  text = household.saved_text() else return
  Files.download(File([text], "envelope-ledger-unreadable-{household.today}.json"))
}

fn download() {
  Files.download(File([backup.write(household.book)], "envelope-ledger-{household.today}.json"))
}

action start_over() {
  skip if running

  detail = if household.is_unreadable {
    "This takes the place of {what_is_here()}, and of its numbers to avoid. It can't be undone."
  } else {
    "This removes every family and {what_is_here()}, including any that you entered. Your numbers to avoid stay."
  }

  if not await dialog.confirm(
    "Start with an empty ledger?",
    detail: detail,
    accept: "Empty it",
    is_destructive: true,
  ) {
    return
  }

  household.replace_with("Started an empty ledger", household.book.emptied())
  adviser.ask_about(Who())
  router.push("?screen=ledger")
}
